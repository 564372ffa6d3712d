// One quirk, with its workaround.
import icons { Icon }
import ../../share/quirk { QuirkId, SettingName, quirk_number }
import ../../share/sheet { ShownDemand }
import ../../src/account
import ../../src/attachments { ShownAttachment }
import ../../src/clashes
import ../../src/models
import ../../src/quirks { ShownQuirk }
import ./attaching { AttachForm, AttachmentRow, model_option }
import ./clash_cards { ClashCards, RuledCards, is_open, is_ruled }
import ./decisions { BringBackButton, DeleteQuirkButton, RetireButton }
import ./history_list { History }
import ./layout { Shell }
import ./parts { AreaBadge, ModelLink, Workaround }
import ./quirk_status { StatusLabel, status_of }
import ./rename_form { RenameDialog }
import ./sheet_view { ValueWarning }

view QuirkScreen(id: Int) at "/quirks/{id}" in Shell {
  var renaming: SettingName? = none
  live quirk = await Server.quirks.one(QuirkId(id))
  live attached = await Server.attachments.of_quirk(QuirkId(id))
  live found = await Server.clashes.of_quirk(QuirkId(id))
  live is_lead = await Server.account.is_lead()
  live supported_count = @attached.count(it => it.model.is_supported)
  live status = status_of(@quirk.reference.is_retired, not @attached.is_empty(), @supported_count)
  live details = @quirk.details
  live demands = @details.settings.map(it => ShownDemand {
    quirk: @quirk.reference,
    setting: it.name,
    value: it.value,
  })

  <title>"{quirk_number(@quirk.reference.id)} {@details.title}"</title>
  <main class="flow">
    <header>
      <hgroup>
        <h1>{@details.title}</h1>
        <p class="facts">
          <span class="quirk-number">{quirk_number(@quirk.reference.id)}</span>
          <StatusLabel status={@status}/>
          <AreaBadge area={@details.area}/>
          if not @details.ticket.is_empty() { <span>{@details.ticket}</span> }
        </p>
      </hgroup>
      <div class="row">
        if @quirk.reference.is_retired {
          <BringBackButton quirk={@quirk.reference}/>
          if @is_lead { <DeleteQuirkButton quirk={@quirk.reference}/> }
        } else {
          <a class="button" href="/quirks/{id}/edit"><Icon name={icons.pencil}/>"Edit"</a>
        }
        if @is_lead and @status is :unneeded | :unattached {
          <RetireButton
            quirks={[@quirk.reference]}
            class={if @status is :unneeded { "primary" } else { "" }}
          >
            "Retire this workaround"
          </RetireButton>
        }
      </div>
    </header>
    match @status {
      :needed => {}
      :unneeded => <p class="alert warning">
        "No supported model needs this workaround, so a lead can retire it."
      </p>
      :unattached => <p class="alert">
        "This workaround is on no sheet until it's attached to a model."
      </p>
      :retired => <p class="alert">
        "This workaround has been retired, and is on no sheet. Bring it back to edit or attach it."
      </p>
    }
    <div class="columns">
      <section class="wide">
        if not @details.description.is_blank() {
          <h2>"What happens"</h2>
          <p class="prose">{@details.description}</p>
        }
        <h2>"Workaround"</h2>
        <Workaround
          settings={@details.settings}
          may_rename={@is_lead}
          on.rename={@renaming = value}
        />
        if @renaming is some(setting) {
          <RenameDialog setting={setting} on.close={@renaming = none}/>
        }
        <ValueWarning demands={@demands} this_quirk={@quirk.reference.id}/>
        if @found.any(is_open) {
          <h2>"Clashes"</h2>
          <ClashCards found={@found.filter(is_open)} this_quirk={@quirk.reference.id}/>
        }
        if @found.any(is_ruled) {
          <h2>"Ruled clashes"</h2>
          <RuledCards found={@found.filter(is_ruled)} this_quirk={@quirk.reference.id}/>
        }
      </section>
      <AffectedModels quirk={@quirk} attached={@attached}/>
    </div>
    <History heading="History" topic={:quirk(QuirkId(id))}/>
  </main>
}

view AffectedModels(quirk: ShownQuirk, attached: [ShownAttachment]) {
  live all = Server.models.choices()
  live others = (@all else []).filter(model => not attached.any(it => it.model.id == model.id))

  <section>
    <h2>"Models"</h2>
    if not quirk.reference.is_retired {
      <AttachForm
        label="Find models"
        options={@others.map(model_option)}
        subject={:quirk(quirk.reference.id)}
      />
    }
    if attached.is_empty() { <p class="muted">"It isn't attached to any model."</p> }
    <ul class="list attached" tabindex="-1">
      for attachment in attached key attachment.model.id {
        <AttachmentRow attachment={attachment}><ModelLink model={attachment.model}/></AttachmentRow>
      }
    </ul>
  </section>
}
