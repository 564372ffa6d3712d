// One quirk, with its workaround.
import icons { Icon }
import ../../share/model { ModelId }
import ../../share/quirk { QuirkId, quirk_number }
import ../../src/attachments { ShownAttachment }
import ../../src/clashes
import ../../src/models
import ../../src/quirks { ShownQuirk }
import ./attaching { AttachForm, AttachmentRow, model_option }
import ./clash_cards { ClashCards }
import ./layout { Shell }
import ./parts { AreaBadge, ModelLink, Workaround }

view QuirkScreen(id: Int) at "/quirks/{id}" in Shell {
  live quirk = await Server.quirks.one(QuirkId(id))
  live attached = await Server.attachments.of_quirk(QuirkId(id))
  live found = await Server.clashes.of_quirk(QuirkId(id))
  live details = @quirk.details

  <title>"{quirk_number(@quirk.reference.id)} {@details.title}"</title>
  <main class="flow">
    <header>
      <hgroup>
        <h1>{@details.title}</h1>
        <p class="facts">
          <span class="quirk-number">{quirk_number(@quirk.reference.id)}</span>
          <AreaBadge area={@details.area}/>
          if not @details.ticket.is_empty() { <span>{@details.ticket}</span> }
        </p>
      </hgroup>
      if not @quirk.reference.is_retired {
        <a class="button" href="/quirks/{id}/edit"><Icon name={icons.pencil}/>"Edit"</a>
      }
    </header>
    <div class="columns">
      <section class="wide">
        if not @details.description.is_blank() {
          <h2>"What happens"</h2>
          <p class="prose">{@details.description}</p>
        }
        <h2>"Workaround"</h2>
        <Workaround settings={@details.settings}/>
        if not @found.is_empty() {
          <h2>"Clashes"</h2>
          <ClashCards found={@found} this_quirk={@quirk.reference.id}/>
        }
      </section>
      <AffectedModels quirk={@quirk} attached={@attached}/>
    </div>
  </main>
}

view AffectedModels(quirk: ShownQuirk, attached: [ShownAttachment]) {
  live all = Server.models.choices()
  live others = (@all else []).filter(model => not attached.any(it => it.model.id == model.id))

  <section>
    <h2>"Models"</h2>
    if not quirk.reference.is_retired {
      <AttachForm
        label="Find models"
        options={@others.map(model_option)}
        on.attach={await Server.attachments.add([quirk.reference.id], value.map(id => ModelId(id)))}
      />
    }
    if attached.is_empty() { <p class="muted">"It isn't attached to any model."</p> }
    <ul class="list attached" tabindex="-1">
      for attachment in attached key attachment.model.id {
        <AttachmentRow attachment={attachment}><ModelLink model={attachment.model}/></AttachmentRow>
      }
    </ul>
  </section>
}
