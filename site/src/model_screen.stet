// One device model.
import icons { Icon }
import ../../share/model { ModelId, ModelRef }
import ../../share/quirk { QuirkId, QuirkRef }
import ../../share/sheet { Line }
import ../../src/account
import ../../src/attachments { ShownAttachment }
import ../../src/deleting { ModelDeletion }
import ../../src/models
import ../../src/quirks
import ../../src/sheets
import ../../src/support { Comeback }
import ./attaching { AttachForm, AttachmentRow, quirk_option }
import ./decisions { DeleteModelButton, DropButton, RestoreButton }
import ./history_list { History }
import ./layout { Shell }
import ./model_form { EditModelDialog }
import ./parts { QuirkLink, SupportStatus }
import ./sheet_view { Sheet }

view ModelScreen(id: Int) at "/models/{id}" in Shell {
  live model = await Server.models.one(ModelId(id))
  live attached = await Server.attachments.of_model(ModelId(id))
  live lines = await Server.sheets.of_model(ModelId(id))
  live is_lead = await Server.account.is_lead()
  var is_editing = false

  <title>{@model.details.full_name()}</title>
  <main class="flow">
    <header>
      <hgroup>
        <h1>{@model.details.full_name()}</h1>
        <p class="facts">
          <SupportStatus is_supported={@model.reference.is_supported}/>
          <span>{@model.details.summary()}</span>
        </p>
      </hgroup>
      <div class="row">
        <button on.click={@is_editing = true}><Icon name={icons.pencil}/>"Edit"</button>
        if @is_lead {
          <LeadButtons
            model={@model.reference}
            quirks={@attached.map(it => it.quirk)}
            lines={@lines}
          />
        }
      </div>
    </header>
    <div class="columns">
      <Sheet model={@model.reference} lines={@lines} may_rule={@is_lead}/>
      <ModelQuirks id={@model.reference.id} attached={@attached}/>
    </div>
    <History heading="History" topic={:model(ModelId(id))}/>
    if @is_editing {
      <EditModelDialog model={@model} on.close={@is_editing = false}/>
    }
  </main>
}

view LeadButtons(model: ModelRef, quirks: List<QuirkRef>, lines: [Line]) {
  live ruling_numbers = lines.filter_map(line => line.standing_ruling()?.reference.number).sorted()

  if model.is_supported {
    <DropButton models={[model]}>"Drop this model"</DropButton>
  } else {
    <RestoreButton
      comeback={Comeback { model, retired: quirks.filter(quirk => quirk.is_retired) }}
    />
    <DeleteModelButton
      deletion={ModelDeletion {
        model,
        quirk_ids: quirks.map(quirk => quirk.id),
        ruling_numbers: @ruling_numbers,
      }}
    />
  }
}

view ModelQuirks(id: ModelId, attached: [ShownAttachment]) {
  live all = Server.quirks.choices()
  live others = (@all else []).filter(quirk => not attached.any(it => it.quirk.id == quirk.id))

  <section>
    <header>
      <h2>"Quirks"</h2>
      <a href="/quirks/new?model={Int(id)}">"Describe a new one"</a>
    </header>
    <AttachForm label="Find quirks" options={@others.map(quirk_option)} subject={:model(id)}/>
    if attached.is_empty() { <p class="muted">"It has no known quirks."</p> }
    <ul class="list attached" tabindex="-1">
      for attachment in attached key attachment.quirk.id {
        <AttachmentRow attachment={attachment}><QuirkLink quirk={attachment.quirk}/></AttachmentRow>
      }
    </ul>
  </section>
}
