// The controls that attach quirks to models, and take them off.
import calls
import icons { Icon }
import text_search
import widgets/combobox { MultiSelect, Option }
import widgets/dialog
import widgets/relative_time { RelativeTime }
import ../../share/model { ModelId, ModelRef }
import ../../share/quirk { QuirkId, QuirkRef, quirk_number }
import ../../src/attachments { ShownAttachment }
import ../../src/lapsing
import ./warnings { accepts_lapses, lapse_warning }

pub fn model_option(model: ModelRef) -> Option {
  label: Text = if model.is_supported { model.name } else { "{model.name} (dropped)" }
  Option { value: "{Int(model.id)}", label }
}

pub fn quirk_option(quirk: QuirkRef) -> Option {
  Option { value: "{Int(quirk.id)}", label: quirk.label() }
}

pub fn ids_in(chosen: [Option]) -> List<Int> { chosen.filter_map(option => option.value.to_int()) }

// Picks several of `options` by typing any of their words.
pub view Picker(label: Str, options: [Option], chosen: [Option], on.change: List<Option>) {
  var typed = ""
  live matches =
    options.filter(option => @typed.words().all(word => text_search.contains(option.label, word)))

  <MultiSelect
    aria-label={label}
    placeholder="{label}…"
    chosen={chosen}
    options={@matches}
    no_options="Nothing else matches."
    on.search={@typed = value}
    on.change={on.change(value)}
  />
}

// What a screen is about, which is attached to each of the options that are chosen.
pub type Subject = quirk(QuirkId) | model(ModelId)

fn Subject.with_chosen(self, chosen: [Option]) -> (List<QuirkId>, List<ModelId>) {
  match self {
    :quirk(id) => ([id], ids_in(chosen).map(it => ModelId(it)))
    :model(id) => (ids_in(chosen).map(it => QuirkId(it)), [id])
  }
}

pub view AttachForm(label: Str, options: [Option], subject: Subject) {
  var chosen: List<Option> = []

  <form
    class="attach"
    on.submit={
      (quirk_ids, model_ids) = subject.with_chosen(@chosen)
      lapses = await Server.lapsing.if_attached(quirk_ids, model_ids)
      if not await accepts_lapses("Attach", lapses) { return }
      await Server.attachments.add(quirk_ids, model_ids)
      @chosen = []
    }
  >
    <Picker label={label} options={options} chosen={@chosen} on.change={@chosen = value}/>
    <button disabled={@chosen.is_empty()}>"Attach"</button>
  </form>
}

// `children` names the model or the quirk, whichever the screen isn't about.
pub view AttachmentRow(attachment: ShownAttachment, children: view()) {
  live decision = calls.deciding_on(attachment.link)
  live wording = "{quirk_number(attachment.quirk.id)} off {attachment.model.name}"

  <li>
    <div>
      children()
      <small>
        "Attached by {attachment.attached_by}, "
        <RelativeTime at={attachment.link.at} is_past={true}/>
      </small>
    </div>
    <button
      class="ghost icon"
      aria-label="Take {@wording}"
      on.click={
        lapses = await Server.lapsing.if_asking(attachment.quirk.id, [], [attachment.model.id])
        var detail = "The model will no longer get this workaround."
        if not lapses.is_empty() { detail.add(" {lapse_warning(lapses)}") }
        if await dialog.confirm("Take {@wording}?", detail: detail, accept: "Take it off") {
          await Server.attachments.remove(@decision.seen)
        }
      }
    >
      <Icon name={icons.x}/>
    </button>
  </li>
}
