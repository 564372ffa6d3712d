// The controls that attach quirks to models, and take them off.
import calls
import icons { Icon }
import text_search
import widgets/combobox { MultiSelect, Option }
import widgets/dialog
import widgets/relative_time { RelativeTime }
import ../../share/model { ModelRef }
import ../../share/quirk { QuirkRef, quirk_number }
import ../../src/attachments { ShownAttachment }

pub fn model_option(model: ModelRef) -> Option {
  label: Text = if model.is_supported { model.name } else { "{model.name} (dropped)" }
  Option { value: "{Int(model.id)}", label }
}

pub fn quirk_option(quirk: QuirkRef) -> Option {
  Option { value: "{Int(quirk.id)}", label: quirk.label() }
}

pub fn ids_in(chosen: [Option]) -> List<Int> { chosen.filter_map(option => option.value.to_int()) }

// Picks several of `options` by typing any of their words.
pub view Picker(label: Str, options: [Option], chosen: [Option], on.change: List<Option>) {
  var typed = ""
  live matches =
    options.filter(option => @typed.words().all(word => text_search.contains(option.label, word)))

  <MultiSelect
    aria-label={label}
    placeholder="{label}…"
    chosen={chosen}
    options={@matches}
    no_options="Nothing else matches."
    on.search={@typed = value}
    on.change={on.change(value)}
  />
}

pub view AttachForm(label: Str, options: [Option], on.attach: List<Int>) {
  var chosen: List<Option> = []

  <form
    class="attach"
    on.submit={
      await on.attach(ids_in(@chosen))
      @chosen = []
    }
  >
    <Picker label={label} options={options} chosen={@chosen} on.change={@chosen = value}/>
    <button disabled={@chosen.is_empty()}>"Attach"</button>
  </form>
}

// `children` names the model or the quirk, whichever the screen isn't about.
pub view AttachmentRow(attachment: ShownAttachment, children: view()) {
  live decision = calls.deciding_on(attachment.link)
  live wording = "{quirk_number(attachment.quirk.id)} off {attachment.model.name}"

  <li>
    <div>
      children()
      <small>
        "Attached by {attachment.attached_by}, "
        <RelativeTime at={attachment.link.at} is_past={true}/>
      </small>
    </div>
    <button
      class="ghost icon"
      aria-label="Take {@wording}"
      on.click={
        if await dialog.confirm(
          "Take {@wording}?",
          detail: "The model will no longer get this workaround.",
          accept: "Take it off",
        ) {
          await Server.attachments.remove(@decision.seen)
        }
      }
    >
      <Icon name={icons.x}/>
    </button>
  </li>
}
