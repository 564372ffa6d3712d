// The fields of a quirk, which the screens that add and edit one share.
import editing { Draft }
import icons { Icon }
import widgets/combobox { Combobox }
import ../../share/quirk { Area, QuirkDetails, Setting, max_settings, spelling_key }
import ../../src/quirks
import ./layout { Field }

pub view QuirkFields(edit quirk: Draft<QuirkDetails>) {
  live known = Server.quirks.setting_names()

  <Field
    label="Title"
    value={edit @quirk.title}
    placeholder="Picture freezes after an ad break"
    required
    autofocus
  />
  <div class="field-pair">
    <label>
      "Area"
      <select value={edit @quirk.area}>
        for area in Area.all { <option value={area.name}>{area.label}</option> }
      </select>
    </label>
    <Field label="Ticket" value={edit @quirk.ticket} placeholder="PLAY-1234"/>
  </div>
  <div>
    <label>
      "What happens"
      <textarea
        value={edit @quirk.description}
        placeholder="What viewers see, how to reproduce it, and why the workaround helps"
      ></textarea>
    </label>
  </div>
  <fieldset>
    <legend>"Workaround"</legend>
    for i, setting in @quirk.settings {
      // allow(old-index): nothing in a row waits, so each edit lands before the row can move.
      <SettingFields
        setting={edit @quirk.settings[i]}
        known={@known else []}
        number={i + 1}
        may_remove={@quirk.settings.size > 1}
        on.remove={@quirk.settings.retain(other => other.row.value() != setting.row.value())}
      />
    }
    <div>
      <button
        type="button"
        class="small"
        disabled={@quirk.settings.size >= max_settings}
        on.click={@quirk.settings.add().row.set(Random.below(1 << 50))}
      >
        <Icon name={icons.plus}/>"Add a setting"
      </button>
    </div>
  </fieldset>
}

const max_suggestions = 8

// The book's own names are suggested, since a mistyped one would hide a clash.
view SettingFields(
  edit setting: Draft<Setting>,
  known: List<Text>,
  number: Int,
  may_remove: Bool,
  on.remove,
) {
  live typed = @setting.name.text()
  live suggestions =
    known.filter(name => name != @typed and spelling_key(name).contains(spelling_key(@typed)))

  <div class="setting-row">
    <div>
      <Combobox
        aria-label="Setting {number}"
        text={@typed}
        options={@suggestions[..min(max_suggestions, @suggestions.size)]}
        on.input={editing.enter(edit @setting.name, value)}
        on.pick={editing.enter(edit @setting.name, value)}
        form-part={edit @setting.name}
        placeholder="Setting"
        autocapitalize="off"
        spellcheck="false"
      >
        view row(name) { <code>{name}</code> }
      </Combobox>
    </div>
    <span class="muted">"="</span>
    <div>
      <input
        aria-label="Value {number}"
        value={edit @setting.value}
        placeholder="Value"
        autocapitalize="off"
        spellcheck="false"
        required
      />
    </div>
    <button
      type="button"
      class="ghost icon"
      aria-label="Remove setting {number}"
      disabled={not may_remove}
      on.click={on.remove()}
    >
      <Icon name={icons.x}/>
    </button>
  </div>
}
