// The fields of a quirk, which the screens that add and edit one share.
import calls
import editing { Draft }
import icons { Icon }
import unicode
import widgets/combobox { Combobox }
import ../../share/model { ModelId }
import ../../share/quirk { Area, QuirkDetails, QuirkId, Setting, max_settings, spelling_key }
import ../../share/value { can_be_saved }
import ../../src/clashes
import ../../src/lapsing { Lapse }
import ../../src/quirks
import ./clash_cards { ClashCards }
import ./lapse_warnings { accepts_lapses, lapse_warning }
import ./layout { Field }

// The spelling key of each row's name, even if the row isn't filled in yet.
fn typed_keys(quirk: Draft<QuirkDetails>) -> List<Text> {
  quirk.settings.map(setting => spelling_key(setting.name.text()))
}

// The typed settings that could be saved as they are.
fn savable_settings(quirk: Draft<QuirkDetails>) -> List<Setting> {
  (typed, keys) = (quirk.settings.filter_map(setting => setting.value()), typed_keys(quirk))

  // A setting that's named twice can't be saved, and would seem to clash with itself.
  named_once = typed.filter(setting => keys.count(key => key == spelling_key(setting.name)) == 1)

  // Nor can a value such as 1.0, which may not clash with 1 once it's put right.
  named_once.filter(setting => can_be_saved(unicode.trim(setting.value)))
}

// The keys of the other settings, which the warnings leave out. The server takes these for ones
// that have been removed, and its last answer may be from before they were typed.
fn unsavable_keys(quirk: Draft<QuirkDetails>) -> List<Text> {
  savable = savable_settings(quirk).map(setting => spelling_key(setting.name))
  typed_keys(quirk).filter(key => not savable.has(key))
}

pub view LapseWarning(id: QuirkId, quirk: Draft<QuirkDetails>, model_ids: List<ModelId>) {
  live latest = Server.lapsing.if_asking(id, savable_settings(quirk), model_ids)
  live found = calls.keep_previous(@latest)
  live unsavable = unsavable_keys(quirk)
  live lapses = (@found.value else [])
    .map(lapse => Lapse {
      ..lapse,
      settings: lapse.settings.filter(name => not @unsavable.has(spelling_key(name))),
    })
    .filter(lapse => not lapse.settings.is_empty())

  if not @lapses.is_empty() {
    <p class="alert warning lapses" role="status">{lapse_warning(@lapses)}</p>
  }
}

// Asks about any lapses, even if the editor has a warning of them, which may be out of view.
pub fn may_save(id: QuirkId, quirk: Draft<QuirkDetails>, model_ids: List<ModelId>) -> Bool {
  settings = savable_settings(quirk)
  will_be_refused = settings.size < quirk.settings.size
  if will_be_refused or model_ids.is_empty() { return true }
  lapses = await Server.lapsing.if_asking(id, settings, model_ids)
  await accepts_lapses("Save", lapses)
}

// A clash doesn't stop the save, since both quirks may be real.
pub view ClashWarning(id: QuirkId, quirk: Draft<QuirkDetails>, model_ids: List<ModelId>) {
  live latest = Server.clashes.if_saved(id, savable_settings(quirk), model_ids)
  live found = calls.keep_previous(@latest)
  live unsavable = unsavable_keys(quirk)
  live expected =
    (@found.value else []).filter(clash => not @unsavable.has(spelling_key(clash.line.setting)))

  if not @expected.is_empty() {
    <p class="alert warning" role="status">
      "This workaround would be in {@expected.size.with_noun("clash", "clashes")}. You can still save it, and the sheets will show both sides."
    </p>
    <ClashCards found={@expected} this_quirk={id}/>
  }
}

pub view QuirkFields(edit quirk: Draft<QuirkDetails>) {
  live known = Server.quirks.setting_names()

  <Field
    label="Title"
    value={edit @quirk.title}
    placeholder="Picture freezes after an ad break"
    required
    autofocus
  />
  <div class="field-pair">
    <label>
      "Area"
      <select value={edit @quirk.area}>
        for area in Area.all { <option value={area.name}>{area.label}</option> }
      </select>
    </label>
    <Field label="Ticket" value={edit @quirk.ticket} placeholder="PLAY-1234"/>
  </div>
  <div>
    <label>
      "What happens"
      <textarea
        value={edit @quirk.description}
        placeholder="What viewers see, how to reproduce it, and why the workaround helps"
      ></textarea>
    </label>
  </div>
  <fieldset>
    <legend>"Workaround"</legend>
    for i, setting in @quirk.settings {
      // allow(old-index): nothing in a row waits, so each edit lands before the row can move.
      <SettingFields
        setting={edit @quirk.settings[i]}
        known={@known else []}
        number={i + 1}
        may_remove={@quirk.settings.size > 1}
        on.remove={@quirk.settings.retain(other => other.row.value() != setting.row.value())}
      />
    }
    <div>
      <button
        type="button"
        class="small"
        disabled={@quirk.settings.size >= max_settings}
        on.click={@quirk.settings.add().row.set(Random.below(1 << 50))}
      >
        <Icon name={icons.plus}/>"Add a setting"
      </button>
    </div>
  </fieldset>
}

const max_suggestions = 8

// The book's own names are suggested, since a mistyped one would hide a clash.
view SettingFields(
  edit setting: Draft<Setting>,
  known: List<Text>,
  number: Int,
  may_remove: Bool,
  on.remove,
) {
  live typed = @setting.name.text()
  live suggestions =
    known.filter(name => name != @typed and spelling_key(name).contains(spelling_key(@typed)))

  <div class="setting-row">
    <div>
      <Combobox
        aria-label="Setting {number}"
        text={@typed}
        options={@suggestions[..min(max_suggestions, @suggestions.size)]}
        on.input={editing.enter(edit @setting.name, value)}
        on.pick={editing.enter(edit @setting.name, value)}
        form-part={edit @setting.name}
        placeholder="Setting"
        autocapitalize="off"
        spellcheck="false"
      >
        view row(name) { <code>{name}</code> }
      </Combobox>
    </div>
    <span class="muted">"="</span>
    <div>
      <input
        aria-label="Value {number}"
        value={edit @setting.value}
        placeholder="Value"
        autocapitalize="off"
        spellcheck="false"
        required
      />
    </div>
    <button
      type="button"
      class="ghost icon"
      aria-label="Remove setting {number}"
      disabled={not may_remove}
      on.click={on.remove()}
    >
      <Icon name={icons.x}/>
    </button>
  </div>
}
