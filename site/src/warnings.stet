// Tells people which rulings their change would lapse, and which clashes their quirk would be in.
// They may still go ahead.
import calls
import editing { Draft }
import unicode
import widgets/dialog
import ../../share/clash { Clash }
import ../../share/model { ModelId }
import ../../share/quirk { QuirkDetails, QuirkId, Setting, spelling_key }
import ../../share/value { can_be_saved }
import ../../src/clashes
import ../../src/lapsing { Lapse }
import ./clash_cards { ClashCards }

// ## Lapses

// As in "2 rulings would lapse: buffer on Acme Box; buffer on Acme TV."
pub fn lapse_warning(lapses: [Lapse]) -> Text {
  count = lapses.sum(lapse => lapse.settings.size)
  places = lapses.map(lapse => "{lapse.settings.join(", ")} on {lapse.model.name}")
  "{count.with_noun("ruling", "rulings")} would lapse: {places.join("; ")}. Undoing the change won't bring a ruling back."
}

view LapseWarning(lapses: [Lapse]) {
  if not lapses.is_empty() {
    <p class="alert warning lapses" role="status">{lapse_warning(lapses)}</p>
  }
}

// `verb` is the button's, such as "Save". Nothing is asked if there are no lapses.
pub fn accepts_lapses(verb: Str, lapses: [Lapse]) -> Bool {
  if lapses.is_empty() { return true }
  await dialog.confirm("{verb} anyway?", detail: lapse_warning(lapses), accept: "{verb} anyway")
}

// ## Clashes

// A clash doesn't stop the save, since both quirks may be real.
view ClashWarning(id: QuirkId, found: [Clash]) {
  if not found.is_empty() {
    <p class="alert warning" role="status">
      "This workaround would be in {found.size.with_noun("clash", "clashes")}. You can still save it, and the sheets will show both sides."
    </p>
    <ClashCards found={found} this_quirk={id}/>
  }
}

// ## The editor

// The editor's rows. A faulty one is unfinished, or is one that the page can tell will be refused.
// The server may refuse a well-formed one too, as it does a name that was renamed away.
data TypedRows { well_formed: List<Setting> = [], faulty_keys: List<Text> = [] }

fn TypedRows.new(quirk: Draft<QuirkDetails>) -> TypedRows {
  keys = quirk.settings.map(row => spelling_key(row.name.text()))
  var rows = TypedRows {}
  for i, key in keys {
    // A setting that's named twice would seem to clash with itself, and a value such as 1.0 may not
    // clash with 1 once it's put right.
    if quirk.settings[i].value() is some(setting)
        and keys.count(other => other == key) == 1
        and can_be_saved(unicode.trim(setting.value)) {
      rows.well_formed.push(setting)
    } else {
      rows.faulty_keys.push(key)
    }
  }

  rows
}

// Only the well-formed rows are sent, so the server takes the others for settings that have been
// removed. Its last answer may also be from before they were typed. So this leaves them out.
fn TypedRows.may_warn_of(self, setting: Str) -> Bool { not @faulty_keys.has(spelling_key(setting)) }

pub view EditorWarnings(id: QuirkId, quirk: Draft<QuirkDetails>, model_ids: List<ModelId>) {
  live rows = TypedRows(quirk)
  live settings = @rows.well_formed
  live latest_lapses = Server.lapsing.if_asking(id, @settings, model_ids)
  live latest_clashes = Server.clashes.if_saved(id, @settings, model_ids)
  live last_lapses = calls.keep_previous(@latest_lapses)
  live last_clashes = calls.keep_previous(@latest_clashes)
  live lapses = (@last_lapses.value else [])
    .map(lapse => Lapse { ..lapse, settings: lapse.settings.filter(it => @rows.may_warn_of(it)) })
    .filter(lapse => not lapse.settings.is_empty())
  live found = (@last_clashes.value else []).filter(clash => @rows.may_warn_of(clash.line.setting))

  <LapseWarning lapses={@lapses}/>
  <ClashWarning id={id} found={@found}/>
}

// Asks about any lapses, even if the editor has a warning of them, which may be out of view, and
// returns whether the person backed out. A faulty row lapses nothing, since the save is refused.
pub fn declines_lapses(id: QuirkId, quirk: Draft<QuirkDetails>, model_ids: List<ModelId>) -> Bool {
  rows = TypedRows(quirk)
  if not rows.faulty_keys.is_empty() or model_ids.is_empty() { return false }
  lapses = await Server.lapsing.if_asking(id, rows.well_formed, model_ids)
  not await accepts_lapses("Save", lapses)
}
