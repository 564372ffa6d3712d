// Tells people which rulings their change would lapse. They may still go ahead.
import widgets/dialog
import ../../src/lapsing { Lapse }

// As in "2 rulings would lapse: buffer on Acme Box; buffer on Acme TV."
pub fn lapse_warning(lapses: [Lapse]) -> Text {
  count = lapses.sum(lapse => lapse.settings.size)
  places = lapses.map(lapse => "{lapse.settings.join(", ")} on {lapse.model.name}")
  "{count.with_noun("ruling", "rulings")} would lapse: {places.join("; ")}. Undoing the change won't bring a ruling back."
}

// `verb` is the button's, such as "Save". Nothing is asked if there are no lapses.
pub fn accepts_lapses(verb: Str, lapses: [Lapse]) -> Bool {
  if lapses.is_empty() { return true }
  await dialog.confirm("{verb} anyway?", detail: lapse_warning(lapses), accept: "{verb} anyway")
}
