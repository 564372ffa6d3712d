// A ruling lapses when its demands change. That's worked out by comparing the book before and after
// each change, so no mutation can forget it.
import ../share/model { ModelId }
import ../share/quirk { QuirkId }
import ./state { Ruling, State }

pub fn lapse(before: State, edit after: State) {
  for (quirk_id, model_id) in touched_between(before, after) {
    lapse_on(edit after, quirk_id, model_id)
  }
}

// Each quirk that may now ask something else of a model, with that model.
fn touched_between(before: State, after: State) -> List<(QuirkId, ModelId)> {
  var touched = List<(QuirkId, ModelId)>()
  _ = after.quirks.all_changes(before.quirks, (id, _, _) => {
    touched.append(after.model_ids_of(id).map(model_id => (id, model_id)))
    true
  })

  _ = after.attachments.all_changes(before.attachments, (key, _, _) => {
    touched.push(key)
    true
  })

  touched
}

fn lapse_on(edit db: State, quirk_id: QuirkId, model_id: ModelId) {
  for (key, ruling) in db.rulings.all().under(model_id).to_list() {
    if ruling.is_upset_by(quirk_id, db.settings_on(quirk_id, model_id)) {
      db.rulings.put(key, Ruling { ..ruling, is_lapsed: true })
    }
  }
}
