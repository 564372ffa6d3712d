// A ruling lapses when its demands change. That's worked out by comparing the book before and after
// each change, so no mutation can forget it.
import server/backend { User }
import ../share/model { ModelId, ModelRef }
import ../share/quirk { QuirkId, Setting, max_settings }
import ./access
import ./quirks
import ./state { Ruling, State }

pub fn lapse(before: State, edit after: State) {
  for (quirk_id, model_id) in touched_between(before, after) {
    lapse_on(edit after, quirk_id, model_id)
  }
}

// Each quirk that may now ask something else of a model, with that model.
fn touched_between(before: State, after: State) -> List<(QuirkId, ModelId)> {
  var touched = List<(QuirkId, ModelId)>()
  _ = after.quirks.all_changes(before.quirks, (id, _, _) => {
    touched.append(after.model_ids_of(id).map(model_id => (id, model_id)))
    true
  })

  _ = after.attachments.all_changes(before.attachments, (key, _, _) => {
    touched.push(key)
    true
  })

  touched
}

fn lapse_on(edit db: State, quirk_id: QuirkId, model_id: ModelId) {
  for (key, ruling) in db.rulings.all().under(model_id).to_list() {
    if ruling.is_upset_by(quirk_id, db.settings_on(quirk_id, model_id)) {
      db.rulings.put(key, Ruling { ..ruling, is_lapsed: true })
    }
  }
}

// ## Warnings

// A model, and the settings whose rulings would lapse there.
pub data Lapse { model: ModelRef, settings: List<Text> }

// What would lapse if the quirk asked just these settings of these models. `id` needn't be in the
// book yet, and a quirk that's taken off a model asks nothing of it.
export query if_asking(
  user: User,
  db: State,
  id: QuirkId,
  settings: List<Setting>,
  model_ids: List<ModelId>,
) -> List<Lapse> {
  if settings.size > max_settings { fail quirks.wrong_setting_count() }
  asked = settings.map(quirks.trimmed)
  lapses_on(db, user, model_ids, ruling => ruling.is_upset_by(id, asked))
}

// What would lapse if each of the quirks were attached to each of the models.
export query if_attached(
  user: User,
  db: State,
  quirk_ids: List<QuirkId>,
  model_ids: List<ModelId>,
) -> List<Lapse> {
  joining = Set.of(quirk_ids).into_list().map(id => access.quirk_in_use(db, user, id))
  lapses_on(db, user, model_ids, ruling => {
    joining.any(quirk => ruling.is_upset_by(quirk.id, quirk.details.settings))
  })
}

fn lapses_on(
  db: State,
  user: User,
  model_ids: [ModelId],
  would_lapse: fn(Ruling) -> Bool,
) -> List<Lapse> {
  models = access.models(db, user).filter(model => model_ids.has(model.id))
  all = models.map(model => Lapse {
    model: model.reference(),
    settings: db.rulings_on(model.id).filter(would_lapse).map(ruling => ruling.setting),
  })

  all.filter(found => not found.settings.is_empty())
}
