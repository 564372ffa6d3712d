// A ruling lapses when its demands change. That's worked out by comparing the book before and after
// each change, so no mutation can forget it.
import server/backend { User }
import ../share/model { ModelId, ModelRef }
import ../share/quirk { QuirkId, Setting, max_settings }
import ./access
import ./changes
import ./meaning
import ./quirks
import ./state { Ruling, State }

pub fn lapse(before: State, edit after: State) {
  claim only_lapses(old after, after)

  for (quirk_id, model_id) in changes.touched_pairs(before, after) {
    invariant only_lapses(old after, after)

    lapse_on(edit after, quirk_id, model_id)
  }
}

// Whether each ruling is as it was, unless it has lapsed and was made for other demands.
spec fn only_lapses(was: State, now: State) -> Bool {
  now.rulings.has_same_origin(was.rulings) and every key: (ModelId, Text) {
    identical(now.rulings.row(key), was.rulings.row(key))
      or (was.rulings.row(key) is some(ruling)
        and now.rulings.row(key) == Ruling { ..ruling, is_lapsed: true }
        and not meaning.are_demands(was, key.0, ruling.setting, ruling.demands))
  }
}

fn lapse_on(edit db: State, quirk_id: QuirkId, model_id: ModelId) {
  claim only_lapses(old db, db)

  for key in db.rulings.keys_in(:under(model_id)) {
    invariant only_lapses(old db, db)

    ruling = db.rulings.get(key) else continue
    if ruling.is_upset_by(quirk_id, db.settings_on(quirk_id, model_id)) {
      db.rulings.put(key, Ruling { ..ruling, is_lapsed: true })
    }
  }
}

// ## Warnings

// A model, and the settings whose rulings would lapse there.
pub data Lapse { model: ModelRef, settings: List<Text> }

// What would lapse if the quirk asked just these settings of these models. `id` needn't be in the
// book yet, and a quirk that's taken off a model asks nothing of it.
export query if_asking(
  user: User,
  db: State,
  id: QuirkId,
  settings: List<Setting>,
  model_ids: List<ModelId>,
) -> List<Lapse> {
  if settings.size > max_settings { fail quirks.wrong_setting_count() }
  asked = settings.map(quirks.trimmed)
  lapses_on(db, user, model_ids, ruling => ruling.is_upset_by(id, asked))
}

// What would lapse if each of the quirks were attached to each of the models.
export query if_attached(
  user: User,
  db: State,
  quirk_ids: List<QuirkId>,
  model_ids: List<ModelId>,
) -> List<Lapse> {
  joining = Set.of(quirk_ids).into_list().map(id => access.quirk_in_use(db, user, id))
  lapses_on(db, user, model_ids, ruling => {
    joining.any(quirk => ruling.is_upset_by(quirk.id, quirk.details.settings))
  })
}

fn lapses_on(
  db: State,
  user: User,
  model_ids: [ModelId],
  would_lapse: fn(Ruling) -> Bool,
) -> List<Lapse> {
  models = access.models(db, user).filter(model => model_ids.has(model.id))
  all = models.map(model => Lapse {
    model: model.reference(),
    settings: db.rulings_on(model.id).filter(would_lapse).map(ruling => ruling.setting),
  })

  all.filter(found => not found.settings.is_empty())
}
