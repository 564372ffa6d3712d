// A rename to a name that the book already has joins two settings. The lead is shown what that
// would do, and the rename is checked against what they were shown.
import calls
import server/backend { User }
import ../share/model { ModelId, ModelRef }
import ../share/quirk { QuirkId, spelling_key }
import ../share/ruling { Demand, differ }
import ./access
import ./meaning
import ./state { Ruling, State, ruling_key }

// What a rename would do. Only a join lapses rulings, or makes a model's quirks disagree.
pub data Preview {
  new_name: Text,
  is_join: Bool = false,
  lapsing: List<LapsingRuling> = [],
  disagreeing: List<ModelRef> = [],
}

pub data LapsingRuling { model: ModelRef, setting: Text, value: Text, number: Int }

// What the page sends back of a join's preview: the other setting, and the model and the number of
// each ruling that would lapse.
pub data SeenJoin { name: Text, rulings: List<(ModelId, Int)> }

pub fn preview(db: State, user: User, old_name: Str, new_name: Text) -> Preview {
  if new_name == old_name or not is_in_book(db, new_name) { return Preview { new_name } }
  models = access.models(db, user).map(model => model.reference())
  lapsing = models.flat_map(model => {
    lapsed_by_joining(db, model.id, old_name, new_name).map(ruling => LapsingRuling {
      model,
      setting: ruling.setting,
      value: ruling.value,
      number: ruling.number,
    })
  })

  disagreeing = models.filter(model => differ(joined_demands(db, model.id, old_name, new_name)))
  Preview { new_name, is_join: true, lapsing, disagreeing }
}

// Refuses a join, or a lapse, that wasn't in the lead's preview. It may have come to lapse fewer
// rulings, or to make other models disagree.
pub fn check_shown(db: State, seen: SeenJoin?, old_name: Str, new_name: Str) {
  claim if succeeds {
    every id: QuirkId {
      if meaning.has_name(db, id, new_name) { seen?.name == new_name }
    }
  }

  claim if succeeds {
    every id: ModelId {
      db.models.row(id) is none or was_warned(db, seen, id, old_name, new_name)
    }
  }

  if not is_in_book(db, new_name) { return }
  if seen?.name != new_name { fail not_shown_error("join {old_name} with {new_name}") }
  shown = Set.of(seen?.rulings else [])
  ids = db.models.all().keys()
  for done, id in ids {
    invariant every i in 0..done { was_warned(db, seen, ids[i], old_name, new_name) }

    rulings = lapsed_by_joining(db, id, old_name, new_name)
    if not rulings.all(ruling => shown.has((id, ruling.number))) {
      fail not_shown_error("lapse a ruling")
    }
  }
}

fn not_shown_error(deed: Str) -> calls.CallError {
  calls.invalid("This would {deed}, which you weren't shown, so nothing was renamed. Look again.")
    .with_code("changed_elsewhere")
}

// ## What the preview and the check both go by

fn is_in_book(db: State, name: Str) -> Bool { not db.quirk_ids_with(name).is_empty() }

fn lapsed_by_joining(db: State, id: ModelId, one: Str, other: Str) -> List<Ruling> {
  claim every name in [one, other] {
    if meaning.asks_for(db, id, one)
        and meaning.asks_for(db, id, other)
        and db.rulings.row((id, spelling_key(name))) is some(ruling) {
      ruling.is_lapsed or result.has(ruling)
    }
  }

  rulings = [one, other].filter_map(name => db.rulings.get(ruling_key(id, name)))
  standing = rulings.filter(ruling => not ruling.is_lapsed)
  if standing.is_empty() or joined_demands(db, id, one, other).is_empty() { [] } else { standing }
}

// The demands that a join would bring together on the model, which are none unless it has both.
fn joined_demands(db: State, id: ModelId, one: Str, other: Str) -> List<Demand> {
  (ones, others) = (db.demands_on(id, one), db.demands_on(id, other))
  if ones.is_empty() or others.is_empty() { [] } else { ones + others }
}

// ## For the claims

// Whether the lead was shown the model's rulings for the two settings, if it has both.
spec fn was_warned(db: State, seen: SeenJoin?, id: ModelId, one: Str, other: Str) -> Bool {
  if meaning.asks_for(db, id, one) and meaning.asks_for(db, id, other) {
    not has_unseen_ruling(db, seen, id, one) and not has_unseen_ruling(db, seen, id, other)
  }
}

// Whether the model has a standing ruling for the setting, which the lead wasn't shown.
pub spec fn has_unseen_ruling(db: State, seen: SeenJoin?, id: ModelId, name: Str) -> Bool {
  db.rulings.row((id, spelling_key(name))) is some(ruling)
    and not ruling.is_lapsed
    and not (seen is some(join) and join.rulings.has((id, ruling.number)))
}
