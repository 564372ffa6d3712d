// Removing mistakes and leftovers for good. Only what's out of use can go, so that deleting is no
// way round the rule for retiring.
import calls { Seen }
import server/backend { Tx, User }
import ../share/model { ModelId, ModelRef }
import ../share/quirk { QuirkId, QuirkRef, quirk_number }
import ./access
import ./meaning
import ./state { State }

// A model, and the attachments and standing rulings that would go with it, each in order.
pub data ModelDeletion { model: ModelRef, quirk_ids: List<QuirkId>, ruling_numbers: List<Int> = [] }

export mutation delete_model(user: User, edit db: State, edit tx: Tx, seen: Seen<ModelDeletion>) {
  claim if succeeds {
    meaning.is_model_as_seen(old db, seen.value.model)
      and db.models.row(seen.value.model.id) is none
  }

  // No attachment goes that the lead wasn't shown.
  claim if succeeds {
    every id: QuirkId {
      (old db).attachments.row((id, seen.value.model.id)) is none or seen.value.quirk_ids.has(id)
    }
  }

  // No other model loses a quirk.
  claim every key: (QuirkId, ModelId) {
    key.1 == seen.value.model.id or db.attachments.row(key) == (old db).attachments.row(key)
  }

  // Its rulings go, and no other model's do. The lead was shown each one that stood.
  claim if succeeds {
    every key: (ModelId, Text) {
      if key.0 == seen.value.model.id {
        db.rulings.row(key) is none
          and if (old db).rulings.row(key) is some(was) {
            was.is_lapsed or seen.value.ruling_numbers.has(was.number)
          }
      } else {
        db.rulings.row(key) == (old db).rulings.row(key)
      }
    }
  }

  access.check_lead(tx, "delete a model")
  id = seen.value.model.id
  saved = access.model(db, user, id)
  if saved.is_supported {
    fail calls.invalid("That model is supported. Drop it before you delete it.")
  }

  quirk_ids = db.quirk_ids_of(id)
  standing = db.rulings_on(id).filter(ruling => not ruling.is_lapsed)
  ruling_numbers = standing.map(ruling => ruling.number).sorted()
  seen.check_unchanged(ModelDeletion { model: saved.reference(), quirk_ids, ruling_numbers })
  for quirk_id in quirk_ids { db.attachments.remove((quirk_id, id)) }
  _ = db.rulings.remove_range(:under(id))
  db.models.remove(id)
}

export mutation delete_quirk(user: User, edit db: State, edit tx: Tx, seen: Seen<QuirkRef>) {
  claim succeeds
    == (meaning.is_lead(old tx)
      and seen.value.is_retired
      and meaning.is_quirk_as_seen(old db, seen.value)
      and not meaning.is_attached(old db, seen.value.id))
  claim if succeeds { db.quirks.row(seen.value.id) is none }
  claim meaning.has_same_attachments(old db, db)

  access.check_lead(tx, "delete a quirk")
  id = seen.value.id
  saved = access.quirk(db, user, id)
  if not saved.is_retired {
    fail calls.invalid("That workaround is in use. Retire it before you delete it.")
  }

  seen.check_unchanged(saved.reference())
  if not db.model_ids_of(id).is_empty() {
    names = access.models_with(db, user, id).map(model => model.details.full_name()).join(", ")
    fail calls.invalid(
      "{quirk_number(id)} can't be deleted until it's taken off these models, or they're deleted: {names}."
    )
  }

  db.quirks.remove(id)
}
