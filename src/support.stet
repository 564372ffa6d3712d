// Dropping models, and supporting them again.
import calls { Seen }
import server/backend { Tx, User }
import ../share/model { ModelId, ModelRef }
import ../share/quirk { QuirkId, QuirkRef }
import ./access
import ./meaning
import ./retiring
import ./state { Model, State }

// Drops all of the models or none. Their workarounds stay in use until a lead retires them.
export mutation drop(user: User, edit db: State, edit tx: Tx, seen: Seen<List<ModelRef>>) {
  claim succeeds
    == (meaning.is_lead(old tx)
      and every shown in seen.value { meaning.is_model_as_seen(old db, shown) })
  claim if succeeds {
    every id: ModelId {
      if any shown in seen.value { shown.id == id } {
        db.models.row(id)?.is_supported == false
      } else {
        db.models.row(id) == (old db).models.row(id)
      }
    }
  }

  claim meaning.has_same_attachments(old db, db)

  access.check_lead(tx, "drop a model")
  current = seen.value.map(shown => access.model(db, user, shown.id).reference())
  seen.check_unchanged(
    current,
    message: "Someone has changed a model since you saw it, so nothing was dropped. Look again.",
  )
  for shown in seen.value { set_supported(edit db, shown.id, false) }
}

// A dropped model, and the retired workarounds that would come back with it.
pub data Comeback { model: ModelRef, retired: List<QuirkRef> }

export mutation restore(user: User, edit db: State, edit tx: Tx, seen: Seen<Comeback>) {
  claim if succeeds {
    meaning.is_model_as_seen(old db, seen.value.model)
      and db.models.row(seen.value.model.id)?.is_supported == true
  }

  // No workaround comes back that the lead wasn't shown.
  claim if succeeds {
    every id: QuirkId {
      db.quirks.row(id) == (old db).quirks.row(id)
        or ((old db).quirks.row(id) is some(was) and seen.value.retired.has(was.reference()))
    }
  }

  claim meaning.has_same_attachments(old db, db)

  access.check_lead(tx, "support a model again")
  id = seen.value.model.id
  model = access.model(db, user, id).reference()
  retired = access.quirks_on(db, user, id).filter(quirk => quirk.is_retired)
  seen.check_unchanged(
    Comeback { model, retired: retired.map(quirk => quirk.reference()) },
    message: "This model or its retired workarounds have changed since you saw them. Look again.",
  )

  quirk_ids = db.quirk_ids_of(id)
  for done, quirk_id in quirk_ids {
    invariant every i in 0..done { db.quirks.row(quirk_ids[i])?.is_retired != true }

    retiring.set_retired(edit db, quirk_id, false)
  }

  set_supported(edit db, id, true)
}

pub fn set_supported(edit db: State, id: ModelId, is_supported: Bool) {
  saved = db.models.get(id) else return
  if saved.is_supported == is_supported { return }
  db.models.put(id, Model { ..saved, is_supported, revision: saved.revision + 1 })
}
