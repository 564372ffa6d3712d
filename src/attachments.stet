// Which models have which quirks.
import calls { Seen }
import server/backend { Tx, User }
import ../share/model { ModelId, ModelRef }
import ../share/quirk { QuirkId, QuirkRef }
import ./access
import ./account
import ./state { Attachment, Model, Quirk, State }

// `at` tells an attachment from a later one of the same quirk to the same model.
pub data Link { quirk_id: QuirkId, model_id: ModelId, at: Moment }

pub data ShownAttachment { link: Link, quirk: QuirkRef, model: ModelRef, attached_by: Text }

export query of_quirk(user: User, db: State, id: QuirkId) -> List<ShownAttachment> {
  quirk = access.quirk(db, user, id)
  access.models_with(db, user, id).map(model => shown(db, quirk, model))
}

export query of_model(user: User, db: State, id: ModelId) -> List<ShownAttachment> {
  model = access.model(db, user, id)
  access.quirks_on(db, user, id).map(quirk => shown(db, quirk, model))
}

fn shown(db: State, quirk: Quirk, model: Model) -> ShownAttachment {
  saved = db.attachments.get((quirk.id, model.id)) else panic("they were found by their attachment")
  ShownAttachment {
    link: Link { quirk_id: quirk.id, model_id: model.id, at: saved.at },
    quirk: quirk.reference(),
    model: model.reference(),
    attached_by: account.name_of(db, saved.user_id),
  }
}

// Attaches each of the quirks to each of the models.
export mutation add(
  user: User,
  edit db: State,
  edit tx: Tx,
  quirk_ids: List<QuirkId>,
  model_ids: List<ModelId>,
) {
  // Retiring goes by the attachments, so one that was accepted mustn't be missing.
  claim if succeeds { has_gained(old db, db, quirk_ids, model_ids) }

  // Every other save waits for this one, so repeats mustn't multiply its work.
  (quirks, models) = (Set.of(quirk_ids).into_list(), Set.of(model_ids).into_list())
  for done, quirk_id in quirks {
    invariant has_gained(old db, db, quirks[..done], models)

    attach(user, edit db, tx, quirk_id, models)
  }
}

// Whether the attachments are those that there were, and each of these quirks on each of the
// models.
pub spec fn has_gained(was: State, now: State, quirk_ids: [QuirkId], model_ids: [ModelId]) -> Bool {
  every quirk_id: QuirkId {
    every model_id: ModelId {
      (now.attachments.row((quirk_id, model_id)) is not none)
        == (was.attachments.row((quirk_id, model_id)) is not none
          or (quirk_ids.has(quirk_id) and model_ids.has(model_id)))
    }
  }
}

// If a colleague has just attached the quirk to one of these models, theirs stays.
pub fn attach(user: User, edit db: State, tx: Tx, quirk_id: QuirkId, model_ids: [ModelId]) {
  _ = access.quirk_in_use(db, user, quirk_id)
  for done, model_id in model_ids {
    invariant has_gained(old db, db, [quirk_id], model_ids[..done])

    _ = access.model(db, user, model_id)
    if db.attachments.has((quirk_id, model_id)) { continue }
    db.attachments.insert((quirk_id, model_id), Attachment { user_id: tx.user_id, at: tx.now })
  }
}

export mutation remove(_: User, edit db: State, seen: Seen<Link>) {
  // Just that attachment goes.
  claim if succeeds {
    every key: (QuirkId, ModelId) {
      if key == (seen.value.quirk_id, seen.value.model_id) {
        db.attachments.row(key) is none
      } else {
        db.attachments.row(key) == (old db).attachments.row(key)
      }
    }
  }

  Link { quirk_id, model_id, .. } = seen.value
  saved = db.attachments.get((quirk_id, model_id)) else return
  seen.check_unchanged(
    Link { quirk_id, model_id, at: saved.at },
    message: "Someone has attached that again since you saw it.",
  )
  db.attachments.remove((quirk_id, model_id))
}
