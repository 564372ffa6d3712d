// Retiring workarounds, and bringing them back.
import calls { Seen }
import server/backend { Tx, User }
import ../share/model { ModelId, ModelRef }
import ../share/plan { Need }
import ../share/quirk { QuirkId, QuirkRef, quirk_number }
import ./access
import ./account
import ./meaning
import ./state { Quirk, State }

// All that the page needs to work out what dropping any of the supported models would free.
pub data Outlook { supported: List<ModelRef>, needs: List<Need> }

export query outlook(user: User, db: State) -> Outlook {
  // It has every supported model, and no other.
  claim succeeds and every shown: ModelRef {
    result.supported.has(shown) == any id: ModelId {
      db.models.row(id) is some(model) and model.is_supported and model.reference() == shown
    }
  }

  // It has every workaround that's in use, and no other.
  claim succeeds and every id: QuirkId {
    if db.quirks.row(id) is some(quirk) and not quirk.is_retired {
      any need in result.needs { need.quirk == quirk.reference() }
    }
  }

  claim succeeds and every need in result.needs {
    any id: QuirkId {
      db.quirks.row(id) is some(quirk) and not quirk.is_retired and need.quirk == quirk.reference()
    }
  }

  // Each of those has every supported model that's attached to it, and no other.
  claim succeeds and every need in result.needs {
    every id: ModelId {
      need.model_ids.has(id) == meaning.needs(db, id, need.quirk.id)
    }
  }

  // And it says whether any model has it at all.
  claim succeeds
    and every need in result.needs { need.is_attached == meaning.is_attached(db, need.quirk.id) }

  supported = access.models(db, user).filter(model => model.is_supported)
  in_use = access.quirks(db, user).filter(quirk => not quirk.is_retired)
  Outlook {
    supported: supported.map(model => model.reference()),
    needs: in_use.map(quirk => {
      attached = db.model_ids_of(quirk.id)
      Need {
        quirk: quirk.reference(),
        model_ids: attached.filter(id => db.is_supported(id)),
        is_attached: not attached.is_empty(),
      }
    }),
  }
}

// Retires all of the quirks or none. Whether one is needed is decided here, from the attachments as
// they are now, and not from anything that the lead's screen showed.
export mutation retire(user: User, edit db: State, edit tx: Tx, seen: Seen<List<QuirkRef>>) {
  claim succeeds
    == (meaning.is_lead(old tx) and every shown in seen.value {
      meaning.is_quirk_as_seen(old db, shown) and not is_needed(old db, shown.id)
    })

  claim if succeeds {
    every id: QuirkId {
      if any shown in seen.value { shown.id == id } {
        db.quirks.row(id)?.is_retired == true
      } else {
        db.quirks.row(id) == (old db).quirks.row(id)
      }
    }
  }

  claim meaning.has_same_attachments(old db, db)

  access.check_lead(tx, "retire a workaround")
  current = seen.value.map(shown => access.quirk(db, user, shown.id).reference())
  spec quirks_before = db.quirks
  for shown in seen.value {
    invariant every id: QuirkId {
      db.quirks.row(id) == quirks_before.row(id) or not is_needed(db, id)
    }

    check_unneeded(db, shown.id)
    set_retired(edit db, shown.id, true)
  }

  // This comes last, since a model that needs a quirk is the more useful refusal.
  seen.check_unchanged(
    current,
    message: "Someone has changed a quirk since you saw it, so nothing was retired. Look again.",
  )
}

// The rules would all hold if every retirement were refused, so this says exactly when one is.
fn check_unneeded(db: State, id: QuirkId) {
  claim fails == is_needed(db, id)

  needing = db.model_ids_of(id).first_where(model_id => db.is_supported(model_id)) else return
  name = db.models.get(needing)?.details.full_name() else panic("it's supported")
  attachment = db.attachments.get((id, needing)) else panic("it's attached")
  fail calls.invalid(
    "{quirk_number(id)} can't be retired: {account.name_of(db, attachment.user_id)} attached it to {name}, which is still supported."
  )
}

spec fn is_needed(db: State, id: QuirkId) -> Bool {
  any model_id: ModelId { meaning.needs(db, model_id, id) }
}

export mutation bring_back(user: User, edit db: State, seen: Seen<QuirkRef>) {
  claim succeeds == meaning.is_quirk_as_seen(old db, seen.value)
  claim if succeeds { db.quirks.row(seen.value.id)?.is_retired == false }
  claim meaning.has_same_attachments(old db, db)

  seen.check_unchanged(access.quirk(db, user, seen.value.id).reference())
  set_retired(edit db, seen.value.id, false)
}

pub fn set_retired(edit db: State, id: QuirkId, is_retired: Bool) {
  saved = db.quirks.get(id) else return
  if saved.is_retired == is_retired { return }
  db.quirks.put(id, Quirk { ..saved, is_retired, revision: saved.revision + 1 })
}
