// Renaming a setting in every quirk that has it. joins.stet previews and checks a join,
// rulings.stet moves the setting's rulings, and former_names.stet remembers its old name.
import calls { Seen }
import server/backend { Tx, User }
import ../share/model { ModelId }
import ../share/quirk { QuirkDetails, QuirkId, QuirkRef, SettingName, quirk_number, spelling_key }
import ../share/ruling { Demand }
import ./access
import ./former_names
import ./joins { Preview, SeenJoin }
import ./meaning
import ./quirks
import ./rulings
import ./state { Quirk, Rename, State }

// This includes retired ones.
export query quirks_with(user: User, db: State, setting: SettingName) -> List<QuirkRef> {
  db.quirk_ids_with(setting).map(id => access.quirk(db, user, id).reference())
}

// `new_name` is whatever has been typed so far.
export query preview(user: User, db: State, setting: SettingName, new_name: Text) -> Preview {
  joins.preview(db, user, setting, new_name)
}

// A setting as the lead was shown it: the quirks that have it, in order, and any join.
pub data SharedSetting { name: SettingName, quirk_ids: List<QuirkId>, join: SeenJoin? = none }

export mutation rename(
  _: User,
  edit db: State,
  edit tx: Tx,
  seen: Seen<SharedSetting>,
  new_name: SettingName,
) {
  claim if succeeds {
    meaning.is_lead(old tx) and new_name != seen.value.name and every id: QuirkId {
      seen.value.quirk_ids.has(id) == meaning.has_name(old db, id, seen.value.name)
    }
  }

  claim if succeeds { are_renamed(old db, db, seen.value.name, new_name) }
  claim if succeeds { rulings.have_moved(old db, db, seen.value.name, new_name) }
  claim if succeeds {
    former_names.are_redirected(old db, db, seen.value.name, new_name)
  }

  // It's a whole rename, as rules.stet asks.
  claim if succeeds {
    db.last_rename is some(rename)
      and rename.old_name == seen.value.name
      and is_applied(old db, db, rename)
  }

  // The harms to rule out are a quirk that's left behind, and a change to what can be retired.
  claim if succeeds {
    every id: QuirkId { not meaning.has_name(db, id, seen.value.name) }
  }

  // Nor is there a join that the lead wasn't shown, or a lapse.
  claim if succeeds {
    every id: QuirkId {
      if meaning.has_name(old db, id, new_name) { seen.value.join?.name == new_name }
    }
  }

  claim if succeeds { spares_unseen_rulings(old db, db, seen.value, new_name) }

  claim meaning.has_same_attachments(old db, db)
  claim every id: ModelId { db.models.row(id) == (old db).models.row(id) }

  access.check_lead(tx, "rename a setting")
  old_name = seen.value.name
  quirk_ids = db.quirk_ids_with(old_name)
  seen.check_unchanged(
    SharedSetting { ..seen.value, quirk_ids },
    message: "The quirks that have {old_name} have changed since you saw them, so nothing was renamed. Look again.",
  )
  if quirk_ids.is_empty() { fail calls.invalid("No quirk has {old_name}.") }
  check_name(db, old_name, new_name)
  joins.check_shown(db, seen.value.join, old_name, new_name)

  rename = Rename { number: (db.last_rename?.number else 0) + 1, old_name, new_name }
  rename_quirks(edit db, rename)
  rulings.follow_rename(edit db, rename)
  former_names.remember(edit db, rename)
  db.last_rename = rename
  proof demands_follow(old db, db, old_name, new_name)
}

fn check_name(db: State, old_name: Str, new_name: Str) {
  if new_name == old_name {
    fail calls.invalid("That's its name already.", field: "new_name")
  }

  // The only spelling that the book has for this is the one that's being replaced.
  if spelling_key(new_name) == spelling_key(old_name) { return }
  quirks.check_spelling(db, new_name, "new_name")
  joined = Set.of(db.quirk_ids_with(new_name))
  with_both = db.quirk_ids_with(old_name).filter(id => joined.has(id))
  if with_both.is_empty() { return }
  fail calls.invalid(
    "A workaround can't name a setting twice, so first take {old_name} or {new_name} out of {with_both.map(quirk_number).join(", ")}.",
    field: "new_name",
  )
}

fn rename_quirks(edit db: State, rename: Rename) {
  claim db.quirks.has_same_origin((old db).quirks) and is_applied(old db, db, rename)

  ids = db.quirk_ids_with(rename.old_name)
  renamed = ids.map(id => (db.quirks.get(id) else panic("it was just listed")).renamed(rename))
  for done, id in ids {
    invariant db.quirks.has_same_origin((old db).quirks) and every other: QuirkId {
      is_applied_if(old db, db, rename, other, ids[..done].has(other))
    }

    db.quirks.put(id, renamed[done])
  }
}

// ## For the claims

// Whether just the quirks that had the old name have changed, and only by being renamed.
spec fn are_renamed(was: State, now: State, old_name: Str, new_name: Str) -> Bool {
  every id: QuirkId {
    if meaning.has_name(was, id, old_name) {
      was.quirks.row(id) is some(before)
        and now.quirks.row(id) is some(after)
        and is_renamed(before, after, old_name, new_name)
    } else {
      now.quirks.row(id) == was.quirks.row(id)
    }
  }
}

// Whether the quirk is as it was, apart from that one name and its revision.
spec fn is_renamed(was: Quirk, now: Quirk, old_name: Str, new_name: Str) -> Bool {
  (before, after) = (was.details.settings, now.details.settings)
  now.id == was.id
    and now.revision > was.revision
    and now.is_retired == was.is_retired
    and now.details == QuirkDetails { ..was.details, settings: after }
    and after.size == before.size
    and every i in 0..before.size {
      after[i].row == before[i].row
        and after[i].value == before[i].value
        and after[i].name == if before[i].name == old_name { new_name } else { before[i].name }
    }
}

// Whether the rename has been applied to each quirk that had the old name, and to no other.
spec fn is_applied(was: State, now: State, rename: Rename) -> Bool {
  every id: QuirkId {
    is_applied_if(was, now, rename, id, meaning.has_name(was, id, rename.old_name))
  }
}

// Whether the quirk has been renamed if it's chosen, and is untouched if not.
spec fn is_applied_if(
  was: State,
  now: State,
  rename: Rename,
  id: QuirkId,
  is_chosen: Bool,
) -> Bool {
  if is_chosen {
    was.quirks.row(id) is some(quirk) and now.quirks.row(id) == quirk.renamed(rename)
  } else {
    identical(now.quirks.row(id), was.quirks.row(id))
  }
}

// Whether each ruling that stood on a model's demands has the same ones under its setting's name
// now, unless the lead was shown it. Only a change of demands lapses one (lapsing.stet).
spec fn spares_unseen_rulings(was: State, now: State, seen: SharedSetting, new_name: Text) -> Bool {
  every id: ModelId {
    every name: Text {
      if was.models.row(id) is not none
          and meaning.asks_for(was, id, name)
          and joins.has_unseen_ruling(was, seen.join, id, name) {
        every demand: Demand {
          meaning.is_demand(now, id, if name == seen.name { new_name } else { name }, demand)
            == meaning.is_demand(was, id, name, demand)
        }
      }
    }
  }
}

// Each demand is still made, under the name that its setting has now, and there are no others.
proof fn demands_follow(was: State, now: State, old_name: Text, new_name: Text) {
  require are_renamed(was, now, old_name, new_name) and meaning.has_same_attachments(was, now)
  claim every id: ModelId {
    every name: Text {
      every demand: Demand {
        meaning.is_demand(now, id, name, demand)
          == ((name != old_name and meaning.is_demand(was, id, name, demand))
            or (name == new_name and meaning.is_demand(was, id, old_name, demand)))
      }
    }
  }
}
