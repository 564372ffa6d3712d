// Renaming a setting in every quirk that has it, and in its rulings.
import calls { Seen }
import server/backend { Tx, User }
import ../share/model { ModelId }
import ../share/quirk { QuirkDetails, QuirkId, QuirkRef, SettingName, quirk_number, spelling_key }
import ../share/ruling { Wish }
import ./access
import ./former_names
import ./joins { Preview, SeenJoin }
import ./meaning
import ./quirks
import ./state { Quirk, Rename, Ruling, State, ruling_key }

// This includes retired ones.
export query quirks_with(user: User, db: State, setting: SettingName) -> List<QuirkRef> {
  db.quirk_ids_with(setting).map(id => access.quirk(db, user, id).reference())
}

// `new_name` is whatever has been typed so far.
export query preview(user: User, db: State, setting: SettingName, new_name: Text) -> Preview {
  joins.preview(db, user, setting, new_name)
}

// A setting as the lead was shown it: the quirks that have it, in order, and any join.
pub data SharedSetting { name: SettingName, quirk_ids: List<QuirkId>, join: SeenJoin? = none }

export mutation rename(
  _: User,
  edit db: State,
  edit tx: Tx,
  seen: Seen<SharedSetting>,
  new_name: SettingName,
) {
  claim if succeeds {
    meaning.is_lead(old tx) and new_name != seen.value.name and every id: QuirkId {
      seen.value.quirk_ids.has(id) == meaning.has_name(old db, id, seen.value.name)
    }
  }

  claim if succeeds { are_renamed(old db, db, seen.value.name, new_name) }
  claim if succeeds { have_moved(old db, db, seen.value.name, new_name) }
  claim if succeeds {
    former_names.are_redirected(old db, db, seen.value.name, new_name)
  }

  // It's a whole rename, as rules.stet asks.
  claim if succeeds {
    db.last_rename is some(made) and made.old_name == seen.value.name and every id: QuirkId {
      is_done(old db, db, made, id, meaning.has_name(old db, id, made.old_name))
    }
  }

  // The harms to rule out are a quirk that's left behind, and a change to what can be retired.
  claim if succeeds {
    every id: QuirkId { not meaning.has_name(db, id, seen.value.name) }
  }

  // Nor is there a join that the lead wasn't shown, or a lapse.
  claim if succeeds {
    every id: QuirkId {
      if meaning.has_name(old db, id, new_name) { seen.value.join?.name == new_name }
    }
  }

  claim if succeeds { spares_unseen_rulings(old db, db, seen.value, new_name) }

  claim meaning.has_same_attachments(old db, db)
  claim every id: ModelId { db.models.row(id) == (old db).models.row(id) }

  access.check_lead(tx, "rename a setting")
  old_name = seen.value.name
  quirk_ids = db.quirk_ids_with(old_name)
  seen.check_unchanged(
    SharedSetting { ..seen.value, quirk_ids },
    message: "The quirks that have {old_name} have changed since you saw them, so nothing was renamed. Look again.",
  )
  if quirk_ids.is_empty() { fail calls.invalid("No quirk has {old_name}.") }
  check_name(db, old_name, new_name)
  joins.check_shown(db, seen.value.join, old_name, new_name)

  made = Rename { number: (db.last_rename?.number else 0) + 1, old_name, new_name }
  rename_quirks(edit db, made)
  move_rulings(edit db, made)
  former_names.remember(edit db, made)
  db.last_rename = made
  proof demands_follow(old db, db, old_name, new_name)
}

// Whether just the quirks that had the old name have changed, and only by being renamed.
spec fn are_renamed(was: State, now: State, old_name: Str, new_name: Str) -> Bool {
  every id: QuirkId {
    if meaning.has_name(was, id, old_name) {
      was.quirks.row(id) is some(before)
        and now.quirks.row(id) is some(after)
        and is_renamed(before, after, old_name, new_name)
    } else {
      now.quirks.row(id) == was.quirks.row(id)
    }
  }
}

// Whether the quirk is as it was, apart from that one name and its revision.
spec fn is_renamed(was: Quirk, now: Quirk, old_name: Str, new_name: Str) -> Bool {
  (before, after) = (was.details.settings, now.details.settings)
  now.id == was.id
    and now.revision > was.revision
    and now.is_retired == was.is_retired
    and now.details == QuirkDetails { ..was.details, settings: after }
    and after.size == before.size
    and every i in 0..before.size {
      after[i].row == before[i].row
        and after[i].value == before[i].value
        and after[i].name == if before[i].name == old_name { new_name } else { before[i].name }
    }
}

// Each demand is still made, under the name that its setting has now, and there are no others.
proof fn demands_follow(was: State, now: State, old_name: Text, new_name: Text) {
  require are_renamed(was, now, old_name, new_name) and meaning.has_same_attachments(was, now)
  claim every id: ModelId {
    every name: Text {
      every wish: Wish {
        meaning.is_demand(now, id, name, wish)
          == ((name != old_name and meaning.is_demand(was, id, name, wish))
            or (name == new_name and meaning.is_demand(was, id, old_name, wish)))
      }
    }
  }
}

// Whether each ruling that stood on a model's demands has the same ones under its setting's name
// now, unless the lead was shown it. Only a change of demands lapses one (lapsing.stet).
spec fn spares_unseen_rulings(was: State, now: State, seen: SharedSetting, new_name: Text) -> Bool {
  every id: ModelId {
    every name: Text {
      if was.models.row(id) is not none
          and meaning.asks_for(was, id, name)
          and joins.has_unseen_ruling(was, seen.join, id, name) {
        every wish: Wish {
          meaning.is_demand(now, id, if name == seen.name { new_name } else { name }, wish)
            == meaning.is_demand(was, id, name, wish)
        }
      }
    }
  }
}

// Whether each of the old name's rulings is now the new name's, unless it had lapsed and would oust
// one that stands, and every other ruling is as it was.
spec fn have_moved(was: State, now: State, old_name: Str, new_name: Str) -> Bool {
  every key: (ModelId, Text) {
    now.rulings.row(key) == ruling_after(was, key, old_name, new_name)
  }
}

spec fn ruling_after(was: State, key: (ModelId, Text), old_name: Str, new_name: Str) -> Ruling? {
  if key.1 != spelling_key(new_name) {
    return if key.1 == spelling_key(old_name) { none } else { was.rulings.row(key) }
  }

  moving = was.rulings.row((key.0, spelling_key(old_name))) else return was.rulings.row(key)
  if moving.is_lapsed and was.rulings.row(key)?.is_lapsed == false { return was.rulings.row(key) }
  Ruling { ..moving, setting: new_name }
}

fn rename_quirks(edit db: State, made: Rename) {
  claim db.quirks.has_same_origin((old db).quirks) and every id: QuirkId {
    is_done(old db, db, made, id, meaning.has_name(old db, id, made.old_name))
  }

  ids = db.quirk_ids_with(made.old_name)
  renamed = ids.map(id => (db.quirks.get(id) else panic("it was just listed")).renamed(made))
  for done, id in ids {
    invariant db.quirks.has_same_origin((old db).quirks)
      and every other: QuirkId { is_done(old db, db, made, other, ids[..done].has(other)) }

    db.quirks.put(id, renamed[done])
  }
}

// Whether the quirk has been renamed if it's chosen, and is untouched if not.
spec fn is_done(was: State, now: State, made: Rename, id: QuirkId, is_chosen: Bool) -> Bool {
  if is_chosen {
    was.quirks.row(id) is some(quirk) and now.quirks.row(id) == quirk.renamed(made)
  } else {
    identical(now.quirks.row(id), was.quirks.row(id))
  }
}

// Any whose demands have changed, because two settings were joined, is left for lapsing.stet.
fn move_rulings(edit db: State, made: Rename) {
  claim have_moved(old db, db, made.old_name, made.new_name)

  old_key = spelling_key(made.old_name)
  keys = db.rulings.all().keys().filter(key => key.1 == old_key)
  for done, key in keys {
    invariant every other: (ModelId, Text) {
      db.rulings.row(other)
        == if keys[..done].has((other.0, old_key)) {
          ruling_after(old db, other, made.old_name, made.new_name)
        } else {
          (old db).rulings.row(other)
        }
    }

    moving = db.rulings.get(key) else panic("it was just listed")
    db.rulings.remove(key)

    // A model has room for one ruling on a setting, and a lapsed one mustn't oust one that stands.
    new_key = ruling_key(key.0, made.new_name)
    if moving.is_lapsed and db.rulings.get(new_key)?.is_lapsed == false { continue }
    db.rulings.put(new_key, Ruling { ..moving, setting: made.new_name })
  }
}

fn check_name(db: State, old_name: Str, new_name: Str) {
  if new_name == old_name {
    fail calls.invalid("That's its name already.", field: "new_name")
  }

  // The only spelling that the book has for this is the one that's being replaced.
  if spelling_key(new_name) == spelling_key(old_name) { return }
  quirks.check_spelling(db, new_name, "new_name")
  joined = Set.of(db.quirk_ids_with(new_name))
  with_both = db.quirk_ids_with(old_name).filter(id => joined.has(id))
  if with_both.is_empty() { return }
  fail calls.invalid(
    "A workaround can't name a setting twice, so first take {old_name} or {new_name} out of {with_both.map(quirk_number).join(", ")}.",
    field: "new_name",
  )
}
