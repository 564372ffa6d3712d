// Renaming a setting in every quirk that has it, and in its rulings.
import calls { Seen }
import server/backend { Tx, User }
import ../share/quirk { QuirkId, QuirkRef, SettingName, quirk_number, spelling_key }
import ./access
import ./quirks
import ./state { Rename, Ruling, State, ruling_key }

// This includes retired ones.
export query quirks_with(user: User, db: State, setting: SettingName) -> List<QuirkRef> {
  db.quirk_ids_with(setting).map(id => access.quirk(db, user, id).reference())
}

// A setting, and the quirks that the lead was shown as having it, in order.
pub data SharedSetting { name: SettingName, quirk_ids: List<QuirkId> }

export mutation rename(
  user: User,
  edit db: State,
  edit tx: Tx,
  seen: Seen<SharedSetting>,
  new_name: SettingName,
) {
  access.check_lead(tx, "rename a setting")
  old_name = seen.value.name
  quirk_ids = db.quirk_ids_with(old_name)
  seen.check_unchanged(
    SharedSetting { name: old_name, quirk_ids },
    message: "The quirks that have {old_name} have changed since you saw them, so nothing was renamed. Look again.",
  )
  if quirk_ids.is_empty() { fail calls.invalid("No quirk has {old_name}.") }
  check_name(db, old_name, new_name)

  made = Rename { number: (db.last_rename?.number else 0) + 1, old_name, new_name }
  for id in quirk_ids { db.quirks.put(id, access.quirk(db, user, id).renamed(made)) }
  move_rulings(edit db, made)
  db.last_rename = made
}

// Any whose demands have changed, because two settings were joined, is left for lapsing.stet.
fn move_rulings(edit db: State, made: Rename) {
  old_key = spelling_key(made.old_name)
  for key in db.rulings.all().keys().filter(key => key.1 == old_key) {
    moving = db.rulings.get(key) else panic("it was just listed")
    db.rulings.remove(key)

    // A model has room for one ruling on a setting, and a lapsed one mustn't oust one that stands.
    new_key = ruling_key(key.0, made.new_name)
    if moving.is_lapsed and db.rulings.get(new_key)?.is_lapsed == false { continue }
    db.rulings.put(new_key, Ruling { ..moving, setting: made.new_name })
  }
}

fn check_name(db: State, old_name: Str, new_name: Str) {
  if new_name == old_name {
    fail calls.invalid("That's its name already.", field: "new_name")
  }

  // The only spelling that the book has for this is the one that's being replaced.
  if spelling_key(new_name) == spelling_key(old_name) { return }

  // Quirks are numbered from 1, so this leaves none out.
  quirks.check_spelling(db, new_name, QuirkId(0), "new_name")
  joined = Set.of(db.quirk_ids_with(new_name))
  with_both = db.quirk_ids_with(old_name).filter(id => joined.has(id))
  if with_both.is_empty() { return }
  fail calls.invalid(
    "A workaround can't name a setting twice, so first take {old_name} or {new_name} out of {with_both.map(quirk_number).join(", ")}.",
    field: "new_name",
  )
}
