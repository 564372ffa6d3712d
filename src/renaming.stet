// Renaming a setting in every quirk that has it.
import calls { Seen }
import server/backend { Tx, User }
import ../share/quirk { QuirkId, QuirkRef, SettingName, quirk_number, spelling_key }
import ./access
import ./quirks
import ./state { Quirk, Rename, State }

// This includes retired ones.
export query quirks_with(user: User, db: State, setting: SettingName) -> List<QuirkRef> {
  db.quirk_ids_with(setting).map(id => access.quirk(db, user, id).reference())
}

// A setting, and the quirks that the lead was shown as having it, in order.
pub data SharedSetting { name: SettingName, quirk_ids: List<QuirkId> }

export mutation rename(
  user: User,
  edit db: State,
  edit tx: Tx,
  seen: Seen<SharedSetting>,
  new_name: SettingName,
) {
  access.check_lead(tx, "rename a setting")
  old_name = seen.value.name
  quirk_ids = db.quirk_ids_with(old_name)
  seen.check_unchanged(
    SharedSetting { name: old_name, quirk_ids },
    message: "The quirks that have {old_name} have changed since you saw them, so nothing was renamed. Look again.",
  )
  if quirk_ids.is_empty() { fail calls.invalid("No quirk has {old_name}.") }
  check_name(db, old_name, new_name)

  made = Rename { number: (db.last_rename?.number else 0) + 1, old_name, new_name }
  for id in quirk_ids { db.quirks.put(id, access.quirk(db, user, id).renamed(made)) }
  db.last_rename = made
}

fn check_name(db: State, old_name: Str, new_name: Str) {
  if new_name == old_name {
    fail calls.invalid("That's its name already.", field: "new_name")
  }

  // The only spelling that the book has for this is the one that's being replaced.
  if spelling_key(new_name) == spelling_key(old_name) { return }

  // Quirks are numbered from 1, so this leaves none out.
  quirks.check_spelling(db, new_name, QuirkId(0), "new_name")
  joined = Set.of(db.quirk_ids_with(new_name))
  with_both = db.quirk_ids_with(old_name).filter(id => joined.has(id))
  if with_both.is_empty() { return }
  fail calls.invalid(
    "A workaround can't name a setting twice, so first take {old_name} or {new_name} out of {with_both.map(quirk_number).join(", ")}.",
    field: "new_name",
  )
}
