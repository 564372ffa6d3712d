// Names that were renamed away. They stay out of the book, where one would hide a clash with the
// name that took its place.
import calls
import ../share/quirk { SettingName, spelling_key }
import ./state { Rename, State }

pub fn check_not_renamed(db: State, name: Str, field: Str) {
  renamed = db.former_names.get(spelling_key(name)) else return

  // An edit to its only quirk may have respelled it since.
  today = db.other_spelling(renamed) else renamed
  fail calls.invalid(
    "{name} has been renamed to {today}. Use that, so that clashes are found.",
    field: field,
  )
}

pub fn remember(edit db: State, rename: Rename) {
  claim db.former_names.has_same_origin((old db).former_names)
    and are_redirected(old db, db, rename.old_name, rename.new_name)

  old_key = spelling_key(rename.old_name)
  keys = db.former_names.all()
    .keys()
    .filter(key => db.former_names.get(key) is some(today) and spelling_key(today) == old_key)
  for done, key in keys {
    invariant db.former_names.has_same_origin((old db).former_names) and every other: Text {
      db.former_names.row(other)
        == if keys[..done].has(other) {
          some(rename.new_name)
        } else {
          (old db).former_names.row(other)
        }
    }

    db.former_names.put(key, rename.new_name)
  }

  db.former_names.put(old_key, rename.new_name)

  // This comes last, since a name that's only respelled has the same key, and stays in the book.
  db.former_names.remove(spelling_key(rename.new_name))
}

// Whether the new name is free, and the old one and all that led to it now lead to the new one.
pub spec fn are_redirected(was: State, now: State, old_name: Str, new_name: SettingName) -> Bool {
  every key: Text {
    now.former_names.row(key) == name_after(was, key, old_name, new_name)
  }
}

spec fn name_after(was: State, key: Text, old_name: Str, new_name: SettingName) -> SettingName? {
  if key == spelling_key(new_name) { return none }
  if key == spelling_key(old_name) { return new_name }
  today = try was.former_names.row(key)
  if spelling_key(today) == spelling_key(old_name) { new_name } else { today }
}
