// Describing quirks and their workarounds.
import calls { Edit }
import unicode
import server/backend { Tx, User }
import ../share/model { ModelId }
import ../share/quirk {
  QuirkDetails, QuirkId, QuirkRef, Setting, SettingValue, Title, max_settings, spelling_key,
}
import ../share/value { advice, is_legible, is_misleading }
import ./access
import ./attachments
import ./former_names
import ./meaning
import ./state { Quirk, State }

pub data ShownQuirk { reference: QuirkRef, details: QuirkDetails }

fn shown(quirk: Quirk) -> ShownQuirk {
  ShownQuirk { reference: quirk.reference(), details: quirk.details }
}

pub data ListedQuirk { quirk: ShownQuirk, supported_count: Int, is_attached: Bool }

export query list(user: User, db: State) -> List<ListedQuirk> {
  access.quirks(db, user).map(quirk => {
    attached = db.model_ids_of(quirk.id)
    ListedQuirk {
      quirk: shown(quirk),
      supported_count: attached.count(id => db.is_supported(id)),
      is_attached: not attached.is_empty(),
    }
  })
}

// The quirks that can be attached.
export query choices(user: User, db: State) -> List<QuirkRef> {
  access.quirks(db, user).filter(quirk => not quirk.is_retired).map(quirk => quirk.reference())
}

export query setting_names(user: User, db: State) -> List<Text> {
  settings = access.quirks(db, user).flat_map(quirk => copy quirk.details.settings)
  Set.of(settings.map(setting => Text(setting.name))).into_list().sorted()
}

export query one(user: User, db: State, id: QuirkId) -> ShownQuirk {
  shown(access.quirk(db, user, id))
}

// All that the form for a new quirk holds, since the page keeps only that as its draft.
pub data NewQuirk { details: QuirkDetails, model_ids: List<ModelId> = [] }

export mutation add(user: User, edit db: State, edit tx: Tx, new: NewQuirk) -> QuirkId {
  claim if succeeds {
    db.quirks.row(result) is some(saved)
      and are_as_typed(saved.details.settings, new.details.settings)
      and meaning.is_clear(saved.details)
      and meaning.has_no_former_name(db, saved.details.settings)
      and attachments.has_gained(old db, db, [result], new.model_ids)
  }

  db.last_quirk_id += 1
  id = QuirkId(db.last_quirk_id)
  db.quirks.insert(id, Quirk { id, details: accepted(db, id, new.details, within: "details.") })
  attachments.attach(user, edit db, tx, id, new.model_ids)
  id
}

export mutation update(
  user: User,
  edit db: State,
  id: QuirkId,
  change: Edit<QuirkDetails>,
) -> QuirkDetails {
  // `over` fails unless the form began from what's saved, so nobody else's edit is overwritten.
  claim if succeeds {
    (old db).quirks.row(id) is some(was)
      and change.over(was.details) returns typed
      and are_as_typed(result.settings, typed.settings)
      and db.quirks.row(id)?.details == result
  }

  claim meaning.has_same_attachments(old db, db)

  saved = access.quirk_in_use(db, user, id)
  details = accepted(db, id, change.over(saved.details))
  if details != saved.details {
    db.quirks.put(id, Quirk { ..saved, details, revision: saved.revision + 1 })
  }

  details
}

// Whether the names and the values are the same, apart from spaces at either end of a value.
spec fn are_as_typed(saved: [Setting], typed: [Setting]) -> Bool {
  saved.size == typed.size and every i in 0..typed.size {
    saved[i].name == typed[i].name and saved[i].value == unicode.trim(typed[i].value)
  }
}

// Returns what was typed without stray spaces, or refuses it. `within` says where the details are
// in the form's draft, so that a refusal is shown at its field.
fn accepted(db: State, id: QuirkId, typed: QuirkDetails, within: Str = "") -> QuirkDetails {
  claim if succeeds {
    meaning.is_clear(result) and meaning.has_no_former_name(db, result.settings)
  }

  check_settings(db, id, typed.settings, within)
  QuirkDetails {
    ..typed,
    title: Title.of(Text(unicode.trim(typed.title)))
      else fail calls.invalid("Enter a title.", field: "{within}title"),
    ticket: unicode.trim(typed.ticket),
    settings: typed.settings.map(trimmed),
  }
}

// A space after a value mustn't make a clash that nobody can see.
pub fn trimmed(setting: Setting) -> Setting {
  claim if succeeds {
    result.name == setting.name and result.value == unicode.trim(setting.value)
  }

  value = SettingValue.of(Text(unicode.trim(setting.value)))
    else fail calls.invalid("Give {setting.name} a value.")
  Setting { ..setting, value }
}

pub fn wrong_setting_count() -> calls.CallError {
  calls.invalid("Give the workaround from 1 to {max_settings} settings.")
}

fn check_settings(db: State, id: QuirkId, settings: [Setting], within: Str) {
  claim if succeeds {
    every setting in settings { not is_misleading(unicode.trim(setting.value)) }
  }

  claim if succeeds { meaning.has_no_former_name(db, settings) }

  if not (1 <= settings.size <= max_settings) { fail wrong_setting_count() }

  var keys = Set<Text>(), rows = Set<Int>()
  for i, setting in settings {
    invariant every done in 0..i { not is_misleading(unicode.trim(settings[done].value)) }
    invariant meaning.has_no_former_name(db, settings[..i])

    field = "{within}settings[{i}].name"
    if not rows.add(setting.row) {
      fail calls.invalid("Two rows have got mixed up. Reload the page.")
    }

    if not keys.add(spelling_key(setting.name)) {
      fail calls.invalid("This workaround already has that setting.", field: field)
    }

    former_names.check_not_renamed(db, setting.name, field)
    check_spelling(db, setting.name, field, except: id)
    check_value(unicode.trim(setting.value), "{within}settings[{i}].value")
  }
}

pub fn check_spelling(db: State, name: Str, field: Str, except: QuirkId? = none) {
  spelling = db.other_spelling(name, except: except) else return
  fail calls.invalid(
    "The book spells this {spelling}. Use that, so that clashes are found.",
    field: field,
  )
}

pub fn check_value(value: Str, field: Str) {
  if not is_legible(value) {
    fail calls.invalid(
      "This has a character that can't be seen, perhaps from pasting. Clear it and type it again.",
      field: field,
    )
  }

  if is_misleading(value) { fail calls.invalid(advice(value), field: field) }
}
