// Ruling on clashes, withdrawing rulings, and taking them along when their setting is renamed.
import calls { Seen }
import json { Json }
import unicode
import server/backend { Tx, User }
import ../share/model { ModelId }
import ../share/quirk { QuirkId, SettingName, SettingValue, spelling_key }
import ../share/ruling { Demand, Reason, RulingRef, differ }
import ../share/value { can_be_saved }
import ./access
import ./meaning
import ./quirks
import ./state { Rename, Ruling, State, ruling_key }

// `name` is only for a refusal, which has to name the model even if it has been deleted.
pub data TickedModel { id: ModelId, name: Text, ruling: RulingRef? }

// A clash as the lead saw it, on the models that they're deciding for.
pub data TickedClash { setting: SettingName, demands: List<Demand>, models: List<TickedModel> }

// A page that's already open sends the field under its first name.
pub TickedClash is Json { demands as "wishes" }

// Rules for all of the models or none, in place of any ruling that they have for the setting.
export mutation rule(
  _: User,
  edit db: State,
  edit tx: Tx,
  seen: Seen<TickedClash>,
  value: SettingValue,
  reason: Reason,
) {
  claim if succeeds { meaning.is_lead(old tx) and is_as_seen(old db, seen.value) }
  claim if succeeds {
    every model in seen.value.models {
      db.rulings.row((model.id, spelling_key(seen.value.setting))) is some(saved)
        and not saved.is_lapsed
        and saved.setting == seen.value.setting
        and saved.demands == seen.value.demands
        and saved.value == unicode.trim(value)
        and saved.reason == unicode.trim(reason)
    }
  }

  // Whatever it saves has a new number, the lead's name and a clear value, as rules.stet asks.
  claim if succeeds {
    db.last_ruling_number > (old db).last_ruling_number and every key: (ModelId, Text) {
      identical(db.rulings.row(key), (old db).rulings.row(key))
        or (db.rulings.row(key) is some(saved)
          and saved.number == db.last_ruling_number
          and saved.user_id == (old tx).user_id
          and can_be_saved(saved.value))
    }
  }

  claim leaves_the_rest(old db, db, seen.value)

  access.check_lead(tx, "rule on a clash")
  check_as_seen(db, seen)
  quirks.check_value(unicode.trim(value), "value")
  db.last_ruling_number += 1
  ruling = Ruling {
    number: db.last_ruling_number,
    setting: seen.value.setting,
    demands: seen.value.demands,
    value: SettingValue.of(Text(unicode.trim(value)))
      else fail calls.invalid("Enter a value.", field: "value"),
    reason: Reason.of(Text(unicode.trim(reason)))
      else fail calls.invalid("Give a reason.", field: "reason"),
    user_id: tx.user_id,
    at: tx.now,
  }

  for model in seen.value.models { db.rulings.put(ruling_key(model.id, ruling.setting), ruling) }
}

// Reopens the clash on all of the models or none.
export mutation withdraw(_: User, edit db: State, edit tx: Tx, seen: Seen<TickedClash>) {
  claim if succeeds { meaning.is_lead(old tx) and is_as_seen(old db, seen.value) }
  claim if succeeds {
    every model in seen.value.models {
      db.rulings.row((model.id, spelling_key(seen.value.setting))) is none
    }
  }

  claim leaves_the_rest(old db, db, seen.value)

  access.check_lead(tx, "withdraw a ruling")
  check_as_seen(db, seen)
  for model in seen.value.models {
    if model.ruling?.is_lapsed != false {
      fail calls.invalid("{model.name} has no ruling to withdraw.")
    }

    db.rulings.remove(ruling_key(model.id, seen.value.setting))
  }
}

// Whether it's a clash, and each of the models has just the demands and the ruling that were seen.
spec fn is_as_seen(db: State, seen: TickedClash) -> Bool {
  any one in seen.demands {
    any other in seen.demands { one.value != other.value }
  }
    and every model in seen.models {
      meaning.are_demands(db, model.id, seen.setting, seen.demands)
        and db.rulings.row((model.id, spelling_key(seen.setting)))?.number == model.ruling?.number
        and db.rulings.row((model.id, spelling_key(seen.setting)))?.is_lapsed
          == model.ruling?.is_lapsed
    }
}

// The harm to rule out is a change to another setting, another model or what can be retired.
spec fn leaves_the_rest(was: State, now: State, seen: TickedClash) -> Bool {
  meaning.has_same_attachments(was, now)
    and every id: QuirkId { now.quirks.row(id) == was.quirks.row(id) }
    and every id: ModelId { now.models.row(id) == was.models.row(id) }
    and every key: (ModelId, Text) {
      now.rulings.row(key) == was.rulings.row(key)
        or (key.1 == spelling_key(seen.setting) and any model in seen.models { model.id == key.0 })
    }
}

fn check_as_seen(db: State, seen: Seen<TickedClash>) {
  claim if succeeds { is_as_seen(db, seen.value) }

  TickedClash { setting, demands, models } = seen.value
  if models.is_empty() { fail calls.invalid("Tick at least one model.") }
  if not differ(demands) { fail calls.invalid("Only a clash can be ruled on.") }

  // Every other save waits for this one, so repeats mustn't multiply its work.
  if Set.of(models.map(model => model.id)).size < models.size {
    fail calls.invalid("Tick each model only once.")
  }

  changed = models.filter(model => has_changed(db, seen.value, model))
  if changed.is_empty() { return }
  names = changed.map(model => model.name).join(", ")
  fail calls.invalid(
    "The demands or the ruling for {setting} have changed on {names} since you saw them, so nothing was saved. Look again."
  ).with_code("changed_elsewhere")
}

fn has_changed(db: State, seen: TickedClash, model: TickedModel) -> Bool {
  db.demands_on(model.id, seen.setting) != seen.demands
    or db.rulings.get(ruling_key(model.id, seen.setting))?.reference() != model.ruling
}

// ## Renames

// Moves the setting's rulings to its new name. Any whose demands have changed, because two settings
// were joined, is left for lapsing.stet.
pub fn follow_rename(edit db: State, rename: Rename) {
  claim have_moved(old db, db, rename.old_name, rename.new_name)

  old_key = spelling_key(rename.old_name)
  keys = db.rulings.all().keys().filter(key => key.1 == old_key)
  for done, key in keys {
    invariant every other: (ModelId, Text) {
      db.rulings.row(other)
        == if keys[..done].has((other.0, old_key)) {
          ruling_after(old db, other, rename.old_name, rename.new_name)
        } else {
          (old db).rulings.row(other)
        }
    }

    moving = db.rulings.get(key) else panic("it was just listed")
    db.rulings.remove(key)

    // A model has room for one ruling on a setting, and a lapsed one mustn't oust one that stands.
    new_key = ruling_key(key.0, rename.new_name)
    if moving.is_lapsed and db.rulings.get(new_key)?.is_lapsed == false { continue }
    db.rulings.put(new_key, Ruling { ..moving, setting: rename.new_name })
  }
}

// Whether each of the old name's rulings is now the new name's, unless it had lapsed and would oust
// one that stands, and every other ruling is as it was.
pub spec fn have_moved(was: State, now: State, old_name: Str, new_name: Str) -> Bool {
  every key: (ModelId, Text) {
    now.rulings.row(key) == ruling_after(was, key, old_name, new_name)
  }
}

spec fn ruling_after(was: State, key: (ModelId, Text), old_name: Str, new_name: Str) -> Ruling? {
  if key.1 != spelling_key(new_name) {
    return if key.1 == spelling_key(old_name) { none } else { was.rulings.row(key) }
  }

  moving = was.rulings.row((key.0, spelling_key(old_name))) else return was.rulings.row(key)
  if moving.is_lapsed and was.rulings.row(key)?.is_lapsed == false { return was.rulings.row(key) }
  Ruling { ..moving, setting: new_name }
}
