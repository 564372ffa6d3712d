// These tests break each rule on purpose. The mutations never do, so nothing else would notice if a
// rule were weakened or removed.
import ../share/event { Mention }
import ../share/quirk { Setting }

const tv = ModelId(1)
const old_box = ModelId(2)
const stall = QuirkId(1)
const flicker = QuirkId(2)

// The TV is supported, and stalls. The old box has been dropped, and its flicker has been retired.
fn sample_state() -> State {
  var sample = State {}
  put_model(edit sample, tv, is_supported: true)
  put_model(edit sample, old_box, is_supported: false)
  put_quirk(edit sample, stall, ["maxBuffer"])
  put_quirk(edit sample, flicker, ["hdr"], is_retired: true)
  attach(edit sample, stall, tv)
  attach(edit sample, flicker, old_box)
  sample.history.put(1, entry_by("bo"))
  sample
}

// This and put_model keep the numbers and the revisions right, as a mutation would.
fn put_quirk(edit db: State, id: QuirkId, names: [Str], is_retired: Bool = false) {
  settings = names.map(name => Setting { row: 1, name, value: "1" })
  revision = (db.quirks.get(id)?.revision else 0) + 1
  details = QuirkDetails { title: "Odd", settings }
  db.quirks.put(id, Quirk { id, details, is_retired, revision })
  db.last_quirk_id = max(db.last_quirk_id, Int(id))
}

fn entry_by(user_id: Str) -> Entry {
  Entry { event: Event { deed: :added }, user_id, at: Moment.epoch() }
}

fn attach(edit db: State, quirk_id: QuirkId, model_id: ModelId) {
  db.attachments.put((quirk_id, model_id), Attachment { user_id: "ann", at: Moment.epoch() })
}

fn put_model(edit db: State, id: ModelId, is_supported: Bool = true) {
  details = ModelDetails { maker: "Acme", name: "Model {Int(id)}" }
  revision = (db.models.get(id)?.revision else 0) + 1
  db.models.put(id, Model { id, details, is_supported, revision })
  db.last_model_id = max(db.last_model_id, Int(id))
}

fn edit_model(edit db: State, id: ModelId, change: fn(edit Model)) {
  expect db.models.update(id, change)
}

fn rename(edit db: State, id: ModelId, name: Str) {
  edit_model(edit db, id, model => {
    model.details.name = name
    model.revision += 1
  })
}

fn edit_quirk(edit db: State, id: QuirkId, change: fn(edit Quirk)) {
  expect db.quirks.update(id, change)
}

// Returns the name of the rule that stops Ann from making this edit, if any does.
fn broken_rule(role: Role, make_edit: fn(edit State)) -> Text? {
  broken_from(sample_state(), role, make_edit)
}

fn broken_from(before: State, role: Role, make_edit: fn(edit State)) -> Text? {
  var after = copy before, tx = saved_state.fake_tx("ann", Moment.epoch(), role.rank())
  make_edit(edit after)
  saved_state.run_rules(before, after, edit tx)
  tx.broken_rule.map(error => "{error.text()}")
}

test "only a lead can set someone else's name" {
  rule = "only a lead can set someone else's name"
  expect broken_rule(:engineer, db => db.names.put("ann", "Ann")) is none
  expect broken_rule(:engineer, db => db.names.put("bo", "Bo")) == rule
  expect broken_rule(:lead, db => db.names.put("bo", "Bo")) is none
}

test "nobody joins by the invitation of someone disabled or demoted" {
  (role, is_disabled) = (each(Role.all), each(false, true))
  var before = sample_state(), tx = saved_state.fake_tx("ann", Moment.epoch())
  bea = members.add_account(edit tx, "bea@example.com", members.no_password(), database)
  members.set_role(edit tx, bea.id, role.rank(), members.allowed_by_app(), database)
  if is_disabled {
    members.disable(edit tx, bea.id, members.allowed_by_app(), database)
  }

  before.senders.put("ann", Sender { id: bea.id, rank: Role.lead.rank() })
  var after = copy before
  after.senders.remove("ann")
  saved_state.run_rules(before, after, edit tx)
  expect tx.broken_rule.map(error => "{error.text()}")
    == if is_disabled or role is :engineer {
      some("nobody joins by the invitation of someone disabled or demoted")
    } else {
      none
    }
}

test "only a lead says which models are supported" {
  rule = "only a lead says which models are supported"
  expect broken_rule(:engineer, db => put_model(edit db, ModelId(3))) is none
  expect broken_rule(:engineer, db => db.models.remove(old_box)) == rule
  expect broken_rule(:engineer, db => put_model(edit db, tv, is_supported: false)) == rule
  expect broken_rule(:engineer, db => put_model(edit db, ModelId(3), is_supported: false)) == rule
  expect broken_rule(:lead, db => put_model(edit db, tv, is_supported: false)) is none
}

test "a model isn't given another's name" {
  rule = "a model isn't given another's name"
  expect broken_rule(:lead, db => rename(edit db, tv, each("Model 2", "MODEL  2"))) == rule
  expect broken_rule(:lead, db => rename(edit db, tv, each("Model 3", "MODEL  1"))) is none
  expect broken_rule(:lead, db => {
    put_model(edit db, ModelId(3))
    rename(edit db, ModelId(3), "Model 2")
  }) == rule
}

test "namesakes that are already in a book can still be dropped, or renamed" {
  var before = sample_state()
  rename(edit before, tv, "Model  2")
  var after = copy before, tx = saved_state.fake_tx("ann", Moment.epoch(), Role.lead.rank())
  rename(edit after, tv, each("Model  2", "Model 3"))
  edit_model(edit after, tv, model => { model.is_supported = false })
  saved_state.run_rules(before, after, edit tx)
  expect tx.broken_rule is none
}

test "only a lead retires or deletes a quirk" {
  rule = "only a lead retires or deletes a quirk"
  spare = QuirkId(3)
  expect broken_rule(:engineer, db => put_quirk(edit db, flicker, ["hdr"])) is none
  expect broken_rule(:engineer, db => put_quirk(edit db, spare, ["a"], is_retired: true)) == rule
  expect broken_rule(:engineer, db => db.quirks.remove(flicker)) == rule
  expect broken_rule(:lead, db => put_quirk(edit db, spare, ["a"], is_retired: true)) is none
}

test "nothing that's in use is deleted" {
  rule = "nothing that's in use is deleted"
  expect broken_rule(:lead, db => db.models.remove(tv)) == rule
  expect broken_rule(:lead, db => db.quirks.remove(stall)) == rule
}

test "a quirk isn't deleted while a model has it" {
  rule = "a quirk isn't deleted while a model has it"
  expect broken_rule(:lead, db => db.quirks.remove(flicker)) == rule
  expect broken_rule(:lead, db => {
    db.attachments.remove((flicker, old_box))
    db.quirks.remove(flicker)
  }) == rule
}

test "no supported model is ever attached to a retired workaround" {
  expect broken_rule(:lead, db => attach(edit db, flicker, tv))
    == "a retired quirk isn't edited, or attached to anything"
  expect broken_rule(:lead, db => {
    put_quirk(edit db, QuirkId(3), ["a"], is_retired: true)
    attach(edit db, QuirkId(3), tv)
  }) == "a retired workaround isn't attached"

  expect broken_rule(:lead, db => put_quirk(edit db, stall, ["maxBuffer"], is_retired: true))
    == "a workaround that's needed isn't retired"
  expect broken_rule(:lead, db => put_model(edit db, old_box))
    == "a model isn't supported without its workarounds"

  expect broken_rule(:lead, db => {
    put_model(edit db, old_box)
    put_quirk(edit db, flicker, ["hdr"])
  }) is none
}

test "a retired quirk isn't edited, or attached to anything" {
  rule = "a retired quirk isn't edited, or attached to anything"
  expect broken_rule(:lead, db => put_quirk(edit db, flicker, ["a"], is_retired: true)) == rule
  expect broken_rule(:lead, db => {
    put_model(edit db, ModelId(3), is_supported: false)
    attach(edit db, flicker, ModelId(3))
  }) == rule

  expect broken_rule(:lead, db => put_quirk(edit db, flicker, ["a"])) is none
  expect broken_rule(:lead, db => db.attachments.remove((flicker, old_box))) is none
}

fn set_value(edit db: State, id: QuirkId, value: Str) {
  edit_quirk(edit db, id, quirk => {
    quirk.details.settings[0].value = value
    quirk.revision += 1
  })
}

test "all of a value can be seen" {
  hidden = each("\u{200b}", "\u{200d}", "\u{200e}", "\u{ad}", "\u{fe0f}", "\u{a0}", "\t", "\u{7f}")
  for value in ["{hidden}20", "2{hidden}0", "20{hidden}"] {
    expect broken_rule(:lead, db => set_value(edit db, stall, value))
      == "all of a value can be seen"
  }

  for value in ["Dolby  Vision", "日本語", "Écran", `{"a": [1]}`] {
    expect broken_rule(:lead, db => set_value(edit db, stall, value)) is none
  }
}

test "no misleading value is saved" {
  for value in ["False", "1.0", `"reload"`] {
    expect broken_rule(:lead, db => set_value(edit db, stall, value))
      == "no misleading value is saved"
  }

  for value in ["false", "2", `"1.0"`, "reload"] {
    expect broken_rule(:lead, db => set_value(edit db, stall, value)) is none
  }
}

test "a quirk that already has an invisible character or a lookalike can still be brought back" {
  var before = sample_state()
  set_value(edit before, flicker, each("false\u{200b}", "False"))
  var after = copy before, tx = saved_state.fake_tx("ann", Moment.epoch(), Role.lead.rank())
  edit_quirk(edit after, flicker, quirk => {
    quirk.is_retired = false
    quirk.revision += 1
  })

  saved_state.run_rules(before, after, edit tx)
  expect tx.broken_rule is none
}

test "each change raises a revision" {
  rule = "each change raises a revision"
  raise = each(-1, 0, 1)
  expected = if raise > 0 { none } else { some(rule) }
  expect broken_rule(:lead, db => edit_model(edit db, tv, model => {
    model.details.year = 2019
    model.revision += raise
  })) == expected

  expect broken_rule(:lead, db => edit_quirk(edit db, stall, quirk => {
    quirk.details.ticket = "PLAY-1"
    quirk.revision += raise
  })) == expected
}

test "a number is given out once, and kept" {
  rule = "a number is given out once, and kept"
  expect broken_rule(:lead, db => { db.last_model_id -= 1 }) == rule
  expect broken_rule(:lead, db => { db.last_quirk_id -= 1 }) == rule

  // No row has the number 0, as none has a deleted row's.
  expect broken_rule(:lead, db => put_model(edit db, ModelId(0))) == rule
  expect broken_rule(:lead, db => put_quirk(edit db, QuirkId(0), ["a"])) == rule

  (model_id, quirk_id) = (ModelId(3), QuirkId(3))
  expect broken_rule(:lead, db => {
    put_model(edit db, model_id)
    db.last_model_id = 2
  }) == rule

  expect broken_rule(:lead, db => {
    put_quirk(edit db, quirk_id, ["a"])
    db.last_quirk_id = 2
  }) == rule
}

test "a row has the number that it's saved under" {
  // The history would file these under the wrong number, so its own rule is met by hand.
  number = each(1, 3)
  mention = Mention { id: number, name: "Odd" }
  entry = Entry {
    ..entry_by("ann"),
    event: Event { deed: :edited, quirk: mention, model: mention },
  }

  rule = "a number is given out once, and kept"
  expect broken_rule(:lead, db => {
    put_model(edit db, ModelId(number))
    edit_model(edit db, ModelId(number), model => { model.id = ModelId(9) })
    db.history.put(2, entry)
  }) == rule

  expect broken_rule(:lead, db => {
    put_quirk(edit db, QuirkId(number), ["a"])
    edit_quirk(edit db, QuirkId(number), quirk => { quirk.id = QuirkId(9) })
    db.history.put(2, entry)
  }) == rule
}

test "every change is in the history" {
  // These stand for a change to a field that recording.stet hasn't been taught about.
  rule = "every change is in the history"
  expect broken_rule(:lead, db => edit_model(edit db, tv, model => { model.revision += 1 })) == rule
  expect broken_rule(:lead, db => edit_quirk(edit db, stall, quirk => { quirk.revision += 1 }))
    == rule
}

test "an attachment has a quirk and a model" {
  rule = "an attachment has a quirk and a model"
  expect broken_rule(:lead, db => attach(edit db, stall, ModelId(9))) == rule
  expect broken_rule(:lead, db => attach(edit db, QuirkId(9), tv)) == rule
  expect broken_rule(:lead, db => db.models.remove(old_box)) == rule
}

test "a workaround has settings, each named once and one way" {
  rule = "a workaround has settings, each named once and one way"
  spare = QuirkId(3)
  expect broken_rule(:lead, db => put_quirk(edit db, spare, ["maxBuffer", "hdr"])) is none
  expect broken_rule(:lead, db => put_quirk(edit db, stall, ["max_buffer"])) is none
  expect broken_rule(:lead, db => put_quirk(edit db, spare, [])) == rule
  expect broken_rule(:lead, db => put_quirk(edit db, spare, ["a", "a"])) == rule
  expect broken_rule(:lead, db => put_quirk(edit db, spare, [each("max_buffer", "HDR")])) == rule
}

test "the history is only added to, in the caller's name" {
  rule = "the history is only added to, in the caller's name"
  expect broken_rule(:engineer, db => db.history.put(2, entry_by("ann"))) is none
  expect broken_rule(:admin, db => db.history.put(2, entry_by("bo"))) == rule
  expect broken_rule(:admin, db => db.history.put(1, entry_by("ann"))) == rule
  expect broken_rule(:admin, db => db.history.remove(1)) == rule
}

// ## Rulings

const crash = QuirkId(3)

// The TV crashes too, which clashes with its stall, and Bo has ruled on that.
fn ruled_state() -> State {
  var sample = sample_state()
  put_quirk(edit sample, crash, ["maxBuffer"])
  set_value(edit sample, crash, "2")
  attach(edit sample, crash, tv)
  put_ruling(edit sample, ruling => { ruling.user_id = "bo" })
  sample
}

// Saves a fair ruling of Ann's for the TV, apart from what `change` does to it.
fn put_ruling(edit db: State, change: fn(edit Ruling)) {
  db.last_ruling_number += 1
  var ruling = Ruling {
    number: db.last_ruling_number,
    setting: "maxBuffer",
    demands: [Demand { quirk_id: stall, value: "1" }, Demand { quirk_id: crash, value: "2" }],
    value: "3",
    reason: "It works",
    user_id: "ann",
    at: Moment.epoch(),
  }

  change(edit ruling)
  db.rulings.put(ruling_key(tv, "maxBuffer"), ruling)
}

fn broken_by_ruling(role: Role, change: fn(edit Ruling)) -> Text? {
  broken_from(ruled_state(), role, db => put_ruling(edit db, change))
}

test "only a lead makes or removes a ruling" {
  rule = "only a lead makes or removes a ruling"
  expect broken_by_ruling(:engineer, _ => {}) == rule
  expect broken_from(ruled_state(), :engineer, db => db.rulings.remove(ruling_key(tv, "maxBuffer")))
    == rule
  expect broken_by_ruling(:lead, _ => {}) is none
}

test "a ruling has a new number, its maker's name and a clear value" {
  rule = "a ruling has a new number, its maker's name and a clear value"
  expect broken_by_ruling(:lead, ruling => { ruling.number = each(1, 3) }) == rule
  expect broken_by_ruling(:lead, ruling => { ruling.user_id = "bo" }) == rule
  expect broken_by_ruling(:lead, ruling => { ruling.value = each("3.0", "3\u{200b}") }) == rule
  expect broken_from(ruled_state(), :lead, db => { db.last_ruling_number -= 1 }) == rule
}

fn set_lapsed(edit db: State, is_lapsed: Bool) {
  expect db.rulings.update(ruling_key(tv, "maxBuffer"), ruling => { ruling.is_lapsed = is_lapsed })
}

test "a ruling only lapses if its demands have changed" {
  expect broken_from(ruled_state(), :lead, db => set_lapsed(edit db, true))
    == "a ruling only lapses if its demands have changed"
  expect broken_from(ruled_state(), :engineer, db => set_value(edit db, crash, "4")) is none
}

test "a lapsed ruling isn't revived" {
  var before = ruled_state()
  put_ruling(edit before, ruling => { ruling.is_lapsed = true })
  expect broken_from(before, :lead, db => set_lapsed(edit db, false))
    == "a ruling has a new number, its maker's name and a clear value"
}

test "a ruling only stands on the clash that it was made for" {
  rule = "a ruling only stands on the clash that it was made for"
  expect broken_by_ruling(:lead, ruling => { ruling.demands[1].value = "4" }) == rule
  expect broken_by_ruling(:lead, ruling => { ruling.demands[1].quirk_id = flicker }) == rule
  expect broken_from(ruled_state(), :lead, db => {
    set_value(edit db, crash, "1")
    put_ruling(edit db, ruling => { ruling.demands[1].value = "1" })
  }) == rule

  expect broken_from(ruled_state(), :lead, db => {
    put_ruling(edit db, _ => {})
    db.rulings.put(ruling_key(tv, "hdr"), db.rulings_on(tv)[0])
  }) == rule
}

// These stand for a change that lapsing.stet has missed.
test "a ruling that should have lapsed is noticed" {
  before = ruled_state()
  var after = copy before
  if each(true, false) {
    set_value(edit after, crash, "4")
  } else {
    after.attachments.remove((crash, tv))
  }

  expect not are_rulings_current(before, after)
}

test "a ruling has a model" {
  var before = ruled_state()
  put_model(edit before, tv, is_supported: false)
  expect broken_from(before, :lead, db => {
    for id in [stall, crash] { db.attachments.remove((id, tv)) }
    db.models.remove(tv)
  }) == "a ruling has a model"
}

// ## Renames

// Renames the setting in just these quirks.
fn rename_in(edit db: State, ids: [QuirkId], old_name: Str, new_name: Str) {
  made = Rename { number: 1, old_name, new_name }
  for id in ids {
    db.quirks.put(id, (db.quirks.get(id) else panic("it's there")).renamed(made))
  }

  db.former_names.put(spelling_key(old_name), new_name)
  db.former_names.remove(spelling_key(new_name))
  db.last_rename = made
}

test "only a lead renames a setting" {
  expect broken_rule(:engineer, db => rename_in(edit db, [stall], "maxBuffer", "goal"))
    == "only a lead renames a setting"
  expect broken_rule(:lead, db => rename_in(edit db, [flicker], "hdr", "HDR")) is none
}

test "a rename reaches every quirk, and changes only the name" {
  rule = "a rename reaches every quirk, and changes only the name"
  expect broken_from(ruled_state(), :lead, db => rename_in(edit db, [stall], "maxBuffer", "goal"))
    == rule
  extra = each(0..5)
  expect broken_rule(:lead, db => {
    rename_in(edit db, [flicker], "hdr", "HDR")
    match extra {
      0 => edit_quirk(edit db, flicker, quirk => { quirk.details.settings[0].value = "False" })
      1 => edit_quirk(edit db, flicker, quirk => { quirk.is_retired = false })
      2 => put_quirk(edit db, crash, ["a"])
      3 => put_model(edit db, tv, is_supported: false)
      else => db.attachments.remove((stall, tv))
    }
  }) == rule
}

test "an earlier rename doesn't excuse a later edit" {
  var before = sample_state()
  rename_in(edit before, [flicker], "hdr", "HDR")
  expect broken_from(before, :lead, db => put_quirk(edit db, flicker, ["a"], is_retired: true))
    == "a retired quirk isn't edited, or attached to anything"
}

test "an old name is remembered until a setting is renamed to it" {
  rule = "an old name is remembered until a setting is renamed to it"
  var before = sample_state()
  for name in ["goal", "other"] { before.former_names.put(name, "hdr") }
  expect broken_from(before, :lead, db => db.former_names.remove("goal")) == rule
  expect broken_from(before, :lead, db => db.former_names.put("maxbuffer", "hdr")) == rule
  slip = each(0..5)
  expect broken_from(before, :lead, db => {
    rename_in(edit db, [stall], "maxBuffer", "Goal")
    match slip {
      0 => {}
      1 => db.former_names.remove("maxbuffer")
      2 => db.former_names.put("maxbuffer", "hdr")
      3 => db.former_names.put("goal", "hdr")
      else => db.former_names.remove("other")
    }
  }) == if slip == 0 { none } else { some(rule) }
}

test "only a rename brings back a name that was renamed away" {
  var before = sample_state()
  rename_in(edit before, [flicker], "hdr", "color")
  (id, name) = (each(stall, crash), each("hdr", "H_D-R"))
  expect broken_from(before, :lead, db => put_quirk(edit db, id, ["a", name]))
    == "only a rename brings back a name that was renamed away"
  expect broken_from(before, :lead, db => put_quirk(edit db, id, ["a", "color"])) is none
}

// Renames maxBuffer, and moves its ruling unchanged, apart from what `change` does to it.
fn broken_by_moving(before: State, change: fn(edit Ruling)) -> Text? {
  broken_from(before, :lead, db => {
    rename_in(edit db, [stall, crash], "maxBuffer", "goal")
    var ruling = Ruling { ..db.rulings_on(tv)[0], setting: "goal" }
    change(edit ruling)
    db.rulings.remove(ruling_key(tv, "maxBuffer"))
    db.rulings.put(ruling_key(tv, "goal"), ruling)
  })
}

test "a ruling that goes with its setting isn't changed, lapsed or revived on the way" {
  rule = "a ruling has a new number, its maker's name and a clear value"
  var before = ruled_state()
  expect broken_by_moving(before, _ => {}) is none
  expect broken_by_moving(before, ruling => { ruling.value = "4" }) == rule
  expect broken_by_moving(before, ruling => { ruling.user_id = "ann" }) == rule
  expect broken_by_moving(before, ruling => { ruling.is_lapsed = true })
    == "a ruling only lapses if its demands have changed"
  set_lapsed(edit before, true)
  expect broken_by_moving(before, _ => {}) is none
  expect broken_by_moving(before, ruling => { ruling.is_lapsed = false }) == rule
}
