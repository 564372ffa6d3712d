// These tests break each rule on purpose. The mutations never do, so nothing else would notice if a
// rule were weakened or removed.
import ../share/quirk { Setting }

const tv = ModelId(1)
const old_box = ModelId(2)
const stall = QuirkId(1)
const flicker = QuirkId(2)

// The TV is supported, and stalls. The old box has been dropped, and its flicker has been retired.
fn sample_state() -> State {
  var sample = State {}
  put_model(edit sample, tv, is_supported: true)
  put_model(edit sample, old_box, is_supported: false)
  put_quirk(edit sample, stall, ["maxBuffer"])
  put_quirk(edit sample, flicker, ["hdr"], is_retired: true)
  attach(edit sample, stall, tv)
  attach(edit sample, flicker, old_box)
  sample.history.put(1, entry_by("bo"))
  sample
}

fn put_quirk(edit db: State, id: QuirkId, names: [Str], is_retired: Bool = false) {
  settings = names.map(name => Setting { row: 1, name, value: "1" })
  db.quirks.put(id, Quirk { id, details: QuirkDetails { title: "Odd", settings }, is_retired })
}

fn entry_by(user_id: Str) -> Entry {
  Entry { event: Event { deed: :added }, user_id, at: Moment.epoch() }
}

fn attach(edit db: State, quirk_id: QuirkId, model_id: ModelId) {
  db.attachments.put((quirk_id, model_id), Attachment { user_id: "ann", at: Moment.epoch() })
}

fn put_model(edit db: State, id: ModelId, is_supported: Bool = true) {
  details = ModelDetails { maker: "Acme", name: "Model {Int(id)}" }
  db.models.put(id, Model { id, details, is_supported })
}

// Returns the name of the rule that stops Ann from making this edit, if any does.
fn broken_rule(role: Role, make_edit: fn(edit State)) -> Text? {
  before = sample_state()
  var after = copy before, tx = saved_state.fake_tx("ann", Moment.epoch(), role.rank())
  make_edit(edit after)
  saved_state.run_rules(before, after, edit tx)
  tx.broken_rule.map(error => "{error.text()}")
}

test "only a lead can set someone else's name" {
  rule = "only a lead can set someone else's name"
  expect broken_rule(:engineer, db => db.names.put("ann", "Ann")) is none
  expect broken_rule(:engineer, db => db.names.put("bo", "Bo")) == rule
  expect broken_rule(:lead, db => db.names.put("bo", "Bo")) is none
}

test "only a lead says which models are supported" {
  rule = "only a lead says which models are supported"
  expect broken_rule(:engineer, db => put_model(edit db, ModelId(3))) is none
  expect broken_rule(:engineer, db => db.models.remove(old_box)) == rule
  expect broken_rule(:engineer, db => put_model(edit db, tv, is_supported: false)) == rule
  expect broken_rule(:engineer, db => put_model(edit db, ModelId(3), is_supported: false)) == rule
  expect broken_rule(:lead, db => put_model(edit db, tv, is_supported: false)) is none
}

test "only a lead retires or deletes a quirk" {
  rule = "only a lead retires or deletes a quirk"
  spare = QuirkId(3)
  expect broken_rule(:engineer, db => put_quirk(edit db, flicker, ["hdr"])) is none
  expect broken_rule(:engineer, db => put_quirk(edit db, spare, ["a"], is_retired: true)) == rule
  expect broken_rule(:engineer, db => db.quirks.remove(flicker)) == rule
  expect broken_rule(:lead, db => put_quirk(edit db, spare, ["a"], is_retired: true)) is none
}

test "nothing that's in use is deleted" {
  rule = "nothing that's in use is deleted"
  expect broken_rule(:lead, db => db.models.remove(tv)) == rule
  expect broken_rule(:lead, db => db.quirks.remove(stall)) == rule
}

test "no supported model is ever attached to a retired workaround" {
  expect broken_rule(:lead, db => attach(edit db, flicker, tv))
    == "a retired workaround isn't attached"
  expect broken_rule(:lead, db => put_quirk(edit db, stall, ["maxBuffer"], is_retired: true))
    == "a workaround that's needed isn't retired"
  expect broken_rule(:lead, db => put_model(edit db, old_box))
    == "a model isn't supported without its workarounds"

  expect broken_rule(:lead, db => {
    put_model(edit db, old_box)
    put_quirk(edit db, flicker, ["hdr"])
  }) is none
}

test "an attachment has a quirk and a model" {
  rule = "an attachment has a quirk and a model"
  expect broken_rule(:lead, db => attach(edit db, stall, ModelId(9))) == rule
  expect broken_rule(:lead, db => attach(edit db, QuirkId(9), tv)) == rule
  expect broken_rule(:lead, db => db.models.remove(old_box)) == rule
  expect broken_rule(:lead, db => db.quirks.remove(flicker)) == rule
}

test "a workaround has settings, each named once and one way" {
  rule = "a workaround has settings, each named once and one way"
  spare = QuirkId(3)
  expect broken_rule(:lead, db => put_quirk(edit db, spare, ["maxBuffer", "hdr"])) is none
  expect broken_rule(:lead, db => put_quirk(edit db, stall, ["max_buffer"])) is none
  expect broken_rule(:lead, db => put_quirk(edit db, spare, [])) == rule
  expect broken_rule(:lead, db => put_quirk(edit db, spare, ["a", "a"])) == rule
  expect broken_rule(:lead, db => put_quirk(edit db, spare, [each("max_buffer", "HDR")])) == rule
}

test "the history is only added to, in the caller's name" {
  rule = "the history is only added to, in the caller's name"
  expect broken_rule(:engineer, db => db.history.put(2, entry_by("ann"))) is none
  expect broken_rule(:admin, db => db.history.put(2, entry_by("bo"))) == rule
  expect broken_rule(:admin, db => db.history.put(1, entry_by("ann"))) == rule
  expect broken_rule(:admin, db => db.history.remove(1)) == rule
}
