// These tests break each rule on purpose. The mutations never do, so nothing else would notice if a
// rule were weakened or removed.

const tv = ModelId(1)
const old_box = ModelId(2)

// The TV is supported, and the old box has been dropped.
fn sample_state() -> State {
  var sample = State {}
  put_model(edit sample, tv, is_supported: true)
  put_model(edit sample, old_box, is_supported: false)
  sample
}

fn put_model(edit db: State, id: ModelId, is_supported: Bool = true) {
  details = ModelDetails { maker: "Acme", name: "Model {Int(id)}" }
  db.models.put(id, Model { id, details, is_supported })
}

// Returns the name of the rule that stops Ann from making this edit, if any does.
fn broken_rule(role: Role, make_edit: fn(edit State)) -> Text? {
  before = sample_state()
  var after = copy before, tx = saved_state.fake_tx("ann", Moment.epoch(), role.rank())
  make_edit(edit after)
  saved_state.run_rules(before, after, edit tx)
  tx.broken_rule.map(error => "{error.text()}")
}

test "only a lead can set someone else's name" {
  rule = "only a lead can set someone else's name"
  expect broken_rule(:engineer, db => db.names.put("ann", "Ann")) is none
  expect broken_rule(:engineer, db => db.names.put("bo", "Bo")) == rule
  expect broken_rule(:lead, db => db.names.put("bo", "Bo")) is none
}

test "only a lead says which models are supported" {
  rule = "only a lead says which models are supported"
  expect broken_rule(:engineer, db => put_model(edit db, ModelId(3))) is none
  expect broken_rule(:engineer, db => put_model(edit db, old_box)) == rule
  expect broken_rule(:engineer, db => put_model(edit db, tv, is_supported: false)) == rule
  expect broken_rule(:engineer, db => put_model(edit db, ModelId(3), is_supported: false)) == rule
  expect broken_rule(:lead, db => put_model(edit db, tv, is_supported: false)) is none
}
