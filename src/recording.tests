import ../share/quirk { Setting }

const tv = Model { id: ModelId(1), details: ModelDetails { maker: "Amazon Fire", name: "TV" } }

const stall = Quirk {
  id: QuirkId(1),
  details: QuirkDetails {
    title: "Stall",
    description: "It freezes.",
    ticket: "PLAY-1",
    settings: [Setting { row: 0, name: "buffer", value: "20" }],
  },
}

// What the history says of a change to a book that has the TV and the stall.
fn told(make_edit: fn(edit State)) -> List<Text> {
  var before = State {}
  before.models.put(tv.id, tv)
  before.quirks.put(stall.id, stall)
  var after = copy before
  make_edit(edit after)
  events_between(before, after).flat_map(event => [Text(event.deed.name)] + event.details)
}

fn told_of_quirk(details: QuirkDetails) -> List<Text> {
  told(db => db.quirks.put(stall.id, Quirk { ..stall, details }))
}

fn told_of_model(details: ModelDetails) -> List<Text> {
  told(db => db.models.put(tv.id, Model { ..tv, details }))
}

test "an edit to a quirk names each part that changed, and no other" {
  was = stall.details
  (now, line) = each(
    (QuirkDetails { ..was, title: "Freeze" }, "Title: Stall → Freeze"),
    (QuirkDetails { ..was, title: "STALL" }, "Title: Stall → STALL"),
    (QuirkDetails { ..was, area: :audio }, "Area: Buffering → Audio"),
    (QuirkDetails { ..was, description: "It hangs." }, "Changed the description"),
    (QuirkDetails { ..was, description: "" }, "Changed the description"),
    (QuirkDetails { ..was, ticket: "" }, "Ticket: removed, was PLAY-1"),
  )

  expect told_of_quirk(now) == ["edited", line]
}

test "an edit to a model names each part that changed, and no other" {
  was = tv.details
  (now, line) = each(
    (ModelDetails { ..was, maker: "Acme" }, "Name: Amazon Fire TV → Acme TV"),
    (ModelDetails { ..was, name: "Cube" }, "Name: Amazon Fire TV → Amazon Fire Cube"),
    (ModelDetails { ..was, kind: :console }, "Details: Television → Game console"),
    (ModelDetails { ..was, platform: "OS 7" }, "Details: Television → Television · OS 7"),
    (ModelDetails { ..was, year: 2019 }, "Details: Television → Television · 2019"),
  )

  expect told_of_model(now) == ["edited", line]
}

test "words that only move to the next field are still an edit that says what changed" {
  expect told_of_model(ModelDetails { maker: "Amazon", name: "Fire TV" })
    == ["edited", "Maker: Amazon Fire → Amazon"]
  expect model_edits(
    ModelDetails { ..tv.details, platform: "2019" },
    ModelDetails { ..tv.details, year: 2019 },
  ) == ["Platform: removed, was 2019"]
}

test "a setting that's removed and typed again is an edit that says so" {
  settings = [Setting { row: 7, name: "buffer", value: "20" }]
  expect told_of_quirk(QuirkDetails { ..stall.details, settings })
    == ["edited", "Retyped some settings, with the same values"]
}

// These two aren't told which fields there are, so they'd notice one that's added and left out.
test "any edit to a model says something" (was: ModelDetails, now: ModelDetails) {
  expect model_edits(was, now).is_empty() == (was == now)
}

test "any edit to a quirk's text says something" (was: QuirkDetails, now: QuirkDetails) {
  (first, second) = (QuirkDetails { ..was, settings: [] }, QuirkDetails { ..now, settings: [] })
  expect quirk_edits(first, second).is_empty() == (first == second)
}

test "any edit to a quirk's settings says something" (
  was: List<(Bool, Bool, Bool)>,
  now: List<(Bool, Bool, Bool)>,
) {
  (first, second) = (with_settings(was), with_settings(now))
  expect quirk_edits(first, second).is_empty() == (first == second)
}

// There are only two rows, names and values, so that two workarounds are often nearly the same.
fn with_settings(choices: [(Bool, Bool, Bool)]) -> QuirkDetails {
  settings = choices.map(((row, name, value)) => Setting {
    row: if row { 1 } else { 0 },
    name: "{name}",
    value: "{value}",
  })

  QuirkDetails { ..stall.details, settings }
}

test "a change that does two things to one row records both" {
  renamed = ModelDetails { ..tv.details, name: "Cube" }
  expect told(db => db.models.put(tv.id, Model { ..tv, details: renamed, is_supported: false }))
    == ["edited", "Name: Amazon Fire TV → Amazon Fire Cube", "dropped"]
  cube = Model { id: ModelId(2), details: renamed, is_supported: false }
  expect told(db => db.models.put(cube.id, cube)) == ["added", "dropped"]

  retitled = QuirkDetails { ..stall.details, title: "Freeze" }
  expect told(db => db.quirks.put(stall.id, Quirk { ..stall, details: retitled, is_retired: true }))
    == ["edited", "Title: Stall → Freeze", "retired"]
}
