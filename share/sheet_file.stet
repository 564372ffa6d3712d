// A settings sheet as a JSON file, for a player to load.
import json
import ./quirk { quirk_number }
import ./ruling { RulingRef, ShownRuling }
import ./sheet { Line, ShownDemand }
import ./value { sent }

// An open clash is left out of "settings", so that no player acts on one side of it.
pub fn to_json(model_name: Str, lines: [Line]) -> Text {
  var settings = List<Text>(), clashes = List<Text>(), rulings = List<Text>()
  for line in lines {
    match line.value {
      some(value) => settings.push(member(line.setting, typed(value)))
      none => clashes.push(member(line.setting, sides(line)))
    }

    if line.standing_ruling() is some(ruling) {
      rulings.push(member(line.setting, ruled(line, ruling)))
    }
  }

  var parts: List<Text> = [
    member("model", json.quote(model_name)),
    member("settings", object(settings)),
    member("clashes", object(clashes)),
  ]

  if not rulings.is_empty() { parts.push(member("rulings", object(rulings))) }
  json.pretty(object(parts))
}

fn ruled(line: Line, ruling: ShownRuling) -> Text {
  object([
    member("value", typed(ruling.value)),
    member("reason", json.quote(ruling.reason)),
    member("by", json.quote(ruling.author)),
    member("demands", sides(line)),
  ])
}

fn sides(line: Line) -> Text { "[{line.demands.map(side).join(",")}]" }

fn side(demand: ShownDemand) -> Text {
  object([
    member("quirk", json.quote(quirk_number(demand.quirk.id))),
    member("title", json.quote(demand.quirk.title)),
    member("value", typed(demand.value)),
  ])
}

fn member(name: Str, written: Str) -> Text { "{json.quote(name)}:{written}" }
fn object(members: [Text]) -> Text { "\{{members.join(",")}}" }

// A player would take the string "false" for true, so Booleans and numbers go without quotes.
fn typed(value: Str) -> Text {
  match sent(value) {
    :bare(written) => written
    :string(text) => json.quote(text)
  }
}

test "only Booleans and plain numbers lose their quotes" {
  for bare in ["true", "false", "0", "20", "-3", "0.25"] { expect typed(bare) == bare }
  for text in ["True", "1.10", "007", "1.", ".5", "-", "+1", "1e3", "1.2.3", "9007199254740993"] {
    expect typed(text) == "\"{text}\""
  }
}

test "a number of over 15 characters is a string" {
  expect typed("999999999999999") == "999999999999999"
  expect typed("1000000000000000") == `"1000000000000000"`
}

test "the file is JSON, whatever was typed" (name: Text, value: Text) {
  file = json.parse(to_json(name, [Line { setting: "a", value, demands: [] }]))
  expect file.at("model").text() == name
}

test "a ruling's reason and its author are written as they are" (reason: Text, author: Text) {
  reference = RulingRef { number: 1, is_lapsed: false }
  ruling = ShownRuling { reference, value: "1", reason, author, at: Moment.epoch() }
  file = json.parse(to_json("TV", [Line { setting: "a", value: "1", demands: [], ruling }]))
  written = file.at("rulings").at("a")
  expect written.at("reason").text() == reason and written.at("by").text() == author
}
