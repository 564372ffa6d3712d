// A settings sheet as a JSON file, for a player to load.
import json
import ./quirk { quirk_number }
import ./sheet { Demand, Line }
import ./value { sent }

// A setting that clashes is left out of "settings", so that no player acts on one side of it.
pub fn to_json(model_name: Str, lines: [Line]) -> Text {
  var settings = List<Text>(), clashes = List<Text>()
  for line in lines {
    match line.value {
      some(value) => settings.push(member(line.setting, typed(value)))
      none => clashes.push(member(line.setting, "[{line.demands.map(side).join(",")}]"))
    }
  }

  json.pretty(object([
    member("model", json.quote(model_name)),
    member("settings", object(settings)),
    member("clashes", object(clashes)),
  ]))
}

fn side(demand: Demand) -> Text {
  object([
    member("quirk", json.quote(quirk_number(demand.quirk.id))),
    member("title", json.quote(demand.quirk.title)),
    member("value", typed(demand.value)),
  ])
}

fn member(name: Str, written: Str) -> Text { "{json.quote(name)}:{written}" }
fn object(members: [Text]) -> Text { "\{{members.join(",")}}" }

// A player would take the string "false" for true, so Booleans and numbers go without quotes.
fn typed(value: Str) -> Text {
  match sent(value) {
    :bare(written) => written
    :string(text) => json.quote(text)
  }
}

test "only Booleans and plain numbers lose their quotes" {
  for bare in ["true", "false", "0", "20", "-3", "0.25"] { expect typed(bare) == bare }
  for text in ["True", "1.10", "007", "1.", ".5", "-", "+1", "1e3", "1.2.3", "9007199254740993"] {
    expect typed(text) == "\"{text}\""
  }
}

test "a number of over 15 characters is a string" {
  expect typed("999999999999999") == "999999999999999"
  expect typed("1000000000000000") == `"1000000000000000"`
}

test "the file is JSON, whatever was typed" (name: Text, value: Text) {
  file = json.parse(to_json(name, [Line { setting: "a", value, demands: [] }]))
  expect file.at("model").text() == name
}
