import ./quirk { QuirkId, QuirkRef, Setting }
import ./sheet { Workaround }

// With so few names and values, quirks often agree and often clash.
type Name = buffer | hdr | abr

table Value | as_typed: Str {
  many      | "45"
  few       | "10"
  padded    | "010"
  yes       | "true"
  quoted    | `"On"`
}

fn in_file(value: Value) -> json.RawJson {
  match value {
    :many => json.encode_raw(45)
    :few => json.encode_raw(10)
    :yes => json.encode_raw(true)
    :padded | :quoted => json.encode_raw(Text(value.as_typed))
  }
}

fn side_of(number: Int, value: Value) -> json.RawJson {
  json.fill_raw(
    `{"quirk": ?, "title": ?, "value": ?}`,
    "Q-{number}",
    "Odd {number}",
    in_file(value),
  )
}

fn file_for(asked: [Map<Name, Value>]) -> Text {
  workarounds = List.filled_by(asked.size, i => Workaround {
    quirk: QuirkRef { id: QuirkId(i + 1), title: "Odd {i + 1}", is_retired: false },
    settings: asked[i].map((name, value) => Setting {
      row: Int(name),
      name: name.name,
      value: value.as_typed,
    }),
  })

  to_json("Acme TV", sheet.assemble(workarounds))
}

test "a clash is written with every quirk, even if the odd one comes last" {
  asked = [Value.many, :many, :few].map(value => Map.of([Name.buffer], name => (name, value)))
  file = json.parse(file_for(asked))
  expect json.equals(
    file.at("clashes").at("buffer").json(),
    concat([
      `[{"quirk": "Q-1", "title": "Odd 1", "value": 45},`,
      ` {"quirk": "Q-2", "title": "Odd 2", "value": 45},`,
      ` {"quirk": "Q-3", "title": "Odd 3", "value": 10}]`,
    ]),
  )
}

test "the file has each agreed value, each side of each clash, and nothing else" (
  asked: List<Map<Name, Value>>,
) {
  var agreed = Map<Text, json.RawJson>(), clashing = Map<Text, List<json.RawJson>>()
  for name in Name.all {
    var values = Set<Value>(), sides = List<json.RawJson>()
    for i, workaround in asked {
      value = workaround.get(name) else continue
      values.add(value)
      sides.push(side_of(i + 1, value))
    }

    match values.into_list() {
      [] => {}
      [value] => agreed[name.name] = in_file(value)
      else => clashing[name.name] = sides
    }
  }

  expected = json.fill(`{"model": "Acme TV", "settings": ?, "clashes": ?}`, agreed, clashing)
  expect json.equals(file_for(asked), expected)
}
