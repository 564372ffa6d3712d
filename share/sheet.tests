fn asking(id: Int, name: Str, value: Str, is_retired: Bool = false) -> Workaround {
  quirk = QuirkRef { id: QuirkId(id), title: "Odd", is_retired }
  Workaround { quirk, settings: [Setting { row: 0, name, value }] }
}

fn values_in(lines: [Line]) -> List<Text> {
  lines.map(line => "{line.setting}={line.value else "?"}")
}

expect assemble([]).is_empty()

test "quirks that agree share a line, and the lines are in order" {
  lines = assemble([asking(1, "hdr", "off"), asking(2, "buffer", "20"), asking(3, "hdr", "off")])
  expect values_in(lines) == ["buffer=20", "hdr=off"]
  expect lines[1].demands.map(demand => Int(demand.quirk.id)) == [1, 3]
}

test "two against one is still a clash, wherever the odd one comes" {
  var all: List<Workaround> = [asking(1, "buffer", "20"), asking(2, "buffer", "20")]
  all.insert(each(0..3), asking(3, "buffer", "20.0"))
  lines = assemble(all)
  expect values_in(lines) == ["buffer=?"] and lines[0].demands.size == 3
}

test "a retired workaround asks for nothing" {
  retired = asking(2, each("buffer", "hdr"), "45", is_retired: true)
  expect values_in(assemble([asking(1, "buffer", "20"), retired])) == ["buffer=20"]
}
