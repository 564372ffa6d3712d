import random { Rng }
import test_tabs { css }
import server/scenarios { anonymous }
import ../share/model { Year }
import ./helpers { add_model, joined }
import ./main { play }

with scenarios

test "a new book has no models, and a visitor can't even learn that" {
  play(() => {
    expect joined("ann").send(Server.models.list()).is_empty()
    expect anonymous().send(Server.models.list()) fails e and e.kind is :signed_out
  })
}

test "two models can't have the same name, whatever its capitals and spaces" {
  play(() => {
    ann = joined("ann")
    (_, box) = (add_model(ann, "TV"), add_model(ann, "Box"))
    expect add_model(ann, " tv ") fails e and e.message == "Acme TV is already in the book."
    was = ann.send(Server.models.one(box)).details
    renaming = Server.models.update(box, Edit.of(was, ModelDetails { ..was, name: "tv" }))
    expect ann.send(renaming) fails e and e.message == "Acme TV is already in the book."
  })
}

test "a name is only taken for its own maker, and capitals count for nothing in any alphabet" {
  play(() => {
    ann = joined("ann")
    _ = add_model(ann, "Écran")
    expect add_model(ann, "écran") fails e and e.message == "Acme Écran is already in the book."
    _ = ann.send(Server.models.add(ModelDetails { maker: "Norvik", name: "Écran" }))
    expect ann.send(Server.models.choices()).map(it => it.name) == ["Acme Écran", "Norvik Écran"]
  })
}

test "a second space doesn't make a second model" {
  play(() => {
    ann = joined("ann")
    _ = add_model(ann, "Big TV")
    expect add_model(ann, "Big  TV") fails e and e.message == "Acme Big TV is already in the book."
  })
}

// What can come along when a name is pasted from a web page or a spreadsheet.
const spaces: List<Text> = [" ", "  ", "\t", "\u{a0}", " \u{2009}", "\u{3000}"]
const unseen: List<Text> = ["", "", "\u{200b}", "\u{200e}", "\u{ad}", "\u{feff}", "\u{7f}"]

// Text that reads as `plain` does.
fn disguised(edit rng: Rng, plain: Str) -> Text {
  var text = ""
  for letter in plain.chars {
    if letter == ' ' { text.add(spaces[rng.below(spaces.size)]) } else { text.push_char(letter) }
    text.add(unseen[rng.below(unseen.size)])
  }

  text
}

test "two models can be in the book exactly when their names read differently" (seed: Int) {
  play(() => {
    (ann, names) = (joined("ann"), ["Big TV", "BigTV", "Big TV 2", "Big-TV"])
    var rng = random.new(seed)
    ids = names.map(name => add_model(ann, disguised(edit rng, name)))
    was = ann.send(Server.models.one(ids[0])).details
    for i, name in names {
      twin = ModelDetails { maker: disguised(edit rng, "ACME"), name: disguised(edit rng, name) }
      expect ann.send(Server.models.add(twin)) fails e and e.message.contains("already in the book")
      if i == 0 { continue }
      expect ann.send(Server.models.update(ids[0], Edit.of(was, twin))) fails e
        and e.message.contains("already in the book")
    }
  })
}

test "of namesakes that are already in a book, one can be edited but not renamed to the other" {
  var db = State {}
  (tv, twin) = (
    ModelDetails { maker: "Acme", name: "Big TV" },
    ModelDetails { maker: "Acme", name: "Big  TV" },
  )
  for i, details in [tv, copy twin] { db.models.put(ModelId(i), Model { id: ModelId(i), details }) }
  expect accepted(db, ModelId(1), ModelDetails { ..twin, year: 2019 }).year == 2019
  expect accepted(db, ModelId(1), ModelDetails { ..twin, name: "Big TV" }) fails _
}

test "an edit to a model doesn't overwrite a colleague's" {
  play(() => {
    (ann, bo) = (joined("ann"), joined("bo"))
    tv = add_model(ann, "TV")
    was = ann.send(Server.models.one(tv)).details
    _ = bo.send(Server.models.update(tv, Edit.of(was, ModelDetails { ..was, year: 2019 })))
    expect ann.send(Server.models.update(tv, Edit.of(was, ModelDetails {
      ..was,
      name: "Set",
    }))) fails _

    expect ann.send(Server.models.one(tv)).details.year == 2019
  })
}

test "an engineer adds a model, corrects it, and finds it in the table" with test_tabs {
  play(() => {
    tab = joined("ann").open_tab("/models")
    expect tab.is_visible("Add the first television or player that you look after.")
    tab.click("New model")
    tab.type("Maker", "Roku")
    tab.type("Name", "Express")
    tab.type("Year", "19")
    tab.click("Add to the book")
    expect tab.is_visible("Enter a year such as 2019.")
    tab.type("Year", "2019")
    tab.click("Add to the book")
    expect tab.is_visible("Roku Express") and tab.is_visible("Television · 2019")

    tab.click("Edit")
    tab.type("Kind", "player")
    tab.type("Platform", "Roku OS 9")
    tab.click("Save")
    expect tab.texts(css(".history small"))
      == ["Details: Television · 2019 → Streaming player · Roku OS 9 · 2019"]
    tab.click("Models")
    expect tab.texts(css("tbody td"))
      == ["Roku Express", "Streaming player", "Roku OS 9", "2019", "0", "0", "Supported"]
  })
}
