// What people are warned of while they type a quirk, and what they're asked before a ruling lapses.
import test_tabs { BrowserTab, css }
import server/scenarios { TestClient, wait }
import ../share/model { ModelId }
import ./attachments
import ./fixtures {
  box, buffers, stall, stick, tv, with_flicker_apart, with_open_clash, with_ruled_maxbuffer,
}
import ./helpers {
  add_quirk, cards, downloaded, drop_now, line_now, pick, rule_now, set_workaround, signed_in,
  workarounds,
}
import ./main { play }
import ./models
import ./sheets

with scenarios

fn tv_lapses(setting: Str) -> Text { "1 ruling would lapse: {setting} on Acme TV." }

fn retype(tab: BrowserTab, field: Str, text: Str) {
  tab.type(field, text)
  wait(1s)
}

fn answer(tab: BrowserTab, button: Str) { tab.click(css("dialog button", text: button)) }

// ## Clashes, while typing

test "the editor shows a clash going away as the value is typed" with test_tabs {
  play(() => {
    ann = with_flicker_apart()
    tab = ann.open_tab("/quirks/2/edit")
    expect cards(tab) == ["buffer 10 This quirk 45 Q-1 Lag On Acme Box, Acme TV"]
    tab.type("Value 1", "45 ")
    wait(1s)
    expect cards(tab).is_empty()
    tab.click("Save")
    tab.visit("/clashes")
    expect tab.is_visible("No supported model has a clash.") and tab.count(css("nav .badge")) == 0
  })
}

test "a new quirk is warned of a clash, and can still be saved" with test_tabs {
  play(() => {
    tab = with_flicker_apart().open_tab("/quirks/new")
    tab.type("Title", "Dim")
    tab.type("Setting 1", "hdr")
    tab.type("Value 1", "off")
    pick(tab, "Find models", "Acme TV")
    pick(tab, "Find models", "Acme Stick")
    wait(1s)
    expect cards(tab) == ["hdr off This quirk on Q-3 Flicker On Acme Stick"]
    tab.click("Add to the book")
    expect cards(tab) == ["hdr on Q-3 Flicker off This quirk On Acme Stick"]
  })
}

test "the editor warns of a clash in any of a workaround's settings" with test_tabs {
  play(() => {
    ann = with_flicker_apart()
    _ = add_quirk(ann, "Dim", "captions=on buffer=5 hdr=on", on: [ModelId(3)])
    tab = ann.open_tab("/quirks/4/edit")
    expect cards(tab).is_empty()
    tab.type("Value 2", "6")
    tab.type("Value 3", "On")
    wait(1s)
    expect cards(tab) == [
      "buffer 6 This quirk 5 Q-3 Flicker On Acme Stick",
      "hdr On This quirk on Q-3 Flicker On Acme Stick",
    ]
  })
}

test "the editor warns of a clash on a dropped model too" with test_tabs {
  play(() => {
    ann = with_flicker_apart()
    drop_now(signed_in("admin"), ModelId(1))
    expect cards(ann.open_tab("/quirks/2/edit"))
      == ["buffer 10 This quirk 45 Q-1 Lag On Acme Box, Acme TV (dropped)"]
  })
}

test "the editor warns of a clash only on the models where it would be open" with test_tabs {
  play(() => {
    (ann, lee) = with_open_clash()
    rule_now(lee, [tv], "20")
    expect ann.open_tab("/quirks/2/edit").texts(css(".clash footer")) == ["On Acme Box"]
  })
}

// ## Lapses, while typing

const both_lapse = "2 rulings would lapse: buffer on Acme Box; buffer on Acme TV."

test "the editor warns of just the edits that lapse a ruling, and they can be saved"
    with test_tabs {
  play(() => {
    (ann, lee) = with_open_clash()
    rule_now(lee, [tv, box], "20")
    tab = ann.open_tab("/quirks/1/edit")
    for (field, text) in [
      ("Title", "Dies"), ("Value 2", "4"), ("Value 1", "10.0"), ("Value 1", ""), ("Value 1", "10 "),
    ] {
      retype(tab, field, text)
      expect tab.count(css(".alert, .clash")) == 0
    }

    tab.click("Save")
    expect tab.address() == "/quirks/1" and buffers(ann) == "20 20 45"
    tab.click("Edit")
    tab.click("Remove setting 1")
    wait(1s)
    expect tab.has_text(css(".lapses"), both_lapse)
    tab.click("Cancel")

    tab.visit("/quirks/2/edit")
    retype(tab, "Value 1", "10")
    expect tab.has_text(css(".lapses"), both_lapse) and tab.count(css(".clash")) == 0
    retype(tab, "Value 1", "40")
    expect tab.has_text(css(".lapses"), both_lapse) and tab.count(css(".clash")) == 1
    tab.click("Save")
    expect tab.has_text(css("dialog"), both_lapse)
    tab.click("Save anyway")
    expect buffers(ann) == "? ? 40"
  })
}

test "a new quirk is warned of the rulings that it would lapse" with test_tabs {
  play(() => {
    (ann, lee) = with_open_clash()
    rule_now(lee, [tv, box], "20")
    tab = ann.open_tab("/quirks/new?model=1")
    for (field, text) in [("Title", "Stutter"), ("Setting 1", "buffer"), ("Value 1", "20")] {
      retype(tab, field, text)
    }

    expect tab.has_text(css(".lapses"), tv_lapses("buffer"))
    tab.click("Add to the book")
    expect tab.has_text(css("dialog"), tv_lapses("buffer"))
    tab.click("Save anyway")
    expect buffers(ann) == "? 20 45"
  })
}

// ## Settings that will be refused

test "a value that will be refused isn't shown as a clash that can be saved" with test_tabs {
  play(() => {
    tab = with_flicker_apart().open_tab("/quirks/2/edit")
    tab.type("Value 1", "45.0 ")
    wait(1s)
    expect cards(tab).is_empty()
    tab.type("Value 1", `"45.0" `)
    wait(1s)
    expect cards(tab) == [`buffer "45.0" This quirk 45 Q-1 Lag On Acme Box, Acme TV`]
  })
}

test "a setting that's typed twice isn't shown as a clash that can be saved" with test_tabs {
  play(() => {
    tab = with_flicker_apart().open_tab("/quirks/3/edit")
    tab.type("Setting 2", "buffer")
    wait(1s)
    expect cards(tab).is_empty()
    tab.click("Save")
    expect tab.is_visible("This workaround already has that setting.")
  })
}

fn add_row(tab: BrowserTab, name: Str, value: Str) {
  tab.click("Add a setting")
  number = tab.count(css(".setting-row"))
  tab.type("Setting {number}", name)
  tab.type("Value {number}", value)
}

test "a setting that's typed in two spellings isn't said to lapse or clash" with test_tabs {
  play(() => {
    (ann, _) = with_ruled_maxbuffer()
    tab = ann.open_tab("/quirks/2/edit")
    tab.type("Value 1", "50")
    add_row(tab, "MaxBuffer", "1")
    wait(1s)
    expect tab.texts(css(".alert, .clash")) == []
    tab.click("Save")
    expect tab.count(css("dialog")) == 0
      and tab.is_visible("This workaround already has that setting.")

    tab.click("Remove setting 2")
    wait(1s)
    expect tab.has_text(css(".lapses"), tv_lapses("maxbuffer"))
      and tab.screen().contains("would be in 1 clash.")
  })
}

test "however a setting is typed twice, the editor warns of just the other settings"
    with test_tabs {
  set_time_limit(5m)
  play(() => {
    (ann, _) = with_ruled_maxbuffer()
    set_workaround(ann, stall, "maxbuffer=45 retry=9 other=1")
    tab = ann.open_tab("/quirks/2/edit")
    tab.type("Value 1", "50")
    expect tab.texts(css(".clash h3")) == ["maxbuffer", "retry"] and tab.count(css(".lapses")) == 1

    // Offline, the editor only has the server's answers from before.
    tab.set_network(each(:ok, :offline))
    spellings = ["maxbuffer", "MaxBuffer", "max_buffer", "MAX-BUFFER"]
    for first in spellings {
      tab.type("Setting 1", first)
      for second in spellings {
        tab.type("Setting 3", second)
        for value in ["1", "", "1.0"] {
          tab.type("Value 3", value)
          expect tab.texts(css(".clash h3, .lapses")) == ["retry"]
        }
      }
    }
  })
}

// ## The question before a save

fn ruled_value(member: TestClient) -> Text? { line_now(member, tv, setting: "maxbuffer").value }

test "Enter asks before it lapses a ruling, when the warning is below the window" with test_tabs {
  set_time_limit(2m)
  play(() => {
    (ann, lee) = with_ruled_maxbuffer()
    set_workaround(ann, stall, "maxbuffer=45 a=1 b=1 c=1 d=1 e=1 f=1 g=1")
    tab = ann.open_tab("/quirks/2/edit")
    tab.resize(1366, 768)
    tab.type("Title", "Hang")
    tab.press("enter")
    expect tab.address() == "/quirks/2" and ruled_value(ann) == "20"

    tab.click("Edit")
    tab.type("Value 1", "46")
    wait(3s)
    expect tab.bounding_box(css(".lapses")).y > 768.0
    tab.press("enter")
    expect tab.has_text(css("dialog"), tv_lapses("maxbuffer"))
    answer(tab, "Cancel")
    expect tab.value("Value 1") == "46" and workarounds(ann)[1].starts_with("maxbuffer=45 ")
    expect downloaded(lee.open_tab("/models/1"), "settings").contains(`"maxbuffer":20`)

    tab.click("Save")
    expect tab.has_text(css("dialog"), tv_lapses("maxbuffer"))
    answer(tab, "Save anyway")
    expect ruled_value(ann) is none and workarounds(ann)[1].starts_with("maxbuffer=46 ")
  })
}

test "pressing Enter again doesn't go ahead, and the typing outlasts a reload" with test_tabs {
  play(() => {
    (ann, _) = with_ruled_maxbuffer()
    tab = ann.open_tab("/quirks/2/edit")
    tab.type("Value 1", "46")
    tab.press("enter")
    wait(1s)
    expect tab.has_text(css("dialog"), tv_lapses("maxbuffer"))
    tab.press(each("enter", "escape"))
    expect tab.count(css("dialog")) == 0 and ruled_value(ann) == "20"
    tab.reload()
    expect tab.value("Value 1") == "46"
  })
}

test "a save asks before it lapses a dropped model's ruling too" with test_tabs {
  play(() => {
    (ann, lee) = with_ruled_maxbuffer()
    drop_now(lee, tv)
    tab = ann.open_tab("/quirks/2/edit")
    tab.type("Value 1", "46")
    tab.click("Save")
    expect tab.has_text(css("dialog"), tv_lapses("maxbuffer"))
    answer(tab, "Cancel")
    expect ruled_value(ann) == "20"
  })
}

test "a save that overtakes the editor's warning asks first" with test_tabs {
  play(() => {
    (ann, lee) = with_open_clash()
    rule_now(lee, [tv], "20")
    tab = ann.open_tab("/quirks/2/edit")
    tab.set_network(:offline)
    tab.type("Value 1", "40")
    expect tab.count(css(".lapses")) == 0
    tab.click("Save")
    tab.set_network(:ok)
    wait(10s)
    expect tab.has_text(css("dialog"), tv_lapses("buffer")) and buffers(ann) == "20 ? 45"
    (answer, expected) = each(("Cancel", "20 ? 45"), ("Save anyway", "? ? 40"))
    tab.click(css("dialog button", text: answer))
    expect buffers(ann) == expected
  })
}

// Each standing ruling, as a warning would name it.
fn standing(member: TestClient) -> List<Text> {
  member.send(Server.models.choices()).flat_map(model => {
    lines = member.send(Server.sheets.of_model(model.id))
    ruled = lines.filter(line => line.standing_ruling() is not none)
    ruled.map(line => Text("{line.setting} on {model.name}"))
  })
}

type Showing = its_warning | nothing_yet | an_older_book

test "a save asks about just the rulings that it lapses, whatever the editor is showing"
    with test_tabs {
  set_time_limit(5m)
  play(() => {
    (ann, lee) = with_ruled_maxbuffer()
    (path, name, value) = each(
      ("/quirks/2/edit", "maxbuffer", "45"),
      ("/quirks/2/edit", "maxbuffer", "46"),
      ("/quirks/2/edit", "other", "45"),
      ("/quirks/new?model=1", "maxbuffer", "20"),
      ("/quirks/new?model=1", "other", "20"),
    )

    (tab, showing) = (ann.open_tab(path), each(Showing.all))
    for (field, text) in [("Title", "Hang"), ("Setting 1", name), ("Value 1", value)] {
      if showing is :nothing_yet {
        tab.set_network(:late_reply(5s), only: "if_asking", optional: true)
      }

      if tab.value(field) != text { tab.type(field, text) }
    }

    // The page hears of the new quirk, and this delays its news of what follows.
    wait(1s)
    if showing is :an_older_book { tab.set_network(:late_reply(20s), only: "/_calls/live") }
    _ = add_quirk(lee, "Stutter", "maxbuffer=1 stutter=off", on: [stick])
    wait(1s)
    lee.send(Server.attachments.add([stall], [stick]))
    rule_now(lee, [stick], "30", setting: "maxbuffer")
    before = standing(lee)
    wait(1s)
    if showing is :an_older_book { expect not tab.screen().contains("Acme Stick") }
    tab.press_in("Value 1", "enter")
    wait(6s)
    expect standing(lee) == before

    question = tab.texts(css("dialog")).join("")
    if not question.is_empty() { answer(tab, "Save anyway") }
    expect tab.texts(css("h1")) == ["Hang"]
    after = standing(lee)
    lapsed = before.filter(ruling => not after.has(ruling))
    expect before.filter(ruling => question.contains(ruling)) == lapsed
    expect question.is_empty() == lapsed.is_empty()
  })
}

// ## The question before attaching a quirk, or taking one off

test "attaching a quirk from either end asks first, but only if a ruling would lapse"
    with test_tabs {
  set_time_limit(2m)
  play(() => {
    (ann, lee) = with_open_clash()
    rule_now(lee, [tv, box], "20")
    _ = (add_quirk(ann, "Flicker", "hdr=false"), add_quirk(ann, "Stutter", "buffer=20"))
    tab = ann.open_tab("/models/1")
    pick(tab, "Find quirks", "Q-3 Flicker")
    tab.click("Attach")
    expect tab.count(css("dialog")) == 0 and tab.count(css(".attached a")) == 3
    pick(tab, "Find quirks", "Q-4 Stutter")
    tab.click("Attach")
    expect tab.has_text(css("dialog"), tv_lapses("buffer"))
    tab.click("Cancel")
    expect buffers(ann) == "20 20 45"

    tab.visit("/quirks/4")
    pick(tab, "Find models", "Acme TV")
    tab.click("Attach")
    expect tab.has_text(css("dialog"), tv_lapses("buffer"))
    tab.click("Attach anyway")
    expect buffers(ann) == "? 20 45"
  })
}

test "taking a quirk off names each standing ruling that it's in, on that model alone"
    with test_tabs {
  play(() => {
    (ann, lee) = with_open_clash()
    _ = add_quirk(ann, "Stutter", "retry=5", on: [tv])
    rule_now(lee, [tv, box], "20")
    rule_now(lee, [tv], "4", setting: "retry")
    tab = ann.open_tab("/models/1")
    tab.click("Take Q-2 off Acme TV")
    expect tab.has_text(css("dialog"), tv_lapses("buffer"))
    tab.click("Cancel")
    tab.click("Take Q-1 off Acme TV")
    expect tab.has_text(css("dialog"), "2 rulings would lapse: buffer, retry on Acme TV.")
    tab.click("Take it off")
    expect buffers(ann) == "45 20 45"
    tab.click("Take Q-2 off Acme TV")
    expect not tab.has_text(css("dialog"), "lapse")
  })
}
