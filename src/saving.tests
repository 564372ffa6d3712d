// What the editor warns of, and what it asks, before a quirk is saved.
import test_tabs { BrowserTab, css }
import server/scenarios { TestClient, wait }
import ./attachments
import ./fixtures { stall, stick, tv, with_ruled_maxbuffer }
import ./helpers { add_quirk, downloaded, line_now, rule_now, set_workaround, workarounds }
import ./main { play }
import ./models
import ./sheets

with scenarios

const tv_lapses = "1 ruling would lapse: maxbuffer on Acme TV."

fn ruled_value(member: TestClient) -> Text? { line_now(member, tv, setting: "maxbuffer").value }

fn answer(tab: BrowserTab, button: Str) { tab.click(css("dialog button", text: button)) }

test "Enter asks before it lapses a ruling, when the warning is below the window" with test_tabs {
  set_time_limit(2m)
  play(() => {
    (ann, lee) = with_ruled_maxbuffer()
    set_workaround(ann, stall, "maxbuffer=45 a=1 b=1 c=1 d=1 e=1 f=1 g=1")
    tab = ann.open_tab("/quirks/2/edit")
    tab.resize(1366, 768)
    tab.type("Title", "Hang")
    tab.press("enter")
    expect tab.address() == "/quirks/2" and ruled_value(ann) == "20"

    tab.click("Edit")
    tab.type("Value 1", "46")
    wait(3s)
    expect tab.bounding_box(css(".lapses")).y > 768.0
    tab.press("enter")
    expect tab.has_text(css("dialog"), tv_lapses)
    answer(tab, "Cancel")
    expect tab.value("Value 1") == "46" and workarounds(ann)[1].starts_with("maxbuffer=45 ")
    expect downloaded(lee.open_tab("/models/1"), "settings").contains(`"maxbuffer":20`)

    tab.click("Save")
    expect tab.has_text(css("dialog"), tv_lapses)
    answer(tab, "Save anyway")
    expect ruled_value(ann) is none and workarounds(ann)[1].starts_with("maxbuffer=46 ")
  })
}

test "pressing Enter again doesn't go ahead, and the typing outlasts a reload" with test_tabs {
  play(() => {
    (ann, _) = with_ruled_maxbuffer()
    tab = ann.open_tab("/quirks/2/edit")
    tab.type("Value 1", "46")
    tab.press("enter")
    wait(1s)
    expect tab.has_text(css("dialog"), tv_lapses)
    tab.press(each("enter", "escape"))
    expect tab.count(css("dialog")) == 0 and ruled_value(ann) == "20"
    tab.reload()
    expect tab.value("Value 1") == "46"
  })
}

// Each standing ruling, as a warning would name it.
fn standing(member: TestClient) -> List<Text> {
  member.send(Server.models.choices()).flat_map(model => {
    lines = member.send(Server.sheets.of_model(model.id))
    ruled = lines.filter(line => line.standing_ruling() is not none)
    ruled.map(line => Text("{line.setting} on {model.name}"))
  })
}

type Showing = its_warning | nothing_yet | an_older_book

test "a save asks about just the rulings that it lapses, whatever the editor is showing"
    with test_tabs {
  set_time_limit(5m)
  play(() => {
    (ann, lee) = with_ruled_maxbuffer()
    (path, name, value) = each(
      ("/quirks/2/edit", "maxbuffer", "45"),
      ("/quirks/2/edit", "maxbuffer", "46"),
      ("/quirks/2/edit", "other", "45"),
      ("/quirks/new?model=1", "maxbuffer", "20"),
      ("/quirks/new?model=1", "other", "20"),
    )

    (tab, showing) = (ann.open_tab(path), each(Showing.all))
    for (field, text) in [("Title", "Hang"), ("Setting 1", name), ("Value 1", value)] {
      if showing is :nothing_yet {
        tab.set_network(:late_reply(5s), only: "if_asking", optional: true)
      }

      if tab.value(field) != text { tab.type(field, text) }
    }

    // The page hears of the new quirk, and this delays its news of what follows.
    wait(1s)
    if showing is :an_older_book { tab.set_network(:late_reply(20s), only: "/_calls/live") }
    _ = add_quirk(lee, "Stutter", "maxbuffer=1 stutter=off", on: [stick])
    wait(1s)
    lee.send(Server.attachments.add([stall], [stick]))
    rule_now(lee, [stick], "30", setting: "maxbuffer")
    before = standing(lee)
    wait(1s)
    if showing is :an_older_book { expect not tab.screen().contains("Acme Stick") }
    tab.press_in("Value 1", "enter")
    wait(6s)
    expect standing(lee) == before

    question = tab.texts(css("dialog")).join("")
    if not question.is_empty() { answer(tab, "Save anyway") }
    expect tab.texts(css("h1")) == ["Hang"]
    after = standing(lee)
    lapsed = before.filter(ruling => not after.has(ruling))
    expect before.filter(ruling => question.contains(ruling)) == lapsed
    expect question.is_empty() == lapsed.is_empty()
  })
}

// ## A setting that's typed twice

fn add_row(tab: BrowserTab, name: Str, value: Str) {
  tab.click("Add a setting")
  number = tab.count(css(".setting-row"))
  tab.type("Setting {number}", name)
  tab.type("Value {number}", value)
}

test "a setting that's typed in two spellings isn't said to lapse or clash" with test_tabs {
  play(() => {
    (ann, _) = with_ruled_maxbuffer()
    tab = ann.open_tab("/quirks/2/edit")
    tab.type("Value 1", "50")
    add_row(tab, "MaxBuffer", "1")
    wait(1s)
    expect tab.texts(css(".alert, .clash")) == []
    tab.click("Save")
    expect tab.count(css("dialog")) == 0
      and tab.is_visible("This workaround already has that setting.")

    tab.click("Remove setting 2")
    wait(1s)
    expect tab.has_text(css(".lapses"), tv_lapses) and tab.screen().contains("would be in 1 clash.")
  })
}

test "however a setting is typed twice, the editor warns of just the other settings"
    with test_tabs {
  set_time_limit(5m)
  play(() => {
    (ann, _) = with_ruled_maxbuffer()
    set_workaround(ann, stall, "maxbuffer=45 retry=9 other=1")
    tab = ann.open_tab("/quirks/2/edit")
    tab.type("Value 1", "50")
    expect tab.texts(css(".clash h3")) == ["maxbuffer", "retry"] and tab.count(css(".lapses")) == 1

    // Offline, the editor only has the server's answers from before.
    tab.set_network(each(:ok, :offline))
    spellings = ["maxbuffer", "MaxBuffer", "max_buffer", "MAX-BUFFER"]
    for first in spellings {
      tab.type("Setting 1", first)
      for second in spellings {
        tab.type("Setting 3", second)
        for value in ["1", "", "1.0"] {
          tab.type("Value 3", value)
          expect tab.texts(css(".clash h3, .lapses")) == ["retry"]
        }
      }
    }
  })
}
