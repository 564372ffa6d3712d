import test_tabs { BrowserTab, css }
import server/scenarios { TestClient, becomes_true, wait }
import ./account { joined }
import ./attachments { pick }
import ./main { play }
import ./models { add_model }
import ./quirks { add_quirk }

with scenarios

// Stall and Crash clash on the TV and the box. Flicker wants another buffer too, but is alone on
// the stick.
fn with_one_clash() -> TestClient {
  ann = joined("ann")
  (tv, box, stick) = (add_model(ann, "TV"), add_model(ann, "Box"), add_model(ann, "Stick"))
  _ = add_quirk(ann, "Stall", "buffer=45", on: [tv, box])
  _ = add_quirk(ann, "Crash", "buffer=10 hdr=off", on: [tv, box])
  _ = add_quirk(ann, "Flicker", "buffer=5 hdr=on", on: [stick])
  ann
}

fn cards(tab: BrowserTab) -> List<Text> { tab.texts(css(".clash")) }

test "a clash is listed once with both quirks and all of its models" with test_tabs {
  play(() => {
    ann = with_one_clash()
    tab = ann.open_tab("/clashes")
    expect cards(tab) == ["buffer 45 Q-1 Stall 10 Q-2 Crash On Acme Box, Acme TV"]
    expect tab.texts(css("nav .badge")) == ["1"]

    ann.send(Server.attachments.add([QuirkId(3)], [ModelId(1)]))
    expect becomes_true(15s, () => tab.texts(css("nav .badge")) == ["3"])
    expect cards(tab) == [
      "buffer 45 Q-1 Stall 10 Q-2 Crash On Acme Box",
      "buffer 45 Q-1 Stall 10 Q-2 Crash 5 Q-3 Flicker On Acme TV",
      "hdr off Q-2 Crash on Q-3 Flicker On Acme TV",
    ]
  })
}

test "a quirk's screen shows only the clashes that it's in" with test_tabs {
  play(() => {
    ann = with_one_clash()
    _ = add_quirk(ann, "Bystander", "captions=on", on: [ModelId(1)])
    expect cards(ann.open_tab("/quirks/2"))
      == ["buffer 45 Q-1 Stall 10 This quirk On Acme Box, Acme TV"]
    expect cards(ann.open_tab("/quirks/4")).is_empty()
  })
}

test "the editor shows a clash going away as the value is typed" with test_tabs {
  play(() => {
    ann = with_one_clash()
    tab = ann.open_tab("/quirks/2/edit")
    expect cards(tab) == ["buffer 10 This quirk 45 Q-1 Stall On Acme Box, Acme TV"]
    tab.type("Value 1", "45 ")
    wait(1s)
    expect cards(tab).is_empty()
    tab.click("Save")
    tab.visit("/clashes")
    expect tab.is_visible("No supported model has a clash.") and tab.count(css("nav .badge")) == 0
  })
}

test "a new quirk is warned of a clash, and can still be saved" with test_tabs {
  play(() => {
    tab = with_one_clash().open_tab("/quirks/new")
    tab.type("Title", "Dim")
    tab.type("Setting 1", "hdr")
    tab.type("Value 1", "off")
    pick(tab, "Find models", "Acme TV")
    pick(tab, "Find models", "Acme Stick")
    wait(1s)
    expect cards(tab) == ["hdr off This quirk on Q-3 Flicker On Acme Stick"]
    tab.click("Add to the book")
    expect cards(tab) == ["hdr on Q-3 Flicker off This quirk On Acme Stick"]
  })
}

test "a long list of models is folded, and opens in full" with test_tabs {
  play(() => {
    ann = joined("ann")
    ids = List.filled_by(8, i => add_model(ann, "{i + 1}"))
    _ = (
      add_quirk(ann, "Stall", "buffer=45", on: ids),
      add_quirk(ann, "Crash", "buffer=10", on: ids),
    )
    tab = ann.open_tab("/clashes")
    expect tab.count(css(".clash footer a")) == 6
    tab.click("2 more")
    expect tab.count(css(".clash footer a")) == 8
  })
}
