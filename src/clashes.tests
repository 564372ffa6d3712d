import test_tabs { BrowserTab, css }
import server/scenarios { becomes_true }
import ./attachments
import ./fixtures { sides, with_flicker_apart, with_open_clash, with_ruled_maxbuffer }
import ./helpers {
  add_model, add_quirk, cards, downloaded, drop_now, joined, open_cards, rule_now, ruled_cards,
  set_workaround, signed_in,
}
import ./main { play }

with scenarios

test "a clash is listed once with both quirks and all of its models" with test_tabs {
  play(() => {
    ann = with_flicker_apart()
    tab = ann.open_tab("/clashes")
    expect cards(tab) == ["buffer 45 Q-1 Lag 10 Q-2 Freeze On Acme Box, Acme TV"]
    expect tab.texts(css("nav .badge")) == ["1"]

    ann.send(Server.attachments.add([QuirkId(3)], [ModelId(1)]))
    expect becomes_true(15s, () => tab.texts(css("nav .badge")) == ["3"])
    expect cards(tab) == [
      "buffer 45 Q-1 Lag 10 Q-2 Freeze On Acme Box",
      "buffer 45 Q-1 Lag 10 Q-2 Freeze 5 Q-3 Flicker On Acme TV",
      "hdr off Q-2 Freeze on Q-3 Flicker On Acme TV",
    ]
  })
}

test "two pairs of quirks that clash over one setting are both listed" with test_tabs {
  play(() => {
    ann = joined("ann")
    (tv, box) = (add_model(ann, "TV"), add_model(ann, "Box"))
    _ = add_quirk(ann, "Stall", "buffer=45", on: [tv])
    _ = add_quirk(ann, "Crash", "buffer=10", on: [tv])
    _ = add_quirk(ann, "Hiss", "buffer=45", on: [box])
    _ = add_quirk(ann, "Blur", "buffer=10", on: [box])
    tab = ann.open_tab("/clashes")
    expect cards(tab) == [
      "buffer 45 Q-3 Hiss 10 Q-4 Blur On Acme Box",
      "buffer 45 Q-1 Stall 10 Q-2 Crash On Acme TV",
    ]
    expect tab.texts(css("nav .badge")) == ["2"]
  })
}

test "a quirk's screen shows only the clashes that it's in" with test_tabs {
  play(() => {
    ann = with_flicker_apart()
    _ = add_quirk(ann, "Bystander", "captions=on", on: [ModelId(1)])
    expect cards(ann.open_tab("/quirks/2"))
      == ["buffer 45 Q-1 Lag 10 This quirk On Acme Box, Acme TV"]
    expect cards(ann.open_tab("/quirks/4")).is_empty()
  })
}

test "a clash shows its one odd quirk, however many agree against it" with test_tabs {
  play(() => {
    ann = joined("ann")
    tv = add_model(ann, "TV")
    for _ in 1..=11 { _ = add_quirk(ann, "Stall", "buffer=45", on: [tv]) }
    _ = add_quirk(ann, "Crash", "buffer=10", on: [tv])
    tab = ann.open_tab(each("/", "/clashes", "/models/1", "/quirks/1"))
    expect tab.texts(css(".demands li")).last() == "10 Q-12 Crash"
    expect tab.count(css(".demands a, .demands strong")) == 12
  })
}

test "a long list of models is folded, and opens in full" with test_tabs {
  play(() => {
    ann = joined("ann")
    ids = List.filled_by(8, i => add_model(ann, "{i + 1}"))
    _ = (
      add_quirk(ann, "Stall", "buffer=45", on: ids),
      add_quirk(ann, "Crash", "buffer=10", on: ids),
    )
    tab = ann.open_tab("/clashes")
    expect tab.count(css(".clash footer a")) == 6
    tab.click("2 more")
    expect tab.count(css(".clash footer a")) == 8
  })
}

test "a clash is counted until the last of its models is dropped" with test_tabs {
  play(() => {
    (tab, lead) = (with_flicker_apart().open_tab("/"), signed_in("admin"))
    drop_now(lead, ModelId(1))
    tab.reload()
    expect cards(tab) == ["buffer 45 Q-1 Lag 10 Q-2 Freeze On Acme Box, Acme TV (dropped)"]
    expect tab.texts(css(".stats dd"))[2] == "1" and tab.texts(css("nav .badge")) == ["1"]
    drop_now(lead, ModelId(2))
    tab.reload()
    expect cards(tab).is_empty()
    expect tab.texts(css(".stats dd"))[2] == "0" and tab.count(css("nav .badge")) == 0
  })
}

test "the overview shows the first few clashes, and links to them all" with test_tabs {
  play(() => {
    ann = joined("ann")
    tv = add_model(ann, "TV")
    _ = add_quirk(ann, "Stall", "a=1 b=1 c=1 d=1 e=1", on: [tv])
    _ = add_quirk(ann, "Crash", "a=2 b=2 c=2 d=2 e=2", on: [tv])
    tab = ann.open_tab("/")
    expect cards(tab).size == 4
    tab.click("See all 5 clashes")
    expect cards(tab).size == 5
  })
}

// ## Ruled clashes

// The overview's count and its cards, the menu's count, and the counts in the table of models.
fn counts(tab: BrowserTab) -> (Text, Int, List<Text>, List<Text>) {
  tab.visit("/")
  tab.reload()
  (count, listed) = (copy tab.texts(css(".stats dd"))[2], cards(tab).size)
  tab.visit("/models")
  (count, listed, tab.texts(css("nav .badge")), tab.texts(css("tbody .badge")))
}

test "a ruled clash is listed apart, with each model's value, and isn't counted" with test_tabs {
  set_time_limit(2m)
  play(() => {
    (ann, lee) = with_open_clash()
    rule_now(lee, [fixtures.tv], "20")
    tab = ann.open_tab("/clashes")
    on_tv = "20 Ruled Soak test passed By lee On Acme TV"
    expect open_cards(tab) == ["{sides} On Acme Box"] and ruled_cards(tab) == ["{sides} {on_tv}"]
    tab.visit("/quirks/2")
    expect open_cards(tab) == ["buffer 10 Q-1 Crash 45 This quirk On Acme Box"]
    expect ruled_cards(tab) == ["buffer 10 Q-1 Crash 45 This quirk {on_tv}"]
    expect counts(tab) == ("1", 1, ["1"], ["1"])

    rule_now(lee, [fixtures.box], `"1.10"`)
    expect counts(tab) == ("0", 0, [], [])
    tab.visit("/clashes")
    expect ruled_cards(tab)
      == ["{sides} \"1.10\" Ruled Soak test passed By lee On Acme Box {on_tv}"]
    expect open_cards(tab) == []
      and tab.is_visible("Every clash on a supported model has been ruled on.")
  })
}

test "a clash isn't counted while it's open only on a dropped model, or twice once a ruling lapses"
    with test_tabs {
  set_time_limit(2m)
  play(() => {
    (ann, lee) = with_open_clash()
    rule_now(lee, [fixtures.tv], "20")
    drop_now(lee, fixtures.box)
    tab = ann.open_tab("/clashes")
    expect tab.texts(css("h2")) == ["Open only on dropped models", "Ruled clashes"]
    expect counts(tab) == ("0", 0, [], ["1"])
    set_workaround(ann, fixtures.stall, "buffer=40")
    expect counts(tab) == ("1", 1, ["1"], ["1", "1"])
  })
}

test "a setting that's ruled over different demands is shown and downloaded with each model's own"
    with test_tabs {
  play(() => {
    (ann, lee) = with_ruled_maxbuffer()
    _ = add_quirk(ann, "Stutter", "maxbuffer=45", on: [fixtures.box])
    rule_now(lee, [fixtures.box], "30", setting: "maxbuffer")
    tab = ann.open_tab("/")
    for (path, first) in [("/clashes", "Q-1 Crash"), ("/quirks/1", "This quirk")] {
      tab.visit(path)
      expect open_cards(tab) == []
        and ruled_cards(tab) == [
          "maxbuffer 10 {first} 45 Q-2 Stall Q-5 Stutter 30 Ruled Soak test passed By lee On Acme Box",
          "maxbuffer 10 {first} 45 Q-2 Stall 20 Ruled Soak test passed By lee On Acme TV",
        ]
    }

    tab.visit("/models/2")
    expect downloaded(tab, "settings") == `{"maxbuffer":30,"retry":3}`
    expect downloaded(tab, "clashes") == `{}`
    expect downloaded(tab, "rulings").ends_with(
      `"demands":[{"quirk":"Q-1","title":"Crash","value":10},`
        + `{"quirk":"Q-2","title":"Stall","value":45},{"quirk":"Q-5","title":"Stutter","value":45}]}}`
    )
  })
}
