import json
import test_tabs { css }
import server/scenarios { becomes_true, wait }
import ../share/quirk { QuirkDetails, Setting }
import ./fixtures { with_open_clash }
import ./helpers {
  add_described, add_model, add_quirk, joined, rule_now, set_workaround, sheet_text,
}
import ./main { play }

with scenarios

test "saving either quirk again doesn't settle a clash, but agreeing does" {
  play(() => {
    ann = joined("ann")
    (tv, box) = (add_model(ann, "TV"), add_model(ann, "Box"))
    stall = add_quirk(ann, "Stall", "buffer=45", on: [tv, box])
    crash = add_quirk(ann, "Crash", "buffer=10 hdr=off", on: [tv])
    expect sheet_text(ann, tv) == "buffer=? hdr=off" and sheet_text(ann, box) == "buffer=45"
    set_workaround(ann, stall, "buffer=40")
    expect sheet_text(ann, tv) == "buffer=? hdr=off"
    set_workaround(ann, crash, "buffer=15 hdr=off")
    expect sheet_text(ann, tv) == "buffer=? hdr=off"
    set_workaround(ann, crash, "buffer=40 hdr=off")
    expect sheet_text(ann, tv) == "buffer=40 hdr=off"
  })
}

fn asking_for(value: Str) -> QuirkDetails {
  QuirkDetails { title: "Odd", settings: [Setting { row: 0, name: "hdr", value }] }
}

test "a value is kept and compared as it was typed, apart from spaces at its ends" {
  play(() => {
    ann = joined("ann")
    (tv, box) = (add_model(ann, "TV"), add_model(ann, "Box"))
    (typed, saved, other) = each(
      ("On", "On", "on"),
      (`"30.0"`, `"30.0"`, `"30"`),
      (" Dolby  Vision\u{a0}", "Dolby  Vision", "Dolby Vision"),
    )

    _ = add_described(ann, asking_for(typed), on: [tv, box])
    _ = add_described(ann, asking_for(other), on: [box])
    expect sheet_text(ann, tv) == "hdr={saved}" and sheet_text(ann, box) == "hdr=?"
  })
}

test "a value that reads as false, and isn't, doesn't get onto a sheet" {
  play(() => {
    ann = joined("ann")
    tv = add_model(ann, "TV")
    expect add_described(ann, asking_for("false\u{200b}"), on: [tv]) fails e and e.kind is :invalid
    expect sheet_text(ann, tv) == ""
  })
}

test "a sheet shows a clash first, with every quirk, and so does its download" with test_tabs {
  play(() => {
    ann = joined("ann")
    tv = add_model(ann, "TV")
    tab = ann.open_tab("/models/1")
    expect tab.is_visible("This model needs no special settings.")
    _ = add_quirk(ann, "Stall", "buffer=45 abr=false", on: [tv])
    _ = add_quirk(ann, "Crash", "buffer=10", on: [tv])
    _ = add_quirk(ann, "Stutter", "buffer=45", on: [tv])
    _ = add_quirk(ann, "Elsewhere", "abr=true")
    expect becomes_true(15s, () => tab.count(css(".sheet a")) == 4)
    expect tab.texts(css(".sheet tbody td"))
      == ["buffer Clash", "45 Q-1 Stall Q-3 Stutter 10 Q-2 Crash", "abr", "false Q-1 Stall"]
    expect tab.has_text(css(".alert"), "This sheet has 1 clash.")

    tab.click("Download")
    file = json.parse(tab.downloads()[0].text())
    expect tab.downloads()[0].name == "Acme TV.json"
    expect json.pretty(file.at("settings").json()) == json.pretty(`{"abr":false}`)
    expect file.at("clashes").at("buffer").item(0).at("value").int() == 45
    expect file.at("clashes").at("buffer").item(1).at("quirk").text() == "Q-2"
    tab.click("JSON")
    expect tab.has_text(css("[role=tabpanel]"), `"abr": false`)
  })
}

test "a long sheet shows every line" with test_tabs {
  play(() => {
    ann = joined("ann")
    tv = add_model(ann, "TV")
    for name in ["a", "b", "c", "d"] {
      _ = add_quirk(ann, name, List.filled_by(30, i => "{name}{i}=1").join(" "), on: [tv])
    }

    expect ann.open_tab("/models/1").count(css(".sheet .demands")) == 120
  })
}

test "a sheet shows a ruling with every quirk, and then shows that it has lapsed" with test_tabs {
  play(() => {
    (ann, lee) = with_open_clash()
    rule_now(lee, [fixtures.tv], "20")
    wait(5m + 1s)
    tab = ann.open_tab("/models/1")
    expect tab.texts(css(".sheet tbody td")) == [
      "buffer",
      "20 Ruled Soak test passed By lee, 5 minutes ago 10 Q-1 Crash 45 Q-2 Stall",
      "retry",
      "3 Q-1 Crash",
    ]
    expect tab.count(css(".alert")) == 0

    set_workaround(ann, fixtures.stall, "buffer=40")
    tab.reload()
    expect tab.texts(css(".sheet tbody td"))[..2] == [
      "buffer Clash",
      "10 Q-1 Crash 40 Q-2 Stall 20 Lapsed Soak test passed By lee, 5 minutes ago",
    ]
    expect tab.has_text(css(".alert"), "This sheet has 1 clash.")
    expect tab.texts(css(".history p"))[..2]
      == ["ann caused a ruling to lapse on Acme TV", "lee ruled on a clash on Acme TV"]
  })
}
