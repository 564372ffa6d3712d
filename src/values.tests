// What becomes of a value between the editor and the download.
import test_tabs { BrowserTab, css }
import server/scenarios
import ../share/model { ModelId }
import ./fixtures { play_on_old_book }
import ./helpers { add_model, add_quirk, downloaded, joined, pick, set_workaround }
import ./history
import ./main { play }
import ./quirks

with scenarios

const refusals: List<(Text, Text)> = [
  ("False", `Write false for a Boolean, or "False" for text.`),
  ("1.0", `Write 1 for a number, or "1.0" for text.`),
  ("+.50", `Write 0.5 for a number, or "+.50" for text.`),
  ("007", `Write 7 for a number, or "007" for text.`),
  ("9007199254740993", `This is too long to be a plain number. Write "9007199254740993" for text.`),
  (`"reload"`, "This needs no quotes, since it's text without them."),
]

test "a value that could mislead a player is refused, with what to write in its place" {
  play(() => {
    ann = joined("ann")
    stall = add_quirk(ann, "Stall", "a=1")
    for (value, message) in refusals {
      expect add_quirk(ann, "Odd", "a={value}") fails e and e.message == message
      expect set_workaround(ann, stall, "a={value}") fails e and e.message == message
    }

    expect ann.send(Server.quirks.list()).map(it => it.quirk.details.settings[0].value) == ["1"]
    expect ann.send(Server.history.page(:everything, "")).entries.size == 1
  })
}

test "a lookalike in quotes is downloaded as a string, without them" with test_tabs {
  play(() => {
    ann = joined("ann")
    settings = `a=false b=-0.5 c="1.10" d="true" e=1.2.3 f="" g=reload h="x","y"`
    _ = add_quirk(ann, "Stall", settings, on: [add_model(ann, "TV")])
    tab = ann.open_tab("/models/1")
    expect downloaded(tab, "settings")
      == `{"a":false,"b":-0.5,"c":"1.10","d":"true","e":"1.2.3","f":"","g":"reload","h":"\"x\",\"y\""}`
    expect tab.count(css(".alert")) == 0
  })
}

test "a number clashes with the same digits in quotes" with test_tabs {
  play(() => {
    ann = joined("ann")
    tv = add_model(ann, "TV")
    _ = add_quirk(ann, "Stall", "buffer=30", on: [tv])
    _ = add_quirk(ann, "Crash", `buffer="30"`, on: [tv])
    tab = ann.open_tab("/models/1")
    expect tab.texts(css(".sheet tbody td")) == ["buffer Clash", `30 Q-1 Stall "30" Q-2 Crash`]
    expect downloaded(tab, "settings") == `{}`
    expect downloaded(tab, "clashes")
      == `{"buffer":[{"quirk":"Q-1","title":"Stall","value":30},{"quirk":"Q-2","title":"Crash","value":"30"}]}`
  })
}

// ## Values that were saved before they'd have been refused

fn warned_of(tab: BrowserTab, address: Str) -> List<Text> {
  tab.visit(address)
  tab.texts(css(".alert.warning li"))
}

test "an old lookalike goes out as it did, with a warning, until an edit puts it right"
    with test_tabs {
  set_time_limit(2m)
  play_on_old_book(() => {
    tab = joined("ann").open_tab("/")
    expect warned_of(tab, "/models/1") == ["text.native = False, in Q-1 Late captions"]
    expect tab.has_text(css(".alert"), "goes out as text, exactly as typed")
    expect downloaded(tab, "settings") == `{"text.native":"False"}`
    expect warned_of(tab, "/quirks/1") == ["text.native = False"]
    expect tab.has_text(css(".alert"), "goes out as text, exactly as typed")
    pick(tab, "Find models", "Acme Box")
    tab.click("Attach")
    expect tab.texts(css(".attached a")) == ["Acme Box", "Acme TV"]

    tab.click("Edit")
    tab.type("Title", "Slow captions")
    tab.click("Save")
    expect tab.has_text(css(".setting-row .field-error"), "Write false for a Boolean")
    expect tab.attribute("Value 1", "aria-invalid") == "true"
    tab.type("Value 1", "false")
    tab.click("Save")
    expect tab.texts(css("h1")) == ["Slow captions"] and tab.count(css(".alert")) == 0
    tab.visit("/models/1")
    expect tab.count(css(".alert")) == 0 and downloaded(tab, "settings") == `{"text.native":false}`
  })
}

test "each old value that would now be refused is warned of, even in a clash, and no other is"
    with test_tabs {
  play_on_old_book(() => {
    ann = joined("ann")
    _ = add_quirk(ann, "Drift", "rate=1", on: [ModelId(2)])
    tab = ann.open_tab("/")
    expect warned_of(tab, "/quirks/2") == ["rate = 1.0", `switching = "reload"`]
    expect warned_of(tab, "/quirks/5") == []
    expect warned_of(tab, "/models/2").map(line => line.replace("\u{200b}", "")) == [
      "hdr = false, in Q-4 Flicker",
      "rate = 1.0, in Q-2 Stall",
      `switching = "reload", in Q-2 Stall`,
    ]
    expect downloaded(tab, "settings")
      == `{"buffer":20,"hdr":"false` + "\u{200b}" + `","switching":"\"reload\"","version":"1.10"}`
    expect downloaded(tab, "clashes").contains(`"value":"1.0"`)
  })
}
