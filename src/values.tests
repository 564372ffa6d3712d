// What becomes of a value between the editor and the download.
import json
import test_tabs { BrowserTab, css }
import server/scenarios
import ./account { joined }
import ./history
import ./main { play }
import ./models { add_model }
import ./quirks { add_quirk, set_workaround }

with scenarios

// Downloads the sheet that's on the screen, and returns one part of the file without its spaces.
pub fn downloaded(tab: BrowserTab, part: Str) -> Text {
  tab.click("Download")
  file = json.parse((tab.downloads().last() else panic("nothing came")).text())
  file.at(part).json().utf8_lossy().words().list().join("")
}

const refusals: List<(Text, Text)> = [
  ("False", `Write false for a Boolean, or "False" for text.`),
  ("1.0", `Write 1 for a number, or "1.0" for text.`),
  ("+.50", `Write 0.5 for a number, or "+.50" for text.`),
  ("007", `Write 7 for a number, or "007" for text.`),
  ("9007199254740993", `This is too long to be a plain number. Write "9007199254740993" for text.`),
  (`"reload"`, "This needs no quotes, since it's text without them."),
]

test "a value that could mislead a player is refused, with what to write in its place" {
  play(() => {
    ann = joined("ann")
    stall = add_quirk(ann, "Stall", "a=1")
    for (value, message) in refusals {
      expect add_quirk(ann, "Odd", "a={value}") fails e and e.message == message
      expect set_workaround(ann, stall, "a={value}") fails e and e.message == message
    }

    expect ann.send(Server.quirks.list()).map(it => it.quirk.details.settings[0].value) == ["1"]
    expect ann.send(Server.history.page(:everything, "")).entries.size == 1
  })
}

test "a lookalike in quotes is downloaded as a string, without them" with test_tabs {
  play(() => {
    ann = joined("ann")
    settings = `a=false b=-0.5 c="1.10" d="true" e=1.2.3 f="" g=reload h="x","y"`
    _ = add_quirk(ann, "Stall", settings, on: [add_model(ann, "TV")])
    tab = ann.open_tab("/models/1")
    expect downloaded(tab, "settings")
      == `{"a":false,"b":-0.5,"c":"1.10","d":"true","e":"1.2.3","f":"","g":"reload","h":"\"x\",\"y\""}`
    expect tab.count(css(".alert")) == 0
  })
}

test "a number clashes with the same digits in quotes" with test_tabs {
  play(() => {
    ann = joined("ann")
    tv = add_model(ann, "TV")
    _ = add_quirk(ann, "Stall", "buffer=30", on: [tv])
    _ = add_quirk(ann, "Crash", `buffer="30"`, on: [tv])
    tab = ann.open_tab("/models/1")
    expect tab.texts(css(".sheet tbody td")) == ["buffer Clash", `30 Q-1 Stall "30" Q-2 Crash`]
    expect downloaded(tab, "settings") == `{}`
    expect downloaded(tab, "clashes")
      == `{"buffer":[{"quirk":"Q-1","title":"Stall","value":30},{"quirk":"Q-2","title":"Crash","value":"30"}]}`
  })
}
