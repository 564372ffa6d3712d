import calls { CallError }
import json
import test_tabs { BrowserTab, css, role }
import server/scenarios { kill, start, wait }
import ../share/sheet
import ../share/sheet_file
import ./helpers {
  add_described, add_model, add_quirk, joined, pick, set_workaround, settings_from,
}
import ./main { play }
import ./plain_book { fate_of, looks_typed }

with scenarios

test "a workaround needs a setting, and can't have one twice or too many" {
  play(() => {
    ann = joined("ann")
    too_many = List.filled_by(31, i => "s{i}=1").join(" ")
    expect add_quirk(ann, "Stall", each("", too_many)) fails e
      and e.message == "Give the workaround from 1 to 30 settings."
    expect add_quirk(ann, "Stall", "maxBuffer=1 max_buffer=2") fails e
      and e.message == "This workaround already has that setting."
    stall = add_quirk(ann, "Stall", "buffer=1")
    expect set_workaround(ann, stall, "") fails e and e.kind is :invalid
  })
}

test "every part of a quirk is saved, when it's added and when it's edited" {
  play(() => {
    ann = joined("ann")
    was = QuirkDetails {
      title: "Stall",
      area: :drm,
      description: "It freezes.\nThen it goes Black.",
      ticket: "PLAY-1",
      settings: settings_from("hdr=On buffer=20"),
    }

    stall = add_described(ann, QuirkDetails { ..was, title: " Stall ", ticket: " PLAY-1 " })
    expect ann.send(Server.quirks.one(stall)).details == was
    now = QuirkDetails {
      ..was,
      title: "Hang",
      area: :ads,
      description: "It hangs.",
      ticket: "PLAY-2",
    }

    expect ann.send(Server.quirks.update(stall, Edit.of(was, now))) == now
    expect ann.send(Server.quirks.one(stall)).details == now
  })
}

test "two settings can't share a row, by which two people's edits are matched up" {
  play(() => {
    settings = settings_from("hdr=on buffer=20").map(setting => Setting { ..setting, row: 7 })
    expect add_described(joined("ann"), QuirkDetails { title: "Stall", settings }) fails e
      and e.message.contains("mixed up")
  })
}

test "a setting has one spelling, which its only quirk may change" {
  play(() => {
    ann = joined("ann")
    stall = add_quirk(ann, "Stall", "maxBuffer=1")
    expect add_quirk(ann, "Crash", "max_buffer=2") fails e
      and e.message.starts_with("The book spells this maxBuffer.")
    set_workaround(ann, stall, "max_buffer=1")
    _ = add_quirk(ann, "Crash", "max_buffer=2")
    expect set_workaround(ann, stall, "maxBuffer=1") fails e and e.kind is :invalid
  })
}

test "a quirk is added once, even if it's sent again after the server is killed" {
  play(() => {
    ann = joined("ann")
    same_call = ann.with_header("idempotency-key", "k1")
    _ = add_quirk(same_call, "Stall", "buffer=1")
    kill()
    start([])
    expect add_quirk(same_call, "Stall", "buffer=1") == QuirkId(1)
    expect add_quirk(ann, "Crash", "buffer=1") == QuirkId(2)
  })
}

// ## Every short value

// Each way of putting up to four of these pieces together.
fn short_values() -> List<Text> {
  pieces: [Str] = [`"`, "0", "1", ".", "-", "+", "e", "true", "False", "9999999999999"]
  var all = List<Text>(), longest: List<Text> = [""]
  for _ in 0..4 {
    longest = longest.flat_map(start => pieces.map(piece => Text("{start}{piece}")))
    all.extend(longest)
  }

  all
}

// Saves a value as either mutation would, and returns it as it's written in the download.
fn in_download(value: Str) -> Text {
  typed = QuirkDetails { title: "Odd", settings: [Setting { row: 0, name: "a", value }] }
  saved = Quirk { id: QuirkId(1), details: accepted(State {}, QuirkId(1), typed) }
  file = json.parse(sheet_file.to_json("Acme TV", sheet.assemble([saved.workaround()])))
  file.at("settings").at("a").json().utf8_lossy()
}

test "no lookalike goes out as a string unless it was in quotes, and no two values go out alike" {
  var seen = Set<Text>()
  for value in short_values() {
    written = in_download(value) catch _ { continue }
    if written.starts_with(`"`) {
      text = json.decode<Text>(written)
      expect not looks_typed(text) or value == "\"{text}\""
    }

    expect seen.add(written)
  }
}

test "each value is refused, or downloaded, as the plain model says" {
  for value in short_values() {
    match fate_of(value) {
      :refused => expect in_download(value) fails CallError(e) and e.field == "settings[0].value"
      :bare => expect in_download(value) == value
      :string(text) => expect in_download(value) == json.quote(text)
    }
  }
}

test "whatever a refusal offers can be saved, and means what was typed" {
  for value in short_values().filter(it => looks_typed(it) and fate_of(it) is :refused) {
    expect in_download(value) fails CallError(e) and e.message.ends_with(" \"{value}\" for text.")
    expect in_download("\"{value}\"") == json.quote(value)
    (plain, _) = (advice(value).strip_prefix("Write ") else continue).cut(' ')
    expect fate_of(plain) is :bare and plain.to_float() == value.to_float()
  }
}

// ## Through the page

test "an engineer describes a quirk, and is shown their mistakes" with test_tabs {
  play(() => {
    ann = joined("ann")
    _ = add_quirk(ann, "Crash", "maxHeight=720")
    tab = ann.open_tab("/quirks")
    tab.click("New quirk")
    tab.type("Title", "Stall")
    tab.type("Setting 1", "buffer goal")
    tab.type("Value 1", " 20 ")
    tab.click("Add a setting")
    tab.type("Setting 2", "max_height")
    tab.type("Value 2", "1080")
    tab.click("Add to the book")
    expect tab.is_visible("Begin with a letter, and use up to 80 letters, digits, dots, _ or -.")
    tab.type("Setting 1", "bufferGoal")
    tab.click("Add to the book")
    expect tab.has_text(css(".setting-row .field-error"), "The book spells this maxHeight.")
    tab.type("Setting 2", "maxHeight")
    tab.set_network(each(:ok, :lost_reply(1)))
    tab.click("Add to the book")
    wait(20s)
    expect tab.address() == "/quirks/2"
    expect tab.texts(css(".workaround li")) == ["bufferGoal = 20", "maxHeight = 1080"]
    expect ann.send(Server.quirks.list()).map(it => it.quirk.details.settings[0].value)
      == ["720", "20"]
  })
}

test "either editor points out a value that has something invisible in it" with test_tabs {
  play(() => {
    ann = joined("ann")
    _ = add_quirk(ann, "Stall", "hdr=true")
    tab = ann.open_tab(each("/quirks/new", "/quirks/1/edit"))
    tab.type("Title", "Flicker")
    tab.type("Setting 1", "hdr")
    tab.type("Value 1", "false\u{200b}")
    tab.click(css("form .primary"))
    expect tab.has_text(css(".setting-row .field-error"), "a character that can't be seen")
    tab.type("Value 1", "false")
    tab.click(css("form .primary"))
    expect tab.texts(css(".workaround li")) == ["hdr = false"]
  })
}

test "a refused value is pointed out at its own row, and at no other" with test_tabs {
  set_time_limit(2m)
  play(() => {
    ann = joined("ann")
    _ = add_quirk(ann, "Stall", "a=1 b=2 c=true")
    tab = ann.open_tab(each("/quirks/new", "/quirks/1/edit"))
    tab.type("Title", "Flicker")
    (value, reason) = each(
      ("false\u{200b}", "a character that can't be seen"),
      ("False", `Write false for a Boolean, or "False" for text.`),
    )

    for i, row in [("a", "1"), ("b", "2"), ("c", value)] {
      if tab.count(css(".setting-row")) == i { tab.click("Add a setting") }
      tab.type("Setting {i + 1}", row.0)
      tab.type("Value {i + 1}", row.1)
    }

    tab.click(css("form .primary"))
    expect tab.texts(css(".setting-row")).map(row => row.contains(reason)) == [false, false, true]
    expect tab.count(css(".field-error")) == 1 and tab.count(css("[aria-invalid=true]")) == 1
    expect tab.attribute("Value 3", "aria-invalid") == "true"
  })
}

test "the book's settings are suggested, however they're typed" with test_tabs {
  play(() => {
    ann = joined("ann")
    _ = (add_quirk(ann, "Crash", "maxHeight=720 hdr=off"), add_quirk(ann, "Blur", "maxHeight=1080"))
    tab = ann.open_tab("/quirks/new")
    tab.type("Setting 1", "max_h")
    expect tab.texts(css("[role=option]")) == ["maxHeight"]
    tab.click(role(:option, "maxHeight"))
    expect tab.value("Setting 1") == "maxHeight"
  })
}

test "Cancel leaves the editor, and forgets what was typed" with test_tabs {
  play(() => {
    ann = joined("ann")
    _ = add_quirk(ann, "Stall", "buffer=20")
    tab = ann.open_tab("/quirks/1/edit")
    tab.type("Value 1", "5")
    tab.click("Cancel")
    expect tab.texts(css(".workaround li")) == ["buffer = 20"]
    tab.click("Edit")
    expect tab.value("Value 1") == "20"
  })
}

test "of two engineers who change the same value, the second is asked which to keep"
    with test_tabs {
  play(() => {
    ann = joined("ann")
    stall = add_quirk(ann, "Stall", "buffer=20")
    (anns, bos) = (ann.open_tab("/quirks/1/edit"), joined("bo").open_tab("/quirks/1/edit"))
    anns.type("Value 1", "30")
    bos.type("Value 1", "40")
    anns.click("Save")
    bos.click("Save")
    expect bos.has_text(css("form"), "This changed to “30” while you were editing")
    expect ann.send(Server.quirks.one(stall)).details.settings[0].value == "30"
  })
}

test "the table finds a quirk by its number or its setting" with test_tabs {
  play(() => {
    ann = joined("ann")
    _ = (add_quirk(ann, "Stall", "buffer=20"), add_quirk(ann, "Flicker", "hdr=off"))
    tab = ann.open_tab("/quirks")
    expect tab.texts(css("tbody a")) == ["Flicker", "Stall"]
    tab.type("Search", each("hdr", "Q-2"))
    wait(1s)
    expect tab.texts(css("tbody a")) == ["Flicker"]
    tab.click("Flicker")
    tab.back()
    expect tab.texts(css("tbody a")) == ["Flicker"]
  })
}

type Absence = reload | back | closed_tab | link_from_another_model

// This reads the whole form, so it also notices a new field that starts afresh.
test "an unsaved quirk comes back whole, wherever it was begun and however it was left"
    with test_tabs {
  set_time_limit(5m)
  play(() => {
    ann = joined("ann")
    _ = (add_model(ann, "TV"), add_model(ann, "Box"), add_model(ann, "Stick"))
    address = each("/quirks/new", "/quirks/new?model=2")
    var tab = ann.open_tab(address)
    for (field, text) in [
      ("Title", "Stall"),
      ("Area", "drm"),
      ("Ticket", "PLAY-1"),
      ("What happens", "It freezes."),
      ("Setting 1", "buffer"),
      ("Value 1", "20"),
    ] {
      tab.type(field, text)
    }

    pick(tab, "Find models", "Acme TV")
    wait(10s)
    left = form_on(tab)
    match each(Absence.all) {
      :reload => tab.reload()
      :back => {
        tab.click("Models")
        tab.back()
      }
      :closed_tab => {
        tab.close()
        tab = ann.open_tab(address)
      }
      :link_from_another_model => {
        tab.visit("/models/3")
        tab.click("Describe a new one")
      }
    }

    if tab.is_visible("Continue here") { tab.click("Continue here") }
    expect form_on(tab) == left
  })
}

// What's in each field, down to the last. The messages come after that.
fn form_on(tab: BrowserTab) -> Text {
  screen = tab.screen()
  from_title = screen.cut_text("<Title: ").1 else panic("there's no form")
  Text(from_title.cut_text("<Find models").0)
}
