// Scenes of a lead renaming a setting, from a quirk's screen.
import test_tabs { BrowserTab, css }
import server/scenarios { wait }
import ./attachments
import ./fixtures { box, crash, dropout, stick, tv, with_ruled_maxbuffer }
import ./helpers {
  add_quirk, downloaded, drop_now, line_now, rename_now, rule_now, signed_in, workarounds,
}
import ./history
import ./main { play }

with scenarios

const with_maxbuffer: List<Text> = ["Q-1 Crash", "Q-2 Stall", "Q-3 Hiss (retired)"]

fn rename_to(tab: BrowserTab, name: Str) {
  tab.type("New name", name)
  tab.click("Rename")
}

test "a lead sees a setting's quirks and renames it once, even from a retired one" with test_tabs {
  play(() => {
    (ann, lee) = with_ruled_maxbuffer()
    tab = lee.open_tab(each("/quirks/1", "/quirks/3"))
    tab.click("Rename maxbuffer")
    expect tab.texts(css("dialog li")) == with_maxbuffer and tab.is_focused("New name")
    tab.set_network(each(:ok, :lost_reply(1)))
    rename_to(tab, "buffer.goal")
    wait(20s)
    expect tab.count(css("dialog")) == 0 and tab.texts(css(".workaround code"))[0] == "buffer.goal"
    expect workarounds(ann)[..3] == ["buffer.goal=10 retry=3", "buffer.goal=45", "buffer.goal=5"]

    for (path, subject) in [("/quirks/2", "Q-2 Stall"), ("/models/1", "Acme TV")] {
      tab.visit(path)
      expect tab.texts(css(".history p"))[0] == "lee renamed a setting of {subject}"
      expect tab.texts(css(".history small")).count(it => it == "maxbuffer → buffer.goal") == 1
    }

    expect tab.texts(css(".ruling p")) == ["20 Ruled", "Soak test passed"]
  })
}

test "only a lead or an admin is offered renaming" with test_tabs {
  play(() => {
    (ann, _) = with_ruled_maxbuffer()
    expect not ann.open_tab("/quirks/1").screen().contains("Rename")
    expect signed_in("admin").open_tab("/quirks/1").count(css(".workaround button")) == 2
  })
}

test "a bad name is refused at its field, and the lead is told of a name that's in use"
    with test_tabs {
  play(() => {
    (ann, lee) = with_ruled_maxbuffer()
    before = ann.send(Server.history.page(:everything, ""))
    tab = lee.open_tab("/quirks/4")
    tab.click("Rename retyr")
    expect tab.texts(css("dialog li")) == ["Q-4 Dropout"]
    for (name, message) in [
      ("retyr", "That's its name already."),
      ("2x", "Begin with a letter"),
      ("x".repeat(81)[..], "use up to 80 letters"),
      ("Retry", "The book spells this retry."),
    ] {
      rename_to(tab, name)
      expect tab.has_text(css(".field-error"), message) and tab.count(css("dialog .alert")) == 0
      expect tab.attribute("New name", "aria-invalid") == "true"
    }

    expect ann.send(Server.history.page(:everything, "")) == before
    tab.type("New name", "retry")
    expect tab.has_text(css("dialog .alert"), "the two will be one setting")
    tab.click("Rename")
    tab.visit("/models/3")
    expect downloaded(tab, "settings") == `{"retry":5}`
  })
}

test "a rename is refused over a colleague's new quirk, until the lead looks again" with test_tabs {
  play(() => {
    (ann, lee) = with_ruled_maxbuffer()
    tab = lee.open_tab("/quirks/1")
    tab.click("Rename maxbuffer")
    tab.type("New name", "buffer.goal")
    _ = add_quirk(ann, "Late", "maxbuffer=30", on: [stick])
    wait(each(0s, 10s))
    expect tab.texts(css("dialog li")) == with_maxbuffer
    tab.click("Rename")
    expect tab.has_text(css("dialog"), "so nothing was renamed. Look again.")
    expect workarounds(ann).count(it => it.starts_with("maxbuffer=")) == 4

    tab.click("Look again")
    expect tab.texts(css("dialog li")) == with_maxbuffer + ["Q-5 Late"]
    tab.click("Rename")
    tab.visit("/models/3")
    expect downloaded(tab, "settings") == `{"buffer.goal":30,"retyr":5}`
  })
}

test "looking again closes the dialog if someone else has renamed the setting" with test_tabs {
  play(() => {
    (ann, lee) = with_ruled_maxbuffer()
    tab = lee.open_tab("/quirks/1")
    tab.click("Rename maxbuffer")
    rename_now(signed_in("admin"), "maxbuffer", "maxBuffer")
    rename_to(tab, "buffer.goal")
    tab.click("Look again")
    expect tab.count(css("dialog")) == 0 and workarounds(ann)[1] == "maxBuffer=45"
  })
}

test "a name that was typed for one setting isn't offered for another" with test_tabs {
  play(() => {
    (_, lee) = with_ruled_maxbuffer()
    tab = lee.open_tab("/quirks/1")
    tab.click("Rename maxbuffer")
    tab.type("New name", "buffer.goal")
    tab.click("Cancel")
    tab.click("Rename retry")
    expect tab.value("New name") == "" and tab.texts(css("dialog li")) == ["Q-1 Crash"]
  })
}

test "an edit that's open during a rename is saved with the new name" with test_tabs {
  play(() => {
    (ann, lee) = with_ruled_maxbuffer()
    tab = ann.open_tab("/quirks/2/edit")
    tab.type("Title", "Hang")
    rename_now(lee, "maxbuffer", "buffer.goal")
    wait(10s)
    for _ in 0..2 { tab.click("Save") }
    expect tab.texts(css("h1")) == ["Hang"] and workarounds(ann)[1] == "buffer.goal=45"
  })
}

// ## Joining two settings

// The rulings that the dialog says would lapse, and the models that it says would disagree.
fn at_stake(tab: BrowserTab) -> (List<Text>, List<Text>) {
  (tab.texts(css(".join .lapsing li")), tab.texts(css(".join .disagreeing li")))
}

const on_the_tv: (List<Text>, List<Text>) = (["maxbuffer on Acme TV, ruled 20"], ["Acme TV"])

test "a join that the lead wasn't shown is refused, until they look again" with test_tabs {
  play(() => {
    (ann, lee) = with_ruled_maxbuffer()
    tab = lee.open_tab("/quirks/1")
    tab.click("Rename maxbuffer")
    tab.type("New name", "goal")
    expect tab.count(css("dialog .alert")) == 0
    _ = add_quirk(ann, "Late", "goal=1", on: [tv])
    before = ann.send(Server.history.page(:everything, ""))
    wait(each(0s, 10s))
    tab.click("Rename")
    expect ann.send(Server.history.page(:everything, "")) == before
    expect tab.has_text(css("dialog"), "so nothing was renamed. Look again.")
    expect downloaded(ann.open_tab("/models/1"), "settings")
      == `{"goal":1,"maxbuffer":20,"retry":3}`

    tab.click("Look again")
    expect at_stake(tab) == on_the_tv
    tab.click("Rename")
    expect tab.count(css("dialog")) == 0 and workarounds(ann)[1] == "goal=45"
  })
}

test "before a join, a lead is shown what would lapse and what would disagree" with test_tabs {
  play(() => {
    (ann, lee) = with_ruled_maxbuffer()
    _ = add_quirk(ann, "Late", "goal=1", on: [tv, stick])
    tab = lee.open_tab("/quirks/1")
    tab.click("Rename maxbuffer")
    tab.type("New name", "goal")
    expect at_stake(tab) == on_the_tv
    expect not ["Acme Box", "Acme Stick"].any(name => tab.has_text(css("dialog"), name))
    tab.click("Rename")
    line = line_now(ann, tv, setting: "goal")
    expect line.is_open() and line.demands.map(it => it.value) == ["10", "45", "1"]
    expect line.ruling?.value == "20" and line.ruling?.stands() == false
  })
}

test "a join's warning marks a dropped model, whose ruling lapses too" with test_tabs {
  play(() => {
    (ann, lee) = with_ruled_maxbuffer()
    _ = add_quirk(ann, "Late", "goal=1", on: [tv, box])
    rule_now(lee, [box], "30", setting: "maxbuffer")
    drop_now(lee, box)
    tab = lee.open_tab("/quirks/1")
    tab.click("Rename maxbuffer")
    tab.type("New name", "goal")
    expect at_stake(tab)
      == (
        ["maxbuffer on Acme Box (dropped), ruled 30", "maxbuffer on Acme TV, ruled 20"],
        ["Acme Box (dropped)", "Acme TV"],
      )

    tab.click("Rename")
    for id in [tv, box] { expect line_now(ann, id, setting: "goal").value is none }
  })
}

test "a join that was shown is accepted, though one more model would now disagree" with test_tabs {
  play(() => {
    (ann, lee) = with_ruled_maxbuffer()
    _ = add_quirk(ann, "Late", "retry=3", on: [stick])
    tab = lee.open_tab("/quirks/4")
    tab.click("Rename retyr")
    tab.type("New name", "retry")
    expect at_stake(tab) == ([], ["Acme Stick"])
    ann.send(Server.attachments.add([dropout], [box]))
    wait(10s)
    expect tab.has_text(css("dialog"), "What this rename would do has changed.")
    tab.click("Rename")
    line = line_now(ann, box, setting: "retry")
    expect tab.count(css("dialog")) == 0 and line.is_open()
    expect line.demands.map(it => (it.quirk.id, it.value)) == [(crash, "3"), (dropout, "5")]
  })
}

test "a join names only models that would disagree, and other rulings don't stop it"
    with test_tabs {
  play(() => {
    (ann, lee) = with_ruled_maxbuffer()
    value = each("3", "5")
    _ = add_quirk(ann, "Late", "retry={value}", on: [stick])
    tab = lee.open_tab("/quirks/4")
    tab.click("Rename retyr")
    tab.type("New name", "retry")
    disagreeing: List<Text> = if value == "3" { ["Acme Stick"] } else { [] }
    expect at_stake(tab) == ([], disagreeing)
    rule_now(signed_in("admin"), [box], "20", setting: "maxbuffer")
    tab.click("Rename")
    expect workarounds(ann)[3] == "retry=5"
  })
}

test "a ruling that's made after a join was shown stops it, until the lead looks again"
    with test_tabs {
  play(() => {
    (ann, lee) = with_ruled_maxbuffer()
    _ = add_quirk(ann, "Late", "goal=1", on: [tv, box])
    tab = lee.open_tab("/quirks/1")
    tab.click("Rename maxbuffer")
    tab.type("New name", "goal")
    rule_now(signed_in("admin"), [box], "30", setting: "maxbuffer")
    wait(10s)
    tab.click("Rename")
    expect tab.has_text(css("dialog"), "This would lapse a ruling, which you weren't shown")
    tab.click("Look again")
    expect at_stake(tab).0 == ["maxbuffer on Acme Box, ruled 30", "maxbuffer on Acme TV, ruled 20"]
    tab.click("Rename")
    expect workarounds(ann)[1] == "goal=45"
  })
}

test "a join that overtakes its warning is refused, and then shown" with test_tabs {
  play(() => {
    (ann, lee) = with_ruled_maxbuffer()
    _ = add_quirk(ann, "Late", "goal=1", on: [tv])
    tab = lee.open_tab("/quirks/1")
    tab.click("Rename maxbuffer")
    tab.set_network(:late_reply(3s), only: `"goal"`)
    rename_to(tab, "goal")
    wait(10s)
    expect workarounds(ann)[1] == "maxbuffer=45" and at_stake(tab) == on_the_tv
    tab.click("Rename")
    expect workarounds(ann)[1] == "goal=45"
  })
}
