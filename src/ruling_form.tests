// Scenes of a lead ruling, from a sheet and from the Clashes screen.
import test_tabs { BrowserTab, css, role }
import server/scenarios { becomes_true, wait }
import ./fixtures { box, buffers, play_on_old_book, sides, stall, stick, tv, with_open_clash }
import ./helpers {
  add_quirk, drop_now, invited, line_now, open_cards, retire_now, rule_now, ruled_cards,
  ruling_history, set_workaround, signed_in,
}
import ./main { play }

with scenarios

fn fill_in(tab: BrowserTab, value: Str, reason: Str) {
  tab.type("Value", value)
  tab.type("Reason", reason)
}

fn tick(tab: BrowserTab, name: Str) { tab.click(role(:checkbox, name: name)) }

test "a lead rules from a sheet, replaces the ruling, and withdraws it" with test_tabs {
  play(() => {
    (ann, lee) = with_open_clash()
    tab = lee.open_tab("/models/1")
    expect tab.texts(css(".ruling-buttons button")) == ["Rule…"]
    tab.click("Rule on buffer")
    fill_in(tab, "20", "Soak test passed")
    tab.set_network(each(:ok, :lost_reply(1)))
    tab.click("Save the ruling")
    wait(20s)
    expect buffers(ann) == "20 ? 45" and tab.count(css("dialog")) == 0
    expect tab.texts(css(".ruling p")) == ["20 Ruled", "Soak test passed"]
    for path in ["/models/1", "/clashes"] {
      expect ann.open_tab(path).count(css(".ruling-buttons")) == 0
    }

    tab.click("Replace the ruling on buffer")
    expect tab.value("Value") == "20"
    tab.type("Value", "25")
    tab.click("Save the ruling")
    tab.click("Withdraw the ruling on buffer")
    tab.click("Cancel")
    expect buffers(ann) == "25 ? 45"
    tab.click("Withdraw the ruling on buffer")
    tab.click("Withdraw")
    expect buffers(ann) == "? ? 45" and tab.count(css(".ruling")) == 0
    expect ruling_history(ann, tv).size == 3
  })
}

test "a misleading value, and a blank or long reason, are refused at their fields" with test_tabs {
  play(() => {
    (ann, lee) = with_open_clash()
    tab = lee.open_tab("/models/1")
    tab.click("Rule on buffer")
    fill_in(tab, "20.0", "Soak test passed")
    tab.click("Save the ruling")
    expect tab.texts(css(".field-error")) == [`Write 20 for a number, or "20.0" for text.`]
    expect tab.attribute("Value", "aria-invalid") == "true"
    for reason in ["   ", "é".repeat(501)] {
      fill_in(tab, "20", reason)
      tab.click("Save the ruling")
      expect tab.texts(css(".field-error")) == ["Give a reason of up to 500 characters."]
    }

    expect ruling_history(ann, tv) == []
    fill_in(tab, "20", "é".repeat(500))
    tab.click("Save the ruling")
    expect line_now(ann, tv).ruling?.reason == "é".repeat(500)
  })
}

test "on the Clashes screen, a lead decides for just the ticked models, even a dropped one"
    with test_tabs {
  play(() => {
    (ann, lee) = with_open_clash()
    drop_now(lee, box)
    tab = lee.open_tab("/clashes")
    tab.click("Rule on buffer")
    fill_in(tab, "20", "Fine")
    tab.click("Save the ruling")
    expect tab.is_visible("Tick at least one model.")
    for name in ["Acme TV", "Acme Box (dropped)"] { tick(tab, name) }
    tab.click("Save the ruling")
    expect open_cards(tab) == []
    expect ruled_cards(tab)
      == ["{sides} 20 Ruled Fine By lee On Acme Box (dropped), Acme TV Replace… Withdraw…"]

    tab.click("Replace the ruling on buffer")
    fill_in(tab, "25", "Finer")
    tick(tab, "Acme TV")
    tab.click("Save the ruling")
    expect buffers(ann) == "25 20 45"
    tab.click("Withdraw the ruling on buffer")
    tick(tab, "Acme TV")
    tab.click("Withdraw")
    expect buffers(ann) == "? 20 45"
  })
}

test "a ruling is refused if a ticked model changes, even once the page has heard of it"
    with test_tabs {
  play(() => {
    (ann, lee) = with_open_clash()
    tab = lee.open_tab("/clashes")
    tab.click("Rule on buffer")
    fill_in(tab, "20", "Soak test passed")
    for name in ["Acme TV", "Acme Box"] { tick(tab, name) }
    _ = add_quirk(ann, "Stutter", "buffer=45", on: [box])
    if each(false, true) { expect becomes_true(15s, () => tab.is_visible("Look again")) }
    for _ in 0..2 {
      tab.click("Save the ruling")
      expect tab.has_text(css("dialog .form-error"), "have changed on Acme Box since you saw them")
      expect buffers(ann) == "? ? 45"
    }

    tab.click("Look again")
    expect tab.texts(css("dialog .demands li")) == ["10 Q-1 Crash", "45 Q-2 Stall Q-3 Stutter"]
    expect tab.texts(css(".ticks label")) == ["Acme Box"]
    tab.click("Save the ruling")
    expect buffers(ann) == "? 20 45"
  })
}

test "of two leads who see an open clash, the second is refused" with test_tabs {
  play(() => {
    ((ann, lee), (max, _)) = (with_open_clash(), invited("max", :lead))
    tab = max.open_tab("/models/1")
    tab.click("Rule on buffer")
    fill_in(tab, "30", "Mine")
    rule_now(lee, [tv], "20")
    wait(15s)
    tab.click("Save the ruling")
    expect tab.has_text(css("dialog"), "have changed on Acme TV") and buffers(ann) == "20 ? 45"
  })
}

test "a lead starts from a lapsed ruling" with test_tabs {
  play(() => {
    (ann, lee) = with_open_clash()
    rule_now(lee, [tv], "20")
    set_workaround(ann, stall, "buffer=40")
    tab = lee.open_tab("/models/1")
    tab.click("Rule on buffer")
    expect tab.value("Value") == "20" and tab.value("Reason") == "Soak test passed"
    tab.click("Save the ruling")
    expect buffers(ann) == "20 ? 40" and not tab.is_visible("Lapsed")
  })
}

test "an old book has no rulings, and a clash with an old lookalike can be ruled on"
    with test_tabs {
  play_on_old_book(() => {
    admin = signed_in("admin")
    _ = add_quirk(admin, "Drift", "rate=1", on: [box])
    tab = admin.open_tab("/models/2")
    expect tab.count(css(".ruling")) == 0
    tab.click("Rule on rate")
    fill_in(tab, "1.0", "The old one")
    tab.click("Save the ruling")
    expect tab.has_text(css(".field-error"), "Write 1 for a number")
    tab.type("Value", `"1.0"`)
    tab.click("Save the ruling")
    expect line_now(admin, box, setting: "rate").value == `"1.0"`
  })
}

test "rulings outlast dropping their models, until one is deleted or a quirk is retired"
    with test_tabs {
  play(() => {
    (_, lee) = with_open_clash()
    rule_now(lee, [tv, box], "10")
    drop_now(lee, stick)
    tab = lee.open_tab("/quirks/2")
    expect tab.is_visible("Needed") and not tab.is_visible("Retire this workaround")
    for id in [tv, box] { drop_now(lee, id) }
    tab.visit("/clashes")
    expect tab.texts(css(".ruled footer a")) == ["Acme Box (dropped)", "Acme TV (dropped)"]
    tab.visit("/models/2")
    tab.click("Delete…")
    tab.click("Delete for good")
    tab.visit("/clashes")
    expect tab.texts(css(".ruled footer a")) == ["Acme TV (dropped)"]

    retire_now(lee, stall)
    tab.visit("/models/1")
    expect tab.count(css(".ruling")) == 0
    tab.click("Support again")
    tab.click("Support it")
    expect tab.texts(css(".ruling p")) == ["10 Lapsed", "Soak test passed"]
    expect line_now(lee, tv).is_open()
  })
}
