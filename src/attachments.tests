import test_tabs { css }
import server/scenarios { becomes_true, wait }
import ./helpers { add_model, add_quirk, joined, link_between, pick }
import ./main { play }

with scenarios

test "attaching twice keeps the first, and a model that isn't there attaches nothing" {
  play(() => {
    (ann, bo) = (joined("ann"), joined("bo"))
    (tv, box) = (add_model(ann, "TV"), add_model(ann, "Box"))
    stall = add_quirk(ann, "Stall", "buffer=20", on: [tv])
    bo.send(Server.attachments.add([stall, stall], [tv]))
    expect bo.send(Server.attachments.add([stall], [box, ModelId(9)])) fails e
      and e.kind is :not_found
    expect bo.send(Server.attachments.add([QuirkId(9)], [box])) fails e and e.kind is :not_found
    expect bo.send(Server.attachments.of_quirk(stall)).map(it => it.attached_by) == ["ann"]
  })
}

test "a late request doesn't take off a quirk that has been attached again" {
  play(() => {
    (ann, bo) = (joined("ann"), joined("bo"))
    tv = add_model(ann, "TV")
    stall = add_quirk(ann, "Stall", "buffer=20", on: [tv])
    taking_off = Server.attachments.remove(Seen.of(link_between(ann, stall, tv)))
    bo.send(taking_off)
    bo.send(taking_off)
    wait(1m)
    bo.send(Server.attachments.add([stall], [tv]))
    expect ann.send(taking_off) fails e and e.message.contains("attached that again")
    expect ann.send(Server.attachments.of_model(tv)).size == 1
  })
}

test "an engineer attaches a quirk from either end, and a colleague sees it" with test_tabs {
  play(() => {
    ann = joined("ann")
    _ = (add_model(ann, "TV"), add_model(ann, "Box"), add_model(ann, "Stick"))
    _ = (add_quirk(ann, "Flicker", "hdr=off"), add_quirk(ann, "Stall", "buffer=20"))
    (tab, colleague) = (ann.open_tab("/quirks/2"), joined("bo").open_tab("/models/1"))
    pick(tab, "Find models", "Acme TV")
    pick(tab, "Find models", "Acme Stick")
    tab.click("Attach")
    expect tab.texts(css(".attached a")) == ["Acme Stick", "Acme TV"]
    expect becomes_true(15s, () => colleague.texts(css(".attached a")) == ["Q-2 Stall"])

    pick(colleague, "Find quirks", "Q-1 Flicker")
    colleague.click("Attach")
    colleague.click("Take Q-2 off Acme TV")
    colleague.click("Take it off")
    expect colleague.texts(css(".attached a")) == ["Q-1 Flicker"]
    expect colleague.has_text(css(".attached"), "Attached by bo")
  })
}

test "a quirk that's described from a model's screen starts out attached to it" with test_tabs {
  play(() => {
    ann = joined("ann")
    _ = (add_model(ann, "TV"), add_model(ann, "Box"))
    tab = ann.open_tab("/models/2")
    tab.click("Describe a new one")
    tab.type("Title", "Stall")
    tab.type("Setting 1", "buffer")
    tab.type("Value 1", "20")
    tab.click("Add to the book")
    expect tab.texts(css(".attached a")) == ["Acme Box"]
  })
}

test "a new quirk that comes back after a reload still has its models" with test_tabs {
  play(() => {
    ann = joined("ann")
    _ = add_model(ann, "TV")
    tab = ann.open_tab("/quirks/new")
    tab.type("Title", "Stall")
    tab.type("Setting 1", "buffer")
    tab.type("Value 1", "20")
    pick(tab, "Find models", "Acme TV")
    wait(2s)
    tab.reload()
    tab.click("Add to the book")
    expect tab.texts(css(".attached a")) == ["Acme TV"] and tab.is_visible("Needed")
  })
}
