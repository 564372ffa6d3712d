import calls { Edit, Seen }
import tasks
import test_tabs { BrowserTab, css }
import server/scenarios { TestClient, kill, start, wait }
import ../share/model { ModelDetails }
import ../share/quirk { QuirkDetails }
import ./attachments
import ./fixtures { box, buffers, crash, stall, stick, tv, with_open_clash }
import ./helpers {
  add_quirk, clash_now, comeback_now, drop_now, line_now, link_between, pick, quirk_now, retire_now,
  rule_now, ruling_history, set_workaround, withdraw_now,
}
import ./main { play }
import ./models
import ./quirks
import ./retiring
import ./rulings
import ./support

with scenarios

fn lapsed_value(member: TestClient, id: ModelId, setting: Str = "buffer") -> Text? {
  ruling = try line_now(member, id, setting: setting).ruling
  if ruling.stands() { none } else { ruling.value }
}

fn take_off(member: TestClient, quirk_id: QuirkId, model_id: ModelId) {
  member.send(Server.attachments.remove(Seen.of(link_between(member, quirk_id, model_id))))
}

test "an edited value lapses a ruling once, in the editor's name, and undoing it doesn't help" {
  play(() => {
    (ann, lee) = with_open_clash()
    rule_now(lee, [tv, box], "20")
    for workaround in ["buffer=40", "buffer=45"] {
      set_workaround(ann, stall, workaround)
      for id in [tv, box] {
        expect line_now(ann, id).is_open() and lapsed_value(ann, id) == "20"
        expect ruling_history(ann, id)[1..] == ["ann lapsed buffer = 20, Reason: Soak test passed"]
      }
    }

    expect withdraw_now(lee, [tv]) fails e and e.message == "Acme TV has no ruling to withdraw."
    set_workaround(ann, stall, "buffer=10")
    expect buffers(ann) == "10 10 10" and [tv, box].all(id => line_now(ann, id).ruling is none)
    set_workaround(ann, stall, "buffer=50")
    expect lapsed_value(ann, tv) == "20"

    rule_now(lee, [tv], "30")
    expect ruling_history(ann, tv).last() == "lee ruled buffer = 30, Reason: Soak test passed"
    withdraw_now(lee, [tv])
    expect line_now(ann, tv).ruling is none
  })
}

test "a ruling stands through every other change, until a quirk joins, even one that agrees" {
  play(() => {
    (ann, lee) = with_open_clash()
    rule_now(lee, [tv, box], "20")
    quirk = ann.send(Server.quirks.one(crash)).details
    _ = ann.send(Server.quirks.update(crash, Edit.of(quirk, QuirkDetails {
      ..quirk,
      title: "Dies",
    })))

    set_workaround(ann, crash, "retry=4 buffer=10")
    model = ann.send(Server.models.one(tv)).details
    _ = ann.send(Server.models.update(tv, Edit.of(model, ModelDetails { ..model, name: "Telly" })))
    drop_now(lee, tv)
    lee.send(Server.support.restore(comeback_now(lee, tv)))
    _ = add_quirk(ann, "Flicker", "hdr=false", on: [tv])
    kill()
    start([])
    expect buffers(ann) == "20 20 45"

    stutter = add_quirk(ann, "Stutter", "buffer=20")
    ann.send(Server.attachments.add([stutter], [tv]))
    expect buffers(ann) == "? 20 45" and line_now(ann, tv).demands.size == 3
    take_off(ann, stutter, tv)
    kill()
    start([])
    expect buffers(ann) == "? 20 45"
  })
}

test "a quirk that's taken off and attached again leaves the clash open" {
  play(() => {
    (ann, lee) = with_open_clash()
    rule_now(lee, [tv, box], "20")
    withdrawing = Server.rulings.withdraw(clash_now(lee, [tv]))
    take_off(ann, stall, tv)
    expect buffers(ann) == "10 20 45"
    ann.send(Server.attachments.add([stall], [tv, box]))
    expect buffers(ann) == "? 20 45"
    expect lee.send(withdrawing) fails e and e.code == "changed_elsewhere"
  })
}

test "an overruled quirk is still needed, and retiring it or bringing it back lapses a ruling" {
  play(() => {
    (ann, lee) = with_open_clash()
    _ = add_quirk(ann, "Stutter", "buffer=5", on: [box])
    for id in [tv, box] { rule_now(lee, [id], "10") }
    drop_now(lee, stick)
    expect retire_now(lee, stall) fails e and e.message.contains("still supported")
    for id in [tv, box] { drop_now(lee, id) }
    expect buffers(ann) == "10 10 45"
    retire_now(lee, stall)
    expect lapsed_value(ann, box) == "10"
    rule_now(lee, [box], "7")
    ann.send(Server.retiring.bring_back(Seen.of(quirk_now(ann, stall))))
    expect buffers(ann) == "? ? 45"
    expect ruling_history(ann, box).last() == "ann lapsed buffer = 7, Reason: Soak test passed"
  })
}

test "a lapsed ruling is still shown once its setting is spelled another way" {
  play(() => {
    (ann, lee) = with_open_clash()
    rule_now(lee, [tv], "20")
    set_workaround(ann, stall, "other=45")
    set_workaround(ann, crash, "Buffer=10")
    set_workaround(ann, stall, "Buffer=45")
    expect lapsed_value(ann, tv, setting: "Buffer") == "20"
  })
}

test "if a ruling races with an edit, it's refused or it lapses" {
  play(() => {
    (ann, lee) = with_open_clash()
    ruling = Server.rulings.rule(clash_now(lee, [tv]), "20", "Mine")
    attaching = Server.attachments.add([add_quirk(ann, "Stutter", "buffer=20")], [tv])
    simulate(only: [], () => {
      replies = tasks.map_index(2, i => if i == 0 {
        lee.post_call(ruling)
      } else {
        ann.post_call(attaching)
      })

      expect replies[1].status() == 200 and line_now(ann, tv).is_open()
      expect (lapsed_value(ann, tv) == "20") == (replies[0].status() == 200)
    })
  })
}

// ## Warnings

const both_lapse = "2 rulings would lapse: buffer on Acme Box; buffer on Acme TV."
const tv_lapses = "1 ruling would lapse: buffer on Acme TV."

fn retype(tab: BrowserTab, field: Str, text: Str) {
  tab.type(field, text)
  wait(1s)
}

test "the editor warns of just the edits that lapse a ruling, and they can be saved"
    with test_tabs {
  play(() => {
    (ann, lee) = with_open_clash()
    rule_now(lee, [tv, box], "20")
    tab = ann.open_tab("/quirks/1/edit")
    for (field, text) in [
      ("Title", "Dies"), ("Value 2", "4"), ("Value 1", "10.0"), ("Value 1", ""), ("Value 1", "10 "),
    ] {
      retype(tab, field, text)
      expect tab.count(css(".alert, .clash")) == 0
    }

    tab.click("Save")
    expect tab.address() == "/quirks/1" and buffers(ann) == "20 20 45"
    tab.click("Edit")
    tab.click("Remove setting 1")
    wait(1s)
    expect tab.has_text(css(".lapses"), both_lapse)
    tab.click("Cancel")

    tab.visit("/quirks/2/edit")
    retype(tab, "Value 1", "10")
    expect tab.has_text(css(".lapses"), both_lapse) and tab.count(css(".clash")) == 0
    retype(tab, "Value 1", "40")
    expect tab.has_text(css(".lapses"), both_lapse) and tab.count(css(".clash")) == 1
    tab.click("Save")
    expect tab.has_text(css("dialog"), both_lapse)
    tab.click("Save anyway")
    expect buffers(ann) == "? ? 40"
  })
}

test "the editor warns of a clash only on the models where it would be open" with test_tabs {
  play(() => {
    (ann, lee) = with_open_clash()
    rule_now(lee, [tv], "20")
    expect ann.open_tab("/quirks/2/edit").texts(css(".clash footer")) == ["On Acme Box"]
  })
}

test "a save that overtakes the editor's warning asks first" with test_tabs {
  play(() => {
    (ann, lee) = with_open_clash()
    rule_now(lee, [tv], "20")
    tab = ann.open_tab("/quirks/2/edit")
    tab.set_network(:offline)
    tab.type("Value 1", "40")
    expect tab.count(css(".lapses")) == 0
    tab.click("Save")
    tab.set_network(:ok)
    wait(10s)
    expect tab.has_text(css("dialog"), tv_lapses) and buffers(ann) == "20 ? 45"
    (answer, expected) = each(("Cancel", "20 ? 45"), ("Save anyway", "? ? 40"))
    tab.click(css("dialog button", text: answer))
    expect buffers(ann) == expected
  })
}

test "a new quirk is warned of the rulings that it would lapse" with test_tabs {
  play(() => {
    (ann, lee) = with_open_clash()
    rule_now(lee, [tv, box], "20")
    tab = ann.open_tab("/quirks/new?model=1")
    for (field, text) in [("Title", "Stutter"), ("Setting 1", "buffer"), ("Value 1", "20")] {
      retype(tab, field, text)
    }

    expect tab.has_text(css(".lapses"), tv_lapses)
    tab.click("Add to the book")
    expect tab.has_text(css("dialog"), tv_lapses)
    tab.click("Save anyway")
    expect buffers(ann) == "? 20 45"
  })
}

test "attaching a quirk from either end asks first, but only if a ruling would lapse"
    with test_tabs {
  set_time_limit(2m)
  play(() => {
    (ann, lee) = with_open_clash()
    rule_now(lee, [tv, box], "20")
    _ = (add_quirk(ann, "Flicker", "hdr=false"), add_quirk(ann, "Stutter", "buffer=20"))
    tab = ann.open_tab("/models/1")
    pick(tab, "Find quirks", "Q-3 Flicker")
    tab.click("Attach")
    expect tab.count(css("dialog")) == 0 and tab.count(css(".attached a")) == 3
    pick(tab, "Find quirks", "Q-4 Stutter")
    tab.click("Attach")
    expect tab.has_text(css("dialog"), tv_lapses)
    tab.click("Cancel")
    expect buffers(ann) == "20 20 45"

    tab.visit("/quirks/4")
    pick(tab, "Find models", "Acme TV")
    tab.click("Attach")
    expect tab.has_text(css("dialog"), tv_lapses)
    tab.click("Attach anyway")
    expect buffers(ann) == "? 20 45"
  })
}

test "taking a quirk off names each standing ruling that it's in, on that model alone"
    with test_tabs {
  play(() => {
    (ann, lee) = with_open_clash()
    _ = add_quirk(ann, "Stutter", "retry=5", on: [tv])
    rule_now(lee, [tv, box], "20")
    rule_now(lee, [tv], "4", setting: "retry")
    tab = ann.open_tab("/models/1")
    tab.click("Take Q-2 off Acme TV")
    expect tab.has_text(css("dialog"), tv_lapses)
    tab.click("Cancel")
    tab.click("Take Q-1 off Acme TV")
    expect tab.has_text(css("dialog"), "2 rulings would lapse: buffer, retry on Acme TV.")
    tab.click("Take it off")
    expect buffers(ann) == "45 20 45"
    tab.click("Take Q-2 off Acme TV")
    expect not tab.has_text(css("dialog"), "lapse")
  })
}
