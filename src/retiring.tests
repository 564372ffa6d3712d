import tasks
import test_tabs { css }
import server/scenarios { becomes_true, kill, start, wait }
import ./helpers {
  add_model, add_quirk, comeback_now, drop_now, invited, is_retired, joined, model_now, quirk_now,
  retire_now, set_workaround,
}
import ./main { play }
import ./quirks
import ./support
import ./attachments

with scenarios

test "only a lead retires a workaround, and only once its last model is dropped" {
  play(() => {
    (ann, (lee, _)) = (joined("ann"), invited("lee", :lead))
    (tv, box) = (add_model(ann, "TV"), add_model(ann, "Box"))
    stall = add_quirk(ann, "Stall", "buffer=20", on: [tv, box])
    drop_now(lee, tv)
    expect retire_now(lee, stall) fails e and e.message.contains("Acme Box")
    drop_now(lee, box)
    expect retire_now(ann, stall) fails e and e.message == "Only a lead can retire a workaround."
    retire_now(lee, stall)
    kill()
    start([])
    expect is_retired(ann, stall)
  })
}

test "a model that was attached after the lead looked stops the whole retirement" {
  play(() => {
    (ann, (lee, _)) = (joined("ann"), invited("lee", :lead))
    (stall, crash) = (add_quirk(ann, "Stall", "buffer=20"), add_quirk(ann, "Crash", "hdr=off"))
    retiring = Server.retiring.retire(Seen.of([quirk_now(lee, stall), quirk_now(lee, crash)]))
    ann.send(Server.attachments.add([crash], [add_model(ann, "TV")]))
    expect lee.send(retiring) fails e
      and e.message == "Q-2 can't be retired: ann attached it to Acme TV, which is still supported."
    expect not is_retired(lee, stall) and not is_retired(lee, crash)
  })
}

test "a workaround that was edited after the lead looked isn't retired" {
  play(() => {
    (lee, _) = invited("lee", :lead)
    stall = add_quirk(lee, "Stall", "buffer=20")
    retiring = Server.retiring.retire(Seen.of([quirk_now(lee, stall)]))
    set_workaround(lee, stall, "buffer=30")
    expect lee.send(retiring) fails e and e.message.contains("nothing was retired")
  })
}

test "a retired workaround can't be attached or edited until someone brings it back" {
  play(() => {
    (ann, (lee, _)) = (joined("ann"), invited("lee", :lead))
    (tv, stall) = (add_model(ann, "TV"), add_quirk(ann, "Stall", "buffer=20"))
    retire_now(lee, stall)
    refusal = "Q-1 has been retired. If it's still needed, bring it back first."
    expect ann.send(Server.attachments.add([stall], [tv])) fails e and e.message == refusal
    expect set_workaround(ann, stall, "buffer=30") fails e and e.message == refusal
    expect ann.send(Server.quirks.choices()).is_empty()
    ann.send(Server.retiring.bring_back(Seen.of(quirk_now(ann, stall))))
    ann.send(Server.attachments.add([stall], [tv]))
  })
}

test "a late request to bring a workaround back doesn't undo a newer retirement" {
  play(() => {
    (lee, _) = invited("lee", :lead)
    stall = add_quirk(lee, "Stall", "buffer=20")
    retire_now(lee, stall)
    bringing_back = Server.retiring.bring_back(Seen.of(quirk_now(lee, stall)))
    lee.send(bringing_back)
    retire_now(lee, stall)
    expect lee.send(bringing_back) fails e and e.code == "changed_elsewhere"
  })
}

test "of a retirement and an attachment that race, exactly one is saved" {
  play(() => {
    (ann, (lee, _)) = (joined("ann"), invited("lee", :lead))
    (tv, stall) = (add_model(ann, "TV"), add_quirk(ann, "Stall", "buffer=20"))
    retiring = Server.retiring.retire(Seen.of([quirk_now(lee, stall)]))
    attaching = Server.attachments.add([stall], [tv])
    simulate(only: [], () => {
      replies = tasks.map_index(2, i => if i == 0 {
        lee.post_call(retiring)
      } else {
        ann.post_call(attaching)
      })

      expect is_retired(ann, stall) == (replies[0].status() == 200)
      expect is_retired(ann, stall) != (replies[1].status() == 200)
      expect is_retired(ann, stall) == ann.send(Server.attachments.of_model(tv)).is_empty()
    })
  })
}

test "of a retirement and a model's comeback that race, exactly one is saved" {
  play(() => {
    ((lee, _), (max, _)) = (invited("lee", :lead), invited("max", :lead))
    tv = add_model(lee, "TV")
    stall = add_quirk(lee, "Stall", "buffer=20", on: [tv])
    drop_now(lee, tv)
    retiring = Server.retiring.retire(Seen.of([quirk_now(lee, stall)]))
    restoring = Server.support.restore(comeback_now(max, tv))
    simulate(only: [], () => {
      replies = tasks.map_index(2, i => if i == 0 {
        lee.post_call(retiring)
      } else {
        max.post_call(restoring)
      })

      expect replies.count(reply => reply.status() == 200) == 1
      expect is_retired(lee, stall) != model_now(lee, tv).is_supported
    })
  })
}

// ## Through the page

test "a lead drops a model, retires its workaround, and brings both back" with test_tabs {
  play(() => {
    (lee, _) = invited("lee", :lead)
    _ = add_quirk(lee, "Stall", "buffer=20", on: [add_model(lee, "TV")])
    tab = lee.open_tab("/quirks/1")
    expect tab.is_visible("Needed") and not tab.is_visible("Retire this workaround")
    tab.click(css(".attached a", text: "Acme TV"))
    tab.click("Drop this model")
    tab.click("Drop")
    tab.visit("/quirks/1")
    tab.click("Retire this workaround")
    tab.click("Retire")
    expect tab.is_visible("Retired") and not tab.is_visible("Edit")

    tab.click("Acme TV (dropped)")
    expect tab.texts(css(".attached a")) == ["Q-1 Stall (retired)"]
    tab.click("Support again")
    expect tab.has_text(css("dialog"), "still has them: Q-1 Stall.")
    tab.click("Support it")
    expect tab.is_visible("Supported") and tab.texts(css(".sheet td")) == ["buffer", "20 Q-1 Stall"]
  })
}

test "an engineer isn't offered a lead's buttons, but can bring a workaround back" with test_tabs {
  play(() => {
    (ann, (lee, _)) = (joined("ann"), invited("lee", :lead))
    tv = add_model(ann, "TV")
    stall = add_quirk(ann, "Stall", "buffer=20", on: [tv])
    expect not ann.open_tab("/models/1").is_visible("Drop this model")
    drop_now(lee, tv)
    retire_now(lee, stall)
    tab = ann.open_tab("/quirks/1")
    tab.click("Bring it back")
    expect tab.is_visible("Ready to retire") and not tab.is_visible("Retire this workaround")
  })
}

test "a lead is told when a colleague's attachment overtakes their retirement" with test_tabs {
  play(() => {
    (ann, (lee, _)) = (joined("ann"), invited("lee", :lead))
    (tv, stall) = (add_model(ann, "TV"), add_quirk(ann, "Stall", "buffer=20"))
    tab = lee.open_tab("/quirks/1")
    tab.click("Retire this workaround")
    tab.set_network(:late_request(2s))
    tab.click("Retire")
    ann.send(Server.attachments.add([stall], [tv]))
    wait(3s)
    expect tab.has_text(css("body"), "Q-1 can't be retired: ann attached it to Acme TV")
    expect not is_retired(lee, stall)
    expect becomes_true(15s, () => tab.is_visible("Needed"))
  })
}

test "a lead's question is withdrawn if a colleague attaches a model meanwhile" with test_tabs {
  play(() => {
    (ann, (lee, _)) = (joined("ann"), invited("lee", :lead))
    (tv, stall) = (add_model(ann, "TV"), add_quirk(ann, "Stall", "buffer=20"))
    tab = lee.open_tab("/quirks/1")
    tab.click("Retire this workaround")
    ann.send(Server.attachments.add([stall], [tv]))
    wait(3s)
    expect tab.has_text(css("body"), "This page changed before you could answer")
    expect tab.is_visible("Needed") and tab.count(css("dialog")) == 0
  })
}

test "the tables and the clashes count only what's supported and in use" with test_tabs {
  play(() => {
    (lee, _) = invited("lee", :lead)
    (tv, box) = (add_model(lee, "TV"), add_model(lee, "Box"))
    _ = add_quirk(lee, "Stall", "buffer=45", on: [tv, box])
    _ = add_quirk(lee, "Crash", "buffer=10", on: [box])
    flicker = add_quirk(lee, "Flicker", "hdr=off", on: [box])
    drop_now(lee, box)
    retire_now(lee, flicker)
    tab = lee.open_tab("/models")
    expect tab.texts(css("tbody tr"))
      == ["Acme Box Television 2 1 Dropped", "Acme TV Television 1 0 Supported"]
    tab.visit("/quirks")
    expect tab.texts(css("tbody tr")) == [
      "Q-3 Flicker hdr Buffering 0 Retired",
      "Q-2 Crash buffer Buffering 0 Ready to retire",
      "Q-1 Stall buffer Buffering 1 Needed",
    ]
    tab.visit("/clashes")
    expect tab.is_visible("No supported model has a clash.")
    expect tab.texts(css("section .clash"))
      == ["buffer 45 Q-1 Stall 10 Q-2 Crash On Acme Box (dropped) Rule…"]
  })
}
