import calls { Edit, Seen }
import tasks
import server/scenarios { TestClient, kill, start }
import ../share/model { ModelDetails }
import ../share/quirk { QuirkDetails }
import ./attachments
import ./fixtures { box, buffers, crash, stall, stick, tv, with_open_clash }
import ./helpers {
  add_quirk, clash_now, comeback_now, drop_now, line_now, link_between, quirk_now, retire_now,
  rule_now, ruling_history, set_workaround, withdraw_now,
}
import ./main { play }
import ./models
import ./quirks
import ./retiring
import ./rulings
import ./support

with scenarios

fn lapsed_value(member: TestClient, id: ModelId, setting: Str = "buffer") -> Text? {
  ruling = try line_now(member, id, setting: setting).ruling
  if ruling.stands() { none } else { ruling.value }
}

fn take_off(member: TestClient, quirk_id: QuirkId, model_id: ModelId) {
  member.send(Server.attachments.remove(Seen.of(link_between(member, quirk_id, model_id))))
}

test "an edited value lapses a ruling once, in the editor's name, and undoing it doesn't help" {
  play(() => {
    (ann, lee) = with_open_clash()
    rule_now(lee, [tv, box], "20")
    for workaround in ["buffer=40", "buffer=45"] {
      set_workaround(ann, stall, workaround)
      for id in [tv, box] {
        expect line_now(ann, id).is_open() and lapsed_value(ann, id) == "20"
        expect ruling_history(ann, id)[1..] == ["ann lapsed buffer = 20, Reason: Soak test passed"]
      }
    }

    expect withdraw_now(lee, [tv]) fails e and e.message == "Acme TV has no ruling to withdraw."
    set_workaround(ann, stall, "buffer=10")
    expect buffers(ann) == "10 10 10" and [tv, box].all(id => line_now(ann, id).ruling is none)
    set_workaround(ann, stall, "buffer=50")
    expect lapsed_value(ann, tv) == "20"

    rule_now(lee, [tv], "30")
    expect ruling_history(ann, tv).last() == "lee ruled buffer = 30, Reason: Soak test passed"
    withdraw_now(lee, [tv])
    expect line_now(ann, tv).ruling is none
  })
}

test "a ruling stands through every other change, until a quirk joins, even one that agrees" {
  play(() => {
    (ann, lee) = with_open_clash()
    rule_now(lee, [tv, box], "20")
    quirk = ann.send(Server.quirks.one(crash)).details
    _ = ann.send(Server.quirks.update(crash, Edit.of(quirk, QuirkDetails {
      ..quirk,
      title: "Dies",
    })))

    set_workaround(ann, crash, "retry=4 buffer=10")
    model = ann.send(Server.models.one(tv)).details
    _ = ann.send(Server.models.update(tv, Edit.of(model, ModelDetails { ..model, name: "Telly" })))
    drop_now(lee, tv)
    lee.send(Server.support.restore(comeback_now(lee, tv)))
    _ = add_quirk(ann, "Flicker", "hdr=false", on: [tv])
    kill()
    start([])
    expect buffers(ann) == "20 20 45"

    stutter = add_quirk(ann, "Stutter", "buffer=20")
    ann.send(Server.attachments.add([stutter], [tv]))
    expect buffers(ann) == "? 20 45" and line_now(ann, tv).demands.size == 3
    take_off(ann, stutter, tv)
    kill()
    start([])
    expect buffers(ann) == "? 20 45"
  })
}

test "a quirk that's taken off and attached again leaves the clash open" {
  play(() => {
    (ann, lee) = with_open_clash()
    rule_now(lee, [tv, box], "20")
    withdrawing = Server.rulings.withdraw(clash_now(lee, [tv]))
    take_off(ann, stall, tv)
    expect buffers(ann) == "10 20 45"
    ann.send(Server.attachments.add([stall], [tv, box]))
    expect buffers(ann) == "? 20 45"
    expect lee.send(withdrawing) fails e and e.code == "changed_elsewhere"
  })
}

test "an overruled quirk is still needed, and retiring it or bringing it back lapses a ruling" {
  play(() => {
    (ann, lee) = with_open_clash()
    _ = add_quirk(ann, "Stutter", "buffer=5", on: [box])
    for id in [tv, box] { rule_now(lee, [id], "10") }
    drop_now(lee, stick)
    expect retire_now(lee, stall) fails e and e.message.contains("still supported")
    for id in [tv, box] { drop_now(lee, id) }
    expect buffers(ann) == "10 10 45"
    retire_now(lee, stall)
    expect lapsed_value(ann, box) == "10"
    rule_now(lee, [box], "7")
    ann.send(Server.retiring.bring_back(Seen.of(quirk_now(ann, stall))))
    expect buffers(ann) == "? ? 45"
    expect ruling_history(ann, box).last() == "ann lapsed buffer = 7, Reason: Soak test passed"
  })
}

test "a lapsed ruling is still shown once its setting is spelled another way" {
  play(() => {
    (ann, lee) = with_open_clash()
    rule_now(lee, [tv], "20")
    set_workaround(ann, stall, "other=45")
    set_workaround(ann, crash, "Buffer=10")
    set_workaround(ann, stall, "Buffer=45")
    expect lapsed_value(ann, tv, setting: "Buffer") == "20"
  })
}

test "if a ruling races with an edit, it's refused or it lapses" {
  play(() => {
    (ann, lee) = with_open_clash()
    ruling = Server.rulings.rule(clash_now(lee, [tv]), "20", "Mine")
    attaching = Server.attachments.add([add_quirk(ann, "Stutter", "buffer=20")], [tv])
    simulate(only: [], () => {
      replies = tasks.map_index(2, i => if i == 0 {
        lee.post_call(ruling)
      } else {
        ann.post_call(attaching)
      })

      expect replies[1].status() == 200 and line_now(ann, tv).is_open()
      expect (lapsed_value(ann, tv) == "20") == (replies[0].status() == 200)
    })
  })
}
