import json
import tasks
import test_tabs
import server/scenarios
import ./deleting { ModelDeletion }
import ./fixtures { box, buffers, crash, ruled_file, stall, stick, tv, with_open_clash }
import ./helpers {
  add_quirk, clash_now, drop_now, file_of, invited, line_now, model_now, rule_now, ruling_history,
  set_workaround, sheet_text, signed_in, withdraw_now,
}
import ./history
import ./main { play }
import ./sheets

with scenarios

test "a ruling gives one model a value for one setting, and its line keeps every quirk" {
  play(() => {
    (ann, lee) = with_open_clash()
    rule_now(lee, [tv], " 20 ")
    expect sheet_text(ann, tv) == "buffer=20 retry=3" and buffers(ann) == "20 ? 45"
    line = line_now(ann, tv)
    expect line.demands.map(demand => demand.value) == ["10", "45"]
    expect line.ruling?.author == "lee" and line.ruling?.reason == "Soak test passed"
    rule_now(signed_in("admin"), [box], `"1.10"`)
    expect buffers(ann) == `20 "1.10" 45`
  })
}

test "only a lead rules, on a clash, with a clear value" {
  play(() => {
    (ann, lee) = with_open_clash()
    newest = Server.history.page(:everything, "")
    before = ann.send(newest)
    expect rule_now(ann, [tv], "20") fails e and e.message == "Only a lead can rule on a clash."
    expect rule_now(lee, [tv], "20.0") fails e
      and e.message == `Write 20 for a number, or "20.0" for text.`
    expect rule_now(lee, [tv], "2\u{200b}0") fails e and e.message.contains("can't be seen")
    no_clash = "Only a clash can be ruled on."
    expect rule_now(lee, [tv], "20", setting: "retry") fails e and e.message == no_clash
    expect rule_now(lee, [stick], "20") fails e and e.message == no_clash
    expect rule_now(lee, [tv, stick], "20") fails e and e.message.contains("on Acme Stick since")
    expect rule_now(lee, [tv, tv], "20") fails e and e.message == "Tick each model only once."
    expect withdraw_now(lee, [tv]) fails e and e.message == "Acme TV has no ruling to withdraw."
    expect ann.send(newest) == before

    lee.send(Server.rulings.rule(clash_now(lee, [tv]), "20", "é".repeat(500)))
    expect withdraw_now(ann, [tv]) fails e and e.message == "Only a lead can withdraw a ruling."
    expect buffers(ann) == "20 ? 45"
  })
}

test "another lead replaces one model's ruling, and then withdraws it" {
  play(() => {
    ((ann, lee), (max, _)) = (with_open_clash(), invited("max", :lead))
    at_first = ann.send(Server.sheets.of_model(tv))
    rule_now(lee, [tv, box], "20")
    max.send(Server.rulings.rule(clash_now(max, [tv]), "25", "Fewer stalls"))
    expect buffers(ann) == "25 20 45"
    withdraw_now(max, [tv])
    expect buffers(ann) == "? 20 45" and ann.send(Server.sheets.of_model(tv)) == at_first
    expect ruling_history(ann, tv) == [
      "lee ruled buffer = 20, Reason: Soak test passed",
      "max replaced buffer = 25, Reason: Fewer stalls",
      "max withdrew buffer = 25, Reason: Fewer stalls",
    ]
    expect ruling_history(ann, box) == ["lee ruled buffer = 20, Reason: Soak test passed"]
  })
}

test "a ruling is refused for every model if the demands on one have changed, and names it" {
  play(() => {
    (ann, lee) = with_open_clash()
    late = Server.rulings.rule(clash_now(lee, [tv, box]), "20", "Soak test passed")
    _ = add_quirk(ann, "Stutter", "buffer=45", on: [box])
    expect lee.send(late) fails e
      and e.code == "changed_elsewhere"
      and e.message.contains("on Acme Box since")
    expect buffers(ann) == "? ? 45"
  })
}

test "a ruling isn't refused over an edit that leaves its demands alone" {
  play(() => {
    (ann, lee) = with_open_clash()
    late = Server.rulings.rule(clash_now(lee, [tv, box]), "20", "Soak test passed")
    set_workaround(ann, crash, "buffer=10 retry=4")
    lee.send(late)
    expect buffers(ann) == "20 20 45"
  })
}

test "a ruling that the lead hasn't seen isn't replaced or withdrawn, even if it reads the same" {
  play(() => {
    (ann, lee) = with_open_clash()
    rule_now(lee, [tv, box], "20")
    seen = clash_now(lee, [tv, box])
    withdraw_now(lee, [box])
    rule_now(lee, [box], "20")
    expect lee.send(Server.rulings.withdraw(seen)) fails e
      and e.message.contains("on Acme Box since")
    expect lee.send(Server.rulings.rule(seen, "30", "Late")) fails e
      and e.message.contains("on Acme Box since")
    expect buffers(ann) == "20 20 45"
  })
}

test "of two rulings that race, the first stands and the other is refused" {
  play(() => {
    ((ann, lee), (max, _)) = (with_open_clash(), invited("max", :lead))
    seen = clash_now(ann, [tv])
    simulate(only: [], () => {
      replies = tasks.map_index(2, i => if i == 0 {
        lee.post_call(Server.rulings.rule(seen, "20", "Mine"))
      } else {
        max.post_call(Server.rulings.rule(seen, "30", "Mine"))
      })

      expect replies.count(reply => reply.status() == 200) == 1
      expect line_now(ann, tv).value == if replies[0].status() == 200 { "20" } else { "30" }
    })
  })
}

test "a model is deleted with its rulings, but not by a lead who hasn't seen them" with test_tabs {
  play(() => {
    (ann, lee) = with_open_clash()
    drop_now(lee, box)
    unruled = Seen.of(ModelDeletion { model: model_now(lee, box), quirk_ids: [crash, stall] })
    rule_now(lee, [tv, box], "20")
    expect lee.send(Server.deleting.delete_model(unruled)) fails e and e.code == "changed_elsewhere"

    withdrawing = Server.rulings.withdraw(clash_now(lee, [tv, box]))
    tab = lee.open_tab("/models/2")
    tab.click("Delete…")
    tab.click("Delete for good")
    expect tab.address() == "/models" and ruling_history(ann, box).size == 1
    expect lee.send(withdrawing) fails e and e.message.contains("on Acme Box since")
    expect line_now(ann, tv).value == "20"
  })
}

// ## Downloads

const open_file = `{"model": "Acme TV", "settings": {"retry": 3}, "clashes": {"buffer": [`
  + `{"quirk": "Q-1", "title": "Crash", "value": 10},`
  + `{"quirk": "Q-2", "title": "Stall", "value": 45}]}}`

test "a ruling is in its own model's download, and no other" with test_tabs {
  play(() => {
    (ann, lee) = with_open_clash()
    others = [box, stick].map(id => file_of(ann, id))
    rule_now(lee, [tv], "20")
    tab = ann.open_tab("/models/1")
    tab.click("Download")
    expect tab.downloads()[0].text() == json.pretty(ruled_file)
    expect [box, stick].map(id => file_of(ann, id)) == others

    rule_now(lee, [box], `"1.10"`)
    file = json.parse(file_of(ann, box))
    expect file.at("settings").at("buffer").text() == "1.10"
    expect file.at("rulings").at("buffer").at("value").text() == "1.10"
  })
}

test "a download has no trace of a ruling that was withdrawn or has lapsed" {
  play(() => {
    (ann, lee) = with_open_clash()
    expect file_of(ann, tv) == json.pretty(open_file)
    rule_now(lee, [tv], "20")
    withdraw_now(lee, [tv])
    expect file_of(ann, tv) == json.pretty(open_file)
    rule_now(lee, [tv], "20")
    for workaround in ["buffer=40", "buffer=45"] { set_workaround(ann, stall, workaround) }
    expect file_of(ann, tv) == json.pretty(open_file)
  })
}
