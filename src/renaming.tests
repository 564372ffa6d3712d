import calls { Edit }
import json
import tasks
import server/scenarios { kill, start, wait }
import ../share/quirk { QuirkDetails }
import ./clashes
import ./fixtures {
  box, crash, dropout, hiss, play_on_old_book, relic, ruled_file, stall, stick, tv,
  with_ruled_maxbuffer,
}
import ./helpers {
  add_quirk, clash_now, file_of, history_of, invited, is_retired, line_now, rename_now,
  set_workaround, setting_now, settings_from, sheet_text, signed_in, workarounds,
}
import ./history { Topic }
import ./main { play }
import ./quirks { NewQuirk }
import ./retiring
import ./rulings
import ./attachments

with scenarios

test "a rename reaches every quirk, even a retired one, and leaves what can be retired alone" {
  play(() => {
    (ann, lee) = with_ruled_maxbuffer()
    needs = ann.send(Server.retiring.outlook()).needs.map(it => (it.quirk.id, it.model_ids))
    name = each("maxBuffer", "max_buffer", "buffer.goal", "x".repeat(80))
    rename_now(signed_in("admin"), "maxbuffer", name)
    expect workarounds(ann) == ["{name}=10 retry=3", "{name}=45", "{name}=5", "retyr=5"]
    expect ann.send(Server.retiring.outlook()).needs.map(it => (it.quirk.id, it.model_ids)) == needs
    expect is_retired(ann, hiss) and ann.send(Server.attachments.of_model(relic)).size == 1
    expect set_workaround(lee, hiss, "{name}=6") fails e and e.message.contains("has been retired")
  })
}

test "a setting is respelled as often as its only quirk changes it back" {
  play(() => {
    (ann, lee) = with_ruled_maxbuffer()
    for _ in 0..2 {
      set_workaround(ann, dropout, "retyr=5")
      rename_now(lee, "retyr", "Retyr")
      expect sheet_text(ann, stick) == "Retyr=5"
      expect history_of(ann, :quirk(dropout)).last() == "lee renamed retyr → Retyr"
    }
  })
}

test "a refused rename changes nothing" {
  play(() => {
    (ann, lee) = with_ruled_maxbuffer()
    before = (workarounds(ann), ann.send(Server.history.page(:everything, "")))
    expect rename_now(ann, "maxbuffer", "goal") fails e
      and e.message == "Only a lead can rename a setting."
    expect rename_now(lee, "maxbuffer", "maxbuffer") fails e
      and e.message == "That's its name already."
    expect rename_now(lee, "retyr", "Retry") fails e
      and e.message.starts_with("The book spells this retry.")
    expect rename_now(lee, "maxBuffer", "goal") fails e and e.message == "No quirk has maxBuffer."
    expect (workarounds(ann), ann.send(Server.history.page(:everything, ""))) == before
  })
}

test "a rename is refused if a quirk has gained or lost the setting, but not over another edit" {
  play(() => {
    (ann, lee) = with_ruled_maxbuffer()
    late = Server.renaming.rename(setting_now(lee, "maxbuffer"), "goal")
    set_workaround(ann, dropout, "maxbuffer=1")
    expect lee.send(late) fails e and e.code == "changed_elsewhere"
    set_workaround(ann, stall, "other=1")
    expect lee.send(late) fails e and e.code == "changed_elsewhere"
    set_workaround(ann, dropout, "retyr=5")
    expect lee.send(late) fails e and e.code == "changed_elsewhere"
    set_workaround(ann, stall, "maxbuffer=40")
    lee.send(late)
    expect workarounds(ann) == ["goal=10 retry=3", "goal=40", "goal=5", "retyr=5"]
  })
}

test "an edit from before a rename doesn't bring the old name back" {
  play(() => {
    (ann, lee) = with_ruled_maxbuffer()
    was = ann.send(Server.quirks.one(stall)).details
    rename_now(lee, "maxbuffer", "goal")
    late = Server.quirks.update(stall, Edit.of(was, QuirkDetails { ..was, title: "Hang" }))
    expect ann.send(late) fails e and e.code == "changed_elsewhere"
  })
}

test "if a rename races with a new quirk, just one is saved, and the book has one name" {
  play(() => {
    (ann, lee) = with_ruled_maxbuffer()
    new_name = each("maxBuffer", "goal")
    renaming = Server.renaming.rename(setting_now(lee, "maxbuffer"), new_name)
    details = QuirkDetails { title: "Late", settings: settings_from("maxbuffer=30") }
    adding = Server.quirks.add(NewQuirk { details })
    simulate(only: [], () => {
      replies = tasks.map_index(2, i => if i == 0 {
        lee.post_call(renaming)
      } else {
        ann.post_call(adding)
      })

      expect replies.count(reply => reply.status() == 200) == 1
      name = if replies[0].status() == 200 { new_name } else { "maxbuffer" }
      expect ann.send(Server.quirks.setting_names()) == [name, "retry", "retyr"]
    })
  })
}

test "an old value that would now be refused doesn't stop a rename, and stays as it was" {
  play_on_old_book(() => {
    (lee, _) = invited("lee", :lead)
    for name in ["text.native", "buffer", "hdr"] { rename_now(lee, name, "{name}2") }
    expect workarounds(lee)[..3] == [
      "text.native2=False",
      `rate=1.0 switching="reload" version="1.10" buffer2=20`,
      "hdr2=false\u{200b}",
    ]
  })
}

// ## Rulings

test "a ruling stands under the new spelling, in the name of the lead who made it" {
  play(() => {
    ((ann, _), (max, _)) = (with_ruled_maxbuffer(), invited("max", :lead))
    expect setting_now(max, "maxbuffer").value.quirk_ids == [crash, stall, hiss]
    rename_now(max, "maxbuffer", "maxBuffer")
    expect file_of(ann, tv) == json.pretty(ruled_file.replace(`"buffer"`, `"maxBuffer"`))
    expect line_now(ann, box, setting: "maxBuffer").is_open()
    expect ann.send(Server.clashes.count_on_supported()) == 1
    expect history_of(ann, :model(tv)).last() == "max renamed maxbuffer → maxBuffer"
    expect add_quirk(ann, "Odd", "maxbuffer=1") fails e
      and e.message.starts_with("The book spells this maxBuffer.")
  })
}

test "a ruling keeps its time, and each history gains one entry, even after a restart" {
  play(() => {
    (ann, lee) = with_ruled_maxbuffer()
    touched: List<Topic> = [:quirk(crash), :quirk(stall), :quirk(hiss), :model(tv)]
    untouched: List<Topic> = [:quirk(dropout), :model(box), :model(relic)]
    histories = (touched.map(it => history_of(ann, it)), untouched.map(it => history_of(ann, it)))
    ruling = line_now(ann, tv, setting: "maxbuffer").ruling
    wait(24h)
    rename_now(lee, "maxbuffer", "buffer.goal")
    for _ in 0..2 {
      line = line_now(ann, tv, setting: "buffer.goal")
      expect line.value == "20" and line.ruling == ruling
      expect touched.map(it => history_of(ann, it))
        == histories.0.map(older => older + ["lee renamed maxbuffer → buffer.goal"])
      expect untouched.map(it => history_of(ann, it)) == histories.1
      expect ann.send(Server.quirks.setting_names()) == ["buffer.goal", "retry", "retyr"]
      kill()
      start([])
    }
  })
}

test "a lapsed ruling goes with its setting, and stays lapsed even if its demands are back" {
  play(() => {
    (ann, lee) = with_ruled_maxbuffer()
    value = each("40", "45")
    for typed in ["40", value] { set_workaround(ann, stall, "maxbuffer={typed}") }
    (ruling, older) = (line_now(ann, tv, setting: "maxbuffer").ruling, history_of(ann, :model(tv)))
    name = each("buffer.goal", "maxBuffer")
    rename_now(lee, "maxbuffer", name)
    line = line_now(ann, tv, setting: name)
    expect line.is_open() and line.demands.map(it => it.value) == ["10", value]
    expect line.ruling == ruling and ruling?.value == "20" and ruling?.stands() == false
    expect history_of(ann, :model(tv)) == older + ["lee renamed maxbuffer → {name}"]
  })
}

test "a moved ruling still lapses, and leaves nothing under the old name" {
  play(() => {
    (ann, lee) = with_ruled_maxbuffer()
    late = Server.rulings.rule(clash_now(lee, [tv], setting: "maxbuffer"), "30", "Late")
    rename_now(lee, "maxbuffer", "goal")
    expect lee.send(late) fails e and e.code == "changed_elsewhere"
    set_workaround(ann, stall, "goal=40")
    expect line_now(ann, tv, setting: "goal").ruling?.stands() == false
    rename_now(lee, "retyr", "maxbuffer")  // This frees the old name.
    for value in 1..=2 { _ = add_quirk(ann, "Odd", "maxbuffer={value}", on: [tv]) }
    expect line_now(ann, tv, setting: "maxbuffer").ruling is none
  })
}

test "a rename is saved in every quirk and ruling or in none, even in a crash" {
  set_time_limit(5m)
  play(() => {
    (ann, lee) = with_ruled_maxbuffer()
    renaming = Server.renaming.rename(setting_now(lee, "maxbuffer"), "goal")
    was_confirmed = simulate(() => not (lee.send(renaming) fails _))
    name = ann.send(Server.quirks.one(hiss)).details.settings[0].name
    expect workarounds(ann) == ["{name}=10 retry=3", "{name}=45", "{name}=5", "retyr=5"]
    expect line_now(ann, tv, setting: name).value == "20"
    expect name == "goal" or not was_confirmed
    expect (add_quirk(ann, "Late", "maxbuffer=1") fails _) == (name == "goal")
  })
}
