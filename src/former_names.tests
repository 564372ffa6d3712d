import calls { Seen }
import test_tabs { css }
import server/scenarios { kill, start }
import ./deleting
import ./fixtures { box, dropout, tv, with_ruled_maxbuffer }
import ./helpers {
  add_quirk, downloaded, invited, line_now, quirk_now, rename_now, retire_now, set_workaround,
}
import ./main { play }
import ./quirks

with scenarios

fn renamed(name: Str, today: Str) -> Text {
  "{name} has been renamed to {today}. Use that, so that clashes are found."
}

test "a name that's renamed while a quirk is being typed is refused at its field" with test_tabs {
  play(() => {
    (ann, lee) = with_ruled_maxbuffer()
    tab = ann.open_tab("/quirks/new?model=2")
    for (field, text) in [("Title", "Late"), ("Setting 1", "retry"), ("Value 1", "9")] {
      tab.type(field, text)
    }

    rename_now(lee, "retry", "net.retries")
    for name in ["retry", "Re_try"] {
      tab.type("Setting 1", name)
      tab.click("Add to the book")
      expect tab.texts(css(".setting-row .field-error")) == [renamed(name, "net.retries")]
      expect tab.attribute("Setting 1", "aria-invalid") == "true"
      expect ["Title", "Setting 1", "Value 1"].map(it => tab.value(it)) == ["Late", name, "9"]
    }

    tab.type("Setting 1", "net.retries")
    tab.click("Add to the book")
    line = line_now(ann, box, setting: "net.retries")
    expect line.is_open() and line.demands.map(it => it.value) == ["3", "9"]
  })
}

test "a refusal gives the name after later renames, and renaming back frees a name" with test_tabs {
  play(() => {
    (ann, lee) = with_ruled_maxbuffer()
    rename_now(lee, "maxbuffer", "goal")
    rename_now(lee, "goal", "buffer.goal")
    kill()
    start([])
    for name in ["maxbuffer", "goal"] {
      expect set_workaround(ann, dropout, "retyr=5 {name}=50") fails e
        and e.message == renamed(name, "buffer.goal")
        and e.field == "settings[1].name"
    }

    expect line_now(ann, tv, setting: "buffer.goal").value == "20"
    rename_now(lee, "buffer.goal", "maxbuffer")
    for name in ["goal", "buffer.goal"] {
      expect set_workaround(ann, dropout, "retyr=5 {name}=50") fails e
        and e.message == renamed(name, "maxbuffer")
    }

    set_workaround(ann, dropout, "retyr=5 maxbuffer=50")
    expect downloaded(ann.open_tab("/models/3"), "settings") == `{"maxbuffer":50,"retyr":5}`
    expect line_now(ann, tv, setting: "maxbuffer").value == "20"
  })
}

test "a name that another setting takes is freed, and older names still lead to their own" {
  play(() => {
    (ann, lee) = with_ruled_maxbuffer()
    for (old_name, new_name) in [("maxbuffer", "goal"), ("goal", "target"), ("retyr", "Goal")] {
      rename_now(lee, old_name, new_name)
    }

    _ = add_quirk(ann, "Late", "Goal=1")
    for (name, today) in [("maxbuffer", "target"), ("retyr", "Goal")] {
      expect add_quirk(ann, "Late", "{name}=1") fails e and e.message == renamed(name, today)
    }
  })
}

test "a refusal follows a setting that its only quirk has respelled" {
  play(() => {
    (ann, lee) = with_ruled_maxbuffer()
    rename_now(lee, "retyr", "tries")
    set_workaround(ann, dropout, "Tries=5")
    expect add_quirk(ann, "Late", "retyr=1") fails e and e.message == renamed("retyr", "Tries")
    rename_now(lee, "Tries", "goes")
    expect add_quirk(ann, "Late", "retyr=1") fails e and e.message == renamed("retyr", "goes")
  })
}

test "an old name outlasts its quirks, and the sample doesn't bring it back" with test_tabs {
  play(() => {
    (lee, _) = invited("lee", :lead)
    id = add_quirk(lee, "Stall", "streaming.bufferingGoal=1")
    rename_now(lee, "streaming.bufferingGoal", "goal")
    retire_now(lee, id)
    lee.send(Server.deleting.delete_quirk(Seen.of(quirk_now(lee, id))))
    tab = lee.open_tab("/")
    tab.click("Load a sample book")
    expect tab.screen().contains(renamed("streaming.bufferingGoal", "goal"))
    expect lee.send(Server.quirks.list()) == []
  })
}
