import tasks
import server/scenarios { TestClient }
import ../share/quirk { QuirkDetails }
import ./fixtures { box, dropout, stick, tv, with_ruled_maxbuffer }
import ./helpers {
  add_quirk, clash_now, history_of, line_now, previewed_now, rename_now, retire_now, rule_now,
  set_workaround, setting_now, settings_from, sheet_text, workarounds,
}
import ./main { play }
import ./quirks { NewQuirk }
import ./renaming
import ./rulings
import ./sheets

with scenarios

test "a misspelled setting joins the one that was meant, and doesn't come back" {
  play(() => {
    (ann, lee) = with_ruled_maxbuffer()
    others = [tv, box].map(id => ann.send(Server.sheets.of_model(id)))
    expect setting_now(lee, "retyr").value.quirk_ids == [dropout]
    rename_now(lee, "retyr", "retry")
    expect sheet_text(ann, stick) == "retry=5"
    expect history_of(ann, :quirk(dropout)).last() == "lee renamed retyr → retry"
    expect [tv, box].map(id => ann.send(Server.sheets.of_model(id))) == others
    expect set_workaround(ann, dropout, "retyr=5") fails e and e.message.contains("to retry.")
  })
}

test "two settings aren't joined while a quirk has both, even a retired one, or with one value" {
  play(() => {
    (ann, lee) = with_ruled_maxbuffer()
    _ = add_quirk(ann, "Same", "retry=1 retyr=1")
    retire_now(lee, add_quirk(ann, "Different", "retyr=1 retry=2"))
    before = workarounds(ann)
    expect rename_now(lee, "retyr", "retry") fails e
      and e.message.ends_with("take retyr or retry out of Q-5, Q-6.")
    expect workarounds(ann) == before
  })
}

test "joining two settings lapses a ruling on either, but only on a model that has both" {
  play(() => {
    (ann, lee) = with_ruled_maxbuffer()
    rule_now(lee, [box], "30", setting: "maxbuffer")
    _ = add_quirk(ann, "Stutter", "goal=20", on: [tv])
    (old_name, new_name) = each(("maxbuffer", "goal"), ("goal", "maxbuffer"))
    since = history_of(ann, :model(tv)).size
    rename_now(lee, old_name, new_name)
    line = line_now(ann, tv, setting: new_name)
    expect line.is_open() and line.demands.size == 3 and line.ruling?.value == "20"
    expect line_now(ann, box, setting: new_name).value == "30"
    moved: List<Text> = if new_name == "goal" { ["lee renamed maxbuffer → goal"] } else { [] }
    expect history_of(ann, :model(tv))[since..]
      == moved + ["lee lapsed {new_name} = 20, Reason: Soak test passed"]
  })
}

// Gives the stick a ruling for the setting, which is lapsed by taking the setting away again.
fn rule_on_stick(lee: TestClient, setting: Str, value: Str, stands: Bool) {
  ids = ["1", "2"].map(asked => add_quirk(lee, "Odd", "{setting}={asked}", on: [stick]))
  rule_now(lee, [stick], value, setting: setting)
  if not stands {
    for id in ids { set_workaround(lee, id, "other=1") }
  }
}

test "of a model's two rulings, one that stood is kept, and otherwise the renamed setting's" {
  play(() => {
    (ann, lee) = with_ruled_maxbuffer()
    (does_old_stand, does_new_stand, kept, ousted, lapses) = each(
      (true, true, "7", "8 for b", 2),
      (true, false, "7", "8 for b", 0),
      (false, true, "8", "7 for a", 0),
      (false, false, "7", "8 for b", 0),
    )

    rule_on_stick(lee, "a", "7", does_old_stand)
    rule_on_stick(lee, "b", "8", does_new_stand)
    _ = add_quirk(ann, "Elsewhere", "a=1")
    rename_now(lee, "a", "b")
    entries: List<Text> = [
      "lee renamed a → b, No longer shown: the ruling of {ousted}",
      "lee lapsed b = 7, Reason: Soak test passed",
      "lee lapsed b = 8, Reason: Soak test passed",
    ]

    expect history_of(ann, :model(stick)).reversed()[..=lapses].reversed() == entries[..=lapses]
    if not (does_old_stand or does_new_stand) {
      for value in 1..=2 { _ = add_quirk(ann, "Odd", "b={value}", on: [stick]) }
    }

    ruling = line_now(ann, stick, setting: "b").ruling
    expect ruling?.value == kept and ruling?.stands() == (does_old_stand != does_new_stand)
  })
}

// ## What the lead was shown

test "a join is refused over a ruling that the lead wasn't shown, but not over one fewer" {
  play(() => {
    (ann, lee) = with_ruled_maxbuffer()
    late = add_quirk(ann, "Late", "goal=1", on: [tv, box])
    joining = Server.renaming.rename(previewed_now(lee, "maxbuffer", "goal"), "goal")
    meanwhile = each(0..4)
    match meanwhile {
      0 => rule_now(lee, [box], "20", setting: "maxbuffer")
      1 => rule_now(lee, [tv], "20", setting: "maxbuffer")
      2 => lee.send(Server.rulings.withdraw(clash_now(lee, [tv], setting: "maxbuffer")))
      else => set_workaround(ann, late, "other=1")
    }

    if meanwhile < 2 {
      expect lee.send(joining) fails e and e.message.starts_with("This would lapse a ruling,")
    } else {
      lee.send(joining)
    }
  })
}

test "seeing one join doesn't allow another, even with a retired quirk's setting" {
  play(() => {
    (ann, lee) = with_ruled_maxbuffer()
    retire_now(lee, add_quirk(ann, "Gone", "tries=1"))
    expect lee.send(Server.renaming.rename(previewed_now(lee, "retyr", "retry"), "tries")) fails e
      and e.message.starts_with("This would join retyr with tries,")
  })
}

test "if a rename races with a quirk that has the new name, it makes no join" {
  play(() => {
    (ann, lee) = with_ruled_maxbuffer()
    renaming = Server.renaming.rename(previewed_now(lee, "maxbuffer", "goal"), "goal")
    details = QuirkDetails { title: "Late", settings: settings_from("goal=1") }
    adding = Server.quirks.add(NewQuirk { details, model_ids: [tv] })
    simulate(only: [], () => {
      replies = tasks.map_index(2, i => if i == 0 {
        lee.post_call(renaming)
      } else {
        ann.post_call(adding)
      })

      lapses = history_of(ann, :model(tv)).filter(entry => entry.contains("lapsed"))
      expect replies[1].status() == 200 and lapses.all(entry => entry.starts_with("ann "))
      expect lapses.is_empty() == (replies[0].status() != 200)
    })
  })
}
