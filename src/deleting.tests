import test_tabs { css }
import server/scenarios { TestClient, wait }
import ./attachments
import ./fixtures { play_on_old_book }
import ./helpers {
  add_model, add_quirk, comeback_now, drop_now, invited, is_retired, joined, model_now, pick,
  quirk_now, retire_now, set_workaround, set_year, sheet_text,
}
import ./history
import ./main { play }
import ./models
import ./retiring
import ./support

with scenarios

test "only a lead deletes, and only what's out of use and as they saw it" {
  play(() => {
    (ann, (lee, _)) = (joined("ann"), invited("lee", :lead))
    (tv, stall) = (add_model(ann, "TV"), add_quirk(ann, "Stall", "buffer=20"))
    expect lee.send(Server.deleting.delete_quirk(Seen.of(quirk_now(lee, stall)))) fails e
      and e.message.contains("Retire it before")
    expect lee.send(Server.deleting.delete_model(Seen.of(ModelDeletion {
      model: model_now(lee, tv),
      quirk_ids: [],
    }))) fails e and e.message.contains("Drop it before")

    drop_now(lee, tv)
    deleting = Server.deleting.delete_model(Seen.of(ModelDeletion {
      model: model_now(lee, tv),
      quirk_ids: [],
    }))

    expect ann.send(deleting) fails e and e.message == "Only a lead can delete a model."
    ann.send(Server.attachments.add([stall], [tv]))
    expect lee.send(deleting) fails e and e.code == "changed_elsewhere"

    retire_now(lee, stall)
    expect ann.send(Server.deleting.delete_quirk(Seen.of(quirk_now(ann, stall)))) fails e
      and e.message == "Only a lead can delete a quirk."
  })
}

test "a quirk that was brought back and retired again isn't deleted from an old screen" {
  play(() => {
    (ann, (lee, _)) = (joined("ann"), invited("lee", :lead))
    stall = add_quirk(ann, "Stall", "buffer=20")
    retire_now(lee, stall)
    deleting = Server.deleting.delete_quirk(Seen.of(quirk_now(lee, stall)))
    ann.send(Server.retiring.bring_back(Seen.of(quirk_now(ann, stall))))
    set_workaround(ann, stall, each("buffer=20", "buffer=30"))
    retire_now(lee, stall)
    expect lee.send(deleting) fails e and e.code == "changed_elsewhere"
    expect is_retired(ann, stall)
  })
}

test "a model that was edited isn't deleted from an old screen" {
  play(() => {
    (ann, (lee, _)) = (joined("ann"), invited("lee", :lead))
    tv = add_model(ann, "TV")
    drop_now(lee, tv)
    seen = Seen.of(ModelDeletion { model: model_now(lee, tv), quirk_ids: [] })
    set_year(ann, tv, 2024)
    expect lee.send(Server.deleting.delete_model(seen)) fails e and e.code == "changed_elsewhere"
    expect ann.send(Server.models.one(tv)).details.year == 2024
  })
}

test "a lead deletes a model and a quirk, whose numbers aren't used again" with test_tabs {
  play(() => {
    (lee, _) = invited("lee", :lead)
    (tv, box) = (add_model(lee, "TV"), add_model(lee, "Box"))
    stall = add_quirk(lee, "Stall", "buffer=20", on: [tv, box])
    for id in [tv, box] { drop_now(lee, id) }
    retire_now(lee, stall)
    tab = lee.open_tab("/models/2")
    tab.click("Delete…")
    tab.click("Delete for good")
    expect tab.texts(css("tbody a")) == ["Acme TV"]
    tab.visit("/quirks/1")
    expect tab.texts(css(".attached a")) == ["Acme TV (dropped)"]
    expect tab.texts(css(".history p"))[0] == "lee took Q-1 Stall off Acme Box"
    expect tab.texts(css(".history small")) == ["The model was deleted"]
    tab.click("Take Q-1 off Acme TV")
    tab.click("Take it off")
    tab.click("Delete…")
    tab.click("Delete for good")
    expect tab.is_visible("Nobody has described a quirk yet.")
    tab.visit("/quirks/1")
    expect tab.is_visible("Q-1 isn't in the book. It may have been deleted.")
    expect Int(add_quirk(lee, "Next", "a=1")) == 2 and Int(add_model(lee, "Box")) == 3
  })
}

// Returns a lead. Q-1 is on the TV and the box, which have been dropped, and it has been retired.
fn with_retired_quirk() -> TestClient {
  (lee, _) = invited("lee", :lead)
  (tv, box) = (add_model(lee, "TV"), add_model(lee, "Box"))
  stall = add_quirk(lee, "Stall", "buffer=20", on: [tv, box])
  for id in [tv, box] { drop_now(lee, id) }
  retire_now(lee, stall)
  lee
}

const take_it_off = "Q-1 can't be deleted until it's taken off these models, or they're deleted:"

test "a quirk isn't deleted while a model has it, so the model comes back with it" {
  play(() => {
    lee = with_retired_quirk()
    (tv, box, stall) = (ModelId(1), ModelId(2), QuirkId(1))
    deleting = Server.deleting.delete_quirk(Seen.of(quirk_now(lee, stall)))
    entries = lee.send(Server.history.page(:everything, "")).entries
    expect lee.send(deleting) fails e and e.message == "{take_it_off} Acme Box, Acme TV."
    expect lee.send(Server.history.page(:everything, "")).entries == entries

    seen = Seen.of(ModelDeletion { model: model_now(lee, box), quirk_ids: [stall] })
    lee.send(Server.deleting.delete_model(seen))
    expect lee.send(deleting) fails e and e.message == "{take_it_off} Acme TV."
    lee.send(Server.support.restore(comeback_now(lee, tv)))
    expect sheet_text(lee, tv) == "buffer=20"
  })
}

test "a lead is told which models have a quirk, and deletes it once it's off them" with test_tabs {
  play(() => {
    tab = with_retired_quirk().open_tab("/quirks/1")
    for (left, next) in [("Acme Box, Acme TV", "Acme Box"), ("Acme TV", "Acme TV")] {
      tab.click("Delete…")
      tab.click("Delete for good")
      expect tab.has_text(css("body"), "{take_it_off} {left}.")
      tab.click("Take Q-1 off {next}")
      tab.click("Take it off")
    }

    tab.click("Delete…")
    expect not tab.has_text(css("dialog"), "attachments")
    tab.click("Delete for good")
    expect tab.is_visible("Nobody has described a quirk yet.")
  })
}

test "a model that's deleted while a quirk is being described can be taken out of the form"
    with test_tabs {
  play(() => {
    (lee, _) = invited("lee", :lead)
    (tv, _) = (add_model(lee, "TV"), add_model(lee, "Box"))
    tab = lee.open_tab("/quirks/new")
    tab.type("Title", "Stall")
    tab.type("Setting 1", "buffer")
    tab.type("Value 1", "20")
    for name in ["Acme TV", "Acme Box"] { pick(tab, "Find models", name) }
    drop_now(lee, tv)
    seen = Seen.of(ModelDeletion { model: model_now(lee, tv), quirk_ids: [] })
    lee.send(Server.deleting.delete_model(seen))
    wait(15s)
    tab.click("Add to the book")
    expect tab.is_visible("That model isn't in the book. It may have been deleted.")
    tab.click("Remove: A deleted model")
    tab.click("Add to the book")
    expect tab.texts(css(".attached a")) == ["Acme Box"]
  })
}

test "a lead who supports a model in an old book can tell that its workaround was deleted"
    with test_tabs {
  play_on_old_book(() => {
    tab = invited("lee", :lead).0.open_tab("/models/3")
    expect tab.texts(css(".history p"))[0] == "Admin took Q-3 Hiss off Acme Relic"
    expect tab.texts(css(".history small")) == ["The quirk was deleted"]
    tab.click("Support again")
    expect tab.has_text(css("dialog"), "Any that was deleted won't come back")
  })
}
