// Scenes of the screen where a lead tries out dropping models.
import calls { Seen }
import test_tabs { BrowserTab, css, role }
import server/scenarios { TestClient, becomes_true }
import ../share/model { ModelId }
import ../share/quirk { QuirkId }
import ./attachments
import ./deleting { ModelDeletion }
import ./helpers {
  add_model, add_quirk, drop_now, invited, is_retired, joined, model_now, pick, retire_now,
}
import ./main { play }

with scenarios

// Returns a lead. The TV, the box and the stick are supported, and the relic has been dropped.
fn with_models_to_drop() -> TestClient {
  (lee, _) = invited("lee", :lead)
  (tv, box, stick) = (add_model(lee, "TV"), add_model(lee, "Box"), add_model(lee, "Stick"))
  relic = add_model(lee, "Relic")
  _ = add_quirk(lee, "Stall", "a=1", on: [tv, box, stick])
  _ = add_quirk(lee, "Crash", "b=1", on: [tv, box])
  _ = add_quirk(lee, "Flicker", "c=1", on: [tv, relic])
  _ = add_quirk(lee, "Hiss", "d=1", on: [relic])
  drop_now(lee, relic)
  retire_now(lee, add_quirk(lee, "Gone", "e=1"))
  lee
}

fn figures(tab: BrowserTab) -> List<Text> { tab.texts(css(".stats dd")) }
fn rows(tab: BrowserTab, list: Str) -> List<Text> { tab.texts(css("{list} li > div")) }

test "ticking models shows what they'd free, and changes nothing" with test_tabs {
  play(() => {
    lee = with_models_to_drop()
    tab = lee.open_tab("/retire")
    expect figures(tab) == ["1", "0", "3"] and rows(tab, ".ready") == ["Q-4 Hiss"]
    expect tab.texts(css(".chooser li")) == ["Acme Box", "Acme Stick", "Acme TV frees 1"]
    expect rows(tab, ".held")[0] == "Q-3 Flicker Needed by Acme TV"

    tab.click(role(:checkbox, "Acme TV"))
    expect figures(tab) == ["1", "1", "2"]
    expect rows(tab, ".freed") == ["Q-3 Flicker Needed only by Acme TV"]
    expect rows(tab, ".held")
      == ["Q-2 Crash Needed by Acme Box", "Q-1 Stall Needed by Acme Box, Acme Stick"]
    expect tab.texts(css(".chooser li")) == ["Acme Box frees 1", "Acme Stick", "Acme TV"]

    tab.click("Tick the models that need Q-2")
    expect figures(tab) == ["1", "2", "1"]
    tab.click(role(:checkbox, "Acme TV"))
    expect tab.is_visible("Dropping these alone would free nothing.")
    expect rows(tab, ".held").size == 2
    expect model_now(lee, ModelId(1)).is_supported and model_now(lee, ModelId(2)).is_supported
  })
}

test "a model stays chosen while a search hides it" with test_tabs {
  play(() => {
    tab = with_models_to_drop().open_tab("/retire?drop=1")
    tab.type("Search models", "box")
    tab.click(role(:checkbox, "Acme Box"))
    expect figures(tab) == ["1", "2", "1"] and tab.is_visible("Drop 2 models")
  })
}

test "a lead drops the chosen models, and then retires just what they freed" with test_tabs {
  play(() => {
    lee = with_models_to_drop()
    tab = lee.open_tab("/retire?drop=1")
    tab.click(role(:checkbox, "Acme Box"))
    tab.click("Drop 2 models")
    tab.click("Drop")
    expect figures(tab) == ["3", "0", "1"] and tab.address() == "/retire"
    tab.click("Retire Q-4")
    tab.click(css("dialog button", text: "Retire"))
    tab.click("Retire all 2")
    tab.click(css("dialog button", text: "Retire"))
    expect figures(tab) == ["0", "0", "1"]
    expect [1, 2, 3, 4].map(id => is_retired(lee, QuirkId(id))) == [false, true, true, true]
  })
}

// Returns a lead. Q-1 and Q-2 are only on a dropped model, Q-3 is on none, and the TV is supported.
fn with_new_quirk() -> TestClient {
  (lee, _) = invited("lee", :lead)
  (relic, _) = (add_model(lee, "Relic"), add_model(lee, "TV"))
  for title in ["Stall", "Crash"] { _ = add_quirk(lee, title, "a=1", on: [relic]) }
  _ = add_quirk(lee, "Flicker", "b=1")
  drop_now(lee, relic)
  lee
}

test "a quirk that's on no model is listed apart, and Retire all leaves it" with test_tabs {
  play(() => {
    lee = with_new_quirk()
    (address, counts) = each(("/", "1 3 0 2"), ("/retire", "2 0 0"))
    tab = lee.open_tab(address)
    expect figures(tab).join(" ") == counts and rows(tab, ".ready") == ["Q-1 Stall", "Q-2 Crash"]
    expect rows(tab, ".unattached") == ["Q-3 Flicker"]
    tab.click("Retire all 2")
    tab.click(css("dialog button", text: "Retire"))
    expect [1, 2, 3].map(id => is_retired(lee, QuirkId(id))) == [true, true, false]

    anns = joined("ann").open_tab(address)
    expect rows(anns, ".unattached") == ["Q-3 Flicker"]
      and anns.count(css(".unattached button")) == 0
    anns.click(css(".unattached a"))
    expect anns.texts(css(".facts .status")) == ["On no model"]
    expect not anns.is_visible("Retire this workaround")
    pick(anns, "Find models", "Acme TV")
    anns.click("Attach")
    expect anns.texts(css(".facts .status")) == ["Needed"]
  })
}

test "Retire all is withdrawn if a colleague takes one of its quirks off its last model"
    with test_tabs {
  play(() => {
    (lee, ann) = (with_new_quirk(), joined("ann"))
    ann.send(Server.attachments.add([QuirkId(3)], [ModelId(1)]))
    tab = lee.open_tab("/retire")
    tab.click("Retire all 3")
    link = ann.send(Server.attachments.of_quirk(QuirkId(3)))[0].link
    ann.send(Server.attachments.remove(Seen.of(link)))
    expect becomes_true(15s, () => tab.count(css("dialog")) == 0)
    expect tab.is_visible("Retire all 2") and rows(tab, ".unattached") == ["Q-3 Flicker"]
    expect not [1, 2, 3].any(id => is_retired(lee, QuirkId(id)))
  })
}

test "a lead can retire a quirk that's on no model by itself" with test_tabs {
  play(() => {
    lee = with_new_quirk()
    (address, button) =
      each(("/", "Retire Q-3"), ("/retire", "Retire Q-3"), ("/quirks/3", "Retire this workaround"))

    tab = lee.open_tab(address)
    tab.click(button)
    tab.click(css("dialog button", text: "Retire"))
    expect [1, 2, 3].map(id => is_retired(lee, QuirkId(id))) == [false, false, true]
  })
}

test "a quirk that's on no model is among the workarounds in use" with test_tabs {
  play(() => {
    tab = with_new_quirk().open_tab("/")
    tab.click("Workarounds in use")
    expect tab.texts(css("tbody .status")) == ["On no model", "Ready to retire", "Ready to retire"]
  })
}

// What can have happened between a quirk and a model.
type Past = never_attached | supported | dropped | taken_off | deleted

fn attach_with_past(lee: TestClient, quirk: QuirkId, name: Str, past: Past) {
  model = add_model(lee, name)
  if past is not :never_attached { lee.send(Server.attachments.add([quirk], [model])) }
  if past is :dropped | :deleted { drop_now(lee, model) }
  if past is :taken_off {
    link = lee.send(Server.attachments.of_model(model))[0].link
    lee.send(Server.attachments.remove(Seen.of(link)))
  }

  if past is :deleted {
    seen = Seen.of(ModelDeletion { model: model_now(lee, model), quirk_ids: [quirk] })
    lee.send(Server.deleting.delete_model(seen))
  }
}

test "every screen calls a quirk ready only if it has models, and they've all been dropped"
    with test_tabs {
  set_time_limit(2m)
  play(() => {
    (lee, _) = invited("lee", :lead)
    var statuses = List<(Int, Text)>()
    for pasts in Past.all.flat_map(one => Past.all.map(other => [one, other])) {
      id = add_quirk(lee, "Odd", "a=1")
      for i, past in pasts { attach_with_past(lee, id, "{Int(id)}-{i}", past) }
      status = if pasts.has(:supported) {
        "Needed"
      } else if pasts.has(:dropped) {
        "Ready to retire"
      } else {
        "On no model"
      }

      statuses.push((Int(id), status))
    }

    tab = lee.open_tab("/quirks?sort=id")
    expect tab.texts(css("tbody .status")) == statuses.map(it => it.1)
    for (id, status) in statuses {
      tab.visit("/quirks/{id}")
      expect tab.texts(css(".facts .status")) == [status]
    }

    for address in ["/", "/retire"] {
      tab.visit(address)
      for (list, status) in [(".ready", "Ready to retire"), (".unattached", "On no model")] {
        expect rows(tab, list) == statuses.filter(it => it.1 == status).map(it => "Q-{it.0} Odd")
      }

      expect tab.texts(css("section > header button")) == ["Retire all 7"]
    }
  })
}

test "an engineer can read a shared plan, which follows the book, but can't act on it"
    with test_tabs {
  play(() => {
    lee = with_models_to_drop()
    tab = joined("ann").open_tab("/retire?drop=1-4-99-x")
    expect figures(tab) == ["1", "1", "2"] and tab.is_visible("Clear 1")
    expect not tab.is_visible("Drop 1 model") and tab.count(css(".ready button")) == 0
    lee.send(Server.attachments.add([QuirkId(3), QuirkId(4)], [ModelId(3)]))
    expect becomes_true(15s, () => figures(tab) == ["0", "0", "4"])
  })
}

test "the models that still need a workaround can all be read" with test_tabs {
  play(() => {
    ann = joined("ann")
    _ = add_quirk(ann, "Stall", "a=1", on: List.filled_by(8, i => add_model(ann, "KD-55XF900{i}")))
    tab = ann.open_tab("/retire")
    expect not tab.overflows_horizontally(css(".held small"))
    tab.click("2 more")
    expect tab.count(css(".held small a")) == 8
  })
}

test "an empty book has nothing to plan" with test_tabs {
  play(() => {
    tab = joined("ann").open_tab("/retire")
    expect figures(tab) == ["0", "0", "0"] and tab.is_visible("No supported model was found.")
  })
}
