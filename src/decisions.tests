// Scenes of the questions that are asked before something is dropped, retired or deleted.
import test_tabs { css }
import server/scenarios { TestClient, wait }
import ./helpers { add_model, add_quirk, drop_now, invited, retire_now }
import ./history
import ./main { play }

with scenarios

// Returns a lead. The TV and the box are supported, and the relic has been dropped. Q-1 is needed,
// Q-2 and Q-3 are ready to retire, and Q-4 and Q-5 have been retired.
fn with_things_to_decide() -> TestClient {
  (lee, _) = invited("lee", :lead)
  (tv, _, relic) = (add_model(lee, "TV"), add_model(lee, "Box"), add_model(lee, "Relic"))
  drop_now(lee, relic)
  _ = add_quirk(lee, "Stall", "a=1", on: [relic, tv])
  _ = (add_quirk(lee, "Crash", "b=1", on: [relic]), add_quirk(lee, "Flicker", "c=1", on: [relic]))
  for title in ["Hiss", "Blur"] { retire_now(lee, add_quirk(lee, title, "d=1", on: [relic])) }
  lee
}

fn count_changes(member: TestClient) -> Int {
  member.send(Server.history.page(:everything, "")).entries[0].number
}

table Question | path: Str          | button: Str            | wording: Str {
  drop         | "/retire?drop=1-2" | "Drop 2 models"        | "Drop Acme Box, Acme TV?"
  restore      | "/models/3"        | "Support again"        | "has them: Q-4 Hiss; Q-5 Blur."
  retire       | "/retire"          | "Retire all 2"         | "Retire Q-2, Q-3?"
  detach       | "/quirks/1"        | "Take Q-1 off Acme TV" | "Take Q-1 off Acme TV?"
  delete_model | "/models/3"        | "Delete…"              | "Delete Acme Relic?"
  delete_quirk | "/quirks/4"        | "Delete…"              | "Delete Q-4?"
}

test "each question names all that it's about, and Cancel changes nothing" with test_tabs {
  set_time_limit(2m)
  play(() => {
    lee = with_things_to_decide()
    (tab, changes) = (lee.open_tab("/"), count_changes(lee))
    for question in Question.all {
      tab.visit(question.path)
      tab.click(question.button)
      expect tab.has_text(css("dialog"), question.wording)
      tab.click("Cancel")
      wait(1s)
      expect count_changes(lee) == changes and tab.count(css("dialog")) == 0
    }
  })
}

test "a quirk isn't offered for retiring while any of its models is supported" with test_tabs {
  play(() => {
    tab = with_things_to_decide().open_tab("/quirks/1")
    expect tab.texts(css(".attached a")) == ["Acme Relic (dropped)", "Acme TV"]
    expect tab.is_visible("Needed") and not tab.is_visible("Retire this workaround")
  })
}
