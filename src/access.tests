import calls { Edit, Seen }
import server/access_test { Customer }
import server/scenarios { TestClient, anonymous }
import server/two_worlds
import ../share/model { ModelDetails, ModelId }
import ../share/quirk { QuirkDetails, QuirkId, QuirkRef }
import ./deleting { ModelDeletion }
import ./helpers {
  add_model, add_quirk, clash_now, comeback_now, invited, joined, model_now, setting_now,
  settings_from, signed_in,
}
import ./main { play }
import ./models
import ./people
import ./quirks { NewQuirk }
import ./renaming
import ./rulings { TickedClash }
import ./sample
import ./support { Comeback }
import ./retiring

// The team shares the book, so this mainly checks that each role is kept to its own routes, and
// that someone who has left is shut out. It finds each export by itself.
test "each route keeps users apart" with scenarios {
  set_time_limit(5m)
  access_test.run(play, set_up_users, [
    :shared("/_calls/account/join"),
    :shared("/_calls/reset/*"),
    :shared("/_calls/attachments/*"),
    :shared("/_calls/clashes/*"),
    :shared("/_calls/deleting/*"),
    :shared("/_calls/history/*"),
    :shared("/_calls/lapsing/*"),
    :shared("/_calls/models/*"),
    :shared("/_calls/quirks/*"),
    :shared("/_calls/renaming/*"),
    :shared("/_calls/retiring/*"),
    :shared("/_calls/rulings/*"),
    :shared("/_calls/sample/*"),
    :shared("/_calls/sheets/*"),
    :shared("/_calls/support/*"),
  ])
}

// The test above lets a `:shared` route send anything. This one plays a scene twice, changing only
// a secret, and fails if any route then sends an outsider something different.
test "only leads can tell what a member's email address is" with scenarios {
  set_time_limit(5m)
  two_worlds.run(play, worlds => {
    (admin, (bo, _)) = (signed_in("admin"), invited("bo"))
    _ = worlds.secretly_either(
      owner: admin,
      outsiders: [bo, anonymous()],
      () => admin.post_call(Server.people.invite("Ann", "ann@example.com", :engineer)),
      () => admin.post_call(Server.people.invite("Ann", "amy@example.com", :engineer)),
    )

    // The test can't get these calls to work by itself.
    tv = add_model(bo, "TV")
    restoring = Server.support.restore(comeback_now(bo, tv))
    clash = new_clash(bo, tv)
    renaming = Server.renaming.rename(setting_now(bo, "hdr"), "HDR")
    for outsider in [copy bo, anonymous()] {
      try_ruling(outsider, clash)
      _ = outsider.post_call(restoring)
      _ = outsider.post_call(renaming)
      _ = outsider.post_call(Server.sample.load())
    }
  })
}

test "neither a visitor nor someone who has left can tell what's in the book" with scenarios {
  set_time_limit(5m)
  two_worlds.run(play, worlds => {
    (admin, (leaver, leaver_id)) = (signed_in("admin"), invited("bo"))
    admin.send(Server.people.set_disabled(leaver_id, true))
    tv = add_model(admin, "TV")
    stall = QuirkDetails { title: "Stall", settings: settings_from("buffer=20") }
    _ = worlds.secretly(
      owner: admin,
      outsiders: [leaver, anonymous()],
      () => admin.post_call(Server.quirks.add(NewQuirk { details: stall, model_ids: [tv] })),
    )

    // The test can't get these calls to work by itself.
    (model, clash) = (model_now(admin, tv), new_clash(admin, tv))
    for outsider in [copy leaver, anonymous()] {
      try_ruling(outsider, clash)
      _ = outsider.post_call(Server.deleting.delete_model(Seen.of(ModelDeletion {
        model,
        quirk_ids: [],
      })))

      _ = outsider.post_call(Server.support.restore(Seen.of(Comeback { model, retired: [] })))
      _ = outsider.post_call(Server.retiring.retire(Seen.of([
        QuirkRef { id: QuirkId(1), title: "Stall", is_retired: false },
      ])))
      _ = outsider.post_call(Server.sample.load())
    }
  })
}

fn new_clash(member: TestClient, id: ModelId) -> Seen<TickedClash> {
  for value in ["on", "off"] { _ = add_quirk(member, "Flicker", "hdr={value}", on: [id]) }
  clash_now(member, [id], setting: "hdr")
}

fn try_ruling(outsider: TestClient, clash: Seen<TickedClash>) {
  _ = outsider.post_call(Server.rulings.rule(clash, "on", "It works"))
  _ = outsider.post_call(Server.rulings.withdraw(clash))
}

const only_for_the_team = """
  /_calls/* except /_calls/account/join /_calls/account/sign_in /_calls/reset/* /_calls/sign_out
  """

const only_for_leads = """
  /_calls/deleting/* /_calls/support/* /_calls/retiring/retire /_calls/rulings/* /_calls/sample/load
  /_calls/renaming/rename
  """

// List what a lower role may use after `except`, so that a route that's added later is refused too.
const only_for_admins = """
  /_calls/people/* except /_calls/people/list /_calls/people/invite /_calls/people/withdraw
  /_calls/people/set_disabled
  """

// This is called for each of two users, on one server. If the test can't make an export work, it
// prints a line to add here, and a release waits for that.
fn set_up_users(name: Str) -> Customer {
  (user, signed_out, admin) = (joined(name), joined("old-{name}"), signed_in("admin"))
  expect signed_out.post("/_calls/sign_out", "").status() == 204
  ((clerk, _), (leaver, leaver_id)) =
    (invited("clerk-{name}", :lead), invited("left-{name}", :lead))
  was = ModelDetails { maker: "Acme", name: "TV of {name}", year: 2019 }
  tv = user.send(Server.models.add(was))
  _ = user.send(Server.models.update(tv, Edit.of(was, ModelDetails { ..was, year: 2020 })))
  _ = add_quirk(user, "Stall", "buffer=20", on: [tv])
  admin.send(Server.people.set_disabled(leaver_id, true))
  Customer {
    people: [copy user],
    staff: [copy admin, copy clerk],  // They may see every user's data.
    staff_only: ["/_calls/people/*"],
    refused: [
      (signed_out, "/_calls/account/my_name"),
      (leaver, only_for_the_team),
      (clerk, only_for_admins),
      (copy user, only_for_leads),
    ],
  }
}
