// An invitation ends when its sender is disabled or demoted.
import random
import tasks
import test_tabs
import server/scenarios { TestClient, anonymous, checkpoint, kill, start, wait }
import ./account
import ./helpers { id_of, invited, mailed_code, signed_in }
import ./main { play }
import ./people
import ./reset
import ./roles { Role }

with scenarios

// Returns the code in their link.
fn send_link(sender: TestClient, name: Str, role: Role) -> Text {
  since = checkpoint()
  sender.send(Server.people.invite(name, "{name}@example.com", role))
  mailed_code(name, since)
}

fn link_works(code: Str) -> Bool {
  anonymous().send(Server.reset.set_password(code, "a-password")) catch error {
    expect error.code == "bad-link"
    return false
  }

  true
}

test "disabling or demoting an admin ends their invitations for good, and no others"
    with test_tabs {
  play(() => {
    ((bea, _), (lee, _)) = (invited("bea", :admin), invited("lee", :lead))
    cys_link = send_link(bea, "cy", :admin)
    expect link_works(send_link(bea, "di", :engineer))
    eds_link = send_link(lee, "ed", :engineer)
    kill()
    start([])

    office = signed_in("admin").open_tab("/people")
    for button in each(
      ["Disable bea@example.com", "Enable bea@example.com"],
      ["Make bea@example.com lead", "Make bea@example.com admin"],
    ) {
      office.click(button)
      expect not link_works(cys_link) and not office.screen().contains("cy@example.com")
    }

    expect signed_in("di").send(Server.account.my_name()) == "di" and link_works(eds_link)
    new_link = send_link(signed_in("bea"), "cy", :admin)
    expect not link_works(cys_link) and link_works(new_link)
  })
}

test "an invitation ends even if it has expired or been disabled, and can't be mailed again" {
  play(() => {
    (bea, bea_id) = invited("bea", :admin)
    _ = send_link(bea, "cy", :admin)
    match each(0..3) {
      0 => wait(1h)
      1 => wait(200h)
      else => bea.send(Server.people.set_disabled(id_of(bea, "cy"), true))
    }

    (admin, since) = (signed_in("admin"), checkpoint())
    admin.send(Server.people.set_disabled(bea_id, true))
    anonymous().send(Server.reset.send_link("cy@example.com"))
    wait(1m)
    expect since.outgoing_calls("MAIL cy@example.com").is_empty()
    expect not admin.send(Server.people.list()).any(person => person.is_invited)
  })
}

test "if disabling someone races with their inviting, or a guest's accepting, no link is left" {
  set_time_limit(5m)
  play(() => {
    (admin, (bea, bea_id)) = (signed_in("admin"), invited("bea", :admin))
    accepting = Server.reset.set_password(send_link(bea, "cy", :admin), "a-password")
    simulate(only: [], () => {
      replies = tasks.map_index(3, i => match i {
        0 => anonymous().post_call(accepting)
        1 => bea.post_call(Server.people.invite("di", "di@example.com", :admin))
        else => admin.post_call(Server.people.set_disabled(bea_id, true))
      })

      everyone = admin.send(Server.people.list())
      expect replies[2].status() == 200 and not everyone.any(person => person.is_invited)
      expect everyone.any(person => person.name == "cy") == (replies[0].status() == 200)
    })
  })
}

// ## Made-up steps

const senders: List<Text> = ["bea", "max"]
const guests: List<Text> = ["cy", "di", "ed"]

data Link { guest: Text, sender: Text, code: Text }

// What should be so, by NOTES.md. `live` has the one link that works for each guest who has one.
type Office {
  roles: Map<Text, Role> = Map(),
  disabled: Set<Text> = Set(),
  live: Map<Text, Link> = Map(),
  ended: List<Link> = [],
}

fn Office.end_links(edit self, is_ended: fn(Link) -> Bool) {
  @ended.append(@live.values().filter(is_ended))
  @live.retain((_, link) => not is_ended(link))
}

// Only a lead or an admin invites, only an admin gives a role, and a lead only changes engineers.
fn Office.may_invite(self, sender: Text, guest: Text, role: Role) -> Bool {
  is_for_lead = role is :engineer and (not @live.has(guest) or @roles.get(guest) == :engineer)
  not @disabled.has(sender)
    and (@roles.get(sender) == :admin or (@roles.get(sender) == :lead and is_for_lead))
}

test "a link works until it's replaced or deleted, or its sender is disabled or demoted" (
  seed: Int,
) {
  set_time_limit(5m)
  play(() => {
    var rng = random.new(seed), office = Office {}
    admin = signed_in("admin")
    for sender in senders {
      _ = invited(sender, :admin)
      office.roles[sender] = :admin
    }

    for _ in 0..20 {
      (sender, guest) = (senders[rng.below(2)], guests[rng.below(3)])
      role = Role.all[rng.below(3)]
      match rng.below(10) {
        0 => {
          admin.send(Server.people.set_disabled(id_of(admin, sender), true))
          office.disabled.add(sender)
          office.end_links(link => link.sender == sender)
        }
        1 | 2 => {
          admin.send(Server.people.set_disabled(id_of(admin, sender), false))
          _ = office.disabled.swap_remove(sender)
        }
        3 | 4 => {
          admin.send(Server.people.set_role(id_of(admin, sender), role))
          if Int(role) < Int(office.roles.get(sender) else panic("they have one")) {
            office.end_links(link => link.sender == sender)
          }

          office.roles[sender] = role
        }
        5 => if office.live.has(guest) {
          admin.send(Server.people.withdraw(id_of(admin, guest)))
          office.end_links(link => link.guest == guest)
        }
        else => if office.may_invite(sender, guest, role) {
          office.end_links(link => link.guest == guest)
          office.live[guest] = Link {
            guest,
            sender,
            code: send_link(signed_in(sender), guest, role),
          }

          office.roles[guest] = role
        }
      }

      waiting = admin.send(Server.people.list()).filter(person => person.is_invited)
      expect waiting.map(person => person.name).sorted() == office.live.keys().sorted()
    }

    for link in office.ended { expect not link_works(link.code) }
    for _, link in office.live { expect link_works(link.code) }
  })
}
