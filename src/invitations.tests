// An invitation ends when its sender is disabled or demoted.
import test_tabs
import server/scenarios { TestClient, anonymous, checkpoint, kill, start }
import ./account { mailed_code, signed_in }
import ./main { play }
import ./people { invited }
import ./reset
import ./roles { Role }

with scenarios

// Returns the code in their link.
fn send_link(sender: TestClient, name: Str, role: Role) -> Text {
  since = checkpoint()
  sender.send(Server.people.invite(name, "{name}@example.com", role))
  mailed_code(name, since)
}

fn link_works(code: Str) -> Bool {
  anonymous().send(Server.reset.set_password(code, "a-password")) catch error {
    expect error.code == "bad-link"
    return false
  }

  true
}

test "disabling or demoting an admin ends their invitations for good, and no others"
    with test_tabs {
  play(() => {
    ((bea, _), (lee, _)) = (invited("bea", :admin), invited("lee", :lead))
    cys_link = send_link(bea, "cy", :admin)
    expect link_works(send_link(bea, "di", :engineer))
    eds_link = send_link(lee, "ed", :engineer)
    kill()
    start([])

    office = signed_in("admin").open_tab("/people")
    for button in each(
      ["Disable bea@example.com", "Enable bea@example.com"],
      ["Make bea@example.com lead", "Make bea@example.com admin"],
    ) {
      office.click(button)
      expect not link_works(cys_link) and not office.screen().contains("cy@example.com")
    }

    expect signed_in("di").send(Server.account.my_name()) == "di" and link_works(eds_link)
    new_link = send_link(signed_in("bea"), "cy", :admin)
    expect not link_works(cys_link) and link_works(new_link)
  })
}
