import test_tabs { css, open_tab }
import server/scenarios { anonymous, checkpoint, wait }
import ./helpers { joined, sign_in_by_form }
import ./main { play }

test "signing in takes the right password, which its owner can change" with scenarios, test_tabs {
  play(() => {
    (_, tab) = (joined("ann"), open_tab("/"))
    sign_in_by_form(tab, "ann", "a-wrong-one")
    expect tab.is_visible("Those details don't match an account.")
    sign_in_by_form(tab, "ann", "a-password")
    tab.visit("/account")
    tab.type("Current password", "a-password")
    tab.type("New password", "another-password")
    tab.click("Change password")
    expect tab.is_visible("Your password has been changed.")
  })
}

test "a visitor is told to ask for an invitation, and a request to join is refused with no mail"
    with scenarios, test_tabs {
  play(() => {
    (tab, since) = (open_tab("/"), checkpoint())
    expect tab.is_visible("New to the team? Ask a lead to invite you.")
    expect tab.texts(css("button, a"))
      == ["The Device Quirk Book", "Sign in", "Forgot your password?"]
    for code in [none, some(""), some("k7qm-2x9d-ht4b")] {
      joining = Server.account.join("ann", "ann@example.com", "a-password", code)
      expect anonymous().send(joining) fails e
        and e.kind is :forbidden
        and e.message == "You need an invitation to join."
    }

    wait(1m)
    expect since.outgoing_calls("MAIL ann@example.com").is_empty()
    expect anonymous().send(Server.account.sign_in("ann@example.com", "a-password")) fails _
  })
}
