import test_tabs { css }
import server/scenarios { anonymous, checkpoint }
import ./account
import ./helpers { id_of, invited, mailed_code, signed_in }
import ./main { play }
import ./people
import ./reset
import ./roles { Role }

test "an admin invites someone as a lead, demotes them, and disables them"
    with scenarios, test_tabs {
  play(() => {
    (office, since) = (signed_in("admin").open_tab("/account"), checkpoint())
    office.click("People")
    office.type("Their name", "ann")
    office.type("Their email", "ann@example.com")
    office.type("Their role", "lead")
    office.click("Invite")
    anonymous().send(Server.reset.set_password(mailed_code("ann", since), "a-password"))

    ann = signed_in("ann")
    expect ann.send(Server.people.list()).size == 2
    office.click("Make ann@example.com engineer")
    expect ann.send(Server.people.list()) fails e and e.kind is :forbidden
    office.click("Disable ann@example.com")
    expect ann.send(Server.people.list()) fails e and e.kind is :signed_out
  })
}

test "a lead can't give a role, or change their equals or an admin" with scenarios {
  play(() => {
    ((ann, _), _) = (invited("ann", :lead), invited("bo", :lead))
    inviting = Server.people.invite("cy", "cy@example.com", :lead)
    expect ann.send(inviting) fails e and e.kind is :forbidden
    for person in ann.send(Server.people.list()) {
      expect ann.send(Server.people.set_disabled(person.id, true)) fails e and e.kind is :forbidden
    }
  })
}

test "a lead can disable an engineer, but can't give them any role" with scenarios {
  play(() => {
    ((lee, _), (bo, bo_id)) = (invited("lee", :lead), invited("bo"))
    for role in Role.all {
      expect lee.send(Server.people.set_role(bo_id, role)) fails e and e.kind is :forbidden
    }

    expect not bo.send(Server.account.is_lead())
    lee.send(Server.people.set_disabled(bo_id, true))
    expect bo.send(Server.account.is_lead()) fails e and e.kind is :signed_out
  })
}

test "an admin can disable another, even the first, but not themselves" with scenarios {
  play(() => {
    ((ann, ann_id), first) = (invited("ann", :admin), signed_in("admin"))
    ann.send(Server.people.set_disabled(id_of(ann, "admin"), true))
    expect first.send(Server.people.list()) fails e and e.kind is :signed_out
    expect ann.send(Server.people.set_disabled(ann_id, true)) fails e and e.kind is :forbidden
  })
}

test "a lead or an admin can tell who has been disabled, whatever their role"
    with scenarios, test_tabs {
  play(() => {
    (viewer_role, role, is_disabled) =
      (each(Role.lead, Role.admin), each(Role.all), each(false, true))
    ((viewer, _), (_, id)) = (invited("lee", viewer_role), invited("max", role))
    if is_disabled {
      signed_in("admin").send(Server.people.set_disabled(id, true))
    }

    shown: Text = if is_disabled { "{role.name}, disabled" } else { role.name }
    expect viewer.open_tab("/people").texts(css(".list small"))
      == ["admin", viewer_role.name, shown]
  })
}
