import test_tabs
import server/scenarios { TestClient, anonymous, checkpoint }
import ./account { joined, mailed_code, signed_in }
import ./fixtures { table_rows }
import ./main { play }
import ./people
import ./reset
import ./roles { Role }

// Returns someone whom the admin has invited, and their account's id.
pub fn invited(name: Str, role: Role = :shopper) -> (TestClient, Text) {
  (admin, since) = (signed_in("admin"), checkpoint())
  admin.send(Server.people.invite(name, "{name}@example.com", role))
  anonymous().send(Server.reset.set_password(mailed_code(name, since), "a-password"))
  (signed_in(name), id_of(admin, name))
}

pub fn id_of(staff: TestClient, name: Str) -> Text {
  everyone = staff.send(Server.people.list())
  copy (everyone.first_where(it => it.email == "{name}@example.com") else panic("not listed")).id
}

test "an admin invites someone as an agent, demotes them, and disables them"
    with scenarios, test_tabs {
  play(() => {
    (office, since) = (signed_in("admin").open_tab("/promotions"), checkpoint())
    office.click("People")
    office.click("Invite someone")
    office.type("Their name", "ann")
    office.type("Their email", "ann@example.com")
    office.type("Their role", "agent")
    office.click("Invite")
    anonymous().send(Server.reset.set_password(mailed_code("ann", since), "a-password"))

    ann = signed_in("ann")
    expect ann.send(Server.people.list()).size == 2
    office.click("Change ann@example.com")
    office.click("Make shopper")
    expect ann.send(Server.people.list()) fails e and e.kind is :forbidden
    office.click("Change ann@example.com")
    office.click("Disable")
    expect table_rows(office)
      == ["Admin | admin@example.com | Admin | ", "ann Disabled | ann@example.com | Shopper | "]
    expect ann.send(Server.people.list()) fails e and e.kind is :signed_out
  })
}

test "an agent can't give a role, or change their equals or an admin" with scenarios {
  play(() => {
    ((ann, _), _) = (invited("ann", :agent), invited("bo", :agent))
    inviting = Server.people.invite("cy", "cy@example.com", :agent)
    expect ann.send(inviting) fails e and e.kind is :forbidden
    for person in ann.send(Server.people.list()) {
      expect ann.send(Server.people.set_disabled(person.id, true)) fails e and e.kind is :forbidden
    }
  })
}

test "a lead can't take away the role that someone has been invited to" with scenarios {
  play(() => {
    ((lee, _), admin) = (invited("lee", :lead), signed_in("admin"))
    admin.send(Server.people.invite("gus", "gus@example.com", :agent))
    expect lee.send(Server.people.invite("gus", "gus@example.com", :shopper)) fails e
      and e.message == "They've been invited to the team, so only an admin can invite them again."
    expect admin.send(Server.people.list()).map(it => it.role) == [Role.admin, :lead, :agent]
  })
}

test "an agent invites a shopper twice, and an admin then invites them as a lead" with scenarios {
  play(() => {
    ((gus, _), admin) = (invited("gus", :agent), signed_in("admin"))
    for _ in 0..2 {
      gus.send(Server.people.invite("ann", "ann@example.com", :shopper))
    }

    expect admin.send(Server.people.list()).map(it => it.role) == [Role.admin, :agent, :shopper]
    admin.send(Server.people.invite("ann", "ann@example.com", :lead))
    expect admin.send(Server.people.list()).map(it => it.role) == [Role.admin, :agent, :lead]
  })
}

test "a withdrawn invitation's link is refused, and its address is free to join"
    with scenarios, test_tabs {
  play(() => {
    (tab, since) = (invited("gus", :agent).0.open_tab("/people"), checkpoint())
    tab.click("Invite someone")
    tab.type("Their name", "Di")
    tab.type("Their email", "di@example.com")
    tab.click("Invite")
    code = mailed_code("di", since)
    expect table_rows(tab).last() == "Di Invited | di@example.com | Shopper | "

    tab.click("Change di@example.com")
    tab.click("Withdraw invitation")
    expect table_rows(tab)
      == ["Admin | admin@example.com | Admin | ", "gus | gus@example.com | Agent | "]
    expect anonymous().send(Server.reset.set_password(code, "a-password")) fails e
      and e.kind is :invalid
    expect joined("di").send(Server.account.me()).role is :shopper
  })
}

test "an admin can disable another, even the first, but not themselves" with scenarios {
  play(() => {
    ((ann, ann_id), first) = (invited("ann", :admin), signed_in("admin"))
    ann.send(Server.people.set_disabled(id_of(ann, "admin"), true))
    expect first.send(Server.people.list()) fails e and e.kind is :signed_out
    expect ann.send(Server.people.set_disabled(ann_id, true)) fails e and e.kind is :forbidden
  })
}
