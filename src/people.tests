import test_tabs { css, open_tab }
import server/scenarios { TestClient, anonymous, checkpoint }
import ./account { address_of, mailed_code, signed_in }
import ./main { play }
import ./people
import ./reset
import ./roles { Role }
import ./studio { posted }

// Returns someone whom the admin has invited, and their account's id.
pub fn invited(name: Str, role: Role = :dancer) -> (TestClient, Text) {
  (admin, since) = (signed_in("admin"), checkpoint())
  admin.send(Server.people.invite(name, address_of(name), role))
  anonymous().send(Server.reset.set_password(mailed_code(name, since), "a-password"))
  (signed_in(name), id_of(admin, name))
}

pub fn id_of(staff: TestClient, name: Str) -> Text {
  everyone = staff.send(Server.people.list())
  copy (everyone.first_where(it => it.email == address_of(name)) else panic("not listed")).id
}

test "an admin invites someone as a teacher, demotes them, and disables them"
    with scenarios, test_tabs {
  play(() => {
    (office, since) = (signed_in("admin").open_tab("/account"), checkpoint())
    office.click("People")
    office.click("Invite someone")
    office.type("Their name", "ann")
    office.type("Their email", "ann@example.com")
    office.type("Their role", "teacher")
    office.click("Invite")
    anonymous().send(Server.reset.set_password(mailed_code("ann", since), "a-password"))

    ann = signed_in("ann")
    expect ann.send(Server.people.list()).size == 2
    office.click("Change ann@example.com")
    office.click("Make dancer")
    expect ann.send(Server.people.list()) fails e and e.kind is :forbidden
    office.click("Change ann@example.com")
    office.click("Disable")
    office.click("Yes, disable")
    expect ann.send(Server.people.list()) fails e and e.kind is :signed_out
  })
}

test "a teacher can't give a role, or change another teacher or an admin" with scenarios {
  play(() => {
    ((ann, _), _) = (invited("ann", :teacher), invited("bo", :teacher))
    inviting = Server.people.invite("cy", "cy@example.com", :teacher)
    expect ann.send(inviting) fails e and e.kind is :forbidden
    for person in ann.send(Server.people.list()) {
      expect ann.send(Server.people.set_disabled(person.id, true)) fails e and e.kind is :forbidden
    }
  })
}

test "a teacher can't change a role, even by inviting someone again" with scenarios {
  play(() => {
    ((ann, _), _, admin) = (invited("ann", :teacher), invited("bo"), signed_in("admin"))
    admin.send(Server.people.invite("cy", "cy@example.com", :teacher))
    before = admin.send(Server.people.list())
    for person in before {
      for role in Role.all {
        expect ann.send(Server.people.set_role(person.id, role)) fails e and e.kind is :forbidden
      }

      expect ann.send(Server.people.invite("Someone else", person.email, :dancer)) fails _
      expect ann.send(Server.people.withdraw(person.id)) fails _
    }

    expect admin.send(Server.people.list()) == before
  })
}

test "an admin can disable another, even the first, but not themselves" with scenarios {
  play(() => {
    ((ann, ann_id), first) = (invited("ann", :admin), signed_in("admin"))
    ann.send(Server.people.set_disabled(id_of(ann, "admin"), true))
    expect first.send(Server.people.list()) fails e and e.kind is :signed_out
    expect ann.send(Server.people.set_disabled(ann_id, true)) fails e and e.kind is :forbidden
  })
}

test "a teacher can withdraw a dancer's invitation that an admin has disabled" with scenarios {
  play(() => {
    ((tess, _), admin) = (invited("Tess", :teacher), signed_in("admin"))
    tess.send(Server.people.invite("Cy", "cy@example.com", :dancer))
    admin.send(Server.people.set_disabled(id_of(admin, "Cy"), true))
    tess.send(Server.people.withdraw(id_of(tess, "Cy")))
    expect tess.send(Server.people.list()).map(it => it.name) == ["Admin", "Tess"]
  })
}

test "a teacher can't disable or enable a dancer, but can still invite one or remove one"
    with scenarios, test_tabs {
  play(() => {
    (class, admin, (_, bo_id)) = (posted(), signed_in("admin"), invited("Bo"))
    ann = class.add("Ann", :lead)
    admin.send(Server.people.set_disabled(bo_id, true))
    for (id, is_disabled) in [(id_of(admin, "Ann"), true), (bo_id, false)] {
      expect class.tess.send(Server.people.set_disabled(id, is_disabled)) fails e
        and e.kind is :forbidden
    }

    class.tess.send(Server.people.invite("Cy", "cy@example.com", :dancer))
    tab = class.tess.open_tab("/people")
    expect not tab.is_visible("Change ann@example.com")
    expect not tab.is_visible("Change bo@example.com")
    tab.click("Change cy@example.com")
    expect tab.texts(css("[role=menuitem]")) == ["Withdraw invitation"]
    tab.click("Withdraw invitation")
    expect tab.texts(css("tbody tr > :first-child")) == ["Admin", "Ann", "Bo", "Tess"]

    class.tess.send(class.removing_first())
    expect class.seen_by(ann).mine is none
  })
}
