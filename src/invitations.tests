import server/scenarios { TestClient, anonymous, checkpoint }
import ./account { address_of, mailed_code, signed_in }
import ./main { play }
import ./people { id_of, invited }
import ./reset
import ./roles { Role }

with scenarios

// Returns the code in their link.
fn invite(admin: TestClient, name: Str, role: Role) -> Text {
  since = checkpoint()
  admin.send(Server.people.invite(name, address_of(name), role))
  mailed_code(name, since)
}

fn is_accepted(code: Str) -> Bool {
  status = anonymous().post_call(Server.reset.set_password(code, "a-password")).status()
  expect status is 200 | 403
  status == 200
}

test "an admin's invitations to teach or be an admin end for good when he's disabled or demoted" {
  is_demoted = each(false, true)
  play(() => {
    ((max, max_id), admin) = (invited("Max", :admin), signed_in("admin"))
    (zed, vic) = (invite(max, "Zed", :admin), invite(max, "Vic", :admin))
    (yan, wes) = (invite(max, "Yan", :dancer), invite(max, "Wes", :dancer))
    max.send(Server.people.set_role(id_of(max, "Yan"), :teacher))
    expect is_accepted(vic)
    (removing, restoring) = if is_demoted {
      (Server.people.set_role(max_id, :teacher), Server.people.set_role(max_id, :admin))
    } else {
      (Server.people.set_disabled(max_id, true), Server.people.set_disabled(max_id, false))
    }

    for call in [removing, restoring] {
      admin.send(call)
      expect not is_accepted(zed) and not is_accepted(yan)
      expect admin.send(Server.people.list()).map(it => it.name) == ["Admin", "Max", "Vic", "Wes"]
    }

    expect is_accepted(wes) and signed_in("Vic").send(Server.account.me()).is_admin
    expect is_accepted(invite(admin, "Zed", :dancer))
    expect not signed_in("Zed").send(Server.account.me()).may_teach
  })
}
