import tasks
import server/scenarios { TestClient, anonymous, checkpoint, kill, start }
import ./account { address_of, mailed_code, signed_in }
import ./main { play }
import ./people { id_of, invited }
import ./reset
import ./roles { Role }

with scenarios

// Returns the code in their link.
fn invite(admin: TestClient, name: Str, role: Role) -> Text {
  since = checkpoint()
  admin.send(Server.people.invite(name, address_of(name), role))
  mailed_code(name, since)
}

fn is_accepted(code: Str) -> Bool {
  reply = anonymous().post_call(Server.reset.set_password(code, "a-password"))
  expect reply.status() == 200 or reply.contains("This link has been used or has expired.")
  reply.status() == 200
}

test "an admin's invitations to teach or be an admin end for good when he's disabled or demoted" {
  is_demoted = each(false, true)
  play(() => {
    ((max, max_id), admin) = (invited("Max", :admin), signed_in("admin"))
    (zed, vic) = (invite(max, "Zed", :admin), invite(max, "Vic", :admin))
    (yan, wes) = (invite(max, "Yan", :dancer), invite(max, "Wes", :dancer))
    max.send(Server.people.set_role(id_of(max, "Yan"), :teacher))
    expect is_accepted(vic)
    (removing, restoring) = if is_demoted {
      (Server.people.set_role(max_id, :teacher), Server.people.set_role(max_id, :admin))
    } else {
      (Server.people.set_disabled(max_id, true), Server.people.set_disabled(max_id, false))
    }

    for call in [removing, restoring] {
      admin.send(call)
      expect not is_accepted(zed) and not is_accepted(yan)
      expect admin.send(Server.people.list()).map(it => it.name) == ["Admin", "Max", "Vic", "Wes"]
    }

    expect is_accepted(wes) and signed_in("Vic").send(Server.account.me()).is_admin
    expect is_accepted(invite(admin, "Zed", :dancer))
    expect not signed_in("Zed").send(Server.account.me()).may_teach
  })
}

test "an invitation belongs to the admin who last sent it or changed its role" {
  play(() => {
    ((max, max_id), admin) = (invited("Max", :admin), signed_in("admin"))
    for name in ["Resent", "Promoted", "Lowered", "Same", "Hidden"] {
      _ = invite(max, name, :teacher)
    }

    _ = invite(admin, "Resent", :teacher)
    for (name, role) in [("Promoted", Role.admin), ("Lowered", :dancer), ("Same", :teacher)] {
      admin.send(Server.people.set_role(id_of(admin, name), role))
    }

    max.send(Server.people.set_disabled(id_of(max, "Hidden"), true))
    admin.send(Server.people.set_disabled(max_id, true))
    expect admin.send(Server.people.list()).map(it => it.name)
      == ["Admin", "Max", "Resent", "Promoted", "Lowered"]
  })
}

test "an admin who is being disabled leaves no invitation behind, whichever call comes first" {
  play(() => {
    ((max, max_id), admin) = (invited("Max", :admin), signed_in("admin"))
    calls = [
      (anonymous(), Server.reset.set_password(invite(max, "Zed", :admin), "a-password")),
      (copy admin, Server.people.set_disabled(max_id, true)),
      (copy max, Server.people.invite("Yan", address_of("Yan"), :admin)),
    ]
    replies = simulate(only: [], () => tasks.map_index(3, i => calls[i].0.post_call(calls[i].1)))
    expect replies.map(it => it.status()) is [200 | 400, 200, 200 | 401]
    others = admin.send(Server.people.list())[2..].map(it => copy it.name)
    expect others.join(", ") == if replies[0].status() == 200 { "Zed" } else { "" }
  })
}

type Admin = max | mia
type Guest = zed | yan
type Change = invite(Role) | set_role(Role) | withdraw | accept

// An admin who loses his access gets it back at once, so that he can go on.
type Step = change(Admin, Guest, Change) | disable(Admin) | give_role(Admin, Role) | restart
type Steps = List<Step> where it.size <= 12

// `link` is none once they've accepted.
data Account { role: Role, given_by: Admin, link: Text? }

// `accounts` is the model, which has a place for each guest.
data Office { owner: TestClient, accounts: List<Account?> }

test "People and each link agree with a plain model of whose an invitation is" (
  first_roles: [Role; 2],
  steps: Steps,
  leaver: Admin,
) {
  set_time_limit(120s)
  play(() => {
    for admin in Admin.all { _ = invited(admin.name, :admin) }
    var office = Office { owner: signed_in("admin"), accounts: [none, none] }
    for at, role in first_roles { office.check(:change(:max, Guest.all[at], :invite(role))) }
    for step in steps { office.check(step) }
    office.check(:disable(leaver))
    for guest in Guest.all { office.check(:change(:max, guest, :accept)) }
  })
}

fn Office.check(edit self, step: Step) {
  match step {
    :change(admin, guest, change) => @change(admin, guest, change)
    :disable(admin) => {
      id = id_of(@owner, admin.name)
      for is_disabled in [true, false] { @owner.send(Server.people.set_disabled(id, is_disabled)) }
      @expect_ended(admin)
    }
    :give_role(admin, role) => {
      id = id_of(@owner, admin.name)
      for given in [role, :admin] { @owner.send(Server.people.set_role(id, given)) }
      if role is not :admin { @expect_ended(admin) }
    }
    :restart => {
      kill()
      start([])
    }
  }

  everyone = @owner.send(Server.people.list())
  for at, guest in Guest.all {
    expect everyone.first_where(it => it.email == address_of(guest.name))?.role
      == @accounts[at]?.role
  }
}

fn Office.change(edit self, admin: Admin, guest: Guest, change: Change) {
  client = signed_in(admin.name)
  @accounts[Int(guest)] = match (change, copy @accounts[Int(guest)]) {
    (:invite(role), none | some(Account { link: some(_), .. })) => Account {
      role,
      given_by: admin,
      link: invite(client, guest.name, role),
    }
    (:set_role(role), some(account)) => {
      client.send(Server.people.set_role(id_of(client, guest.name), role))
      if role == account.role { account } else { Account { ..account, role, given_by: admin } }
    }
    (:withdraw, some(Account { link: some(_), .. })) => {
      client.send(Server.people.withdraw(id_of(client, guest.name)))
      none
    }
    (:accept, some(Account { role, given_by, link: some(code) })) => {
      expect is_accepted(code)
      Account { role, given_by, link: none }
    }
    (_, unchanged) => unchanged
  }
}

fn Office.expect_ended(edit self, admin: Admin) {
  for edit account in @accounts {
    some(Account { role: :teacher | :admin, given_by, link: some(code) }) =
      copy account else continue
    if given_by != admin { continue }
    expect not is_accepted(code)
    account = none
  }
}
