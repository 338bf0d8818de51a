// What teachers and admins do to other people's accounts. A teacher can invite a dancer, and
// withdraw such an invitation. The rest is for admins, who can also demote or disable each other.
// Nobody can change their own account, so an admin is always left.
//
// Nothing here sets a password or an address, since whoever can do that can sign in as anyone, and
// read what's private to them. People choose their own passwords, by a link that's mailed to them.
import fields
import server/backend { After, Staff, Tx, User }
import server/members
import server/password_reset
import ./access
import ./account
import ./account { UserName }
import ./account_mail
import ./class_promises { changes_just, has_left, is_on, is_open }
import ./disabling
import ./roles
import ./roles { Role }
import ./state { database, State }

// If the role went to whoever joined first, a stranger could take over a new server. If no admin
// can sign in, a new ADMIN_EMAIL adds another, who can then disable the old ones.
pub fn add_first_admin() {
  members.add_admin_from_env_with(
    "ADMIN_EMAIL",
    "ADMIN_PASSWORD",
    database,
    Role.admin.rank(),
    (draft, admin) => { draft.state.names.insert(admin.id, "Admin") },
  )
}

pub data Person {
  key id: Text,
  name: Text,
  email: Text,
  role: Role,
  is_invited: Bool,
  is_disabled: Bool,
  may_change: Bool,
}

pub Person is fields.Fields

export query list(staff: Staff) -> List<Person> {
  database.members().list().items.map(member => Person {
    id: member.id,
    name: account.name_of(database.state(), member.id),
    email: member.name,
    role: roles.with_rank(member.role),
    is_invited: member.invited,
    is_disabled: member.disabled,
    may_change: access.may_change_account(User.of_staff(staff), member),
  })
}

// Adds a member, and mails them a link. Until they've used it, inviting them again sends a new one.
// Checking the mail settings needs a port, which a transaction can't use. So this returns `After`,
// and Invitation's `save` is the transaction.
export mutation invite(_: Staff, name: UserName, email: Text, role: Role) -> After<Invitation, ()> {
  account_mail.check_can_send()
  After(Invitation { name, email, role })
}

data Invitation { name: UserName, email: Text, role: Role }

Invitation is backend.Change {
  fn save(self, staff: Staff, edit db: State, edit tx: Tx) {
    if @role is not :dancer { roles.check_at_least(staff.role, :admin) }
    member = password_reset.invite(edit tx, @email, members.as_staff(staff), database)
    members.set_role(edit tx, member.id, @role.rank(), members.as_staff(staff), database)
    record_appointment(edit db, tx, member.id, @role)
    db.names.put(member.id, @name)
  }
}

export mutation withdraw(staff: Staff, edit db: State, edit tx: Tx, id: Text) {
  end_invitation(staff, edit db, edit tx, id)
}

export mutation set_role(staff: Staff, edit db: State, edit tx: Tx, id: Text, role: Role) {
  roles.check_at_least(staff.role, :admin)
  is_change = tx.members.get(id)?.role != role.rank()
  members.set_role(edit tx, id, role.rank(), members.as_staff(staff), database)
  if is_change { record_appointment(edit db, tx, id, role) }
  if role is not :admin { end_invitations_from(staff, edit db, edit tx, id) }
}

// For someone who has left. They're signed out and can't sign in, and they lose their sign-ups in
// open classes for good. Their other rows stay.
export mutation set_disabled(
  staff: Staff,
  edit db: State,
  edit tx: Tx,
  id: Text,
  is_disabled: Bool,
) {
  claim if succeeds and is_disabled {
    changes_just(
      old db,
      db,
      was => is_open(was, (old tx).now) and is_on(was, id),
      (was, class) => has_left(was, class, id),
    )
  }

  claim if succeeds { staff.role >= Role.admin.rank() }

  roles.check_at_least(staff.role, :admin)
  if is_disabled {
    members.disable(edit tx, id, members.as_staff(staff), database)
    end_invitations_from(staff, edit db, edit tx, id)
    disabling.remove_everywhere(edit db, edit tx, id)
  } else {
    members.enable(edit tx, id, members.as_staff(staff), database)
  }
}

fn record_appointment(edit db: State, tx: Tx, id: Str, role: Role) {
  if role is :dancer { db.appointed_by.remove(id) } else { db.appointed_by.put(id, tx.user_id) }
}

// Otherwise an admin who has been removed could come back, under an address that they had invited.
fn end_invitations_from(staff: Staff, edit db: State, edit tx: Tx, admin_id: Str) {
  for (id, appointer_id) in db.appointed_by.all().to_list() {
    if appointer_id == admin_id and tx.members.get(id)?.invited == true {
      end_invitation(staff, edit db, edit tx, id)
    }
  }
}

// Removes someone who hasn't accepted, which ends their link and frees their address.
fn end_invitation(staff: Staff, edit db: State, edit tx: Tx, id: Str) {
  members.withdraw_invitation(edit tx, id, members.as_staff(staff), database)
  db.names.remove(id)
  db.appointed_by.remove(id)
}
