// What coordinators and admins do to people's accounts. Each can rename anyone, and otherwise
// change those of a lower rank. Admins can also demote or disable each other. Nobody can do that to
// their own, so an admin is always left.
//
// Nothing here sets a password or an address, since whoever can do that can sign in as anyone, and
// read what's private to them. People choose their own passwords, by a link that's mailed to them.
import calls { Edit }
import fields
import server/backend { After, Staff, Tx }
import server/members
import server/password_reset
import ../share/spelling { name_key }
import ./access
import ./account
import ./account { UserName }
import ./account_mail
import ./handovers
import ./naming
import ./roles
import ./roles { Role }
import ./state { database, State }

// If the role went to whoever joined first, a stranger could take over a new server. If no admin
// can sign in, a new ADMIN_EMAIL adds another, who can then disable the old ones.
pub fn add_first_admin() {
  members.add_admin_from_env_with(
    "ADMIN_EMAIL",
    "ADMIN_PASSWORD",
    database,
    Role.admin.rank(),
    (draft, admin) => { draft.state.names.insert(admin.id, "Admin") },
  )
}

pub data Person {
  key id: Text,
  name: Text,
  email: Text,
  role: Role,
  is_invited: Bool,
  is_disabled: Bool,
  has_namesake: Bool,
  may_change: Bool,
}

pub Person is fields.Fields

export query list(staff: Staff) -> List<Person> {
  everyone = database.members().list().items
  names = everyone.map(member => account.name_of(database.state(), member.id))

  // Only those who are here can be taken for each other, as when a family asks for seed.
  var counts = Map<Text, Int>()
  for i, member in everyone {
    if is_here(member) { counts.get_or_insert(name_key(names[i]), 0) += 1 }
  }

  List.filled_by(everyone.size, i => {
    member = everyone[i]
    Person {
      id: member.id,
      name: names[i],
      email: member.name,
      role: roles.with_rank(member.role),
      is_invited: member.invited,
      is_disabled: member.disabled,
      has_namesake: is_here(member) and counts.get(name_key(names[i])) != 1,
      may_change: member.role < staff.role
        or (member.role == staff.role
          and staff.role >= Role.admin.rank()
          and member.id != staff.id),
    }
  })
}

fn is_here(member: members.Member) -> Bool {
  not member.disabled and member.role >= Role.family.rank()
}

// Every other row has the account's id, so the new name shows everywhere.
export mutation rename(_: Staff, edit db: State, id: Text, change: Edit<UserName>) -> UserName {
  saved = db.names.get(id) else fail calls.not_found()
  name = change.over(saved)
  naming.check_visible(name, saved: saved)
  db.names.put(id, name)
  name
}

// Adds a member, and mails them a link. Until they've used it, inviting them again sends a new one.
// Checking the mail settings needs a port, which a transaction can't use. So this returns `After`,
// and Invitation's `save` is the transaction.
export mutation invite(_: Staff, name: UserName, email: Text, role: Role) -> After<Invitation, ()> {
  naming.check_visible(name)
  account_mail.check_can_send()
  After(Invitation { name, email, role })
}

fn check_may_give(staff: Staff, role: Role) {
  if role is :coordinator | :admin { roles.check_at_least(staff.role, :admin) }
}

data Invitation { name: UserName, email: Text, role: Role }

Invitation is backend.Change {
  fn save(self, staff: Staff, edit db: State, edit tx: Tx) {
    check_may_give(staff, @role)
    member = password_reset.invite(edit tx, @email, members.as_staff(staff), database)
    members.set_role(edit tx, member.id, @role.rank(), members.as_staff(staff), database)
    db.names.put(member.id, @name)
    update_departed(edit db, tx, staff, member.id)
  }
}

// Removes someone who hasn't accepted, which ends their link and frees their address.
export mutation withdraw(staff: Staff, edit db: State, edit tx: Tx, id: Text) {
  members.withdraw_invitation(edit tx, id, members.as_staff(staff), database)
  db.names.remove(id)
}

export mutation set_role(staff: Staff, edit db: State, edit tx: Tx, id: Text, role: Role) {
  check_may_give(staff, role)
  members.set_role(edit tx, id, role.rank(), members.as_staff(staff), database)
  update_departed(edit db, tx, staff, id)
}

// This only raises a visitor, since someone else may have given them a role in the meantime.
export mutation let_in(staff: Staff, edit db: State, edit tx: Tx, id: Text) {
  if tx.members.get(id) is some(member) and member.role >= Role.family.rank() { return }
  members.set_role(edit tx, id, Role.family.rank(), members.as_staff(staff), database)
  update_departed(edit db, tx, staff, id)
}

// For someone who has left. They're signed out and can't sign in, and their rows stay.
export mutation set_disabled(
  staff: Staff,
  edit db: State,
  edit tx: Tx,
  id: Text,
  is_disabled: Bool,
) {
  if is_disabled {
    members.disable(edit tx, id, members.as_staff(staff), database)
  } else {
    members.enable(edit tx, id, members.as_staff(staff), database)
  }

  update_departed(edit db, tx, staff, id)
}

// Nobody else may change a family's plan or take its steps, so without this its plan would count,
// and its requests would hold seed and room, for ever after it had left.
fn update_departed(edit db: State, tx: Tx, staff: Staff, id: Str) {
  if tx.members.get(id) is some(member) and is_here(member) {
    db.departed.remove(id)
  } else {
    db.departed.put(id, tx.now)
    handovers.end_requests_of(edit db, access.staff_member(staff), id, tx.now)
  }
}
