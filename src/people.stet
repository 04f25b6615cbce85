// What assessors and admins do to other people's accounts. Each can change those of a lower rank,
// and admins can also demote or disable each other. Nobody can change their own, so an admin is
// always left. Only an admin invites someone, says which dealer they work for, or enables them
// again, since an assessor who could would be able to claim from a second address.
//
// Nothing here sets a password or an address, since whoever can do that can sign in as anyone, and
// read what's private to them. People choose their own passwords, by a link that's mailed to them.
import calls { Edit }
import fields
import server/backend { After, Staff, Tx }
import server/members
import server/password_reset
import ./account
import ./account { UserName }
import ./account_mail
import ./roles
import ./roles { Role }
import ./state { database, State }

// If the role went to whoever joined first, a stranger could take over a new server. If no admin
// can sign in, a new ADMIN_EMAIL adds another, who can then disable the old ones.
pub fn add_first_admin() {
  members.add_admin_from_env_with(
    "ADMIN_EMAIL",
    "ADMIN_PASSWORD",
    database,
    Role.admin.rank(),
    (draft, admin) => { draft.state.names.insert(admin.id, "Admin") },
  )
}

pub data Person {
  key id: Text,
  name: Text,
  email: Text,
  role: Role,
  employer: Text?,
  employer_code: Text?,
  is_invited: Bool,
  is_disabled: Bool,
  may_change: Bool,
}

pub Person is fields.Fields

export query list(staff: Staff) -> List<Person> {
  database.members().list().items.map(member => Person {
    id: member.id,
    name: account.name_of(database.state(), member.id),
    email: member.name,
    role: roles.with_rank(member.role),
    employer: account.employer_name(database.state(), member.id),
    employer_code: database.state().employers.get(member.id),
    is_invited: member.invited,
    is_disabled: member.disabled,
    may_change: member.role < staff.role
      or (member.role == staff.role and staff.role >= Role.admin.rank() and member.id != staff.id),
  })
}

// Adds a member, and mails them a link. Until they've used it, inviting them again sends a new one.
// Checking the mail settings needs a port, which a transaction can't use. So this returns `After`,
// and Invitation's `save` is the transaction.
export mutation invite(
  _: Staff,
  name: UserName,
  email: Text,
  role: Role,
  employer: Text? = none,
) -> After<Invitation, ()> {
  account_mail.check_can_send()
  After(Invitation { name, email, role, employer })
}

data Invitation { name: UserName, email: Text, role: Role, employer: Text? }

Invitation is backend.Change {
  fn save(self, staff: Staff, edit db: State, edit tx: Tx) {
    claim if succeeds { old tx.role >= Role.admin.rank() }

    roles.check_at_least(tx.role, :admin)
    member = password_reset.invite(edit tx, @email, members.as_staff(staff), database)
    members.set_role(edit tx, member.id, @role.rank(), members.as_staff(staff), database)
    db.names.put(member.id, @name)
    employ(edit db, member.id, if @role is :dealer { @employer } else { none })
  }
}

pub data Employment { employer: Text? }

export mutation set_employer(
  _: Staff,
  edit db: State,
  edit tx: Tx,
  id: Text,
  change: Edit<Employment>,
) -> Employment {
  roles.check_at_least(tx.role, :admin)
  member = tx.members.get(id) else fail calls.not_found("That person's account has been removed.")
  if roles.with_rank(member.role) is not :dealer {
    fail calls.invalid("An assessor can't work for a dealer.")
  }

  changed = change.over(Employment { employer: db.employers.get(id) })
  employ(edit db, id, changed.employer)
  changed
}

fn employ(edit db: State, user_id: Str, employer: Text?) {
  code = employer else return db.employers.remove(user_id)
  if not db.dealers.has(code) {
    fail calls.invalid("There's no such dealer.", field: "employer")
  }

  db.employers.put(user_id, code)
}

// Removes someone who hasn't accepted, which ends their link and frees their address.
export mutation withdraw(staff: Staff, edit db: State, edit tx: Tx, id: Text) {
  members.withdraw_invitation(edit tx, id, members.as_staff(staff), database)
  db.names.remove(id)
  db.employers.remove(id)
}

export mutation set_role(staff: Staff, edit db: State, edit tx: Tx, id: Text, role: Role) {
  roles.check_at_least(staff.role, :admin)
  members.set_role(edit tx, id, role.rank(), members.as_staff(staff), database)
  if role is not :dealer { db.employers.remove(id) }
}

// For someone who has left. They're signed out and can't sign in, and their rows stay.
export mutation set_disabled(
  staff: Staff,
  edit _db: State,
  edit tx: Tx,
  id: Text,
  is_disabled: Bool,
) {
  claim if succeeds and not is_disabled { old tx.role >= Role.admin.rank() }

  if is_disabled {
    members.disable(edit tx, id, members.as_staff(staff), database)
  } else {
    roles.check_at_least(tx.role, :admin)
    members.enable(edit tx, id, members.as_staff(staff), database)
  }
}
