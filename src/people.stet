// What admins do to other people's accounts, including each other's. Nobody can change their own,
// so an admin is always left. An export that takes `Staff` refuses everyone but admins.
//
// Nothing here sets a password or an address, since whoever can do that can sign in as anyone.
// People choose their own passwords, by a link that's mailed to them.
import calls
import server/backend { After, Staff, Tx }
import server/members
import server/password_reset
import ./account
import ./account { UserName }
import ./account_mail
import ./journal
import ./names
import ./roles
import ./roles { Role }
import ./state { AccountChange, AccountStep, database, State }

// If the role went to whoever joined first, a stranger could take over a new server. If no admin
// can sign in, a new ADMIN_EMAIL adds another, who can then disable the old ones.
pub fn add_first_admin() {
  members.add_admin_from_env_with(
    "ADMIN_EMAIL",
    "ADMIN_PASSWORD",
    database,
    Role.admin.rank(),
    (draft, admin) => { draft.state.names.insert(admin.id, "Admin") },
  )
}

pub data Person {
  key id: Text,
  name: Text,
  email: Text,
  role: Role,
  is_invited: Bool,
  is_disabled: Bool,
  may_change: Bool,
}

export query list(staff: Staff) -> List<Person> {
  database.members().list().items.map(member => Person {
    id: member.id,
    name: account.name_of(database.state(), member.id),
    email: member.name,
    role: roles.with_rank(member.role),
    is_invited: member.invited,
    is_disabled: member.disabled,
    may_change: member.id != staff.id,
  })
}

// Adds a member, and mails them a link. Until they've used it, inviting them again sends a new one.
// Checking the mail settings needs a port, which a transaction can't use. So this returns `After`,
// and Invitation's `save` is the transaction.
export mutation invite(_: Staff, name: UserName, email: Text, role: Role) -> After<Invitation, ()> {
  account_mail.check_can_send()
  After(Invitation { name, email, role })
}

data Invitation { name: UserName, email: Text, role: Role }

Invitation is backend.Change {
  fn save(self, staff: Staff, edit db: State, edit tx: Tx) {
    member = password_reset.invite(edit tx, @email, members.as_staff(staff), database)
    if db.names.get(member.id) != @name { names.check_new(@name) }
    if names.has_namesake(db.names, member.id, @name, it => it) {
      fail calls.invalid("Someone else already has that name.", field: "name")
    }

    members.set_role(edit tx, member.id, @role.rank(), members.as_staff(staff), database)
    db.names.put(member.id, @name)
    record(edit db, tx, member.id, @role, :invited)
  }
}

// Removes someone who hasn't accepted, which ends their link and frees their address.
export mutation withdraw(staff: Staff, edit db: State, edit tx: Tx, id: Text) {
  role = roles.with_rank(member_of(tx, id).role)
  members.withdraw_invitation(edit tx, id, members.as_staff(staff), database)
  record(edit db, tx, id, role, :invitation_withdrawn)
  db.names.remove(id)
}

export mutation set_role(staff: Staff, edit db: State, edit tx: Tx, id: Text, role: Role) {
  was = roles.with_rank(member_of(tx, id).role)
  if was == role { return }

  members.set_role(edit tx, id, role.rank(), members.as_staff(staff), database)
  record(edit db, tx, id, role, :role_changed(was))
}

// For someone who has left. They're signed out and can't sign in, and their rows stay.
export mutation set_disabled(
  staff: Staff,
  edit db: State,
  edit tx: Tx,
  id: Text,
  is_disabled: Bool,
) {
  was = member_of(tx, id)
  if is_disabled {
    members.disable(edit tx, id, members.as_staff(staff), database)
  } else {
    members.enable(edit tx, id, members.as_staff(staff), database)
  }

  if was.disabled != is_disabled {
    step: AccountStep = if is_disabled { :disabled } else { :enabled }
    record(edit db, tx, id, roles.with_rank(was.role), step)
  }
}

fn member_of(tx: Tx, id: Str) -> members.Member {
  tx.members.get(id) else fail calls.not_found("There's no such person.")
}

fn record(edit db: State, tx: Tx, id: Str, role: Role, step: AccountStep) {
  change = AccountChange { id, name: account.name_of(db, id), role, step }
  journal.record(edit db, tx, :account(change))
}
