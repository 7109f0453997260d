// What a chief does to other people's accounts. Chiefs can demote or disable each other, but
// nobody can change their own account, so a chief is always left. Each change goes in the history,
// by the person's name. Their address stays out of it, since an observer can read it.
//
// Nothing here sets a password or an address, since whoever can do that can sign in as anyone, and
// read what's private to them. People choose their own passwords, by a link that's mailed to them.
import fields
import server/backend { After, Staff, Tx }
import server/members
import server/password_reset
import ../share/roster { Name }
import ../share/typed_text { name_key }
import ./account
import ./account_mail
import ./history
import ./roles
import ./roles { Role }
import ./state { database, State }

// If the role went to whoever joined first, a stranger could take over a new server. If no chief
// can sign in, a new ADMIN_EMAIL adds another, who can then disable the old ones.
pub fn add_first_chief() {
  members.add_admin_from_env_with(
    "ADMIN_EMAIL",
    "ADMIN_PASSWORD",
    database,
    Role.chief.rank(),
    (draft, chief) => {
      draft.state.names.insert(chief.id, free_chief_name(draft.state))
    },
  )
}

fn free_chief_name(db: State) -> Name {
  var name: Name = "Chief", number = 1
  while db.names.count_by(it => it.name, name_key(name)) > 0 {
    number += 1
    name = "Chief {number}"
  }

  name
}

pub data Person {
  key id: Text,
  name: Text,
  email: Text,
  role: Role,
  is_invited: Bool,
  is_disabled: Bool,
  may_change: Bool,
}

pub Person is fields.Fields

export query list(staff: Staff) -> List<Person> {
  database.members().list().items.map(member => Person {
    id: member.id,
    name: account.name_of(database.state(), member.id),
    email: member.name,
    role: roles.with_rank(member.role),
    is_invited: member.invited,
    is_disabled: member.disabled,
    may_change: member.id != staff.id,
  })
}

// Adds a member, and mails them a link. Until they've used it, inviting them again sends a new one.
// Checking the mail settings needs a port, which a transaction can't use. So this returns `After`,
// and Invitation's `save` is the transaction.
export mutation invite(_: Staff, name: Name, email: Text, role: Role) -> After<Invitation, ()> {
  account_mail.check_can_send()
  After(Invitation { name, email, role })
}

data Invitation { name: Name, email: Text, role: Role }

Invitation is backend.Change {
  fn save(self, staff: Staff, edit db: State, edit tx: Tx) {
    member = password_reset.invite(edit tx, @email, members.as_staff(staff), database)
    earlier_name = db.names.get(member.id)
    account.set_name(edit db, member.id, @name)

    // A second invitation can change the name and the role that the first gave.
    if earlier_name is some(earlier) {
      if earlier != @name {
        history.record(edit db, edit tx, "Changed {earlier}'s name to {@name}")
      }

      change_role(staff, edit db, edit tx, member.id, @role)
      history.record(edit db, edit tx, "Invited {@name} again")
    } else {
      members.set_role(edit tx, member.id, @role.rank(), members.as_staff(staff), database)
      history.record(edit db, edit tx, "Invited {@name} as {@role.name}")
    }
  }
}

// Removes someone who hasn't accepted, which ends their link and frees their address.
export mutation withdraw(staff: Staff, edit db: State, edit tx: Tx, id: Text) {
  members.withdraw_invitation(edit tx, id, members.as_staff(staff), database)
  history.record(edit db, edit tx, "Withdrew {account.name_of(db, id)}'s invitation")
  db.names.remove(id)
}

export mutation set_role(staff: Staff, edit db: State, edit tx: Tx, id: Text, role: Role) {
  change_role(staff, edit db, edit tx, id, role)
}

fn change_role(staff: Staff, edit db: State, edit tx: Tx, id: Str, role: Role) {
  earlier_role = tx.members.get(id).map(member => roles.with_rank(member.role))
  members.set_role(edit tx, id, role.rank(), members.as_staff(staff), database)
  if earlier_role is some(earlier) and earlier != role {
    news = "Changed {account.name_of(db, id)}'s role from {earlier.name} to {role.name}"
    history.record(edit db, edit tx, news)
  }
}

// For someone who has left. They're signed out and can't sign in, and their rows stay.
export mutation set_disabled(
  staff: Staff,
  edit db: State,
  edit tx: Tx,
  id: Text,
  is_disabled: Bool,
) {
  was_disabled = tx.members.get(id)?.disabled
  if is_disabled {
    members.disable(edit tx, id, members.as_staff(staff), database)
  } else {
    members.enable(edit tx, id, members.as_staff(staff), database)
  }

  if was_disabled == is_disabled { return }
  action = if is_disabled { "Disabled" } else { "Enabled" }
  history.record(edit db, edit tx, "{action} {account.name_of(db, id)}'s account")
}
