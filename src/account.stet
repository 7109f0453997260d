// Signing in, and a user's own account.
import calls { Edit }
import server/backend { Password, Session, Tx, User }
import ../share/roster { Name }
import ../share/typed_text { name_key }
import ./access
import ./history
import ./roles
import ./roles { Role }
import ./state { database, State }

// The page offers a button only if one of these says that the server would allow it.
pub data Me { name: Name, role: Role, may_recruit: Bool, may_command: Bool }

pub fn name_of(db: State, user_id: Str) -> Name { db.names.get(user_id) else "Unknown" }

// The history says who did what by these names. Two that were saved alike may stay so.
pub fn set_name(edit db: State, user_id: Str, name: Name) {
  (saved, key) = (db.names.get(user_id), name_key(name))
  if saved == name { return }
  own_count = if saved is some(own) and name_key(own) == key { 1 } else { 0 }
  if db.names.count_by(it => it.name, key) != own_count {
    fail calls.invalid(
      "Another account has that name. Add a last name or an initial.",
      field: "name",
    )
  }

  db.names.put(user_id, name)
}

export query me(user: User, db: State) -> Me {
  Me {
    name: name_of(db, user.id),
    role: roles.with_rank(user.role),
    may_recruit: access.may(user, :recruit),
    may_command: access.may(user, :command),
  }
}

export mutation rename(user: User, edit db: State, edit tx: Tx, change: Edit<Name>) -> Name {
  saved = name_of(db, user.id)
  name = change.over(saved)
  set_name(edit db, user.id, name)

  // The history shows current names, so it has to show that one has changed.
  if name != saved {
    history.record(edit db, edit tx, "Changed their own name from {saved} to {name}")
  }

  name
}

export mutation sign_in(edit session: Session, email: Text, password: Password) by anyone {
  safe to repeat

  backend.sign_in(edit session, email, password, database)
}

export mutation change_password(
  edit session: Session,
  user: User,
  old_password: Password,
  new_password: Password,
) {
  backend.change_password(edit session, user, old_password, new_password, database, (_, _) => {})
}
