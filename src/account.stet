// Signing in, and a user's own account.
import calls { Edit }
import server/backend { Password, Session, Staff, User }
import ./roles
import ./roles { Role }
import ./rows
import ./state { database, State }

pub type UserName = rows.UserName

pub data Me { name: UserName, role: Role }

export query me(user: User, db: State) -> Me {
  Me { name: own_name(db, user.id), role: roles.with_rank(user.role) }
}

// The first coordinator needs this, since the server's settings don't give their name. An officer
// keeps the one that they were invited by, so they can't sign reports as someone else.
export mutation rename(staff: Staff, edit db: State, change: Edit<UserName>) -> UserName {
  name = change.over(own_name(db, staff.id))
  db.names.put(staff.id, name)
  name
}

fn own_name(db: State, user_id: Str) -> UserName {
  db.names.get(user_id) else panic("every account is saved with a name")
}

// Nobody joins without an invitation (people.stet). The page doesn't call this, which is only here
// to tell anyone who does.
export mutation join(
  edit _session: Session,
  name: UserName,
  email: Text,
  password: Password,
  code: Text?,
) by anyone {
  safe to repeat

  _ = (name, email, password, code)  // Without these names, the request would fail as malformed.
  fail calls.forbidden("You need an invitation to join.")
}

export mutation sign_in(edit session: Session, email: Text, password: Password) by anyone {
  safe to repeat

  backend.sign_in(edit session, email, password, database)
}

export mutation change_password(
  edit session: Session,
  user: User,
  old_password: Password,
  new_password: Password,
) {
  backend.change_password(edit session, user, old_password, new_password, database, (_, _) => {})
}
