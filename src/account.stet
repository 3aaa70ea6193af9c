// Signing in, and a user's own account. The only ways to get one are in people.stet.
import calls { Edit }
import server/backend { Password, Session, User }
import ./access
import ./records { Name }
import ./state { database, Names, State }

pub fn name_of(names: Names, user_id: Str) -> Name { names.get(user_id) else "Unknown" }

pub data Me { name: Name, is_auditor: Bool, is_admin: Bool }

export query me(user: User, db: State) -> Me {
  Me {
    name: name_of(db.names, user.id),
    is_auditor: access.is_auditor(user),
    is_admin: access.is_admin(user),
  }
}

// Reports and fixes show this name, and the first admin starts out as "Admin".
export mutation rename(user: User, edit db: State, change: Edit<Name>) -> Name {
  name = change.over(name_of(db.names, user.id))
  db.names.put(user.id, name)
  name
}

// No screen calls this. It's kept so that a direct call is told why it can't join.
export mutation join(name: Name, email: Text, password: Password, code: Text?) by anyone {
  _ = (name, email, password, code)  // Without these, a call would be refused for having them.
  fail calls.forbidden("You need an invitation to join.")
}

export mutation sign_in(edit session: Session, email: Text, password: Password) by anyone {
  safe to repeat

  backend.sign_in(edit session, email, password, database)
}

export mutation change_password(
  edit session: Session,
  user: User,
  old_password: Password,
  new_password: Password,
) {
  backend.change_password(edit session, user, old_password, new_password, database, (_, _) => {})
}
