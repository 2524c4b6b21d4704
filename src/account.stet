// Signing in, and a user's own account. People only join by invitation, which is in people.stet.
import calls
import server/backend { Password, Session, User }
import ./access
import ./roles { Role }
import ./state { database, State }

pub type UserName = state.Name

pub fn name_of(db: State, user_id: Str) -> Text { db.names.get(user_id) else "" }

pub data Me { name: UserName, role: Role, is_coordinator: Bool }

export query me(user: User, db: State) -> Me {
  Me {
    name: db.names.get(user.id) else panic("every account has a name"),
    role: roles.with_rank(user.role),
    is_coordinator: access.is_coordinator(user),
  }
}

// No screen calls this. It only tells a stranger who sends a sign-up why they can't join.
// allow(unread): without these fields, that call would be refused as malformed instead.
export mutation join(
  edit _session: Session,
  name: UserName,
  email: Text,
  password: Password,
  code: Text?,
) by anyone {
  safe to repeat

  fail calls.forbidden("You need an invitation to join.")
}

export mutation sign_in(edit session: Session, email: Text, password: Password) by anyone {
  safe to repeat

  backend.sign_in(edit session, email, password, database)
}

export mutation change_password(
  edit session: Session,
  user: User,
  old_password: Password,
  new_password: Password,
) {
  backend.change_password(edit session, user, old_password, new_password, database, (_, _) => {})
}
