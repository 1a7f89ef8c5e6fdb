// Signing in, and a user's own account.
import calls
import server/backend { Password, Session, User }
import ./access
import ./directory { Profile }
import ./state { database, State, UserName }

// Who is signed in, and what the page should offer them.
pub data Me { id: Text, profile: Profile, is_head: Bool, is_admin: Bool }

export query me(user: User, db: State) -> Me {
  Me {
    id: user.id,
    profile: Profile(access.person(db, user.id)),
    is_head: access.is_head(user),
    is_admin: access.is_admin(user),
  }
}

// Nobody joins by themselves, since commendations name customers and deals. The page never calls
// this, and it's here only to tell a direct caller so.
export mutation join(
  edit _session: Session,
  name: UserName,
  email: Text,
  password: Password,
  code: Text?,
) by anyone {
  safe to repeat

  _ = (name, email, password, code)  // A caller sends these by name, so they keep their names.
  fail calls.forbidden("You need an invitation to join.")
}

export mutation sign_in(edit session: Session, email: Text, password: Password) by anyone {
  safe to repeat

  backend.sign_in(edit session, email, password, database)
}

export mutation change_password(
  edit session: Session,
  user: User,
  old_password: Password,
  new_password: Password,
) {
  backend.change_password(edit session, user, old_password, new_password, database, (_, _) => {})
}
