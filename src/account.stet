// Joining, signing in, and a user's own account.
import calls
import error
import server/backend { Password, Session, User }
import ../share/joining { anyone_may_join }
import ./access
import ./account_mail
import ./blank_text
import ./directory { Profile }
import ./state { database, Person, State }

pub type UserName = state.UserName

// Who is signed in, and what the page should offer them.
pub data Me { id: Text, profile: Profile, is_head: Bool, is_admin: Bool }

export query me(user: User, db: State) -> Me {
  Me {
    id: user.id,
    profile: Profile(access.person(db, user.id)),
    is_head: access.is_head(user),
    is_admin: access.is_admin(user),
  }
}

// The page calls this twice: the first call mails a code, and the second brings it. Without that, a
// stranger could take someone's address, and be given their records by staff who go by it. The
// function that's passed last runs in the transaction that adds the user. It can refuse them or
// save rows.
export mutation join(
  edit session: Session,
  name: UserName,
  email: Text,
  password: Password,
  code: Text?,
) by anyone {
  safe to repeat

  if not anyone_may_join { fail calls.forbidden("You need an invitation to join.") }
  account_mail.check_can_send()
  blank_text.check_name(name)
  person = Profile { name }.to_new_person()
  backend.sign_up_with_code(edit session, email, password, code, database, (draft, user) => {
    directory.add(edit draft.state, user.id, person) catch _ {
      fail error.conflict(
        "Someone in that department has that name. Add something to tell them apart."
      )
    }
  })
}

export mutation sign_in(edit session: Session, email: Text, password: Password) by anyone {
  safe to repeat

  backend.sign_in(edit session, email, password, database)
}

export mutation change_password(
  edit session: Session,
  user: User,
  old_password: Password,
  new_password: Password,
) {
  backend.change_password(edit session, user, old_password, new_password, database, (_, _) => {})
}
