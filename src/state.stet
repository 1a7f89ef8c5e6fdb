// What the server saves, and the rules that it follows. Rows are held in memory, and each change is
// synced to a log on disk before the reply is sent.
import unicode
import server/members
import server/saved_state
import server/store
import ./diagram { Diagram }
import ./roles { Role }

// A form shows the message that follows each `where`.
pub type UserName = Text
  where not it.is_blank() and it.char_count() <= 100, "Enter a name of up to 100 characters."

pub type Title = Text
  where not unicode.trim(it).is_empty() and it.char_count() <= 100,
    "Say what it's for, in up to 100 characters."

pub data Commendation { title: Title, diagram: Diagram }

// Everyone who is signed in may see all of these rows, so none is private. Email addresses are kept
// with the accounts.
pub type State {
  pub names: store.Table<Text, UserName> = store.Table(),              // by account id
  pub commendations: store.Table<Text, Commendation> = store.Table(),  // by id, oldest first
}

pub State is store.Tables

pub const database = saved_state.Database<State>.new()

// Users sign in with an email address that they've shown is theirs. Their session is in a cookie.
pub const store_options: saved_state.Options = saved_state.Options {
  members: members.Options {
    token_transport: :cookie,
    names: :confirmed_emails,
    // So that an admin who leaves can be removed by another. Any admin can then demote or disable
    // the rest, so say that in your README.
    top_role: Role.admin.rank(),
  },
}

pub State is saved_state.Stored {
  keeps_members = true
  keeps_jobs = true
  staff_role = Role.head.rank()  // The lowest rank for an export that takes `Staff`.

  // This runs after every change, whichever mutation, job or sign-up made it. If a rule is broken,
  // nothing is saved.
  fn rules(before: State, after: State, edit tx: saved_state.Tx) {
    State { names, commendations } = after

    only_own_name = names.all_changes(before.names, (member_id, _, _) => member_id == tx.user_id)
    tx.guard_rule(
      "only a head can set someone else's name",
      only_own_name or tx.role >= Role.head.rank(),
    )

    is_posted_by_a_head = commendations.all_changes(before.commendations, (_, was, now) => {
      (none, some(posted)) = (was, now) else return true
      tx.role >= Role.head.rank()
        and posted.diagram.head_id == tx.user_id
        and posted.diagram.posted_at() == tx.now
        and not posted.diagram.is_passed_on()
    })

    tx.guard_rule("only a head posts a commendation, in their own name", is_posted_by_a_head)
  }
}
