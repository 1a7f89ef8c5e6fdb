// What the server saves, and the rules that it follows. Rows are held in memory, and each change is
// synced to a log on disk before the reply is sent.
import unicode
import server/members
import server/saved_state
import server/store
import ./diagram { Diagram, Share }
import ./roles { Role }

// A form shows the message that follows each `where`.
pub type UserName = Text
  where not unicode.trim(it).is_empty() and it.char_count() <= 100,
    "Enter a name of up to 100 characters."

pub type Department = Text where it.char_count() <= 60, "Keep the department to 60 characters."

pub type Title = Text
  where not unicode.trim(it).is_empty() and it.char_count() <= 100,
    "Say what it's for, in up to 100 characters."

// The department tells apart two people who have the same name.
pub data Person { name: UserName, department: Department = "", has_left: Bool = false }

pub data Commendation { title: Title, diagram: Diagram }

pub const time_to_withdraw = 24h * 7

// `person` has everyone in a commendation's diagram, including its head.
pub data CommendationIndexes { person: store.Index<Text> }

pub CommendationIndexes is store.Indexes<Text, Commendation> {
  fn add_keys(edit self, _id: Text, commendation: Commendation) {
    @person.add(commendation.diagram.head_id)
    for share in commendation.diagram.shares { @person.add(share.person_id) }
  }
}

// Everyone who is signed in may see all of these rows, so none is private. Email addresses are kept
// with the accounts.
pub type State {
  pub people: store.Table<Text, Person> = store.Table(),  // by account id

  // The key is an id that sorts by when it was posted.
  pub commendations: store.Table<Text, Commendation, store.InMemory, CommendationIndexes> =
    store.Table(),
}

pub State is store.Tables

pub const database = saved_state.Database<State>.new()

// Users sign in with an email address that they've shown is theirs. Their session is in a cookie.
pub const store_options: saved_state.Options = saved_state.Options {
  members: members.Options {
    token_transport: :cookie,
    names: :confirmed_emails,
    // So that an admin who leaves can be removed by another. Any admin can then demote or disable
    // the rest, so say that in your README.
    top_role: Role.admin.rank(),
  },
}

pub State is saved_state.Stored {
  keeps_members = true
  keeps_jobs = true
  staff_role = Role.head.rank()  // The lowest rank for an export that takes `Staff`.

  // This runs after every change, whichever mutation, job or sign-up made it. If a rule is broken,
  // nothing is saved.
  fn rules(before: State, after: State, edit tx: saved_state.Tx) {
    State { people, commendations } = after
    is_head = tx.role >= Role.head.rank()

    only_own_entry = people.all_changes(before.people, (id, _, _) => id == tx.user_id)
    tx.guard_rule("only a head changes someone else's directory entry", is_head or only_own_entry)

    is_posted_by_a_head = commendations.all_changes(before.commendations, (_, was, now) => {
      (none, some(posted)) = (was, now) else return true
      is_head and is_fresh(posted.diagram, tx.user_id, tx.now)
    })

    tx.guard_rule("only a head posts a commendation, in their own name", is_posted_by_a_head)

    only_own_points = commendations.all_changes(before.commendations, (_, was, now) => {
      (some(earlier), some(later)) = (was, now) else return true
      only_adds_passes_by(earlier.diagram, later.diagram, tx.user_id)
    })

    tx.guard_rule("nobody passes on another's points, or undoes a pass", only_own_points)

    only_own_words = commendations.all_changes(before.commendations, (_, was, now) => {
      (some(earlier), some(later)) = (was, now) else return true
      only_rewords_for(earlier, later, tx.user_id)
    })

    tx.guard_rule("only its writer rewords something", only_own_words)

    is_withdrawn_in_time = commendations.all_changes(before.commendations, (_, was, now) => {
      (some(removed), none) = (was, now) else return true
      removed.diagram.head_id == tx.user_id
        and not removed.diagram.is_passed_on()
        and tx.now - removed.diagram.posted_at() <= time_to_withdraw
    })

    tx.guard_rule(
      "only its head withdraws a commendation, within a week and before any pass",
      is_withdrawn_in_time,
    )

    only_to_colleagues = commendations.all_changes(before.commendations, (_, was, now) => {
      later = now else return true
      shares = later.diagram.shares
      every at in (was?.diagram.shares.size else 0)..shares.size {
        people.get(shares[at].person_id)?.has_left == false
      }
    })

    tx.guard_rule("points go only to colleagues who haven't left", only_to_colleagues)

    nobody_is_lost = people.all_changes(before.people, (id, _, now) => {
      now is not none or not after.is_in_a_diagram(id)
    })

    tx.guard_rule("everyone in a diagram stays in the directory", nobody_is_lost)
  }
}

pub fn State.is_in_a_diagram(self, person_id: Str) -> Bool {
  @commendations.count_by(it => it.person, person_id) > 0
}

fn is_fresh(diagram: Diagram, head_id: Str, now: Moment) -> Bool {
  diagram.head_id == head_id and diagram.posted_at() == now and not diagram.is_passed_on()
}

// What each person holds follows from the passes, so it needs no rule here.
fn only_adds_passes_by(earlier: Diagram, later: Diagram, giver_id: Str) -> Bool {
  later.shares.size >= earlier.shares.size and every at, share in later.shares {
    match earlier.shares.get(at) {
      some(was) => share == Share { ..was, held: share.held, note: share.note }
      none => share.giver_id == giver_id
    }
  }
}

fn only_rewords_for(earlier: Commendation, later: Commendation, writer_id: Str) -> Bool {
  (later.title == earlier.title or earlier.diagram.head_id == writer_id)
    and every at, was in earlier.diagram.shares {
      later.diagram.shares.get(at)?.note == was.note or was.giver_id == writer_id
    }
}
