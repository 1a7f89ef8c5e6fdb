// What the server saves, and the rules that it follows. Rows are held in memory, and each change is
// synced to a log on disk before the reply is sent.
import unicode
import server/members
import server/saved_state
import server/store
import ../share/names { namesake_key }
import ./diagram { Diagram }
import ./roles { Role }
import ./rules

// A form shows the message that follows each `where`.
pub type UserName = Text
  where not unicode.trim(it).is_empty() and it.char_count() <= 100,
    "Enter a name of up to 100 characters."

pub type Department = Text where it.char_count() <= 60, "Keep the department to 60 characters."

pub type Title = Text
  where not unicode.trim(it).is_empty() and it.char_count() <= 100,
    "Say what it's for, in up to 100 characters."

// The department tells apart two people who have the same name.
pub data Person { name: UserName, department: Department = "", has_left: Bool = false }

// Someone who has left can't be chosen, so their name is free for another.
pub fn Person.chosen_by(self) -> Text? {
  if @has_left { none } else { namesake_key(@name, @department) }
}

// This isn't a unique index, since then the server wouldn't start if an earlier build had let two
// namesakes in. rules.stet keeps out any more.
pub data PersonIndexes { chosen_by: store.Index<Text> }

pub PersonIndexes is store.Indexes<Text, Person> {
  fn add_keys(edit self, _id: Text, person: Person) {
    if person.chosen_by() is some(key) { @chosen_by.add(key) }
  }
}

// `reworded_at` is when its title or its note was last changed after its first pass. `is_kept` is
// whether its recipient chose "Keep all 100", which only they and its head may be able to tell.
pub data Commendation {
  title: Title,
  diagram: Diagram,
  reworded_at: Moment? = none,
  is_kept: Bool = false,
}

// `person` has everyone in a commendation's diagram, including its head.
pub data CommendationIndexes { person: store.Index<Text> }

pub CommendationIndexes is store.Indexes<Text, Commendation> {
  fn add_keys(edit self, _id: Text, commendation: Commendation) {
    claim every id: Text {
      @person.has(id) == ((old @person).has(id) or commendation.diagram.includes(id))
    }

    @person.add(commendation.diagram.head_id)
    for share in commendation.diagram.shares { @person.add(share.person_id) }
  }
}

// A mail of thanks that's waiting for someone to accept their invitation.
pub data HeldMail {}

// A reminder whose time hasn't come. It has no time until its recipient accepts their invitation.
pub data Reminder { due_at: Moment? }

pub data ReminderIndexes { due: store.Due }

pub ReminderIndexes is store.Indexes<(Text, Text), Reminder> {
  fn add_keys(edit self, _key: (Text, Text), reminder: Reminder) { @due.add(reminder.due_at) }
}

// Everyone who is signed in may see every person and commendation, apart from `is_kept`, so no row
// is private. Email addresses are kept with the accounts.
pub type State {
  // The key is their account's id.
  pub people: store.Table<Text, Person, store.InMemory, PersonIndexes> = store.Table(),

  // The key is an id that sorts by when it was posted.
  pub commendations: store.Table<Text, Commendation, store.InMemory, CommendationIndexes> =
    store.Table(),

  // The key is the person's id and the commendation's.
  pub held_mails: store.Table<(Text, Text), HeldMail> = store.Table(),

  // The key is the recipient's id and the commendation's. Earlier builds' commendations have none.
  pub reminders: store.Table<(Text, Text), Reminder, store.InMemory, ReminderIndexes> =
    store.Table(),
}

pub State is store.Tables

pub const database = saved_state.Database<State>.new()

// Users sign in with an email address that they've shown is theirs. Their session is in a cookie.
pub const store_options: saved_state.Options = saved_state.Options {
  members: members.Options {
    token_transport: :cookie,
    names: :confirmed_emails,
    // So that an admin who leaves can be removed by another. Any admin can then demote or disable
    // the rest.
    top_role: Role.admin.rank(),
  },
}

pub State is saved_state.Stored {
  keeps_members = true
  keeps_jobs = true
  staff_role = Role.head.rank()  // The lowest rank for an export that takes `Staff`.

  // This runs after every change, whichever mutation or job made it.
  fn rules(before: State, after: State, edit tx: saved_state.Tx) {
    // A new table won't compile until it's listed here, so that its rules aren't forgotten.
    State { people: _, commendations: _, held_mails: _, reminders: _ } = after
    rules.check_people(before, after, edit tx)
    rules.check_commendations(before, after, edit tx)
    rules.check_reminders(before, after, edit tx)

    // No mutation needs the guards in `invariants` to stop it.
    if not tx.skips_proof {
      proved require if before.is_valid() { after.is_valid() }
    }
  }

  // This runs after every change too, and on all the rows when a new build first starts.
  fn invariants(before: State, after: State, edit checks: saved_state.Checks) {
    State { people, commendations, held_mails: _, reminders: _ } = after

    nobody_is_lost = people.all_changes(before.people, (id, _, now) => {
      now is not none or not after.is_in_a_diagram(id)
    })

    holds = checks.keeps_rule("everyone in a diagram stays in the directory", nobody_is_lost)
    proved require holds

    no_strangers = commendations.all_changes(before.commendations, (_, _, now) => {
      saved = now else return true
      people.has(saved.diagram.head_id)
        and saved.diagram.shares.all(share => people.has(share.person_id))
    })

    checks.guard_rule("a diagram has only people from the directory", no_strangers)

    proved require if before.is_valid() and checks.have_passed() and no_strangers {
      after.is_valid()
    }
  }
}

// Everyone in every diagram is in the directory. This doesn't go by the index.
pub spec fn State.is_valid(self) -> Bool {
  every id: Text {
    if @commendations.row(id) is some(saved) { @lists_everyone_in(saved.diagram) }
  }
}

pub spec fn State.lists_everyone_in(self, diagram: Diagram) -> Bool {
  @people.row(diagram.head_id) is not none
    and every share in diagram.shares { @people.row(share.person_id) is not none }
}

pub proof fn new_state_is_valid() { claim State {}.is_valid() }

pub fn State.is_in_a_diagram(self, person_id: Str) -> Bool {
  claim result == any id: Text {
    @commendations.row(id) is some(saved) and saved.diagram.includes(person_id)
  }

  @commendations.count_by(it => it.person, person_id) > 0
}

pub fn State.is_waiting(self, commendation: Commendation) -> Bool {
  claim result
    == (commendation.diagram.shares.size == 1
      and not commendation.is_kept
      and @people.row(commendation.diagram.shares[0].person_id)?.has_left == false)

  not commendation.diagram.is_passed_on()
    and not commendation.is_kept
    and @people.get(commendation.diagram.recipient().person_id)?.has_left == false
}
