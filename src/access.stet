// Who may do what. Queries and mutations get their rows from these functions, and don't test the
// user themselves. Everyone who is signed in may read every commendation.
import calls
import server/backend { User }
import ./diagram { Diagram }
import ./roles { Role }
import ./state { Commendation, Person, State }

const time_to_withdraw = 24h * 7

pub fn is_head(user: User) -> Bool { user.role >= Role.head.rank() }
pub fn is_admin(user: User) -> Bool { user.role >= Role.admin.rank() }

pub fn person(db: State, id: Str) -> Person {
  db.people.get(id) else fail calls.not_found("That person isn't in the directory.")
}

// Points are shown under a name, so changing it could give the credit to someone else.
pub fn check_may_rename(db: State, rank: Int, id: Str) {
  if rank < Role.admin.rank() and db.is_in_a_diagram(id) {
    fail calls.forbidden(
      "Only an administrator can change the name of someone who is in a diagram."
    )
  }
}

pub fn commendation(db: State, id: Str) -> Commendation {
  db.commendations.get(id)
    else fail calls.not_found("There's no such commendation. It may have been withdrawn.")
}

pub fn own_commendation(db: State, head_id: Str, id: Str) -> Commendation {
  found = commendation(db, id)
  if found.diagram.head_id != head_id {
    fail calls.forbidden("Only the head who posted a commendation can change it.")
  }

  found
}

// The refusal is the same whether or not it has been kept.
pub fn received_commendation(db: State, recipient_id: Str, id: Str) -> Commendation {
  found = commendation(db, id)
  if found.diagram.recipient().person_id != recipient_id {
    fail calls.forbidden("Only its recipient can choose to keep a commendation's points.")
  }

  found
}

// The page asks this too, so it offers a withdrawal just when the server would allow one.
pub fn check_may_withdraw(db: State, head_id: Str, id: Str, now: Moment) {
  Commendation { diagram, .. } = own_commendation(db, head_id, id)
  if diagram.is_passed_on() {
    fail calls.invalid("Some of its points have been passed on, so it can't be withdrawn.")
  }

  if now - diagram.posted_at() > time_to_withdraw {
    fail calls.invalid("It was posted over a week ago, so it can't be withdrawn.")
  }
}

// Returns the position of the share that this giver would pass points from.
pub fn own_share(diagram: Diagram, giver_id: Str) -> Size {
  diagram.position_of(giver_id)
    else fail calls.forbidden("You weren't given any points from this commendation.")
}

// Returns the position of the share that this giver passed to this helper. The first share isn't a
// pass: its note is the commendation's, which only a head may reword.
pub fn own_pass(saved: Commendation, giver_id: Str, helper_id: Str) -> Size {
  claim if succeeds { 0 < result < saved.diagram.shares.size }

  if saved.diagram.position_of(helper_id) is some(at)
      and at > 0
      and saved.diagram.shares[at].giver_id == giver_id {
    return at
  }

  fail calls.forbidden("Only the person who wrote a note can change it.")
}
