// Who may do what. Queries and mutations get their rows from these functions, and don't test the
// user themselves. Everyone who is signed in may read every commendation.
import calls
import server/backend { User }
import ./roles { Role }
import ./state { Commendation, Person, State }

pub fn is_head(user: User) -> Bool { user.role >= Role.head.rank() }
pub fn is_admin(user: User) -> Bool { user.role >= Role.admin.rank() }

pub fn person(db: State, id: Str) -> Person {
  db.people.get(id) else fail calls.not_found("That person isn't in the directory.")
}

pub fn person_to_correct(db: State, user: User, id: Str) -> Person {
  if id != user.id and not is_head(user) {
    fail calls.forbidden("Only a department head can change someone else's details.")
  }

  person(db, id)
}

// Refuses to let points go to someone who couldn't receive them.
pub fn check_can_be_thanked(db: State, person_id: Str) {
  found = db.people.get(person_id)
    else fail calls.invalid("That person isn't in the directory.", field: "person_id")
  if found.has_left {
    fail calls.invalid("That person has left the company.", field: "person_id")
  }
}

pub fn commendation(db: State, id: Str) -> Commendation {
  db.commendations.get(id)
    else fail calls.not_found("There's no such commendation. It may have been withdrawn.")
}
