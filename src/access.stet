// Who may do what. Queries and mutations get their rows from these functions, and don't test the
// user themselves. Everyone who is signed in may read every commendation.
import calls
import ./state { State }

// Refuses to let points go to someone who couldn't receive them.
pub fn check_can_be_thanked(db: State, person_id: Str) {
  if not db.names.has(person_id) {
    fail calls.invalid("That person isn't in the directory.", field: "person_id")
  }
}
