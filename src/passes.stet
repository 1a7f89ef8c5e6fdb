// Passing points on to someone who helped.
import calls { CallError }
import server/backend { Tx }
import ./access
import ./diagram { Note, Points, Refusal }
import ./state { State }

// The giver's screen may be out of date, so what they hold is read here, in the transaction.
export mutation pass_on(
  edit db: State,
  edit tx: Tx,
  id: Text,
  person_id: Text,
  points: Points,
  note: Note,
) {
  var commendation = access.commendation(db, id)
  access.check_can_be_thanked(db, person_id)
  commendation.diagram.pass_on(tx.user_id, person_id, points, note, tx.now) catch refusal {
    fail explain(refusal)
  }

  db.commendations.put(id, commendation)
}

fn explain(refusal: Refusal) -> CallError {
  match refusal {
    :not_a_holder => calls.forbidden("You weren't given any points from this commendation.")
    :already_in => calls.invalid("They're already in this diagram.", field: "person_id")
    :holds_only(0) => calls.invalid("You've already passed on all of your points.")
    :holds_only(held) => {
      calls.invalid(`You hold only {held} now.`, field: "points").with_value("held", "{held}")
    }
  }
}
