// Passing points on to someone who helped.
import calls { CallError, Edit }
import server/backend { Tx }
import ./access
import ./blank_text { is_all_blank }
import ./diagram { Refusal, Share }
import ./state { State }
import ./thanks_mail

pub type Note = diagram.Note
pub type Points = diagram.Points

// The giver's screen may be out of date, so what they hold is read here, in the transaction.
export mutation pass_on(
  edit db: State,
  edit tx: Tx,
  id: Text,
  person_id: Text,
  points: Points,
  note: Note,
) {
  spec was = (old db).commendations.row(id)

  // A pass is refused only for a reason that the rules give.
  claim succeeds
    == (was is some(earlier)
      and (old db).people.row(person_id)?.has_left == false
      and not earlier.diagram.includes(person_id)
      and not is_all_blank(note)
      and any share in earlier.diagram.shares {
        share.person_id == tx.user_id and share.held >= points
      })

  // It's saved just as it was asked for.
  claim if succeeds {
    was is some(earlier)
      and db.commendations.row(id) is some(later)
      and later.diagram.shares.size == earlier.diagram.shares.size + 1
      and later.diagram.shares[earlier.diagram.shares.size] == Share {
        person_id,
        giver_id: tx.user_id,
        received: points,
        held: points,
        note,
        given_at: tx.now,
      }
      and db.commendations.differs_only_at((old db).commendations, id)
  }

  blank_text.check_note(note)
  var commendation = access.commendation(db, id)
  access.check_can_be_thanked(db, person_id)
  commendation.diagram.pass_on(tx.user_id, person_id, points, note, tx.now) catch refusal {
    fail explain(refusal)
  }

  db.commendations.put(id, commendation)
  thanks_mail.queue(edit db, edit tx, id, person_id)
}

fn explain(refusal: Refusal) -> CallError {
  match refusal {
    :not_a_holder => calls.forbidden("You weren't given any points from this commendation.")
    :already_in => calls.invalid("They're already in this diagram.", field: "person_id")
    :holds_only(0) => calls.invalid("Nothing was passed on, since you have no points left.")
    :holds_only(held) => {
      calls.invalid(`Nothing was passed on, since you now hold only {held}.`)
        .with_value("held", "{held}")
    }
  }
}

export mutation reword(
  edit db: State,
  edit tx: Tx,
  id: Text,
  helper_id: Text,
  change: Edit<Note>,
) -> Note {
  var commendation = access.commendation(db, id)
  at = access.own_pass(commendation, tx.user_id, helper_id)
  note = change.over(commendation.diagram.shares[at].note)
  if note != commendation.diagram.shares[at].note { blank_text.check_note(note, field: none) }
  commendation.diagram.reword(at, note)
  db.commendations.put(id, commendation)
  note
}
