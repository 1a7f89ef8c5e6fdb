// Commendations whose recipient has yet to pass anything on, or to choose to keep it all.
import calls
import server/backend { Tx, User }
import ./access
import ./state { Commendation, State }

// The id isn't called `id`, since the log would then say which commendation was kept.
export mutation keep_all(edit db: State, edit tx: Tx, commendation_id: Text) {
  spec was = (old db).commendations.row(commendation_id)

  // Its recipient can keep a waiting commendation, and nobody else can.
  claim succeeds
    == (was is some(earlier)
      and earlier.diagram.shares[0].person_id == tx.user_id
      and (old db).is_waiting(earlier))

  // That moves no points, and changes nothing else.
  claim if succeeds {
    was is some(earlier)
      and db.commendations.row(commendation_id) == some(Commendation { ..earlier, is_kept: true })
      and db.commendations.differs_only_at((old db).commendations, commendation_id)
      and identical(db, State { ..old db, commendations: db.commendations })
  }

  var saved = access.received_commendation(db, tx.user_id, commendation_id)
  if not db.is_waiting(saved) {
    fail calls.invalid("You've already passed some on, or chosen to keep them all.")
  }

  saved.is_kept = true
  db.commendations.put(commendation_id, saved)
}

// What its screen has to say about "Keep all 100".
pub type Keeping = not_offered | offered | chosen

export query keeping(user: User, db: State, id: Text) -> Keeping {
  // Anyone but its recipient gets the same answer, whatever was chosen.
  claim succeeds
  claim if db.commendations.row(id)?.diagram.shares[0].person_id != user.id {
    succeeds and result is :not_offered
  }

  saved = access.received_commendation(db, user.id, id) catch _ { return :not_offered }
  if db.is_waiting(saved) { return :offered }
  if saved.is_kept and not saved.diagram.is_passed_on() { :chosen } else { :not_offered }
}
