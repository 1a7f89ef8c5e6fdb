// What a department head does with a commendation.
import calls
import server/backend { Staff, Tx }
import ./access
import ./diagram { Diagram, Note }
import ./directory { Colleague }
import ./state { Commendation, State, Title }

export query possible_recipients(head: Staff, db: State) -> List<Colleague> {
  directory.current_colleagues(db).filter(person => person.id != head.id)
}

// Returns the new commendation's id.
export mutation post(
  _head: Staff,
  edit db: State,
  edit tx: Tx,
  person_id: Text,
  title: Title,
  note: Note,
) -> Text {
  access.check_can_be_thanked(db, person_id)
  diagram = Diagram(tx.user_id, person_id, note, tx.now) catch _ {
    fail calls.invalid("You can't commend yourself.", field: "person_id")
  }

  id = tx.new_id()
  db.commendations.insert(id, Commendation { title, diagram })
  id
}
