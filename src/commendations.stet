// What a department head does with a commendation.
import calls { CallError, Edit }
import server/backend { Now, Staff, Tx }
import ./access
import ./blank_text { is_all_blank }
import ./diagram { Diagram, Note }
import ./directory { Chosen, Colleague, Obstacle }
import ./reminders
import ./state { Commendation, State, Title }
import ./thanks_mail

export query possible_recipients(head: Staff, db: State) -> List<Colleague> {
  directory.current_colleagues(db).filter(person => person.id != head.id)
}

// Returns the new commendation's id.
export mutation post(
  _: Staff,
  edit db: State,
  edit tx: Tx,
  recipient: Chosen,
  title: Title,
  note: Note,
) -> Text {
  // A head can commend anyone else who hasn't left or changed, and it's saved just as it was asked
  // for.
  claim succeeds
    == (recipient.person_id != tx.user_id
      and (old db).people.row(tx.user_id) is not none
      and (old db).people.row(recipient.person_id)?.has_left == false
      and recipient.is_as_listed(old db)
      and not is_all_blank(title)
      and not is_all_blank(note))
  claim if succeeds {
    db.commendations.row(result) is some(saved)
      and saved.title == title
      and saved.diagram.shares[0].person_id == recipient.person_id
      and saved.diagram.shares[0].note == note
      and (old db).commendations.row(result) is none
      and db.commendations.differs_only_at((old db).commendations, result)
  }

  // Nobody is commended under a name or a department that the head wasn't shown.
  claim if succeeds { recipient.is_as_listed(db) }

  // Its recipient gets a reminder, whose hours don't start while they're only invited.
  claim if succeeds {
    db.reminders.row((recipient.person_id, result)) is some(reminder)
      and (reminder.due_at is none) == ((old tx).members.get(recipient.person_id)?.invited == true)
  }

  blank_text.check_title(title)
  blank_text.check_note(note)
  _ = access.person(db, tx.user_id)  // The head will be in the diagram too.
  if recipient.obstacle(db) is some(obstacle) { fail refusal_of_recipient(recipient, obstacle) }
  diagram = Diagram(tx.user_id, recipient.person_id, note, tx.now) catch _ {
    fail calls.invalid("You can't commend yourself.", field: recipient_field)
  }

  id = tx.new_id()
  db.commendations.insert(id, Commendation { title, diagram })
  reminders.schedule(edit db, tx, recipient.person_id, id)
  thanks_mail.queue(edit db, edit tx, id, recipient.person_id)
  id
}

const recipient_field = "recipient.person_id"

fn refusal_of_recipient(recipient: Chosen, obstacle: Obstacle) -> CallError {
  match obstacle {
    :not_listed => calls.invalid("That person isn't in the directory.", field: recipient_field)
    :has_left(_) => calls.invalid("That person has left the company.", field: recipient_field)
    :has_changed(now) => recipient.refusal_of_change(now)
  }
}

pub data Wording { title: Title, note: Note }

export mutation reword(
  _: Staff,
  edit db: State,
  edit tx: Tx,
  id: Text,
  change: Edit<Wording>,
) -> Wording {
  var saved = access.own_commendation(db, tx.user_id, id)
  earlier = Wording { title: saved.title, note: saved.diagram.recipient().note }
  wording = change.over(earlier)
  if wording.title != earlier.title { blank_text.check_title(wording.title) }
  if wording.note != earlier.note { blank_text.check_note(wording.note) }
  if wording != earlier and saved.diagram.is_passed_on() { saved.reworded_at = tx.now }
  saved.title = wording.title
  saved.diagram.reword(0, wording.note)
  db.commendations.put(id, saved)
  wording
}

export query may_withdraw(head: Staff, db: State, now: Now, id: Text) -> Bool {
  access.check_may_withdraw(db, head.id, id, now) catch _ { return false }
  true
}

// This is for a commendation that went to the wrong person.
export mutation withdraw(_: Staff, edit db: State, edit tx: Tx, id: Text) {
  access.check_may_withdraw(db, tx.user_id, id, tx.now)
  key = (copy access.commendation(db, id).diagram.recipient().person_id, id)
  db.held_mails.remove(key)
  db.reminders.remove(key)
  db.commendations.remove(id)
}
