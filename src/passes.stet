// Passing points on to the people who helped.
import calls { CallError, Edit }
import server/backend { Tx }
import ../share/helpers { most_helpers }
import ./access
import ./blank_text { is_all_blank }
import ./diagram { Diagram, Refusal, Share }
import ./directory { Chosen, Obstacle }
import ./state { State }
import ./thanks_mail

pub type Note = diagram.Note
pub type Points = diagram.Points

// A note as it was typed, which may be blank.
pub type Words = Text where it.char_count() <= 600, "Say what they did, in up to 600 characters."

pub data Pass { helper: Chosen, points: Points, own_note: Words = "" }
pub type Passes = List<Pass> where 1 <= it.size <= most_helpers, "Choose from 1 to 20 helpers."

// The giver's screen may be out of date, so what they hold is read here, in the transaction. A
// helper whose own note is blank gets the shared `note`.
export mutation pass_on(edit db: State, edit tx: Tx, id: Text, passes: Passes, note: Words) {
  spec was = (old db).commendations.row(id)

  // Passes are refused only for a reason that the rules give, and then none of them is made.
  claim succeeds
    == (was is some(earlier) and are_allowed(old db, earlier.diagram, tx.user_id, passes, note))
  claim if fails { identical(db, old db) }

  // They're all saved just as they were asked for.
  claim if succeeds {
    was is some(earlier)
      and db.commendations.row(id) is some(later)
      and are_added(earlier.diagram, later.diagram, tx.user_id, passes, note, tx.now)
      and db.commendations.differs_only_at((old db).commendations, id)
  }

  // Nobody is given points under a name or a department that the giver wasn't shown.
  claim if succeeds {
    every pass in passes { pass.helper.is_as_listed(db) }
  }

  var commendation = access.commendation(db, id)
  commendation.diagram = with_passes(db, commendation.diagram, tx.user_id, passes, note, tx.now)
  db.commendations.put(id, commendation)
  for pass in passes {
    thanks_mail.queue(edit db, edit tx, id, pass.helper.person_id)
  }
}

// This works on a copy, so a refusal leaves no pass behind.
fn with_passes(
  db: State,
  earlier: Diagram,
  giver_id: Str,
  passes: Passes,
  shared_note: Words,
  now: Moment,
) -> Diagram {
  claim succeeds == are_allowed(db, earlier, giver_id, passes, shared_note)
  claim if succeeds {
    are_added(earlier, result, giver_id, passes, shared_note, now)
  }

  giver = access.own_share(earlier, giver_id)
  var later = copy earlier
  for at, pass in passes {
    invariant are_allowed(db, earlier, giver_id, passes[..at], shared_note)
    invariant are_added(earlier, later, giver_id, passes[..at], shared_note, now)

    helper = pass.helper
    if helper.obstacle(db) is some(obstacle) { fail refusal_of_helper(db, passes, at, obstacle) }
    note = note_for(pass, shared_note) else fail refusal_of_no_note(helper)
    later.pass_on(giver_id, helper.person_id, pass.points, note, now) catch reason {
      fail refusal_of_pass(earlier, earlier.shares[giver].held, helper, at, reason)
    }
  }

  later
}

// Returns none if both notes are blank.
fn note_for(pass: Pass, shared_note: Words) -> Note? {
  words = if is_all_blank(pass.own_note) { shared_note } else { pass.own_note }
  if is_all_blank(words) { return none }
  Note.of(words) else panic("white space is blank")
}

export mutation reword(
  edit db: State,
  edit tx: Tx,
  id: Text,
  helper_id: Text,
  change: Edit<Note>,
) -> Note {
  var commendation = access.commendation(db, id)
  at = access.own_pass(commendation, tx.user_id, helper_id)
  note = change.over(commendation.diagram.shares[at].note)
  if note != commendation.diagram.shares[at].note { blank_text.check_note(note, field: none) }
  commendation.diagram.reword(at, note)
  db.commendations.put(id, commendation)
  note
}

// ## How passes are refused

fn refusal_of_helper(db: State, passes: Passes, at: Size, obstacle: Obstacle) -> CallError {
  match obstacle {
    :not_listed => calls.invalid("That person isn't in the directory.", field: row_field(at))
    :has_left(name) =>
      calls.invalid(`{name} has left the company.`, field: row_field(at)).with_value("name", name)
    :has_changed(_) => refusal_of_changes(db, passes)
  }
}

// This names them all, since the form will then follow them all, and the next try will go through.
fn refusal_of_changes(db: State, passes: Passes) -> CallError {
  calls.invalid_fields(passes.filter_map(pass => {
    now = try db.people.get(pass.helper.person_id)
    if pass.helper.differs_from(now) { pass.helper.refusal_of_change(now) } else { none }
  }))
}

fn refusal_of_no_note(helper: Chosen) -> CallError {
  calls.invalid(`Say what {name} did, in up to 600 characters.`, field: "note")
    .with_value("name", helper.name)
}

// This goes by the `earlier` diagram and what the giver `held` in it, since the passes before this
// one won't be saved either.
fn refusal_of_pass(
  earlier: Diagram,
  held: Int,
  helper: Chosen,
  at: Size,
  reason: Refusal,
) -> CallError {
  match reason {
    :not_a_holder => panic("the giver has a share")
    :holds_only(_) if held == 0 =>
      calls.invalid("Nothing was passed on, since you have no points left.")
    :holds_only(_) => calls.invalid(`Nothing was passed on, since you now hold only {held}.`)
      .with_value("held", "{held}")
    :already_in if earlier.includes(helper.person_id) => {
      calls.invalid(`{name} is already in this diagram.`, field: row_field(at))
        .with_value("name", helper.name)
    }
    :already_in =>
      calls.invalid(`{name} is listed twice.`, field: row_field(at)).with_value("name", helper.name)
  }
}

// The form shows a refusal that has this field at that helper's row.
fn row_field(at: Size) -> Text { "passes[{at}].helper.person_id" }

// ## What the claims mean

spec fn are_allowed(
  db: State,
  diagram: Diagram,
  giver_id: Str,
  passes: [Pass],
  shared_note: Str,
) -> Bool {
  (any share in diagram.shares {
    share.person_id == giver_id and share.held >= passes.sum(pass => Int(pass.points))
  })
    and every at, pass in passes {
      db.people.row(pass.helper.person_id)?.has_left == false
        and pass.helper.is_as_listed(db)
        and not diagram.includes(pass.helper.person_id)
        and not (is_all_blank(pass.own_note) and is_all_blank(shared_note))
        and every before in 0..at { passes[before].helper.person_id != pass.helper.person_id }
    }
}

// The passes follow the earlier shares in the order listed, and only their giver loses anything.
spec fn are_added(
  earlier: Diagram,
  later: Diagram,
  giver_id: Str,
  passes: [Pass],
  shared_note: Str,
  now: Moment,
) -> Bool {
  later.head_id == earlier.head_id
    and later.shares.size == earlier.shares.size + passes.size
    and (every at, was in earlier.shares {
      given = if was.person_id == giver_id { passes.sum(pass => Int(pass.points)) } else { 0 }
      later.shares[at] == Share { ..was, held: later.shares[at].held }
        and later.shares[at].held == was.held - given
    })
    and every at, pass in passes {
      share = later.shares[earlier.shares.size + at]
      share.person_id == pass.helper.person_id
        and share.giver_id == giver_id
        and share.received == pass.points
        and share.held == pass.points
        and share.note == (if is_all_blank(pass.own_note) { shared_note } else { pass.own_note })
        and share.given_at == now
    }
}
