// What a change may do to a commendation or its reminder, for rules.stet. `was` is none if it's
// being added, and `now` is none if it's being removed. These don't call the mutations' helpers, so
// that a mistake in one of those can't be in a rule too.
import server/saved_state { Tx }
import ./blank_text { is_all_blank }
import ./diagram { Share }
import ./roles { Role }
import ./state { Commendation, Reminder, State }

pub fn is_posted_fairly(was: Commendation?, now: Commendation?, tx: Tx) -> Bool {
  (none, some(posted)) = (was, now) else return true
  tx.role >= Role.head.rank()
    and posted.diagram.head_id == tx.user_id
    and posted.diagram.shares.size == 1
    and posted.diagram.shares[0].given_at == tx.now
}

// What each person holds follows from the passes, by a claim on Diagram, so it needs no rule here.
pub fn only_adds_own_passes(was: Commendation?, now: Commendation?, tx: Tx) -> Bool {
  (some(earlier), some(later)) = (was, now) else return true
  if later.diagram.shares.size < earlier.diagram.shares.size { return false }

  every at, share in later.diagram.shares {
    match earlier.diagram.shares.get(at) {
      some(before) => share == Share { ..before, held: share.held, note: share.note }
      none => share.giver_id == tx.user_id
    }
  }
}

pub fn dates_new_passes_now(was: Commendation?, now: Commendation?, tx: Tx) -> Bool {
  (some(earlier), some(later)) = (was, now) else return true
  every at in earlier.diagram.shares.size..later.diagram.shares.size {
    later.diagram.shares[at].given_at == tx.now
  }
}

pub fn only_changes_own_words(was: Commendation?, now: Commendation?, tx: Tx) -> Bool {
  (some(earlier), some(later)) = (was, now) else return true
  if later.title != earlier.title and earlier.diagram.head_id != tx.user_id { return false }

  every at, share in earlier.diagram.shares {
    later.diagram.shares.get(at)?.note == share.note or share.giver_id == tx.user_id
  }
}

pub fn adds_no_blank_words(was: Commendation?, now: Commendation?) -> Bool {
  later = now else return true
  if is_all_blank(later.title) and was?.title != later.title { return false }

  every at, share in later.diagram.shares {
    not is_all_blank(share.note) or was?.diagram.shares.get(at)?.note == share.note
  }
}

// A commendation's own part is its title and its first note, as opposed to its passes.
pub fn leaves_heads_part(was: Commendation?, now: Commendation?) -> Bool {
  earlier = was else return true
  later = now else return false
  later.title == earlier.title and later.diagram.shares[0].note == earlier.diagram.shares[0].note
}

pub fn marks_late_rewording(was: Commendation?, now: Commendation?, tx: Tx) -> Bool {
  later = now else return true
  is_late = later.diagram.shares.size > 1 and not leaves_heads_part(was, now)
  later.reworded_at == if is_late { some(tx.now) } else { was?.reworded_at }
}

pub fn is_withdrawn_fairly(was: Commendation?, now: Commendation?, tx: Tx) -> Bool {
  (some(removed), none) = (was, now) else return true
  removed.diagram.head_id == tx.user_id
    and removed.diagram.shares.size == 1
    and tx.now - removed.diagram.shares[0].given_at <= 168h
}

pub fn only_adds_colleagues(was: Commendation?, now: Commendation?, db: State) -> Bool {
  later = now else return true
  every at in (was?.diagram.shares.size else 0)..later.diagram.shares.size {
    db.people.get(later.diagram.shares[at].person_id)?.has_left == false
  }
}

pub fn is_kept_fairly(was: Commendation?, now: Commendation?, tx: Tx, db: State) -> Bool {
  later = now else return true
  earlier = was else return not later.is_kept
  later.is_kept == earlier.is_kept
    or (later.is_kept
      and earlier.diagram.shares.size == 1
      and later.diagram.shares.size == 1
      and earlier.diagram.shares[0].person_id == tx.user_id
      and db.people.get(tx.user_id)?.has_left == false)
}

// A reminder gets its time as it's added, or else in its recipient's own change, as they accept.
pub fn is_timed_fairly(recipient_id: Str, was: Reminder?, now: Reminder?, tx: Tx) -> Bool {
  later = now else return true
  if later.due_at == was?.due_at { return true }
  was?.due_at is none
    and later.due_at == some(tx.now + 168h)
    and (was is none or tx.user_id == recipient_id)
}
