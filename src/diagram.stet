// Where a commendation's hundred points have gone. Only this file can make or change a Diagram, so
// the claims on that type hold for every one that the app has.
import unicode
import server/store

pub const worth = 100

// A form shows the message that follows each `where`.
pub type Points = Int where 1 <= it <= 100, "Enter a whole number of points, from 1 to 100."

pub type Note = Text
  where not unicode.trim(it).is_empty() and it.char_count() <= 600,
    "Say what they did, in up to 600 characters."

// One person's part of a commendation. The note is what the giver wrote to them.
pub data Share {
  person_id: Text,
  giver_id: Text,
  received: Points,
  held: Int,
  note: Note,
  given_at: Moment,
}

// The first share is the recipient's, and the rest follow in the order that they were passed on.
pub type Diagram { pub readonly head_id: Text, pub readonly shares: List<Share> }
  claim @shares.size > 0 and @shares[0].giver_id == @head_id and @shares[0].received == 100

  // The points that are held add up to exactly one hundred, and nobody owes any.
  claim @shares.sum(share => share.held) == 100
  claim every share in @shares { 0 <= share.held <= share.received }

  // Nobody is in it twice, and that includes the head.
  claim every share in @shares { share.person_id != @head_id }
  // allow(slow-guard): A diagram has at most one share for each colleague.
  claim every later in 0..@shares.size {
    every earlier in 0..later { @shares[earlier].person_id != @shares[later].person_id }
  }

pub Diagram is store.Row

pub type Refusal = already_in

// Starts a diagram in which the recipient holds everything.
pub fn Diagram.new(head_id: Str, recipient_id: Str, note: Note, now: Moment) -> Diagram {
  claim succeeds == (recipient_id != head_id)

  if recipient_id == head_id { fail Refusal.already_in }
  share = Share {
    person_id: recipient_id,
    giver_id: head_id,
    received: worth,
    held: worth,
    note,
    given_at: now,
  }

  Diagram { head_id, shares: [share] }
}

pub fn Diagram.recipient(self) -> read Share { @shares[0] }
pub fn Diagram.posted_at(self) -> Moment { @shares[0].given_at }
pub fn Diagram.is_passed_on(self) -> Bool { @shares.size > 1 }
