// Where a commendation's hundred points have gone. Only this file can make or change a Diagram, so
// the claims on that type hold for every one that the app has.
import unicode
import server/store

pub const worth = 100

// A form shows the message that follows each `where`.
pub type Points = Int where 1 <= it <= 100, "Enter a whole number of points, from 1 to 100."

pub type Note = Text
  where not unicode.trim(it).is_empty() and it.char_count() <= 600,
    "Say what they did, in up to 600 characters."

// One person's part of a commendation. The note is what the giver wrote to them.
pub data Share {
  person_id: Text,
  giver_id: Text,
  received: Points,
  held: Int,
  note: Note,
  given_at: Moment,
}

// The first share is the recipient's, and the rest follow in the order that they were passed on.
pub type Diagram { pub readonly head_id: Text, pub readonly shares: List<Share> }
  claim @shares.size > 0 and @shares[0].giver_id == @head_id and @shares[0].received == 100

  // The points that are held add up to exactly one hundred, and nobody owes any.
  claim @shares.sum(share => share.held) == 100
  claim every share in @shares { 0 <= share.held <= share.received }

  // Everyone holds what they were given, less what they passed on.
  // allow(slow-guard): A diagram has at most one share for each colleague.
  claim every share in @shares {
    share.held == share.received - given_by(@shares, share.person_id)
  }

  // Every branch starts at someone who was already there.
  // allow(slow-guard): A diagram has at most one share for each colleague.
  claim every later in 1..@shares.size {
    any earlier in 0..later { @shares[earlier].person_id == @shares[later].giver_id }
  }

  // Nobody is in it twice, and that includes the head.
  claim every share in @shares { share.person_id != @head_id }
  // allow(slow-guard): A diagram has at most one share for each colleague.
  claim every later in 0..@shares.size {
    every earlier in 0..later { @shares[earlier].person_id != @shares[later].person_id }
  }

pub Diagram is store.Row

fn given_by(shares: [Share], giver_id: Str) -> Int {
  shares.sum(share => if share.giver_id == giver_id { share.received } else { 0 })
}

pub type Refusal = not_a_holder | already_in | holds_only(Int)

// Starts a diagram in which the recipient holds everything.
pub fn Diagram.new(head_id: Str, recipient_id: Str, note: Note, now: Moment) -> Diagram {
  claim succeeds == (recipient_id != head_id)
  claim if succeeds {
    result.head_id == head_id
      and result.shares.size == 1
      and result.shares[0].person_id == recipient_id
  }

  if recipient_id == head_id { fail Refusal.already_in }
  share = Share {
    person_id: recipient_id,
    giver_id: head_id,
    received: worth,
    held: worth,
    note,
    given_at: now,
  }

  Diagram { head_id, shares: [share] }
}

pub fn Diagram.recipient(self) -> read Share { @shares[0] }
pub fn Diagram.posted_at(self) -> Moment { @shares[0].given_at }
pub fn Diagram.is_passed_on(self) -> Bool { @shares.size > 1 }

pub fn Diagram.position_of(self, person_id: Str) -> Size? {
  @shares.find_where(share => share.person_id == person_id)
}

pub fn Diagram.includes(self, person_id: Str) -> Bool {
  claim result == (person_id == @head_id or any share in @shares { share.person_id == person_id })

  person_id == @head_id or @position_of(person_id) is not none
}

pub fn Diagram.pass_on(
  edit self,
  giver_id: Str,
  helper_id: Str,
  points: Points,
  note: Note,
  now: Moment,
) {
  // A pass goes through just when the giver holds the points, and the helper is new to the diagram.
  spec has_enough = any share in old @shares {
    share.person_id == giver_id and share.held >= points
  }

  claim succeeds == (has_enough and not (old self).includes(helper_id))
  claim if fails { identical(self, old self) }

  // The helper gets those points, and nobody but the giver loses anything.
  claim if succeeds {
    @head_id == old @head_id
      and @shares.size == old @shares.size + 1
      and @shares[old @shares.size] == Share {
        person_id: helper_id,
        giver_id,
        received: points,
        held: points,
        note,
        given_at: now,
      }
  }

  claim if succeeds {
    every at, was in old @shares {
      @shares[at] == Share { ..was, held: @shares[at].held }
        and @shares[at].held == was.held - if was.person_id == giver_id { points } else { 0 }
    }
  }

  giver = @position_of(giver_id) else fail Refusal.not_a_holder
  if @includes(helper_id) { fail Refusal.already_in }
  if points > @shares[giver].held { fail Refusal.holds_only(@shares[giver].held) }

  @shares[giver].held -= points
  @shares.push(Share {
    person_id: helper_id,
    giver_id,
    received: points,
    held: points,
    note,
    given_at: now,
  })
}

pub fn Diagram.reword(edit self, at: Size, note: Note) {
  require at < @shares.size

  // Nothing changes but that note.
  claim @head_id == old @head_id and @shares.size == old @shares.size
  claim every other, was in old @shares {
    @shares[other] == if other == at { Share { ..was, note } } else { was }
  }

  @shares[at].note = note
}
