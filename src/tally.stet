// Adds up what each person kept from many commendations.
import ./diagram { Diagram, Share }

// Someone is *commended* by a head, and *thanked* by a colleague who passes them points.
pub data Tally {
  kept_when_commended: Int = 0,
  kept_when_thanked: Int = 0,
  passed_on: Int = 0,
  times_commended: Int = 0,
  times_thanked: Int = 0,
}

pub fn Tally.kept(self) -> Int {
  claim result == kept_in(self)

  @kept_when_commended + @kept_when_thanked
}

pub fn Tally.is_only_through_others(self) -> Bool { @times_thanked > 0 and @times_commended == 0 }

// Returns a tally for everyone who has a share in any of the diagrams, by their id.
pub fn add_up(diagrams: [Diagram]) -> Map<Text, Tally> {
  // Each person's total is what they hold in all the diagrams, and no point is lost or made up.
  claim every id: Text {
    kept_in(tally_in(result, id)) == diagrams.sum(it => held_by(it.shares, id))
  }

  claim result.values().sum(kept_in) == 100 * diagrams.size

  // "Kept from heads" is what they hold as a recipient, and "Kept from colleagues" what they hold
  // from passes. "Passed on" is what their own passes gave, so a head's hundred isn't part of it.
  claim every id: Text { has_columns(tally_in(result, id), diagrams, id) }

  // Just those who were given points are listed, even if they've passed them all on.
  claim every id: Text {
    result.has(id) == any diagram in diagrams { has_share(diagram.shares, id) }
  }

  // Someone is highlighted just when they were passed points, and were never a recipient.
  claim every id: Text {
    tally_in(result, id).is_only_through_others()
      == (diagrams.sum(it => passes_to(it.shares, id)) > 0
        and diagrams.sum(it => commendations_to(it.shares, id)) == 0)
  }

  var tallies = Map<Text, Tally>()
  for done, diagram in diagrams {
    invariant tallies.values().sum(kept_in) == 100 * done
    invariant every id: Text {
      tally = tally_in(tallies, id)
      kept_in(tally) == diagrams[..done].sum(it => held_by(it.shares, id))
        and has_columns(tally, diagrams[..done], id)
    }

    invariant every id: Text {
      tallies.has(id) == any earlier in diagrams[..done] { has_share(earlier.shares, id) }
    }

    add_diagram(edit tallies, diagram)
  }

  tallies
}

fn add_diagram(edit tallies: Map<Text, Tally>, diagram: Diagram) {
  claim tallies.values().sum(kept_in) == (old tallies).values().sum(kept_in) + 100
  claim every id: Text {
    has_added(tally_in(old tallies, id), tally_in(tallies, id), diagram.shares, id)
  }

  claim every id: Text {
    tally_in(tallies, id).passed_on == tally_in(old tallies, id).passed_on + passed_by(diagram, id)
  }

  claim every id: Text {
    tallies.has(id) == ((old tallies).has(id) or has_share(diagram.shares, id))
  }

  prove every id: Text {
    no_longer_held_by(diagram.shares, id) == passed_by(diagram, id)
  } by {
    what_is_gone_was_passed(diagram, id)
  }

  for at, share in diagram.shares {
    invariant tallies.values().sum(kept_in)
      == (old tallies).values().sum(kept_in) + diagram.shares[..at].sum(it => it.held)
    invariant every id: Text {
      has_added(tally_in(old tallies, id), tally_in(tallies, id), diagram.shares[..at], id)
    }

    invariant every id: Text {
      tallies.has(id) == ((old tallies).has(id) or has_share(diagram.shares[..at], id))
    }

    tallies.get_or_insert(share.person_id, Tally {}).add(share, is_from_head: at == 0)
  }
}

fn Tally.add(edit self, share: Share, is_from_head: Bool) {
  @passed_on += share.received - share.held
  if is_from_head {
    @kept_when_commended += share.held
    @times_commended += 1
  } else {
    @kept_when_thanked += share.held
    @times_thanked += 1
  }
}

// ## What the claims mean

pub spec fn kept_in(tally: Tally) -> Int { tally.kept_when_commended + tally.kept_when_thanked }

spec fn tally_in(tallies: Map<Text, Tally>, id: Text) -> Tally { tallies.get(id) else Tally {} }

spec fn held_by(shares: [Share], id: Text) -> Int {
  shares.sum(share => if share.person_id == id { share.held } else { 0 })
}

spec fn passes_to(shares: [Share], id: Text) -> Int {
  shares.count(share => share.person_id == id) - commendations_to(shares, id)
}

spec fn commendations_to(shares: [Share], id: Text) -> Int {
  if shares.first()?.person_id == id { 1 } else { 0 }
}

spec fn has_share(shares: [Share], id: Text) -> Bool {
  any share in shares { share.person_id == id }
}

spec fn held_as_recipient(shares: [Share], id: Text) -> Int {
  if shares.first() is some(first) and first.person_id == id { first.held } else { 0 }
}

spec fn passed_by(diagram: Diagram, id: Text) -> Int {
  diagram.shares[1..].sum(share => if share.giver_id == id { share.received } else { 0 })
}

pub spec fn has_columns(tally: Tally, diagrams: [Diagram], id: Text) -> Bool {
  tally.kept_when_commended == diagrams.sum(it => held_as_recipient(it.shares, id))
    and tally.kept_when_thanked == diagrams.sum(it => held_by(it.shares[1..], id))
    and tally.passed_on == diagrams.sum(it => passed_by(it, id))
    and tally.times_commended == diagrams.sum(it => commendations_to(it.shares, id))
    and tally.times_thanked == diagrams.sum(it => passes_to(it.shares, id))
}

// ## For the proofs

spec fn no_longer_held_by(shares: [Share], id: Text) -> Int {
  shares.sum(share => if share.person_id == id { share.received - share.held } else { 0 })
}

// The code reads "Passed on" from a person's own share, and the claim from their helpers' shares.
proof fn what_is_gone_was_passed(diagram: Diagram, id: Text) {
  claim no_longer_held_by(diagram.shares, id) == passed_by(diagram, id)

  shares = diagram.shares
  if diagram.position_of(id) is some(at) {
    prove no_longer_held_by(shares[..at], id) == 0
    prove no_longer_held_by(shares[at + 1..], id) == 0
  } else {
    prove every at in 1..shares.size { shares[at].giver_id != id }
  }
}

spec fn has_added(was: Tally, now: Tally, shares: [Share], id: Text) -> Bool {
  kept_in(now) == kept_in(was) + held_by(shares, id)
    and now.kept_when_commended == was.kept_when_commended + held_as_recipient(shares, id)
    and now.passed_on == was.passed_on + no_longer_held_by(shares, id)
    and now.times_thanked == was.times_thanked + passes_to(shares, id)
    and now.times_commended == was.times_commended + commendations_to(shares, id)
}
