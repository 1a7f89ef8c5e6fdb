// Adds up what each person kept from many commendations.
import ./diagram { Diagram, Share }

// Someone is *commended* by a head, and *thanked* by a colleague who passes them points.
pub data Tally {
  kept_when_commended: Int = 0,
  kept_when_thanked: Int = 0,
  passed_on: Int = 0,
  times_commended: Int = 0,
  times_thanked: Int = 0,
}

pub fn Tally.kept(self) -> Int {
  claim result == kept_in(self)

  @kept_when_commended + @kept_when_thanked
}

pub fn Tally.is_only_through_others(self) -> Bool { @times_thanked > 0 and @times_commended == 0 }

// Returns a tally for everyone who has a share in any of the diagrams, by their id.
pub fn add_up(diagrams: [Diagram]) -> Map<Text, Tally> {
  // Each person's total is what they hold in all the diagrams, and no point is lost or made up.
  claim every id: Text {
    kept_in(tally_in(result, id)) == diagrams.sum(it => held_by(it.shares, id))
  }

  claim result.values().sum(kept_in) == 100 * diagrams.size

  // Someone is highlighted just when they were passed points, and were never a recipient.
  claim every id: Text {
    tally_in(result, id).is_only_through_others()
      == (diagrams.sum(it => passes_to(it.shares, id)) > 0
        and diagrams.sum(it => commendations_to(it.shares, id)) == 0)
  }

  var tallies = Map<Text, Tally>()
  for done, diagram in diagrams {
    invariant tallies.values().sum(kept_in) == 100 * done
    invariant every id: Text {
      tally = tally_in(tallies, id)
      kept_in(tally) == diagrams[..done].sum(it => held_by(it.shares, id))
        and tally.times_thanked == diagrams[..done].sum(it => passes_to(it.shares, id))
        and tally.times_commended == diagrams[..done].sum(it => commendations_to(it.shares, id))
    }

    add_diagram(edit tallies, diagram)
  }

  tallies
}

fn add_diagram(edit tallies: Map<Text, Tally>, diagram: Diagram) {
  claim tallies.values().sum(kept_in) == (old tallies).values().sum(kept_in) + 100
  claim every id: Text {
    has_added(tally_in(old tallies, id), tally_in(tallies, id), diagram.shares, id)
  }

  for at, share in diagram.shares {
    invariant tallies.values().sum(kept_in)
      == (old tallies).values().sum(kept_in) + diagram.shares[..at].sum(it => it.held)
    invariant every id: Text {
      has_added(tally_in(old tallies, id), tally_in(tallies, id), diagram.shares[..at], id)
    }

    tallies.get_or_insert(share.person_id, Tally {}).add(share, is_from_head: at == 0)
  }
}

fn Tally.add(edit self, share: Share, is_from_head: Bool) {
  @passed_on += share.received - share.held
  if is_from_head {
    @kept_when_commended += share.held
    @times_commended += 1
  } else {
    @kept_when_thanked += share.held
    @times_thanked += 1
  }
}

// ## What the claims mean

spec fn kept_in(tally: Tally) -> Int { tally.kept_when_commended + tally.kept_when_thanked }

spec fn tally_in(tallies: Map<Text, Tally>, id: Text) -> Tally { tallies.get(id) else Tally {} }

spec fn held_by(shares: [Share], id: Text) -> Int {
  shares.sum(share => if share.person_id == id { share.held } else { 0 })
}

spec fn passes_to(shares: [Share], id: Text) -> Int {
  shares.count(share => share.person_id == id) - commendations_to(shares, id)
}

spec fn commendations_to(shares: [Share], id: Text) -> Int {
  if shares.first()?.person_id == id { 1 } else { 0 }
}

spec fn has_added(was: Tally, now: Tally, shares: [Share], id: Text) -> Bool {
  kept_in(now) == kept_in(was) + held_by(shares, id)
    and now.times_thanked == was.times_thanked + passes_to(shares, id)
    and now.times_commended == was.times_commended + commendations_to(shares, id)
}
