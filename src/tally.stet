// Adds up what each person kept from many commendations.
import ./diagram { Diagram }

// Someone is *commended* by a head, and *thanked* by a colleague who passes them points.
pub data Tally {
  kept_when_commended: Int = 0,
  kept_when_thanked: Int = 0,
  passed_on: Int = 0,
  times_commended: Int = 0,
  times_thanked: Int = 0,
}

pub fn Tally.kept(self) -> Int { @kept_when_commended + @kept_when_thanked }

pub fn Tally.is_only_through_others(self) -> Bool { @times_thanked > 0 and @times_commended == 0 }

// Returns a tally for everyone who has a share in any of the diagrams, by their id.
pub fn add_up(diagrams: [Diagram]) -> Map<Text, Tally> {
  var tallies = Map<Text, Tally>()
  for diagram in diagrams {
    for at, share in diagram.shares {
      edit tally = tallies.get_or_insert(share.person_id, Tally {})
      tally.passed_on += share.received - share.held
      if at == 0 {
        tally.kept_when_commended += share.held
        tally.times_commended += 1
      } else {
        tally.kept_when_thanked += share.held
        tally.times_thanked += 1
      }
    }
  }

  tallies
}
