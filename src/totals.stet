// What people kept, over a period.
import server/backend { User }
import ./directory { Colleague, colleague }
import ./fiscal { Period }
import ./state { State }
import ./tally { Tally }

pub data Standing { person: Colleague, kept: Int, tally: Tally, is_only_through_others: Bool }

pub fn Standing.new(person: Colleague, tally: Tally) -> Standing {
  Standing {
    person,
    kept: tally.kept(),
    tally,
    is_only_through_others: tally.is_only_through_others(),
  }
}

// Whoever kept most is first. `years` has each fiscal year with a commendation, the latest first.
pub data Totals { commendation_count: Int, standings: List<Standing>, years: List<Int> }

// A pass counts in the period of its commendation, so a period's points always come in hundreds.
export query over(_user: User, db: State, period: Period) -> Totals {
  var diagrams = db.commendations.all().map(row => row.value().diagram)
  var years = Set.of(diagrams.map(diagram => fiscal.year_of(diagram.posted_at()))).into_list()
  years.sort_by(year => -year)

  diagrams.retain(diagram => period.includes(diagram.posted_at()))
  var standings = tally.add_up(diagrams).map((id, total) => Standing(colleague(db, id), total))
  standings.sort_by(standing => (-standing.kept, standing.person.name[..]))
  Totals { commendation_count: diagrams.size, standings, years }
}
