// What everyone kept over a period, and all the thanks that one person has had.
import server/backend { User }
import ./access
import ./diagram { Diagram, Share }
import ./directory { Colleague, colleague }
import ./fiscal { Period }
import ./state { Commendation, State }
import ./tally { Tally }

pub data Standing { person: Colleague, kept: Int, tally: Tally, is_only_through_others: Bool }

fn Standing.new(person: Colleague, tally: Tally) -> Standing {
  Standing {
    person,
    kept: tally.kept(),
    tally,
    is_only_through_others: tally.is_only_through_others(),
  }
}

// Whoever kept most is first. `years` has each fiscal year with a commendation, the latest first.
pub data Totals { commendation_count: Int, standings: List<Standing>, years: List<Int> }

// A pass counts in the period of its commendation, so a period's points always come in hundreds.
export query over(_user: User, db: State, period: Period) -> Totals {
  var diagrams = db.commendations.all().map(row => row.value().diagram)
  var years = Set.of(diagrams.map(diagram => fiscal.year_of(diagram.posted_at()))).into_list()
  years.sort_by(year => -year)

  diagrams.retain(diagram => period.includes(diagram.posted_at()))
  var standings = tally.add_up(diagrams).map((id, total) => Standing(colleague(db, id), total))
  standings.sort_by(standing => (-standing.kept, standing.person.name[..]))
  Totals { commendation_count: diagrams.size, standings, years }
}

// One person's share of one commendation.
pub data Thanks {
  key commendation_id: Text,
  title: Text,
  giver: Colleague,
  is_from_head: Bool,
  received: Int,
  held: Int,
  note: Text,
  given_at: Moment,
}

// The thanks are all that the person has ever had, the latest first.
pub data Record { standing: Standing, thanks: List<Thanks> }

export query record_of(_user: User, db: State, id: Text) -> Record { record(db, id) }
export query own_record(user: User, db: State) -> Record { record(db, user.id) }

fn record(db: State, id: Text) -> Record {
  person = Colleague(id, access.person(db, id))
  var diagrams = List<Diagram>(), thanks = List<Thanks>()
  for row in db.commendations.all_with_key(it => it.person, id).reversed() {
    Commendation { title, diagram } = row.value()
    at = diagram.position_of(id) else continue  // They're the head who posted it.
    Share { giver_id, received, held, note, given_at, .. } = diagram.shares[at]
    thanks.push(Thanks {
      commendation_id: row.key(),
      title,
      giver: colleague(db, giver_id),
      is_from_head: at == 0,
      received,
      held,
      note,
      given_at,
    })

    diagrams.push(diagram)
  }

  thanks.sort_with((a, b) => a.given_at > b.given_at)
  Record { standing: Standing(person, tally.add_up(diagrams).get(id) else Tally {}), thanks }
}
