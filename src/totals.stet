// What everyone kept over a period, and all the thanks that one person has had.
import server/backend { User }
import ./access
import ./diagram { Diagram, Share }
import ./directory { Colleague, colleague }
import ./fiscal { Period }
import ./state { Commendation, State }
import ./tally { Tally }

pub data Standing { person: Colleague, kept: Int, tally: Tally, is_only_through_others: Bool }

fn Standing.new(person: Colleague, tally: Tally) -> Standing {
  Standing {
    person,
    kept: tally.kept(),
    tally,
    is_only_through_others: tally.is_only_through_others(),
  }
}

// Whoever kept most is first. `years` has each fiscal year with a commendation, the latest first.
pub data Totals { commendation_count: Int, standings: List<Standing>, years: List<Int> }

// A pass counts in the period of its commendation, so a period's points always come in hundreds.
export query over(_user: User, db: State, period: Period) -> Totals {
  spec counted = db.commendations.entries()
    .map(entry => entry.1.diagram)
    .filter(diagram => period.includes(diagram.shares[0].given_at))

  claim succeeds and result.commendation_count == counted.size
  claim succeeds and are_standings_in(result.standings, db, counted)

  var diagrams = all_diagrams(db)
  var years = Set.of(diagrams.map(diagram => fiscal.year_of(diagram.posted_at()))).into_list()
  years.sort_by(year => -year)

  diagrams.retain(diagram => period.includes(diagram.posted_at()))
  prove identical(diagrams, counted)
  Totals { commendation_count: diagrams.size, standings: standings_in(db, diagrams), years }
}

const most_behind_the_scenes = 5

// Of those who were only ever reached through others, these kept most.
export query behind_the_scenes(_user: User, db: State) -> List<Standing> {
  claim succeeds and result.size <= 5 and every row in result { row.is_only_through_others }

  var standings = standings_in(db, all_diagrams(db))
  standings.retain(standing => standing.is_only_through_others)
  standings.truncate(most_behind_the_scenes)
  standings
}

fn all_diagrams(db: State) -> List<Diagram> {
  claim identical(result, db.commendations.entries().map(entry => entry.1.diagram))
  claim if db.is_valid() {
    every diagram in result { db.lists_everyone_in(diagram) }
  }

  var diagrams = List<Diagram>()
  for (_, saved) in take db.commendations.all().to_list() { diagrams.push(take saved.diagram) }
  diagrams
}

fn standings_in(db: State, diagrams: [Diagram]) -> List<Standing> {
  proved require if db.is_valid() {
    every diagram in diagrams { db.lists_everyone_in(diagram) }
  }

  claim are_standings_in(result, db, diagrams)

  tallies = tally.add_up(diagrams)
  prove every diagram in diagrams {
    every share in diagram.shares { tallies.has(share.person_id) }
  }

  var standings = List<Standing>()
  for id, total in tallies {
    invariant standings.sum(it => it.kept) == tallies.values()[..standings.size].sum(tally.kept_in)
    invariant every row in standings { is_standing_in(row, db, diagrams) }
    invariant every done_id, _ in tallies {
      _rest.has(done_id) or any row in standings { row.person.id == done_id }
    }

    standings.push(Standing(colleague(db, id), total))
  }

  standings.sort_by(standing => (-standing.kept, standing.person.name[..]))
  prove every id, _ in tallies {
    any row in standings { row.person.id == id }
  }

  standings
}

// Each row has that person's own figures, and the rows account for every point. Everyone who was
// given points has a row, even if they kept none.
spec fn are_standings_in(standings: [Standing], db: State, diagrams: [Diagram]) -> Bool {
  standings.sum(it => it.kept) == 100 * diagrams.size
    and every row in standings { is_standing_in(row, db, diagrams) }
    and every diagram in diagrams {
      every share in diagram.shares {
        any row in standings { row.person.id == share.person_id }
      }
    }
}

spec fn is_standing_in(row: Standing, db: State, diagrams: [Diagram]) -> Bool {
  row.person.is_as_listed(db)
    and tally.has_columns(row.tally, diagrams, row.person.id)
    and row.kept == tally.kept_in(row.tally)
    and row.is_only_through_others
      == (row.tally.times_thanked > 0 and row.tally.times_commended == 0)
}

// One person's share of one commendation.
pub data Thanks {
  key commendation_id: Text,
  title: Text,
  giver: Colleague,
  is_from_head: Bool,
  received: Int,
  held: Int,
  note: Text,
  given_at: Moment,
}

// The thanks are all that the person has ever had, the latest first.
pub data Record { standing: Standing, thanks: List<Thanks> }

export query record_of(_user: User, db: State, id: Text) -> Record { record(db, id) }
export query own_record(user: User, db: State) -> Record { record(db, user.id) }

fn record(db: State, id: Text) -> Record {
  person = Colleague(id, access.person(db, id))
  var diagrams = List<Diagram>(), thanks = List<Thanks>()
  for row in db.commendations.all_with_key(it => it.person, id).reversed() {
    Commendation { title, diagram, .. } = row.value()
    at = diagram.position_of(id) else continue  // They're the head who posted it.
    Share { giver_id, received, held, note, given_at, .. } = diagram.shares[at]
    thanks.push(Thanks {
      commendation_id: row.key(),
      title,
      giver: colleague(db, giver_id),
      is_from_head: at == 0,
      received,
      held,
      note,
      given_at,
    })

    diagrams.push(diagram)
  }

  thanks.sort_with((a, b) => a.given_at > b.given_at)
  Record { standing: Standing(person, tally.add_up(diagrams).get(id) else Tally {}), thanks }
}
