// Commendations as the page shows them, with names in place of ids.
import server/backend { User }
import ./access
import ./directory { Colleague, colleague }
import ./state { State }

// `giver` is the position of the branch that this one grows from, and is none for the recipient's.
pub data Branch {
  person: Colleague,
  giver: Size?,
  received: Int,
  held: Int,
  note: Text,
  given_at: Moment,
}

// The recipient's branch is first, and every other comes after its giver's.
pub data Commendation { key id: Text, title: Text, head: Colleague, branches: List<Branch> }
  where branches.size > 0

fn shown(db: State, id: Str, saved: state.Commendation) -> Commendation {
  diagram = saved.diagram
  branches = diagram.shares.map(share => Branch {
    person: colleague(db, share.person_id),
    giver: diagram.position_of(share.giver_id),
    received: share.received,
    held: share.held,
    note: share.note,
    given_at: share.given_at,
  })

  Commendation { id, title: saved.title, head: colleague(db, diagram.head_id), branches }
}

export query one(_user: User, db: State, id: Text) -> Commendation {
  shown(db, id, access.commendation(db, id))
}
