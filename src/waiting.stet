// Commendations whose recipient has yet to pass anything on, or to choose to keep it all.
import calls
import server/backend { Tx, User }
import ./access
import ./directory { Colleague, colleague }
import ./state { Commendation, State }

// The id isn't called `id`, since the log would then say which commendation was kept.
export mutation keep_all(edit db: State, edit tx: Tx, commendation_id: Text) {
  spec was = (old db).commendations.row(commendation_id)

  // Its recipient can keep a waiting commendation, and nobody else can.
  claim succeeds
    == (was is some(earlier)
      and earlier.diagram.shares[0].person_id == tx.user_id
      and (old db).is_waiting(earlier))

  // That moves no points, and changes nothing else.
  claim if succeeds {
    was is some(earlier)
      and db.commendations.row(commendation_id) == some(Commendation { ..earlier, is_kept: true })
      and db.commendations.differs_only_at((old db).commendations, commendation_id)
      and identical(db, State { ..old db, commendations: db.commendations })
  }

  var saved = access.received_commendation(db, tx.user_id, commendation_id)
  if not db.is_waiting(saved) {
    fail calls.invalid("You've already passed some on, or chosen to keep them all.")
  }

  saved.is_kept = true
  db.commendations.put(commendation_id, saved)
}

// What its screen has to say about "Keep all 100".
pub type Keeping = not_offered | offered | chosen

export query keeping(user: User, db: State, id: Text) -> Keeping {
  // Anyone but its recipient gets the same answer, whatever was chosen.
  claim succeeds
  claim if db.commendations.row(id)?.diagram.shares[0].person_id != user.id {
    succeeds and result is :not_offered
  }

  saved = access.received_commendation(db, user.id, id) catch _ { return :not_offered }
  if db.is_waiting(saved) { return :offered }
  if saved.is_kept and not saved.diagram.is_passed_on() { :chosen } else { :not_offered }
}

pub data Entry { key id: Text, title: Text, recipient: Colleague, posted_at: Moment }

// One page of a list, which has `total` entries in all. Pages are numbered from 1.
pub data Page { entries: List<Entry>, number: Size, page_count: Size, total: Size }

const page_size = 5

// `posted` is empty for a colleague, even one who used to be a head.
pub data Lists { received: Page, posted: Page }

export query lists(user: User, db: State, received_page: Int, posted_page: Int) -> Lists {
  // Nobody is sent a commendation that isn't waiting, or that isn't theirs.
  claim succeeds and every entry in result.received.entries {
    db.commendations.row(entry.id) is some(saved)
      and db.is_waiting(saved)
      and saved.diagram.shares[0].person_id == user.id
  }

  claim succeeds and every entry in result.posted.entries {
    db.commendations.row(entry.id) is some(saved)
      and db.is_waiting(saved)
      and saved.diagram.head_id == user.id
  }

  var received = List<Text>(), posted = List<Text>()
  for row in db.commendations.all_with_key(it => it.person, user.id) {  // The oldest is first.
    saved = row.value()
    if not db.is_waiting(saved) { continue }
    if saved.diagram.recipient().person_id == user.id { received.push(row.key()) }
    if saved.diagram.head_id == user.id and access.is_head(user) { posted.push(row.key()) }
  }

  Lists { received: page_of(db, received, received_page), posted: page_of(db, posted, posted_page) }
}

// A list can shrink while it's being read, so a page past its end gives the last one.
fn page_of(db: State, ids: [Text], wanted: Int) -> Page {
  page_count = max(1, ids.size.ceil_div(page_size))
  number = wanted.clamp(1, page_count)
  entries = ids[(number - 1) * page_size..min(number * page_size, ids.size)].map(id => {
    saved = db.commendations.get(id) else panic("it was just found")
    Entry {
      id,
      title: saved.title,
      recipient: colleague(db, saved.diagram.recipient().person_id),
      posted_at: saved.diagram.posted_at(),
    }
  })

  Page { entries, number, page_count, total: ids.size }
}
