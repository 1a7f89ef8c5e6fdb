// Commendations as the page shows them, with names in place of ids.
import server/backend { User }
import server/store
import ../share/names { has_every_word, search_words, SearchTerms, SearchWord }
import ./access
import ./diagram { Note }
import ./directory { Colleague, colleague }
import ./state { State, Title }

// `giver` is the position of the branch that this one grows from, and is none for the recipient's.
pub data Branch {
  person: Colleague,
  giver: Size?,
  received: Int,
  held: Int,
  note: Note,
  given_at: Moment,
}

// The recipient's branch is first, and every other comes after its giver's. `reworded_at` is
// when the head's words were last changed after the first pass.
pub data Commendation {
  key id: Text,
  title: Title,
  head: Colleague,
  branches: List<Branch>,
  reworded_at: Moment?,
} where branches.size > 0

// The page is sent each share as it's saved, so what it's sent adds up to one hundred too.
spec fn Commendation.is_as_saved(self, db: State) -> Bool {
  saved = db.commendations.row(@id) else return false
  @title == saved.title
    and @reworded_at == saved.reworded_at
    and @head.id == saved.diagram.head_id
    and @head.is_as_listed(db)
    and @branches.size == saved.diagram.shares.size
    and every at, share in saved.diagram.shares {
      branch = @branches[at]
      branch.person.id == share.person_id
        and branch.person.is_as_listed(db)
        and branch.received == share.received
        and branch.held == share.held
        and branch.note == share.note
        and branch.given_at == share.given_at
        and match branch.giver {
          some(giver) => giver < at and @branches[giver].person.id == share.giver_id
          none => at == 0
        }
    }
}

fn shown(db: State, id: Str) -> Commendation {
  claim succeeds == (db.commendations.row(id) is not none)
  claim if succeeds { result.id == id and result.is_as_saved(db) }
  claim if succeeds { result.branches.sum(it => it.held) == 100 }

  saved = access.commendation(db, id)
  diagram = saved.diagram
  branches = diagram.shares.map(share => Branch {
    person: colleague(db, share.person_id),
    giver: diagram.position_of(share.giver_id),
    received: share.received,
    held: share.held,
    note: share.note,
    given_at: share.given_at,
  })

  Commendation {
    id,
    title: saved.title,
    head: colleague(db, diagram.head_id),
    branches,
    reworded_at: saved.reworded_at,
  }
}

export query one(_user: User, db: State, id: Text) -> Commendation {
  claim succeeds == (db.commendations.row(id) is not none)
  claim if succeeds { result.id == id and result.is_as_saved(db) }

  shown(db, id)
}

// `next` is what to pass as `before` for the following page, if there is one. `is_past_end` says
// that this page is empty, and the first one isn't.
pub data Feed { commendations: List<Commendation>, next: Text?, is_past_end: Bool }

const page_size = 10

// Each word is looked for in every commendation, so this bounds the work. A whole note fits.
pub type Search = Text where it.char_count() <= 600

// Gives the newest first, and only those that have every word of the search.
export query feed(_user: User, db: State, search: Search, before: Text?) -> Feed {
  claim if succeeds {
    every commendation in result.commendations { commendation.is_as_saved(db) }
  }

  claim if succeeds {
    every commendation in result.commendations { commendation.branches.sum(it => it.held) == 100 }
  }

  words = search_words(search)
  page = matching_ids(db, words, before else "")
  Feed {
    commendations: page.items.map(id => shown(db, id)),
    next: page.next,
    is_past_end: page.items.is_empty()
      and before is not none
      and not matching_ids(db, words, "").items.is_empty(),
  }
}

fn matching_ids(db: State, words: [SearchWord], cursor: Str) -> store.Page<Text> {
  db.commendations.all().reversed().page(cursor, page_size, (id, _) => {
    if words.is_empty() or shown(db, id).mentions(words) { some(id) } else { none }
  })
}

fn Commendation.mentions(self, words: [SearchWord]) -> Bool {
  parts = @branches.map(it => "{searched_as(it.person)} {it.note}")
  has_every_word("{@title} {searched_as(@head)} {parts.join(" ")}", words)
}

fn searched_as(person: Colleague) -> Text {
  terms = SearchTerms(person.name, person.department)
  "{terms.name} {terms.department}"
}
