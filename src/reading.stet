// Commendations as the page shows them, with names in place of ids.
import text_search
import unicode
import server/backend { User }
import server/store
import ../share/invisible { without_blanks }
import ./access
import ./diagram { Note }
import ./directory { Colleague, colleague }
import ./state { State, Title }

// `giver` is the position of the branch that this one grows from, and is none for the recipient's.
pub data Branch {
  person: Colleague,
  giver: Size?,
  received: Int,
  held: Int,
  note: Note,
  given_at: Moment,
}

// The recipient's branch is first, and every other comes after its giver's. `reworded_at` is
// when the head's words were last changed after the first pass.
pub data Commendation {
  key id: Text,
  title: Title,
  head: Colleague,
  branches: List<Branch>,
  reworded_at: Moment?,
} where branches.size > 0

// The page is sent each share as it's saved, so what it's sent adds up to one hundred too.
spec fn Commendation.is_as_saved(self, db: State) -> Bool {
  saved = db.commendations.row(@id) else return false
  @title == saved.title
    and @reworded_at == saved.reworded_at
    and @head.id == saved.diagram.head_id
    and @head.is_as_listed(db)
    and @branches.size == saved.diagram.shares.size
    and every at, share in saved.diagram.shares {
      branch = @branches[at]
      branch.person.id == share.person_id
        and branch.person.is_as_listed(db)
        and branch.received == share.received
        and branch.held == share.held
        and branch.note == share.note
        and branch.given_at == share.given_at
        and match branch.giver {
          some(giver) => giver < at and @branches[giver].person.id == share.giver_id
          none => at == 0
        }
    }
}

fn shown(db: State, id: Str) -> Commendation {
  claim succeeds == (db.commendations.row(id) is not none)
  claim if succeeds { result.id == id and result.is_as_saved(db) }
  claim if succeeds { result.branches.sum(it => it.held) == 100 }

  saved = access.commendation(db, id)
  diagram = saved.diagram
  branches = diagram.shares.map(share => Branch {
    person: colleague(db, share.person_id),
    giver: diagram.position_of(share.giver_id),
    received: share.received,
    held: share.held,
    note: share.note,
    given_at: share.given_at,
  })

  Commendation {
    id,
    title: saved.title,
    head: colleague(db, diagram.head_id),
    branches,
    reworded_at: saved.reworded_at,
  }
}

export query one(_user: User, db: State, id: Text) -> Commendation {
  claim succeeds == (db.commendations.row(id) is not none)
  claim if succeeds { result.id == id and result.is_as_saved(db) }

  shown(db, id)
}

// `next` is what to pass as `before` for the following page, if there is one. `is_past_end` says
// that this page is empty, and the first one isn't.
pub data Feed { commendations: List<Commendation>, next: Text?, is_past_end: Bool }

const page_size = 10

// Each word is looked for in every commendation, so this bounds the work. A whole note fits.
pub type Search = Text where it.char_count() <= 600

// Gives the newest first, and only those that have every word of the search.
export query feed(_user: User, db: State, search: Search, before: Text?) -> Feed {
  claim if succeeds {
    every commendation in result.commendations { commendation.is_as_saved(db) }
  }

  claim if succeeds {
    every commendation in result.commendations { commendation.branches.sum(it => it.held) == 100 }
  }

  words = words_of(search)
  page = matching_ids(db, words, before else "")
  Feed {
    commendations: page.items.map(id => shown(db, id)),
    next: page.next,
    is_past_end: page.items.is_empty()
      and before is not none
      and not matching_ids(db, words, "").items.is_empty(),
  }
}

fn matching_ids(db: State, words: [Word], cursor: Str) -> store.Page<Text> {
  db.commendations.all().reversed().page(cursor, page_size, (id, _) => {
    if words.is_empty() or shown(db, id).mentions(words) { some(id) } else { none }
  })
}

// A title or a note is searched as it was written, and a name without its invisible characters.
data Word { typed: Text, visible: Text }

fn words_of(search: Search) -> List<Word> {
  Set.of(unicode.words(folded(search)).map(word => Text(word)))
    .into_list()
    .map(typed => Word { visible: without_blanks(typed), typed })
}

fn Commendation.mentions(self, words: [Word]) -> Bool {
  parts = @branches.map(it => "{search_terms(it.person)} {it.note}")
  text = folded("{@title} {search_terms(@head)} {parts.join(" ")}")
  words.all(word => text.contains(word.visible) or text.contains(word.typed))
}

// A Japanese name is written with a wide space, a narrow one or none.
fn search_terms(person: Colleague) -> Text {
  "{without_blanks(person.name)} {without_blanks(person.department)}"
}

// A Japanese keyboard types full-width letters and spaces, which NFKC turns into ordinary ones.
fn folded(text: Str) -> Text { text_search.fold(unicode.nfkc(text)) }
