import messages

with Intl = messages.English {}

// `counts_as` is what's left once case, width, spaces and invisible characters are set aside, and
// `bare` has no accent either. They're written out, so that the tests share none of the page's
// rules.
table Letter     | typed: Str  | counts_as: Str | bare: Str {
  o              | "o"         | "o"            | "o"
  capital_o      | "O"         | "o"            | "o"
  wide_o         | "ｏ"        | "o"            | "o"
  long_o         | "ō"         | "ō"            | "o"
  capital_long_o | "Ō"         | "ō"            | "o"
  o_and_macron   | "o\u{304}"  | "ō"            | "o"
  ta             | "タ"        | "タ"           | "タ"
  da             | "ダ"        | "ダ"           | "ダ"
  narrow_da      | "ﾀﾞ"        | "ダ"           | "ダ"
  space          | " "         | ""             | ""
  wide_space     | "\u{3000}"  | ""             | ""
  zero_width     | "\u{200b}"  | ""             | ""
  selector       | "\u{e0100}" | ""             | ""
}

type Spelling = List<Letter> where it.size <= 3
data Entry { name: Spelling, department: Spelling }

fn typed(letters: [Letter]) -> Text { letters.map(it => Text(it.typed)).join("") }
fn counts_as(letters: [Letter]) -> Text { letters.map(it => Text(it.counts_as)).join("") }
fn bare(letters: [Letter]) -> Text { letters.map(it => Text(it.bare)).join("") }

// Returns what "Helpers" and "Commend someone" each offer, with none for a whole department.
fn both_lists(entries: [Entry], search: Str) -> List<List<Entry?>> {
  people = List.filled_by(entries.size, at => Colleague {
    id: "{at}",
    name: typed(entries[at].name),
    department: typed(entries[at].department),
    has_left: false,
  })

  helpers = for_helpers(candidates_of(people), departments.departments_of(people), [], search)
  [
    helpers.map(offer => if offer is :person(person) { person.id.to_int() } else { none }),
    for_recipient(candidates_of(people), search).map(person => person.id.to_int()),
  ].map(positions => positions.map(position => position.map(at => copy entries[at])))
}

type Entries = List<Entry> where it.size <= 12

test "a typed name offers all who have it, and then all who have it with other accents" (
  entries: Entries,
) {
  for wanted in entries.map(entry => entry.name) {
    if counts_as(wanted).is_empty() { continue }
    same = entries.count(entry => counts_as(entry.name) == counts_as(wanted))
    alike = entries.count(entry => bare(entry.name) == bare(wanted))
    for search in [typed(wanted), counts_as(wanted)] {
      for offered in both_lists(entries, search) {
        expect offered.size >= alike
        expect offered[..same].all(it => it is some(e) and counts_as(e.name) == counts_as(wanted))
        expect offered[..alike].all(it => it is some(e) and bare(e.name) == bare(wanted))
      }
    }
  }
}
