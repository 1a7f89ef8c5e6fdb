// Every way in which a name or a department is compared. Each sets aside as much as its job allows:
// - `exact_key` tells whether two are the same, whatever their case, width, spaces or invisible
//   characters. `namesake_key` is that key for a whole person.
// - `loose_key` also sets aside accents, to find what a list should offer.
// - `is_whole_label` sets aside only case and the spaces at either end, to choose without a pick.
// - `SearchTerms` and what follows it are for searches, which go a word at a time.
import fields
import text_search
import unicode
import ./invisible { is_blank, visible_letters, without_blanks }

// How a person is shown wherever they're chosen.
pub fn label(name: Str, department: Str) -> Text {
  if department.is_empty() { name } else { "{name} · {department}" }
}

// ## Telling people and departments apart

// Accents count, since Ono and Ōno are different names. It's empty for blank text.
pub fn exact_key(spelling: Str) -> Text { unicode.name_key(visible_letters(spelling)) }

// Two people have the same key if a list would show them alike, so that one could get the other's
// points. The dot before a blank department has nothing after it, and tells nobody apart.
pub fn namesake_key(name: Str, department: Str) -> Text {
  unicode.trim_where(exact_key(label(name, department)), character => character == '·')
}

// ## Choosing from a list

// A list is more forgiving, since few people type the accent in Ōta. This is made from an exact
// key, so a name is always found by any spelling that's the same as it.
pub fn loose_key(exact: Str) -> Text { text_search.fold(exact) }

// This is the strictest, since it chooses someone who was never picked from the list.
pub fn is_whole_label(typed: Str, shown: Str) -> Bool {
  unicode.name_key(typed) == unicode.name_key(shown)
}

// ## Searching the first screen, Totals and People
// A search also looks at titles, notes or addresses, whose spaces count. So a space in it ends a
// word, and it can't be made into one key.

// What a search is shown of a person. A Japanese name is written with a wide space, a narrow one or
// none, so these have no blanks. Case and accents are left to the search.
pub data SearchTerms { name: Text, department: Text }

pub SearchTerms is fields.Fields

pub fn SearchTerms.new(name: Str, department: Str) -> SearchTerms {
  SearchTerms { name: without_blanks(name), department: without_blanks(department) }
}

// A table finds the words itself, so this keeps the spaces. It drops the invisible characters that
// a pasted name may bring.
pub fn for_table_search(search: Str) -> Text {
  var visible = ""
  for character in search.chars {
    if character.is_space() or not is_blank(character) { visible.push_char(character) }
  }

  visible
}

// The first screen can't just drop those, since a title or a note is searched as it was written,
// and an emoji may need them. So it looks for each word in both forms.
pub type SearchWord { as_typed: Text, visible: Text }

pub fn search_words(search: Str) -> List<SearchWord> {
  Set.of(unicode.words(folded(search)).map(word => Text(word)))
    .into_list()
    .map(as_typed => SearchWord { visible: without_blanks(as_typed), as_typed })
}

pub fn has_every_word(text: Str, words: [SearchWord]) -> Bool {
  searched = folded(text)
  words.all(word => searched.contains(word.visible) or searched.contains(word.as_typed))
}

// A Japanese keyboard types full-width letters and spaces, which NFKC turns into ordinary ones.
fn folded(text: Str) -> Text { text_search.fold(unicode.nfkc(text)) }
