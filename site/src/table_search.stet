// Lets a table's search find a person, whatever spaces or invisible characters their entry has.
import fields
import extra/data_table { Query }
import ../../share/invisible { is_blank, without_blanks }

// A row has these beside what it shows, and its columns list them in `also_shows`.
pub data SearchTerms { name: Text, department: Text }

pub SearchTerms is fields.Fields

pub fn SearchTerms.new(name: Str, department: Str) -> SearchTerms {
  SearchTerms { name: without_blanks(name), department: without_blanks(department) }
}

// A pasted name may bring invisible characters that the saved one doesn't have.
pub fn with_visible_search(query: Query) -> Query {
  var search = ""
  for character in query.search.chars {
    if character.is_space() or not is_blank(character) { search.push_char(character) }
  }

  Query { ..query, search }
}
