// People are chosen by name and department, so a namesake could get another's points.
import unicode
import ../share/invisible { visible_letters }

// Two people have the same key if the list that they're chosen from would show them alike. It shows
// "name · department", or just the name if there's no department.
pub fn key(name: Str, department: Str) -> Text {
  label = visible_letters("{name}·{department}")
  unicode.name_key(unicode.trim_where(label, character => character == '·'))
}

// A browser reorders the text after one of these, so it could look like any other, whatever its
// key.
fn is_direction_mark(character: Char) -> Bool {
  character is '\u{61c}' | '\u{200e}'..='\u{200f}' | '\u{202a}'..='\u{202e}'
    | '\u{2066}'..='\u{2069}'
}

pub fn is_in_typed_order(text: Str) -> Bool { not text.chars.any(is_direction_mark) }

pub fn without_direction_marks(text: Str) -> Text {
  var plain = ""
  for character in text.chars {
    if not is_direction_mark(character) { plain.push_char(character) }
  }

  plain
}
