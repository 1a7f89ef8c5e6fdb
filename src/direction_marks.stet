// Unicode's direction marks, which are kept out of names and departments. A browser reorders the
// text after one, so a name could look like any other, whatever its key.

fn is_direction_mark(character: Char) -> Bool {
  character is '\u{61c}' | '\u{200e}'..='\u{200f}' | '\u{202a}'..='\u{202e}'
    | '\u{2066}'..='\u{2069}'
}

pub fn is_in_typed_order(text: Str) -> Bool { not text.chars.any(is_direction_mark) }

pub fn without_direction_marks(text: Str) -> Text {
  var plain = ""
  for character in text.chars {
    if not is_direction_mark(character) { plain.push_char(character) }
  }

  plain
}
