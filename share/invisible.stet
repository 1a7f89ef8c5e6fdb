// The characters that have nothing to see, which don't tell two names or departments apart.
import unicode

pub fn is_blank(character: Char) -> Bool {
  character.is_space()
    or unicode.is_default_ignorable(character)
    or unicode.category(character) is :control | :format
    or empty_symbols.has(character)
}

// Unicode lists these with the visible characters: an empty braille cell, the stand-in for a pasted
// picture, two hieroglyphic blanks, a Khitan filler and a musical note with no head.
const empty_symbols: [Char] = [
  '\u{2800}', '\u{fffc}', '\u{13441}', '\u{13442}', '\u{16fe4}', '\u{1d159}',
]

// Returns what can be seen of the text, with each letter at its ordinary width.
pub fn visible_letters(text: Str) -> Text { without_blanks(unicode.nfkd(text)) }

// Leaves out spaces and invisible characters, and changes nothing else.
pub fn without_blanks(text: Str) -> Text {
  var letters = ""
  for character in text.chars {
    if not is_blank(character) { letters.push_char(character) }
  }

  letters
}
