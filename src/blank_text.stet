// Text that has nothing to see. The types of a title, a note and a name only rule out white space,
// and can't be narrowed, since earlier builds saved such text. `State.rules` keeps out any more.
import unicode

pub fn is_all_blank(text: Str) -> Bool { text.chars.all(is_blank) }

pub fn is_blank(character: Char) -> Bool {
  character.is_space()
    or unicode.is_default_ignorable(character)
    or unicode.category(character) is :control | :format
    or character == empty_braille_cell
}

const empty_braille_cell: Char = '\u{2800}'
