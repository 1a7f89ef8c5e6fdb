// Text that has nothing to see. The types of a title, a note and a name only rule out white space,
// and can't be narrowed, since earlier builds saved such text. rules.stet keeps out any more.
import calls
import ../share/invisible { is_blank }

pub fn is_all_blank(text: Str) -> Bool { text.chars.all(is_blank) }

// These refuse in the words that a form has for an empty field.
pub fn check_title(title: Str) {
  if is_all_blank(title) {
    fail calls.invalid("Say what it's for, in up to 100 characters.", field: "title")
  }
}

// A form that edits only a note has no name for its field, so pass none for that.
pub fn check_note(note: Str, field: Str? = "note") {
  if is_all_blank(note) {
    fail calls.invalid("Say what they did, in up to 600 characters.", field: field)
  }
}

pub fn check_name(name: Str) {
  if is_all_blank(name) {
    fail calls.invalid("Enter a name of up to 100 characters.", field: "name")
  }
}
