// How a name or a department is shown, and is compared with what someone types.
import text_search
import unicode
import ./invisible { visible_letters }

// Spellings that differ only in case, width, spaces or invisible characters have the same key.
// Accents count, since Ono and Ōno are different names. It's empty for blank text.
pub fn key_of(spelling: Str) -> Text { unicode.name_key(visible_letters(spelling)) }

// This leaves out accents too, for finding a name. It's made from the key, so a name is always
// found by any spelling that has its key.
pub fn search_key(spelling: Str) -> Text { text_search.fold(unicode.nfkc(key_of(spelling))) }

// The server doesn't let two people have both the same name and the same department.
pub fn label(name: Str, department: Str) -> Text {
  if department.is_empty() { name } else { "{name} · {department}" }
}
