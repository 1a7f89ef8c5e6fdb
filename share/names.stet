// How a name or a department is compared with what someone types.
import unicode
import ./invisible { visible_letters }

// Spellings that differ only in case, width, spaces or invisible characters have the same key.
// Accents count, since Ono and Ōno are different names. It's empty for blank text.
pub fn key_of(spelling: Str) -> Text { unicode.name_key(visible_letters(spelling)) }
