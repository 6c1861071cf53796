// How dancers' names are compared. The roster and the searches agree about spaces and apostrophes,
// so that a name which can't be added again can be found.
import text_search
import unicode

// A page draws any run of spaces as one, and a phone curls an apostrophe as it's typed.
fn as_read(name: Str) -> Text {
  visible = unicode.split_where(name, unicode.is_default_ignorable).join("")
  unicode.words(visible).join(" ").replace("’", "'")
}

// Names that read alike have the same key.
pub fn name_key(name: Str) -> Text { unicode.name_key(as_read(name)) }

// A search takes any part of a name, and ignores accents too.
pub fn is_found(name: Str, typed: Str) -> Bool {
  as_read(text_search.fold(name)).contains(as_read(text_search.fold(typed)))
}
