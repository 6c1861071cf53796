// How dancers' names are compared. The roster and the searches agree about spaces and apostrophes,
// so that a name which can't be added again can be found.
import text_search
import unicode

// Keyboards, phones and spreadsheets each have their own.
fn is_apostrophe(c: Char) -> Bool {
  c is '\u{27}' | '\u{2018}' | '\u{2019}' | '\u{2bb}' | '\u{2bc}' | '\u{60}' | '\u{b4}'
}

// A page draws any run of spaces as one.
fn as_read(name: Str) -> Text {
  visible = unicode.split_where(name, unicode.is_default_ignorable).join("")
  unicode.split_where(unicode.words(visible).join(" "), is_apostrophe).join("'")
}

// Names that read alike have the same key.
pub fn name_key(name: Str) -> Text { unicode.name_key(as_read(name)) }

// A search takes any part of a name, and ignores accents too.
pub fn is_found(name: Str, typed: Str) -> Bool {
  as_read(text_search.fold(name)).contains(as_read(text_search.fold(typed)))
}
