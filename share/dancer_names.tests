table Piece  | text: Str {
  letter     | "e"
  capital    | "É"
  accent     | "\u{301}"
  space      | " "
  tab        | "\t"
  zero_width | "\u{200b}"
  straight   | "'"
  okina      | "\u{2bb}"
  acute      | "\u{b4}"
}

fn spelled(pieces: [Piece]) -> Text { pieces.map(piece => piece.text).join("") }

test "any part of a name finds it, with or without its capitals and accents" (
  before: List<Piece>,
  part: List<Piece>,
  after: List<Piece>,
) {
  typed = each(spelled(part), text_search.fold(spelled(part)))
  expect is_found(spelled(before + part + after), typed)
}

test "whatever a plain search finds is found" (name: List<Piece>, typed: List<Piece>) {
  if text_search.contains(spelled(name), spelled(typed)) {
    expect is_found(spelled(name), spelled(typed))
  }
}

test "each apostrophe counts, even at either end of a name or beside another" {
  expect name_key("‘Alohi D´’Arcy`") == "'alohi d''arcy'"
}
