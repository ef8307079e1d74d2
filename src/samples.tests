// Generated labels, made of the pieces that are most easily mistaken for notation.

pub table Piece | text: Str {
  letter        | "a"
  word          | " order "
  long_word     | "recalculate_shipping"
  space         | " "
  bar           | "|"
  spaced_bar    | " | "
  plus          | "+"
  dash          | "-"
  line          | "---"
  slash         | "/"
  backslash     | "\\"
  underscore    | "_"
  tilde         | "~"
  open_quote    | "`"
  close_quote   | "'"
  box_corner    | "┼"
  box_bar       | "│"
  wide          | "漢"
  accent        | "\u{301}"
  yes           | "yes"
  hash          | "#"
  if_word       | "if "
  else_word     | "else"
  repeat_word   | "repeat "
  pass_word     | "pass"
  step_word     | "step:"
  colon         | ":"
}

pub fn label_of(pieces: [Piece]) -> Text {
  text = pieces.map(piece => piece.text).join("")
  if text.is_blank() { "x" } else { text.trim() }
}
