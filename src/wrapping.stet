// Wraps a label into the rows of a box, so that labels.stet recovers it from them.
import unicode
import ./labels { as_earlier_row, as_last_row, ends_in_semicolon }
import ./marks

// A row can always hold one wide character, its quotes and a tilde.
pub const least_room = 5

pub const quotes_width = 2

// Says whether the text would blur into the padding or the lines around it.
fn blends_in(text: Str) -> Bool {
  first = text.chars.first() else return true
  unicode.char_width(first) == 0
    or first == ' '
    or marks.looks_drawn(text)
    or marks.looks_ruled(text, fills_box: false)
}

fn needs_quotes(text: Str) -> Bool {
  has_blank_end = text.is_empty() or text.ends_with(" ")
  labels.has_signs(text) or has_blank_end or blends_in(text)
}

// Returns the text as a row of its own. It's quoted if it has to be, or if `in_quotes` asks for it.
// Returns none if the quotes would pair up with its own marks, so that it takes more than one row.
pub fn spelled(text: Str, in_quotes: Bool = false) -> Text? {
  claim if result is some(row) { as_last_row(row) == text }
  claim if result is some(row) { as_earlier_row(row) == text.bytes + [' '] }
  claim if result is some(row) { as_earlier_row(row.bytes + ['~']) == text }

  if not in_quotes and not needs_quotes(text) { return text }
  if labels.takes_quotes(text) { "`{text}'" } else { none }
}

// Returns the width of the row that `spelled` gives, or none if it gives none.
pub fn spelled_width(text: Str, in_quotes: Bool = false) -> Int? {
  if not in_quotes and not needs_quotes(text) { return labels.width(text) }
  if labels.takes_quotes(text) { labels.width(text) + quotes_width } else { none }
}

// Which of a label's rows are quoted, even if they would be read rightly anywhere else.
pub type QuotedRows = no_row | first_row | every_row

fn QuotedRows.has(self, index: Int) -> Bool {
  match self {
    :no_row => false
    :first_row => index == 0
    :every_row => true
  }
}

// Returns the row that holds the first `cut` bytes of the text, and the text that's left.
fn break_at(text: Str, cut: Int, in_quotes: Bool, is_step: Bool) -> (Text, Str)? {
  require 0 <= cut < text.size
  claim if result is some((first, rest)) { as_earlier_row(first) + rest.bytes == text }

  is_at_space = text[cut] == ' '
  would_end_step = is_step and is_at_space and labels.ends_step(text[..cut])
  row = try spelled(text[..cut], in_quotes or would_end_step)
  if is_at_space { (row, text[cut + 1..]) } else { (row + "~", text[cut..]) }
}

// Chooses the last space that fits, or else splits a word. Returns none if all of the text fits.
fn best_cut(text: Str, room: Int, in_quotes: Bool, is_step: Bool) -> Int? {
  require room >= least_room

  var cuts = List<Int>(), used = 0
  for (at, char) in unicode.char_indices(text) {
    // An accent stays with its letter.
    if used > 0 and unicode.char_width(char) > 0 { cuts.push(at) }
    used += unicode.char_width(char)
    if used > room { break }
  }

  if used <= room and spelled_width(text, in_quotes) is some(needed) and needed <= room {
    return none
  }

  cut = cuts.last_where(at => text[at] == ' ' and fits(text, at, room, in_quotes, is_step))
    else cuts.last_where(at => fits(text, at, room, in_quotes, is_step))
    else panic("one character always fits")
  cut
}

fn fits(text: Str, cut: Int, room: Int, in_quotes: Bool, is_step: Bool) -> Bool {
  break_at(text, cut, in_quotes, is_step) is some((row, _)) and labels.width(row) <= room
}

// `room` gives the width of each row, since a choice's rows narrow between its slants.
pub fn wrap(
  label: Str,
  room: fn(Int) -> Int,
  quoted: QuotedRows = :no_row,
  is_step: Bool = false,
) -> List<Text> {
  // Unwrapping gives the label back, to the byte.
  claim labels.unwrap(result) == label

  // A step that's wrapped is still one step.
  claim if is_step {
    every row in result[..result.size - 1] { not ends_in_semicolon(row) }
  }

  var rows = List<Text>(), rest = label
  while best_cut(rest, room(rows.size), quoted.has(rows.size), is_step) is some(cut) {
    invariant rows.flat_map(each => as_earlier_row(each)) + rest.bytes == label

    (row, after) = break_at(rest, cut, quoted.has(rows.size), is_step) else panic("the cut fits")
    rows.push(row)
    rest = after
  }

  rows.push(spelled(rest, quoted.has(rows.size)) else panic("the rest fits"))
  rows
}
