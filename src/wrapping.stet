// Wraps a label into the rows of a box, so that labels.stet recovers it from them. Which rows get
// quotes is for quoting.stet to say.
import unicode
import ./labels { as_earlier_row, as_last_row, ends_in_semicolon }
import ./procedure { Branch }
import ./quoting { LeftSlants, QuotedRows }

// A row can always hold one wide character, its quotes and a tilde.
pub const least_room = 5

pub const quotes_width = 2

// Returns the text as a row of its own. It's quoted if it has to be, or if `in_quotes` asks for it.
// Returns none if the quotes would pair up with its own marks, so that it takes more than one row.
pub fn spelled(text: Str, in_quotes: Bool = false) -> Text? {
  claim if result is some(row) { as_last_row(row) == text }
  claim if result is some(row) { as_earlier_row(row) == text.bytes + [' '] }
  claim if result is some(row) { as_earlier_row(row.bytes + ['~']) == text }

  if not in_quotes and not quoting.needs_quotes(text) { return text }
  if labels.takes_quotes(text) { "`{text}'" } else { none }
}

// Returns the width of the row that `spelled` gives, or none if it gives none.
pub fn spelled_width(text: Str, in_quotes: Bool = false) -> Int? {
  if not in_quotes and not quoting.needs_quotes(text) { return labels.width(text) }
  if labels.takes_quotes(text) { labels.width(text) + quotes_width } else { none }
}

// Returns the row that holds the first `cut` bytes of the text, and the text that's left.
fn break_at(text: Str, cut: Int, in_quotes: Bool, is_step: Bool) -> (Text, Str)? {
  require 0 <= cut < text.size
  claim if result is some((first, rest)) { as_earlier_row(first) + rest.bytes == text }

  is_at_space = text[cut] == ' '
  would_end_step = is_step and is_at_space and quoting.would_end_step(text[..cut])
  row = try spelled(text[..cut], in_quotes or would_end_step)
  if is_at_space { (row, text[cut + 1..]) } else { (row + "~", text[cut..]) }
}

// Chooses the last space that fits, or else splits a word. Returns none if all of the text fits.
fn best_cut(text: Str, room: Int, in_quotes: Bool, is_step: Bool) -> Int? {
  require room >= least_room

  var cuts = List<Int>(), used = 0
  for (at, char) in unicode.char_indices(text) {
    // An accent stays with its letter.
    if used > 0 and unicode.char_width(char) > 0 { cuts.push(at) }
    used += unicode.char_width(char)
    if used > room { break }
  }

  if used <= room and spelled_width(text, in_quotes) is some(needed) and needed <= room {
    return none
  }

  cut = cuts.last_where(at => text[at] == ' ' and fits(text, at, room, in_quotes, is_step))
    else cuts.last_where(at => fits(text, at, room, in_quotes, is_step))
    else panic("one character always fits")
  cut
}

fn fits(text: Str, cut: Int, room: Int, in_quotes: Bool, is_step: Bool) -> Bool {
  break_at(text, cut, in_quotes, is_step) is some((row, _)) and labels.width(row) <= room
}

// `room` gives the width of each row, since a choice's rows narrow between its slants.
pub fn wrap(
  label: Str,
  room: fn(Int) -> Int,
  quoted: QuotedRows = :no_row,
  is_step: Bool = false,
) -> List<Text> {
  // Unwrapping gives the label back, to the byte.
  claim labels.unwrap(result) == label

  // A step that's wrapped is still one step.
  claim if is_step {
    every row in result[..result.size - 1] { not ends_in_semicolon(row) }
  }

  var rows = List<Text>(), rest = label
  while best_cut(rest, room(rows.size), quoted.has(rows.size), is_step) is some(cut) {
    invariant rows.flat_map(each => as_earlier_row(each)) + rest.bytes == label

    (row, after) = break_at(rest, cut, quoted.has(rows.size), is_step) else panic("the cut fits")
    rows.push(row)
    rest = after
  }

  rows.push(spelled(rest, quoted.has(rows.size)) else panic("the rest fits"))
  rows
}

// `top` is the chart's row in which the step begins.
pub fn wrap_step(label: Str, room: Int, top: Int, edit left_slants: LeftSlants) -> List<Text> {
  var rows = wrap(label, _ => room, is_step: true)
  if left_slants.would_make_head(top, rows[0]) {
    rows = wrap(label, _ => room, :first_row, is_step: true)
  }

  left_slants.note_step(top, rows[0])
  rows
}

// Returns the rows above each of a case's branches.
pub fn wrap_captions(branches: [Branch], rooms: [Int]) -> List<List<Text>> {
  captions = quoting.captions(branches)
  rows = wrap_each(captions, rooms, :no_row)
  if quoting.would_begin_with_answers(rows) { wrap_each(captions, rooms, :first_row) } else { rows }
}

fn wrap_each(captions: [quoting.Caption], rooms: [Int], at_least: QuotedRows) -> List<List<Text>> {
  var wrapped = List<List<Text>>()
  for at, caption in captions {
    quoted: QuotedRows = if caption.in_quotes { :every_row } else { at_least }
    wrapped.push(wrap(caption.text, _ => rooms[at], quoted))
  }

  wrapped
}
