// Wraps a label into the rows of a box, and recovers it from them.
//
// Rows are joined by a space, unless the earlier one ends in the middle of a word, with a hyphen
// that is kept or a tilde that isn't. A row that would be misread is quoted `like this'. Only in a
// step's box, a row that ends in ';' isn't joined to the next.
import unicode
import ./marks

// A row can always hold one wide character, its quotes and a tilde.
pub const least_room = 5

pub const quotes_width = 2

pub fn width(text: Str) -> Int {
  var total = 0
  for char in text.chars { total += unicode.char_width(char) }
  total
}

fn has_marks_at_both_ends(row: Str) -> Bool {
  row.size >= 2 and row[0] == '`' and row[row.size - 1] == '\''
}

// The marks at the ends aren't quotes in `status` = 'paid', where each has its own partner.
fn has_quotes_at_both_ends(row: Str) -> Bool {
  has_marks_at_both_ends(row) and (has_odd_count(row, '`') or has_odd_count(row, '\''))
}

fn has_odd_count(row: Str, mark: u8) -> Bool { row.bytes.count(byte => byte == mark) % 2 == 1 }

// The quote needn't be closed, so this can be asked of the first part of a row.
pub fn begins_with_quote(row: Str) -> Bool {
  if has_marks_at_both_ends(row.trim_suffix("~")) {
    is_quoted_row(row)
  } else {
    row.starts_with("`")
  }
}

// Says whether a row is marked as text, whatever it looks like. A tilde may follow its quotes.
pub fn is_quoted_row(row: Str) -> Bool { has_quotes_at_both_ends(row.trim_suffix("~")) }

fn unquoted(row: Str) -> Str {
  // A row loses nothing if each of its backticks and apostrophes has a partner.
  claim if marks_pair_up(row) { result == row }

  if has_quotes_at_both_ends(row) { row[1..row.size - 1] } else { row }
}

fn ends_word_with(row: Str, sign: u8) -> Bool {
  row.size >= 2 and row[row.size - 1] == sign and row[row.size - 2] != ' '
}

// In a step's box, the row after this one begins another step. A quote or a tilde hides a ';'.
fn ends_step(row: Str) -> Bool { row.ends_with(";") }

fn is_hyphenated(row: Str) -> Bool { ends_word_with(row, '-') and not row.ends_with("--") }

// Returns what a row adds to its label when another row follows it.
fn continued(row: Str) -> Text {
  claim result == as_earlier_row(row)

  if ends_word_with(row, '~') { return unquoted(row[..row.size - 1]) }
  if is_hyphenated(row) { row } else { unquoted(row) + " " }
}

pub fn unwrap(rows: [Text]) -> Text {
  claim result == label_in(rows)

  last = rows.last() else return ""
  var label = ""
  for row in rows[..rows.size - 1] { label.add(continued(row)) }
  label + unquoted(last)
}

// A step has its box's rows from `start`, up to but not including `end`.
pub data Step { label: Text, start: Int, end: Int }

pub fn steps_in(rows: [Text]) -> List<Step> {
  // The steps take up all the rows, in order.
  claim (result.last()?.end else 0) == rows.size
  claim every at, step in result {
    step.start == if at == 0 { 0 } else { result[at - 1].end }
  }

  // Each runs to the next row that ends in ';', or to the last, and is those rows joined.
  claim every step in result {
    0 <= step.start < step.end <= rows.size
      and (every at in step.start..step.end - 1 { not ends_in_semicolon(rows[at]) })
      and (step.end == rows.size or ends_in_semicolon(rows[step.end - 1]))
      and step.label == label_in(rows[step.start..step.end])
  }

  // No text is lost, added or moved: with a space after each, they're the label of the whole box.
  claim if rows.size > 0 { spaced(result) == label_in(rows) + [' '] }

  var steps = List<Step>(), start = 0
  for at, row in rows {
    invariant 0 <= start <= at and (start < rows.size or start == at)
    invariant at < rows.size or start == at
    invariant start == (steps.last()?.end else 0)
    invariant every earlier in start..at { not ends_in_semicolon(rows[earlier]) }
    invariant if start < rows.size {
      spaced(steps) == rows[..start].flat_map(each => as_earlier_row(each))
    }

    invariant if 0 < start == rows.size { spaced(steps) == label_in(rows) + [' '] }

    if ends_step(row) or at == rows.size - 1 {
      steps.push(Step { label: unwrap(rows[start..at + 1]), start, end: at + 1 })
      start = at + 1
    }
  }

  steps
}

// Says whether the text would blur into the padding or the lines around it.
fn blends_in(text: Str) -> Bool {
  first = text.chars.first() else return true
  unicode.char_width(first) == 0
    or first == ' '
    or marks.looks_drawn(text)
    or marks.looks_ruled(text, fills_box: false)
}

fn needs_quotes(text: Str) -> Bool {
  has_signs = has_quotes_at_both_ends(text) or ends_word_with(text, '~') or is_hyphenated(text)
  has_blank_end = text.is_empty() or text.ends_with(" ")
  has_signs or has_blank_end or blends_in(text)
}

// Returns the text as a row of its own. It's quoted if it has to be, or if `in_quotes` asks for it.
// Returns none if the quotes would pair up with its own marks, so that it takes more than one row.
pub fn spelled(text: Str, in_quotes: Bool = false) -> Text? {
  claim if result is some(row) { as_last_row(row) == text }
  claim if result is some(row) { as_earlier_row(row) == text.bytes + [' '] }
  claim if result is some(row) { as_earlier_row(row.bytes + ['~']) == text }

  if not in_quotes and not needs_quotes(text) { return text }
  if takes_quotes(text) { "`{text}'" } else { none }
}

// Returns the width of the row that `spelled` gives, or none if it gives none.
pub fn spelled_width(text: Str, in_quotes: Bool = false) -> Int? {
  if not in_quotes and not needs_quotes(text) { return width(text) }
  if takes_quotes(text) { width(text) + quotes_width } else { none }
}

// Quotes would be taken for the partners of a text's own marks, if it has an odd number of each.
fn takes_quotes(text: Str) -> Bool {
  not has_odd_count(text, '`') or not has_odd_count(text, '\'')
}

// Which of a label's rows are quoted, even if they would be read rightly anywhere else.
pub type QuotedRows = no_row | first_row | every_row

fn QuotedRows.has(self, index: Int) -> Bool {
  match self {
    :no_row => false
    :first_row => index == 0
    :every_row => true
  }
}

// Returns the row that holds the first `cut` bytes of the text, and the text that's left.
fn break_at(text: Str, cut: Int, in_quotes: Bool, is_step: Bool) -> (Text, Str)? {
  require 0 <= cut < text.size
  claim if result is some((first, rest)) { as_earlier_row(first) + rest.bytes == text }

  is_at_space = text[cut] == ' '
  would_end_step = is_step and is_at_space and ends_step(text[..cut])
  row = try spelled(text[..cut], in_quotes or would_end_step)
  if is_at_space { (row, text[cut + 1..]) } else { (row + "~", text[cut..]) }
}

// Chooses the last space that fits, or else splits a word. Returns none if all of the text fits.
fn best_cut(text: Str, room: Int, in_quotes: Bool, is_step: Bool) -> Int? {
  require room >= least_room

  var cuts = List<Int>(), used = 0
  for (at, char) in unicode.char_indices(text) {
    // An accent stays with its letter.
    if used > 0 and unicode.char_width(char) > 0 { cuts.push(at) }
    used += unicode.char_width(char)
    if used > room { break }
  }

  if used <= room and spelled_width(text, in_quotes) is some(needed) and needed <= room {
    return none
  }

  cut = cuts.last_where(at => text[at] == ' ' and fits(text, at, room, in_quotes, is_step))
    else cuts.last_where(at => fits(text, at, room, in_quotes, is_step))
    else panic("one character always fits")
  cut
}

fn fits(text: Str, cut: Int, room: Int, in_quotes: Bool, is_step: Bool) -> Bool {
  break_at(text, cut, in_quotes, is_step) is some((row, _)) and width(row) <= room
}

// `room` gives the width of each row, since a choice's rows narrow between its slants.
pub fn wrap(
  label: Str,
  room: fn(Int) -> Int,
  quoted: QuotedRows = :no_row,
  is_step: Bool = false,
) -> List<Text> {
  // Unwrapping gives the label back, to the byte.
  claim unwrap(result) == label

  // A step that's wrapped is still one step.
  claim if is_step {
    every row in result[..result.size - 1] { not ends_in_semicolon(row) }
  }

  var rows = List<Text>(), rest = label
  while best_cut(rest, room(rows.size), quoted.has(rows.size), is_step) is some(cut) {
    invariant rows.flat_map(each => as_earlier_row(each)) + rest.bytes == label

    (row, after) = break_at(rest, cut, quoted.has(rows.size), is_step) else panic("the cut fits")
    rows.push(row)
    rest = after
  }

  rows.push(spelled(rest, quoted.has(rows.size)) else panic("the rest fits"))
  rows
}

// What rows mean, for the proof that wrapping loses nothing.
pub spec fn label_in(rows: [Text]) -> [u8] {
  last = rows.last() else return []
  rows[..rows.size - 1].flat_map(row => as_earlier_row(row)) + as_last_row(last)
}

pub spec fn as_last_row(row: [u8]) -> [u8] {
  if row.size >= 2 and row[0] == '`' and row[row.size - 1] == '\'' and not marks_pair_up(row) {
    row[1..row.size - 1]
  } else {
    row
  }
}

pub spec fn marks_pair_up(row: [u8]) -> Bool {
  row.count(byte => byte == '`') % 2 == 0 and row.count(byte => byte == '\'') % 2 == 0
}

pub spec fn as_earlier_row(row: [u8]) -> [u8] {
  if row is [.., before, last] and before != ' ' {
    if last == '~' { return as_last_row(row[..row.size - 1]) }
    if last == '-' and before != '-' { return row }
  }

  as_last_row(row) + [' ']
}

pub spec fn ends_in_semicolon(row: [u8]) -> Bool { row is [.., ';'] }

pub spec fn spaced(steps: [Step]) -> [u8] { steps.flat_map(step => step.label.bytes + [' ']) }
