// Recovers a label from the rows of a box that it was wrapped into.
//
// Rows are joined by a space, unless the earlier one ends in the middle of a word, with a hyphen
// that is kept or a tilde that isn't. A row that would be misread is quoted `like this'. Only in a
// step's box, a row that ends in ';' isn't joined to the next.
import unicode

pub fn width(text: Str) -> Int {
  var total = 0
  for char in text.chars { total += unicode.char_width(char) }
  total
}

fn has_marks_at_both_ends(row: Str) -> Bool {
  row.size >= 2 and row[0] == '`' and row[row.size - 1] == '\''
}

// The marks at the ends aren't quotes in `status` = 'paid', where each has its own partner.
fn has_quotes_at_both_ends(row: Str) -> Bool {
  has_marks_at_both_ends(row) and (has_odd_count(row, '`') or has_odd_count(row, '\''))
}

fn has_odd_count(row: Str, mark: u8) -> Bool { row.bytes.count(byte => byte == mark) % 2 == 1 }

// Quotes would be taken for the partners of a text's own marks, if it has an odd number of each.
pub fn takes_quotes(text: Str) -> Bool {
  not has_odd_count(text, '`') or not has_odd_count(text, '\'')
}

// The quote needn't be closed, so this can be asked of the first part of a row.
pub fn begins_with_quote(row: Str) -> Bool {
  if has_marks_at_both_ends(row.trim_suffix("~")) {
    is_quoted_row(row)
  } else {
    row.starts_with("`")
  }
}

// Says whether a row is marked as text, whatever it looks like. A tilde may follow its quotes.
pub fn is_quoted_row(row: Str) -> Bool { has_quotes_at_both_ends(row.trim_suffix("~")) }

fn unquoted(row: Str) -> Str {
  // A row loses nothing if each of its backticks and apostrophes has a partner.
  claim if marks_pair_up(row) { result == row }

  if has_quotes_at_both_ends(row) { row[1..row.size - 1] } else { row }
}

fn ends_word_with(row: Str, sign: u8) -> Bool {
  row.size >= 2 and row[row.size - 1] == sign and row[row.size - 2] != ' '
}

// In a step's box, the row after this one begins another step. A quote or a tilde hides a ';'.
pub fn ends_step(row: Str) -> Bool { row.ends_with(";") }

fn is_hyphenated(row: Str) -> Bool { ends_word_with(row, '-') and not row.ends_with("--") }

// Says whether a row has quotes, a tilde or a hyphen that changes how it's joined to the next.
pub fn has_signs(row: Str) -> Bool {
  has_quotes_at_both_ends(row) or ends_word_with(row, '~') or is_hyphenated(row)
}

// Returns what a row adds to its label when another row follows it.
fn continued(row: Str) -> Text {
  claim result == as_earlier_row(row)

  if ends_word_with(row, '~') { return unquoted(row[..row.size - 1]) }
  if is_hyphenated(row) { row } else { unquoted(row) + " " }
}

pub fn unwrap(rows: [Text]) -> Text {
  claim result == label_in(rows)

  last = rows.last() else return ""
  var label = ""
  for row in rows[..rows.size - 1] { label.add(continued(row)) }
  label + unquoted(last)
}

// A step has its box's rows from `start`, up to but not including `end`.
pub data Step { label: Text, start: Int, end: Int }

pub fn steps_in(rows: [Text]) -> List<Step> {
  // The steps take up all the rows, in order.
  claim (result.last()?.end else 0) == rows.size
  claim every at, step in result {
    step.start == if at == 0 { 0 } else { result[at - 1].end }
  }

  // Each runs to the next row that ends in ';', or to the last, and is those rows joined.
  claim every step in result {
    0 <= step.start < step.end <= rows.size
      and (every at in step.start..step.end - 1 { not ends_in_semicolon(rows[at]) })
      and (step.end == rows.size or ends_in_semicolon(rows[step.end - 1]))
      and step.label == label_in(rows[step.start..step.end])
  }

  // No text is lost, added or moved: with a space after each, they're the label of the whole box.
  claim if rows.size > 0 { spaced(result) == label_in(rows) + [' '] }

  var steps = List<Step>(), start = 0
  for at, row in rows {
    invariant 0 <= start <= at and (start < rows.size or start == at)
    invariant at < rows.size or start == at
    invariant start == (steps.last()?.end else 0)
    invariant every earlier in start..at { not ends_in_semicolon(rows[earlier]) }
    invariant if start < rows.size {
      spaced(steps) == rows[..start].flat_map(each => as_earlier_row(each))
    }

    invariant if 0 < start == rows.size { spaced(steps) == label_in(rows) + [' '] }

    if ends_step(row) or at == rows.size - 1 {
      steps.push(Step { label: unwrap(rows[start..at + 1]), start, end: at + 1 })
      start = at + 1
    }
  }

  steps
}

// What rows mean, for the proof that wrapping loses nothing.
pub spec fn label_in(rows: [Text]) -> [u8] {
  last = rows.last() else return []
  rows[..rows.size - 1].flat_map(row => as_earlier_row(row)) + as_last_row(last)
}

pub spec fn as_last_row(row: [u8]) -> [u8] {
  if row.size >= 2 and row[0] == '`' and row[row.size - 1] == '\'' and not marks_pair_up(row) {
    row[1..row.size - 1]
  } else {
    row
  }
}

pub spec fn marks_pair_up(row: [u8]) -> Bool {
  row.count(byte => byte == '`') % 2 == 0 and row.count(byte => byte == '\'') % 2 == 0
}

pub spec fn as_earlier_row(row: [u8]) -> [u8] {
  if row is [.., before, last] and before != ' ' {
    if last == '~' { return as_last_row(row[..row.size - 1]) }
    if last == '-' and before != '-' { return row }
  }

  as_last_row(row) + [' ']
}

pub spec fn ends_in_semicolon(row: [u8]) -> Bool { row is [.., ';'] }

pub spec fn spaced(steps: [Step]) -> [u8] { steps.flat_map(step => step.label.bytes + [' ']) }
