// Tells a case's head from a choice's, and reads its subject and its labels.
//
//     +-------------------+
//     |\     subject     /|
//     | \_______________/ |
//     | one | two | three |
//     +-----+-----+-------+
import ./boxes { Sheet }
import ./grid { Frame, Grid }
import ./heads
import ./labels
import ./procedure
import ./source { Fault, Problem }

// The labels run from left to right, and `otherwise` has none. The dividers are the columns of the
// walls between the branches.
pub data Head { subject: Text, labels: List<Text?>, dividers: List<Int> }

// Returns none if the head is a choice's, sound or not. `below` is the next band.
pub fn read_head(edit sheet: Sheet, band: Frame, below: Frame) -> Head? {
  // There are two branches or more, each with a label of its own, and at most one is `otherwise`.
  claim if succeeds and result is some(head) {
    head.labels.size == head.dividers.size + 1
      and head.labels.size >= 2
      and every later in 0..head.labels.size {
        every at in 0..later { head.labels[at] != head.labels[later] }
      }
  }

  strip = try label_strip(sheet, band)
  dividers = dividers_of(sheet, strip, below)
  if dividers.is_empty() or (dividers is [only] and is_choice(sheet, strip, only)) { return none }

  sheet.note_corners(band)
  slanted = Frame { ..band, bottom: strip.top + 1 }
  subject = read_subject(edit sheet, slanted)
  for divider in dividers {
    refuse_wall_among_slants(sheet.grid, slanted, divider)

    // Two branches are too few for a case and its neighbor.
    if dividers.size > 1 { refuse_joined_heads(sheet.grid, slanted, divider) }
  }

  for row in strip.top + 1..strip.bottom { check_label_row(sheet, strip, row, dividers) }

  var found = List<Text?>(), seen = Set<Text?>()
  for box in strip.split_at(dividers) {
    label = read_label(edit sheet, box, band.top)
    if not seen.add(label) {
      fault = if label is none { Fault.second_otherwise } else { Fault.repeated_label }
      fail Problem { spot: box.spot(), fault }
    }

    found.push(label)
  }

  if dividers is [only] { refuse_answers_on_top(sheet, strip, only) }
  Head { subject, labels: found, dividers }
}

// Reads the rows above a case's labels, which have nothing outside their slants.
fn read_subject(edit sheet: Sheet, rows: Frame) -> Text {
  var found = heads.Question.new(), empty_row: Int? = none
  for row in rows.top + 1..rows.bottom {
    sheet.refuse_partial_line(rows, row)
    walled = Frame { ..rows, right: sheet.check_walls(rows, row) }
    if heads.slants_in(sheet.grid, walled, row) is some(slants) {
      if empty_row is some(above) { fail Fault.broken_slant.at(above, slants.left) }
      found.read_row(sheet.grid, row, slants)
    } else {
      empty_row = empty_row else row
    }
  }

  subject = found.text()
  if subject.is_empty() { fail Problem { spot: rows.spot(), fault: :missing_subject } }
  subject
}

// Says whether each wall below a band runs up to its slants, with a label on both sides.
pub fn has_every_label(sheet: Sheet, band: Frame, below: Frame) -> Bool {
  strip = label_strip(sheet, band) else return false
  dividers = dividers_of(sheet, strip, below)
  dividers.all(column => sheet.grid.is_lone_bar(strip.top + 1, column))
    and strip.split_at(dividers).all(box => has_text(sheet.grid, box))
}

fn has_text(grid: Grid, box: Frame) -> Bool {
  for row in box.top + 1..box.bottom {
    if not grid.text_between(row, box.left, box.right).is_empty() { return true }
  }

  false
}

// Returns the part of a head that's below its slants, if nothing is written beside them.
fn label_strip(sheet: Sheet, band: Frame) -> Frame? {
  for row in band.top + 1..band.bottom {
    walled = Frame { ..band, right: sheet.row_end(band, row) }
    if heads.is_all_between_slants(sheet.grid, walled, row) { continue }
    if sheet.grid.text_between(row, walled.left, walled.right).is_empty() { continue }
    strip = Frame { ..band, top: row - 1 }
    return if heads.is_head(sheet.grid, strip) { none } else { strip }
  }

  none
}

// A wall counts if it shows on either side of the line below the labels, so that a break in it is
// reported. The wall of a loop that begins a branch does neither, since it stops at the loop's
// test.
fn dividers_of(sheet: Sheet, strip: Frame, below: Frame) -> List<Int> {
  grid = sheet.grid
  row = strip.bottom - 1
  var dividers = List<Int>()
  for column in strip.left + 1..strip.right {
    if grid.mark(strip.bottom, column) is not :corner { continue }
    before = grid.text_between(row, dividers.last() else strip.left, column)
    is_in_quotes = labels.begins_with_quote(before) and not labels.is_quoted_row(before)
    runs_up = grid.is_lone_bar(row, column) and column < sheet.row_end(strip, row)
    if (runs_up and not is_in_quotes) or grid.is_whole_wall(below, column) { dividers.push(column) }
  }

  dividers
}

// Goes by the rows that the wall runs through, since a choice's head needn't have one.
fn is_choice(sheet: Sheet, strip: Frame, divider: Int) -> Bool {
  var left = List<Text>(), right = List<Text>()
  for row in strip.top + 1..strip.bottom {
    if not sheet.grid.is_lone_bar(row, divider) { continue }
    left.push(sheet.grid.text_between(row, strip.left, divider))
    right.push(sheet.grid.text_between(row, divider, sheet.row_end(strip, row)))
  }

  (first, second) = (labels.unwrap(left), labels.unwrap(right))
  first.is_blank()
    or second.is_blank()
    or (not has_quoted_row(left + right) and could_be_answers(first.trim(), second.trim()))
}

fn has_quoted_row(rows: [Text]) -> Bool { rows.any(row => labels.is_quoted_row(row)) }

// Says whether a pair of labels is a choice's, unless they're quoted. What's left of its slants may
// be between them, as in "yes | / no".
pub fn could_be_answers(left: Str, right: Str) -> Bool {
  heads.is_answer_or_filling(heads.before_left_slant(left))
    and heads.is_answer_or_filling(heads.after_right_slant(right))
}

// A choice that has lost the line below its labels looks like a case, with its first steps as more
// rows of those labels.
fn refuse_answers_on_top(sheet: Sheet, strip: Frame, divider: Int) {
  for row in strip.top + 1..strip.bottom {
    left = sheet.grid.text_between(row, strip.left, divider)
    right = sheet.grid.text_between(row, divider, sheet.row_end(strip, row))
    if is_row_of_answers(left, right) { fail Fault.answers_as_labels.at(row, strip.left + 1) }
    if not heads.is_filling(left) or not heads.is_filling(right) { return }
  }
}

// Says whether a row holds nothing but one or two unquoted words for yes or no.
pub fn is_row_of_answers(left: Str, right: Str) -> Bool {
  words = "{left} {right}".words().list().filter(word => not heads.is_filling(word))
  1 <= words.size <= 2 and words.all(heads.is_answer_or_filling)
}

// `slanted` is the part of the head that's above the labels. A later row of it that a wall runs
// through may be a row of labels, as in "\a | b/".
fn refuse_wall_among_slants(grid: Grid, slanted: Frame, divider: Int) {
  for row in slanted.top + 2..slanted.bottom {
    if grid.is_lone_bar(row, divider)
        and not labels.is_quoted_row(heads.between_slants(grid, slanted, row)) {
      fail Fault.drawn_condition.at(row, divider)
    }
  }
}

// A wall that comes down from above may have run on, between this head and a neighbor's boxes. A
// flat row across its column shows that it didn't.
fn refuse_joined_heads(grid: Grid, slanted: Frame, divider: Int) {
  if grid.mark(slanted.top, divider) is :dash { return }
  for row in slanted.top + 1..slanted.bottom {
    if grid.mark(row, divider) is :underscore
        and heads.is_filling(heads.between_slants(grid, slanted, row)) {
      return
    }
  }

  if may_end_head(grid, slanted, divider) { fail Fault.broken_wall.at(slanted.top + 1, divider) }
}

// Says whether a head's first row looks as if one head ended at the column, or another began there.
fn may_end_head(grid: Grid, head: Frame, column: Int) -> Bool {
  row = head.top + 1
  before = grid.find_last(row, head.left, column, mark => mark is not :blank) else return true
  after = grid.find(row, column, head.right, mark => mark is not :blank) else return true
  match (grid.mark(row, before), grid.mark(row, after)) {
    (:right_slant, _) | (_, :left_slant) => true
    (:left_slant, _) | (_, :right_slant) => false
    // There's room for a wall and two slants in the middle of the subject.
    else => grid.mark(row, column) is :blank and after - before > "/|\\".size
  }
}

// Refuses what's left of a line above the branches, or of slants that run down among the labels.
fn check_label_row(sheet: Sheet, strip: Frame, row: Int, dividers: [Int]) {
  grid = sheet.grid
  sheet.refuse_partial_line(strip, row)
  if grid.text_between(row, strip.left, strip.right).is_empty() {
    fail Fault.broken_wall.at(row, dividers[0])
  }

  if dividers.first_where(column => grid.mark(row, column) is :corner) is some(column) {
    fail Fault.stray_corner.at(row, column)
  }

  if heads.slants_in(grid, strip, row) is some(slants)
      and stands_alone(grid, row, slants.left)
      and stands_alone(grid, row, slants.right)
      and not is_in_quoted_label(sheet, strip, row, dividers, slants.left) {
    fail Fault.broken_slant.at(row, slants.left)
  }
}

fn stands_alone(grid: Grid, row: Int, column: Int) -> Bool {
  [column - 1, column + 1].all(beside => grid.mark(row, beside) is :blank | :bar)
}

fn is_in_quoted_label(sheet: Sheet, strip: Frame, row: Int, dividers: [Int], column: Int) -> Bool {
  left = dividers.last_where(divider => divider < column) else strip.left
  right = dividers.first_where(divider => divider > column) else sheet.row_end(strip, row)
  labels.begins_with_quote(sheet.grid.text_between(row, left, right))
}

// Returns none for `otherwise`.
fn read_label(edit sheet: Sheet, box: Frame, head_top: Int) -> Text? {
  for column in box.left + 1..box.right { refuse_lost_divider(sheet, box, column, head_top) }
  rows = sheet.label_rows(box).texts
  label: Text = labels.unwrap(rows).trim()
  if label.is_empty() {
    fail Problem { spot: box.spot(), fault: :missing_branch_label }
  }

  if procedure.means_otherwise(label) and not has_quoted_row(rows) { none } else { label }
}

// Refuses a label that may be two, with their wall in the column.
fn refuse_lost_divider(sheet: Sheet, box: Frame, column: Int, head_top: Int) {
  grid = sheet.grid
  if grid.mark(box.bottom, column) is :blank and may_hide_wall(grid, box, column, head_top) {
    fail Fault.missing_divider.at(box.bottom, column)
  }

  for row in box.top + 1..box.bottom {
    end = sheet.row_end(box, row)
    if column == end or not grid.is_lone_bar(row, column) { continue }
    is_padded = grid.mark(row, column - 1) is :blank or grid.mark(row, column + 1) is :blank
    if (is_padded or grid.is_lone_bar(box.bottom + 1, column))
        and not labels.is_quoted_row(grid.text_between(row, box.left, end)) {
      fail Fault.missing_divider.at(box.bottom, column)
    }
  }
}

// Says whether a wall could have run up the column, to part a label or to join one above the head.
fn may_hide_wall(grid: Grid, box: Frame, column: Int, head_top: Int) -> Bool {
  var has_left = false, has_right = false
  for row in box.top + 1..box.bottom {
    if grid.mark(row, column) is not :blank | :bar { return false }
    has_left = has_left or not grid.text_between(row, box.left, column).is_empty()
    has_right = has_right or not grid.text_between(row, column, box.right).is_empty()
  }

  (has_left and has_right) or grid.mark(head_top, column) is not :dash
}
