// Recognizes the slanted head that a choice and a case both have, and reads what's between its
// slants.
//
//     +-------------------+
//     |\    condition    /|
//     | yes \       / no  |
//     +---------+---------+
import unicode
import ./answers
import ./grid { Frame, Grid }
import ./labels
import ./marks
import ./source { Fault }

// The columns of a row's outermost \ and /, so that a condition may have slashes of its own.
pub data Slants { left: Int, right: Int }

pub fn slants_in(grid: Grid, band: Frame, row: Int) -> Slants? {
  left = try grid.find(row, band.left, band.right, mark => mark is :left_slant)
  Slants { left, right: try grid.find_last(row, left, band.right, mark => mark is :right_slant) }
}

pub fn between_slants(grid: Grid, band: Frame, row: Int) -> Str {
  slants = slants_in(grid, band, row) else return ""
  grid.text_between(row, slants.left, slants.right)
}

pub fn is_all_between_slants(grid: Grid, band: Frame, row: Int) -> Bool {
  slants_in(grid, band, row) is some(slants)
    and is_filling(grid.text_between(row, band.left, slants.left))
    and is_filling(grid.text_between(row, slants.right, band.right))
}

// Filling is space, and the flat part of a slant.
const filling = ascii_set("_ ")

pub fn without_filling(text: Str) -> Str { text.trim_chars(filling) }

pub fn is_filling(text: Str) -> Bool { without_filling(text).is_empty() }

// Says whether a head may have the text outside its slants.
pub fn is_answer_or_filling(text: Str) -> Bool {
  bare = without_filling(text)
  bare.is_empty() or answers.is_answer(bare)
}

// This and the next return the whole row if it has no such slant.
pub fn before_left_slant(row: Str) -> Str {
  unicode.split_prefix_where(row, char => marks.mark_of(char) is not :left_slant).0
}

pub fn after_right_slant(row: Str) -> Str {
  unicode.split_suffix_where(row, char => marks.mark_of(char) is not :right_slant).1
}

pub fn begins_like_head(row: Str) -> Bool {
  outside = before_left_slant(row)
  outside.size < row.size and is_answer_or_filling(outside)
}

pub fn ends_like_head(row: Str) -> Bool {
  outside = after_right_slant(row)
  outside.size < row.size and is_answer_or_filling(outside)
}

// A step such as "copy a\b to c/d" has slants too, but it has other words outside them.
pub fn is_head_row(grid: Grid, band: Frame, row: Int) -> Bool {
  slants_in(grid, band, row) is some(slants)
    and is_answer_or_filling(grid.text_between(row, band.left, slants.left))
    and is_answer_or_filling(grid.text_between(row, slants.right, band.right))
}

pub fn is_head(grid: Grid, band: Frame) -> Bool {
  for row in band.top + 1..band.bottom {
    if is_head_row(grid, band, row) { return true }
  }

  false
}

// What a head asks, which is a choice's condition or a case's subject. It's read from the top down.
pub type Question { rows: List<Text> = [], pub readonly last_slants: Slants? = none }

pub fn Question.new() -> Question { Question {} }

pub fn Question.text(self) -> Text { labels.unwrap(@rows).trim() }

pub fn Question.read_row(edit self, grid: Grid, row: Int, slants: Slants) {
  // Slants that spread apart mean that a slash of the condition was taken for a missing one.
  if @last_slants is some(above) {
    if slants.left < above.left { fail Fault.broken_slant.at(row, slants.left) }
    if slants.right > above.right { fail Fault.broken_slant.at(row, slants.right) }
  }

  text = condition_in(grid, row, slants)
  if not is_filling(text) {
    if could_be_drawing(text) { fail Fault.drawn_condition.at(row, slants.left + 1) }
    @rows.push(text)
  }

  @last_slants = slants
}

// An operator may have a row to itself, and a tilde at the end may only say that a word goes on.
fn could_be_drawing(text: Str) -> Bool {
  (marks.is_all_marks(text) and text is not "+" | "-" | "/" | "||")
    or marks.looks_ruled(text.trim_suffix("~"), fills_box: false)
}

// Leaves out the flat parts of the slants, as in "\__ paid? __/".
fn condition_in(grid: Grid, row: Int, slants: Slants) -> Str {
  var left = slants.left, right = slants.right
  if grid.find(row, left, right, mark => mark is not :underscore) is some(at)
      and grid.mark(row, at) is :blank {
    left = at
  }

  if grid.find_last(row, left, right, mark => mark is not :underscore) is some(at)
      and grid.mark(row, at) is :blank {
    right = at
  }

  // What's typed over a flat part isn't more of the condition, as in "\___x___/".
  text = grid.text_between(row, left, right)
  touches_slant = (left == slants.left and grid.mark(row, left + 1) is not :blank)
    or (right == slants.right and grid.mark(row, right - 1) is not :blank)
  if touches_slant
      and not is_filling(text)
      and marks.looks_ruled(grid.text_between(row, slants.left, slants.right), fills_box: true) {
    fail Fault.broken_slant.at(row, left + 1)
  }

  text
}
