// Recognizes a choice's slanted head, and finds how far its branches run. A case has the same
// slants, and its branches end in the same way.
//
//     +-------------------+
//     |\    condition    /|
//     | yes \       / no  |
//     +---------+---------+
import unicode
import ./answers { Answer, Side }
import ./boxes { Sheet }
import ./grid { Frame, Grid }
import ./labels
import ./loops
import ./marks
import ./source { Fault, Problem }

// The divider is the column of the wall between the branches.
pub data Head { condition: Text, divider: Int, yes_side: Side }

// The columns of a row's outermost \ and /, so that a condition may have slashes of its own.
pub data Slants { left: Int, right: Int }

pub fn slants_in(grid: Grid, band: Frame, row: Int) -> Slants? {
  left = try grid.find(row, band.left, band.right, mark => mark is :left_slant)
  Slants { left, right: try grid.find_last(row, left, band.right, mark => mark is :right_slant) }
}

pub fn between_slants(grid: Grid, band: Frame, row: Int) -> Str {
  slants = slants_in(grid, band, row) else return ""
  grid.text_between(row, slants.left, slants.right)
}

const slant_filling = ascii_set("_ ")

fn side_text(grid: Grid, row: Int, left: Int, right: Int) -> Str {
  grid.text_between(row, left, right).trim_chars(slant_filling)
}

fn is_answer(text: Str) -> Bool { answers.answer_in(text) is not none }

fn is_side_label(text: Str) -> Bool { text.is_empty() or is_answer(text) }

pub fn could_label_side(text: Str) -> Bool { is_side_label(text.trim_chars(slant_filling)) }

// Says whether there's no more than space and the flat part of a slant.
pub fn is_filling(text: Str) -> Bool { text.trim_chars(slant_filling).is_empty() }

pub fn is_all_between_slants(grid: Grid, band: Frame, row: Int) -> Bool {
  slants_in(grid, band, row) is some(slants)
    and side_text(grid, row, band.left, slants.left).is_empty()
    and side_text(grid, row, slants.right, band.right).is_empty()
}

// A step such as "copy a\b to c/d" has slants too, but it has other words outside them.
pub fn is_head_row(grid: Grid, band: Frame, row: Int) -> Bool {
  slants_in(grid, band, row) is some(slants)
    and is_side_label(side_text(grid, row, band.left, slants.left))
    and is_side_label(side_text(grid, row, slants.right, band.right))
}

pub fn is_head(grid: Grid, band: Frame) -> Bool {
  for row in band.top + 1..band.bottom {
    if is_head_row(grid, band, row) { return true }
  }

  false
}

pub fn begins_like_head(row: Str) -> Bool {
  (side, rest) = unicode.split_prefix_where(row, char => marks.mark_of(char) is not :left_slant)
  not rest.is_empty() and could_label_side(side)
}

pub fn ends_like_head(row: Str) -> Bool {
  (rest, side) = unicode.split_suffix_where(row, char => marks.mark_of(char) is not :right_slant)
  not rest.is_empty() and could_label_side(side)
}

pub fn has_slant_in_corner(grid: Grid, box: Frame) -> Bool {
  grid.mark(box.top + 1, box.left + 1) is :left_slant
    or grid.mark(box.top + 1, box.right - 1) is :right_slant
}

// Says whether a box has one slant of a head. A label such as "total / n" has one too, so this is
// no reason to refuse a box unless something else is wrong with it.
pub fn has_one_slant(grid: Grid, box: Frame) -> Bool {
  for row in box.top + 1..box.bottom {
    if grid.find(row, box.left, box.right, mark => mark is :left_slant) is some(slant)
        and is_side_label(side_text(grid, row, box.left, slant)) {
      return true
    }

    if grid.find_last(row, box.left, box.right, mark => mark is :right_slant) is some(slant)
        and is_side_label(side_text(grid, row, slant, box.right)) {
      return true
    }
  }

  false
}

// Tells what's left of a head from running text, such as "total / n", "(yes/no)" or "logs/".
pub fn is_laid_out_as_head(grid: Grid, box: Frame) -> Bool {
  var rows = List<Text>()
  for row in box.top + 1..box.bottom { rows.push(grid.text_between(row, box.left, box.right)) }
  for at, row in rows {
    if begins_like_head(row) or has_answer_apart(row) { return true }
    if not ends_like_head(row) { continue }

    // Text may be wrapped on either side of its slash.
    plain = row.replace("\u{2571}", "/")
    (left, some(right)) = plain.cut_last('/') else panic("the row has a slash")
    before: Text = if left.is_empty() { "{rows.get(at - 1) else ""} " } else { left }
    after: Text = if right.is_empty() { " {rows.get(at + 1) else ""}" } else { right }
    if is_slant_between(before, after) { return true }
  }

  false
}

const wide_space = "  "

fn has_answer_apart(row: Str) -> Bool {
  row.contains(wide_space) and row.split_text(wide_space).any(part => is_answer(part.trim()))
}

// A slash in text follows a word directly, or has one space on each side.
fn is_slant_between(before: Str, after: Str) -> Bool {
  word = before.words().list().last() else return true
  is_spaced_as_text = not before.ends_with(" ")
    or (after.starts_with(" ") and not before.ends_with(wide_space) and not word.ends_with("/"))

  // A single letter may be a variable, but "no" is a label unless it's paired, as in "yes/no".
  (_, letters) = unicode.split_suffix_where(word, unicode.is_letter)
  has_label = is_answer(after.trim())
    and after.bytes.count(byte => byte.is_letter()) > 1
    and not is_answer(letters)
  is_filling(word) or not is_spaced_as_text or has_label
}

// What a head's rows have said so far.
type Findings {
  condition: List<Text> = [],
  slants: Slants? = none,
  left: Answer? = none,
  right: Answer? = none,
}

// `below` is the next band, in which the branches begin.
pub fn read_head(edit sheet: Sheet, band: Frame, below: Frame) -> Head {
  sheet.note_corners(band)
  var walls = List<Int>()
  for row in band.top + 1..band.bottom {
    sheet.refuse_partial_line(band, row)
    walls.push(sheet.check_walls(band, row))
  }

  divider = divider_of(sheet.grid, below)
  var found = Findings {}
  for index, right in walls {
    row = band.top + 1 + index
    walled = Frame { ..band, right }
    found.read_row(sheet.grid, walled, row, divider)
    if sheet.is_ragged(row) and has_lone_answer(sheet.grid, walled, row, divider) {
      fail Fault.shifted_answer.at(row, right)
    }
  }

  condition: Text = labels.unwrap(found.condition).trim()
  if condition.is_empty() {
    fail Problem { spot: band.spot(), fault: :missing_condition }
  }

  yes_side = answers.yes_side(found.left, found.right)
    else fail Problem { spot: band.spot(), fault: :unlabeled_branches }

  Head { condition, divider, yes_side }
}

// Reads the rows above a case's labels, which have nothing outside their slants.
pub fn read_subject(edit sheet: Sheet, rows: Frame) -> Text {
  var found = Findings {}, empty_row: Int? = none
  for row in rows.top + 1..rows.bottom {
    sheet.refuse_partial_line(rows, row)
    walled = Frame { ..rows, right: sheet.check_walls(rows, row) }
    if slants_in(sheet.grid, walled, row) is some(slants) {
      if empty_row is some(above) { fail Fault.broken_slant.at(above, slants.left) }
      found.read_between(sheet.grid, row, slants)
    } else {
      empty_row = empty_row else row
    }
  }

  subject: Text = labels.unwrap(found.condition).trim()
  if subject.is_empty() { fail Problem { spot: rows.spot(), fault: :missing_subject } }
  subject
}

// Below the slants, only its column says which branch a single label belongs to.
fn has_lone_answer(grid: Grid, band: Frame, row: Int, divider: Int) -> Bool {
  left = side_text(grid, row, band.left, min(divider, band.right))
  right = side_text(grid, row, divider, band.right)
  slants_in(grid, band, row) is none and left.is_empty() != right.is_empty()
}

// A branch that begins with a loop that's tested last has a wall below the head too, but that
// one stops at the loop's test. So the divider is the wall that's most nearly whole.
fn divider_of(grid: Grid, below: Frame) -> Int {
  var walls = List<Int>()
  for column in below.left + 1..below.right {
    top = grid.mark(below.top, column)
    if top is :corner or (top is :blank and grid.is_lone_bar(below.top + 1, column)) {
      walls.push(column)
    }
  }

  divider = walls.min_by(column => missing_cells(grid, below, column)) else {
    gap = grid.find(below.top, below.left, below.right, mark => mark is :blank)
    fail Fault.missing_divider.at(below.top, gap else (below.left + below.right) / 2)
  }

  // Without its corner, this could be a bar in a label, beside a divider that's lost altogether.
  if grid.mark(below.top, divider) is :blank { fail Fault.missing_divider.at(below.top, divider) }

  for column in walls {
    if column != divider and is_whole_wall(grid, below, column) {
      fail Fault.extra_branch.at(below.top, column)
    }
  }

  divider
}

pub fn is_whole_wall(grid: Grid, band: Frame, column: Int) -> Bool {
  missing_cells(grid, band, column) == 0
}

fn missing_cells(grid: Grid, band: Frame, column: Int) -> Int {
  var missing = 0
  for row in band.top..=band.bottom {
    if not grid.is_wall(row, column) or grid.is_plus_sign(row, column) { missing += 1 }
  }

  missing
}

fn Findings.read_row(edit self, grid: Grid, band: Frame, row: Int, divider: Int) {
  // Below the point where the slants meet, the labels are on either side of the divider.
  var edges = Slants { left: divider, right: divider }
  if slants_in(grid, band, row) is some(slants) {
    @read_between(grid, row, slants)
    edges = slants
  } else if @slants is none or not is_below_slants(grid, band, row, divider) {
    fail Fault.broken_slant.at(row, @lost_slant(grid, band, row))
  }

  read_answer(edit @left, grid, row, band.left, edges.left)
  read_answer(edit @right, grid, row, edges.right, band.right)
}

fn Findings.read_between(edit self, grid: Grid, row: Int, slants: Slants) {
  // Slants that spread apart mean that a slash of the condition was taken for a missing one.
  if @slants is some(above) {
    if slants.left < above.left { fail Fault.broken_slant.at(row, slants.left) }
    if slants.right > above.right { fail Fault.broken_slant.at(row, slants.right) }
  }

  text = condition_in(grid, row, slants)
  if not is_filling(text) {
    if could_be_drawing(text) { fail Fault.drawn_condition.at(row, slants.left + 1) }
    @condition.push(text)
  }

  @slants = slants
}

// An operator may have a row to itself, and a tilde at the end may only say that a word goes on.
fn could_be_drawing(text: Str) -> Bool {
  (marks.is_all_marks(text) and text is not "+" | "-" | "/" | "||")
    or marks.looks_ruled(text.trim_suffix("~"), fills_box: false)
}

// Returns the column in which a row's missing slant would continue from the row above.
fn Findings.lost_slant(self, grid: Grid, band: Frame, row: Int) -> Int {
  above = @slants else Slants { left: band.left, right: band.right }
  has_left = grid.find(row, band.left, band.right, mark => mark is :left_slant) is not none
  past_flat_part = if has_left {
    grid.find_last(row - 1, above.left, above.right, mark => mark is not :underscore)
  } else {
    grid.find(row - 1, above.left, above.right, mark => mark is not :underscore)
  }

  past_flat_part else above.left
}

fn is_below_slants(grid: Grid, band: Frame, row: Int, divider: Int) -> Bool {
  for later in row..band.bottom {
    if grid.find(later, band.left, band.right, mark => mark is :left_slant | :right_slant)
        is not none {
      return false
    }
  }

  grid.mark(row, divider) is :blank | :bar
    or grid.text_between(row, divider - 1, divider + 1) is "V" | "v"
}

// Leaves out the flat parts of the slants, as in "\__ paid? __/".
fn condition_in(grid: Grid, row: Int, slants: Slants) -> Str {
  var left = slants.left, right = slants.right
  if grid.find(row, left, right, mark => mark is not :underscore) is some(at)
      and grid.mark(row, at) is :blank {
    left = at
  }

  if grid.find_last(row, left, right, mark => mark is not :underscore) is some(at)
      and grid.mark(row, at) is :blank {
    right = at
  }

  // What's typed over a flat part isn't more of the condition, as in "\___x___/".
  text = grid.text_between(row, left, right)
  touches_slant = (left == slants.left and grid.mark(row, left + 1) is not :blank)
    or (right == slants.right and grid.mark(row, right - 1) is not :blank)
  if touches_slant
      and not is_filling(text)
      and marks.looks_ruled(grid.text_between(row, slants.left, slants.right), fills_box: true) {
    fail Fault.broken_slant.at(row, left + 1)
  }

  text
}

fn read_answer(edit answer: Answer?, grid: Grid, row: Int, left: Int, right: Int) {
  text = side_text(grid, row, left, right)
  if text.is_empty() { return }
  found = answers.answer_in(text)
  if found is none or answer is not none { fail Fault.unknown_answer.at(row, left + 1) }
  answer = found
}

// Counts the bands below a head that any of its dividers runs through. There are several when all
// the branches have a line in the same row.
pub fn divided_bands(sheet: Sheet, below: [Frame], dividers: [Int]) -> Int {
  require not below.is_empty()

  1 + (below[1..].find_where(band => not is_divided(sheet, band, dividers)) else below.size - 1)
}

pub fn is_divided(sheet: Sheet, band: Frame, dividers: [Int]) -> Bool {
  grid = sheet.grid
  if dividers.any(divider => is_whole_wall(grid, band, divider)) { return true }

  // Otherwise the foot of each wall is enough, so that a broken divider is reported, and its two
  // steps aren't read as one that follows the choice.
  row = band.bottom - 1
  is_text = labels.is_literal(grid.text_between(row, band.left, band.right))
  feet = dividers.filter(
    divider => grid.mark(band.bottom, divider) is not :dash
      or (grid.is_lone_bar(row, divider) and not is_text)
  )

  // The next choice, or one inside a loop, may have its own divider in the same column.
  if feet.is_empty() or is_head(grid, band) { return false }
  if feet.size == dividers.size {
    return not loops.has_inner_wall(sheet, band, before: feet[0])
  }

  // If some of a case's walls have left no trace, a loop here or just below explains the others.
  not loops.has_inner_wall(sheet, band, before: band.right)
    and feet.any(foot => grid.mark(band.bottom, foot) is not :corner or grid.is_lone_bar(row, foot))
}
