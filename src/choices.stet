// Reads a choice's head: its condition, the column of its divider, and which side is yes.
//
//     +-------------------+
//     |\    condition    /|
//     | yes \       / no  |
//     +---------+---------+
import ./answers { Answer, Side }
import ./boxes { Sheet }
import ./grid { Frame, Grid }
import ./heads { Slants }
import ./source { Fault, Problem }

// The divider is the column of the wall between the branches.
pub data Head { condition: Text, divider: Int, yes_side: Side }

// What a head's rows have said so far.
type Findings {
  condition: heads.Question = heads.Question.new(),
  left: Answer? = none,
  right: Answer? = none,
}

// `below` is the next band, in which the branches begin.
pub fn read_head(edit sheet: Sheet, band: Frame, below: Frame) -> Head {
  sheet.note_corners(band)
  var walls = List<Int>()
  for row in band.top + 1..band.bottom {
    sheet.refuse_partial_line(band, row)
    walls.push(sheet.check_walls(band, row))
  }

  divider = divider_of(sheet.grid, below)
  var found = Findings {}
  for index, right in walls {
    row = band.top + 1 + index
    walled = Frame { ..band, right }
    found.read_row(sheet.grid, walled, row, divider)
    if sheet.is_ragged(row) and has_lone_answer(sheet.grid, walled, row, divider) {
      fail Fault.shifted_answer.at(row, right)
    }
  }

  condition = found.condition.text()
  if condition.is_empty() {
    fail Problem { spot: band.spot(), fault: :missing_condition }
  }

  yes_side = answers.yes_side(found.left, found.right)
    else fail Problem { spot: band.spot(), fault: :unlabeled_branches }

  Head { condition, divider, yes_side }
}

fn answer_text(grid: Grid, row: Int, left: Int, right: Int) -> Str {
  heads.without_filling(grid.text_between(row, left, right))
}

// Below the slants, only its column says which branch a single label belongs to.
fn has_lone_answer(grid: Grid, band: Frame, row: Int, divider: Int) -> Bool {
  left = answer_text(grid, row, band.left, min(divider, band.right))
  right = answer_text(grid, row, divider, band.right)
  heads.slants_in(grid, band, row) is none and left.is_empty() != right.is_empty()
}

// A branch that begins with a loop that's tested last has a wall below the head too, but that
// one stops at the loop's test. So the divider is the wall that's most nearly whole.
fn divider_of(grid: Grid, below: Frame) -> Int {
  var walls = List<Int>()
  for column in below.left + 1..below.right {
    top = grid.mark(below.top, column)
    if top is :corner or (top is :blank and grid.is_lone_bar(below.top + 1, column)) {
      walls.push(column)
    }
  }

  divider = walls.min_by(column => grid.missing_from_wall(below, column)) else {
    gap = grid.find(below.top, below.left, below.right, mark => mark is :blank)
    fail Fault.missing_divider.at(below.top, gap else (below.left + below.right) / 2)
  }

  // Without its corner, this could be a bar in a label, beside a divider that's lost altogether.
  if grid.mark(below.top, divider) is :blank { fail Fault.missing_divider.at(below.top, divider) }

  for column in walls {
    if column != divider and grid.is_whole_wall(below, column) {
      fail Fault.extra_branch.at(below.top, column)
    }
  }

  divider
}

fn Findings.read_row(edit self, grid: Grid, band: Frame, row: Int, divider: Int) {
  // Below the point where the slants meet, the labels are on either side of the divider.
  var middle = Slants { left: divider, right: divider }
  if heads.slants_in(grid, band, row) is some(slants) {
    @condition.read_row(grid, row, slants)
    middle = slants
  } else if @condition.last_slants is none or not is_below_slants(grid, band, row, divider) {
    fail Fault.broken_slant.at(row, @lost_slant(grid, band, row))
  }

  read_answer(edit @left, grid, row, band.left, middle.left)
  read_answer(edit @right, grid, row, middle.right, band.right)
}

// Returns the column in which a row's missing slant would continue from the row above.
fn Findings.lost_slant(self, grid: Grid, band: Frame, row: Int) -> Int {
  above = @condition.last_slants else Slants { left: band.left, right: band.right }
  has_left = grid.find(row, band.left, band.right, mark => mark is :left_slant) is not none
  past_flat_part = if has_left {
    grid.find_last(row - 1, above.left, above.right, mark => mark is not :underscore)
  } else {
    grid.find(row - 1, above.left, above.right, mark => mark is not :underscore)
  }

  past_flat_part else above.left
}

fn is_below_slants(grid: Grid, band: Frame, row: Int, divider: Int) -> Bool {
  for later in row..band.bottom {
    if grid.find(later, band.left, band.right, mark => mark is :left_slant | :right_slant)
        is not none {
      return false
    }
  }

  grid.mark(row, divider) is :blank | :bar
    or grid.text_between(row, divider - 1, divider + 1) is "V" | "v"
}

fn read_answer(edit answer: Answer?, grid: Grid, row: Int, left: Int, right: Int) {
  text = answer_text(grid, row, left, right)
  if text.is_empty() { return }
  found = answers.answer_in(text)
  if found is none or answer is not none { fail Fault.unknown_answer.at(row, left + 1) }
  answer = found
}
