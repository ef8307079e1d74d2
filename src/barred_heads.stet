// Refuses a row that could be one head with a bar in it, or steps side by side.
//
//     | ship     | remind     |
//     +----------+------------+
//     | no \   a | b    / yes |
//     +----------+------------+
//     | close    | refund     |
import ./boxes { Sheet }
import ./branch_ends
import ./cases
import ./grid { Frame, Grid }
import ./heads
import ./labels
import ./loops
import ./source { Fault }

// The bands seem to go on with the branches of a choice or a case above them. `after` is the band
// that follows them.
pub fn refuse_among(edit sheet: Sheet, bands: [Frame], after: Frame?) {
  for at, band in bands {
    // A loop that's tested last has its body right below those branches.
    if (loops.find(sheet, band) catch _ { none }) is some(found) and not found.tests_first() {
      body = sheet.bands(found.body)
      refuse_among(edit sheet, body, none)
    } else if (bands.get(at + 1) else after) is some(below)
        and bar_in_head(sheet, band, below) is some(column) {
      fail Fault.barred_head.at(band.top + 1, column)
    }
  }
}

// Returns the column of the first wall that may be only a bar in a head's text.
fn bar_in_head(sheet: Sheet, band: Frame, below: Frame) -> Int? {
  grid = sheet.grid
  row = band.top + 1
  walled = Frame { ..band, right: sheet.row_end(band, row) }
  if not heads.is_head_row(grid, walled, row) { return none }

  walls = whole_walls(grid, band)
  bar = try walls.first_where(column => grid.is_lone_bar(row, column))
  parts = band.split_at(walls)
  has_branches =
    branch_ends.is_divided(sheet, below, walls) or not whole_walls(grid, below).is_empty()
  if not has_branches or parts.any(part => has_line(sheet, part)) { return none }

  // The row's outer slants may belong to narrower heads.
  narrower = [parts[0], parts[walls.size]].filter(part => is_head_with_divider(grid, part))
  if narrower.is_empty() { return bar }
  is_subject_quoted = labels.is_quoted_row(heads.between_slants(grid, walled, row))
  if (narrower.size == 2 and not is_subject_quoted)
      or narrower.any(head => has_flat_row(grid, head)) {
    return none
  }

  // With their branches and their neighbors', there are too many for a choice.
  if cases.has_every_label(sheet, band, below) { bar } else { none }
}

fn whole_walls(grid: Grid, band: Frame) -> List<Int> {
  var walls = List<Int>()
  for column in band.left + 1..band.right {
    if grid.is_wall(band.top, column) and grid.is_whole_wall(band, column) { walls.push(column) }
  }

  walls
}

fn has_line(sheet: Sheet, frame: Frame) -> Bool {
  for row in frame.top + 1..frame.bottom {
    if sheet.is_line(row, frame.left, frame.right) { return true }
  }

  loops.has_inner_wall(sheet, frame, before: frame.right)
}

fn is_head_with_divider(grid: Grid, box: Frame) -> Bool {
  heads.is_head(grid, box)
    and grid.find(box.bottom, box.left, box.right, mark => mark is not :dash) is not none
}

fn has_flat_row(grid: Grid, head: Frame) -> Bool {
  for row in head.top + 2..head.bottom {
    if heads.is_all_between_slants(grid, head, row)
        and heads.is_filling(heads.between_slants(grid, head, row)) {
      return true
    }
  }

  false
}
