// Finds where the branches of a choice or a case end, which is where their dividers do.
//
//     +----------+--------+
//     | pack it  | remind |
//     +----------+--------+
//     | ship it  | wait   |
//     +----------+--------+
//     | close the order   |
import ./boxes { Sheet }
import ./grid { Frame, Grid }
import ./heads
import ./labels
import ./loops
import ./source { Fault }

// Counts the bands below a head that any of its dividers runs through. There are several when all
// the branches have a line in the same row.
pub fn divided_bands(sheet: Sheet, below: [Frame], dividers: [Int]) -> Int {
  require not below.is_empty()

  1 + (below[1..].find_where(band => not is_divided(sheet, band, dividers)) else below.size - 1)
}

pub fn is_divided(sheet: Sheet, band: Frame, dividers: [Int]) -> Bool {
  grid = sheet.grid
  if dividers.any(divider => grid.is_whole_wall(band, divider)) { return true }

  // Otherwise the foot of each wall is enough, so that a broken divider is reported, and its two
  // steps aren't read as one that follows the choice.
  row = band.bottom - 1
  is_text = labels.is_quoted_row(grid.text_between(row, band.left, band.right))
  feet = dividers.filter(
    divider => grid.mark(band.bottom, divider) is not :dash
      or (grid.is_lone_bar(row, divider) and not is_text)
  )

  // The next choice, or one inside a loop, may have its own divider in the same column.
  if feet.is_empty() or heads.is_head(grid, band) { return false }
  if feet.size == dividers.size {
    return not loops.has_inner_wall(sheet, band, before: feet[0])
  }

  // If some of a case's walls have left no trace, a loop here or just below explains the others.
  not loops.has_inner_wall(sheet, band, before: band.right)
    and feet.any(foot => grid.mark(band.bottom, foot) is not :corner or grid.is_lone_bar(row, foot))
}

// A divider has to reach the line below the branches.
pub fn check_foot(grid: Grid, branches: Frame, divider: Int) {
  if not grid.is_wall(branches.bottom, divider) {
    fail Fault.missing_divider.at(branches.bottom, divider)
  }
}
