// Refuses a chart whose left or right side has been cut off.
//
//     +----------
//     | pack and
//     +----------
import ./grid { Frame, Grid }
import ./marks { Mark }
import ./source { Fault }

pub fn refuse_cut(grid: Grid, chart: Frame) {
  for row in chart.top + 1..chart.bottom {
    for side in [chart.left, chart.right] {
      if has_wall(grid, chart, row, side) { continue }

      // A line needs no wall, even if it's drawn twice.
      if grid.mark(row, side) is :dash and runs_out(grid, chart, row, side) { continue }
      if runs_out(grid, chart, row - 1, side) or runs_out(grid, chart, row + 1, side) {
        fail Fault.side_cut_off.at(row, side)
      }
    }
  }
}

// A ragged right edge is still a wall. But a bar that's short of the side may be a divider or part
// of a label, unless the top border's corner shows that the chart has its full width.
fn has_wall(grid: Grid, chart: Frame, row: Int, side: Int) -> Bool {
  if grid.is_wall(row, side) { return true }
  end = grid.last_column(row)
  side == chart.right and grid.is_wall(row, end) and (end > side or grid.is_wall(chart.top, side))
}

// Says whether a row has a line that ends at the side with no corner.
fn runs_out(grid: Grid, chart: Frame, row: Int, side: Int) -> Bool {
  end = nearest(grid, chart, row, side, mark => mark is not :blank) else return false
  if grid.mark(row, end) is not :dash { return false }
  if row == chart.top or row == chart.bottom { return true }

  // Unlike a label's dashes, an inner line leaves a wall, or has the whole row to itself.
  if (end - side).abs() > 1 { return false }
  start = nearest(grid, chart, row, side, mark => mark is not :blank | :dash) else return true
  grid.is_wall(row, start)
    and (grid.is_wall(row - 1, start) or grid.is_wall(row + 1, start))
    and grid.mark(row, start + (side - start).sign()) is :dash
}

// Searches a row inward, from the side's own column.
fn nearest(grid: Grid, chart: Frame, row: Int, side: Int, is_wanted: fn(Mark) -> Bool) -> Int? {
  if side == chart.left {
    grid.find(row, chart.left - 1, chart.right + 1, is_wanted)
  } else {
    grid.find_last(row, chart.left - 1, chart.right + 1, is_wanted)
  }
}
