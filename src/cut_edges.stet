// Refuses a chart whose left or right edge has been cut off.
//
//     +----------
//     | pack and
//     +----------
import ./grid { Frame, Grid }
import ./marks { Mark }
import ./source { Fault }

pub fn refuse_cut(grid: Grid, chart: Frame) {
  for row in chart.top + 1..chart.bottom {
    for edge in [chart.left, chart.right] {
      if has_wall(grid, chart, row, edge) { continue }

      // A line needs no wall, even if it's drawn twice.
      if grid.mark(row, edge) is :dash and runs_out(grid, chart, row, edge) { continue }
      if runs_out(grid, chart, row - 1, edge) or runs_out(grid, chart, row + 1, edge) {
        fail Fault.edge_cut_off.at(row, edge)
      }
    }
  }
}

// A ragged right wall is still a wall. But a bar that's short of the edge may be a divider or part
// of a label, unless the top border's corner shows that the chart has its full width.
fn has_wall(grid: Grid, chart: Frame, row: Int, edge: Int) -> Bool {
  if grid.is_wall(row, edge) { return true }
  end = grid.last_column(row)
  edge == chart.right and grid.is_wall(row, end) and (end > edge or grid.is_wall(chart.top, edge))
}

// Says whether a row has a line that ends at the edge with no corner.
fn runs_out(grid: Grid, chart: Frame, row: Int, edge: Int) -> Bool {
  end = nearest(grid, chart, row, edge, mark => mark is not :blank) else return false
  if grid.mark(row, end) is not :dash { return false }
  if row == chart.top or row == chart.bottom { return true }

  // Unlike a label's dashes, an inner line leaves a wall, or has the whole row to itself.
  if (end - edge).abs() > 1 { return false }
  start = nearest(grid, chart, row, edge, mark => mark is not :blank | :dash) else return true
  grid.is_wall(row, start)
    and (grid.is_wall(row - 1, start) or grid.is_wall(row + 1, start))
    and grid.mark(row, start + (edge - start).sign()) is :dash
}

// Searches a row inward, from the edge's own column.
fn nearest(grid: Grid, chart: Frame, row: Int, edge: Int, is_wanted: fn(Mark) -> Bool) -> Int? {
  if edge == chart.left {
    grid.find(row, chart.left - 1, chart.right + 1, is_wanted)
  } else {
    grid.find_last(row, chart.left - 1, chart.right + 1, is_wanted)
  }
}
