// Recognizes a loop's L-shaped frame.
//
//     +-------------+     +-----+-------+
//     | test        |     | arm | body  |
//     |     +-------+     |     +-------+
//     | arm | body  |     | test        |
//     +-----+-------+     +-------------+
import ./boxes { Sheet }
import ./grid { Frame }
import ./source { Fault, Problem }

pub data LoopFrame { test: Frame, body: Frame }

pub fn LoopFrame.tests_first(self) -> Bool { @test.top < @body.top }

// Returns the row of the line between the test and the body.
pub fn LoopFrame.bend(self) -> Int {
  if @tests_first() { @test.bottom } else { @test.top }
}

// The column of the wall beside the arm, and the first and last rows in which a line leaves it.
type InnerWall { column: Int, first: Int, last: Int }

// Returns none if the band has no line that starts short of its left wall.
pub fn find(sheet: Sheet, band: Frame) -> LoopFrame? {
  // The test and the body share the band's rows, and the one on top comes first.
  claim if succeeds and result is some(found) {
    (upper, lower) = if found.tests_first() {
      (found.test, found.body)
    } else {
      (found.body, found.test)
    }

    upper.top == band.top and upper.bottom == lower.top and lower.bottom == band.bottom
  }

  InnerWall { column, first, last } = try inner_wall(sheet, band)
  runs_up = has_wall(sheet, Frame { ..band, bottom: first }, column)
  runs_down = has_wall(sheet, Frame { ..band, top: last }, column)
  match (runs_up, runs_down) {
    (false, true) => LoopFrame {
      test: Frame { ..band, bottom: first },
      body: Frame { ..band, top: first, left: column },
    }
    (true, false) => LoopFrame {
      test: Frame { ..band, top: last },
      body: Frame { ..band, bottom: last, left: column },
    }
    (true, true) => fail Fault.stray_wall.at(band.top + 1, column)
    (false, false) => fail why_unattached(sheet, band, column)
  }
}

pub fn has_inner_wall(sheet: Sheet, band: Frame, before: Int) -> Bool {
  inner_wall(sheet, band) is some(wall) and wall.column < before
}

fn first_mark(sheet: Sheet, band: Frame, row: Int) -> Int? {
  sheet.grid.find(row, band.left, band.right, mark => mark is not :blank)
}

fn inner_wall(sheet: Sheet, band: Frame) -> InnerWall? {
  var wall: InnerWall? = none
  for row in band.top + 1..band.bottom {
    column = first_mark(sheet, band, row) else continue
    if sheet.grid.mark(row, column) is not :corner or not sheet.is_line(row, column, band.right) {
      continue
    }

    if wall is some(known) and known.column <= column {
      if known.column == column { wall = InnerWall { ..known, last: row } }
    } else {
      wall = InnerWall { column, first: row, last: row }
    }
  }

  wall
}

fn has_wall(sheet: Sheet, frame: Frame, column: Int) -> Bool {
  for row in frame.top + 1..frame.bottom {
    if first_mark(sheet, frame, row) == column and sheet.grid.is_lone_bar(row, column) {
      return true
    }
  }

  false
}

// Explains an inner wall that reaches neither the top of its band nor the bottom.
fn why_unattached(sheet: Sheet, band: Frame, column: Int) -> Problem {
  for (border, row) in [(band.top, band.top + 1), (band.bottom, band.bottom - 1)] {
    is_gap = sheet.grid.text_between(row, band.left, column + 1).is_empty()
    if is_gap and sheet.grid.mark(border, column) is :corner {
      return Fault.broken_wall.at(row, column)
    }
  }

  Problem { spot: band.spot(), fault: :two_tests }
}

// Reads the whole of the L, and returns its label.
pub fn LoopFrame.read_test(self, edit sheet: Sheet) -> Text {
  arm = Frame { ..@body, left: @test.left, right: @body.left }
  sheet.note_corners(arm)
  for row in arm.top + 1..arm.bottom {
    _ = sheet.check_walls(arm, row)
    text = sheet.grid.text_between(row, arm.left, arm.right)
    if not text.is_empty() { fail Fault.stray_wall.at(row, arm.right) }
  }

  // The row at the bend of the L is inside neither the arm nor the test.
  _ = sheet.check_walls(arm, @bend())

  label = sheet.label(@test)
  if label.is_empty() { fail Problem { spot: @test.spot(), fault: :missing_test } }
  label
}
