import ./outcomes { refusal }

// Reads the rows as a single box.
fn label_in(rows: List<Text>) -> Text {
  grid = Grid.new(rows)
  box = Frame { top: 0, bottom: rows.size - 1, left: 0, right: grid.last_column(0) }
  var sheet = Sheet.new(grid, box)
  {
    label = sheet.label(box)
    sheet.refuse_stray_corners()
    label
  } catch e {
    refusal(e)
  }
}

test "a label may use the characters that borders do" {
  expect label_in(["+-----+", "| a | |", "| b + |", "|  i--|", "+-----+"]) == "a | b + i--"
}

test "what's left of a border isn't taken for a label" {
  expect label_in(["+-----+", "| a   |", "+--x--+", "| b   |", "+-----+"]) == "broken_line at 3:4"
  expect label_in(["+-----+", "| a   |", "+     +", "| b   |", "+-----+"]) == "broken_line at 3:2"
  expect label_in(["+-----+", "| a   |", "| --- |", "| b   |", "+-----+"]) == "broken_line at 3:6"
  expect label_in(["+-----+", "| a   |", "|     +", "| b   |", "+-----+"]) == "blank_row at 3:2"
  expect label_in(["+-----+", "| a   |", "| b   +", "+-----+"]) == "stray_corner at 3:7"
  expect label_in(["+--+--+", "| a|b |", "+-----+"]) == "stray_wall at 2:4"
}

test "nor is a wall without corners, or a line of other characters" {
  expect label_in(["+-----+", "| a|b |", "| c|d |", "+-----+"]) == "stray_wall at 3:4"
  expect label_in(["+-----+", "| a   |", "| | b |", "+-----+"]) == "stray_wall at 3:3"
  expect label_in(["+-----+", "| a   |", "|=====|", "| b   |", "+-----+"]) == "unknown_line at 3:2"
}
