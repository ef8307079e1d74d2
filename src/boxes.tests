// Tests which breaks in a box's border get a warning, and which stop the conversion. damage.tests
// breaks generated charts.
import ./branch_ends { choice_followed_by }
import ./outcomes { converted, located, refusal }

// Reads the rows as a single box.
fn label_in(rows: List<Text>) -> Text {
  grid = Grid.new(rows)
  box = Frame { top: 0, bottom: rows.size - 1, left: 0, right: grid.last_column(0) }
  var sheet = Sheet.new(grid, box)
  {
    label = sheet.label(box)
    sheet.refuse_stray_corners()
    label
  } catch e {
    refusal(e)
  }
}

test "a label may use the characters that borders do" {
  expect label_in(["+-----+", "| a | |", "| b + |", "|  i--|", "+-----+"]) == "a | b + i--"
}

test "what's left of a border isn't taken for a label" {
  expect label_in(["+-----+", "| a   |", "+--x--+", "| b   |", "+-----+"]) == "broken_line at 3:4"
  expect label_in(["+-----+", "| a   |", "+     +", "| b   |", "+-----+"]) == "broken_line at 3:2"
  expect label_in(["+-----+", "| a   |", "| --- |", "| b   |", "+-----+"]) == "broken_line at 3:6"
  expect label_in(["+-----+", "| a   |", "|     +", "| b   |", "+-----+"]) == "blank_row at 3:2"
  expect label_in(["+-----+", "| a   |", "| b   +", "+-----+"]) == "stray_corner at 3:7"
  expect label_in(["+--+--+", "| a|b |", "+-----+"]) == "stray_wall at 2:4"
}

test "nor is a wall without corners, or a line of other characters" {
  expect label_in(["+-----+", "| a|b |", "| c|d |", "+-----+"]) == "stray_wall at 3:4"
  expect label_in(["+-----+", "| a   |", "| | b |", "+-----+"]) == "stray_wall at 3:3"
  expect label_in(["+-----+", "| a   |", "|=====|", "| b   |", "+-----+"]) == "unknown_line at 3:2"
}

test "a break that leaves every owner clear only gets a warning" {
  chart = """
    +--- ---+
    | a
    +-------+
    |y\\ b /n|
    +---+---+
      c | longer |
    |       |
    +---+----
    """
  expect converted(chart)
    == "a\nif b\n  c\nelse\n  longer\ngap at 1:5\ngap at 2:9\ngap at 6:1\ngap at 7:5\nragged_edge at 6:14"
}

test "a break that might hide a line or shift a wall stops the conversion" {
  expect converted("+---+\n| a |\n    +\n| b |\n+---+") == "broken_wall at 3:1"
  expect converted("+---+\n  a\n+---+") == "broken_wall at 2:1"
  expect converted("+---+\n | a |\n+---+") == "broken_wall at 2:1"
  expect converted("+---+\n| a | b |\n+---+") == "outside_chart at 2:9"
}

test "a stray character in a line is reported where it is" {
  expect choice_followed_by("| d | e |\n+---+-x-+\n| f     |\n+-------+") == "broken_line at 7:7"
  expect converted("+---+\n| a |\n+-x-+") == "missing_border at 3:3"
}

fn pay_then_ship(row: Str) -> Text {
  converted("+----------+\n| pay      |\n{row}\n| ship     |\n+----------+")
}

test pay_then_ship {
  "|----------|" => "pay\nship"
  "|          |" => "blank_row at 3:2"
  "|-         |" => "broken_line at 3:3"
  "|-"           => "broken_line at 3:3"
  "|┄┄┄┄┄┄┄┄┄┄|" => "pay\nship"
  "|_____ ____|" => "unknown_line at 3:2"
  "| ======== |" => "unknown_line at 3:2"
  "| * * * *  |" => "unknown_line at 3:2"
  "|--xxxxxx--|" => "unknown_line at 3:2"
  "| `======' |" => "pay ====== ship"
  "| ...      |" => "pay ... ship"
  "| -        |" => "pay - ship"
}

expect pay_then_ship("|{"\u{2014}".repeat(10)}|") == "unknown_line at 3:2"

test "an overtyped line isn't hidden by the corners of its neighbors" {
  chart = """
    +-------------+
    |y\\    c    /n|
    +---+---------+
    | a |y\\ d   /n|
    |   +----+----+
    |   | b  | e  |
    +---+xxxx+----+
    | f | g  | h  |
    +---+----+----+
    """
  expect converted(chart) == "unknown_line at 7:6"
}

test "a border that's pushed along its row doesn't become part of a label" {
  expect pay_then_ship("|--|") == "broken_wall at 3:2"
  expect pay_then_ship("| +|") == "broken_wall at 3:3"
  expect choice_followed_by("| d | e |\n|---+|\n| f | g |\n+---+---+") == "broken_wall at 7:9"
  expect converted("+-------+\n|y\\ c /n|\n+---+---+\n|d| |\n+---+---+") == "broken_wall at 4:3"
}

test "a line that has been joined to the row above it doesn't become part of a label" {
  expect converted("+------+\n| pay  ||------|\n| ship |\n+------+") == "outside_chart at 2:16"
}

const ship_chart: [u8] = embed "../examples/ship.txt"

test "losing any one character of a border is reported there, or just above" {
  lines = source.lines(ship_chart)
  whole = converted(lines.join("\n"))
  for row, line in lines {
    for column, byte in line.bytes {
      if byte is not '+' | '-' | '|' | '\\' | '/' { continue }
      var damaged = copy lines
      damaged[row] = "{line[..column]} {line[column + 1..]}"
      found = converted(damaged.join("\n"))

      match (row + 1, column + 1) {
        // This could be the foot of the divider above, so it's the wall that's reported.
        (17, 22) => expect found == "broken_wall at 16:22"
        else => expect found == "{whole}\n{located("gap", Spot { row, column })}"
          or Fault.all.any(fault => found == located(fault.name, Spot { row, column }))
      }
    }
  }
}
