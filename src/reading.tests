import random
import unicode
import ./branch_ends { choice_followed_by }
import ./outcomes { converted, located }
import ./pseudocode
import ./samples
import ./sketches

test "stacked boxes are steps, and the text above a chart names it" {
  charts = """
    +-----------+
    | read the  |
    |   order   |
    +-----------+
    |           |
    |-----------|
    |pack it    |
    +-----------+

    Procedure: Pay

      ┌────────┐
      │ 支払う │
      └────────┘
    """
  expect converted(charts) == "read the order\npack it\n\nprocedure Pay\n  支払う"
}

test converted {
  "just words"                                 => "no_chart at 1:1"
  "| a |\n+---+"                               => "missing_border at 1:1"
  "+---+\n| a |"                               => "missing_border at 2:1"
  "+---+\n| a | b\n+---+"                      => "outside_chart at 2:7"
  "  +---+\nb | a |\n  +---+"                  => "outside_chart at 2:1"
  "+---+\n| a |\n+---+\n\n b"                  => "outside_chart at 5:2"
  "+---+\n| a |\n+---+\n\n+---+\n| b |\n+---+" => "untitled_chart at 5:1"
}

test "dashed, dotted and half lines are borders too" {
  line = each("┄", "┅", "┈", "┉", "╌", "╍", "╴", "╶", "╸", "╺", "╼", "╾").repeat(6)
  wall = each("|", "┆", "┇", "┊", "┋", "╎", "╏", "╵", "╷", "╹", "╻", "╽", "╿")
  expect converted("+------+\n{wall} pay  |\n|{line}|\n| ship {wall}\n+------+") == "pay\nship"
}

test "a break that leaves every owner clear only gets a warning" {
  chart = """
    +--- ---+
    | a
    +-------+
    |y\\ b /n|
    +---+---+
      c | longer |
    |       |
    +---+----
    """
  expect converted(chart)
    == "a\nif b\n  c\nelse\n  longer\ngap at 1:5\ngap at 2:9\ngap at 6:1\ngap at 7:5\nragged_edge at 6:14"
}

test "a break that might hide a line or shift a wall stops the conversion" {
  expect converted("+---+\n| a |\n    +\n| b |\n+---+") == "broken_wall at 3:1"
  expect converted("+---+\n  a\n+---+") == "broken_wall at 2:1"
  expect converted("+---+\n | a |\n+---+") == "broken_wall at 2:1"
  expect converted("+---+\n| a | b |\n+---+") == "outside_chart at 2:9"
}

const ship_chart: [u8] = embed "../examples/ship.txt"

test "losing any one character of a border is reported there, or just above" {
  lines = source.lines(ship_chart)
  whole = converted(lines.join("\n"))
  for row, line in lines {
    for column, byte in line.bytes {
      if byte is not '+' | '-' | '|' | '\\' | '/' { continue }
      var damaged = copy lines
      damaged[row] = "{line[..column]} {line[column + 1..]}"
      found = converted(damaged.join("\n"))

      match (row + 1, column + 1) {
        // This could be the foot of the divider above, so it's the wall that's reported.
        (17, 22) => expect found == "broken_wall at 16:22"
        else => expect found == "{whole}\n{located("gap", Spot { row, column })}"
          or Fault.all.any(fault => found == located(fault.name, Spot { row, column }))
      }
    }
  }
}

test "a stray character in a line is reported where it is" {
  expect choice_followed_by("| d | e |\n+---+-x-+\n| f     |\n+-------+") == "broken_line at 7:7"
  expect converted("+---+\n| a |\n+-x-+") == "missing_border at 3:3"
}

test "in any style, branches follow their labels and loops follow their frames" (seed: u64) {
  var rng = random.new(seed), warnings = List<Warning>()
  sketch = sketches.new(edit rng, 3)
  found = read(sketch.lines(), edit warnings) catch e {
    if e.fault is :answers_as_labels {
      expect sketch.answer_rows.has(e.spot)
    } else {
      expect sketch.looks_broken_at(e.spot)
    }

    return
  }

  expect sketch.answer_rows.is_empty()
  expect samples.without_spots(found) == sketch.procedures
  expect warnings.all(warning => sketch.looks_broken_at(warning.spot))
}

fn pay_then_ship(row: Str) -> Text {
  converted("+----------+\n| pay      |\n{row}\n| ship     |\n+----------+")
}

test pay_then_ship {
  "|----------|" => "pay\nship"
  "|          |" => "blank_row at 3:2"
  "|-         |" => "broken_line at 3:3"
  "|-"           => "broken_line at 3:3"
  "|┄┄┄┄┄┄┄┄┄┄|" => "pay\nship"
  "|_____ ____|" => "unknown_line at 3:2"
  "| ======== |" => "unknown_line at 3:2"
  "| * * * *  |" => "unknown_line at 3:2"
  "|--xxxxxx--|" => "unknown_line at 3:2"
  "| `======' |" => "pay ====== ship"
  "| ...      |" => "pay ... ship"
  "| -        |" => "pay - ship"
}

expect pay_then_ship("|{"\u{2014}".repeat(10)}|") == "unknown_line at 3:2"

test "an overtyped line isn't hidden by the corners of its neighbors" {
  chart = """
    +-------------+
    |y\\    c    /n|
    +---+---------+
    | a |y\\ d   /n|
    |   +----+----+
    |   | b  | e  |
    +---+xxxx+----+
    | f | g  | h  |
    +---+----+----+
    """
  expect converted(chart) == "unknown_line at 7:6"
}

test "a border that's pushed along its row doesn't become part of a label" {
  expect pay_then_ship("|--|") == "broken_wall at 3:2"
  expect pay_then_ship("| +|") == "broken_wall at 3:3"
  expect choice_followed_by("| d | e |\n|---+|\n| f | g |\n+---+---+") == "broken_wall at 7:9"
  expect converted("+-------+\n|y\\ c /n|\n+---+---+\n|d| |\n+---+---+") == "broken_wall at 4:3"
}

test "a line that has been joined to the row above it doesn't become part of a label" {
  expect converted("+------+\n| pay  ||------|\n| ship |\n+------+") == "outside_chart at 2:16"
}

test "a chart that's cut off at an inner line doesn't pass for a whole one" {
  expect converted("┌─────┐\n│ pay │\n├─────┤") == "cut_off at 3:1"
  expect converted("+-----+\n| pay |\n|-----|") == "cut_off at 3:1"
  expect converted("├─────┤\n│ pay │\n└─────┘") == "cut_off at 1:1"

  // Some people draw every line alike.
  expect converted("|-----|\n| pay |\n|-----|") == "pay"
}

test "every kind of space indents pseudocode and pads a box as plain ones do" {
  // These two join or part the letters around them, so they're text.
  joiners = ['\u{200c}', '\u{200d}']
  for code in 0..=0xffff {
    char = Char.of(u32(code)) else continue
    if not "{char}".is_blank() or char.is_unsafe_to_print() or joiners.has(char) { continue }
    gap = "{char}" + " ".repeat(2 - unicode.char_width(char))

    procedures = pseudocode.read("if a\n  b\n{gap}c{gap}")
    expect pseudocode.write(procedures) == "if a\n  b\n  c\n"
    expect converted("+-----+\n|{gap}a{gap}|\n+-----+\n|{gap} {gap}|\n+-----+\n{gap}") == "a"
  }
}

fn box_of(rows: Str) -> Text {
  inside = rows.split('\n').map(row => "| {row.pad_end(10)} |\n").join("")
  converted("+------------+\n{inside}+------------+")
}

test box_of {
  "a;\nb\nc;\nd;"    => "a;\nb c;\nd;"
  "a; b\nc"          => "a; b c"
  "a\n;\n;\nb;;\nc"  => "a ;\n;\nb;;\nc"
  "re-\nrun;\ni--;"  => "re-run;\ni--;"
  "a;~\nb"           => "a;b"
  "`a;'\nb;\nc"      => "a; b;\nc"
  "`a | b'~\n;\nc"   => "a | b;\nc"
  "a;\n`'"           => "a;"
  "a;\npass"         => "a;\nstep: pass"
  "else;\n# a;\nend" => "step: else;\nstep: # a;\nstep: end"
  "\na;\nb;\n"       => "a;\nb;"
  "a;\n\nb;"         => "blank_row at 3:2"
  "a;\n;;;;\nb;"     => "unknown_line at 3:2"
}

test "a semicolon doesn't split a chart's name" {
  expect converted("Pay;\nthen ship\n+---+\n| a |\n+---+") == "procedure Pay; then ship\n  a"
}

fn rows_of_steps(rows: Str) -> List<Int> {
  var warnings = List<Warning>()
  read(source.lines("+----+\n{rows}\n+----+"), edit warnings)[0].body.map(step => step.spot.row + 1)
}

test "a step that shares its box is at its own first row, and a lone one at its box's" {
  expect rows_of_steps("| a  |\n| b; |\n| c  |\n| d  |") == [2, 4]
  expect rows_of_steps("|    |\n| a; |\n| b  |\n|    |") == [3, 4]
  expect rows_of_steps("|  |\n| a;|\n| longer; |\n| b  |") == [3, 4, 5]
  expect rows_of_steps("|    |\n| a; |") == [2]
}
