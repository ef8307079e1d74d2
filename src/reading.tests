// Tests how charts are found in a text, and that whole charts are read as they were meant.
import random
import ./outcomes { converted }
import ./samples
import ./sketches

test "stacked boxes are steps, and the text above a chart names it" {
  charts = """
    +-----------+
    | read the  |
    |   order   |
    +-----------+
    |           |
    |-----------|
    |pack it    |
    +-----------+

    Procedure: Pay

      ┌────────┐
      │ 支払う │
      └────────┘
    """
  expect converted(charts) == "read the order\npack it\n\nprocedure Pay\n  支払う"
}

test converted {
  "just words"                                 => "no_chart at 1:1"
  "| a |\n+---+"                               => "missing_border at 1:1"
  "+---+\n| a |"                               => "missing_border at 2:1"
  "+---+\n| a | b\n+---+"                      => "outside_chart at 2:7"
  "  +---+\nb | a |\n  +---+"                  => "outside_chart at 2:1"
  "+---+\n| a |\n+---+\n\n b"                  => "outside_chart at 5:2"
  "+---+\n| a |\n+---+\n\n+---+\n| b |\n+---+" => "untitled_chart at 5:1"
}

test "dashed, dotted and half lines are borders too" {
  line = each("┄", "┅", "┈", "┉", "╌", "╍", "╴", "╶", "╸", "╺", "╼", "╾").repeat(6)
  wall = each("|", "┆", "┇", "┊", "┋", "╎", "╏", "╵", "╷", "╹", "╻", "╽", "╿")
  expect converted("+------+\n{wall} pay  |\n|{line}|\n| ship {wall}\n+------+") == "pay\nship"
}

test "a chart that's cut off at an inner line doesn't pass for a whole one" {
  expect converted("┌─────┐\n│ pay │\n├─────┤") == "cut_off at 3:1"
  expect converted("+-----+\n| pay |\n|-----|") == "cut_off at 3:1"
  expect converted("├─────┤\n│ pay │\n└─────┘") == "cut_off at 1:1"

  // Some people draw every line alike.
  expect converted("|-----|\n| pay |\n|-----|") == "pay"
}

test "in any style, branches follow their labels and loops follow their frames" (seed: u64) {
  var rng = random.new(seed), warnings = List<Warning>()
  sketch = sketches.new(edit rng, 3)
  found = read(sketch.lines(), edit warnings) catch e {
    if e.fault is :answers_as_labels {
      expect sketch.answer_rows.has(e.spot)
    } else {
      expect sketch.looks_broken_at(e.spot)
    }

    return
  }

  expect sketch.answer_rows.is_empty()
  expect samples.without_spots(found) == sketch.procedures
  expect warnings.all(warning => sketch.looks_broken_at(warning.spot))
}
