import ./pseudocode

// Returns a chart's pseudocode, or what stopped the conversion.
fn converted(chart: Str) -> Text {
  procedures = read(source.lines(chart)) catch e { return located(e.fault.name, e.spot) }
  pseudocode.write(procedures).trim_end()
}

fn located(name: Str, spot: Spot) -> Text { "{name} at {spot.row + 1}:{spot.column + 1}" }

test "stacked boxes are steps, and the text above a chart names it" {
  charts = """
    +-----------+
    | read the  |
    |   order   |
    +-----------+
    |           |
    |-----------|
    |pack it    |
    +-----------+

    Procedure: Pay

      ┌────────┐
      │ 支払う │
      └────────┘
    """
  expect converted(charts) == "read the order\npack it\n\nprocedure Pay\n  支払う"
}

test converted {
  "just words"                                 => "no_chart at 1:1"
  "| a |\n+---+"                               => "missing_border at 1:1"
  "+---+\n| a |"                               => "missing_border at 2:1"
  "+---+\n| a | b\n+---+"                      => "outside_chart at 2:7"
  "  +---+\nb | a |\n  +---+"                  => "outside_chart at 2:1"
  "+---+\n| a |\n+---+\n\n b"                  => "outside_chart at 5:2"
  "+---+\n| a |\n+---+\n\n+---+\n| b |\n+---+" => "untitled_chart at 5:1"
}
