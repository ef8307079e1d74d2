// Tests whether a box below a choice or a case is in one of its branches, or follows it.
import ./outcomes { converted }

pub fn choice_followed_by(rows: Str) -> Text {
  converted("+-------+\n|y\\ c /n|\n+---+---+\n| a | b |\n+---+---+\n{rows}")
}

test choice_followed_by {
  "| d | e |\n+---+---+"                       => "if c\n  a\n  d\nelse\n  b\n  e"
  "| d   e |\n+-------+"                       => "if c\n  a\nelse\n  b\nd   e"
  "|d\\e f/g|\n+-------+"                      => "if c\n  a\nelse\n  b\nd\\e f/g"
  "|   | d |\n|   +---+\n|until e|\n+-------+" => "if c\n  a\nelse\n  b\nrepeat\n  d\nuntil e"
  "| d   e |\n+---+---+"                       => "broken_wall at 6:5"
  "| d  |e |\n+---+---+"                       => "broken_wall at 6:5"
  "| d | e |\n+-------+"                       => "missing_divider at 7:5"
  "| d | e |\n+--- ---+"                       => "missing_divider at 7:5"
}

test "an operator in a label doesn't continue the divider above it" {
  expect choice_followed_by("|y\\a||/n|\n+---+---+\n| d | e |\n+---+---+")
    == "if c\n  a\nelse\n  b\nif a||\n  d\nelse\n  e"
  expect choice_followed_by("|y\\a+b/n|\n+---+---+\n| d | e |\n+---+---+")
    == "if c\n  a\nelse\n  b\nif a+b\n  d\nelse\n  e"
  expect choice_followed_by("| d || e|\n|   +---+\n|   | f |\n+---+---+") == "broken_wall at 6:5"
}

test "a loop's wall that lines up with the divider above is refused, until it's moved" {
  above = "+---------+\n|y\\  a  /n|\n+----+----+\n| b  | c  |\n+----+----+\n| while d |\n"
  expect converted(above + "|    +----+\n|    | e  |\n+----+----+") == "broken_wall at 6:6"
  expect converted(above + "|   +-----+\n|   | e   |\n+---+-----+")
    == "if a\n  b\nelse\n  c\nwhile d\n  e"
}

test "a step doesn't join a branch because the chart's edge is pushed to the divider" {
  expect choice_followed_by("| d |\n+---+") == "broken_wall at 6:9"
  expect choice_followed_by("|   | e |\n|   +---+\n|d  |\n+---+") == "broken_wall at 8:9"
  expect choice_followed_by("    | for d |\n|   +---+\n|   | e |\n+---+---+")
    == "broken_wall at 6:1"
}

test "nor because an inner wall is pushed there" {
  chart = """
    +-----------+
    |y\\   c   /n|
    +---+-------+
    |   |y\\ d /n|
    |   +---+---+
    |   | a | b |
    |   +---+---+
    |       | for e |
    |   |   +---+
    |   |   | f |
    +---+---+---+
    """
  expect converted(chart) == "broken_wall at 8:5"
}

test "nor because a line is stretched there" {
  chart = """
    +-----------+
    |y\\   c   /n|
    +---+-------+
    |   |y\\ d /n|
    |   +---+---+
    |   | a | b |
    |   +---+---+
    |   |       |
    +-------+ e     |
    |   +---+---+
    |   |   | f |
    |   |   +---+
    |   | for g |
    +---+-------+
    """
  expect converted(chart) == "broken_line at 9:5"
}

test "a wall that's broken further down doesn't end the case" {
  above =
    "+-----------+\n|\\    x    /|\n| a | b | c |\n+---+---+---+\n| 1 | 2 | 3 |\n+---+---+---+\n"
  expect converted(above + "| 4 | 5   6 |\n+---+-------+") == "broken_wall at 7:9"
  expect converted(above + "| 4   5   6 |\n+---+---+---+") == "broken_wall at 7:5"
  expect converted(above + "| 4   5 | 6 |\n+-----------+") == "broken_wall at 7:5"
  expect converted(above + "| 4   5   6 |\n+------- ---+") == "broken_wall at 7:5"
  expect converted(above + "| 4   5   6 |\n+-------+---+") == "stray_corner at 8:9"
}

test "a loop may follow a case with its wall in line with one of several dividers" {
  above =
    "+-----------+\n|\\    x    /|\n| a | b | c |\n+---+---+---+\n| 1 | 2 | 3 |\n+---+---+---+\n"
  loop_rows = each(
    "| while d   |\n|   +-------+\n|   | 4     |\n+---+-------+",
    "| while d   |\n|       +---+\n|       | 4 |\n+-------+---+",
  )
  expect converted(above + loop_rows)
    == "case x\n  when a\n    1\n  when b\n    2\n  when c\n    3\nwhile d\n  4"

  step_then_loop =
    "| 4         |\n+-------+---+\n|       | 5 |\n|       +---+\n| until d   |\n+-----------+"
  expect converted(above + step_then_loop).ends_with("  when c\n    3\n4\nrepeat\n  5\nuntil d")
}
