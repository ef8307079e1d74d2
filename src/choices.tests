// Tests a choice's labels and its divider.
import server/scenarios { CommandResult, run_command }
import ./main { with_tool }
import ./outcomes { converted }

fn choice_labeled(left: Str, right: Str) -> Text {
  converted("""
    +-------------------+
    |\\    a / b > 1    /|
    | {left.pad_end(4)} \\     / {right.pad_end(4)} |
    +---------+---------+
    | left    | right   |
    +---------+---------+
    """)
}

test choice_labeled {
  "yes", "no"   => "if a / b > 1\n  left\nelse\n  right"
  "no", "yes"   => "if a / b > 1\n  right\nelse\n  left"
  "", "T"       => "if a / b > 1\n  right\nelse\n  left"
  "", "F"       => "if a / b > 1\n  left\nelse\n  right"
  "", ""        => "unlabeled_branches at 2:2"
  "yes", "yes"  => "unlabeled_branches at 2:2"
  "yes", "late" => "unknown_answer at 3:15"
}

fn choice_answered_by(row: Str) -> Text {
  converted("+-------+\n|\\__ c /|\n{row}\n+---+---+\n| a | b |\n+---+---+")
}

test choice_answered_by {
  "| y     |"    => "if c\n  a\nelse\n  b"
  "|     y |"    => "if c\n  b\nelse\n  a"
  "|    y     |" => "shifted_answer at 3:12"
  "|  y |"       => "shifted_answer at 3:6"
  "|  y"         => "shifted_answer at 3:9"
  "| n   y   |"  => "if c\n  b\nelse\n  a\nragged_edge at 3:11"
}

test "a choice has a condition and exactly two branches" {
  expect converted("+-----+\n|y\\ /n|\n+--+--+\n|a |b |\n+--+--+") == "missing_condition at 2:2"
  expect converted("+-----+\n|y\\c/n|\n+--+--+") == "missing_branches at 3:1"
  expect converted("+-----+\n|y\\c/n|\n+-+-+-+\n|a|b|c|\n+-+-+-+") == "extra_branch at 3:5"
}

test "a loop's wall below a head isn't taken for the divider" {
  chart = """
    +-------------------+
    | no \\    c    / yes|
    +---+-----+---+-----+
    |   | a   |   | b   |
    |   +-----+   +-----+
    | until d | until e |
    +---------+---------+
    """
  expect converted(chart) == "if c\n  repeat\n    b\n  until e\nelse\n  repeat\n    a\n  until d"
}

test "a bar in a label doesn't stand in for a lost divider" {
  expect converted("+-------+\n|y\\ c /n|\n+--   --+\n|   a|b |\n+--   --+")
    == "missing_divider at 3:6"
}

test "two choices side by side each follow their own labels" with scenarios {
  boxes = """
    +-------------------------------------+
    | no \\            paid?         / yes |
    +------------------+------------------+
    | note it          | pack it          |
    +------------------+------------------+
    | y \\  late?   / n | n \\  heavy?  / y |
    +--------+---------+--------+---------+
    | cancel | remind  | post   | freight |
    +--------+---------+--------+---------+

    """
  code = """
    if paid?
      pack it
      if heavy?
        freight
      else
        post
    else
      note it
      if late?
        cancel
      else
        remind

    """
  with_tool(() => {
    expect run_command("read", input: boxes) == CommandResult { stdout: code }
  })
}
