import ./pseudocode
import ./reading
import ./source { Warning }

// Returns the lines of a chart's pseudocode and then its warnings, or what stopped the conversion.
fn outline_of(chart: Str) -> Text {
  var warnings = List<Warning>()
  procedures = reading.read(source.lines(chart), edit warnings) catch e {
    return "{e.fault.name} at {e.spot.row + 1}:{e.spot.column + 1}"
  }

  lines = pseudocode.write(procedures).lines().map(line => copy line.trim())
  (lines + warnings.map(warning => copy warning.concern.name)).join("; ")
}

fn labeled(left: Str, right: Str) -> Text {
  outline_of("""
    +-------------------+
    |\\        x        /|
    |{left.pad_end(9)}|{right.pad_end(9)}|
    +---------+---------+
    | 1       | 2       |
    +---------+---------+
    """)
}

test labeled {
  "M", "F"            => "case x; when M; 1; when F; 2"
  "no", "otherwise"   => "case x; when no; 1; otherwise; 2"
  "ELSE", "n/a"       => "case x; when n/a; 2; otherwise; 1"
  "`true'", "false"   => "case x; when true; 1; when false; 2"
  "`else'", "Default" => "case x; when else; 1; otherwise; 2"
  "`a`='b'", "a`='b"  => "case x; when `a`='b'; 1; when a`='b; 2"
  "`a` | 'b'", "c"    => "missing_divider at 4:6"
  "`` \\ / ''", "c"   => "broken_slant at 3:5"
  "a", "A"            => "case x; when a; 1; when A; 2"
  `c:\tmp`, "n/a"     => `case x; when c:\tmp; 1; when n/a; 2`
  "a|b", "c || d"     => "case x; when a|b; 1; when c || d; 2"
  " -", " /"          => "case x; when -; 1; when /; 2"
  "a", "`a'"          => "repeated_label at 3:12"
  "else", "default"   => "second_otherwise at 3:12"
  "`'", "a"           => "unknown_answer at 3:2"
}

test "any other head with two branches is a choice, read or refused" {
  expect labeled("T", "F") == "if x; 1; else; 2"
  expect labeled("else", "__then__") == "if x; 2; else; 1"
  expect labeled("", "no") == "if x; 1; else; 2"
  expect labeled("yes", "Y") == "unlabeled_branches at 2:2"
  expect labeled("M", "") == "unknown_answer at 3:2"
  expect labeled("", "default") == "unknown_answer at 3:12"
  expect labeled(`yes \`, "/ no") == "drawn_condition at 3:7"
  expect labeled("yes", "/ no") == "broken_slant at 3:3"
}

// The rows go between a subject and the line above two branches.
fn pair_with(rows: Str) -> Text {
  line = "+-------+-------+"
  outline_of("+---------------+\n|\\      x      /|\n{rows}\n{line}\n| 1     | 2     |\n{line}")
}

test "two labels can't begin with a row that has only words for yes or no" {
  first = each(
    "| yes   | no    |",
    "| [F]   |  Then |",
    "| true  |       |",
    "|       | else  |",
    "| y     | y     |",
    "| no no |       |",
    "|__yes__|_ no _ |",
    "| yes   | no |",
    "| yes   | no       |",
    "| yes   | no",
  )
  second = each("| pay   | wait  |", "| `a|b' | wait  |")
  expect pair_with("{first}\n{second}") == "answers_as_labels at 3:2"

  above = each("|       |       |", "| \\___________/ |")
  expect pair_with("{above}\n{first}\n{second}") == "answers_as_labels at 4:2"
}

test "underscores above such a row don't hide it" {
  above = "|  ___  |  ___  |"
  below = "| pay   | wait  |"
  expect pair_with("{above}\n| yes   | no    |\n{below}") == "answers_as_labels at 4:2"
  expect pair_with("{above}\n| yes   |       |\n{below}") == "blank_row at 4:10"
}

test pair_with {
  "| y sir | n sir |"                    => "case x; when y sir; 1; when n sir; 2"
  "| `yes' | no    |\n| sir   | way   |" => "case x; when yes sir; 1; when no way; 2"
  "| yes   | maybe |\n| sir   |       |" => "case x; when yes sir; 1; when maybe; 2"
  "| no no | no    |\n|       | way   |" => "case x; when no no; 1; when no way; 2"
  "| no~   | no-   |\n| ne    | go    |" => "case x; when none; 1; when no-go; 2"
  "| say   |       |\n| yes   | no    |" => "case x; when say yes; 1; when no; 2"
  "| yes   |       |\n|       | no    |" => "if x; 1; else; 2"
}

// The rows go between a subject and the line above three branches.
fn head_with(rows: Str) -> Text {
  outline_of("+-----------+\n|\\    x    /|\n{rows}\n+---+---+---+\n| 1 | 2 | 3 |\n+---+---+---+")
}

test "a head's slants and padding may vary" {
  above = each("", "| \\_______/ |\n", "|  \\     /  |\n", "|           |\n", "|   |   |   |\n")
  expect head_with(above + "| y | n | + |") == "case x; when y; 1; when n; 2; when +; 3"
}

test "three labels may begin with words for yes and no" {
  expect head_with("| y | n |   |\n| a | b | c |") == "case x; when y a; 1; when n b; 2; when c; 3"
}

test head_with {
  "| \\ a + b / |\n| a |   |c~ |\n|   | b |d  |" => "case x a + b; when a; 1; when b; 2; when cd; 3"
  "| a | b | cde |"                              => "case x; when a; 1; when b; 2; when cde; 3; ragged_edge"
  "| a | b | c |\n|       | d |"                 => "case x; when a; 1; when b; 2; when c d; 3; gap"
  "| a | b | c|"                                 => "case x; when a; 1; when b; 2; when c; 3; ragged_edge"
  "| a | b | c | d |"                            => "outside_chart at 3:17"
  "| a |   | c |"                                => "missing_branch_label at 3:6"
  "| a | b | a |"                                => "repeated_label at 3:10"
  "| a | b   c |"                                => "broken_wall at 3:9"
  "| a   b   c |"                                => "broken_wall at 3:5"
  "| a |  b | c |"                               => "broken_wall at 3:9"
  "| \\ a     / |\n|   b       |\n| a | b | c |" => "broken_wall at 4:5"
  "|           |\n| \\ a     / |\n| a | b | c |" => "broken_slant at 3:3"
  "|\\a | b | c/|\n| d | e | f |"                => "drawn_condition at 3:5"
  "|a \\| b |/ c|"                               => "broken_slant at 3:4"
}

test "a break in the line below a choice's labels is reported there, though it looks like a case" {
  expect outline_of(
    "+-------+\n|\\  x  /|\n| y   n |\n+---+-  +\n| a | b |\n+---+---+\n| c | d |\n+---+---+"
  ) == "broken_line at 4:5"
}

test "a step doesn't become a label when the line above it is broken" {
  expect head_with("| a | b | c |\n|   |   |   |\n| d |   |   |") == "blank_row at 4:2"
  expect head_with("| a | b | c |\n+---+   +---+\n| d |   | f |") == "broken_line at 4:5"
  expect head_with("| a | b | c |\n|===|===|===|\n| d | e | f |") == "unknown_line at 4:2"

  // These were choices with one label.
  erased = each("|       |", "|   +   |")
  expect outline_of(
    "+-------+\n|\\  x  /|\n| y |   |\n{erased}\n|   | a |\n+---+---+\n|   | b |\n+---+---+"
  ).ends_with(" at 4:5")
}

fn under_three_labels(labels_row: Str, line: Str, steps: Str) -> Text {
  outline_of("+-----------+\n|\\    x    /|\n{labels_row}\n{line}\n{steps}\n{line}")
}

test under_three_labels {
  "| a | b   c |", "+---+--- ---+", "| 1 | 2   3 |" => "missing_divider at 4:9"
  "| a | b | c |", "+---+-------+", "| 1 | 2     |" => "missing_divider at 4:9"
  "| a |bbb|ccc|", "+---+-------+", "| 1 |222|333|" => "missing_divider at 4:9"
  "| a | b | c |", "+---+---+---+", "| 1 | 2   3 |" => "broken_wall at 5:9"
  "| a | bbbbb |", "+---+--- ---+", "| 1 | 2     |" => "case x; when a; 1; when bbbbb; 2; gap; gap"
}

test "a wall that's broken further down doesn't end the case" {
  above =
    "+-----------+\n|\\    x    /|\n| a | b | c |\n+---+---+---+\n| 1 | 2 | 3 |\n+---+---+---+\n"
  expect outline_of(above + "| 4 | 5   6 |\n+---+-------+") == "broken_wall at 7:9"
  expect outline_of(above + "| 4   5   6 |\n+---+---+---+") == "broken_wall at 7:5"
  expect outline_of(above + "| 4   5 | 6 |\n+-----------+") == "broken_wall at 7:5"
  expect outline_of(above + "| 4   5   6 |\n+------- ---+") == "broken_wall at 7:5"
  expect outline_of(above + "| 4   5   6 |\n+-------+---+") == "stray_corner at 8:9"
}

test "a loop may follow a case with its wall in line with one of several dividers" {
  above =
    "+-----------+\n|\\    x    /|\n| a | b | c |\n+---+---+---+\n| 1 | 2 | 3 |\n+---+---+---+\n"
  loop_rows = each(
    "| while d   |\n|   +-------+\n|   | 4     |\n+---+-------+",
    "| while d   |\n|       +---+\n|       | 4 |\n+-------+---+",
  )
  expect outline_of(above + loop_rows) == "case x; when a; 1; when b; 2; when c; 3; while d; 4"

  step_then_loop =
    "| 4         |\n+-------+---+\n|       | 5 |\n|       +---+\n| until d   |\n+-----------+"
  expect outline_of(above + step_then_loop).ends_with("when c; 3; 4; repeat; 5; until d")
}

test "a loop's wall below the head parts no labels, even under a quoted bar" {
  chart = """
    +---------------+
    |\\      x      /|
    | `a|b'   | c   |
    +---+-----+-----+
    |   | 1   | 2   |
    |   +-----+     |
    | until d |     |
    +---------+-----+
    """
  expect outline_of(chart) == "case x; when a|b; repeat; 1; until d; when c; 2"
}

fn after_a_choice(slants: Str) -> Text {
  outline_of("""
    +---------------+
    |y\\     c     /n|
    +-------+-------+
    | 1     | 2     |
    +-------+-------+
    {slants}
    | p | q | r | s |
    +---+---+---+---+
    | 3 | 4 | 5 | 6 |
    +---+---+---+---+
    """)
}

test "cases side by side don't become one that follows their choice" {
  expect after_a_choice(`|\  a  /|\  b  /|`)
    == "if c; 1; case a; when p; 3; when q; 4; else; 2; case b; when r; 5; when s; 6"
  expect after_a_choice(`|\     a b     /|`)
    == "if c; 1; else; 2; case a b; when p; 3; when q; 4; when r; 5; when s; 6"

  broken = each(`|\  a  / \  b  /|`, `|\  a  /x\  b  /|`, `|\  a       b  /|`, `|\  a  /        |`)
  expect after_a_choice(broken) == "broken_wall at 6:9"
}

test "a case has a subject, and more than one branch" {
  expect outline_of("+-------+\n|\\     /|\n| a | b |\n+---+---+\n| 1 | 2 |\n+---+---+")
    == "missing_subject at 2:2"
  expect outline_of("+-------+\n|\\  x  /|\n| a     |\n+-------+\n| 1     |\n+-------+")
    == "missing_divider at 4:5"
}
