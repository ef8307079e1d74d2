// Tests how a case's head is read.
import server/scenarios { CommandResult, run_command }
import ./main { with_tool }
import ./outcomes { converted }

// A case's subject and labels.

test "a case is read with wrapped text, an empty branch and its otherwise last" with scenarios {
  claim_chart = """
    +---------------------------------------------------+
    | open the claim                                    |
    +---------------------------------------------------+
    |\\             the state of the parcel             /|
    |  \\                 on arrival                   / |
    | Default   | lost or   |       |                   |
    |           | stolen    |  n/a  |      damaged      |
    +-----------+-----------+-------+-------------------+
    | ask Sales | refund it |       | for each item     |
    |           +-----------+       |   +---------------+
    |           | tell the  |       |   | photograph it |
    |           | insurer   |       |   |               |
    +-----------+-----------+-------+---+---------------+
    | case closed                                       |
    +---------------------------------------------------+

    """
  code = """
    open the claim
    case the state of the parcel on arrival
      when lost or stolen
        refund it
        tell the insurer
      when n/a
        pass
      when damaged
        for each item
          photograph it
      otherwise
        ask Sales
    case closed

    """
  with_tool(() => {
    expect run_command("read", input: claim_chart) == CommandResult { stdout: code }
  })
}

// The rows go between a subject and the line above three branches.
fn head_with(rows: Str) -> Text {
  converted("+-----------+\n|\\    x    /|\n{rows}\n+---+---+---+\n| 1 | 2 | 3 |\n+---+---+---+")
}

test head_with {
  "| \\ a + b / |\n| a |   |c~ |\n|   | b |d  |" => "case x a + b\n  when a\n    1\n  when b\n    2\n  when cd\n    3"
  "| a | b | cde |"                              => "case x\n  when a\n    1\n  when b\n    2\n  when cde\n    3\nragged_edge at 3:15"
  "| a | b | c |\n|       | d |"                 => "case x\n  when a\n    1\n  when b\n    2\n  when c d\n    3\ngap at 4:5"
  "| a | b | c|"                                 => "case x\n  when a\n    1\n  when b\n    2\n  when c\n    3\nragged_edge at 3:12"
  "| a | b | c | d |"                            => "outside_chart at 3:17"
  "| a |   | c |"                                => "missing_branch_label at 3:6"
  "| a | b | a |"                                => "repeated_label at 3:10"
  "| a | b   c |"                                => "broken_wall at 3:9"
  "| a   b   c |"                                => "broken_wall at 3:5"
  "| a |  b | c |"                               => "broken_wall at 3:9"
  "| \\ a     / |\n|   b       |\n| a | b | c |" => "broken_wall at 4:5"
  "|           |\n| \\ a     / |\n| a | b | c |" => "broken_slant at 3:3"
  "|\\a | b | c/|\n| d | e | f |"                => "drawn_condition at 3:5"
  "|a \\| b |/ c|"                               => "broken_slant at 3:4"
}

test "a head's slants and padding may vary" {
  above = each("", "| \\_______/ |\n", "|  \\     /  |\n", "|           |\n", "|   |   |   |\n")
  expect head_with(above + "| y | n | + |")
    == "case x\n  when y\n    1\n  when n\n    2\n  when +\n    3"
}

test "a case has a subject, and more than one branch" {
  expect converted("+-------+\n|\\     /|\n| a | b |\n+---+---+\n| 1 | 2 |\n+---+---+")
    == "missing_subject at 2:2"
  expect converted("+-------+\n|\\  x  /|\n| a     |\n+-------+\n| 1     |\n+-------+")
    == "missing_divider at 4:5"
}

test "a loop's wall below the head parts no labels, even under a quoted bar" {
  chart = """
    +---------------+
    |\\      x      /|
    | `a|b'   | c   |
    +---+-----+-----+
    |   | 1   | 2   |
    |   +-----+     |
    | until d |     |
    +---------+-----+
    """
  expect converted(chart) == "case x\n  when a|b\n    repeat\n      1\n    until d\n  when c\n    2"
}

// Whether a head with two branches is a case or a choice.

fn labeled(left: Str, right: Str) -> Text {
  converted("""
    +-------------------+
    |\\        x        /|
    |{left.pad_end(9)}|{right.pad_end(9)}|
    +---------+---------+
    | 1       | 2       |
    +---------+---------+
    """)
}

test labeled {
  "M", "F"            => "case x\n  when M\n    1\n  when F\n    2"
  "no", "otherwise"   => "case x\n  when no\n    1\n  otherwise\n    2"
  "ELSE", "n/a"       => "case x\n  when n/a\n    2\n  otherwise\n    1"
  "`true'", "false"   => "case x\n  when true\n    1\n  when false\n    2"
  "`else'", "Default" => "case x\n  when else\n    1\n  otherwise\n    2"
  "`a`='b'", "a`='b"  => "case x\n  when `a`='b'\n    1\n  when a`='b\n    2"
  "`a` | 'b'", "c"    => "missing_divider at 4:6"
  "`` \\ / ''", "c"   => "broken_slant at 3:5"
  "a", "A"            => "case x\n  when a\n    1\n  when A\n    2"
  `c:\tmp`, "n/a"     => "case x\n  when c:\\tmp\n    1\n  when n/a\n    2"
  "a|b", "c || d"     => "case x\n  when a|b\n    1\n  when c || d\n    2"
  " -", " /"          => "case x\n  when -\n    1\n  when /\n    2"
  "a", "`a'"          => "repeated_label at 3:12"
  "else", "default"   => "second_otherwise at 3:12"
  "`'", "a"           => "unknown_answer at 3:2"
}

test "any other head with two branches is a choice, read or refused" {
  expect labeled("T", "F") == "if x\n  1\nelse\n  2"
  expect labeled("else", "__then__") == "if x\n  2\nelse\n  1"
  expect labeled("", "no") == "if x\n  1\nelse\n  2"
  expect labeled("yes", "Y") == "unlabeled_branches at 2:2"
  expect labeled("M", "") == "unknown_answer at 3:2"
  expect labeled("", "default") == "unknown_answer at 3:12"
  expect labeled(`yes \`, "/ no") == "drawn_condition at 3:7"
  expect labeled("yes", "/ no") == "broken_slant at 3:3"
}

test "its labels say whether a head with two branches is a case" with scenarios {
  heads = """
    ┌─────────────────────────┐
    │\u{2572}          sex          \u{2571}│
    │ M          │ F          │
    ├────────────┼────────────┤
    │ write Mr   │ write Ms   │
    ├────────────┴────────────┤
    │\u{2572}         paid?         \u{2571}│
    │ F          │ T          │
    ├────────────┼────────────┤
    │ wait       │ ship       │
    ├────────────┴────────────┤
    │\u{2572}         loan          \u{2571}│
    │ `default'  │ otherwise  │
    ├────────────┼────────────┤
    │ collect    │ renew      │
    ├────────────┴────────────┤
    │\u{2572}         flag          \u{2571}│
    │ `true'     │ `false'    │
    ├────────────┼────────────┤
    │ when ready │ otherwise  │
    └────────────┴────────────┘

    """
  code = """
    case sex
      when M
        write Mr
      when F
        write Ms
    if paid?
      ship
    else
      wait
    case loan
      when default
        collect
      otherwise
        renew
    case flag
      when true
        when ready
      when false
        otherwise

    """
  with_tool(() => {
    expect run_command("read", input: heads) == CommandResult { stdout: code }
  })
}

test "labels that only begin with yes and no are a case's" with scenarios {
  boxes = """
    +-----------------------------+
    |\\           reply           /|
    | yes please   | no thanks    |
    +--------------+--------------+
    | sign them up | note it;     |
    |              | say goodbye  |
    +--------------+--------------+

    """
  code = """
    case reply
      when yes please
        sign them up
      when no thanks
        note it;
        say goodbye

    """
  with_tool(() => {
    expect run_command("read", input: boxes) == CommandResult { stdout: code }
  })
}

// A first row of yes and no, which may be a choice that has lost a line.

// The rows go between a subject and the line above two branches.
fn pair_with(rows: Str) -> Text {
  line = "+-------+-------+"
  converted("+---------------+\n|\\      x      /|\n{rows}\n{line}\n| 1     | 2     |\n{line}")
}

test pair_with {
  "| y sir | n sir |"                    => "case x\n  when y sir\n    1\n  when n sir\n    2"
  "| `yes' | no    |\n| sir   | way   |" => "case x\n  when yes sir\n    1\n  when no way\n    2"
  "| yes   | maybe |\n| sir   |       |" => "case x\n  when yes sir\n    1\n  when maybe\n    2"
  "| no no | no    |\n|       | way   |" => "case x\n  when no no\n    1\n  when no way\n    2"
  "| no~   | no-   |\n| ne    | go    |" => "case x\n  when none\n    1\n  when no-go\n    2"
  "| say   |       |\n| yes   | no    |" => "case x\n  when say yes\n    1\n  when no\n    2"
  "| yes   |       |\n|       | no    |" => "if x\n  1\nelse\n  2"
}

test "two labels can't begin with a row that has only words for yes or no" {
  first = each(
    "| yes   | no    |",
    "| [F]   |  Then |",
    "| true  |       |",
    "|       | else  |",
    "| y     | y     |",
    "| no no |       |",
    "|__yes__|_ no _ |",
    "| yes   | no |",
    "| yes   | no       |",
    "| yes   | no",
  )
  second = each("| pay   | wait  |", "| `a|b' | wait  |")
  expect pair_with("{first}\n{second}") == "answers_as_labels at 3:2"

  above = each("|       |       |", "| \\___________/ |")
  expect pair_with("{above}\n{first}\n{second}") == "answers_as_labels at 4:2"
}

test "underscores above such a row don't hide it" {
  above = "|  ___  |  ___  |"
  below = "| pay   | wait  |"
  expect pair_with("{above}\n| yes   | no    |\n{below}") == "answers_as_labels at 4:2"
  expect pair_with("{above}\n| yes   |       |\n{below}") == "blank_row at 4:10"
}

test "three labels may begin with words for yes and no" {
  expect head_with("| y | n |   |\n| a | b | c |")
    == "case x\n  when y a\n    1\n  when n b\n    2\n  when c\n    3"
}

test "a choice that has lost the line below its labels gives no pseudocode" with scenarios {
  two_labels = """
    +-----------------------------+
    |\\           paid?           /|
    | \\_________________________/ |
    | yes          | no           |
    | ship it      | remind them  |
    +--------------+--------------+
    | file it      | wait         |
    +--------------+--------------+

    """
  one_label = """
    +-----------------------------+
    |\\           paid?           /|
    |              | N            |
    | ship it      | remind them  |
    +--------------+--------------+
    | file it      | wait         |
    +--------------+--------------+

    """
  error = "error: a line may be missing below this row, so it's uncertain whether this is a choice or a case; draw the line, or quote a word `like this'"
  with_tool(() => {
    expect run_command("read", input: two_labels) == CommandResult {
      exit_code: 1,
      stderr: "<stdin>:4:2: {error}\n  | yes          | no           |\n   ^\n",
    }

    expect run_command("read", input: one_label) == CommandResult {
      exit_code: 1,
      stderr: "<stdin>:3:2: {error}\n  |              | N            |\n   ^\n",
    }
  })
}

// Broken walls and lines in a case's head.

test "a case that has lost a wall or its labels gives no pseudocode" with scenarios {
  no_wall = """
    +--------------------------------+
    |\\            region            /|
    | north    | south      west     |
    +----------+----------+----------+
    | by rail  | by road  | by sea   |
    +----------+----------+----------+

    """
  no_labels = """
    +--------------------------------+
    |\\            region            /|
    +----------+----------+----------+
    | by rail  | by road  | by sea   |
    +----------+----------+----------+
    | weigh it | pack it  | seal it  |
    +----------+----------+----------+

    """
  with_tool(() => {
    for input in [no_wall, no_labels] {
      found = run_command("read", input: input)
      expect found.exit_code == 1 and found.stdout == ""
      expect found.stderr.starts_with("<stdin>:3:23: error:")
    }
  })
}

test "a break in the line below a choice's labels is reported there, though it looks like a case" {
  expect converted(
    "+-------+\n|\\  x  /|\n| y   n |\n+---+-  +\n| a | b |\n+---+---+\n| c | d |\n+---+---+"
  ) == "broken_line at 4:5"
}

test "a step doesn't become a label when the line above it is broken" {
  expect head_with("| a | b | c |\n|   |   |   |\n| d |   |   |") == "blank_row at 4:2"
  expect head_with("| a | b | c |\n+---+   +---+\n| d |   | f |") == "broken_line at 4:5"
  expect head_with("| a | b | c |\n|===|===|===|\n| d | e | f |") == "unknown_line at 4:2"

  // These were choices with one label.
  erased = each("|       |", "|   +   |")
  expect converted(
    "+-------+\n|\\  x  /|\n| y |   |\n{erased}\n|   | a |\n+---+---+\n|   | b |\n+---+---+"
  ).ends_with(" at 4:5")
}

fn under_three_labels(labels_row: Str, line: Str, steps: Str) -> Text {
  converted("+-----------+\n|\\    x    /|\n{labels_row}\n{line}\n{steps}\n{line}")
}

test under_three_labels {
  "| a | b   c |", "+---+--- ---+", "| 1 | 2   3 |" => "missing_divider at 4:9"
  "| a | b | c |", "+---+-------+", "| 1 | 2     |" => "missing_divider at 4:9"
  "| a |bbb|ccc|", "+---+-------+", "| 1 |222|333|" => "missing_divider at 4:9"
  "| a | b | c |", "+---+---+---+", "| 1 | 2   3 |" => "broken_wall at 5:9"
  "| a | bbbbb |", "+---+--- ---+", "| 1 | 2     |" => "case x\n  when a\n    1\n  when bbbbb\n    2\ngap at 4:9\ngap at 6:9"
}

fn after_a_choice(slants: Str) -> Text {
  converted("""
    +---------------+
    |y\\     c     /n|
    +-------+-------+
    | 1     | 2     |
    +-------+-------+
    {slants}
    | p | q | r | s |
    +---+---+---+---+
    | 3 | 4 | 5 | 6 |
    +---+---+---+---+
    """)
}

test "cases side by side don't become one that follows their choice" {
  expect after_a_choice(`|\  a  /|\  b  /|`) == """
    if c
      1
      case a
        when p
          3
        when q
          4
    else
      2
      case b
        when r
          5
        when s
          6
    """
  expect after_a_choice(`|\     a b     /|`) == """
    if c
      1
    else
      2
    case a b
      when p
        3
      when q
        4
      when r
        5
      when s
        6
    """

  broken = each(`|\  a  / \  b  /|`, `|\  a  /x\  b  /|`, `|\  a       b  /|`, `|\  a  /        |`)
  expect after_a_choice(broken) == "broken_wall at 6:9"
}
