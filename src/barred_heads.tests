// Tests that a head with a bar in it never becomes steps of the branches above.
import random
import server/scenarios { CommandResult, run_command }
import ./main { with_tool }
import ./outcomes { converted }
import ./procedure { Statement }
import ./reading
import ./sketches { Sketch }
import ./source { Warning }

const line = "+-----------+-----------+"
const steps = "| 3         | 4         |"

// Converts a choice that has the rows below its first steps.
fn below_choice(rows: List<Text>) -> Text {
  above: List<Text> = [
    "+-----------------------+",
    `| y \       c       / n |`,
    line,
    "| 1         | 2         |",
    line,
  ]
  converted((above + rows).join("\n"))
}

test "a row that could be one head is refused at its bar" {
  head = each(
    `| no \    a | b   / yes |`,
    `|\         a|b        /T|`,
    `|\        a | b        /|`,
    `| y \ a / n | b     / n |`,
    `| y \ a / n | y \ b / n |`,
    `| no \    a | b      / yes |`,
    `| no \    a | b / yes |`,
    `  no \    a | b   / yes |`,
  )
  expect below_choice([head, line, steps, line]) == "barred_head at 6:13"
}

test "so is one whose bar stands on a loop's wall, or is inside a loop" {
  expect below_choice([
    `| no \    a | b   / yes |`,
    "+-----------+-----+-----+",
    "|           | 3   | 4   |",
    "|           +-----+     |",
    "| until d         |     |",
    "+-----------------+-----+",
  ]) == "barred_head at 6:13"

  expect below_choice([
    `| | no \  a | b   / yes |`,
    "| +---------+-----------+",
    "| | 3       | 4         |",
    "| +---------+-----------+",
    "| until   d | e         |",
    line,
  ]) == "barred_head at 6:13"
}

test "steps that can't be a head stay steps" {
  slashes = `| \tmp      | logs/     |`
  expect below_choice([slashes, line]) == "if c\n  1\n  \\tmp\nelse\n  2\n  logs/"
  expect below_choice([
    slashes,
    "+-----------+           |",
    "| 5         |           |",
    line,
    steps,
    line,
  ]) == "if c\n  1\n  \\tmp\n  5\n  3\nelse\n  2\n  logs/\n  4"
  expect below_choice(["| list      | list      |", slashes, line, steps, line])
    == "if c\n  1\n  list \\tmp\n  3\nelse\n  2\n  list logs/\n  4"
}

test "a head is read if another of its rows shows that the bar is no wall" {
  expect below_choice([`|\        a | b        /|`, `| no \            / yes |`, line, steps, line])
    == "if c\n  1\nelse\n  2\nif a | b\n  4\nelse\n  3"
}

// The left branch is parted in two below the rows.
fn above_three(rows: List<Text>) -> Text {
  parted = "+-----+-----+-----------+"
  below_choice(rows + [parted, "| 3   | 4   | 5         |", parted])
}

test "a head is read beside a step, unless the two could be one case" {
  expect above_three([`| y \ a / n | cd /      |`])
    == "if c\n  1\n  if a\n    3\n  else\n    4\nelse\n  2\n  cd /\n  5"

  top = `|\    a    /| cd /      |`
  expect above_three([top, "| y       n | up        |"])
    == "if c\n  1\n  if a\n    3\n  else\n    4\nelse\n  2\n  cd / up\n  5"
  expect above_three([top, "| p   | q   |           |"])
    == "if c\n  1\n  case a\n    when p\n      3\n    when q\n      4\nelse\n  2\n  cd /\n  5"
  expect above_three([top, `| \_______/ | ls /      |`, "| p   | q   | r         |"]) == """
    if c
      1
      case a
        when p
          3
        when q
          4
    else
      2
      cd / ls / r
      5
    """
  expect above_three([top, "| p   | q   | r         |"]) == "barred_head at 6:13"
}

test "two heads are read side by side, unless they could be one quoted subject" {
  parted = "+-----+-----+-----+-----+"
  rest: List<Text> = ["| p   | q   | r   | s   |", parted, "| 3   | 4   | 5   | 6   |", parted]
  expect below_choice([`|\    a    /|\    b    /|`] + rest) == """
    if c
      1
      case a
        when p
          3
        when q
          4
    else
      2
      case b
        when r
          5
        when s
          6
    """
  expect below_choice(["|\\     `a / | \\ b'     /|"] + rest) == "barred_head at 6:13"
}

test "a head whose bar lines up with the dividers around it gives no pseudocode" with scenarios {
  choice = """
    +-------------------------------+
    | yes \\       paid?       / no  |
    +---------------+---------------+
    | ship          | remind        |
    +---------------+---------------+
    | no  \\   `late | lost'   / yes |
    +---------------+---------------+
    | close         | refund        |
    +---------------+---------------+

    """
  case = """
    +-------------------------------+
    | yes \\       paid?       / no  |
    +---------------+---------------+
    | ship          | remind        |
    +---------------+---------------+
    |\\         kind | mask         /|
    | gold          | otherwise     |
    +---------------+---------------+
    | close         | refund        |
    +---------------+---------------+

    """
  with_tool(() => {
    found = run_command("read", input: each(choice, case))
    expect found.exit_code == 1 and found.stdout == ""
    expect found.stderr.starts_with("<stdin>:6:17: error:")
  })
}

test "steps side by side may have slashes that make no head" with scenarios {
  boxes = """
    +-------------------------------+
    | yes \\     windows?      / no  |
    +---------------+---------------+
    | say hello     | say hi        |
    +---------------+---------------+
    | cd \\          | cd /          |
    +---------------+---------------+
    | dir           | ls            |
    +---------------+---------------+

    """
  code = """
    if windows?
      say hello
      cd \\
      dir
    else
      say hi
      cd /
      ls

    """
  with_tool(() => {
    expect run_command("read", input: boxes) == CommandResult { stdout: code }
  })
}

// Leaves out the text of heads, which the bars below are typed into.
fn nesting(block: [Statement]) -> Text {
  parts = block.map(statement => match statement.shape {
    :step => statement.label
    :choice(yes, no) => "if({nesting(yes)})({nesting(no)})"
    :case(branches) => "case" + branches.map(branch => "({nesting(branch.body)})").join("")
    :test_first(body) | :test_last(body) => "loop({nesting(body)})"
  })

  parts.join(", ")
}

// Types a bar into each row of a condition or a subject that crosses the column.
fn type_bars(edit sketch: Sketch, column: Int) {
  for edit row in sketch.rows {
    left = row[..column + 1].find_last_where(cell => cell.is_border()) else continue
    right = column + (row[column..].find_where(cell => cell.is_border()) else continue)
    if row[left].glyph is `\` | "\u{2572}" and row[left..right].any(cell => cell.role is :text) {
      // Half of a wide character can't be typed over.
      if row[column].glyph != "" and row[column + 1].glyph != "" { row[column].glyph = "|" }
    }
  }
}

test "bars in its heads get a chart refused, or leave its steps and nesting alone" (seed: u64) {
  var rng = random.new(seed), warnings = List<Warning>()
  for _ in 0..5 {
    sketch = sketches.new(edit rng, rng.between(1, 2))
    for column in 0..sketch.rows[0].size {
      if not sketch.rows.any(row => row[column].role is :corner) { continue }
      var barred = copy sketch
      type_bars(edit barred, column)
      found = reading.read(barred.lines(), edit warnings) catch _ { continue }
      expect nesting(found[0].body) == nesting(sketch.procedures[0].body)
    }
  }
}
