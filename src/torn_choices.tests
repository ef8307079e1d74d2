// Tests that a torn choice is refused, and that a sound loop or step is read whatever its slashes.
import random
import server/scenarios { CommandResult, run_command }
import ./chance { pick }
import ./main { with_tool }
import ./outcomes { converted }

// Converts an L whose test has these rows.
fn framed(rows: [Text], is_above: Bool) -> Text {
  width = rows[0].char_count()
  test = rows.map(row => "|{row}|")
  dashes = "-".repeat(width - 2)
  (end, bend, foot) = ("+--{dashes}+", "| +{dashes}+", "+-+{dashes}+")
  body = "| |{"b".pad_end(width - 2)}|"
  lines: List<Text> = if is_above {
    List.filled(1, end) + test + [bend, body, foot]
  } else {
    List.filled(1, foot) + [body, bend] + test + [end]
  }

  converted(lines.join("\n"))
}

test "a choice that has lost a slant, and the line above an empty branch, isn't a loop" {
  head = each(
    " yes  paid? / no ",
    " y  paid? / n ",
    "   paid? / no ",
    "   paid?  / n ",
    "   paid? /  n ",
    "   paid? \u{2571}n ",
    ` yes \ paid?   `,
    `\ paid?  , yes     `,
    "  for sale? /, yes      no ",
    "  for sale? /, yes         ",
    "   for sale?/,         / N ",
    "   for sale?/,  _________/ ,           N ",
  )
  rows = head.split(',').map(row => copy row)
  expect framed(rows, is_above: true) == "broken_line at {rows.size + 2}:2"
}

test "a test below its body isn't taken for a head with one slant" {
  test = each(`\n is read`, "done?   /n", "a  /")
  expect framed([test], is_above: false) == "repeat\n  b\nuntil {test}\nassumed_until at 4:2"
}

const beginnings: List<Text> = ["while", "for each file in", "another?", "i <", "n >", "no more in"]

const endings: List<Text> = [
  "(y/n)", "[Y/N]", "y / n", "(yes/no)", "yes / no", "true/false", "total / n", "x/y",
  "(a + b) / t", "(sum / n)", "a / b / n", "logs/", "/tmp/", "/", "a/ or b/", "http://", "my_/",
]

test "a loop is read whatever slashes its test ends in, however it's wrapped and padded" (
  seed: u64,
) {
  var rng = random.new(seed)
  for _ in 0..20 {
    beginning = pick(edit rng, beginnings)
    label = "{beginning} {pick(edit rng, endings)}"
    var rows = List<Text>()
    for word in label.words() {
      if edit rows.last() is some(row) and rng.chance(0.7) {
        row.add(" {word}")
      } else {
        rows.push(word)
      }
    }

    width = (rows.map(row => row.size).max() else 0) + rng.below(4)
    rows = rows.map(row => row.pad_start(rng.below(width + 1)).pad_end(max(width, 3)))

    is_above = rng.chance(0.5)
    keyword = if is_above { "while" } else { "until" }
    has_keyword = beginning is "while" | "for each file in"
    test = if has_keyword { label } else { "{keyword} {label}" }
    code = if is_above { "{test}\n  b" } else { "repeat\n  b\n{test}" }
    warning = if is_above { "assumed_while at 2:2" } else { "assumed_until at 4:2" }
    expect framed(rows, is_above) == if has_keyword { code } else { "{code}\n{warning}" }
  }
}

test "a choice that has lost the line above an empty branch isn't a loop" {
  expect converted("+-------+\n|   c  /|\n|y   /n |\n|   +---+\n|   | b |\n+---+---+")
    == "broken_line at 4:2"
  expect converted("+-------+\n|y\\ c /n|\n|   +---+\n|   | b |\n+---+---+") == "broken_line at 3:2"
}

test "a choice that has lost a slant isn't taken for steps, or for a loop" {
  expect converted("+-------+\n|y\\ c   |\n+--   --+\n| a   b |\n+--   --+")
    == "missing_divider at 3:4"
  expect converted("+-------+\n|  c /y |\n|  +----+\n|  | b  |\n+--+----+") == "broken_line at 3:2"
}

test "a label may end as a head's row does" {
  expect converted("+-----------+\n|while a / n|\n|  +--------+\n|  | b / n  |\n+--+--------+")
    == "while a / n\n  b / n"
}

test "a torn choice that looks like a loop gives no pseudocode" with scenarios {
  torn = """
    +------------------+
    |      paid? / no  |
    |      +-----------+
    |      | remind    |
    +------+-----------+

    """
  with_tool(() => {
    found = run_command("read", input: torn)
    expect found.exit_code == 1 and found.stdout == ""
    expect found.stderr.starts_with("<stdin>:3:2: error: a line is broken here")
  })
}

test "a loop's test may end in a slash, or in a slash and a letter" with scenarios {
  boxes = """
    +---+------------------+
    |   | ask              |
    |   +------------------+
    | another? (y/n)       |
    +----------------------+
    | i < total / n        |
    |   +------------------+
    |   | add one to i     |
    +---+------------------+
    |for each file in logs/|
    |     +----------------+
    |     |delete it       |
    +-----+----------------+

    """
  code = """
    repeat
      ask
    until another? (y/n)
    while i < total / n
      add one to i
    for each file in logs/
      delete it

    """
  warning = "warning: this test says neither 'while' nor 'until', and is taken as"
  stderr = "<stdin>:4:2: {warning} 'until'\n<stdin>:6:2: {warning} 'while'\n"
  with_tool(() => {
    expect run_command("read", input: boxes) == CommandResult { stdout: code, stderr }
  })
}
