// Tests how pseudocode is read and written.
import random
import server/scenarios { CommandResult, run_command }
import ./chance { pick }
import ./main { with_tool }
import ./outcomes
import ./samples

fn rewritten(text: Str) -> Text {
  write(read(text)) catch e { outcomes.refusal(e) }
}

test "every construct is written as it was read" {
  text = """
    do the dishes
    step: if in doubt, ask

    procedure Ship
      if in stock?
        for each item
          pack it
      else
        repeat
          repeat 3 times
            pass
        while nobody answers
      case carrier
        when default
          case closed
        when `rail'
          when ready, go
          otherwise
        otherwise
          pass

    """
  expect rewritten(text) == text
}

test rewritten {
  "IF a\n b\n\n# why\nElse:\n     c"  => "if a\n  b\nelse\n  c\n"
  "IF a\n\tb\n\n# why\nElse:\n\t\tc"  => "if a\n  b\nelse\n  c\n"
  "IF a\n\tb\n\n# why\nElse:\n     c" => "mixed_indent at 6:6"
  "if a\n b\nelse if c\n d\nelse\n e" => "if a\n  b\nelse\n  if c\n    d\n  else\n    e\n"
  "if a\n if b\n  c\nelse\n d"        => "if a\n  if b\n    c\nelse\n  d\n"
  "do\n a\nwhile b"                   => "repeat\n  a\nwhile b\n"
  "step: pass\nstep: # 1\nstep: a"    => "step: pass\nstep: # 1\na\n"
  "Procedure: Pay\n a"                => "procedure Pay\n  a\n"
  "repeat\n a\ndo the dishes"         => "repeat_without_test at 1:1"
  "if a\nb"                           => "missing_body at 1:1"
  "repeat\n a"                        => "repeat_without_test at 1:1"
  "# nothing"                         => "no_procedure at 1:1"
  "a\n  b"                            => "bad_indent at 2:3"
  "  a\nb"                            => "bad_indent at 2:1"
  "if a\n    b\n  c"                  => "bad_indent at 3:3"
  "while a\nb"                        => "missing_body at 1:1"
  "if\n a"                            => "missing_label at 1:1"
  "while\n a"                         => "missing_label at 1:1"
  "a\nelse\n b"                       => "stray_else at 2:1"
  "if a\n b\nelse c"                  => "stray_else at 3:1"
  "if a\n b\nend if"                  => "stray_end at 3:1"
  "repeat\n a\nb"                     => "repeat_without_test at 1:1"
  "repeat\n a\nwhile b\n c"           => "repeat_without_test at 1:1"
  "procedure a\n procedure b\n  c"    => "nested_procedure at 2:2"
  "procedure a\n b\nc"                => "outside_procedure at 3:1"
}

// Cases.

test "a case's keywords match in capitals too, and may have a colon" {
  otherwise = each("otherwise", "Else", "DEFAULT", "default:")
  expect rewritten("CASE: a\n When b\n  c\n when: B\n      d\n # why\n {otherwise}\n  e")
    == "case a\n  when b\n    c\n  when B\n    d\n  otherwise\n    e\n"
}

test "an else belongs to the if or the case that it's in line with" {
  code = "if a\n  case b\n    when c\n      if d\n        e\n    else\n      f\nelse\n  g\n"
  expect rewritten(code) == code.replace("    else", "    otherwise")
}

fn case_with(lines: Str) -> Text { rewritten("case a\n when b\n  c\n{lines}") }

test case_with {
  "d"                         => "one_branch at 1:1"
  " when\n  d"                => "missing_label at 4:2"
  " when d\ne"                => "missing_branch_body at 4:2"
  " when d\n  e\n when b\n f" => "repeated_label at 6:2"
  " else\n  d\n default\n  e" => "second_otherwise at 6:2"
  " else\n  d\n when e\n  f"  => "late_when at 6:2"
  " d"                        => "stray_case_line at 4:2"
  " pass"                     => "stray_case_line at 4:2"
  " else if d\n  e"           => "stray_case_line at 4:2"
  " otherwise ask\n  d"       => "stray_case_line at 4:2"
  " procedure d\n  e"         => "stray_case_line at 4:2"
}

test "only a case with a subject has branches" {
  expect rewritten("case\n when a\n  b\n when c\n  d") == "missing_label at 1:1"
  expect rewritten("case a\n otherwise\n  b") == "one_branch at 1:1"
  expect rewritten("case a\nwhen b\n c") == "bad_indent at 3:2"
  expect rewritten("step: case a\n when b\n  c") == "bad_indent at 2:2"
}

test "a case with a label twice, or too little room, gives no chart" with scenarios {
  twice = """
    case region
      when north
        by rail
      when south
        by road
      when north
        by sea

    """
  regions = "CASE region\n  When north\n    by rail\n  When south\n    pass\n  Else\n    by sea\n"
  with_tool(() => {
    expect run_command("draw", input: twice) == CommandResult {
      exit_code: 1,
      stderr: "<stdin>:6:3: error: an earlier branch of this case has the same label\n    when north\n    ^\n",
    }

    expect run_command("draw --width 12", input: regions)
      == CommandResult { exit_code: 1, stderr: "structogram: this needs a width of at least 26\n" }
    expect run_command("draw --width 26", input: regions).exit_code == 0
  })
}

// Tabs and spaces.

test "pseudocode that's indented with both tabs and spaces is refused" with scenarios {
  error = "error: tabs and spaces are both used for indentation by this line, so the nesting is uncertain; use only one of them"
  with_tool(() => {
    expect run_command(
      "draw",
      input: "if paid\n    if in stock\n        ship\n\tsend the invoice\n",
    )
      == CommandResult {
        exit_code: 1,
        stderr: "<stdin>:4:9: {error}\n          send the invoice\n          ^\n",
      }

    expect run_command("draw", input: "while open\n \tserve\n") == CommandResult {
      exit_code: 1,
      stderr: "<stdin>:2:9: {error}\n          serve\n          ^\n",
    }
  })
}

test "tabs alone may indent pseudocode, whatever its comments and blank lines have" with scenarios {
  drawn = """
    +------------+
    | while open |
    |   +--------+
    |   | serve  |
    |   +--------+
    |   | PASS   |
    +---+--------+

    """
  with_tool(() => {
    expect run_command(
      "draw",
      input: "while open\n    # one at a time\n\tserve\n  \n\tpass\n\tPASS\n",
    ) == CommandResult { stdout: drawn }
  })
}

test "a step that's indented with a wide space stays in its block" {
  expect rewritten("if a\n  b\n\u{3000}c") == "if a\n  b\n  c\n"
  expect rewritten("if a\n  b\n\u{200b}  c") == "if a\n  b\n  c\n"
}

// Each of these takes two columns.
const space_pairs: List<Text> = ["  ", "\u{a0} ", "\u{2003}\u{202f}", "\u{3000}"]

// None of this says anything about the nesting.
const no_width: List<Text> = ["", "", "\u{feff}", "\u{200b}", "\u{2060}"]
const asides: List<Text> = ["", " \t", "\t\u{3000}", "\t# why", "  # why", "\u{a0}\t#\twhy"]

test "steps are nested as any editor shows them, or refused where tabs and spaces meet" (
  seed: u64,
) {
  var rng = random.new(seed)
  code = write([Procedure { name: "p", body: samples.block(edit rng, 3) }])
  tab_width = each(2, 4, 8)
  share_of_tabs = each(0.0, 0.05, 0.5, 0.95, 1.0)
  margin = rng.below(2)

  var typed = List<Text>(), used = Set<Text>(), refusal: Text? = none
  for line in code.lines() {
    if rng.chance(0.3) { typed.push(pick(edit rng, asides)) }
    text = line.trim_start()
    var indent = pick(edit rng, no_width)
    for _ in 0..margin + (line.size - text.size) / 2 {
      is_tab = rng.chance(share_of_tabs)
      indent.add(if is_tab { "\t" } else { pick(edit rng, space_pairs).repeat(tab_width / 2) })
      if not text.starts_with("#") {
        used.add(if is_tab { "tabs" } else { "spaces" })
      }
    }

    // Nor does a tab after the indentation.
    spaced = if text.strip_prefix("if ") is some(rest) { "if\t{rest}" } else { "{text} \t\r" }
    typed.push(indent + spaced)
    if used.size == 2 and refusal is none { refusal = "mixed_indent at {typed.size}" }
  }

  found = rewritten(typed.join("\n"))
  if refusal is some(fault) { expect found.cut(':').0 == fault } else { expect found == code }
}

// Which lines are steps, and which are left out.

test "only pass in lowercase is an empty block" with scenarios {
  marks = """
    +----------------+
    |\\  mark >= 50  /|
    | \\_____   ____/ |
    | yes   \\ /   no |
    +--------+-------+
    | Pass   | Fail  |
    +--------+-------+

    """
  passes = "+------+\n| Pass |\n+------+\n| PASS |\n+------+\n| pass |\n+------+\n"
  with_tool(() => {
    step = each("Pass", "step: Pass")
    expect run_command("draw", input: "if mark >= 50\n  {step}\nelse\n  Fail\n")
      == CommandResult { stdout: marks }
    expect run_command("read", input: passes)
      == CommandResult { stdout: "Pass\nPASS\nstep: pass\n" }
  })
}

// A line that begins with one of these may be refused, since it could be meant as more than a step.
const keywords: List<Text> = [
  "procedure", "if", "else", "while", "until", "for", "foreach", "repeat", "do", "end", "step:",
]

// Returns what a line becomes in a branch of its own, or the fault that it's refused for.
fn fate_of(line: Str) -> Text {
  procedures = read("if a\n  {line}\nb") catch e { return "refused: {e.fault.name}" }
  :choice([step], []) = procedures[0].body[0].shape else return "left out"
  "drawn: {step.label}"
}

test "a line in any case is kept in its block or refused, unless it's pass or a comment" {
  others: List<Text> = ["pass", "fail", "skip", "nothing", "forever", "loop", "return", "#"]
  word = each(keywords + others + ["case", "when", "otherwise", "default"])
  ending = each("", ":", ".", ";", "()", "ed", " it on", " pass")
  lower = word + ending
  for capitals in 0..=lower.size {
    line = lower[..capitals].upper_ascii() + lower[capitals..]
    fate = fate_of(line)
    if line == "pass" {
      expect fate == "left out"
    } else if word == "#" {
      expect fate == "refused: missing_body"
    } else if word == "step:" and ending is not "" | ":" {
      expect fate == "drawn: {line[word.size..].trim()}"
    } else if keywords.has(word) and fate_of(lower).starts_with("refused") {
      expect fate == fate_of(lower)
    } else {
      expect fate == "drawn: {line}"
      expect rewritten(line) == "{line}\n"
    }
  }
}

// The check on what's written.

// No two of these are the same procedures.
const different: List<Text> = [
  "a",
  "b",
  "a\na",
  "pass",
  "procedure p\n a",
  "procedure q\n a",
  "a\nprocedure p\n a",
  "if a\n b",
  "if a\n c",
  "if c\n b",
  "if a\n pass\nelse\n b",
  "if a\n b\nelse\n c",
  "if a\n b\nelse\n d",
  "if a\n b\nc",
  "case a\n when b\n  c\n when d\n  e",
  "case a\n when d\n  e\n when b\n  c",
  "case a\n when b\n  e\n when d\n  c",
  "case a\n when b\n  c\n when otherwise\n  e",
  "case a\n when b\n  c\n otherwise\n  e",
  "case a\n when b\n  c\n when d\n  e\n otherwise\n  pass",
  "case a\n when yes\n  b\n when no\n  c",
  "step: while a",
  "while a\n b",
  "while a\n c",
  "while a\n b\n c",
  "while a\n b\nc",
  "repeat\n b\nwhile a",
  "repeat\n c\nwhile a",
  "repeat\n b\nuntil a",
]

test "the check on what's written notices another name, label, branch, nesting or kind of loop" {
  for code in different {
    for other in different { expect reads_as("\n{code}", read(other)) == (code == other) }
  }

  expect not reads_as("if a", read("a"))
}
