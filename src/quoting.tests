// Tests which rows `draw` quotes.
import random
import server/scenarios { CommandResult, run_command }
import ./chance { pick }
import ./drawing { draw, parsed, reads_as }
import ./main { with_tool }
import ./outcomes { converted }
import ./samples

// Reads a chart that has had its quotes rubbed out, which shows what each of them is there for.
fn without_quotes(code: Str, width: Int) -> Text {
  converted(draw(parsed(code), width).join("\n").replace("`", " ").replace("'", " "))
}

test without_quotes {
  "pre- and post", 10                               => "pre-and post"
  "| b", 80                                         => "stray_wall at 2:4"
  "ab ------ cd", 12                                => "broken_line at 3:10"
  "ab ====== cd", 12                                => "unknown_line at 3:2"
  "if ====\n a", 80                                 => "drawn_condition at 2:3"
  "read one; write it;", 15                         => "read one;\nwrite it;"
  "if c\n x\n \\ a\n x\nelse\n x\n b /\n x", 80     => "barred_head at 8:10"
  "case x\n when true\n  a\n when false\n  b", 80   => "if x\n  a\nelse\n  b"
  "case x\n when a | b\n  a\n when c\n  b", 80      => "missing_divider at 5:6"
  "case x\n when a \\ b\n  a\n when c / d\n  b", 80 => "broken_slant at 4:6"
  "case x\n when default\n  a\n else\n  b", 80      => "second_otherwise at 4:15"
  "case x\n when yes please\n  a\n when no way\n  b", 18 => "answers_as_labels at 4:2"
}

const signs: List<Text> = ["`", "`", "'", "'", "|", `\`, "/", "~", " ", "n"]

test "every kind of label reads back, whatever bars, slashes and quotes it has" (seed: u64) {
  var rng = random.new(seed)
  for _ in 0..10 {
    var text = ""
    for _ in 0..=rng.below(8) { text.add(pick(edit rng, signs)) }
    if text.is_blank() { continue }
    for code in [
      "procedure @\n @",
      "if @\n @\n @\n @\nelse\n @\n @\n @",
      "case @\n when @\n  a\n when \\@\n  b",
      "while @\n repeat\n  a\n until @",
    ] {
      procedures = parsed(code.replace("@", text.trim()))
      for width in [samples.least_width(procedures), 80] {
        expect reads_as(draw(procedures, width), procedures)
      }
    }
  }
}

// In a step.

test "a step is quoted where its rows would be misread, and a long word is split" with scenarios {
  code = "read one; write it;\nrecalculate_shipping\nls | wc\n"
  drawn = """
    +-------------+
    | `read one;' |
    | write it;   |
    +-------------+
    | recalculat~ |
    | e_shipping  |
    +-------------+
    | `ls | wc'   |
    +-------------+

    """
  with_tool(() => {
    expect run_command("draw --width 15", input: code) == CommandResult { stdout: drawn }
  })
}

fn rows_of(code: Str, width: Int) -> List<Text> {
  draw(parsed(code), width).filter(line => line.contains(";"))
}

test "only in a step is a row quoted for ending in a semicolon" {
  expect rows_of("read one; write it;", 15) == ["| `read one;' |", "| write it;   |"]
  expect rows_of("while a; waiting\n b", 15) == ["| while a;    |"]
  expect rows_of("repeat\n b\nuntil a; waiting", 15) == ["| until a;    |"]
  expect rows_of("if read one; waiting\n b", 18) == ["|\\  read one;   /|"]
  expect rows_of("case x\n when one; two\n  b\n when c\n  d", 18) == ["| one;   | c     |"]
}

test "a step that would complete a head is quoted" with scenarios {
  drawn = """
    +----------------+
    |\\   windows?   /|
    | \\_____   ____/ |
    | yes   \\ /   no |
    +--------+-------+
    | \\ a    | `b /' |
    +--------+-------+

    """
  with_tool(() => {
    expect run_command("draw", input: "if windows?\n  \\ a\nelse\n  b /\n")
      == CommandResult { stdout: drawn }
  })
}

test "a step that ends in a slash is quoted only beside one that begins as a head does" {
  expect draw(parsed("if c\n \\ a\nelse\n b /"), 80)[5] == `| \ a    | ` + "`b /' |"
  expect draw(parsed("if c\n cd \\\nelse\n b /"), 80)[5] == `| cd \   | b /   |`
}

test "steps side by side are never drawn as one head" {
  left = each(`\ a`, `yes \ a`, `_\\host`, "\u{2572} a \\ bbb c")
  right = each("b /", "logs/; go/ on", "b / no", "b \u{2571} [T]")
  code = each(
    "if c\n x\n {left}\n x\nelse\n x\n {right}\n x",
    "case c\n when 1\n  x\n  {left}\n  x\n when 2\n  x\n  x\n  x\n else\n  x\n  {right}\n  x",
    "if c\n x\n {left}\n x\nelse\n x\n case d\n  when 1\n   x\n  when 2\n   x",
    "if c\n x\n repeat\n  {left}\n  x\n until d\nelse\n x\n {right}\n x\n x",
  )
  procedures = parsed(code)
  width = samples.least_width(procedures) + each(0, 4, 80)
  expect reads_as(draw(procedures, width), procedures)
}

// In a case's labels.

test "a case's labels are quoted if they would make it a choice" with scenarios {
  code = "procedure Route\n  case flag\n    when true\n      ship\n    when false\n      wait\n"
  drawn = """
    procedure Route
    +------------------+
    |\\      flag      /|
    | \\______________/ |
    | `true' | `false' |
    +--------+---------+
    | ship   | wait    |
    +--------+---------+

    """
  with_tool(() => {
    scenarios.write_file("flag.pseudo", code)
    expect run_command("draw flag.pseudo") == CommandResult { stdout: drawn }
  })
}

fn labels_row(first: Str, second: Str) -> Text {
  draw(parsed("case x\n {first}\n  a\n {second}\n  b"), 80)[3]
}

test labels_row {
  "when true", "when false"   => "| `true' | `false' |"
  "when default", "otherwise" => "| `default'  | otherwise |"
  "when yes", "else"          => "| yes    | otherwise |"
  "when yes", "when n/a"      => "| yes    | n/a   |"
  `when \n`, "when a/"        => "| `\\n'   | `a/'  |"
}

// Returns the rows of two labels that have 6 and 5 columns.
fn tight_labels(first: Str, second: Str) -> Text {
  lines = draw(parsed("case x\n when {first}\n  a\n when {second}\n  b"), 18)
  lines[3..lines.size - 3].join("\n")
}

test tight_labels {
  "yes please", "no way" => "| `yes'  | `no'  |\n| please | way   |"
  "no", "yes sir"        => "| `no'   | `yes' |\n|        | sir   |"
  "false hope", "[T] xy" => "| `fal'~ | `[T]' |\n| se     | xy    |\n| hope   |       |"
  "yes please", "later"  => "| yes    | later |\n| please |       |"
  "yes ok", "no ok"      => "| yes ok | no ok |"
}

test "a case reads back the same, whatever pair of labels it has" (
  first: List<samples.Piece>,
  second: List<samples.Piece>,
) {
  (left, right) = (samples.label_of(first), samples.label_of(second))
  if left == right { return }
  body = "\n  repeat\n   repeat\n    a\n   until b\n  until c"
  procedures = parsed("case {left}\n when {left}{body}\n when {right}{body}")
  width = each(samples.least_width(procedures), 200)
  expect reads_as(draw(procedures, width), procedures)
}
