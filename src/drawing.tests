import random
import ./chance { pick, random_area }
import ./grid { Frame }
import ./pseudocode
import ./samples

const ship_code: [u8] = embed "../examples/ship.pseudo"
const ship_chart: [u8] = embed "../examples/ship.txt"

fn parsed(text: [u8]) -> List<Procedure> { pseudocode.read(text) }

test "the example is drawn as it's shown" {
  expect draw(parsed(ship_code), 50).join("\n") + "\n" == ship_chart.utf8_lossy()
}

test "a chart is no wider than it needs to be" {
  expect draw(parsed("pay now"), Int.max_value()) == ["+---------+", "| pay now |", "+---------+"]
}

test "the check on each chart notices another label, branch, nesting or kind of loop" {
  chart = draw(parsed("if a\n while b\n  c\n  d"), 80)
  other = each(
    "if a\n while b\n  c\n  e",
    "if a\n pass\nelse\n while b\n  c\n  d",
    "if a\n while b\n  c\n d",
    "if a\n repeat\n  c\n  d\n while b",
  )
  expect not reads_as(chart, parsed(other))
}

test "a procedure is the same after pseudocode and a chart, at any width that's accepted" (
  seed: u64,
  spare: u8,
) {
  var rng = random.new(seed)
  body = samples.block(edit rng, 3)
  procedures = [Procedure { name: none, body }, Procedure { name: samples.label(edit rng), body }]
  expect samples.without_spots(parsed(pseudocode.write(procedures))) == procedures

  least = samples.least_width(procedures)
  expect draw(procedures, least - 1) fails TooNarrow { .. }
  for width in [least, least + 1, least + spare] {
    lines = source.lines(draw(procedures, width).join("\n"))
    var warnings = List<Warning>()
    expect samples.without_spots(reading.read(lines, edit warnings)) == procedures
    expect lines.all(line => labels.width(line) <= width)
  }
}

test "a later choice's divider doesn't continue an earlier one in the same column" {
  code = each("if a\n b\nif c\n d", "if a\n bbbbbbbbb\nwhile c\n if d\n  e")
  expect reads_as(draw(parsed(code), 80), parsed(code))
}

fn rows_of(code: Str, width: Int) -> List<Text> {
  draw(parsed(code), width).filter(line => line.contains(";"))
}

test "only in a step is a row quoted for ending in a semicolon" {
  expect rows_of("read one; write it;", 15) == ["| `read one;' |", "| write it;   |"]
  expect rows_of("while a; waiting\n b", 15) == ["| while a;    |"]
  expect rows_of("repeat\n b\nuntil a; waiting", 15) == ["| until a;    |"]
  expect rows_of("if read one; waiting\n b", 18) == ["|\\  read one;   /|"]
  expect rows_of("case x\n when one; two\n  b\n when c\n  d", 18) == ["| one;   | c     |"]
}

fn labels_row(first: Str, second: Str) -> Text {
  draw(parsed("case x\n {first}\n  a\n {second}\n  b"), 80)[3]
}

test labels_row {
  "when true", "when false"   => "| `true' | `false' |"
  "when default", "otherwise" => "| `default'  | otherwise |"
  "when yes", "else"          => "| yes    | otherwise |"
  "when yes", "when n/a"      => "| yes    | n/a   |"
  `when \n`, "when a/"        => "| `\\n'   | `a/'  |"
}

// Returns the rows of two labels that have 6 and 5 columns.
fn tight_labels(first: Str, second: Str) -> Text {
  lines = draw(parsed("case x\n when {first}\n  a\n when {second}\n  b"), 18)
  lines[3..lines.size - 3].join("\n")
}

test tight_labels {
  "yes please", "no way" => "| `yes'  | `no'  |\n| please | way   |"
  "no", "yes sir"        => "| `no'   | `yes' |\n|        | sir   |"
  "false hope", "[T] xy" => "| `fal'~ | `[T]' |\n| se     | xy    |\n| hope   |       |"
  "yes please", "later"  => "| yes    | later |\n| please |       |"
  "yes ok", "no ok"      => "| yes ok | no ok |"
}

test "a case reads back the same, whatever pair of labels it has" (
  first: List<samples.Piece>,
  second: List<samples.Piece>,
) {
  (left, right) = (samples.label_of(first), samples.label_of(second))
  if left == right { return }
  body = "\n  repeat\n   repeat\n    a\n   until b\n  until c"
  procedures = parsed("case {left}\n when {left}{body}\n when {right}{body}")
  width = each(samples.least_width(procedures), 200)
  expect reads_as(draw(procedures, width), procedures)
}

test "a label's bar doesn't continue the wall of a loop below it" {
  label = each("a|b", "'|b", "a' | b")
  procedures = parsed("case x\n when {label}\n  repeat\n   a\n  until b\n else\n  c")
  expect reads_as(draw(procedures, 80), procedures)
}

test "a case's walls don't continue those of the case above it, whatever its subject" {
  subject = each("x", `a / \ b`, "a      b", "a | b")
  procedures = parsed("case {subject}\n when a\n  b\n when c\n  d\n else\n  e\n".repeat(2))
  expect reads_as(draw(procedures, 80), procedures)
}

test "steps side by side are never drawn as one head" {
  left = each(`\ a`, `yes \ a`, `_\\host`, "\u{2572} a \\ bbb c")
  right = each("b /", "logs/; go/ on", "b / no", "b \u{2571} [T]")
  code = each(
    "if c\n x\n {left}\n x\nelse\n x\n {right}\n x",
    "case c\n when 1\n  x\n  {left}\n  x\n when 2\n  x\n  x\n  x\n else\n  x\n  {right}\n  x",
    "if c\n x\n {left}\n x\nelse\n x\n case d\n  when 1\n   x\n  when 2\n   x",
    "if c\n x\n repeat\n  {left}\n  x\n until d\nelse\n x\n {right}\n x\n x",
  )
  procedures = parsed(code)
  width = samples.least_width(procedures) + each(0, 4, 80)
  expect reads_as(draw(procedures, width), procedures)
}

test "a step that ends in a slash is quoted only beside one that begins as a head does" {
  expect draw(parsed("if c\n \\ a\nelse\n b /"), 80)[5] == `| \ a    | ` + "`b /' |"
  expect draw(parsed("if c\n cd \\\nelse\n b /"), 80)[5] == `| cd \   | b /   |`
}

const signs: List<Text> = ["`", "`", "'", "'", "|", `\`, "/", "~", " ", "n"]

test "every kind of label reads back, whatever bars, slashes and quotes it has" (seed: u64) {
  var rng = random.new(seed)
  for _ in 0..10 {
    var text = ""
    for _ in 0..=rng.below(8) { text.add(pick(edit rng, signs)) }
    if text.is_blank() { continue }
    for code in [
      "procedure @\n @",
      "if @\n @\n @\n @\nelse\n @\n @\n @",
      "case @\n when @\n  a\n when \\@\n  b",
      "while @\n repeat\n  a\n until @",
    ] {
      procedures = parsed(code.replace("@", text.trim()))
      for width in [samples.least_width(procedures), 80] {
        expect reads_as(draw(procedures, width), procedures)
      }
    }
  }
}

test "walls may meet a line in neighboring columns" {
  chart = draw(parsed("if a\n b\nrepeat\n repeat\n  c\n until d\nuntil e"), 18)
  expect chart.has("+---+---++-------+")
}

// Erases the borders in a rectangle, edges included, and leaves the text. Returns none if it has no
// border to erase.
fn torn(canvas: Canvas, tear: Frame) -> List<Text>? {
  var damaged = Canvas.new(canvas.rows[0].strokes.size), erased = 0
  for row, drawn in canvas.rows {
    for (column, text) in drawn.texts { damaged.write(row, column, text) }
    for column, stroke in drawn.strokes {
      is_torn = tear.top <= row <= tear.bottom and tear.left <= column <= tear.right
      if is_torn and stroke != ' ' { erased += 1 }
      damaged.stroke(row, column, if is_torn { ' ' } else { stroke })
    }
  }

  if erased == 0 { none } else { source.lines(damaged.lines().join("\n")) }
}

fn box_strokes(lines: [Text]) -> Int { lines.join("").bytes.count(byte => byte is '+' | '-' | '|') }

test "a torn chart is refused, or gives the same procedure with a warning" (seed: u64) {
  var rng = random.new(seed)
  procedures = [Procedure { name: none, body: samples.block(edit rng, 2) }]
  canvas = draw_chart(procedures[0].body, samples.least_width(procedures) + rng.below(20))
  for _ in 0..20 {
    // A patch is narrower than any chart. One that takes a whole box off the top or the bottom
    // leaves another chart, with nothing wrong in it.
    tear = random_area(edit rng, canvas.rows.size, canvas.rows[0].strokes.size, widest_patch: 8)
    lines = torn(canvas, tear) else continue
    var warnings = List<Warning>()
    found = reading.read(lines, edit warnings) catch _ { continue }
    expect samples.without_spots(found) == procedures

    // Slants are still whole without their flat parts or their tips, so those need no warning.
    expect warnings.is_empty() == (box_strokes(lines) == box_strokes(canvas.lines()))
  }
}
