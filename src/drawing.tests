// Tests that a drawn chart fits its width and reads back. quoting.tests has the rules for quotes.
import random
import server/scenarios { CommandResult, run_command }
import ./chance { random_area }
import ./grid { Frame }
import ./main { with_tool }
import ./pseudocode
import ./samples

const ship_code: [u8] = embed "../examples/ship.pseudo"
const ship_chart: [u8] = embed "../examples/ship.txt"

pub fn parsed(text: [u8]) -> List<Procedure> { pseudocode.read(text) }

test "the example is drawn as it's shown" {
  expect draw(parsed(ship_code), 50).join("\n") + "\n" == ship_chart.utf8_lossy()
}

test "a case is drawn as a case box, and read back" with scenarios {
  code = """
    case payment method
      when card
        take the money
      when invoice
        send a bill
      otherwise
        reject it

    """
  drawn = """
    +------------------------------------------+
    |\\             payment method             /|
    | \\______________________________________/ |
    | card           | invoice     | otherwise |
    +----------------+-------------+-----------+
    | take the money | send a bill | reject it |
    +----------------+-------------+-----------+

    """
  with_tool(() => {
    expect run_command("draw", input: code) == CommandResult { stdout: drawn }
    expect run_command("read", input: drawn) == CommandResult { stdout: code }
  })
}

test "a chart is no wider than it needs to be" {
  expect draw(parsed("pay now"), Int.max_value()) == ["+---------+", "| pay now |", "+---------+"]
}

test "the check on each chart notices another label, branch, nesting or kind of loop" {
  chart = draw(parsed("if a\n while b\n  c\n  d"), 80)
  other = each(
    "if a\n while b\n  c\n  e",
    "if a\n pass\nelse\n while b\n  c\n  d",
    "if a\n while b\n  c\n d",
    "if a\n repeat\n  c\n  d\n while b",
  )
  expect not reads_as(chart, parsed(other))
}

test "a procedure is the same after pseudocode and a chart, at any width that's accepted" (
  seed: u64,
  spare: u8,
) {
  var rng = random.new(seed)
  body = samples.block(edit rng, 3)
  procedures = [Procedure { name: none, body }, Procedure { name: samples.label(edit rng), body }]
  expect samples.without_spots(parsed(pseudocode.write(procedures))) == procedures

  least = samples.least_width(procedures)
  expect draw(procedures, least - 1) fails TooNarrow { .. }
  for width in [least, least + 1, least + spare] {
    lines = source.lines(draw(procedures, width).join("\n"))
    var warnings = List<Warning>()
    expect samples.without_spots(reading.read(lines, edit warnings)) == procedures
    expect lines.all(line => labels.width(line) <= width)
  }
}

// Walls that could be taken for one another.

test "a later choice's divider doesn't continue an earlier one in the same column" {
  code = each("if a\n b\nif c\n d", "if a\n bbbbbbbbb\nwhile c\n if d\n  e")
  expect reads_as(draw(parsed(code), 80), parsed(code))
}

test "a label's bar doesn't continue the wall of a loop below it" {
  label = each("a|b", "'|b", "a' | b")
  procedures = parsed("case x\n when {label}\n  repeat\n   a\n  until b\n else\n  c")
  expect reads_as(draw(procedures, 80), procedures)
}

test "a case's walls don't continue those of the case above it, whatever its subject" {
  subject = each("x", `a / \ b`, "a      b", "a | b")
  procedures = parsed("case {subject}\n when a\n  b\n when c\n  d\n else\n  e\n".repeat(2))
  expect reads_as(draw(procedures, 80), procedures)
}

test "walls may meet a line in neighboring columns" {
  chart = draw(parsed("if a\n b\nrepeat\n repeat\n  c\n until d\nuntil e"), 18)
  expect chart.has("+---+---++-------+")
}

// Drawn charts that are torn.

// Erases the borders in a rectangle, edges included, and leaves the text. Returns none if it has no
// border to erase.
fn torn(canvas: Canvas, tear: Frame) -> List<Text>? {
  var damaged = Canvas.new(canvas.rows[0].strokes.size), erased = 0
  for row, drawn in canvas.rows {
    for (column, text) in drawn.texts { damaged.write(row, column, text) }
    for column, stroke in drawn.strokes {
      is_torn = tear.top <= row <= tear.bottom and tear.left <= column <= tear.right
      if is_torn and stroke != ' ' { erased += 1 }
      damaged.stroke(row, column, if is_torn { ' ' } else { stroke })
    }
  }

  if erased == 0 { none } else { source.lines(damaged.lines().join("\n")) }
}

fn box_strokes(lines: [Text]) -> Int { lines.join("").bytes.count(byte => byte is '+' | '-' | '|') }

test "a torn chart is refused, or gives the same procedure with a warning" (seed: u64) {
  var rng = random.new(seed)
  procedures = [Procedure { name: none, body: samples.block(edit rng, 2) }]
  canvas = draw_chart(procedures[0].body, samples.least_width(procedures) + rng.below(20))
  for _ in 0..20 {
    // A patch is narrower than any chart. One that takes a whole box off the top or the bottom
    // leaves another chart, with nothing wrong in it.
    tear = random_area(edit rng, canvas.rows.size, canvas.rows[0].strokes.size, widest_patch: 8)
    lines = torn(canvas, tear) else continue
    var warnings = List<Warning>()
    found = reading.read(lines, edit warnings) catch _ { continue }
    expect samples.without_spots(found) == procedures

    // Slants are still whole without their flat parts or their tips, so those need no warning.
    expect warnings.is_empty() == (box_strokes(lines) == box_strokes(canvas.lines()))
  }
}
