import random
import ./pseudocode
import ./samples

const ship_code: [u8] = embed "../examples/ship.pseudo"
const ship_chart: [u8] = embed "../examples/ship.txt"

fn parsed(text: [u8]) -> List<Procedure> { pseudocode.read(source.lines(text)) }

test "the example is drawn as it's shown" {
  expect draw(parsed(ship_code), 50).join("\n") + "\n" == ship_chart.utf8_lossy()
}

test "a chart is no wider than it needs to be" {
  expect draw(parsed("pay now"), Int.max_value()) == ["+---------+", "| pay now |", "+---------+"]
}

test "the check on each chart notices another label, branch, nesting or kind of loop" {
  chart = draw(parsed("if a\n while b\n  c\n  d"), 80)
  other = each(
    "if a\n while b\n  c\n  e",
    "if a\n pass\nelse\n while b\n  c\n  d",
    "if a\n while b\n  c\n d",
    "if a\n repeat\n  c\n  d\n while b",
  )
  expect not reads_as(chart, parsed(other))
}

test "a procedure is the same after pseudocode and a chart, at any width that's accepted" (
  seed: u64,
  spare: u8,
) {
  var rng = random.new(seed)
  body = samples.block(edit rng, 3)
  procedures = [Procedure { name: none, body }, Procedure { name: samples.label(edit rng), body }]
  expect procedure.without_spots(parsed(pseudocode.write(procedures))) == procedures

  least = samples.least_width(procedures)
  expect draw(procedures, least - 1) fails TooNarrow { .. }
  for width in [least, least + 1, least + spare] {
    lines = source.lines(draw(procedures, width).join("\n"))
    var warnings = List<Warning>()
    expect procedure.without_spots(reading.read(lines, edit warnings)) == procedures
    expect lines.all(line => labels.width(line) <= width)
  }
}

test "a later choice's divider doesn't continue an earlier one in the same column" {
  code = each("if a\n b\nif c\n d", "if a\n bbbbbbbbb\nwhile c\n if d\n  e")
  expect reads_as(draw(parsed(code), 80), parsed(code))
}

test "walls may meet a line in neighboring columns" {
  chart = draw(parsed("if a\n b\nrepeat\n repeat\n  c\n until d\nuntil e"), 18)
  expect chart.has("+---+---++-------+")
}
