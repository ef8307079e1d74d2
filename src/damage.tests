// Damages the borders of sketches, and leaves their text as it is. No step may be moved, merged or
// lost by that.
import random
import ./chance { pick, random_area }
import ./grid { Frame }
import ./reading
import ./samples
import ./sketches { Cell, Sketch }
import ./source { Problem, Warning }

// A patch is narrower than any box. A wider one could take away a whole box, which leaves another
// chart with nothing wrong in it.
fn area_in(edit rng: random.Rng, sketch: Sketch) -> Frame {
  random_area(edit rng, sketch.rows.size, sketch.rows[0].size, widest_patch: 5)
}

fn erase(edit rng: random.Rng, edit sketch: Sketch) {
  area = area_in(edit rng, sketch)
  for edit row in sketch.rows[area.top..area.bottom + 1] {
    for edit cell in row[area.left..area.right + 1] {
      if cell.is_border() { cell = Cell {} }
    }
  }
}

const keys = "x0o=_~.*#:!^<>'\u{2014}\u{2013}\u{2212}\u{203e}·•█-|+/\\"

// Types one character over the borders in an area. Inside a line, it may leave regular gaps.
fn overtype(edit rng: random.Rng, edit sketch: Sketch) {
  area = area_in(edit rng, sketch)
  key = pick(edit rng, keys.char_list())
  gap_every = if rng.chance(0.3) { rng.between(2, 6) } else { Int.max_value() }
  for edit row in sketch.rows[area.top..area.bottom + 1] {
    for at in area.left..=area.right {
      if not row[at].is_border() { continue }

      // Dashes over a wall and the corner at its end leave a sound box, with a dash in its label.
      if key == '-' and area.top < area.bottom and row[at].role is :corner { continue }

      is_inside = row[at].role is :line and row[at - 1].role is :line and row[at + 1].role is :line
      row[at].glyph = if is_inside and at % gap_every == 0 { " " } else { "{key}" }
    }
  }
}

// Adds or deletes spaces or dashes in a few rows, which pushes the rest of each row along.
fn shift(edit rng: random.Rng, edit sketch: Sketch) {
  top = rng.below(sketch.rows.size)
  bottom = min(top + pick(edit rng, [1, 1, 2, 5]), sketch.rows.size)
  column = rng.below(sketch.rows[0].size)
  distance = pick(edit rng, [1, 1, 2, 3, 8])
  is_added = rng.chance(0.5)
  for edit row in sketch.rows[top..bottom] {
    at = column + (row[column..].find_where(cell => cell.role is :blank | :line) else continue)
    filler = row[at]
    for _ in 0..distance {
      if is_added { row.insert(at, filler) } else if row.get(at) == filler { row.remove(at) }
    }
  }
}

// Deletes all but the text from a stretch of a row that has some, which pulls the text to the left.
fn close_up(edit rng: random.Rng, edit sketch: Sketch) {
  rows = List.filled_by(sketch.rows.size, at => at)
  with_text = rows.filter(at => sketch.rows[at].any(cell => cell.role is :text))
  if with_text.is_empty() { return }
  at = pick(edit rng, with_text)
  var row = copy sketch.rows[at]
  from = rng.below(row.size)
  to = min(from + pick(edit rng, [2, 4, 10, row.size]), row.size)
  for column in reverse from..to {
    // A label keeps the spaces between its words.
    parts_words = row[column].role is :blank
      and row.get(column - 1)?.role == :text
      and row.get(column + 1)?.role == :text
    if row[column].role is not :text and not parts_words { row.remove(column) }
  }

  // A label's own '+' that takes a corner's place leaves a sound chart, with a ragged edge.
  for column, cell in row {
    if cell == Cell { glyph: "+", role: :text } and sketch.rows[at][column].role is :corner {
      return
    }
  }

  sketch.rows[at] = row
}

// Deletes the line break after a row, and perhaps puts a space in its place.
fn join_rows(edit rng: random.Rng, edit sketch: Sketch) {
  at = rng.below(sketch.rows.size - 1)
  next = sketch.rows.remove(at + 1)
  sketch.rows[at] += List.filled(rng.below(2), Cell {}) + next
}

const doodles: List<Text> = ["|", "│", "_|_", "--", "---", "─┬─", "===", "....", "- -", `\ /`]

// Draws a few strokes between a pair of slants, in a row that has none of the condition.
fn doodle(edit rng: random.Rng, edit sketch: Sketch) {
  strokes = pick(edit rng, doodles).char_list()
  for edit row in sketch.rows {
    left =
      row.find_where(cell => cell.role is :slant and cell.glyph is `\` | "\u{2572}") else continue
    room = row[left + 1..].find_where(cell => cell.role is not :blank) else panic("slants pair up")
    if row[left + 1 + room].role is :text or room < strokes.size or rng.chance(0.5) { continue }
    start = left + 1 + rng.below(room - strokes.size + 1)
    for at, stroke in strokes { row[start + at].glyph = "{stroke}" }
  }
}

// Moves a stretch of one wall sideways, into the space beside it. It takes at most one corner
// along, since a wall that's moved with both its ends makes another sound chart.
fn nudge(edit rng: random.Rng, edit sketch: Sketch) {
  top = rng.below(sketch.rows.size)
  bottom = min(top + 1 + rng.below(6), sketch.rows.size)
  columns = List.filled_by(sketch.rows[top].size, at => at)
  walls = columns.filter(at => sketch.rows[top][at].role is :wall | :corner | :slant)
  if walls.is_empty() { return }
  from = pick(edit rng, walls)
  to = from + pick(edit rng, [-2, -1, 1, 2])
  var corners = 0
  for edit row in sketch.rows[top..bottom] {
    if row[from].role is :corner { corners += 1 }
    if corners > 1 { return }
    if to < 0 or to >= row.size or row[from].role is not :wall | :corner | :slant { continue }
    if row[min(from, to)..max(from, to) + 1].count(cell => cell.role is not :blank | :line) == 1 {
      row.swap(from, to)
    }
  }
}

fn expect_no_misreading(seed: u64, damage: fn(edit random.Rng, edit Sketch)) {
  var rng = random.new(seed)
  sketch = sketches.new(edit rng, rng.between(1, 2))
  for _ in 0..20 {
    var damaged = copy sketch, warnings = List<Warning>()
    damage(edit rng, edit damaged)
    found = reading.read(damaged.lines(), edit warnings) catch _ { continue }
    expect samples.without_spots(found) == sketch.procedures
  }
}

test "a chart with an erased border is refused, or gives the same procedure" (seed: u64) {
  expect_no_misreading(seed, erase)
}

test "a chart with an overtyped border is refused, or gives the same procedure" (seed: u64) {
  expect_no_misreading(seed, overtype)
}

test "a chart with shifted rows is refused, or gives the same procedure" (seed: u64) {
  expect_no_misreading(seed, shift)
}

test "a chart with a wall out of line is refused, or gives the same procedure" (seed: u64) {
  expect_no_misreading(seed, nudge)
}

test "a chart with a row closed up is refused, or gives the same procedure" (seed: u64) {
  expect_no_misreading(seed, close_up)
}

test "a chart with strokes between its slants is refused, or gives the same procedure" (seed: u64) {
  expect_no_misreading(seed, doodle)
}

test "a choice that has lost the line below its labels is refused" (seed: u64) {
  var rng = random.new(seed), warnings = List<Warning>()
  sketch = sketches.new(edit rng, rng.between(1, 2))
  for row in sketch.choice_lines {
    var lines = sketch.lines()
    lines.remove(row)
    expect reading.read(lines, edit warnings) fails Problem { .. }
  }
}

test "a chart with two rows joined is refused" (seed: u64) {
  var rng = random.new(seed), warnings = List<Warning>()
  var sketch = sketches.new(edit rng, rng.between(1, 2))
  join_rows(edit rng, edit sketch)
  expect reading.read(sketch.lines(), edit warnings) fails Problem { .. }
}

test "a chart that has lost its first or last rows is refused, unless its cut end has a '+'" (
  seed: u64,
) {
  var rng = random.new(seed), warnings = List<Warning>()
  lines = sketches.new(edit rng, rng.between(1, 2)).lines()
  for cut in 1..lines.size - 1 {
    // A '+' doesn't show whether its wall goes on, so a cut there may leave a sound chart.
    if lines[cut].trim().starts_with("+") { continue }
    expect reading.read(lines[..cut + 1], edit warnings) fails Problem { .. }
    expect reading.read(lines[cut..], edit warnings) fails Problem { .. }
  }
}

// What's left of a cut chart may lack corners, but it's sound if each row ends in a border.
fn has_border_in(sketch: Sketch, column: Int) -> Bool {
  sketch.rows.all(row => row[column].role is :wall | :corner | :line or row[column].glyph == "|")
}

test "a chart that's cut at an edge is refused, unless it's the same or still sound" (seed: u64) {
  var rng = random.new(seed), warnings = List<Warning>()
  sketch = sketches.new(edit rng, rng.below(3))
  last = sketch.rows[0].size - 1
  for column in 0..=last {
    if has_border_in(sketch, column) { continue }
    for (left, right) in [(0, column), (column, last)] {
      cut = Sketch { ..sketch, rows: sketch.rows.map(row => copy row[left..right + 1]) }
      found = reading.read(cut.lines(), edit warnings) catch _ { continue }
      expect samples.without_spots(found) == sketch.procedures
    }
  }
}
