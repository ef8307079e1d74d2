import random
import ./procedure { Statement }
import ./reading
import ./sketches { Sketch }
import ./source { Warning }

// Leaves out the text of heads, which the bars below are typed into.
fn nesting(block: [Statement]) -> Text {
  parts = block.map(statement => match statement.shape {
    :step => statement.label
    :choice(yes, no) => "if({nesting(yes)})({nesting(no)})"
    :case(branches) => "case" + branches.map(branch => "({nesting(branch.body)})").join("")
    :test_first(body) | :test_last(body) => "loop({nesting(body)})"
  })

  parts.join(", ")
}

// Types a bar into each row of a condition or a subject that crosses the column.
fn type_bars(edit sketch: Sketch, column: Int) {
  for edit row in sketch.rows {
    left = row[..column + 1].find_last_where(cell => cell.is_border()) else continue
    right = column + (row[column..].find_where(cell => cell.is_border()) else continue)
    if row[left].glyph is `\` | "\u{2572}" and row[left..right].any(cell => cell.role is :text) {
      // Half of a wide character can't be typed over.
      if row[column].glyph != "" and row[column + 1].glyph != "" { row[column].glyph = "|" }
    }
  }
}

test "bars in its heads get a chart refused, or leave its steps and nesting alone" (seed: u64) {
  var rng = random.new(seed), warnings = List<Warning>()
  for _ in 0..5 {
    sketch = sketches.new(edit rng, rng.between(1, 2))
    for column in 0..sketch.rows[0].size {
      if not sketch.rows.any(row => row[column].role is :corner) { continue }
      var barred = copy sketch
      type_bars(edit barred, column)
      found = reading.read(barred.lines(), edit warnings) catch _ { continue }
      expect nesting(found[0].body) == nesting(sketch.procedures[0].body)
    }
  }
}
