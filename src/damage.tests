// Damages the borders of sketches, and leaves their text as it is. No step may be moved, merged or
// lost by that.
import random
import ./grid { Frame }
import ./procedure
import ./reading
import ./sketches { Cell, Sketch }
import ./source { Warning }

fn is_border(cell: Cell) -> Bool { cell.role is not :blank | :text }

// Damage runs along a row, runs down a column, or covers a patch that's narrower than any box. A
// wider one could take away a whole box, which leaves another chart with nothing wrong in it.
fn random_area(edit rng: random.Rng, sketch: Sketch) -> Frame {
  top = rng.below(sketch.rows.size)
  left = rng.below(sketch.rows[0].size)
  (down, across) = match rng.below(3) {
    0 => (0, rng.below(40))
    1 => (rng.below(12), 0)
    else => (rng.below(4), rng.below(5))
  }

  bottom = min(top + down, sketch.rows.size - 1)
  Frame { top, bottom, left, right: min(left + across, sketch.rows[0].size - 1) }
}

fn erase(edit rng: random.Rng, edit sketch: Sketch) {
  area = random_area(edit rng, sketch)
  for edit row in sketch.rows[area.top..area.bottom + 1] {
    for edit cell in row[area.left..area.right + 1] {
      if is_border(cell) { cell = Cell {} }
    }
  }
}

fn expect_no_misreading(seed: u64, damage: fn(edit random.Rng, edit Sketch)) {
  var rng = random.new(seed)
  sketch = sketches.new(edit rng, rng.between(1, 2))
  for _ in 0..20 {
    var damaged = copy sketch, warnings = List<Warning>()
    damage(edit rng, edit damaged)
    found = reading.read(damaged.lines(), edit warnings) catch _ { continue }

    // All that's left of an erased line without tees is an empty row, which gets a warning.
    if not sketch.has_tees and warnings.any(warning => warning.concern is :blank_row) { continue }
    expect procedure.without_spots(found) == sketch.procedures
  }
}

test "a chart with an erased border is refused, or gives the same procedure" (seed: u64) {
  expect_no_misreading(seed, erase)
}
