// Random choices that the generated tests share.
import random
import ./grid { Frame }

pub fn pick<T: Copy>(edit rng: random.Rng, items: [T]) -> T {
  rng.choice(items) else panic("there is nothing to pick from")
}

// Returns an area to damage in a chart of the given size, edges included. It runs along a row, runs
// down a column, or is a patch of at most `widest_patch` columns.
pub fn random_area(edit rng: random.Rng, rows: Int, columns: Int, widest_patch: Int) -> Frame {
  top = rng.below(rows)
  left = rng.below(columns)
  (down, across) = match rng.below(3) {
    0 => (0, rng.below(40))
    1 => (rng.below(12), 0)
    else => (rng.below(4), rng.below(widest_patch))
  }

  Frame { top, bottom: min(top + down, rows - 1), left, right: min(left + across, columns - 1) }
}
