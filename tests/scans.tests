// Draws scatters such as a scanner gives. Their coordinates round, so distances almost tie and
// points are almost in line.

import random
import /src/geometry { Point }
import ./points { at, turned }

pub type Scan = tenths | slanted_lines | one_line | turned_lattice

// Returns `count` points, most of which are a few tenths from their neighbors.
pub fn Scan.draw(self, edit rng: random.Rng, count: Size) -> List<Point> {
  origin = [0.0, -0.3, 1000.1][rng.below(3)]
  (across, up) = (rng.between(1, 3), rng.between(-3, 3))
  angle = 0.1 * F64(rng.below(16))
  List.filled_by(count, _ => {
    (i, j) = (rng.below(8), rng.below(6))
    Point { x, y } = match self {
      :tenths => at(tenths(edit rng, i), tenths(edit rng, j))
      :slanted_lines => at(0.1 * F64(i * across), 0.1 * F64(i * up + j % 3))
      :one_line => at(tenths(edit rng, (i + 8 * j) * across), tenths(edit rng, (i + 8 * j) * up))
      :turned_lattice => turned(at(0.1 * F64(i), 0.1 * F64(j)), angle)
    }

    Point { x: either_zero(edit rng, origin + x), y: either_zero(edit rng, origin + y) }
  })
}

// The two ways often differ in the last digit, as 3 * 0.1 and 3 / 10 do.
fn tenths(edit rng: random.Rng, count: Int) -> F64 {
  if rng.chance(0.5) { F64(count) * 0.1 } else { F64(count) / 10.0 }
}

fn either_zero(edit rng: random.Rng, number: F64) -> F64 {
  if number == 0.0 and rng.chance(0.5) { -number } else { number }
}
