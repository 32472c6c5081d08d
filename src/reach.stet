// Says which points are close to each other, one pair or two whole rectangles at a time.

import ./bounds { Bounds }
import ./geometry { Point }

pub data Reach { distance: F64 }

// Whether the two points are close. A length is never less than its sides, so testing those changes
// no answer. It lets a proof see that a search may skip what's outside a square.
pub fn Reach.spans(self, a: Point, b: Point) -> Bool {
  (a.x - b.x).abs() <= @distance
    and (a.y - b.y).abs() <= @distance
    and geometry.distance(a, b) <= @distance
}

// Returns false only if no point of the rectangle is close to `from`.
pub fn Reach.may_span(self, from: Point, bounds: Bounds) -> Bool {
  from.x - bounds.high.x <= @distance
    and from.y - bounds.high.y <= @distance
    and from.x - bounds.low.x >= -@distance
    and from.y - bounds.low.y >= -@distance
}

// Returns true only if each point of one rectangle is close to each point of the other.
pub fn Reach.spans_all(self, a: Bounds, b: Bounds) -> Bool {
  dx = max(a.high.x - b.low.x, b.high.x - a.low.x)
  dy = max(a.high.y - b.low.y, b.high.y - a.low.y)
  geometry.length(dx, dy) + @margin() <= @distance
}

// Returns true only if no point of one rectangle is close to any point of the other.
pub fn Reach.spans_none(self, a: Bounds, b: Bounds) -> Bool {
  dx = max(max(a.low.x - b.high.x, b.low.x - a.high.x), 0.0)
  dy = max(max(a.low.y - b.high.y, b.low.y - a.high.y), 0.0)
  geometry.length(dx, dy) - @margin() > @distance
}

// At ordinary sizes, longer sides never give a shorter length, so the corners of two rectangles
// settle even an exact tie. Where `length` turns to hypot, that can be off in the last digit.
fn Reach.margin(self) -> F64 {
  if 1e-130 < @distance < 1e130 { 0.0 } else { 4.0 * (@distance - @distance.nextafter(0.0)) }
}
