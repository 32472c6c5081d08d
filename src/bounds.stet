// Upright rectangles, and quick tests that let a search pass over all that's in one.

import ./estimates
import ./geometry { Point }
import ./segments { Segment }

// `low` has the least x and y, and `high` has the greatest.
pub data Bounds { low: Point, high: Point }

pub spec fn Bounds.has(self, point: Point) -> Bool { point.is_between(@low, @high) }

pub spec fn Bounds.holds(self, segment: Segment) -> Bool {
  @has(segment.start) and @has(segment.end)
}

pub spec fn Bounds.covers(self, other: Bounds) -> Bool {
  @low.x <= other.low.x
    and @low.y <= other.low.y
    and other.high.x <= @high.x
    and other.high.y <= @high.y
}

// False if it's inside out, or has a NaN.
pub spec fn Bounds.is_valid(self) -> Bool { @low.x <= @high.x and @low.y <= @high.y }

pub fn Bounds.at(point: Point) -> Bounds { Bounds { low: point, high: point } }
pub fn Bounds.around(a: Point, b: Point) -> Bounds { Bounds.at(a).union(Bounds.at(b)) }

pub fn Bounds.union(self, other: Bounds) -> Bounds {
  Bounds {
    low: Point { x: min(@low.x, other.low.x), y: min(@low.y, other.low.y) },
    high: Point { x: max(@high.x, other.high.x), y: max(@high.y, other.high.y) },
  }
}

pub fn Bounds.is_wide(self) -> Bool { @high.x - @low.x >= @high.y - @low.y }

// The length of its longer side.
pub fn Bounds.extent(self) -> F64 { max(@high.x - @low.x, @high.y - @low.y) }

pub fn Bounds.distance_to(self, point: Point) -> F64 {
  dx = max(max(@low.x - point.x, point.x - @high.x), 0.0)
  dy = max(max(@low.y - point.y, point.y - @high.y), 0.0)
  if dx == 0.0 { dy } else if dy == 0.0 { dx } else { geometry.length(dx, dy) }
}

// Returns false only if the segment misses the rectangle, and so crosses nothing that's in it.
pub fn Bounds.may_meet(self, segment: Segment) -> Bool {
  claim every other: Segment {
    if not result and @holds(other) { segment.is_clear_of(other) }
  }

  (start, end) = (segment.start, segment.end)
  if end.x < @low.x or @high.x < start.x { return false }
  if max(start.y, end.y) < @low.y or @high.y < min(start.y, end.y) { return false }

  // A long, slanting segment misses most of its own rectangle, so try its line too.
  estimates.rectangle_side(start, end, @low, @high) == 0
}
