// Says which points are within some distance of each other, one pair or two whole rectangles at a
// time. That's the merge distance when merging, and a new link's length when looking for swaps.

part proofs/distance_limit

import ./bounds { Bounds }
import ./geometry { Point }

pub data DistanceLimit { most: F64 }

// This is just `geometry.distance(a, b) <= @most`, but written so that a proof can see that the
// order of the points makes no difference, and that both lie in a square.
pub fn DistanceLimit.spans(self, a: Point, b: Point) -> Bool {
  (dx, dy) = (difference(a.x, b.x), difference(a.y, b.y))
  dx <= @most and dy <= @most and geometry.length(dx, dy) <= @most
}

// The same, for two indexes into `points`.
pub spec fn DistanceLimit.spans_between(self, points: [Point], a: Int, b: Int) -> Bool {
  0 <= a < points.size and 0 <= b < points.size and @spans(points[a], points[b])
}

fn difference(a: F64, b: F64) -> F64 { max(a, b) - min(a, b) }

// Returns false only if no point of the rectangle is within the limit of `from`.
pub fn DistanceLimit.may_span(self, from: Point, bounds: Bounds) -> Bool {
  claim every point: Point {
    if from.is_finite() and point.is_finite() and bounds.has(point) and @spans(from, point) {
      result
    }
  } by {
    gap_is_least(from.x, point.x, bounds.low.x, bounds.high.x)
    gap_is_least(from.y, point.y, bounds.low.y, bounds.high.y)
  }

  (from.x <= bounds.high.x or from.x - bounds.high.x <= @most)
    and (from.y <= bounds.high.y or from.y - bounds.high.y <= @most)
    and (bounds.low.x <= from.x or bounds.low.x - from.x <= @most)
    and (bounds.low.y <= from.y or bounds.low.y - from.y <= @most)
}

// Returns true only if each point of one rectangle is within the limit of each point of the other.
pub fn DistanceLimit.spans_all(self, a: Bounds, b: Bounds) -> Bool {
  dx = max(a.high.x - b.low.x, b.high.x - a.low.x)
  dy = max(a.high.y - b.low.y, b.high.y - a.low.y)
  geometry.length(dx, dy) + @margin() <= @most
}

// Returns true only if no point of one rectangle is within the limit of any point of the other.
pub fn DistanceLimit.spans_none(self, a: Bounds, b: Bounds) -> Bool {
  dx = max(max(a.low.x - b.high.x, b.low.x - a.high.x), 0.0)
  dy = max(max(a.low.y - b.high.y, b.low.y - a.high.y), 0.0)
  geometry.length(dx, dy) - @margin() > @most
}

// At ordinary sizes, longer sides never give a shorter length, so the corners of two rectangles
// settle even an exact tie. Where `length` turns to hypot, that can be off in the last digit.
fn DistanceLimit.margin(self) -> F64 {
  if 1e-130 < @most < 1e130 { 0.0 } else { 4.0 * (@most - @most.nextafter(0.0)) }
}
