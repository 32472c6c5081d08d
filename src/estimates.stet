// Says which side of a line a point or a rectangle is on, quickly and in F64. A bound on the
// rounding tells whether that answer can be trusted.

part proofs/estimates

import ./geometry { Point }

// Like `segments.side`, but also returns 0 if rounding leaves the answer in doubt.
pub fn clear_side(a: Point, b: Point, point: Point) -> Int {
  clear_sign((b.x - a.x) * (point.y - a.y), (b.y - a.y) * (point.x - a.x))
}

fn clear_sign(left: F64, right: F64) -> Int {
  error = rounding_error(left.abs(), right.abs())
  if left - right > error { 1 } else if right - left > error { -1 } else { 0 }
}

// The first term covers Shewchuk's bound on the rounding, and the second covers underflow. After an
// overflow, no difference is greater than this.
fn rounding_error(left: F64, right: F64) -> F64 { 4e-16 * (left + right) + 1e-300 }

// Returns the side that all of the rectangle from `low` to `high` is on, or 0 if that's in doubt.
pub fn rectangle_side(a: Point, b: Point, low: Point, high: Point) -> Int {
  claim every point: Point {
    if result != 0 and point.is_between(low, high) { clear_side(a, b, point) == result }
  }

  lefts = Span.of(b.x - a.x, low.y - a.y, high.y - a.y)
  rights = Span.of(b.y - a.y, low.x - a.x, high.x - a.x)
  prove every point: Point {
    if clear_sign_of_spans(lefts, rights) != 0 and point.is_between(low, high) {
      clear_side(a, b, point) == clear_sign_of_spans(lefts, rights)
    }
  } by {
    prove low.y - a.y <= point.y - a.y <= high.y - a.y
    prove low.x - a.x <= point.x - a.x <= high.x - a.x
    sign_is_shared(lefts, rights, (b.x - a.x) * (point.y - a.y), (b.y - a.y) * (point.x - a.x))
  }

  clear_sign_of_spans(lefts, rights)
}

fn clear_sign_of_spans(lefts: Span, rights: Span) -> Int {
  claim if result != 0 {
    lefts.magnitude().is_finite() and rights.magnitude().is_finite()
  }

  error = rounding_error(lefts.magnitude(), rights.magnitude())
  if lefts.least - rights.most > error {
    1
  } else if rights.least - lefts.most > error {
    -1
  } else {
    0
  }
}

// The range of a product. Rounding never swaps two numbers, so it's safe to try just the ends.
data Span { least: F64, most: F64 }

fn Span.of(factor: F64, from: F64, to: F64) -> Span {
  claim every number: F64 {
    if from <= number <= to and result.magnitude().is_finite() { result.has(factor * number) }
  }

  Span { least: min(factor * from, factor * to), most: max(factor * from, factor * to) }
}

spec fn Span.has(self, number: F64) -> Bool { @least <= number <= @most }

fn Span.magnitude(self) -> F64 { max(@least.abs(), @most.abs()) }
