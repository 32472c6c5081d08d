// Slow, obvious geometry on coordinates that round. Each one is scaled up to a big whole number, so
// nothing here rounds, and nothing is shared with the package.

import big
import /src/geometry { Point }

// Enough for the last digit of any coordinate that the tests draw.
const scale = 128

pub fn whole(number: F64) -> big.Integer {
  scaled = number.ldexp(scale)
  if scaled != scaled.trunc() { panic("{number} is too small for the scale") }
  big.Integer.from_float(scaled) else panic("{number} is too large for the scale")
}

data Step { x: big.Integer, y: big.Integer }

fn Step.new(from: Point, to: Point) -> Step {
  Step { x: whole(to.x).sub(whole(from.x)), y: whole(to.y).sub(whole(from.y)) }
}

fn Step.along(self, other: Step) -> big.Integer { @x.mul(other.x).add(@y.mul(other.y)) }

pub fn is_within(a: Point, b: Point, distance: F64) -> Bool {
  Step(a, b).along(Step(a, b)).compare(whole(distance).pow(2)) <= 0
}

pub fn signed_area(a: Point, b: Point, c: Point) -> big.Integer {
  (first, second) = (Step(a, b), Step(a, c))
  first.x.mul(second.y).sub(first.y.mul(second.x))
}

fn is_strictly_between(a: Point, point: Point, b: Point) -> Bool {
  signed_area(a, b, point).is_zero() and Step(point, a).along(Step(point, b)).sign() < 0
}

// Whether the segments ab and cd have any point in common, other than an end of both.
pub fn segments_cross(a: Point, b: Point, c: Point, d: Point) -> Bool {
  // Most pairs are far apart, and comparing two floats is exact.
  if max(a.x, b.x) < min(c.x, d.x) or max(c.x, d.x) < min(a.x, b.x) { return false }
  if max(a.y, b.y) < min(c.y, d.y) or max(c.y, d.y) < min(a.y, b.y) { return false }

  if (a == c and b == d) or (a == d and b == c) { return true }
  if is_strictly_between(a, c, b) or is_strictly_between(a, d, b) { return true }
  if is_strictly_between(c, a, d) or is_strictly_between(c, b, d) { return true }

  cross_inside(a, b, c, d)
}

// Whether each of the segments ab and cd passes through the inside of the other.
pub fn cross_inside(a: Point, b: Point, c: Point, d: Point) -> Bool {
  signed_area(a, b, c).sign() * signed_area(a, b, d).sign() < 0
    and signed_area(c, d, a).sign() * signed_area(c, d, b).sign() < 0
}
