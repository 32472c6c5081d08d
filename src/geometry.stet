// Points in the plane, and the lengths, angles and sides between them.

part proofs/geometry

import big

pub data Point { x: F64, y: F64 }

pub fn Point.is_finite(self) -> Bool { @x.is_finite() and @y.is_finite() }

pub spec fn are_finite(points: [Point]) -> Bool {
  every point in points { point.is_finite() }
}

// The same position, with 0.0 for -0.0. Equal points then have the very same bits.
pub fn Point.canonical(self) -> Point { Point { x: unsigned_zero(@x), y: unsigned_zero(@y) } }

fn unsigned_zero(number: F64) -> F64 {
  if number == 0.0 { 0.0 } else { number }
}

// Orders points by x and then by y. Along any one line, that's the order in which they lie.
pub fn Point.is_before(self, other: Point) -> Bool {
  @x < other.x or (@x == other.x and @y < other.y)
}

pub fn distance(a: Point, b: Point) -> F64 { length((a.x - b.x).abs(), (a.y - b.y).abs()) }

pub fn length(dx: F64, dy: F64) -> F64 {
  square = dx * dx + dy * dy

  // hypot is slower, so it's kept for squares that would overflow or lose their digits.
  if 1e-280 < square < 1e280 { square.sqrt() } else { dx.hypot(dy) }
}

// These four treat a point as the step to it from the origin.
pub fn Point.minus(self, other: Point) -> Point { Point { x: @x - other.x, y: @y - other.y } }
pub fn Point.dot(self, other: Point) -> F64 { @x * other.x + @y * other.y }
pub fn Point.turned_left(self) -> Point { Point { x: -@y, y: @x } }

pub fn Point.unit(self) -> Point {
  // A tiny step is scaled up first, since its length would have few digits.
  scale = max(@x.abs(), @y.abs())
  (x, y) = (@x / scale, @y / scale)
  size = length(x, y)
  Point { x: x / size, y: y / size }
}

// Returns the direction from one point to another, from -180 to 180 degrees.
pub fn bearing(from: Point, to: Point) -> F64 {
  // Adding zero turns -0.0 into 0.0, so that equal positions give the very same bearing.
  (to.y - from.y + 0.0).atan2(to.x - from.x + 0.0).to_degrees()
}

// Returns how far a path turns at a point that has neighbors on these two bearings. It's 0 degrees
// if the path goes straight on, and 180 if it doubles back.
pub fn turn_between(first: F64, second: F64) -> F64 { (180.0 - (first - second).abs()).abs() }

pub fn turn(from: Point, at: Point, to: Point) -> F64 {
  turn_between(bearing(at, from), bearing(at, to))
}

// Returns 1 if `point` is left of the line from a to b, -1 if it's right of it, and 0 if it's on
// it. The answer is exact for any finite points.
pub fn side(a: Point, b: Point, point: Point) -> Int {
  estimate = clear_side(a, b, point)
  if estimate != 0 { estimate } else { exact_side(a, b, point) }
}

// Whether each of the segments ab and cd passes through the inside of the other.
pub fn cross_inside(a: Point, b: Point, c: Point, d: Point) -> Bool {
  side(a, b, c) * side(a, b, d) < 0 and side(c, d, a) * side(c, d, b) < 0
}

// Like `side`, but also returns 0 if rounding leaves the answer in doubt.
fn clear_side(a: Point, b: Point, point: Point) -> Int {
  clear_sign((b.x - a.x) * (point.y - a.y), (b.y - a.y) * (point.x - a.x))
}

fn clear_sign(left: F64, right: F64) -> Int {
  error = rounding_error(left.abs(), right.abs())
  if left - right > error { 1 } else if right - left > error { -1 } else { 0 }
}

// The first term covers Shewchuk's bound on the rounding, and the second covers underflow. After an
// overflow, no difference is greater than this.
fn rounding_error(left: F64, right: F64) -> F64 { 4e-16 * (left + right) + 1e-300 }

pub spec fn Point.is_between(self, low: Point, high: Point) -> Bool {
  low.x <= @x <= high.x and low.y <= @y <= high.y
}

// Returns the side that all of the rectangle from `low` to `high` is on, or 0 if that's in doubt.
pub fn rectangle_side(a: Point, b: Point, low: Point, high: Point) -> Int {
  claim every point: Point {
    if result != 0 and point.is_between(low, high) { clear_side(a, b, point) == result }
  }

  lefts = Span.of(b.x - a.x, low.y - a.y, high.y - a.y)
  rights = Span.of(b.y - a.y, low.x - a.x, high.x - a.x)
  prove every point: Point {
    if clear_sign_of_spans(lefts, rights) != 0 and point.is_between(low, high) {
      clear_side(a, b, point) == clear_sign_of_spans(lefts, rights)
    }
  } by {
    prove low.y - a.y <= point.y - a.y <= high.y - a.y
    prove low.x - a.x <= point.x - a.x <= high.x - a.x
    sign_is_shared(lefts, rights, (b.x - a.x) * (point.y - a.y), (b.y - a.y) * (point.x - a.x))
  }

  clear_sign_of_spans(lefts, rights)
}

fn clear_sign_of_spans(lefts: Span, rights: Span) -> Int {
  claim if result != 0 {
    lefts.magnitude().is_finite() and rights.magnitude().is_finite()
  }

  error = rounding_error(lefts.magnitude(), rights.magnitude())
  if lefts.least - rights.most > error {
    1
  } else if rights.least - lefts.most > error {
    -1
  } else {
    0
  }
}

// The range of a product. Rounding never swaps two numbers, so it's safe to try just the ends.
data Span { least: F64, most: F64 }

fn Span.of(factor: F64, from: F64, to: F64) -> Span {
  claim every number: F64 {
    if from <= number <= to and result.magnitude().is_finite() { result.has(factor * number) }
  }

  Span { least: min(factor * from, factor * to), most: max(factor * from, factor * to) }
}

spec fn Span.has(self, number: F64) -> Bool { @least <= number <= @most }
fn Span.magnitude(self) -> F64 { max(@least.abs(), @most.abs()) }

fn exact_side(a: Point, b: Point, point: Point) -> Int {
  left = exact_difference(b.x, a.x).times(exact_difference(point.y, a.y))
  right = exact_difference(b.y, a.y).times(exact_difference(point.x, a.x))
  left.minus(right).digits.sign()
}

// The number digits * 2^exponent.
type Unrounded { digits: big.Integer, exponent: Int }

fn Unrounded.new(number: F64) -> Unrounded {
  (fraction, exponent) = number.frexp()
  digits = fraction.ldexp(53).to_int() else panic("coordinates are finite")
  Unrounded { digits: big.Integer.from_int(digits), exponent: exponent - 53 }
}

fn exact_difference(a: F64, b: F64) -> Unrounded { Unrounded(a).minus(Unrounded(b)) }

fn Unrounded.minus(self, other: Unrounded) -> Unrounded {
  exponent = min(@exponent, other.exponent)
  digits = @digits.shl(@exponent - exponent).sub(other.digits.shl(other.exponent - exponent))
  Unrounded { digits, exponent }
}

fn Unrounded.times(self, other: Unrounded) -> Unrounded {
  Unrounded { digits: @digits.mul(other.digits), exponent: @exponent + other.exponent }
}

// The straight stretch between two different points. `start` is before `end`.
pub type Segment { pub readonly start: Point, pub readonly end: Point }

pub fn Segment.new(a: Point, b: Point) -> Segment {
  (start, end) = if a.is_before(b) { (a, b) } else { (b, a) }
  Segment { start: start.canonical(), end: end.canonical() }
}

// Returns true if the two have any point in common, other than an end of both.
pub fn Segment.crosses(self, other: Segment) -> Bool {
  if not (@start.is_before(other.end) and other.start.is_before(@end)) { return false }
  if @is_below(other) or other.is_below(self) { return false }

  // Either side would do here. Asking both lets a proof see that the order makes no difference.
  if @start == other.start { return @side_of(other.end) == 0 and other.side_of(@end) == 0 }
  if @end == other.end {
    return @side_of(other.start) == 0 and other.side_of(@start) == 0
  }

  @meets_line_of(other) and other.meets_line_of(self)
}

fn Segment.is_below(self, other: Segment) -> Bool {
  max(@start.y, @end.y) < min(other.start.y, other.end.y)
}

fn Segment.side_of(self, point: Point) -> Int { side(@start, @end, point) }

fn Segment.meets_line_of(self, other: Segment) -> Bool {
  other.side_of(@start) * other.side_of(@end) <= 0
}

pub spec fn Segment.is_clear_of(self, other: Segment) -> Bool {
  crossing_verdict(self, other) != true and crossing_verdict(other, self) != true
}

// Big integers aren't proved to return, and to a proof this is none if they don't.
fn crossing_verdict(first: Segment, second: Segment) -> Bool? { first.crosses(second) }

// Whether the segments ab and cd have no point in common, other than an end of both.
pub spec fn are_apart(a: Point, b: Point, c: Point, d: Point) -> Bool {
  opaque
  Segment(a, b).is_clear_of(Segment(c, d))
}
