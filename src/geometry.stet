// Points in the plane, and the lengths and angles between them.

part proofs/geometry

pub data Point { x: F64, y: F64 }

pub fn Point.is_finite(self) -> Bool { @x.is_finite() and @y.is_finite() }

pub spec fn are_finite(points: [Point]) -> Bool {
  every point in points { point.is_finite() }
}

// The same position, with 0.0 for -0.0. Equal points then have the very same bits.
pub fn Point.canonical(self) -> Point { Point { x: unsigned_zero(@x), y: unsigned_zero(@y) } }

fn unsigned_zero(number: F64) -> F64 {
  if number == 0.0 { 0.0 } else { number }
}

// Orders points by x and then by y. Along any one line, that's the order in which they lie.
pub fn Point.is_before(self, other: Point) -> Bool {
  @x < other.x or (@x == other.x and @y < other.y)
}

pub spec fn Point.is_between(self, low: Point, high: Point) -> Bool {
  low.x <= @x <= high.x and low.y <= @y <= high.y
}

pub fn distance(a: Point, b: Point) -> F64 { length((a.x - b.x).abs(), (a.y - b.y).abs()) }

pub fn length(dx: F64, dy: F64) -> F64 {
  square = dx * dx + dy * dy

  // hypot is slower, so it's kept for squares that would overflow or lose their digits.
  if 1e-280 < square < 1e280 { square.sqrt() } else { dx.hypot(dy) }
}

// These four treat a point as the step to it from the origin.
pub fn Point.minus(self, other: Point) -> Point { Point { x: @x - other.x, y: @y - other.y } }
pub fn Point.dot(self, other: Point) -> F64 { @x * other.x + @y * other.y }
pub fn Point.turned_left(self) -> Point { Point { x: -@y, y: @x } }

pub fn Point.unit(self) -> Point {
  // A tiny step is scaled up first, since its length would have few digits.
  scale = max(@x.abs(), @y.abs())
  (x, y) = (@x / scale, @y / scale)
  size = length(x, y)
  Point { x: x / size, y: y / size }
}

// Returns the direction from one point to another, from -180 to 180 degrees.
pub fn bearing(from: Point, to: Point) -> F64 {
  // Adding zero turns -0.0 into 0.0, so that equal positions give the very same bearing.
  (to.y - from.y + 0.0).atan2(to.x - from.x + 0.0).to_degrees()
}

// Returns how far a path turns at a point that has neighbors on these two bearings. It's 0 degrees
// if the path goes straight on, and 180 if it doubles back.
pub fn turn_between(first: F64, second: F64) -> F64 { (180.0 - (first - second).abs()).abs() }

pub fn turn(from: Point, at: Point, to: Point) -> F64 {
  turn_between(bearing(at, from), bearing(at, to))
}
