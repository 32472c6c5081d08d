// Short ways for a test to write a point.

import /src/geometry { Point }

pub fn at(x: F64, y: F64) -> Point { Point { x, y } }

// Points on the x axis.
pub fn along(xs: [F64]) -> List<Point> { xs.map(x => at(x, 0.0)) }

// Turns a point counterclockwise around the origin, by an angle in radians.
pub fn turned(point: Point, angle: F64) -> Point {
  at(point.x * angle.cos() - point.y * angle.sin(), point.x * angle.sin() + point.y * angle.cos())
}

// A key that sorts points by x and then y.
pub fn place(point: Point) -> (F64, F64) { (point.x, point.y) }

// Each position once, in order.
pub fn distinct_of(points: [Point]) -> List<Point> {
  var distinct = points.sorted_by(place)
  distinct.dedup()
  distinct
}
