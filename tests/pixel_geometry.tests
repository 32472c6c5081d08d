// Slow, obvious geometry on whole numbers, which the tests compare the real code with.

import /src/geometry { Point }

pub data Pixel { x: Int, y: Int }

// The grid is small so that generated points often tie, repeat and line up.
pub type GridLine = Int where 0 <= it <= 7
pub data Cell { x: GridLine, y: GridLine }

pub fn Cell.pixel(self) -> Pixel { Pixel { x: @x, y: @y } }
pub fn Cell.point(self) -> Point { @pixel().point() }
pub fn Pixel.point(self) -> Point { Point { x: F64(@x), y: F64(@y) } }

pub fn squared_distance(a: Pixel, b: Pixel) -> Int { (a.x - b.x).pow(2) + (a.y - b.y).pow(2) }

pub fn signed_area(a: Pixel, b: Pixel, c: Pixel) -> Int {
  (b.x - a.x) * (c.y - a.y) - (b.y - a.y) * (c.x - a.x)
}

fn is_strictly_between(a: Pixel, point: Pixel, b: Pixel) -> Bool {
  signed_area(a, b, point) == 0
    and (a.x - point.x) * (b.x - point.x) + (a.y - point.y) * (b.y - point.y) < 0
}

// Whether the segments ab and cd have any point in common, other than an end of both.
pub fn segments_cross(a: Pixel, b: Pixel, c: Pixel, d: Pixel) -> Bool {
  if (a == c and b == d) or (a == d and b == c) { return true }
  if is_strictly_between(a, c, b) or is_strictly_between(a, d, b) { return true }
  if is_strictly_between(c, a, d) or is_strictly_between(c, b, d) { return true }

  signed_area(a, b, c).sign() * signed_area(a, b, d).sign() < 0
    and signed_area(c, d, a).sign() * signed_area(c, d, b).sign() < 0
}
