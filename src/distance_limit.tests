import random

test "a limit spans two points just when a link could join them" (a: Point, b: Point, other: F64) {
  if not (a.is_finite() and b.is_finite()) { return }
  for from in [b, Point { x: a.x, y: b.y }, Point { x: b.x, y: a.y }] {
    length = geometry.distance(a, from)
    for distance in [other, length, length.nextafter(0.0)] {
      expect DistanceLimit { most: distance }.spans(a, from) == (length <= distance)
      expect DistanceLimit { most: distance }.spans(from, a) == (length <= distance)
    }
  }
}

// `length` changes its formula at 1e-140 and 1e140.
test "what's said of a rectangle at the very limit is true of its corners" {
  limit = DistanceLimit { most: each(1.0, 0.1, 1e-140, 1e140, 1e-200, 1e200, 1e-320) }
  origin = Point { x: 0.0, y: 0.0 }
  var rng = random.new(1)
  for _ in 0..50_000 {
    angle = 1.5 * rng.float()
    low = Point { x: limit.most * angle.cos(), y: limit.most * angle.sin() }
    high = Point { ..low, x: low.x.nextafter(F64.infinity()) }
    (here, there) = (Bounds.at(origin), Bounds.around(low, high))
    for corner in [low, high] {
      if limit.spans_all(here, there) { expect limit.spans(origin, corner) }
      if limit.spans_none(here, there) { expect not limit.spans(origin, corner) }
    }
  }
}

// Otherwise the points of two such clusters would be compared a pair at a time.
test "two clusters whose distances all tie are settled at once" {
  left = Bounds.around(Point { x: 0.0, y: 0.0 }, Point { x: 0.0, y: 1e-12 })
  right = Bounds.around(Point { x: 1.0, y: 0.0 }, Point { x: 1.0, y: 1e-12 })
  expect DistanceLimit { most: 1.0 }.spans_all(left, right)
  expect DistanceLimit { most: 1.0.nextafter(0.0) }.spans_none(left, right)
}
