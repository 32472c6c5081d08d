// If these differed by a rounding, a search could offer a link that's over the gap limit.
test "the rectangle of one point is just as far away as the point" (a: Point, b: Point) {
  if not (a.is_finite() and b.is_finite()) { return }
  for from in [b, Point { x: a.x, y: b.y }, Point { x: b.x, y: a.y }] {
    expect Bounds.at(a).distance_to(from) == geometry.distance(a, from)
  }
}

// The claim on `may_meet` would hold if it never ruled anything out, but searches would be slow.
test "a slanting segment misses the rectangles beside its line" {
  segment = Segment(Point { x: 0.0, y: 0.0 }, Point { x: 9.0, y: 9.0 })
  (x, y, meets) = each((1.0, 3.0, false), (3.0, 1.0, false), (1.0, 2.0, true), (2.0, 1.0, true))
  expect Bounds.around(Point { x, y }, Point { x: x + 1.0, y: y + 1.0 }).may_meet(segment) == meets
}
