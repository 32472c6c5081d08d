// If these differed by a rounding, a search could offer a link that's over the gap limit.
test "the rectangle of one point is just as far away as the point" (a: Point, b: Point) {
  if not (a.is_finite() and b.is_finite()) { return }
  for from in [b, Point { x: a.x, y: b.y }, Point { x: b.x, y: a.y }] {
    expect Bounds.around(a, a).distance_to(from) == geometry.distance(a, from)
  }
}
