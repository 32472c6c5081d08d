import /tests/points { at }

test "a pin marks the dot at exactly its position, whatever the sign of a zero" {
  dots = [at(0.0, 0.0), at(0.0, 1.0), at(1.0, 0.0), at(1.0, 1.0)]
  pins = [at(1.0, 1.0), at(-0.0, -0.0), at(1.0, 1.0), at(1.0, 5e-324)]
  expect mark(dots, pins) == [true, false, false, true]
  expect mark(dots, []) == [false, false, false, false]
  expect mark([], pins) == []
}

test "a pin that matches no dot marks none" {
  odd = each(-1.0, 0.5, 2.0, F64.nan(), F64.infinity(), -F64.infinity())
  pins = [at(odd, 0.0), at(0.0, odd), at(1.0, odd), at(odd, odd)]
  expect mark([at(0.0, 0.0), at(1.0, 0.0)], pins) == [false, false]
}

test "the search finds what trying every pin does" (points: List<Point>, others: List<Point>) {
  dots = distinct.find(points.filter(point => point.is_finite())).dots
  pins = others + points[points.size / 2..]
  expect mark(dots, pins) == dots.map(dot => pins.has(dot))
}
