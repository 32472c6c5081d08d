import /tests/points { at }

test "a distance is right at any scale" {
  scale = 1.0.ldexp(each(-1070, -600, 0, 600, 1020))
  expect distance(at(0.0, 4.0 * scale), at(3.0 * scale, 0.0)) == 5.0 * scale
}

test "a turn runs from 0 for straight on to 180 for straight back" {
  (x, y, degrees) = each((1.0, 0.0, 0.0), (1.0, 1.0, 45.0), (0.0, -1.0, 90.0), (-2.0, 0.0, 180.0))
  expect turn(at(-1.0, 0.0), at(0.0, 0.0), at(x, y)).is_near(degrees, 1e-12)
  expect turn(at(x, y), at(0.0, 0.0), at(-1.0, 0.0)).is_near(degrees, 1e-12)
}

test "the sign of a zero doesn't change a bearing" {
  expect bearing(at(0.0, each(0.0, -0.0)), at(-1.0, each(0.0, -0.0))) == 180.0
}

test "a distance and a turn are the same from either direction" (a: Point, b: Point, c: Point) {
  if not (a.is_finite() and b.is_finite() and c.is_finite()) { return }
  expect distance(a, b) == distance(b, a) and turn(a, b, c) == turn(c, b, a)
}
