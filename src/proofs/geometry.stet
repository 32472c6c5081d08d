// Lemmas that the sign of a zero changes no length or turn.

part of geometry

pub proof fn canonical_keeps_distance(a: Point, b: Point) {
  claim identical(distance(a.canonical(), b.canonical()), distance(a, b))

  difference_ignores_zero_sign(a.x, b.x)
  difference_ignores_zero_sign(a.y, b.y)
}

pub proof fn canonical_keeps_turn(from: Point, at: Point, to: Point) {
  claim identical(turn(from.canonical(), at.canonical(), to.canonical()), turn(from, at, to))

  canonical_keeps_bearing(at, from)
  canonical_keeps_bearing(at, to)
}

proof fn canonical_keeps_bearing(from: Point, to: Point) {
  claim identical(bearing(from.canonical(), to.canonical()), bearing(from, to))

  difference_ignores_zero_sign(to.x, from.x)
  difference_ignores_zero_sign(to.y, from.y)
}

proof fn difference_ignores_zero_sign(a: F64, b: F64) {
  claim identical((unsigned_zero(a) - unsigned_zero(b)).abs(), (a - b).abs())
  claim identical(unsigned_zero(a) - unsigned_zero(b) + 0.0, a - b + 0.0)
}
