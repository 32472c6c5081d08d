// Lemmas about how geometry's floats round.

part of geometry

// A side that's clear for a rectangle is clear for each point in it.
proof fn sign_is_shared(lefts: Span, rights: Span, left: F64, right: F64) {
  require lefts.has(left), rights.has(right), clear_sign_of_spans(lefts, rights) != 0

  claim clear_sign(left, right) == clear_sign_of_spans(lefts, rights)

  error_grows(left.abs(), right.abs(), lefts.magnitude(), rights.magnitude())
  difference_grows(lefts.least, rights.most, left, right)
  difference_grows(rights.least, lefts.most, right, left)
}

proof fn error_grows(left: F64, right: F64, more_left: F64, more_right: F64) {
  require 0.0 <= left <= more_left, 0.0 <= right <= more_right

  claim 0.0 < rounding_error(left, right) <= rounding_error(more_left, more_right)

  prove left + right <= more_left + right <= more_left + more_right
}

proof fn difference_grows(a: F64, b: F64, more_a: F64, less_b: F64) {
  require a.is_finite(), b.is_finite(), more_a.is_finite(), less_b.is_finite()
  require a <= more_a, less_b <= b

  claim a - b <= more_a - less_b

  prove a - b <= more_a - b <= more_a - less_b
}

// The sign of a zero changes no length, turn or crossing.
pub proof fn canonical_keeps_distance(a: Point, b: Point) {
  claim identical(distance(a.canonical(), b.canonical()), distance(a, b))

  difference_ignores_zero_sign(a.x, b.x)
  difference_ignores_zero_sign(a.y, b.y)
}

pub proof fn canonical_keeps_turn(from: Point, at: Point, to: Point) {
  claim identical(turn(from.canonical(), at.canonical(), to.canonical()), turn(from, at, to))

  canonical_keeps_bearing(at, from)
  canonical_keeps_bearing(at, to)
}

proof fn canonical_keeps_bearing(from: Point, to: Point) {
  claim identical(bearing(from.canonical(), to.canonical()), bearing(from, to))

  difference_ignores_zero_sign(to.x, from.x)
  difference_ignores_zero_sign(to.y, from.y)
}

proof fn difference_ignores_zero_sign(a: F64, b: F64) {
  claim identical((unsigned_zero(a) - unsigned_zero(b)).abs(), (a - b).abs())
  claim identical(unsigned_zero(a) - unsigned_zero(b) + 0.0, a - b + 0.0)
}

pub proof fn canonical_keeps_apart(a: Point, b: Point, c: Point, d: Point) {
  require a.is_finite(), b.is_finite(), c.is_finite(), d.is_finite()

  claim are_apart(a.canonical(), b.canonical(), c.canonical(), d.canonical())
    == are_apart(a, b, c, d)

  // A segment's ends are canonical anyway.
  prove identical(Segment(a.canonical(), b.canonical()), Segment(a, b))
    and identical(Segment(c.canonical(), d.canonical()), Segment(c, d))
}

pub proof fn direction_is_ignored(a: Point, b: Point) {
  require a.is_finite(), b.is_finite()

  claim identical(Segment(a, b), Segment(b, a))
}

pub proof fn crossing_is_mutual(first: Segment, second: Segment) {
  require not first.crosses(second)

  about first.is_clear_of(second)
  claim first.is_clear_of(second)
}
