// Lemmas that a crossing depends on neither direction, nor order, nor the sign of a zero.

part of segments

pub proof fn direction_is_ignored(a: Point, b: Point) {
  require a.is_finite(), b.is_finite()

  claim identical(Segment(a, b), Segment(b, a))
}

pub proof fn crossing_is_mutual(first: Segment, second: Segment) {
  require not first.crosses(second)

  about first.is_clear_of(second)
  claim first.is_clear_of(second)
}

pub proof fn canonical_keeps_apart(a: Point, b: Point, c: Point, d: Point) {
  require a.is_finite(), b.is_finite(), c.is_finite(), d.is_finite()

  claim are_apart(a.canonical(), b.canonical(), c.canonical(), d.canonical())
    == are_apart(a, b, c, d)

  // A segment's ends are canonical anyway.
  prove identical(Segment(a.canonical(), b.canonical()), Segment(a, b))
    and identical(Segment(c.canonical(), d.canonical()), Segment(c, d))
}
