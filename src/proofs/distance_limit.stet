// Lemmas about which points a limit spans, given how floats round.

part of distance_limit

pub proof fn spans_either_way(limit: DistanceLimit, a: Point, b: Point) {
  require a.is_finite(), b.is_finite()

  claim limit.spans(a, b) == limit.spans(b, a)

  prove identical(difference(a.x, b.x), difference(b.x, a.x))
  prove identical(difference(a.y, b.y), difference(b.y, a.y))
}

pub proof fn canonical_keeps_span(limit: DistanceLimit, a: Point, b: Point) {
  require a.is_finite(), b.is_finite()

  claim limit.spans(a.canonical(), b.canonical()) == limit.spans(a, b)

  prove identical(difference(a.canonical().x, b.canonical().x), difference(a.x, b.x))
  prove identical(difference(a.canonical().y, b.canonical().y), difference(a.y, b.y))
}

pub proof fn zero_spans_no_gap(limit: DistanceLimit, a: Point, b: Point) {
  require limit.most == 0.0, a.is_finite(), b.is_finite(), a != b

  claim not limit.spans(a, b)
}

// No number in a range is nearer than the range's end.
proof fn gap_is_least(from: F64, to: F64, low: F64, high: F64) {
  claim if from.is_finite() and to.is_finite() and low <= to <= high {
    (from <= high or from - high <= difference(from, to))
      and (low <= from or low - from <= difference(from, to))
  }

  if not (from.is_finite() and to.is_finite() and low <= to <= high) { return }
  if high < from { prove from - high <= from - to }
  if from < low { prove low - from <= to - from }
}
