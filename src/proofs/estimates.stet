// Lemmas about the bound on rounding.

part of estimates

// A side that's clear for a rectangle is clear for each point in it.
proof fn sign_is_shared(lefts: Span, rights: Span, left: F64, right: F64) {
  require lefts.has(left), rights.has(right), clear_sign_of_spans(lefts, rights) != 0

  claim clear_sign(left, right) == clear_sign_of_spans(lefts, rights)

  error_grows(left.abs(), right.abs(), lefts.magnitude(), rights.magnitude())
  difference_grows(lefts.least, rights.most, left, right)
  difference_grows(rights.least, lefts.most, right, left)
}

proof fn error_grows(left: F64, right: F64, more_left: F64, more_right: F64) {
  require 0.0 <= left <= more_left, 0.0 <= right <= more_right

  claim 0.0 < rounding_error(left, right) <= rounding_error(more_left, more_right)

  prove left + right <= more_left + right <= more_left + more_right
}

proof fn difference_grows(a: F64, b: F64, more_a: F64, less_b: F64) {
  require a.is_finite(), b.is_finite(), more_a.is_finite(), less_b.is_finite()
  require a <= more_a, less_b <= b

  claim a - b <= more_a - less_b

  prove a - b <= more_a - b <= more_a - less_b
}
