// A generic claim is only proved for the types and functions that it's given. This gives `join`,
// `Curves.map` and the shuffle a record like a caller's, and any function at all.

import ./dots { Curves, InvalidInput, Limits, Point }
import ./src/proofs/comparison

pub data Sample { name: Text, column: Int, weight: F64 }

pub fn join_samples(
  samples: [Sample],
  position: fn(Sample) -> Point,
  limits: Limits,
  pins: [Point],
) -> Curves<Sample> fails InvalidInput {
  dots.join(samples, position, limits, pins)
}

pub fn map_samples(curves: Curves<Sample>, convert: fn(Sample) -> Point) -> Curves<Point> {
  curves.map(convert)
}

pub proof fn shuffle_samples(
  given: [Sample],
  shuffled: [Sample],
  position: fn(Sample) -> Point,
  limits: Limits,
  pins: [Point],
  shuffled_pins: [Point],
) {
  require is_permutation(given, shuffled), is_permutation(pins, shuffled_pins)

  claim if dots.join(given, position, limits, pins) returns first
      and dots.join(shuffled, position, limits, shuffled_pins) returns second {
    comparison.curves_match(first, second, (a, b) => position(a) == position(b))
  }

  dots.shuffling_keeps_curves(given, shuffled, position, limits)
}
