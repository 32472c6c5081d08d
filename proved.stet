// A generic claim is only proved for the types and functions that it's given. This gives `join`,
// `Curves.map` and the shuffle a record like a caller's, and any function at all.

import ./dots { Curves, InvalidInput, Limits, Point }
import ./src/matching

pub data Sample { name: Text, column: Int, weight: F64 }

pub fn join_samples(
  samples: [Sample],
  position: fn(Sample) -> Point,
  limits: Limits,
) -> Curves<Sample> fails InvalidInput {
  dots.join(samples, position, limits)
}

pub fn map_samples(curves: Curves<Sample>, convert: fn(Sample) -> Point) -> Curves<Point> {
  curves.map(convert)
}

pub proof fn shuffle_samples(
  given: [Sample],
  shuffled: [Sample],
  position: fn(Sample) -> Point,
  limits: Limits,
) {
  require is_permutation(given, shuffled)

  claim if dots.join(given, position, limits) returns first
      and dots.join(shuffled, position, limits) returns second {
    matching.curves_match(first, second, (a, b) => position(a) == position(b))
  }

  dots.shuffling_keeps_curves(given, shuffled, position, limits)
}
