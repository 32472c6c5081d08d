// Proves that the order in which points are given makes no difference to the curves.

part of dots

// Of the points at one position, a shuffle may change which is on the curve. So this compares
// positions.
pub proof fn shuffling_keeps_curves<T: Copy>(
  given: [T],
  shuffled: [T],
  position: fn(T) -> Point,
  limits: Limits,
) {
  require is_permutation(given, shuffled)

  claim if join(given, position, limits) returns first
      and join(shuffled, position, limits) returns second {
    matching.curves_match(first, second, (a, b) => position(a) == position(b))
  } by {
    shuffling_keeps_indexed_curves(given.map(position), shuffled.map(position), limits)
    spec by_index = join_indexes(given.map(position), limits)
    spec by_other_index = join_indexes(shuffled.map(position), limits)
    spec first = join(given, position, limits)
    spec second = join(shuffled, position, limits)
    points_take_their_places(first, by_index, given, second, by_other_index, shuffled, position)
  }
}

proof fn points_take_their_places<T>(
  first: Curves<T>,
  by_index: Curves<Int>,
  given: [T],
  second: Curves<T>,
  by_other_index: Curves<Int>,
  shuffled: [T],
  position: fn(T) -> Point,
) {
  require is_looked_up(by_index, first, given), is_looked_up(by_other_index, second, shuffled)
  require are_at_same_places(by_index, given.map(position), by_other_index, shuffled.map(position))

  claim matching.curves_match(first, second, (a, b) => position(a) == position(b))
}

pub proof fn shuffling_keeps_indexed_curves(given: [Point], shuffled: [Point], limits: Limits) {
  require is_permutation(given, shuffled)

  claim if join_indexes(given, limits) returns first
      and join_indexes(shuffled, limits) returns second {
    are_at_same_places(first, given, second, shuffled)
  }

  if geometry.are_finite(given) { distinct.shuffling_keeps_dots(given, shuffled) }
}

// Whether two sets of curves, each by indexes into its own points, run through the same positions.
pub spec fn are_at_same_places(
  first: Curves<Int>,
  firsts: [Point],
  second: Curves<Int>,
  seconds: [Point],
) -> Bool {
  matching.curves_match(first, second, (a, b) => {
    0 <= a < firsts.size and 0 <= b < seconds.size and firsts[a] == seconds[b]
  })
}
