// Lemmas that compare two calls, and that callers may use in their own proofs.

part of dots

// Of the points at one position, a shuffle may change which is on the curve. So this compares
// positions.
pub proof fn shuffling_keeps_pinned_curves<T: Copy>(
  given: [T],
  shuffled: [T],
  position: fn(T) -> Point,
  limits: Limits,
  pins: [Point],
  shuffled_pins: [Point],
) {
  require is_permutation(given, shuffled), is_permutation(pins, shuffled_pins)

  claim if join(given, position, limits, pins) returns first
      and join(shuffled, position, limits, shuffled_pins) returns second {
    comparison.curves_match(first, second, (a, b) => position(a) == position(b))
  } by {
    shuffling_keeps_pinned_indexes(
      given.map(position),
      shuffled.map(position),
      limits,
      pins,
      shuffled_pins,
    )
    spec by_index = join_indexes(given.map(position), limits, pins)
    spec by_other_index = join_indexes(shuffled.map(position), limits, shuffled_pins)
    spec first = join(given, position, limits, pins)
    spec second = join(shuffled, position, limits, shuffled_pins)
    points_take_their_places(first, by_index, given, second, by_other_index, shuffled, position)
  }
}

proof fn points_take_their_places<T>(
  first: Curves<T>,
  by_index: Curves<Int>,
  given: [T],
  second: Curves<T>,
  by_other_index: Curves<Int>,
  shuffled: [T],
  position: fn(T) -> Point,
) {
  require is_looked_up(by_index, first, given), is_looked_up(by_other_index, second, shuffled)
  require are_at_same_places(by_index, given.map(position), by_other_index, shuffled.map(position))

  claim comparison.curves_match(first, second, (a, b) => position(a) == position(b))
}

pub proof fn shuffling_keeps_pinned_indexes(
  given: [Point],
  shuffled: [Point],
  limits: Limits,
  pins: [Point],
  shuffled_pins: [Point],
) {
  require is_permutation(given, shuffled), is_permutation(pins, shuffled_pins)

  claim if join_indexes(given, limits, pins) returns first
      and join_indexes(shuffled, limits, shuffled_pins) returns second {
    are_at_same_places(first, given, second, shuffled)
  }

  if geometry.are_finite(given) {
    distinct.shuffling_keeps_dots(given, shuffled)
    pinning.shuffling_keeps_marks(distinct.find(given).dots, pins, shuffled_pins)
  }
}

// This and the next say the same of calls that give no pins.
pub proof fn shuffling_keeps_curves<T: Copy>(
  given: [T],
  shuffled: [T],
  position: fn(T) -> Point,
  limits: Limits,
) {
  require is_permutation(given, shuffled)

  claim if join(given, position, limits) returns first
      and join(shuffled, position, limits) returns second {
    comparison.curves_match(first, second, (a, b) => position(a) == position(b))
  }

  shuffling_keeps_pinned_curves(given, shuffled, position, limits, [], [])
}

pub proof fn shuffling_keeps_indexed_curves(given: [Point], shuffled: [Point], limits: Limits) {
  require is_permutation(given, shuffled)

  claim if join_indexes(given, limits) returns first
      and join_indexes(shuffled, limits) returns second {
    are_at_same_places(first, given, second, shuffled)
  }

  shuffling_keeps_pinned_indexes(given, shuffled, limits, [], [])
}

// Pins affect only the merging, so they change no answer at a merge distance of 0.
pub proof fn pins_need_a_merge_distance(positions: [Point], limits: Limits, pins: [Point]) {
  require limits.merge_distance == 0.0

  claim if join_indexes(positions, limits, pins) returns pinned
      and join_indexes(positions, limits) returns unpinned {
    identical(pinned, unpinned)
  }
}
