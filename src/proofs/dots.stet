// Lemmas that compare two calls, and that callers may use in their own proofs.
//
// No list that code can hold is longer than `Size.max_items()`. The package's own proof takes that
// for granted, but a program that adds the package can only use a lemma that says so.

part of dots

// The order in which points and pins are given makes no difference to `join`. Of the points at one
// position, a shuffle may change which is on the curve, so this compares positions. The pins aren't
// parameters, since a lemma's can't have defaults, and callers that have no pins give none.
pub proof fn shuffling_keeps_curves<T: Copy>(
  given: [T],
  shuffled: [T],
  position: fn(T) -> Point,
  limits: Limits,
) {
  require is_permutation(given, shuffled)

  claim every pins: [Point] {
    every shuffled_pins: [Point] {
      if is_permutation(pins, shuffled_pins)
          and join(given, position, limits, pins) returns first
          and join(shuffled, position, limits, shuffled_pins) returns second {
        comparison.curves_match(first, second, (a, b) => position(a) == position(b))
      }
    }
  } by {
    shuffling_keeps_indexed_curves(given.map(position), shuffled.map(position), limits)
    spec by_index = join_indexes(given.map(position), limits, pins)
    spec by_other_index = join_indexes(shuffled.map(position), limits, shuffled_pins)
    spec first = join(given, position, limits, pins)
    spec second = join(shuffled, position, limits, shuffled_pins)
    points_take_their_places(first, by_index, given, second, by_other_index, shuffled, position)
  }

  // This is only one case of that claim, but a caller's proof can't always find it there.
  claim if join(given, position, limits) returns first
      and join(shuffled, position, limits) returns second {
    comparison.curves_match(first, second, (a, b) => position(a) == position(b))
  }
}

proof fn points_take_their_places<T>(
  first: Curves<T>,
  by_index: Curves<Int>,
  given: [T],
  second: Curves<T>,
  by_other_index: Curves<Int>,
  shuffled: [T],
  position: fn(T) -> Point,
) {
  require is_looked_up(by_index, first, given), is_looked_up(by_other_index, second, shuffled)
  require are_at_same_places(by_index, given.map(position), by_other_index, shuffled.map(position))

  claim comparison.curves_match(first, second, (a, b) => position(a) == position(b))
}

// The order makes no difference to `join_indexes` either.
pub proof fn shuffling_keeps_indexed_curves(given: [Point], shuffled: [Point], limits: Limits) {
  require is_permutation(given, shuffled)

  claim every pins: [Point] {
    every shuffled_pins: [Point] {
      if given.size <= Size.max_items()
          and is_permutation(pins, shuffled_pins)
          and join_indexes(given, limits, pins) returns first
          and join_indexes(shuffled, limits, shuffled_pins) returns second {
        are_at_same_places(first, given, second, shuffled)
      }
    }
  } by {
    distinct.shuffling_keeps_dots(given, shuffled)
    pinning.shuffling_keeps_marks(distinct.find(given).dots, pins, shuffled_pins)
  }
}

// Pins affect only the merging, so they change no answer at a merge distance of 0.
pub proof fn pins_need_a_merge_distance(positions: [Point], limits: Limits, pins: [Point]) {
  require limits.merge_distance == 0.0

  claim if join_indexes(positions, limits, pins) returns pinned
      and join_indexes(positions, limits) returns unpinned {
    identical(pinned, unpinned)
  }
}
