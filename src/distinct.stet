// Puts the input in order of position, and sets its repeats aside. Every later step sees only that
// order, which is why a shuffle can't change the curves.

import ./geometry { Point }

// A point at the same position as an earlier one, which is its `original`.
pub data Duplicate<T> { point: T, original: T }

// `firsts` has the index of the first point at each position, in order of x and then y.
pub data Distinct { firsts: List<Int> = [], duplicates: List<Duplicate<Int>> = [] }

pub fn find(positions: [Point]) -> Distinct {
  var found = Distinct {}
  for index in positions.sorted_indexes((a, b) => a.is_before(b)) {
    if found.firsts.last() is some(original) and positions[original] == positions[index] {
      found.duplicates.push(Duplicate { point: index, original })
    } else {
      found.firsts.push(index)
    }
  }

  found
}

// Turns -0.0 into 0.0. They're the same position, but would give bearings that round differently.
pub fn without_negative_zero(point: Point) -> Point { Point { x: point.x + 0.0, y: point.y + 0.0 } }
