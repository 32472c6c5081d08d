// Puts the input in order of position, and sets its repeats aside. Every later step sees only that
// order, which is why a shuffle can't change the curves.

part proofs/distinct

import ./geometry { Point }

// A point at the same position as an earlier one, which is its `original`.
pub data Duplicate<T> { point: T, original: T }

// `dots` has the distinct positions, in order, and `firsts` has the index of the first point at
// each.
pub data Distinct {
  dots: List<Point> = [],
  firsts: List<Int> = [],
  duplicates: List<Duplicate<Int>> = [],
}

pub spec fn count_among(duplicates: [Duplicate<Int>], index: Int) -> Int {
  duplicates.count(each => each.point == index)
}

pub fn find(positions: [Point]) -> Distinct {
  require every point in positions { point.is_finite() }

  claim every index in result.firsts { 0 <= index < positions.size }
  claim identical(result.dots, result.firsts.map(index => positions[index].canonical()))
  claim is_rising(result.dots) and covers(result.dots, positions) and covers(positions, result.dots)
  claim every j in 0..result.firsts.size {
    every i in 0..j {
      positions[result.firsts[i]].is_before(positions[result.firsts[j]])
    }
  }

  claim every a in result.firsts {
    every b in result.firsts { a == b or positions[a] != positions[b] }
  }

  claim every each in result.duplicates {
    0 <= each.original < each.point < positions.size
      and positions[each.point] == positions[each.original]
      and result.firsts.has(each.original)
  }

  claim every index: Int {
    result.firsts.count_of(index) + count_among(result.duplicates, index)
      == Int(0 <= index < positions.size)
  }

  var found = Distinct {}
  order = positions.sorted_indexes((a, b) => a.is_before(b))
  prove is_strict_weak_order(positions, (a, b) => a.is_before(b))
  for done, index in order {
    invariant every each in order[..done] {
      any first in found.firsts { positions[first] == positions[each] }
    }

    invariant every each in found.firsts { order[..done].has(each) }
    invariant every j in 0..found.firsts.size {
      every i in 0..j {
        positions[found.firsts[i]].is_before(positions[found.firsts[j]])
      }
    }

    invariant every each: Int {
      found.firsts.count_of(each) + count_among(found.duplicates, each)
        == Int(order[..done].has(each))
    }

    if found.firsts.last() is some(original) and positions[original] == positions[index] {
      found.duplicates.push(Duplicate { point: index, original })
    } else {
      found.firsts.push(index)
    }
  }

  // Which of 0.0 and -0.0 came first mustn't reach the later steps.
  found.dots = found.firsts.map(index => positions[index].canonical())

  found
}

pub spec fn is_rising(dots: [Point]) -> Bool {
  every j in 0..dots.size {
    every i in 0..j { dots[i].is_before(dots[j]) }
  }
}

spec fn covers(whole: [Point], some_points: [Point]) -> Bool {
  every point in some_points {
    any other in whole { other == point }
  }
}
