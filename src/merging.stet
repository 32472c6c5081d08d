// Of dots that lie close together, keeps some and merges the rest into those. Two dots are close if
// they're at most the merge distance apart.

import ./box_tree { PointTree }
import ./distance_limit { DistanceLimit, spans_either_way, zero_spans_no_gap }
import ./distinct
import ./geometry { Point }

// A point that was left off the curves, and the nearest one that was kept.
pub data Merged<T> { point: T, keeper: T }

pub fn Merged.map<T, U>(self, convert: fn(T) -> U) -> Merged<U> {
  Merged { point: convert(@point), keeper: convert(@keeper) }
}

pub spec fn count_among(merged: [Merged<Int>], dot: Int) -> Int {
  merged.count(each => each.point == dot)
}

// Both lists name dots by their indexes, and are in order.
pub data Outcome { kept: List<Int> = [], merged: List<Merged<Int>> = [] }

// The dots have to be distinct and in order of position, which is the order that breaks ties.
pub fn merge(dots: [Point], is_pinned: [Bool], merge_distance: DistanceLimit) -> Outcome {
  proved require geometry.are_finite(dots), distinct.is_rising(dots), is_pinned.size == dots.size

  claim every dot: Int {
    result.kept.count_of(dot) + count_among(result.merged, dot) == Int(0 <= dot < dots.size)
  }

  claim every dot in result.kept { 0 <= dot < dots.size }
  claim result.kept.all_distinct(dot => dot)
  claim every each in result.merged {
    result.kept.has(each.keeper) and merge_distance.spans_between(dots, each.keeper, each.point)
  }

  claim every a in result.kept {
    every b in result.kept { a == b or not merge_distance.spans_between(dots, a, b) }
  }

  claim every each in result.merged {
    if is_pinned[each.point] {
      any kept in result.kept {
        is_pinned[kept] and merge_distance.spans_between(dots, kept, each.point)
      }
    }
  }

  claim if merge_distance.most == 0.0 {
    result.merged.is_empty() and result.kept == range_list(0, dots.size)
  }

  if merge_distance.most == 0.0 {
    prove every a in 0..dots.size {
      every b in 0..dots.size {
        if a != b { not merge_distance.spans(dots[a], dots[b]) }
      }
    } by {
      zero_spans_no_gap(merge_distance, dots[a], dots[b])
    }

    return Outcome { kept: List.filled_by(dots.size, dot => dot) }
  }

  keepers = find_keepers(dots, is_pinned, merge_distance)
  var outcome = Outcome {}
  for dot, found in keepers {
    // Each dot so far is in exactly one of the two lists.
    invariant every each: Int {
      outcome.kept.count_of(each) + count_among(outcome.merged, each) == Int(0 <= each < dot)
    }

    invariant every each in outcome.kept { 0 <= each < dot and keepers[each] == each }

    invariant every each in outcome.merged {
      0 <= each.point < dot and keepers[each.point] == each.keeper and each.keeper != each.point
    }

    keeper = found else panic("each dot has had its turn")
    if keeper == dot {
      outcome.kept.push(dot)
    } else {
      outcome.merged.push(Merged { point: dot, keeper })
    }
  }

  prove every dot in 0..dots.size {
    if keepers[dot] == dot { outcome.kept.has(dot) }
  }

  outcome
}

// Whether each dot that has a keeper is close to it, and all that's close to a kept dot is merged.
spec fn are_sound(keepers: [Int?], dots: [Point], merge_distance: DistanceLimit) -> Bool {
  keepers.size == dots.size
    and (every dot in 0..dots.size {
      if keepers[dot] is some(keeper) and keeper != dot {
        merge_distance.spans_between(dots, keeper, dot) and keepers[keeper] == keeper
      }
    })
    and every kept in 0..dots.size {
      every dot in 0..dots.size {
        if keepers[kept] == kept and dot != kept and merge_distance.spans_between(dots, kept, dot) {
          keepers[dot] is not none and keepers[dot] != dot
        }
      }
    }
}

// Returns the nearest kept dot to each dot. One that's kept is its own keeper.
fn find_keepers(dots: [Point], is_pinned: [Bool], merge_distance: DistanceLimit) -> List<Int?> {
  proved require geometry.are_finite(dots), is_pinned.size == dots.size

  claim are_sound(result, dots, merge_distance)
  claim every dot in 0..dots.size {
    if is_pinned[dot] and result[dot] != dot {
      any kept in 0..dots.size {
        result[kept] == kept and is_pinned[kept] and merge_distance.spans_between(dots, kept, dot)
      }
    }
  }

  tree = PointTree(dots, _ => true)

  // The sort is stable, so equal crowds stay in order of position.
  crowds = tree.crowds(merge_distance)
  var order = List.filled_by(dots.size, dot => dot)
  order.sort_by_int(dot => -crowds[dot])

  // Only kept dots search. They're far apart, so few of them find any one dot, even in a blob.
  var keepers = List<Int?>.filled(dots.size, none)

  // The pinned dots go first, so that only another pinned one can merge them.
  for done, dot in order {
    // So far only pinned dots are kept, and each one that has had its turn has a keeper.
    invariant are_sound(keepers, dots, merge_distance)
    invariant every each in 0..dots.size {
      if keepers[each] == each { is_pinned[each] }
    }

    invariant every each in order[..done] {
      if is_pinned[each] { keepers[each] is not none }
    }

    if is_pinned[dot] and keepers[dot] is none {
      keep(dot, tree.close_to(dots, dot, merge_distance), edit keepers, dots, merge_distance)
    }
  }

  spec by_pins = keepers

  for dot in order {
    // The keepers stay sound, and the pinned dots that were kept stay that way.
    invariant are_sound(keepers, dots, merge_distance)
    invariant every each in 0..dots.size {
      if by_pins[each] == each { keepers[each] == each }
    }

    if keepers[dot] is none {
      keep(dot, tree.close_to(dots, dot, merge_distance), edit keepers, dots, merge_distance)
    }
  }

  keepers
}

// Keeps `dot`, and makes it the keeper of each dot that's `close` to it and has no nearer one.
fn keep(
  dot: Int,
  close: [Int],
  edit keepers: [Int?],
  dots: [Point],
  merge_distance: DistanceLimit,
) {
  proved require geometry.are_finite(dots), are_sound(keepers, dots, merge_distance)
  proved require 0 <= dot < dots.size, keepers[dot] is none
  proved require every other in close { merge_distance.spans_between(dots, dot, other) }
  proved require every other in 0..dots.size {
    if merge_distance.spans_between(dots, dot, other) { close.has(other) }
  }

  claim are_sound(keepers, dots, merge_distance)
  claim every each in 0..dots.size {
    (keepers[each] == each) == (each == dot or (old keepers)[each] == each)
  }

  claim every each in 0..dots.size {
    if (old keepers)[each] is not none { keepers[each] is not none }
  }

  prove every other in close { keepers[other] != other } by {
    // A kept dot that's close to this one would have merged it.
    spans_either_way(merge_distance, dots[dot], dots[other])
  }

  for done, other in close {
    invariant every each in 0..dots.size {
      keepers[each] == (old keepers)[each] or (keepers[each] == dot and close.has(each))
    }

    invariant every each in close[..done] { keepers[each] is not none }

    keepers[other] = nearer(dots, other, keepers[other] else dot, dot)
  }

  keepers[dot] = dot
}

// Returns whichever of `a` and `b` is nearer to `dot`, or the earlier one if they tie.
fn nearer(dots: [Point], dot: Int, a: Int, b: Int) -> Int {
  (to_a, to_b) = (geometry.distance(dots[a], dots[dot]), geometry.distance(dots[b], dots[dot]))
  if to_a < to_b { a } else if to_b < to_a { b } else { min(a, b) }
}
