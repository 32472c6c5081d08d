// Thins out dots that lie close together, by keeping some and merging the rest into those.

import ./bounds { Bounds }
import ./box_tree { BoxTree, Entry }
import ./geometry { Point }
import ./reach { Reach }

// A point that was left off the curves, and the nearest one that was kept.
pub data Merged<T> { point: T, keeper: T }

pub fn Merged.map<T, U>(self, convert: fn(T) -> U) -> Merged<U> {
  Merged { point: convert(@point), keeper: convert(@keeper) }
}

pub spec fn count_among(merged: [Merged<Int>], dot: Int) -> Int {
  merged.count(each => each.point == dot)
}

// Both lists name dots by their indexes, and are in order.
pub data Thinned { kept: List<Int> = [], merged: List<Merged<Int>> = [] }

// The dots have to be distinct and in order of position, which is the order that breaks ties.
pub fn thin(dots: [Point], reach: Reach) -> Thinned {
  proved require geometry.are_finite(dots)

  if reach.distance == 0.0 {
    return Thinned { kept: List.filled_by(dots.size, dot => dot) }
  }

  var thinned = Thinned {}
  for dot, found in find_keepers(dots, reach) {
    keeper = found else panic("each dot has had its turn")
    if keeper == dot {
      thinned.kept.push(dot)
    } else {
      thinned.merged.push(Merged { point: dot, keeper })
    }
  }

  thinned
}

// Returns the nearest kept dot to each dot. One that's kept is its own keeper.
fn find_keepers(dots: [Point], reach: Reach) -> List<Int?> {
  proved require geometry.are_finite(dots)

  entries = List.filled_by(dots.size, id => Entry { id, bounds: Bounds.around(dots[id], dots[id]) })
  tree = BoxTree(entries)

  // The sort is stable, so equal crowds stay in order of position.
  crowds = tree.crowds(reach)
  var order = List.filled_by(dots.size, dot => dot)
  order.sort_by_int(dot => -crowds[dot])

  // Only kept dots search. They're far apart, so few of them find any one dot, even in a blob.
  var keepers = List<Int?>.filled(dots.size, none)
  for dot in order {
    if keepers[dot] is not none { continue }
    for other in tree.close_to(dots[dot], reach) {
      keepers[other] = if keepers[other] is some(rival) {
        nearer(dots, other, rival, dot)
      } else {
        dot
      }
    }
  }

  keepers
}

// Returns whichever of `a` and `b` is nearer to `dot`, or the earlier one if they tie.
fn nearer(dots: [Point], dot: Int, a: Int, b: Int) -> Int {
  (to_a, to_b) = (geometry.distance(dots[a], dots[dot]), geometry.distance(dots[b], dots[dot]))
  if to_a < to_b { a } else if to_b < to_a { b } else { min(a, b) }
}
