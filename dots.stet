// Recovers open and closed curves from an unordered scatter of points.
//
//     curves = dots.join(samples, s => dots.Point { x: s.x, y: s.y }, dots.Limits { max_gap: 2.0 })

pub module

part src/proofs/dots

import ./src/distance_limit { DistanceLimit }
import ./src/distinct
import ./src/geometry
import ./src/junctions
import ./src/limits as curve_limits
import ./src/linking
import ./src/links
import ./src/merging
import ./src/pinning
import ./src/proofs/comparison
import ./src/renaming
import ./src/swaps
import ./src/tracing { Step }

pub type Point = geometry.Point
pub type Limits = curve_limits.Limits
pub type Junction<T> = junctions.Junction<T>
pub type Rival<T> = junctions.Rival<T>
pub type Conflict = links.Conflict
pub type Duplicate<T> = distinct.Duplicate<T>
pub type Merged<T> = merging.Merged<T>

// Each point of the input is in exactly one chain, one loop, `strays`, `duplicates` or `merged`.
// Below, "earlier" means with a smaller x, or else a smaller y, and each list is in that order.
pub data Curves<T> {
  // Open curves of two or more points. Each starts at its earlier end.
  chains: List<List<T>> = [],

  // Closed curves of three or more points. Each starts at its earliest point, doesn't repeat it at
  // the end, and runs counterclockwise if y points up.
  loops: List<List<T>> = [],

  // Points that have no link.
  strays: List<T> = [],

  // Points where a link was proposed and refused, or where two outlines may have crossed and
  // swapped arms. Each is also on a curve, or is a stray.
  junctions: List<Junction<T>> = [],

  // Points that were set aside, because one that was given before them has the same position.
  duplicates: List<Duplicate<T>> = [],

  // Points that were left out, because they're within the merge distance of one that was kept.
  // Each has its `keeper`, the nearest point that's on a curve or is a stray.
  merged: List<Merged<T>> = [],
}

// Returns the same curves, with each point replaced by what `convert` makes of it.
pub fn Curves.map<T, U>(self, convert: fn(T) -> U) -> Curves<U> {
  claim comparison.results_match(self, result, (from, to) => identical(to, convert(from)))

  Curves {
    chains: @chains.map(chain => chain.map(convert)),
    loops: @loops.map(ring => ring.map(convert)),
    strays: @strays.map(convert),
    junctions: @junctions.map(junction => junction.map(convert)),
    duplicates: @duplicates.map(each => {
      Duplicate { point: convert(each.point), original: convert(each.original) }
    }),
    merged: @merged.map(each => each.map(convert)),
  }
}

// `not_finite` holds the index of the first point that has an infinite or NaN coordinate.
pub type InvalidInput = gap_limit | turn_limit | merge_distance | not_finite(Int)

InvalidInput is Shown {
  fn text(self) -> Text {
    match self {
      :gap_limit => "max_gap has to be 0 or more"
      :turn_limit => "max_turn_degrees has to be from 0 to 180"
      :merge_distance => "merge_distance has to be finite, and 0 or more"
      :not_finite(index) => "the point at index {index} has a coordinate that isn't finite"
    }
  }
}

// Joins points of any type into curves. `position` is called once for each point.
//
// A point that's at exactly the position of one of the `pins` isn't merged, unless it's within the
// merge distance of another such point that's kept. A pin that matches no point is ignored.
pub fn join<T: Copy>(
  points: [T],
  position: fn(T) -> Point,
  limits: Limits,
  pins: [Point] = [],
) -> Curves<T> fails InvalidInput {
  claim succeeds == are_valid(points.map(position), limits)

  // It gives the answer of `join_indexes`, with each index swapped for its point. So all that's
  // claimed of that holds here.
  claim if succeeds {
    join_indexes(points.map(position), limits, pins) returns by_index
      and is_looked_up(by_index, result, points)
  }

  claim if fails problem {
    join_indexes(points.map(position), limits, pins) fails same and same == problem
  }

  join_indexes(points.map(position), limits, pins).map(index => points[index])
}

// Like `join`, but names each point by its index in `positions`.
pub fn join_indexes(positions: [Point], limits: Limits, pins: [Point] = []) -> Curves<Int>
    fails InvalidInput {
  claim succeeds == are_valid(positions, limits)

  // Each point is placed once, or else is merged or set aside once.
  claim if succeeds {
    every index: Int {
      times_listed(result, index) + distinct.count_among(result.duplicates, index)
        == Int(0 <= index < positions.size)
    }
  }

  claim if succeeds { keeps_limits(result, positions, limits) }
  claim if succeeds { has_no_crossing(result, positions) }
  claim if succeeds { is_thinned(result, positions, limits) }
  claim if succeeds and limits.merge_distance == 0.0 { result.merged.is_empty() }

  spec is_at_pin = positions.map(point => pins.has(point))
  claim if succeeds { keeps_pinned(result, positions, is_at_pin, limits) }

  // No position is listed twice, and a point is only set aside for an earlier one that's listed.
  claim if succeeds {
    every j in 0..positions.size {
      every i in 0..j {
        times_listed(result, i) == 0 or times_listed(result, j) == 0 or positions[i] != positions[j]
      }
    }
  }

  claim if succeeds {
    every each in result.duplicates {
      each.original < each.point
        and positions[each.point] == positions[each.original]
        and times_listed(result, each.original) == 1
    }
  }

  // The curves depend only on the distinct positions and on which of those are pinned, which is why
  // a shuffle can't change them.
  spec sorted = distinct.find(positions).dots
  claim if succeeds {
    are_at_same_places(
      merge_and_connect(sorted, pinning.mark(sorted, pins), limits),
      sorted,
      result,
      positions,
    )
  }

  if not limits.max_gap >= 0.0 { fail :gap_limit }
  if not 0.0 <= limits.max_turn_degrees <= 180.0 { fail :turn_limit }
  if not 0.0 <= limits.merge_distance <= F64.max_value() { fail :merge_distance }
  if positions.find_where(point => not point.is_finite()) is some(index) { fail :not_finite(index) }

  found = distinct.find(positions)
  is_pinned = pinning.mark(found.dots, pins)
  by_dot = merge_and_connect(found.dots, is_pinned, limits)
  named = renaming.rename(by_dot, found.firsts)
  proof renaming.limits_are_kept(named, positions, by_dot, found.dots, found.firsts, limits)
  proof renaming.no_crossing_is_made(named, positions, by_dot, found.dots, found.firsts)
  prove are_at_same_places(by_dot, found.dots, named, positions)
  proof renaming.merging_is_kept(named, positions, by_dot, found.dots, found.firsts, limits)
  proof renaming.pinned_are_kept(
    named, positions, is_at_pin, by_dot, found.dots, is_pinned, found.firsts, limits,
  )
  Curves { ..named, duplicates: found.duplicates }
}

// Merges those of `dots` that lie close together, and connects the rest. The dots are distinct and
// in order, and the result names them by their indexes in that list.
fn merge_and_connect(dots: [Point], is_pinned: [Bool], limits: Limits) -> Curves<Int> {
  proved require geometry.are_finite(dots), distinct.is_rising(dots), is_pinned.size == dots.size
  proved require every dot in dots { identical(dot.canonical(), dot) }

  claim every dot: Int { times_listed(result, dot) == Int(0 <= dot < dots.size) }
  claim keeps_limits(result, dots, limits) and has_no_crossing(result, dots)
  claim is_thinned(result, dots, limits) and keeps_pinned(result, dots, is_pinned, limits)
  claim if limits.merge_distance == 0.0 { result.merged.is_empty() }

  outcome = merging.merge(dots, is_pinned, DistanceLimit { most: limits.merge_distance })
  kept = outcome.kept.map(dot => dots[dot])
  by_kept = connect(kept, limits)
  named = renaming.rename(by_kept, outcome.kept)
  proof renaming.limits_are_kept(named, dots, by_kept, kept, outcome.kept, limits)
  proof renaming.no_crossing_is_made(named, dots, by_kept, kept, outcome.kept)
  Curves { ..named, merged: outcome.merged }
}

// Returns the curves through `dots`, which are distinct and in order, by their indexes in that
// list.
fn connect(dots: [Point], limits: Limits) -> Curves<Int> {
  proved require geometry.are_finite(dots)

  claim every dot: Int { times_placed(result, dot) == Int(0 <= dot < dots.size) }
  claim keeps_limits(result, dots, limits) and has_no_crossing(result, dots)
  claim result.merged.is_empty()

  outcome = linking.link(dots, limits)
  paths = tracing.follow(outcome.links)
  proof tracing.steps_avoid_each_other(paths, outcome.links)
  Curves {
    chains: paths.chains,
    loops: paths.loops,
    strays: paths.strays,
    junctions: junctions.find(outcome.links, outcome.refused + swaps.find(outcome.links)),
  }
}

// The rest of this file defines the terms that the claims above use.

// Whether `curves` is `by_index`, with each index swapped for its point.
pub spec fn is_looked_up<T>(by_index: Curves<Int>, curves: Curves<T>, points: [T]) -> Bool {
  comparison.results_match(by_index, curves, (index, point) => {
    0 <= index < points.size and identical(point, points[index])
  })
}

// Whether two sets of curves, each by indexes into its own points, run through the same positions.
pub spec fn are_at_same_places(
  first: Curves<Int>,
  firsts: [Point],
  second: Curves<Int>,
  seconds: [Point],
) -> Bool {
  comparison.curves_match(first, second, (a, b) => {
    0 <= a < firsts.size and 0 <= b < seconds.size and firsts[a] == seconds[b]
  })
}

pub spec fn are_valid(positions: [Point], limits: Limits) -> Bool {
  limits.max_gap >= 0.0
    and 0.0 <= limits.max_turn_degrees <= 180.0
    and limits.merge_distance >= 0.0
    and limits.merge_distance.is_finite()
    and every point in positions { point.is_finite() }
}

// Whether every curve is long enough for its kind, with no gap or turn that's over the limits.
pub spec fn keeps_limits(curves: Curves<Int>, positions: [Point], limits: Limits) -> Bool {
  (every chain in curves.chains { chain.size >= 2 and limits.allows_chain(positions, chain) })
    and every ring in curves.loops { limits.allows_loop(positions, ring) }
}

// Whether no two links have a point in common, other than an end of both.
pub spec fn has_no_crossing(curves: Curves<Int>, positions: [Point]) -> Bool {
  every first: Step {
    every second: Step {
      if tracing.has_step(curves.chains, curves.loops, first)
          and tracing.has_step(curves.chains, curves.loops, second) {
        first.avoids(second, positions)
      }
    }
  }
}

// Whether each merged point is close to its keeper, which is on a curve or is a stray, and no two
// points that are placed like that are close to each other. This is the merging's rule. Callers'
// proofs may use it, so its name can't change.
pub spec fn is_thinned(curves: Curves<Int>, positions: [Point], limits: Limits) -> Bool {
  merge_distance = DistanceLimit { most: limits.merge_distance }
  (every each in curves.merged {
    merge_distance.spans_between(positions, each.keeper, each.point)
      and times_placed(curves, each.keeper) == 1
  })
    and every a in 0..positions.size {
      every b in 0..positions.size {
        if a != b and times_placed(curves, a) > 0 and times_placed(curves, b) > 0 {
          not merge_distance.spans_between(positions, a, b)
        }
      }
    }
}

// Whether the only pinned points that are merged are close to another pinned one, which is on a
// curve or is a stray.
pub spec fn keeps_pinned(
  curves: Curves<Int>,
  positions: [Point],
  is_pinned: [Bool],
  limits: Limits,
) -> Bool {
  merge_distance = DistanceLimit { most: limits.merge_distance }
  is_pinned.size == positions.size and every each in curves.merged {
    if 0 <= each.point < positions.size and is_pinned[each.point] {
      any other in 0..positions.size {
        is_pinned[other]
          and times_placed(curves, other) == 1
          and merge_distance.spans_between(positions, other, each.point)
      }
    }
  }
}

// How often a point appears in the chains, the loops and the strays together.
pub spec fn times_placed(curves: Curves<Int>, index: Int) -> Int {
  tracing.count_in(curves.chains, index)
    + tracing.count_in(curves.loops, index)
    + curves.strays.count_of(index)
}

// The same, along with how often it's merged into another.
pub spec fn times_listed(curves: Curves<Int>, index: Int) -> Int {
  times_placed(curves, index) + merging.count_among(curves.merged, index)
}
