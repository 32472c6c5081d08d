// Gives the package points that lie close together, and a merge distance.

import dots { Curves, Duplicate, InvalidInput, Limits, Merged, Point }
import math { tau }
import ./points { along, at, place }
import ./results { join_merging, merges, merges_along }

fn square_of(low: Int, side: Size) -> List<Point> {
  List.filled_by(side * side, i => at(F64(low + i / side), F64(low + i % side)))
}

test "a stroke that's two points thick becomes one chain" {
  lower = along([0.0, 1.0, 2.0])
  merged = lower.map(keeper => Merged { point: at(keeper.x, 0.125), keeper })
  expect join_merging(lower + merged.map(each => each.point), 0.25, 1.5)
    == Curves { chains: [lower], merged }
}

test "larger crowds are kept first, and the gap limit applies to those that are kept" {
  points = along([0.0, 1.0, 2.0, 3.0, 4.0, 5.0, 6.0])
  kept = along([1.0, 3.0, 5.0])
  merged = merges_along([(0.0, 1.0), (2.0, 1.0), (4.0, 3.0), (6.0, 5.0)])
  expect join_merging(points, 1.0, 2.5) == Curves { chains: [kept], merged }
  expect join_merging(points, 1.0, 1.5) == Curves { strays: kept, merged }
}

test "a point's keeper is the nearest, even if that one was kept later" {
  expect join_merging(along([0.0, 0.5, 1.0, 2.0, 2.5]), 1.0, 2.0) == Curves {
    chains: [along([1.0, 2.5])],
    merged: merges_along([(0.0, 1.0), (0.5, 1.0), (2.0, 2.5)]),
  }
}

test "duplicates add to no crowd, and their original may be merged" {
  points = along([0.0, 1.0, 2.0, 3.0, 2.0, 3.0])
  expect dots.join_indexes(points, Limits { max_gap: 2.0, merge_distance: 1.0 }) == Curves {
    chains: [[1, 3]],
    merged: merges([(0, 1), (2, 1)]),
    duplicates: [Duplicate { point: 4, original: 2 }, Duplicate { point: 5, original: 3 }],
  }
}

test "a ring that's scanned twice becomes one loop" {
  var ring = List.filled_by(314, i => {
    at(50.0 * (tau * F64(i) / 314.0).cos(), 50.0 * (tau * F64(i) / 314.0).sin())
  })

  ring.rotate_left(157)
  merged = ring
    .map(keeper => Merged { point: at(keeper.x + 0.01, keeper.y + 0.02), keeper })
    .sorted_by(each => place(each.point))

  expect join_merging(ring + merged.map(each => each.point), 0.1, 2.5)
    == Curves { loops: [ring], merged }
}

test "a ring that's two pixels thick becomes one loop" {
  pixels = square_of(-41, 83).filter(p => 39.0 * 39.0 <= p.x * p.x + p.y * p.y <= 41.0 * 41.0)
  curves = join_merging(pixels, 3.0, 8.0)
  expect pixels.size == 496 and curves.merged.size == 432
  expect curves.loops.map(ring => (ring.size, ring[0])) == [(64, at(-40.0, -6.0))]
  expect curves == Curves { loops: curves.loops, merged: curves.merged }
}

test "a bad merge distance is refused, after the other limits and before the coordinates" {
  limits = Limits { max_gap: 1.0, merge_distance: each(-1.0, F64.infinity(), F64.nan()) }
  expect dots.join_indexes([], limits) fails :merge_distance
  expect dots.join_indexes([at(F64.nan(), 0.0)], limits) fails :merge_distance
  expect dots.join_indexes([], Limits { ..limits, max_gap: -1.0 }) fails :gap_limit
  expect dots.join_indexes([], Limits { ..limits, max_turn_degrees: -1.0 }) fails :turn_limit
  expect "{InvalidInput.merge_distance}" == "merge_distance has to be finite, and 0 or more"
}

// bench/main.stet times this.
test "a dense blob is merged into one point" {
  blob = square_of(0, 400)
  merged = blob[1..].map(point => Merged { point, keeper: at(0.0, 0.0) })
  expect join_merging(blob, 600.0, 1500.0) == Curves { strays: [at(0.0, 0.0)], merged }
}

test "the merge distance is 0 by default, which merges nothing, whatever its sign" {
  expect Limits { max_gap: 1.0 }.merge_distance == 0.0

  pair = along([0.0, 5e-324])
  expect join_merging(pair, each(0.0, -0.0), 1.0) == Curves { chains: [pair] }
}

test "the merge distance has no tolerance" {
  expect join_merging(along([0.7, 0.8]), 0.1, 1.0) == Curves { chains: [along([0.7, 0.8])] }
  expect join_merging(along([0.1, 0.2]), 0.1, 1.0).merged == merges_along([(0.2, 0.1)])
}

test "a merge distance at or over the gap limit leaves nothing to link" {
  expect join_merging(along([0.0, 1.0, 2.0, 3.0]), 1.0, each(1.0, 0.5))
    == Curves { strays: along([1.0, 3.0]), merged: merges_along([(0.0, 1.0), (2.0, 1.0)]) }
}

test "two points whose distance overflows aren't close" {
  far = F64.max_value()
  expect join_merging(along([-far, far]), far, 1.0) == Curves { strays: along([-far, far]) }
  expect join_merging(along([0.0, far]), far, 1.0).merged == merges_along([(far, 0.0)])
}

test "converting a result converts the merged points and their keepers" {
  curves = Curves { strays: [1], merged: merges([(2, 1)]) }
  expect curves.map(index => -index) == Curves { strays: [-1], merged: merges([(-2, -1)]) }
}
