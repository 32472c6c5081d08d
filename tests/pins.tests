// Gives the package pins, to save points from being merged.

import dots { Curves, Duplicate, Limits, Merged, Point }
import ./points { along, at }
import ./results { join_merging, join_points, merges_along }

fn stroke_to(end: Size) -> List<Point> { List.filled_by(end + 1, x => at(F64(x), 0.0)) }

test "pinned points are kept, but they win no tie and force no link" {
  (pins, kept) = (along([0.0, 6.0]), along([0.0, 2.0, 4.0, 6.0]))
  merged = merges_along([(1.0, 0.0), (3.0, 2.0), (5.0, 4.0)])
  expect join_merging(stroke_to(6), 1.0, 2.5, pins) == Curves { chains: [kept], merged }
  expect join_merging(stroke_to(6), 1.0, 1.5, pins) == Curves { strays: kept, merged }
}

test "the other points are still taken from the largest crowd down" {
  expect join_merging(along([0.0, 0.5, 1.0, 2.0, 2.5, 3.0]), 1.0, 2.5, along([3.0])) == Curves {
    chains: [along([1.0, 3.0])],
    merged: merges_along([(0.0, 1.0), (0.5, 1.0), (2.0, 1.0), (2.5, 3.0)]),
  }
}

test "the first point at a pinned position stands for them all, whatever the sign of a zero" {
  limits = Limits { max_gap: 2.5, merge_distance: 1.0 }
  expect dots.join_indexes(along([0.0, 1.0, 2.0, 0.0]), limits, [at(-0.0, 0.0)]) == Curves {
    chains: [[0, 2]],
    merged: [Merged { point: 1, keeper: 0 }],
    duplicates: [Duplicate { point: 3, original: 0 }],
  }
}

test "a pin that matches no point is ignored, even if it isn't finite" {
  pins = along([0.1, F64.nan(), F64.infinity()])
  expect join_merging(stroke_to(6), 1.0, 2.5, pins) == Curves {
    chains: [along([1.0, 3.0, 5.0])],
    merged: merges_along([(0.0, 1.0), (2.0, 1.0), (4.0, 3.0), (6.0, 5.0)]),
  }

  expect join_merging([], 1.0, 2.5, pins) == Curves<Point> {}
}

test "pins change nothing at a merge distance of 0" {
  expect join_merging(stroke_to(6), 0.0, 2.5, along([0.0, 6.0]))
    == Curves { chains: [stroke_to(6)] }
}

test "a stroke keeps its pinned ends" {
  curves = join_merging(stroke_to(20), 3.0, 9.0, along([0.0, 20.0]))
  expect curves.merged.size == 15
  expect curves
    == Curves { chains: [along([0.0, 4.0, 8.0, 12.0, 16.0, 20.0])], merged: curves.merged }
  expect join_merging(stroke_to(20), 3.0, 9.0, []).chains == [along([3.0, 7.0, 11.0, 15.0, 19.0])]
}

test "a rectangle keeps its pinned corners" {
  border = List
    .filled_by(41 * 31, i => at(F64(i / 31), F64(i % 31)))
    .filter(p => p.x == 0.0 or p.x == 40.0 or p.y == 0.0 or p.y == 30.0)
  corners = [at(0.0, 0.0), at(40.0, 0.0), at(40.0, 30.0), at(0.0, 30.0)]
  limits = Limits { max_gap: 9.0, max_turn_degrees: 100.0, merge_distance: 3.0 }
  curves = join_points(border, limits, corners)
  [ring] = curves.loops else panic("there should be one loop")
  expect border.size == 140 and ring.size == 34 and curves.merged.size == 106
  expect ring[..3] == along([0.0, 4.0, 8.0]) and corners.all(corner => ring.has(corner))
  expect curves == Curves { loops: [ring], merged: curves.merged }
}

test "a thick outline turns at corners that are pinned along its middle, and passes outer ones by" {
  border = List
    .filled_by(43 * 33, i => at(F64(i / 33 - 1), F64(i % 33 - 1)))
    .filter(p => p.x <= 1.0 or p.x >= 39.0 or p.y <= 1.0 or p.y >= 29.0)
  limits = Limits { max_gap: 12.0, max_turn_degrees: 120.0, merge_distance: 4.0 }

  middle = [at(0.0, 0.0), at(0.0, 30.0), at(40.0, 0.0), at(40.0, 30.0)]
  curves = join_points(border, limits, middle)
  expect curves.loops.size == 1 and middle.all(corner => curves.loops[0].has(corner))

  outermost = [at(-1.0, -1.0), at(-1.0, 31.0), at(41.0, -1.0), at(41.0, 31.0)]
  expect join_points(border, limits, outermost).strays == outermost
}

test "giving a pin twice is the same as giving it once" {
  expect join_merging(stroke_to(6), 1.0, 2.5, along([6.0, 0.0, 6.0, -0.0]))
    == join_merging(stroke_to(6), 1.0, 2.5, along([0.0, 6.0]))
}

// No two kept points may be close, so these can't both be.
test "of two close pinned points, the one with the larger crowd is kept, or else the earlier" {
  pins = along([1.0, 0.0])
  expect join_merging(stroke_to(1), 1.0, 2.5, pins)
    == Curves { strays: along([0.0]), merged: merges_along([(1.0, 0.0)]) }
  expect join_merging(stroke_to(2), 1.0, 2.5, pins)
    == Curves { strays: along([1.0]), merged: merges_along([(0.0, 1.0), (2.0, 1.0)]) }
}

test "a pinned point is kept if the pinned one that's close to it was merged" {
  expect join_merging(stroke_to(3), 1.0, 2.5, along([1.0, 2.0, 3.0]))
    == Curves { chains: [along([1.0, 3.0])], merged: merges_along([(0.0, 1.0), (2.0, 1.0)]) }
}

test "a pinned point that's merged has the nearest keeper, pinned or not" {
  expect join_merging(along([-1.0, -0.5, 0.0, 1.0, 1.5]), 1.0, each(2.5, 3.0), along([0.0, 1.0]))
    == Curves {
      chains: [along([0.0, 1.5])],
      merged: merges_along([(-1.0, 0.0), (-0.5, 0.0), (1.0, 1.5)]),
    }
}

type Joiner { join: fn([Point], Limits) -> Curves<Int> fails dots.InvalidInput }

test "a caller can store `join_indexes` as a function that takes no pins" {
  joiner = Joiner { join: dots.join_indexes }
  expect joiner.join(stroke_to(1), Limits { max_gap: 1.0 }) == Curves { chains: [[0, 1]] }
}

test "of any pins, only those at a point matter, and only to the merging" (
  xs: List<u8>,
  others: List<Point>,
) {
  points = xs.map(x => at(F64(x % 16), F64(x / 16)))
  pins = others + points[..points.size / 2]
  expect join_merging(points, 0.0, 3.0, pins) == join_merging(points, 0.0, 3.0, [])
  expect join_merging(points, 2.0, 6.0, pins)
    == join_merging(points, 2.0, 6.0, points.filter(each => pins.has(each)))
}
