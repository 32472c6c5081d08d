// A plain version of the merging, written from its rules, which tries every pair and has no tree.

import dots { Curves, Limits, Merged, Point }
import random
import /src/geometry
import ./pixel_geometry { Cell }
import ./points { distinct_of, place }
import ./results { join_points }
import ./scans { Scan }

data Plain { kept: List<Point>, merged: List<Merged<Point>> }

fn merge_plainly(points: [Point], distance: F64, pins: [Point]) -> Plain {
  distinct = distinct_of(points)
  ranked = distinct.sorted_by(point => {
    crowd = distinct.count(other => other != point and geometry.distance(point, other) <= distance)
    (-crowd, point.x, point.y)
  })

  var kept = List<Point>()
  for point in ranked.filter(each => pins.has(each)) + ranked.filter(each => not pins.has(each)) {
    if kept.all(other => geometry.distance(point, other) > distance) { kept.push(point) }
  }

  merged = distinct.filter(point => not kept.has(point)).map(point => {
    nearest = kept.min_by(other => (geometry.distance(point, other), other.x, other.y))
    Merged { point, keeper: nearest else panic("the first point is always kept") }
  })

  Plain { kept: kept.sorted_by(place), merged }
}

// Tries no pins, and then pins at some or all of the points, along with some that just miss one.
fn expect_agreement(points: [Point], distance: F64) {
  expect_agreement_with(points, distance, [])

  step = 1 + points.size % 7
  pins = points.chunks(step).list().flat_map(chunk => {
    last = chunk[chunk.size - 1]
    [chunk[0], Point { x: last.x, y: last.y.nextafter(F64.infinity()) }]
  })

  expect_agreement_with(points, distance, pins)
}

// The curves have to be those that the plain version's kept points give alone.
fn expect_agreement_with(points: [Point], distance: F64, pins: [Point]) {
  plain = merge_plainly(points, distance, pins)
  limits = Limits { max_gap: 2.5 * distance }
  alone = join_points(plain.kept, limits)
  curves = join_points(points, Limits { ..limits, merge_distance: distance }, pins)
  expect Curves { ..curves, duplicates: [] } == Curves { ..alone, merged: plain.merged }
}

test "merging agrees with the plain version on a small grid" (cells: List<Cell>) {
  for distance in [0.0, 0.5, 1.0, 1.5, 2.0, 5.0, 10.0] {
    expect_agreement(cells.map(cell => cell.point()), distance)
  }
}

test "merging agrees with the plain version on larger scatters, at any scale" (seed: u32) {
  var rng = random.new(seed)
  scale = [1.0, 0.1, 1e-140, 1e140, 1e-200, 5e-324, 8e306][rng.below(7)]
  (width, height) = (rng.between(1, 40), rng.between(1, 40))
  points = List.filled_by(rng.below(250), _ => Point {
    x: F64(rng.below(width) - 20) * scale,
    y: F64(rng.below(height) - 20) * scale,
  })

  expect_agreement(points, F64([1, 2, 5, 13, 22][rng.below(5)]) * scale)
}

test "merging agrees with the plain version on coordinates that round" (scan: Scan, seed: u32) {
  var rng = random.new(seed)
  count = rng.below(120)
  expect_agreement(scan.draw(edit rng, count), [1e-16, 0.1, 0.2, 0.3, 0.5][rng.below(5)])
}

test "merging agrees with the plain version on any numbers" (points: List<Point>, distance: F64) {
  if not distance.is_finite() { return }
  expect_agreement(points.filter(point => point.is_finite()), distance.abs())
}
