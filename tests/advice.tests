// Follows README.md's advice on thick outlines, and expects them back whole.

import dots { Curves, Limits, Point }
import math { tau }
import random
import ./points { at, turned }
import ./results { join_points }

// The least merge distance that README.md advises, and the gap limit that goes with it. `spacing`
// is the widest between two samples.
fn advised(thickness: F64, spacing: F64 = 1.0) -> Limits {
  merge_distance = 2.0 * thickness
  Limits { merge_distance, max_gap: max(3.0 * merge_distance, 3.0 * spacing) }
}

fn scanned_twice() -> List<Point> { List.filled_by(120, i => at(F64(i / 2), F64(2 * (i % 2)))) }

test "a stroke that's scanned twice is one chain at the advised limits" {
  curves = join_points(scanned_twice(), advised(2.0))
  zigzag = List.filled_by(15, i => at(F64(4 * i), F64(2 - 2 * (i % 2))))
  expect curves == Curves { chains: [zigzag], merged: curves.merged }
}

test "it stays two strands at 1.5 times the distance between the scans" {
  curves = join_points(scanned_twice(), Limits { merge_distance: 3.0, max_gap: 9.0 })
  expect curves.chains.map(chain => chain.size) == [10, 10]
}

// Draws two scans of `count` samples each, which are 1 apart give or take a half. x is the way
// along, and y is 0 for one scan and `apart` for the other.
fn draw_scans(edit rng: random.Rng, count: Size, apart: F64) -> List<Point> {
  (offset, jitter) = ([0.0, rng.float()][rng.below(2)], [0.0, 0.5][rng.below(2)])
  List.filled_by(2 * count, i => {
    scan = F64(i % 2)
    at(F64(i / 2) + offset * scan + jitter * rng.float(), apart * scan)
  })
}

test "any straight double scan is one chain, at the advised limits or more" (seed: u32) {
  var rng = random.new(seed)
  (apart, angle) = (0.2 + 4.0 * rng.float(), [0.0, tau * rng.float()][rng.below(2)])
  count = rng.between(40, 100)
  points = draw_scans(edit rng, count, apart).map(point => turned(point, angle))

  for more in [1.0, 1.0 + rng.float()] {
    curves = join_points(points, advised(more * apart, 1.5))
    expect curves.chains.size == 1
    expect curves == Curves { chains: curves.chains, merged: curves.merged }
  }
}

test "a ring that's scanned twice is one loop at 2.5 times the distance between the scans" (
  seed: u32,
) {
  var rng = random.new(seed)
  apart = 0.2 + 2.0 * rng.float()
  limits = Limits { merge_distance: 2.5 * apart, max_gap: max(7.5 * apart, 4.5) }
  count = (tau * 10.0 * max(limits.merge_distance, 1.0)).to_int_clamped(1, 999) + rng.below(100)
  radius = F64(count) / tau
  points = draw_scans(edit rng, count, apart).map(
    point => at(
      (radius + point.y) * (point.x / radius).cos(),
      (radius + point.y) * (point.x / radius).sin(),
    )
  )

  curves = join_points(points, limits)
  expect curves.loops.size == 1 and curves == Curves { loops: curves.loops, merged: curves.merged }
}

fn corners() -> List<Point> {
  [at(0.0, 0.0), at(16.0, 11.0), at(5.0, 27.0), at(-11.0, 16.0)]
}

// The whole points that are within 1 of the border of the square with those corners.
fn thick_square() -> List<Point> {
  side = 16.0.hypot(11.0)
  List.filled_by(31 * 31, i => at(F64(i / 31 - 13), F64(i % 31 - 2))).filter(point => {
    // How far the point is outside the square, along each of its two directions.
    across = ((16.0 * point.x + 11.0 * point.y) / side - side / 2.0).abs() - side / 2.0
    up = ((16.0 * point.y - 11.0 * point.x) / side - side / 2.0).abs() - side / 2.0
    max(across, up) >= -1.0 and max(across, 0.0).hypot(max(up, 0.0)) <= 1.0 + 1e-9
  })
}

test "a thick square keeps its pinned corners at the advised limits" {
  curves =
    join_points(thick_square(), Limits { ..advised(2.0), max_turn_degrees: 120.0 }, corners())
  expect thick_square().size == 156
  expect curves == Curves { loops: curves.loops, merged: curves.merged }
  expect curves.loops.map(ring => ring.size) == [16]
    and corners().all(each => curves.loops[0].has(each))
}

test "a pinned corner falls off at 1.5 times the thickness" {
  limits = Limits { merge_distance: 3.0, max_gap: 9.0, max_turn_degrees: 120.0 }
  expect join_points(thick_square(), limits, corners()).strays == [at(0.0, 0.0)]
}
