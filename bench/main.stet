// Joins large inputs of several kinds, checks what comes back, and prints the time that each took.
// Its one argument is the number of points in each, which has to be 9 or more.

import dots { Limits, Point }
import math { tau }
import random
import ./timing { Timer }

const timer = Timer { shuffles: true }

fn polar(radius: F64, angle: F64) -> Point {
  Point { x: radius * angle.cos(), y: radius * angle.sin() }
}

fn main() {
  side = (Env.args().first()?.to_int() else 1_000_000).isqrt()
  count = side * side
  near = Limits { max_gap: 2.0 }
  anywhere = Limits { max_gap: F64.infinity() }
  var rng = random.new(2)

  rings = List.filled_by(count - count % 25, i => {
    (ring, spot) = (i / 25, polar(4.0, tau * F64(i % 25) / 25.0))
    Point { x: spot.x + 10.0 * F64(ring % 200), y: spot.y + 10.0 * F64(ring / 200) }
  })

  timer.run("small rings", rings, anywhere, curves => curves.loops.size == count / 25)

  circle = List.filled_by(count, i => polar(1.0, tau * F64(i) / F64(count)))
  timer.run("a circle and its center", circle + [Point { x: 0.0, y: 0.0 }], anywhere, curves => {
    curves.loops.size == 1 and curves.strays.size == 1
  })

  hatching =
    List.filled_by(count, i => Point { x: F64(i % side + 3 * (i / side)), y: F64(i % side) })
  timer.run("slanted lines", hatching, anywhere, curves => curves.chains.size == side)

  ladder = List.filled_by(count, i => Point { x: F64(i / 2), y: 0.5 * F64(i % 2) })
  timer.run("two close lines", ladder, anywhere, curves => curves.chains.size == 2)

  lattice = List.filled_by(count, i => Point { x: F64(i % side), y: F64(i / side) })
  timer.run("a lattice", lattice, near, curves => curves.junctions.size >= (side - 2).pow(2))

  noise =
    List.filled_by(count, _ => Point { x: rng.float() * F64(side), y: rng.float() * F64(side) })
  timer.run("noise", noise, near, _ => true)
  timer.run("noise, with no gap limit", noise, anywhere, _ => true)
  timer.run(
    "noise, with no gap limit and slight turns",
    noise,
    Limits { ..anywhere, max_turn_degrees: 1.0 },
    _ => true,
  )
  timer.run(
    "noise, with no limits",
    noise,
    Limits { ..anywhere, max_turn_degrees: 180.0 },
    _ => true,
  )
  timer.run(
    "one position",
    List.filled(count, Point { x: 1.0, y: 1.0 }),
    near,
    curves => curves.strays.size == 1,
  )

  run_merging(side, circle, lattice, noise)
}

// The lattice and the noise are squares that are `side` wide.
fn run_merging(side: Int, circle: [Point], lattice: [Point], noise: [Point]) {
  // Each point is close to about ten others.
  strokes = List.filled_by(side * side, i => {
    Point { x: F64(i % side / 2), y: 20.0 * F64(i / side) + 0.1 * F64(i % side % 2) }
  })

  timer.run("doubled strokes, merged", strokes, merging(2.5), curves => {
    curves.loops.is_empty() and curves.chains.size + curves.strays.size == side
  })

  timer.run("doubled strokes, pinned", strokes, merging(2.5), pins_among(strokes), curves => {
    curves.loops.is_empty() and curves.chains.size + curves.strays.size == side
  })

  timer.run("noise, barely merged", noise, Limits { max_gap: 2.0, merge_distance: 0.01 }, _ => true)
  timer.run("a blob, merged whole", lattice, merging(1.5 * F64(side)), curves => {
    curves.strays.size == 1 and curves.merged.size == lattice.size - 1
  })

  // Every pin is close to every point.
  timer.run("a blob, pinned", lattice, merging(1.5 * F64(side)), pins_among(lattice), curves => {
    curves.strays.size == 1 and curves.merged.size == lattice.size - 1
  })

  // In these two, many pairs are about the merge distance apart, so few can be settled in bulk.
  timer.run("a blob, merged in parts", noise, merging(0.4 * F64(side)), curves => {
    not curves.merged.is_empty()
  })

  speck = noise.map(point => Point { x: 1e-12 * point.x, y: 1e-12 * point.y })
  half = circle.size / 2
  timer.run(
    "a tiny blob, the merge distance from an arc",
    speck[..half] + circle[half..],
    merging(1.0),
    curves => { not curves.merged.is_empty() },
  )
}

// Pins one point in each hundred.
fn pins_among(points: [Point]) -> List<Point> {
  List.filled_by(points.size.ceil_div(100), i => points[100 * i])
}

fn merging(merge_distance: F64) -> Limits {
  Limits { max_gap: 3.0 * merge_distance, merge_distance }
}
