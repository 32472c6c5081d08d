// Samples known shapes, and expects to get them back.

import dots { Conflict, Curves, Junction, Limits, Point, Rival }
import math { tau }
import random
import ./points { at, place, turned }
import ./results { join_points }

fn polar(radius: F64, angle: F64) -> Point { at(radius * angle.cos(), radius * angle.sin()) }

// Counterclockwise from the leftmost point, as a loop is returned. Each point is moved along the
// circle by up to `jitter` of a step.
fn circle(radius: F64, count: Size, jitter: F64 = 0.0, seed: u32 = 0) -> List<Point> {
  var rng = random.new(seed)
  var ring = List.filled_by(count, i => {
    polar(radius, tau * (F64(i) + jitter * (2.0 * rng.float() - 1.0)) / F64(count))
  })

  ring.rotate_left(ring.find_min_by(place) else 0)
  ring
}

fn line(from: Point, dx: F64, dy: F64, count: Size) -> List<Point> {
  List.filled_by(count, i => at(from.x + F64(i) * dx, from.y + F64(i) * dy))
}

fn join_shuffled(
  take points: List<Point>,
  max_gap: F64,
  max_turn_degrees: F64 = 60.0,
) -> Curves<Point> {
  var rng = random.new(1)
  rng.shuffle(edit points)
  join_points(points, Limits { max_gap, max_turn_degrees })
}

fn junction(point: Point, rival: Point, conflict: Conflict) -> Junction<Point> {
  Junction { point, rivals: [Rival { point: rival, conflict }] }
}

test "an unevenly sampled circle is one loop" (seed: u32) {
  ring = circle(10.0, 60, 0.45, seed)
  expect join_shuffled(ring, F64.infinity()) == Curves { loops: [ring] }
}

test "a hexagon closes at a turn limit of 60 degrees" {
  expect join_shuffled(circle(1.0, 6), 1.5) == Curves { loops: [circle(1.0, 6)] }
}

test "a circle with a gap over the limit stays open" {
  arc = circle(10.0, 60)[3..].list()
  expect join_shuffled(arc, 4.0) == Curves { chains: [arc.reversed()] }
  expect join_shuffled(arc, 4.3).loops.map(ring => ring.size) == [57]
}

test "a spiral is one chain" {
  spiral = List.filled_by(300, i => polar(2.0 + F64(i) / 25.0, F64(i) / 10.0))
  expect join_shuffled(spiral, 1.5) == Curves { chains: [spiral.reversed()] }
}

test "parallel lines aren't joined at their ends, whatever the gap limit" {
  lines = List.filled_by(5, row => line(at(0.0, 1.2 * F64(row)), 1.0, 0.0, 12))
  expect join_shuffled(lines.flatten(), F64.infinity()) == Curves { chains: lines }
}

test "an outline in pixels is one loop" {
  var pixels = List<Point>()
  for i in 0..=14 {
    (a, b) = (F64(i), (400.0 - F64(i * i)).sqrt().round())
    for (x, y) in [(a, b), (b, a)] { pixels.extend([at(x, y), at(-x, y), at(x, -y), at(-x, -y)]) }
  }

  curves = join_shuffled(pixels, 1.5)
  expect curves.loops.map(ring => ring.size) == [112]
    and curves.chains == []
    and curves.strays == []
}

test "a short stroke that points at a curve doesn't break it" {
  stroke = line(at(0.0, 0.0), 1.0, 0.0, 9)
  specks = [at(4.0, 0.9), at(4.0, 1.85)]
  curves = join_shuffled(stroke + specks, 1.0)
  expect curves.chains == [stroke, specks]
}

test "a speck beside a curve is a stray, though it's the nearest neighbor of a dot" {
  stroke = line(at(0.0, 0.0), 1.0, 0.0, 9)
  curves = join_shuffled(stroke + [at(4.1, 0.7)], 1.1)
  expect curves.chains == [stroke] and curves.strays == [at(4.1, 0.7)]
  expect curves.junctions == [junction(at(4.0, 0.0), at(4.1, 0.7), :branch)]
}

test "a T keeps its bar whole, and is marked where the stem meets it" {
  (bar, stem) = (line(at(0.0, 0.0), 1.0, 0.0, 9), line(at(4.0, 1.0), 0.0, 1.0, 4))
  junctions = [junction(at(4.0, 0.0), at(4.0, 1.0), :branch)]
  expect join_shuffled(bar + stem, 1.5) == Curves { chains: [bar, stem], junctions }
}

test "a fork follows its straighter branch, and is marked" {
  (trunk, branch) = (line(at(0.0, 0.0), 1.0, 0.0, 9), line(at(4.4, 0.9), 0.6, 0.9, 4))
  curves = join_shuffled(trunk + branch, 1.5)
  expect curves.chains == [trunk, branch]
  expect curves.junctions.has(junction(at(4.0, 0.0), at(4.4, 0.9), :branch))
}

test "a corner that's too sharp is left open, and is marked" {
  (down, across) = (line(at(0.0, 0.0), 0.0, 1.0, 4), line(at(1.1, 0.0), 1.0, 0.0, 4))
  junctions = [junction(at(0.0, 0.0), at(1.1, 0.0), :sharp_turn)]
  expect join_shuffled(down + across, 1.5) == Curves { chains: [down, across], junctions }
  expect join_shuffled(down + across, 1.5, 90.0) == Curves { chains: [down.reversed() + across] }
}

test "of two strokes that cross, one is cut, and both cut ends are marked" {
  flat = line(at(-3.5, 0.0), 1.0, 0.0, 8)
  (below, above) = (line(at(0.0, -5.0), 0.0, 1.0, 4), line(at(0.0, 2.0), 0.0, 1.0, 4))
  junctions = [
    junction(at(0.0, -2.0), at(0.0, 2.0), :crossing),
    junction(at(0.0, 2.0), at(0.0, -2.0), :crossing),
  ]
  expect join_shuffled(flat + below + above, 4.0, 10.0)
    == Curves { chains: [flat, below, above], junctions }
}

test "a lattice has no right answer, so its inner points are all marked" {
  lattice = List.filled_by(5, row => line(at(0.0, F64(row)), 1.0, 0.0, 5)).flatten()
  marked = join_shuffled(lattice, 1.0).junctions.map(each => each.point)
  expect lattice.all(
    point => marked.has(point) or not (0.0 < point.x < 4.0 and 0.0 < point.y < 4.0)
  )
}

test "two lines that are closer than their samples come apart, and are marked" {
  lines = [line(at(0.0, 0.0), 1.0, 0.0, 12), line(at(0.0, 0.5), 1.0, 0.0, 12)].list()
  curves = join_shuffled(lines.flatten(), 1.5)
  expect curves.chains == lines and curves.junctions.size == 24
}

test "two rings that are about a sample apart come apart" (seed: u32) {
  (inner, outer) = (circle(10.0, 63, 0.3, seed), circle(11.2, 70, 0.3, seed +% 1))
  expect join_shuffled(inner + outer, 2.5, 40.0).loops == [outer, inner]
}

test "a curve passes by a speck that's nearer to the dots on both sides of a link" {
  (stroke, speck) = (line(at(0.0, 0.0), 1.0, 0.0, 8), at(3.5, 0.45))
  curves = join_shuffled(stroke + [speck], 1.5, each(40.0, 60.0))
  expect curves.chains == [stroke] and curves.strays == [speck]
}

test "a short stroke passes by a speck on either side of it" {
  (stroke, speck) = (line(at(0.0, 0.0), 0.0, 1.0, 4), at(each(-0.45, 0.45), 1.5))
  curves = join_shuffled(stroke + [speck], 1.5)
  expect curves.chains == [stroke] and curves.strays == [speck]
}

test "a slanting stroke keeps the sample that's next to a speck" {
  stroke = line(at(0.0, 0.0), 1.0, 0.0, 6).map(point => turned(point, 1.0))
  speck = turned(at(1.3, -0.7), 1.0)
  curves = join_shuffled(stroke + [speck], 2.5, 20.0)
  expect curves.chains == [stroke] and curves.strays == [speck]
}

test "a stroke comes back whole beside a speck, wherever it lies and if it wavers" (seed: u32) {
  var rng = random.new(seed)
  (angle, origin) = (tau * rng.float(), [0.0, 1000.0, 5e6][rng.below(3)])
  waver = [0.0, 0.001][rng.below(2)]
  samples = List.filled_by(10, i => at(F64(i), waver * rng.float()))
  speck = at(2.0 + 5.0 * rng.float(), [-0.5, 0.5][rng.below(2)] * (1.0 + rng.float()))
  points = (samples + [speck])
    .map(point => turned(point, angle))
    .map(point => at(origin + point.x, origin + point.y))

  stroke = points[..10].list()
  for max_turn in [5.0, 10.0, 20.0, 30.0, 40.0] {
    curves = join_shuffled(points, 2.5, max_turn)
    expect curves.chains == [stroke] or curves.chains == [stroke.reversed()]
    expect curves.strays == [points[10]]
  }
}

test "strays that lose their first choice don't pair up with each other" {
  (stroke, specks) = (line(at(0.0, 0.0), 1.0, 0.0, 9), [at(2.0, 1.5), at(6.0, 1.5)].list())
  curves = join_shuffled(stroke + specks, 5.0)
  expect curves.chains == [stroke] and curves.strays == specks
}

test "a square corner isn't cut off to get around the turn limit" {
  (down, across) = (line(at(0.0, 0.0), 0.0, 1.0, 4), line(at(1.0, 0.0), 1.0, 0.0, 4))
  expect join_shuffled(down + across, 1.5).chains == [down, across]
}

test "two close strands whose samples alternate are one zigzag, with no junction" {
  zigzag = List.filled_by(40, i => at(F64(i), 0.4 * F64(i % 2)))
  expect join_shuffled(zigzag, 3.0) == Curves { chains: [zigzag] }
}

test "a nearly straight stroke closes into a thin loop if any turn is allowed" {
  (left, middle, right) = (at(0.0, 0.0), at(1.0, 0.01), at(2.0, 0.0))
  expect join_shuffled([left, middle, right], 3.0) == Curves { chains: [[left, middle, right]] }
  expect join_shuffled([left, middle, right], 3.0, 180.0)
    == Curves { loops: [[left, right, middle]] }
}

test "a square's turns may be over the limit by a billionth of a degree, and no more" {
  (low_left, low_right) = (at(0.0, 0.0), at(1.0, 0.0))
  (high_left, high_right) = (at(0.0, 1.0), at(1.0, 1.0))
  square = [low_left, low_right, high_right, high_left].list()
  expect join_shuffled(square, 1.0, 89.9999999995) == Curves { loops: [square] }
  expect join_shuffled(square, 1.0, 89.999999998) == Curves {
    chains: [[low_left, high_left], [low_right, high_right]],
    junctions: [
      junction(low_left, low_right, :sharp_turn),
      junction(high_left, high_right, :sharp_turn),
      junction(low_right, low_left, :sharp_turn),
      junction(high_right, high_left, :sharp_turn),
    ],
  }
}
