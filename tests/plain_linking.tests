// A plain version of the linking, which tries every pair and has no trees. The package has to
// make the same links, and mark the doubtful ones at the same ends for the same reasons.

import dots { Conflict, Junction, Limits, Point, Rival }
import math { tau }
import random
import ./exact_geometry
import ./pixel_geometry { Pixel }
import ./points { distinct_of, turned }
import ./results { links_of }
import ./scans { Scan }

const max_turns: List<F64> = [0.0, 20.0, 45.0, 60.0, 90.0, 150.0, 180.0]

// Two indexes into the sorted points, with the smaller first.
type Pair = (Int, Int)

type Model {
  points: List<Point>,
  gap: F64,
  max_turn: F64,
  made: List<Pair> = [],
  refused: List<Pair> = [],
  tried: List<Pair> = [],
}

fn pair_of(a: Int, b: Int) -> Pair { (min(a, b), max(a, b)) }

fn partners(pairs: [Pair], dot: Int) -> List<Int> {
  pairs.filter_map(((a, b)) => if a == dot { b } else if b == dot { a } else { none })
}

fn Model.length(self, a: Int, b: Int) -> F64 {
  (dx, dy) = (@points[a].x - @points[b].x, @points[a].y - @points[b].y)
  (dx * dx + dy * dy).sqrt()
}

fn Model.angle(self, from: Int, to: Int) -> F64 {
  (dx, dy) = (@points[to].x - @points[from].x, @points[to].y - @points[from].y)

  // Straight back along the x axis is 180 degrees, whichever sign the zero has.
  if dy == 0.0 and dx < 0.0 { 180.0 } else { dy.atan2(dx).to_degrees() }
}

fn Model.turn(self, a: Int, at: Int, b: Int) -> F64 {
  (180.0 - (@angle(at, a) - @angle(at, b)).abs()).abs()
}

fn Model.takes(self, dot: Int, other: Int) -> Bool {
  linked = partners(@made, dot)
  linked.size < 2 and linked.all(each => @turn(each, dot, other) <= @max_turn + 1e-9)
}

fn Model.nearest(self, dot: Int, among: [Int]) -> List<Int> {
  least = among.map(other => @length(dot, other)).min()
  among.filter(other => @length(dot, other) == least)
}

fn Model.open_to(self, dot: Int) -> List<Int> {
  List.filled_by(@points.size, i => i).filter(other => {
    0.0 < @length(dot, other) <= @gap
      and not @tried.has(pair_of(dot, other))
      and @takes(dot, other)
      and @takes(other, dot)
  })
}

fn Model.is_opposite(self, a: Int, at: Int, b: Int) -> Bool {
  @turn(a, at, b) <= min(@max_turn, 90.0) + 1e-9
}

fn Model.choices(self, dot: Int) -> List<Int> {
  open = @open_to(dot)
  nearest = @nearest(dot, open)
  if nearest.is_empty() or not partners(@made, dot).is_empty() { return nearest }

  opposite = open.filter(other => @is_opposite(nearest[0], dot, other))
  nearest + @nearest(dot, opposite).filter(other => not nearest.has(other))
}

// The least turn by which another link carries this one on from `dot`, and the dot that it leads
// to.
fn Model.onward(self, dot: Int, other: Int, proposed: [Pair]) -> (F64, Int)? {
  linked = partners(@made, dot)
  ways = if linked.is_empty() { partners(proposed, dot) } else { linked }
  allowed = ways.filter(each => each != other and @turn(each, dot, other) <= @max_turn + 1e-9)
  best = try allowed.min_by(each => {
    (@turn(each, dot, other), not @flanks(dot, other, allowed).has(each), @angle(dot, each))
  })

  (@turn(best, dot, other), best)
}

// Of a dot's links, the two on either side of straight on. Two bearings that differ in their last
// digits can round to the same turn, and then the one that's really straighter wins.
fn Model.flanks(self, dot: Int, other: Int, ways: [Int]) -> [Int; 2] {
  back = @angle(dot, other)
  straight_on = if back > 0.0 { back - 180.0 } else { back + 180.0 }
  around = (ways + [other]).sorted_by(each => (@angle(dot, each) < straight_on, @angle(dot, each)))
  [around[0], around[around.size - 1]]
}

fn Model.bypasses(self, dot: Int, proposed: [Pair]) -> List<Pair> {
  dead_ends = partners(proposed, dot).filter_map(tip => {
    (turn, back) = try @onward(dot, tip, proposed)
    if @onward(tip, dot, proposed) is none { (turn, tip, back) } else { none }
  })

  (turn, tip, back) = dead_ends.min() else return []
  onward = @ways_past(back, dot, tip)
  if dead_ends.has((turn, back, tip)) { onward + @ways_past(tip, dot, back) } else { onward }
}

fn Model.ways_past(self, back: Int, dot: Int, dead_end: Int) -> List<Pair> {
  turn = @turn(back, dot, dead_end)
  ahead = @open_to(dot).filter(other => other != dead_end and @is_opposite(back, dot, other))
  @nearest(dot, ahead)
    .filter(next => @turn(back, dot, next) < turn and @turn(dot, dead_end, next) > @max_turn + 1e-9)
    .map(next => pair_of(dot, next))
}

fn Model.try_link(edit self, pair: Pair) {
  (a, b) = pair
  crosses = @made.any(
    ((c, d)) => exact_geometry.segments_cross(@points[a], @points[b], @points[c], @points[d])
  )
  if @takes(a, b) and @takes(b, a) and not crosses { @made.push(pair) } else { @refused.push(pair) }
}

fn Model.run(edit self) {
  var waiting = List<Pair>()
  for round in 0..3 {
    votes = List
      .filled_by(@points.size, i => i)
      .flat_map(dot => @choices(dot).map(other => pair_of(dot, other)))
    bypasses = List.filled_by(@points.size, dot => @bypasses(dot, votes)).flatten()
    proposed = Set.of(votes + bypasses).keys()
    rated = proposed.map(pair => {
      turns = [pair, (pair.1, pair.0)].filter_map(((a, b)) => @onward(a, b, proposed))
      var score = if votes.count(vote => vote == pair) == 2 { 2.0 } else { 1.0 }
      for (turn, _) in turns { score += max(90.0 - turn, 0.0) / 45.0 }
      (-score, @length(pair.0, pair.1), pair, turns.is_empty())
    })

    for (_, _, pair, is_lone) in rated.sorted() {
      if not is_lone { @try_link(pair) } else if round == 0 { waiting.push(pair) }
    }

    @tried.extend(proposed)
  }

  for pair in waiting { @try_link(pair) }
}

// Whether `dot` ends no chain, and would turn less if it were linked to `new` in place of `now`.
fn Model.prefers(self, dot: Int, now: Int, new: Int) -> Bool {
  partners(@made, dot).any(back => back != now and @turn(back, dot, new) < @turn(back, dot, now))
}

fn Model.is_short(self, a: Int, b: Int) -> Bool {
  @length(a, b) <= @gap
    and [a, b].any(end => partners(@made, end).any(to => @length(a, b) <= 2.0 * @length(end, to)))
}

// The new links of each doubtful swap. This tries every two links, in both directions.
fn Model.swapped(self) -> List<Pair> {
  directed = @made + @made.map(((a, b)) => (b, a))
  var pairs = List<Pair>()
  for (a, b) in directed {
    for (c, d) in directed {
      is_doubtful = a != c
        and a != d
        and b != c
        and b != d
        and @prefers(a, b, c)
        and @prefers(b, a, d)
        and @prefers(c, d, a)
        and @prefers(d, c, b)
        and @is_short(a, c)
        and @is_short(b, d)
        and exact_geometry.cross_inside(@points[a], @points[c], @points[b], @points[d])
      if is_doubtful { pairs.extend([pair_of(a, c), pair_of(b, d)]) }
    }
  }

  pairs
}

// Why a doubtful link is marked at `dot`, if it is. This goes by the finished curves.
fn Model.mark(self, dot: Int, other: Int) -> Conflict? {
  if partners(@made, dot).size == 2 { return :branch }
  if not @takes(dot, other) { return :sharp_turn }
  if @takes(other, dot) { :crossing } else { none }
}

fn Model.junctions(self, doubtful: [Pair]) -> List<Junction<Int>> {
  junctions = List.filled_by(@points.size, dot => {
    rivals = partners(doubtful, dot)
      .sorted()
      .filter_map(other => Rival { point: other, conflict: try @mark(dot, other) })
    Junction { point: dot, rivals }
  })

  junctions.filter(each => not each.rivals.is_empty())
}

fn expect_agreement(scatter: [Point], gap: F64, max_turn: F64) {
  points = distinct_of(scatter)
  var model = Model { points, gap, max_turn }
  model.run()

  curves = dots.join_indexes(points, Limits { max_gap: gap, max_turn_degrees: max_turn })
  made = links_of(curves).map(((a, b)) => pair_of(a, b))
  expect made.sorted() == model.made.sorted()

  marked =
    curves.junctions.flat_map(each => each.rivals.map(rival => pair_of(each.point, rival.point)))
  doubtful = Set.of(model.refused + model.swapped())
  expect Set.of(marked) == doubtful
  expect curves.junctions == model.junctions(doubtful.keys())
}

test "the package agrees with the plain version" (seed: u32) {
  var rng = random.new(seed)
  width = [5, 12, 1000][rng.below(3)]
  gap = [width / 4, 2 * width][rng.below(2)]
  max_turn = max_turns[rng.below(max_turns.size)]
  scatter = List.filled_by(rng.below(50), _ => Pixel { x: rng.below(width), y: rng.below(width) })
  expect_agreement(scatter.map(pixel => pixel.point()), F64(gap), max_turn)
}

test "the package agrees with the plain version on coordinates that round" (scan: Scan, seed: u32) {
  var rng = random.new(seed)
  gap = [0.1, 0.2, 0.5, 100.0][rng.below(4)]
  max_turn = max_turns[rng.below(max_turns.size)]
  count = rng.below(40)
  expect_agreement(scan.draw(edit rng, count), gap, max_turn)
}

test "the package agrees with the plain version where strokes cross" (seed: u32) {
  var rng = random.new(seed)
  var scatter = List<Point>(), angle = tau * rng.float()
  for _ in 0..rng.between(2, 4) {
    // Each stroke has its own spacing, and leaves a hole of up to three steps at the crossing.
    (step, hole, waver) = (0.7 + rng.float(), 1.5 * rng.float(), 0.3 * rng.float())
    angle += 0.2 + rng.float()
    for i in 0..8 {
      along = step * if i < 4 { F64(i - 3) - hole } else { F64(i - 4) + hole }
      aside = waver * rng.float()
      scatter.push(turned(Point { x: along, y: aside }, angle))
    }
  }

  expect_agreement(scatter, [2.0, 3.0, 100.0][rng.below(3)], max_turns[rng.between(2, 6)])
}

test "the package agrees with the plain version on a line that rounding bends" (seed: u32) {
  var rng = random.new(seed)
  (origin, angle) = ([0.0, 1e3, 5e4, 5e6][rng.below(4)], tau * rng.float())
  jitter = [0.0, 0.9][rng.below(2)]
  line = List.filled_by(rng.below(60), i => {
    along = 0.3 * (F64(i) + jitter * rng.float())
    Point { x: origin + along * angle.cos(), y: along * angle.sin() }
  })

  expect_agreement(line, 100.0, [0.0, 1e-9, 1e-8, 1e-7][rng.below(4)])
}

test "two bearings that round to the same turn are told apart" {
  coordinates = [
    (-0.3, -0.3),
    (1.0999999999999999, -1.7000000000000002),
    (1.0999999999999999, -1.7),
    (1.3, -1.9000000000000001),
    (1.7, -2.3),
    (2.5000000000000004, -3.0999999999999996),
    (3.5, -4.1000000000000005),
    (4.3, -4.8999999999999995),
    (4.300000000000001, -4.8999999999999995),
    (5.5, -6.1000000000000005),
    (5.5, -6.1),
    (6.3, -6.8999999999999995),
    (6.7, -7.3),
  ]
  expect_agreement(coordinates.map(((x, y)) => Point { x, y }), 100.0, 0.0)
}
