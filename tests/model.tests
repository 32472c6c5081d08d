// A plain version of the whole method, which tries every pair and has no trees. The package has to
// make the same links, and mark the refused ones at the same ends for the same reasons.

import dots { Conflict, Junction, Limits, Rival }
import random
import ./plain { Pixel }

// Two indexes into the sorted pixels, with the smaller first.
type Pair = (Int, Int)

type Model {
  pixels: List<Pixel>,
  gap: Int,
  max_turn: F64,
  made: List<Pair> = [],
  refused: List<Pair> = [],
  tried: List<Pair> = [],
}

fn pair_of(a: Int, b: Int) -> Pair { (min(a, b), max(a, b)) }

fn partners(pairs: [Pair], dot: Int) -> List<Int> {
  pairs.filter_map(((a, b)) => if a == dot { b } else if b == dot { a } else { none })
}

fn Model.square(self, a: Int, b: Int) -> Int { plain.squared_distance(@pixels[a], @pixels[b]) }

fn Model.angle(self, from: Int, to: Int) -> F64 {
  F64(@pixels[to].y - @pixels[from].y).atan2(F64(@pixels[to].x - @pixels[from].x)).to_degrees()
}

fn Model.turn(self, a: Int, at: Int, b: Int) -> F64 {
  (180.0 - (@angle(at, a) - @angle(at, b)).abs()).abs()
}

fn Model.takes(self, dot: Int, other: Int) -> Bool {
  linked = partners(@made, dot)
  linked.size < 2 and linked.all(each => @turn(each, dot, other) <= @max_turn + 1e-9)
}

fn Model.nearest(self, dot: Int, among: [Int]) -> List<Int> {
  least = among.map(other => @square(dot, other)).min()
  among.filter(other => @square(dot, other) == least)
}

fn Model.open_to(self, dot: Int) -> List<Int> {
  List.filled_by(@pixels.size, i => i).filter(other => {
    0 < @square(dot, other) <= @gap * @gap
      and not @tried.has(pair_of(dot, other))
      and @takes(dot, other)
      and @takes(other, dot)
  })
}

fn Model.is_opposite(self, a: Int, at: Int, b: Int) -> Bool {
  @turn(a, at, b) <= min(@max_turn, 90.0) + 1e-9
}

fn Model.choices(self, dot: Int) -> List<Int> {
  open = @open_to(dot)
  nearest = @nearest(dot, open)
  if nearest.is_empty() or not partners(@made, dot).is_empty() { return nearest }

  opposite = open.filter(other => @is_opposite(nearest[0], dot, other))
  nearest + @nearest(dot, opposite).filter(other => not nearest.has(other))
}

// The least turn by which another link carries this one on from `dot`, and the dot that it leads
// to.
fn Model.onward(self, dot: Int, other: Int, proposed: [Pair]) -> (F64, Int)? {
  linked = partners(@made, dot)
  ways = if linked.is_empty() { partners(proposed, dot) } else { linked }
  allowed = ways.filter(each => each != other and @turn(each, dot, other) <= @max_turn + 1e-9)
  best = try allowed.min_by(each => (@turn(each, dot, other), @angle(dot, each)))
  (@turn(best, dot, other), best)
}

fn Model.bypasses(self, dot: Int, proposed: [Pair]) -> List<Pair> {
  dead_ends = partners(proposed, dot).filter_map(tip => {
    (turn, back) = try @onward(dot, tip, proposed)
    if @onward(tip, dot, proposed) is none { (turn, tip, back) } else { none }
  })

  (turn, dead_end, back) = dead_ends.min() else return []
  ahead = @open_to(dot).filter(other => other != dead_end and @is_opposite(back, dot, other))
  @nearest(dot, ahead).filter(next => @turn(back, dot, next) < turn).map(next => pair_of(dot, next))
}

fn Model.try_link(edit self, pair: Pair) {
  (a, b) = pair
  crosses =
    @made.any(((c, d)) => plain.segments_cross(@pixels[a], @pixels[b], @pixels[c], @pixels[d]))
  if @takes(a, b) and @takes(b, a) and not crosses { @made.push(pair) } else { @refused.push(pair) }
}

fn Model.run(edit self) {
  var waiting = List<Pair>()
  for round in 0..3 {
    votes = List
      .filled_by(@pixels.size, i => i)
      .flat_map(dot => @choices(dot).map(other => pair_of(dot, other)))
    bypasses = List.filled_by(@pixels.size, dot => @bypasses(dot, votes)).flatten()
    proposed = Set.of(votes + bypasses).keys()
    rated = proposed.map(pair => {
      turns = [pair, (pair.1, pair.0)].filter_map(((a, b)) => @onward(a, b, proposed))
      var score = if votes.count(vote => vote == pair) == 2 { 2.0 } else { 1.0 }
      for (turn, _) in turns { score += max(90.0 - turn, 0.0) / 45.0 }
      (-score, @square(pair.0, pair.1), pair, turns.is_empty())
    })

    for (_, _, pair, is_lone) in rated.sorted() {
      if not is_lone { @try_link(pair) } else if round == 0 { waiting.push(pair) }
    }

    @tried.extend(proposed)
  }

  for pair in waiting { @try_link(pair) }
}

// Why a refused link is marked at `dot`, if it is. This goes by the finished curves.
fn Model.mark(self, dot: Int, other: Int) -> Conflict? {
  if partners(@made, dot).size == 2 { return :branch }
  if not @takes(dot, other) { return :sharp_turn }
  if @takes(other, dot) { :crossing } else { none }
}

fn Model.junctions(self) -> List<Junction<Int>> {
  junctions = List.filled_by(@pixels.size, dot => {
    rivals = partners(@refused, dot)
      .sorted()
      .filter_map(other => Rival { point: other, conflict: try @mark(dot, other) })
    Junction { point: dot, rivals }
  })

  junctions.filter(each => not each.rivals.is_empty())
}

test "the package agrees with the plain version" (seed: u32) {
  var rng = random.new(seed)
  width = [5, 12, 1000][rng.below(3)]
  gap = [width / 4, 2 * width][rng.below(2)]
  max_turn = [0.0, 20.0, 45.0, 60.0, 90.0, 150.0, 180.0][rng.below(7)]
  scatter = List.filled_by(rng.below(50), _ => Pixel { x: rng.below(width), y: rng.below(width) })
  pixels = Set.of(scatter).keys().sorted_by(pixel => (pixel.x, pixel.y))

  var model = Model { pixels, gap, max_turn }
  model.run()

  limits = Limits { max_gap: F64(gap), max_turn_degrees: max_turn }
  curves = dots.join_indexes(pixels.map(pixel => pixel.point()), limits)
  routes = curves.chains + curves.loops.map(ring => ring + [ring[0]])
  made =
    routes.flat_map(route => List.filled_by(route.size - 1, i => pair_of(route[i], route[i + 1])))
  expect made.sorted() == model.made.sorted()

  marked =
    curves.junctions.flat_map(each => each.rivals.map(rival => pair_of(each.point, rival.point)))
  expect Set.of(marked) == Set.of(model.refused)
  expect curves.junctions == model.junctions()
}
