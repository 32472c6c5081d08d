// Each dot proposes links: to its nearest neighbor, and to the nearest on the opposite side.

import ./agreement { Onward, Proposal, Rated }
import ./box_tree { PointTree }
import ./cones { Cone }
import ./limits { Limits }
import ./links { Links, Pair }

// Returns the proposed links with the best first. Of two that score the same, the shorter is
// better. Only dots with room for a link take part. They pass over a link that wouldn't fit with
// those already made, and one that's been `tried`.
pub fn ranked(links: Links, tried: Set<Pair>) -> List<Rated> {
  search = Search { links, tried, tree: PointTree(links.dots, dot => links.has_room(dot)) }
  proposals = tally(search.votes())
  var rated = agreement.rate(links, proposals)
  bypasses = search.bypasses(rated)
  if not bypasses.is_empty() { rated = agreement.rate(links, proposals + bypasses) }

  rated.sort_by(each => (-each.score(), links.length(each.pair), each.pair.low, each.pair.high))
  rated
}

fn tally(take votes: List<Pair>) -> List<Proposal> {
  votes.sort_by(pair => (pair.low, pair.high))

  var proposals = List<Proposal>()
  for pair in votes {
    if edit proposals.last() is some(last) and last.pair == pair {
      last.is_mutual = true
    } else {
      proposals.push(Proposal { pair, is_mutual: false })
    }
  }

  proposals
}

// A proposed link that a curve could come to by way of `back` and `dot`, but not leave by `tip`.
data DeadEnd { back: Onward, dot: Int, tip: Int }

// The dots on both sides of `dot`, whichever way the curve runs.
fn DeadEnd.sides(self) -> Pair { Pair(@back.dot, @tip) }

// Returns only the straightest way through each dot, which may lead to a dead end in both
// directions. Thousands of ways may tie, and each would cost a search.
fn dead_ends(rated: [Rated]) -> List<DeadEnd> {
  var found = rated.filter_map(each => match (each.from_low, each.from_high) {
    (some(back), none) => DeadEnd { back, dot: each.pair.low, tip: each.pair.high }
    (none, some(back)) => DeadEnd { back, dot: each.pair.high, tip: each.pair.low }
    else => none
  })

  found.sort_by(each => (each.dot, each.back.turn, each.tip))
  found
    .chunks_by(each => each.dot)
    .flat_map(ways => ways.filter(each => each.sides() == ways[0].sides()))
}

type Search { links: read Links, tried: read Set<Pair>, tree: PointTree }

fn Search.votes(self) -> List<Pair> {
  var votes = List<Pair>()
  for dot in 0..@links.dots.size {
    for other in @choices_of(dot) { votes.push(Pair(dot, other)) }
  }

  votes
}

// Dots that tie for nearest are all proposed, so that the doubt between them comes to light.
fn Search.choices_of(self, dot: Int) -> List<Int> {
  match @links.neighbors[dot] {
    :zero => @nearest_and_opposite(dot)
    :one(linked) => @nearest_ahead(linked, dot, @links.limits, _ => true)
    :two(_, _) => []
  }
}

fn Search.nearest_and_opposite(self, dot: Int) -> List<Int> {
  nearest = @nearest(dot, none, _ => true)
  first = nearest.first() else return []

  var choices = nearest + @nearest_ahead(first, dot, @opposite_side(), _ => true)
  choices.sort()
  choices.dedup()
  choices
}

// The opposite side ends at a right angle, however sharp a turn the caller allows.
fn Search.opposite_side(self) -> Limits {
  Limits { ..@links.limits, max_turn_degrees: min(@links.limits.max_turn_degrees, 90.0) }
}

// A speck beside a curve draws off the dots on both sides of it, and then neither asks for the
// other. So where a link leads to a dead end, the next dot ahead is proposed too, if that's
// straighter. But a good sample looks like a dead end when a speck has drawn it off, so a tip isn't
// passed over if the curve could go on through it.
fn Search.bypasses(self, rated: [Rated]) -> List<Proposal> {
  var pairs = Set<Pair>()
  for each in dead_ends(rated) {
    for next in @nearest_ahead(
      each.back.dot,
      each.dot,
      @opposite_side(),
      other => other != each.tip,
    ) {
      is_straighter = @links.turn(each.back.dot, each.dot, next) < each.back.turn
      is_tip_on_the_way = @links.limits.allows_turn(@links.turn(each.dot, each.tip, next))
      if is_straighter and not is_tip_on_the_way { pairs.add(Pair(each.dot, next)) }
    }
  }

  for each in rated { _ = pairs.swap_remove(each.pair) }
  pairs.map(pair => Proposal { pair, is_mutual: false })
}

// Returns the nearest dots that a curve could go on to, if it came to `dot` by way of `from`.
fn Search.nearest_ahead(
  self,
  from: Int,
  dot: Int,
  limits: Limits,
  accepts: fn(Int) -> Bool,
) -> List<Int> {
  cone = Cone(@links.dots[from], @links.dots[dot], limits.max_turn_degrees)
  @nearest(dot, cone, other => accepts(other) and limits.allows_turn(@links.turn(from, dot, other)))
}

fn Search.nearest(self, dot: Int, cone: Cone?, accepts: fn(Int) -> Bool) -> List<Int> {
  @tree.nearest(@links.dots[dot], @links.limits.longest_link(), cone, other => {
    other != dot
      and accepts(other)
      and @links.fits_both_ends(dot, other)
      and not @tried.has(Pair(dot, other))
  })
}
