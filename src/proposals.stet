// Each dot proposes links: to its nearest neighbor, and to the nearest on the opposite side.

import ./bounds { Bounds, Cone }
import ./box_tree { BoxTree, Entry }
import ./limits { Limits }
import ./links { Links, Pair }

// A link that one of its ends asked for, or both if it's mutual.
pub data Proposal { pair: Pair, is_mutual: Bool }

// Only dots with room for a link take part. They pass over a link that wouldn't fit with those
// already made, and one that's been `tried`.
pub fn gather(links: Links, tried: Set<Pair>) -> List<Proposal> {
  var entries = List<Entry>()
  for id, dot in links.dots {
    if links.has_room(id) { entries.push(Entry { id, bounds: Bounds.around(dot, dot) }) }
  }

  search = Search { links, tried, tree: BoxTree(entries) }
  var votes = List<Pair>()
  for dot in 0..links.dots.size {
    for other in search.choices_of(dot) { votes.push(Pair(dot, other)) }
  }

  votes.sort_by(pair => (pair.low, pair.high))
  var proposals = List<Proposal>()
  for pair in votes {
    if edit proposals.last() is some(last) and last.pair == pair {
      last.is_mutual = true
    } else {
      proposals.push(Proposal { pair, is_mutual: false })
    }
  }

  proposals
}

type Search { links: read Links, tried: read Set<Pair>, tree: BoxTree }

// Dots that tie for nearest are all proposed, so that the doubt between them comes to light.
fn Search.choices_of(self, dot: Int) -> List<Int> {
  match @links.neighbors[dot] {
    :zero => @nearest_and_opposite(dot)
    :one(linked) => @nearest_ahead(linked, dot, @links.limits)
    :two(_, _) => []
  }
}

fn Search.nearest_and_opposite(self, dot: Int) -> List<Int> {
  nearest = @nearest(dot, _ => true, _ => true)
  first = nearest.first() else return []

  // The opposite side ends at a right angle, however sharp a turn the caller allows.
  opposite = Limits { ..@links.limits, max_turn_degrees: min(@links.limits.max_turn_degrees, 90.0) }
  var choices = nearest + @nearest_ahead(first, dot, opposite)
  choices.sort()
  choices.dedup()
  choices
}

// Returns the nearest dots that a curve could go on to, if it came to `dot` by way of `from`.
fn Search.nearest_ahead(self, from: Int, dot: Int, limits: Limits) -> List<Int> {
  cone = Cone(@links.dots[from], @links.dots[dot], limits.max_turn_degrees)
  @nearest(
    dot,
    bounds => cone.may_meet(bounds),
    other => limits.allows_turn(@links.turn(from, dot, other)),
  )
}

fn Search.nearest(
  self,
  dot: Int,
  may_hold: fn(Bounds) -> Bool,
  accepts: fn(Int) -> Bool,
) -> List<Int> {
  // If a distance overflows, so may the differences that its bearing comes from.
  reach = min(@links.limits.max_gap, F64.max_value())
  @tree.nearest(@links.dots[dot], reach, may_hold, other => {
    other != dot
      and accepts(other)
      and @links.fits_both_ends(dot, other)
      and not @tried.has(Pair(dot, other))
  })
}
