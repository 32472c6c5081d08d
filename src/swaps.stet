// Finds where two outlines may cross, though their curves turn aside. There the ends of two links
// could swap partners, and give two new links that cross and are straighter at all four ends.

import ./box_tree { BoxTree }
import ./cones { Cone }
import ./distance_limit { DistanceLimit }
import ./geometry
import ./links { Links, Pair }
import ./segments

// A dot where a curve turns, with the dots that it's linked to and their bearings from it. A new
// link may be as long as the greater `longest_new` of its two ends.
data Bend { dot: Int, before: Int, after: Int, to_before: F64, to_after: F64, longest_new: F64 }

fn Bend.turn(self) -> F64 { geometry.turn_between(@to_before, @to_after) }

// No new link could be straighter than straight on, so that isn't a bend, and nor is a chain's end.
fn bend_at(links: Links, dot: Int) -> Bend? {
  :two(before, after) = links.neighbors[dot] else return none
  longest = max(links.length(Pair(before, dot)), links.length(Pair(dot, after)))
  bend = Bend {
    dot,
    before,
    after,
    to_before: links.bearing(dot, before),
    to_after: links.bearing(dot, after),
    longest_new: min(2.0 * longest, links.limits.longest_link()),
  }

  if bend.turn() > 0.0 { bend } else { none }
}

// Whether the curve would turn less here if its link to `partner` left on this bearing instead.
fn Bend.prefers(self, partner: Int, bearing: F64) -> Bool {
  back = if partner == @after { @to_before } else { @to_after }
  geometry.turn_between(back, bearing) < @turn()
}

// Returns the new links of every such swap, some of them more than once.
pub fn find(links: Links) -> List<Pair> {
  bends = List.filled_by(links.dots.size, dot => bend_at(links, dot))
  search = Search { links, bends, tree: BoxTree(links.dots, dot => bends[dot] is not none) }
  var pairs = List<Pair>()

  // In the tree's order, each search runs through much the same nodes as the last.
  for entry in search.tree.entries {
    bend = search.bend(entry.id)
    search.visit_rivals(bend, rival => {
      for partner in [bend.before, bend.after] {
        for its_partner in [rival.before, rival.after] {
          if search.is_doubtful(bend.dot, partner, rival.dot, its_partner) {
            pairs.extend([Pair(bend.dot, rival.dot), Pair(partner, its_partner)])
          }
        }
      }
    })
  }

  pairs
}

type Search { links: read Links, bends: [Bend?], tree: BoxTree }

fn Search.bend(self, dot: Int) -> Bend { @bends[dot] else panic("the tree holds only bends") }

// Visits the bends that a new link might join this one to, straightening both. It only looks as far
// as this one's `longest_new`, so each new link is found from the end where that's greater.
fn Search.visit_rivals(self, bend: Bend, visit: fn(Bend)) {
  at = @links.dots[bend.dot]
  limit = DistanceLimit { most: bend.longest_new }
  onward = Cone(@links.dots[bend.before], at, bend.turn())
  backward = Cone(@links.dots[bend.after], at, bend.turn())
  @tree.visit(
    bounds => limit.may_span(at, bounds) and (onward.may_meet(bounds) or backward.may_meet(bounds)),
    dot => {
      if dot == bend.dot or dot == bend.before or dot == bend.after { return }
      (rival, bearing) = (@bend(dot), @links.bearing(dot, bend.dot))
      if rival.prefers(rival.before, bearing) or rival.prefers(rival.after, bearing) {
        visit(rival)
      }
    },
  )
}

// Whether the links ab and cd might have been ac and bd. The dot c isn't a or b.
fn Search.is_doubtful(self, a: Int, b: Int, c: Int, d: Int) -> Bool {
  dots = @links.dots
  d != a
    and d != b
    and @would_do(a, b, c, d)
    and @would_do(b, a, d, c)
    and segments.cross_inside(dots[a], dots[c], dots[b], dots[d])
}

// Whether a link from a to c would be short enough, and straighter than ab at a and than cd at c.
fn Search.would_do(self, a: Int, b: Int, c: Int, d: Int) -> Bool {
  (some(first), some(second)) = (@bends[a], @bends[c]) else return false
  @links.length(Pair(a, c)) <= max(first.longest_new, second.longest_new)
    and first.prefers(b, @links.bearing(a, c))
    and second.prefers(d, @links.bearing(c, a))
}
