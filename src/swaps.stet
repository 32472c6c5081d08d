// Finds where two outlines may cross, though their curves turn aside. There the ends of two links
// could swap partners, and give two new links that cross and are straighter at all four ends.

import ./box_tree { BoxTree }
import ./cones { Cone }
import ./distance_limit { DistanceLimit }
import ./geometry
import ./links { Links, Pair }
import ./segments

// A dot where a curve turns, with the dots that it's linked to and their bearings from it. A new
// link may be as long as the greater `longest_new` of its two ends.
data Bend { dot: Int, before: Int, after: Int, to_before: F64, to_after: F64, longest_new: F64 }

fn Bend.turn(self) -> F64 { geometry.turn_between(@to_before, @to_after) }

// No new link could be straighter than straight on, so that isn't a bend, and nor is a chain's end.
fn bend_at(links: Links, dot: Int) -> Bend? {
  :two(before, after) = links.neighbors[dot] else return none
  longest = max(links.length(Pair(before, dot)), links.length(Pair(dot, after)))
  bend = Bend {
    dot,
    before,
    after,
    to_before: links.bearing(dot, before),
    to_after: links.bearing(dot, after),
    longest_new: min(2.0 * longest, links.limits.longest_link()),
  }

  if bend.turn() > 0.0 { bend } else { none }
}

// Whether the curve would turn less here if its link to `partner` left on this bearing instead.
fn Bend.prefers(self, partner: Int, bearing: F64) -> Bool {
  back = if partner == @after { @to_before } else { @to_after }
  geometry.turn_between(back, bearing) < @turn()
}

// A link as it's seen from one of its two ends.
data End { dot: Int, partner: Int }

fn End.opposite(self) -> End { End { dot: @partner, partner: @dot } }

fn Bend.ends(self) -> [End; 2] {
  [End { dot: @dot, partner: @before }, End { dot: @dot, partner: @after }]
}

// Returns the new links of every such swap, some of them more than once.
pub fn find(links: Links) -> List<Pair> {
  bends = List.filled_by(links.dots.size, dot => bend_at(links, dot))
  search = Search { links, bends, tree: BoxTree(links.dots, dot => bends[dot] is not none) }
  search.new_links()
}

type Search { links: read Links, bends: [Bend?], tree: BoxTree }

fn Search.new_links(self) -> List<Pair> {
  var pairs = List<Pair>()

  // In the tree's order, each search runs through much the same nodes as the last.
  for entry in @tree.entries {
    bend = @bend(entry.id)
    @visit_rivals(bend, rival => @try_swaps(bend, rival, edit pairs))
  }

  pairs
}

fn Search.bend(self, dot: Int) -> Bend { @bends[dot] else panic("the tree holds only bends") }

// Visits the bends that a new link might join this one to, straightening both. It only looks as far
// as this one's `longest_new`, so each new link is found from the end where that's greater.
fn Search.visit_rivals(self, bend: Bend, visit: fn(Bend)) {
  at = @links.dots[bend.dot]
  limit = DistanceLimit { most: bend.longest_new }
  onward = Cone(@links.dots[bend.before], at, bend.turn())
  backward = Cone(@links.dots[bend.after], at, bend.turn())
  @tree.visit(
    bounds => limit.may_span(at, bounds) and (onward.may_meet(bounds) or backward.may_meet(bounds)),
    dot => {
      if dot == bend.dot or dot == bend.before or dot == bend.after { return }
      (rival, bearing) = (@bend(dot), @links.bearing(dot, bend.dot))
      if rival.prefers(rival.before, bearing) or rival.prefers(rival.after, bearing) {
        visit(rival)
      }
    },
  )
}

// Adds both new links of each doubtful swap that would join these two bends.
fn Search.try_swaps(self, bend: Bend, rival: Bend, edit pairs: List<Pair>) {
  for ours in bend.ends() {
    for theirs in rival.ends() {
      if @is_doubtful(ours, theirs) {
        pairs.extend([Pair(ours.dot, theirs.dot), Pair(ours.partner, theirs.partner)])
      }
    }
  }
}

// Whether the two dots might have been linked to each other, and their partners too. `theirs.dot`
// mustn't be an end of our link.
fn Search.is_doubtful(self, ours: End, theirs: End) -> Bool {
  dots = @links.dots
  theirs.partner != ours.dot
    and theirs.partner != ours.partner
    and @would_do(ours, theirs)
    and @would_do(ours.opposite(), theirs.opposite())
    and segments.cross_inside(
      dots[ours.dot],
      dots[theirs.dot],
      dots[ours.partner],
      dots[theirs.partner],
    )
}

// Whether a link between the two dots would be short enough, and straighter at each of them than
// the link to its partner is.
fn Search.would_do(self, ours: End, theirs: End) -> Bool {
  (some(our_bend), some(their_bend)) = (@bends[ours.dot], @bends[theirs.dot]) else return false
  @links.length(Pair(ours.dot, theirs.dot)) <= max(our_bend.longest_new, their_bend.longest_new)
    and our_bend.prefers(ours.partner, @links.bearing(ours.dot, theirs.dot))
    and their_bend.prefers(theirs.partner, @links.bearing(theirs.dot, ours.dot))
}
