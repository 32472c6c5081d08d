// Follows links from dot to dot, to put each curve in order.

part proofs/tracing

import ./geometry { Point }
import ./links { Links, links_are_apart }
import ./segments

pub data Paths { chains: List<List<Int>> = [], loops: List<List<Int>> = [], strays: List<Int> = [] }

pub spec fn count_in(paths: [List<Int>], dot: Int) -> Int { paths.sum(path => path.count_of(dot)) }

pub spec fn Paths.count_of(self, dot: Int) -> Int {
  count_in(@chains, dot) + count_in(@loops, dot) + @strays.count_of(dot)
}

pub spec fn Paths.are_allowed(self, links: Links) -> Bool {
  (every path in @chains {
    path.size >= 2 and links.limits.allows_chain(links.dots, path)
  }) and every path in @loops { links.limits.allows_loop(links.dots, path) }
}

// A link, in the direction that a curve follows it.
pub data Step { from: Int, to: Int }

pub spec fn has_step(chains: [List<Int>], loops: [List<Int>], step: Step) -> Bool {
  (any chain in chains { step.is_along(chain) })
    or any ring in loops { step.is_along(ring) or step.closes(ring) }
}

pub spec fn Step.is_along(self, path: [Int]) -> Bool {
  any i in 1..path.size { path[i - 1] == @from and path[i] == @to }
}

pub spec fn Step.closes(self, ring: [Int]) -> Bool {
  ring.size > 0 and ring[ring.size - 1] == @from and ring[0] == @to
}

pub spec fn Step.is_within(self, points: [Point]) -> Bool {
  0 <= @from < points.size and 0 <= @to < points.size
}

// Whether the two are the same link, or else have no point in common other than an end of both.
pub spec fn Step.avoids(self, other: Step, points: [Point]) -> Bool {
  if not (@is_within(points) and other.is_within(points)) { return false }
  if self == other or (@from == other.to and @to == other.from) { return true }
  segments.are_apart(points[@from], points[@to], points[other.from], points[other.to])
}

// Whether every step of the paths is along a link.
pub spec fn Paths.keep_to(self, links: Links) -> Bool {
  every step: Step {
    if has_step(@chains, @loops, step) {
      step.is_within(links.dots) and links.neighbors[step.from].has(step.to)
    }
  }
}

// Whether each dot of the path is linked to the next, and none comes twice.
spec fn is_walk(links: Links, path: [Int]) -> Bool {
  path.size >= 1
    and (every dot in path { 0 <= dot < links.dots.size })
    and (every i in 1..path.size { links.neighbors[path[i - 1]].has(path[i]) })
    and path.all_distinct(dot => dot)
}

spec fn is_marked(is_seen: [Bool], dot: Int) -> Bool { 0 <= dot < is_seen.size and is_seen[dot] }

// The dots have to be in order of position. Then a chain starts at its earlier end, and a loop
// starts at its earliest dot and runs counterclockwise.
pub fn follow(links: Links) -> Paths {
  claim every dot: Int { result.count_of(dot) == Int(0 <= dot < links.dots.size) }
  claim result.are_allowed(links) and result.keep_to(links)

  var paths = Paths {}, is_seen = List.filled(links.dots.size, false)
  for dot in 0..links.dots.size {
    if links.has_room(dot) and not is_seen[dot] { paths.add(links, walk(links, dot, edit is_seen)) }
  }

  // What's left has no ends, so it's all loops.
  for dot in 0..links.dots.size {
    invariant every each: Int { paths.count_of(each) == Int(is_marked(is_seen, each)) }
    invariant every each in 0..dot { is_seen[each] }

    if not is_seen[dot] { paths.add(links, walk(links, dot, edit is_seen)) }
  }

  paths
}

fn Paths.add(edit self, links: Links, take path: List<Int>) {
  proved require is_walk(links, path), @are_allowed(links), @keep_to(links)

  claim @are_allowed(links) and @keep_to(links)
  claim every dot: Int {
    @count_of(dot) == (old self).count_of(dot) + (old path).count_of(dot)
  }

  proof walk_is_allowed(links, path)
  if path.size == 1 {
    @strays.push(path[0])
  } else if path.size >= 3 and links.neighbors[path[path.size - 1]].has(path[0]) {
    @loops.push(path)
  } else {
    @chains.push(path)
  }
}

// Returns the dots from `start` on, as far as there are unseen ones, and marks them as seen.
fn walk(links: Links, start: Int, edit is_seen: [Bool]) -> List<Int> {
  require is_seen.size == links.dots.size, not is_seen[start]

  claim is_walk(links, result) and is_seen[start]
  claim every dot: Int {
    Int(is_marked(is_seen, dot)) == Int(is_marked(old is_seen, dot)) + result.count_of(dot)
  }

  var path: List<Int> = [start], at = start
  is_seen[start] = true
  while next_unseen(links, at, is_seen) is some(next) {
    invariant is_walk(links, path) and path[path.size - 1] == at
    invariant every dot: Int {
      Int(is_marked(is_seen, dot)) == Int(is_marked(old is_seen, dot)) + path.count_of(dot)
    }

    decreases is_seen.count(seen => not seen)

    is_seen[next] = true
    path.push(next)
    at = next
  }

  path
}

fn next_unseen(links: Links, at: Int, is_seen: [Bool]) -> Int? {
  match links.neighbors[at] {
    :zero => none
    :one(only) => if is_seen[only] { none } else { only }
    :two(a, b) if is_seen[a] => if is_seen[b] { none } else { b }
    :two(a, b) if is_seen[b] => a

    // This is the earliest dot of a loop, so it's a convex corner, and turns as the loop does.
    :two(a, b) => if segments.side(links.dots[b], links.dots[at], links.dots[a]) > 0 {
      a
    } else {
      b
    }
  }
}
