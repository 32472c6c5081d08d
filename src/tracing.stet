// Follows links from dot to dot, to put each curve in order.

import ./geometry
import ./links { Links }

pub data Paths { chains: List<List<Int>> = [], loops: List<List<Int>> = [], strays: List<Int> = [] }

// The dots have to be in order of position. Then a chain starts at its earlier end, and a loop
// starts at its earliest dot and runs counterclockwise.
pub fn follow(links: Links) -> Paths {
  var paths = Paths {}, is_seen = List.filled(links.dots.size, false)
  for dot in 0..links.dots.size {
    if links.has_room(dot) and not is_seen[dot] { paths.add(links, walk(links, dot, edit is_seen)) }
  }

  // What's left has no ends, so it's all loops.
  for dot in 0..links.dots.size {
    if not is_seen[dot] { paths.add(links, walk(links, dot, edit is_seen)) }
  }

  paths
}

fn Paths.add(edit self, links: Links, take path: List<Int>) {
  if path.size == 1 {
    @strays.push(path[0])
  } else if path.size >= 3 and links.neighbors[path[path.size - 1]].has(path[0]) {
    @loops.push(path)
  } else {
    @chains.push(path)
  }
}

// Returns the dots from `start` on, as far as there are unseen ones, and marks them as seen.
fn walk(links: Links, start: Int, edit is_seen: [Bool]) -> List<Int> {
  var path: List<Int> = [start], at = start
  is_seen[start] = true
  while next_unseen(links, at, is_seen) is some(next) {
    is_seen[next] = true
    path.push(next)
    at = next
  }

  path
}

fn next_unseen(links: Links, at: Int, is_seen: [Bool]) -> Int? {
  match links.neighbors[at] {
    :zero => none
    :one(only) => if is_seen[only] { none } else { only }
    :two(a, b) if is_seen[a] => if is_seen[b] { none } else { b }
    :two(a, b) if is_seen[b] => a

    // This is the earliest dot of a loop, so it's a convex corner, and turns as the loop does.
    :two(a, b) => if geometry.side(links.dots[b], links.dots[at], links.dots[a]) > 0 {
      a
    } else {
      b
    }
  }
}
