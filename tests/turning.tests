// Which way a scatter faces makes no difference to its curves, unless distances or turns tie. They
// don't among points that are drawn from anywhere in a square.

import dots { Conflict, Limits, Point }
import math { tau }
import random
import ./points { turned }
import ./results { links_of }

// A result without its order, which goes by x and y.
data Findings { links: Set<(Int, Int)>, marks: Set<(Int, Int, Conflict)> }

fn findings(points: [Point], limits: Limits) -> Findings {
  curves = dots.join_indexes(points, limits)
  links = links_of(curves).map(((a, b)) => (min(a, b), max(a, b)))
  marks = curves.junctions.flat_map(each => {
    each.rivals.map(rival => (each.point, rival.point, rival.conflict))
  })

  Findings { links: Set.of(links), marks: Set.of(marks) }
}

test "a scatter has the same links and junctions when it's turned or mirrored" (seed: u32) {
  var rng = random.new(seed)
  points = List.filled_by(rng.between(3, 40), _ => Point { x: rng.float(), y: rng.float() })
  limits = Limits { max_gap: 0.1 + rng.float(), max_turn_degrees: 180.0 * rng.float() }
  angle = tau * rng.float()

  mirrored = points.map(point => Point { x: -point.x, y: point.y })
  expect findings(mirrored, limits) == findings(points, limits)
  expect findings(points.map(point => turned(point, angle)), limits) == findings(points, limits)
}
