// Which way a scatter faces makes no difference to its curves, unless distances or turns tie. They
// don't among points that are drawn from anywhere in a square.

import dots { Conflict, Limits, Point }
import math { tau }
import random

// A result without its order, which goes by x and y.
data Findings { links: Set<(Int, Int)>, marks: Set<(Int, Int, Conflict)> }

fn findings(points: [Point], limits: Limits) -> Findings {
  curves = dots.join_indexes(points, limits)
  routes = curves.chains + curves.loops.map(ring => ring + [ring[0]])
  steps = routes.flat_map(route => List.filled_by(route.size - 1, i => (route[i], route[i + 1])))
  marks = curves.junctions.flat_map(each => {
    each.rivals.map(rival => (each.point, rival.point, rival.conflict))
  })

  Findings { links: Set.of(steps.map(((a, b)) => (min(a, b), max(a, b)))), marks: Set.of(marks) }
}

test "a scatter has the same links and junctions when it's turned or mirrored" (seed: u32) {
  var rng = random.new(seed)
  points = List.filled_by(rng.between(3, 40), _ => Point { x: rng.float(), y: rng.float() })
  limits = Limits { max_gap: 0.1 + rng.float(), max_turn_degrees: 180.0 * rng.float() }
  angle = tau * rng.float()

  mirrored = points.map(point => Point { x: -point.x, y: point.y })
  turned = points.map(point => Point {
    x: point.x * angle.cos() - point.y * angle.sin(),
    y: point.x * angle.sin() + point.y * angle.cos(),
  })

  expect findings(mirrored, limits) == findings(points, limits)
  expect findings(turned, limits) == findings(points, limits)
}
