// Joins inputs that lie along slanting lines, which upright rectangles fit badly. Each has to give
// the right answer within the time limit. The one argument is a seed for those that are drawn.

import dots { Limits, Point }
import math { tau }
import random
import ./timing { Timer }

// The points aren't shuffled, since one answer is checked by their indexes.
const timer = Timer { shuffles: false, time_limit: 10s }

// Rounding bends this line by more than the turn limit, so it comes back in pieces.
fn run_map_line() {
  points = List.filled_by(100_000, i => Point { x: 5e6 + 0.1 * F64(i), y: 0.3 * F64(i) })
  limits = Limits { max_gap: F64.infinity(), max_turn_degrees: 0.0 }
  timer.run("a line in map coordinates", points, limits, curves => {
    curves.chains.size == 39_999 and curves.strays.size == 3 and curves.junctions.size == 40_000
  })
}

// Lines of any slope, evenly sampled or not, whose turn limits are about as small as their
// rounding.
fn run_drawn_lines(edit rng: random.Rng) {
  for origin in [0.0, 1e3, 5e6, 1e9] {
    for max_turn_degrees in [0.0, 1e-8, 1e-6] {
      for jitter in [0.0, 0.9] {
        (angle, step) = (tau * rng.float(), 0.01 + rng.float())
        points = List.filled_by(50_000, i => {
          along = step * (F64(i) + jitter * rng.float())
          Point { x: origin + along * angle.cos(), y: along * angle.sin() }
        })

        name = "a line from {origin}, with jitter {jitter} and turns of {max_turn_degrees}"
        limits = Limits { max_gap: F64.infinity(), max_turn_degrees }
        timer.run(
          name,
          points,
          limits,
          curves => curves.loops.is_empty() and not curves.chains.is_empty(),
        )
      }
    }
  }
}

fn run_facing_strokes() {
  (count, h) = (160_000, 0.5.sqrt())
  first = List.filled_by(count, i => Point { x: 5e-11 * F64(i), y: 5e-11 * F64(i) })
  second = first.map(point => Point { x: point.x + h, y: point.y - h })
  limits = Limits { max_gap: 3.0, merge_distance: 1.0 }
  timer.run("two strokes, the merge distance apart", first + second, limits, curves => {
    curves.chains == [[215, count + 429]] and curves.merged.size == 319_998
  })
}

// Pairs of strokes, straight or bent, of any slope and size. They're the merge distance apart or
// nearly, so each point is close to few of the other stroke's, or none.
fn run_drawn_strokes(edit rng: random.Rng) {
  for spacing in [1e-10, 1e-8] {
    for apart in [1.0, 1.0 - 1e-12, 1.0 + 1e-12] {
      for bend in [0.0, 0.3] {
        (angle, scale) = (tau * rng.float(), 10.0.powi(rng.between(-200, 200)))
        points = List.filled_by(240_000, i => {
          (along, side) = (spacing * F64(i / 2), apart * F64(i % 2))
          (x, y) =
            (along * (1.0 + bend * side), side - 0.5 * bend * along * along * (1.0 + bend * side))
          Point {
            x: scale * (x * angle.cos() - y * angle.sin()),
            y: scale * (x * angle.sin() + y * angle.cos()),
          }
        })

        name = "two strokes {apart} apart, with spacing {spacing} and bend {bend}"
        limits = Limits { max_gap: 3.0 * scale, merge_distance: scale }
        timer.run(name, points, limits, curves => curves.chains.map(chain => chain.size) == [2])
      }
    }
  }
}

fn main() {
  var rng = random.new(Env.args().first()?.to_int() else 1)
  run_map_line()
  run_drawn_lines(edit rng)
  run_facing_strokes()
  run_drawn_strokes(edit rng)
}
