// Joins inputs that lie along slanting lines, which upright rectangles fit badly. Each has to give
// the right answer within the time limit.

import dots { Curves, Limits, Point }

const time_limit = 10s

data TooSlow { input: Text }
data WrongCurves { input: Text }

fn run(name: Str, points: [Point], limits: Limits, is_right: fn(Curves<Int>) -> Bool) {
  start = Clock.monotonic()
  curves = dots.join_indexes(points, limits)
  time = Clock.monotonic() - start
  Console.print("{name}: {time.ms()} ms")
  if not is_right(curves) { fail WrongCurves { input: name } }
  if time > time_limit { fail TooSlow { input: name } }
}

// Rounding bends this line by more than the turn limit, so it comes back in pieces.
fn run_map_line() {
  points = List.filled_by(100_000, i => Point { x: 5e6 + 0.1 * F64(i), y: 0.3 * F64(i) })
  limits = Limits { max_gap: F64.infinity(), max_turn_degrees: 0.0 }
  run("a line in map coordinates", points, limits, curves => {
    curves.chains.size == 39_999 and curves.strays.size == 3 and curves.junctions.size == 40_000
  })
}

fn main() { run_map_line() }
