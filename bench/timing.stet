// Times one call of the package, prints the time, and checks what came back.

import dots { Curves, Limits, Point }
import random

pub data WrongCurves { input: Text }
pub data TooSlow { input: Text }

// How a benchmark runs each of its inputs.
pub data Timer { shuffles: Bool, time_limit: Duration? = none }

pub fn Timer.run(
  self,
  name: Str,
  take points: List<Point>,
  limits: Limits,
  pins: [Point] = [],
  is_right: fn(Curves<Int>) -> Bool,
) {
  var rng = random.new(1)
  if @shuffles { rng.shuffle(edit points) }

  start = Clock.monotonic()
  curves = dots.join_indexes(points, limits, pins)
  time = Clock.monotonic() - start
  Console.print("{name}: {time.ms()} ms")

  if count_listed(curves) != points.size or not is_right(curves) {
    fail WrongCurves { input: name }
  }

  if @time_limit is some(limit) and time > limit { fail TooSlow { input: name } }
}

fn count_listed(curves: Curves<Int>) -> Int {
  curves.chains.sum(chain => chain.size)
    + curves.loops.sum(ring => ring.size)
    + curves.strays.size
    + curves.duplicates.size
    + curves.merged.size
}
