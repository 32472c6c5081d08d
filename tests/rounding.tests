// Checks the rules in NOTES.md on coordinates that round, as rules.tests does on whole numbers.

import dots { Limits }
import random
import ./checks { Slack }
import ./results { join_points }
import ./scans { Scan }

// The package measures in F64, which may round a length down in its last digits, and it lets a turn
// be a billionth of a degree over.
const slack = Slack { gap_fraction: 1e-15, turn_degrees: 1.001e-9 }

const gaps: List<F64> = [0.1, 0.2, 0.5, 100.0]
const turns: List<F64> = [0.0, 45.0, 60.0, 90.0, 135.0, 180.0]

test "the rules hold on coordinates that round" (seed: u32) {
  var rng = random.new(seed)
  for scan in Scan.all {
    count = rng.between(3, 40)
    var points = scan.draw(edit rng, count)
    limits = Limits {
      max_gap: gaps[rng.below(gaps.size)],
      max_turn_degrees: turns[rng.below(turns.size)],
    }

    curves = join_points(points, limits)
    checks.expect_rules(points, limits, curves, slack)

    rng.shuffle(edit points)
    expect join_points(points, limits) == curves
  }
}
