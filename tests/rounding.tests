// Checks the rules in NOTES.md on coordinates that round, as rules.tests does on whole numbers.

import big
import dots { Curves, Limits, Point }
import random
import ./exact_geometry
import ./scans { Scan }
import ./points { place }
import ./results { join_points, links_of }

const gaps: List<F64> = [0.1, 0.2, 0.5, 100.0]
const turns: List<F64> = [0.0, 45.0, 60.0, 90.0, 135.0, 180.0]

fn expect_each_point_once(points: [Point], curves: Curves<Point>) {
  var distinct = points.sorted_by(place)
  distinct.dedup()
  placed = curves.chains.flatten() + curves.loops.flatten() + curves.strays
  expect placed.sorted_by(place) == distinct
  expect placed.size + curves.duplicates.size == points.size
}

fn expect_sound_links(curves: Curves<Point>, max_gap: F64) {
  links = links_of(curves)
  for i, (a, b) in links {
    // The package measures in F64, which may round a length down in its last digits.
    expect exact_geometry.is_within(a, b, max_gap * (1.0 + 1e-15))
    for (c, d) in links[..i] { expect not exact_geometry.segments_cross(a, b, c, d) }
  }

  for junction in curves.junctions {
    for rival in junction.rivals.filter(each => each.conflict == :crossing) {
      expect links.any(((a, b)) => exact_geometry.segments_cross(junction.point, rival.point, a, b))
    }
  }
}

fn expect_gentle_turns(curves: Curves<Point>, max_turn: F64) {
  for route in curves.chains + curves.loops.map(ring => ring + ring[..2]) {
    for i in 2..route.size {
      (a, b, c) = (route[i - 2], route[i - 1], route[i])
      along = (b.x - a.x) * (c.x - b.x) + (b.y - a.y) * (c.y - b.y)
      aside = (b.x - a.x) * (c.y - b.y) - (b.y - a.y) * (c.x - b.x)
      expect aside.abs().atan2(along).to_degrees() <= max_turn + 1.001e-9
    }
  }
}

fn expect_standard_order(curves: Curves<Point>) {
  expect curves.chains.all(chain => place(chain[0]) < place(chain[chain.size - 1]))
  lists = [
    curves.chains.map(chain => chain[0]),
    curves.loops.map(ring => ring[0]),
    curves.strays,
    curves.junctions.map(each => each.point),
    curves.duplicates.map(each => each.point),
  ]
  expect lists.all(list => list.map(place).is_sorted())
  for ring in curves.loops {
    expect ring.map(place).min() == place(ring[0])

    var area = big.Integer.from_int(0)
    for i in 2..ring.size {
      area = area.add(exact_geometry.signed_area(ring[0], ring[i - 1], ring[i]))
    }

    expect area.sign() > 0
  }
}

test "the rules hold on coordinates that round" (seed: u32) {
  var rng = random.new(seed)
  for scan in Scan.all {
    count = rng.between(3, 40)
    var points = scan.draw(edit rng, count)
    limits = Limits {
      max_gap: gaps[rng.below(gaps.size)],
      max_turn_degrees: turns[rng.below(turns.size)],
    }

    curves = join_points(points, limits)
    expect_each_point_once(points, curves)
    expect_sound_links(curves, limits.max_gap)
    expect_gentle_turns(curves, limits.max_turn_degrees)
    expect_standard_order(curves)

    rng.shuffle(edit points)
    expect join_points(points, limits) == curves
  }
}
