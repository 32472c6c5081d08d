// Checks a result that has no merged points against the rules in NOTES.md. The checks share no
// arithmetic with the package.

import big
import dots { Curves, Limits, Point }
import ./exact_geometry { is_within, segments_cross, signed_area }
import ./points { distinct_of, place }
import ./results { kept_of, links_of }

// How far a link may be over the gap limit, as a fraction of it, and a turn over the turn limit.
pub data Slack { gap_fraction: F64, turn_degrees: F64 }

pub fn expect_rules(points: [Point], limits: Limits, curves: Curves<Point>, slack: Slack) {
  longest = limits.max_gap * (1.0 + slack.gap_fraction)
  expect_each_point_once(points, curves)
  expect_sound_links(curves, longest)
  expect_gentle_turns(curves, limits.max_turn_degrees + slack.turn_degrees)
  expect_standard_order(curves)
  expect_true_junctions(curves, longest)
}

// Whether the points are in order, and none comes twice.
pub fn is_rising(points: [Point]) -> Bool {
  every i in 1..points.size { place(points[i - 1]) < place(points[i]) }
}

fn expect_each_point_once(points: [Point], curves: Curves<Point>) {
  kept = kept_of(curves)
  expect kept.sorted_by(place) == distinct_of(points)
  expect kept.size + curves.duplicates.size == points.size
  expect curves.duplicates.all(each => each.point == each.original)
  expect curves.chains.all(chain => chain.size >= 2) and curves.loops.all(ring => ring.size >= 3)
}

fn expect_sound_links(curves: Curves<Point>, longest: F64) {
  links = links_of(curves)
  for i, (a, b) in links {
    expect is_within(a, b, longest)
    for (c, d) in links[..i] { expect not segments_cross(a, b, c, d) }
  }
}

fn expect_gentle_turns(curves: Curves<Point>, sharpest: F64) {
  for route in curves.chains + curves.loops.map(ring => ring + ring[..2]) {
    for i in 2..route.size {
      (a, b, c) = (route[i - 2], route[i - 1], route[i])
      along = (b.x - a.x) * (c.x - b.x) + (b.y - a.y) * (c.y - b.y)
      aside = (b.x - a.x) * (c.y - b.y) - (b.y - a.y) * (c.x - b.x)
      expect aside.abs().atan2(along).to_degrees() <= sharpest
    }
  }
}

fn expect_standard_order(curves: Curves<Point>) {
  expect curves.chains.all(chain => place(chain[0]) < place(chain[chain.size - 1]))
  expect is_rising(curves.chains.map(chain => chain[0]))
  expect is_rising(curves.loops.map(ring => ring[0])) and is_rising(curves.strays)
  expect curves.duplicates.map(each => place(each.point)).is_sorted()

  // A point has only one junction, which names each rival once.
  expect is_rising(curves.junctions.map(each => each.point))
  expect curves.junctions.all(each => is_rising(each.rivals.map(rival => rival.point)))
  for ring in curves.loops {
    expect ring.map(place).min() == place(ring[0])

    var area = big.Integer.from_int(0)
    for i in 2..ring.size { area = area.add(signed_area(ring[0], ring[i - 1], ring[i])) }
    expect area.sign() > 0
  }
}

// A junction's rivals are within the gap limit and not linked to it, and what it says of them is
// true.
fn expect_true_junctions(curves: Curves<Point>, longest: F64) {
  links = links_of(curves)
  for junction in curves.junctions {
    at = junction.point
    linked = links.filter_map(((a, b)) => if a == at { b } else if b == at { a } else { none })
    expect not junction.rivals.is_empty()
    for rival in junction.rivals {
      expect rival.point != at
        and is_within(at, rival.point, longest)
        and not linked.has(rival.point)
      expect match rival.conflict {
        :branch => linked.size == 2
        :sharp_turn => linked.size == 1
        :crossing => links.any(((a, b)) => segments_cross(at, rival.point, a, b))
      }
    }
  }
}
