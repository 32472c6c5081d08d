// Ranks proposed links by how well they agree with the others.

import ./geometry
import ./links { Links, Pair }
import ./proposals { Proposal }

// `score` is 1 for each end that asked for the link, and up to 2 more for each end at which another
// link carries it on. The weights let a smooth curve outrank a speck of noise beside it, though the
// speck and its nearest dot ask for each other.
pub data Rated { pair: Pair, score: F64, length: F64, is_carried_on: Bool = false }

// Returns the proposals with the best first. Of two that score the same, the shorter is better.
pub fn rank(links: Links, proposals: [Proposal]) -> List<Rated> {
  var rated = proposals.map(each => {
    Rated {
      pair: each.pair,
      score: if each.is_mutual { 2.0 } else { 1.0 },
      length: links.length(each.pair),
    }
  })

  spokes = spokes_of(links, proposals)
  for fan in spokes.chunks_by(spoke => spoke.dot) {
    for spoke in fan {
      turn = onward_turn(links, fan, spoke) else continue
      if links.limits.allows_turn(turn) {
        rated[spoke.proposal].score += straightness(turn)
        rated[spoke.proposal].is_carried_on = true
      }
    }
  }

  rated.sort_by(each => (-each.score, each.length))
  rated
}

// Falls from 2 for going straight on to 0 for a right angle or more.
fn straightness(turn: F64) -> F64 { max(90.0 - turn, 0.0) / 45.0 }

// One end of a proposed link, and the direction in which the link leaves it.
data Spoke { dot: Int, bearing: F64, proposal: Int }

fn spokes_of(links: Links, proposals: [Proposal]) -> List<Spoke> {
  var spokes = List<Spoke>()
  for proposal, each in proposals {
    for (dot, other) in [(each.pair.low, each.pair.high), (each.pair.high, each.pair.low)] {
      spokes.push(Spoke {
        dot,
        bearing: geometry.bearing(links.dots[dot], links.dots[other]),
        proposal,
      })
    }
  }

  spokes.sort_by(spoke => (spoke.dot, spoke.bearing))
  spokes
}

// Returns the turn from `spoke` to its dot's link, or if there's none yet, to the best proposal.
fn onward_turn(links: Links, fan: [Spoke], spoke: Spoke) -> F64? {
  :one(linked) = links.neighbors[spoke.dot] else return least_turn(fan, spoke)
  geometry.turn_between(spoke.bearing, geometry.bearing(links.dots[spoke.dot], links.dots[linked]))
}

// Returns the least turn from `spoke` to another in `fan`, which has all the spokes of its dot, in
// order of bearing. Any number of links may be proposed to one dot, so this doesn't try them all.
fn least_turn(fan: [Spoke], spoke: Spoke) -> F64? {
  if fan.size == 1 { return none }

  opposite = if spoke.bearing > 0.0 { spoke.bearing - 180.0 } else { spoke.bearing + 180.0 }
  next = fan.partition_point(other => other.bearing < opposite)
  before = fan[(next - 1).floor_mod(fan.size)]
  after = fan[next % fan.size]
  min(
    geometry.turn_between(spoke.bearing, before.bearing),
    geometry.turn_between(spoke.bearing, after.bearing),
  )
}
