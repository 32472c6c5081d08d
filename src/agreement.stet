// Rates proposed links by how well they agree with the others.

import ./geometry
import ./links { Links, Pair }

// A link that one of its ends asked for, or both if it's mutual.
pub data Proposal { pair: Pair, is_mutual: Bool }

// The dot that a curve would go on to from one end of a link, and how far it would turn to do so.
pub data Onward { dot: Int, turn: F64 }

// An end that nothing carries on from, within the turn limit, has no Onward.
pub data Rated { pair: Pair, is_mutual: Bool, from_low: Onward? = none, from_high: Onward? = none }

pub fn Rated.is_carried_on(self) -> Bool { @from_low is not none or @from_high is not none }

// A link scores 1 for each end that asked for it, and up to 2 more for each end that carries on.
// Those weights let a smooth curve outrank a speck of noise beside it, though the speck and its
// nearest dot ask for each other.
pub fn Rated.score(self) -> F64 {
  votes = if @is_mutual { 2.0 } else { 1.0 }
  votes + straightness(@from_low) + straightness(@from_high)
}

// Falls from 2 for going straight on to 0 for a right angle or more.
fn straightness(onward: Onward?) -> F64 {
  if onward is some(way) { max(90.0 - way.turn, 0.0) / 45.0 } else { 0.0 }
}

pub fn rate(links: Links, proposals: [Proposal]) -> List<Rated> {
  var rated = proposals.map(each => Rated { pair: each.pair, is_mutual: each.is_mutual })
  spokes = spokes_of(links, proposals)
  for fan in spokes.chunks_by(spoke => spoke.dot) {
    for spoke in fan {
      way = onward(links, fan, spoke) else continue
      if not links.limits.allows_turn(way.turn) { continue }

      edit each = rated[spoke.proposal]
      if spoke.dot == each.pair.low { each.from_low = way } else { each.from_high = way }
    }
  }

  rated
}

// The end of a proposed link that's at `dot`, and the direction in which it leaves for `other`.
data Spoke { dot: Int, other: Int, bearing: F64, proposal: Int }

fn spokes_of(links: Links, proposals: [Proposal]) -> List<Spoke> {
  var spokes = List<Spoke>()
  for proposal, each in proposals {
    for (dot, other) in [(each.pair.low, each.pair.high), (each.pair.high, each.pair.low)] {
      bearing = links.bearing(dot, other)
      spokes.push(Spoke { dot, other, bearing, proposal })
    }
  }

  spokes.sort_by(spoke => (spoke.dot, spoke.bearing))
  spokes
}

// A curve would go on along the dot's link, or if it has none yet, along the straightest proposal.
fn onward(links: Links, fan: [Spoke], spoke: Spoke) -> Onward? {
  :one(linked) = links.neighbors[spoke.dot] else return straightest(fan, spoke)
  Onward { dot: linked, turn: links.turn(spoke.other, spoke.dot, linked) }
}

// `fan` has all the spokes of one dot, in order of bearing. Any number of links may be proposed to
// one dot, so this only tries the two that flank the way straight on.
fn straightest(fan: [Spoke], spoke: Spoke) -> Onward? {
  if fan.size == 1 { return none }

  opposite = if spoke.bearing > 0.0 { spoke.bearing - 180.0 } else { spoke.bearing + 180.0 }
  next = fan.partition_point(each => each.bearing < opposite)
  flanks = [fan[(next - 1).floor_mod(fan.size)], fan[next % fan.size]]
  best =
    try flanks.min_by(each => (geometry.turn_between(spoke.bearing, each.bearing), each.bearing))
  Onward { dot: best.other, turn: geometry.turn_between(spoke.bearing, best.bearing) }
}
