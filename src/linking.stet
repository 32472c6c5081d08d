// Decides which of the proposed links are made.

import ./geometry { Point }
import ./limits { Limits }
import ./links { Links, Pair }
import ./proposals

// A dot whose proposal came to nothing asks again in the next round. Where two strands run close,
// its first choice is on the other strand, and its second may be too. With more rounds, a stray
// would only work its way through everything within the gap limit.
const rounds = 3

pub data Outcome { links: Links, refused: List<Pair> }

pub fn link(dots: [Point], limits: Limits) -> Outcome {
  proved require geometry.are_finite(dots)

  claim identical(result.links.dots, dots) and identical(result.links.limits, limits)

  var links = Links(dots, limits), refused = List<Pair>()
  var tried = Set<Pair>(), lone = List<Pair>()
  for round in 0..rounds {
    ranked = proposals.ranked(links, tried)
    carried_on = ranked.filter(each => each.is_carried_on()).map(each => each.pair)
    refused.append(settle(edit links, carried_on))

    // A link that nothing carries on may be a rung between two strands, so it waits until they've
    // had their chance. It's only worth making if it was a first choice.
    if round == 0 {
      lone = ranked.filter(each => not each.is_carried_on()).map(each => each.pair)
    }

    // A pair with a full end can't come up again, so most needn't be remembered.
    for each in ranked {
      if links.has_room(each.pair.low) and links.has_room(each.pair.high) { tried.add(each.pair) }
    }
  }

  refused.append(settle(edit links, lone))
  Outcome { links, refused }
}

// Makes each link in turn, unless it conflicts with one that's been made. Returns the others.
fn settle(edit links: Links, pairs: [Pair]) -> List<Pair> {
  var refused = List<Pair>()
  for pair in pairs {
    if not links.try_add(pair) { refused.push(pair) }
  }

  refused
}
