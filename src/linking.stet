// Decides which of the proposed links are made.

import ./agreement
import ./crossings { Crossings }
import ./geometry { Point }
import ./limits { Limits }
import ./links { Links, Pair }
import ./proposals

pub data Outcome { links: Links, refused: List<Pair> }

pub fn link(take dots: List<Point>, limits: Limits) -> Outcome {
  var links = Links(dots, limits)
  ranked = agreement.rank(links, proposals.gather(links))
  refused = settle(edit links, ranked.map(each => each.pair))
  Outcome { links, refused }
}

// Makes each link in turn, unless it conflicts with one that's been made. Returns the others.
fn settle(edit links: Links, pairs: [Pair]) -> List<Pair> {
  var refused = List<Pair>()
  var crossed = Crossings(pairs.map(pair => links.segment(pair)))
  for id, pair in pairs {
    if links.fits_both_ends(pair.low, pair.high) and not crossed.has(id) {
      links.add(pair)
      crossed.mark(links.segment(pair))
    } else {
      refused.push(pair)
    }
  }

  refused
}
