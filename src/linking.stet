// Decides which of the proposed links are made.

import ./agreement
import ./crossings { Crossings }
import ./geometry { Point }
import ./limits { Limits }
import ./links { Links, Pair }
import ./proposals

pub fn link(take dots: List<Point>, limits: Limits) -> Links {
  var links = Links(dots, limits)
  ranked = agreement.rank(links, proposals.gather(links))
  settle(edit links, ranked.map(each => each.pair))
  links
}

// Makes each link in turn, unless it conflicts with one that's been made.
fn settle(edit links: Links, pairs: [Pair]) {
  var crossed = Crossings(pairs.map(pair => links.segment(pair)))
  for id, pair in pairs {
    if links.fits_both_ends(pair.low, pair.high) and not crossed.has(id) {
      links.add(pair)
      crossed.mark(links.segment(pair))
    }
  }
}
