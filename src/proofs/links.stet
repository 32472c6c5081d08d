// A lemma that two links are apart, whichever way each is followed.

part of links

pub proof fn links_are_apart(links: Links, a: Int, b: Int, c: Int, d: Int) {
  require 0 <= a < links.dots.size, 0 <= c < links.dots.size
  require links.neighbors[a].has(b), links.neighbors[c].has(d)

  claim Pair(a, b) == Pair(c, d)
    or segments.are_apart(links.dots[a], links.dots[b], links.dots[c], links.dots[d])

  if Pair(a, b) == Pair(c, d) { return }
  segments.direction_is_ignored(links.dots[a], links.dots[b])
  segments.direction_is_ignored(links.dots[c], links.dots[d])
  prove links.has(Pair(a, b)) and links.has(Pair(c, d))
  prove Pair(a, b).segment(links.dots).is_clear_of(Pair(c, d).segment(links.dots))
}
