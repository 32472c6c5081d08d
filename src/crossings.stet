// Finds out whether a proposed link would cross one that's been made.

import ./bounds { Bounds }
import ./box_tree { BoxTree, Entry }
import ./geometry { Point }
import ./links { Links, Pair }

// Each dot's rectangle in the tree covers its links to later dots. `slots` says where each dot is.
pub type Crossings { tree: BoxTree, slots: List<Int> }

pub fn Crossings.new(dots: [Point]) -> Crossings {
  tree = BoxTree(List.filled_by(dots.size, id => Entry {
    id,
    bounds: Bounds.around(dots[id], dots[id]),
  }))

  var slots = List.filled(dots.size, 0)
  for slot, entry in tree.entries { slots[entry.id] = slot }
  Crossings { tree, slots }
}

// This has to be called for each link that's made.
pub fn Crossings.note(edit self, links: Links, made: Pair) {
  @tree.grow(@slots[made.low], Bounds.around(links.dots[made.low], links.dots[made.high]))
}

pub fn Crossings.blocks(self, links: Links, proposed: Pair) -> Bool {
  segment = links.segment(proposed)
  @tree.any(
    bounds => bounds.may_meet(segment),
    low => {
      links.neighbors[low].any(
        high => low < high and segment.crosses(links.segment(Pair { low, high }))
      )
    },
  )
}
