// Remembers where the links run, so that a new one is compared only with those near it.

import ./bounds { Bounds }
import ./box_tree { BoxTree, Entry }
import ./geometry { Point, Segment }

// Each dot has a rectangle in the tree, which grows to cover its links. `slots` says where each dot
// is.
pub type Crossings { tree: BoxTree, slots: List<Int> }

pub fn Crossings.new(dots: [Point]) -> Crossings {
  proved require geometry.are_finite(dots)

  tree = BoxTree(List.filled_by(dots.size, id => Entry {
    id,
    bounds: Bounds.around(dots[id], dots[id]),
  }))

  var slots = List.filled(dots.size, 0)
  for slot, entry in tree.entries { slots[entry.id] = slot }
  Crossings { tree, slots }
}

// Files a link under one of its dots.
pub fn Crossings.note(edit self, dot: Int, link: Segment) {
  proved require link.start.is_finite(), link.end.is_finite()

  @tree.grow(@slots[dot], Bounds.around(link.start, link.end))
}

// Returns true if `accepts` takes a dot that has a link near the segment.
pub fn Crossings.any_near(self, segment: Segment, accepts: fn(Int) -> Bool) -> Bool {
  @tree.any(bounds => bounds.may_meet(segment), accepts)
}
