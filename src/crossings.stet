// Keeps track of which proposed links are crossed by a link that's been made.

import ./bounds { Bounds }
import ./box_tree { BoxTree, Entry }
import ./geometry { Segment }

pub type Crossings { proposed: List<Segment>, tree: BoxTree, is_crossed: List<Bool> }

// A proposed link's id is its index here.
pub fn Crossings.new(take proposed: List<Segment>) -> Crossings {
  entries = List.filled_by(proposed.size, id => {
    Entry { id, bounds: Bounds.around(proposed[id].start, proposed[id].end) }
  })

  is_crossed = List.filled(proposed.size, false)
  Crossings { proposed, tree: BoxTree(entries), is_crossed }
}

pub fn Crossings.has(self, id: Int) -> Bool { @is_crossed[id] }

pub fn Crossings.mark(edit self, made: Segment) {
  @tree.each(
    bounds => bounds.may_meet(made),
    id => {
      if @proposed[id] != made and made.crosses(@proposed[id]) { @is_crossed[id] = true }
    },
  )
}
