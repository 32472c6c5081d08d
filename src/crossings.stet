// Remembers where the links run, so that a new one is compared only with those near it.

import ./bounds { Bounds }
import ./box_tree { BoxTree }
import ./geometry { Point }
import ./segments { Segment }

// Each dot has a rectangle in the tree, which grows to cover its links. `slots` says where each dot
// is.
pub type Crossings { tree: BoxTree, slots: List<Int> }
  claim every dot, slot in @slots {
    0 <= slot < @tree.entries.size and @tree.entries[slot].id == dot
  }
  claim every entry in @tree.entries { 0 <= entry.id < @slots.size }

pub spec fn Crossings.dot_count(self) -> Int { @slots.size }

// Whether the link is inside the dot's rectangle.
pub spec fn Crossings.knows(self, dot: Int, link: Segment) -> Bool {
  0 <= dot < @slots.size and @tree.entries[@slots[dot]].bounds.holds(link)
}

pub fn Crossings.new(dots: [Point]) -> Crossings {
  proved require geometry.are_finite(dots)

  claim result.dot_count() == dots.size

  tree = BoxTree(dots, _ => true)
  var slots = List.filled(dots.size, 0)
  for slot, entry in tree.entries {
    invariant every each in tree.entries[..slot] {
      0 <= slots[each.id] < tree.entries.size and tree.entries[slots[each.id]].id == each.id
    }

    slots[entry.id] = slot
  }

  Crossings { tree, slots }
}

// Files a link under one of its dots.
pub fn Crossings.note(edit self, dot: Int, link: Segment) {
  proved require link.start.is_finite(), link.end.is_finite()

  claim @dot_count() == (old self).dot_count() and @knows(dot, link)
  claim every each: Int {
    every other: Segment {
      if (old self).knows(each, other) { @knows(each, other) }
    }
  }

  @tree.grow(@slots[dot], Bounds.around(link.start, link.end))
}

// Returns true if `accepts` takes a dot that has a link near the segment.
pub fn Crossings.any_near(self, segment: Segment, accepts: fn(Int) -> Bool) -> Bool {
  claim every dot: Int {
    every link: Segment {
      if not result and @knows(dot, link) {
        segment.is_clear_of(link) or box_tree.answer(accepts, dot) == false
      }
    }
  }

  @tree.any(bounds => bounds.may_meet(segment), accepts)
}
