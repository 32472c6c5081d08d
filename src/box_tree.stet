// A set of rectangles, arranged so that a search looks at few of them. Each node splits its
// rectangles in half by count, so the tree is balanced however they're spread.

import sorted
import ./bounds { Bounds }
import ./geometry { Point }

const leaf_size = 8

pub data Entry { id: Int, bounds: Bounds }

// A node holds entries[start..end]. If it has children, the first is the next node.
type Node { bounds: Bounds, start: Int, end: Int, second_child: Int = 0 }

fn Node.is_leaf(self) -> Bool { @end - @start <= leaf_size }

pub type BoxTree { pub readonly entries: List<Entry>, nodes: List<Node> }

pub fn BoxTree.new(take entries: List<Entry>) -> BoxTree {
  var tree = BoxTree { entries, nodes: [] }
  if not tree.entries.is_empty() { tree.add_node(0, tree.entries.size) }
  tree
}

fn BoxTree.add_node(edit self, start: Int, end: Int) {
  var bounds = @entries[start].bounds
  for entry in @entries[start..end] { bounds = bounds.union(entry.bounds) }

  index = @nodes.size
  @nodes.push(Node { bounds, start, end })
  if @nodes[index].is_leaf() { return }

  half = (end - start) / 2
  if bounds.is_wide() {
    sorted.select_nth(edit @entries[start..end], half, (a, b) => a.bounds.low.x < b.bounds.low.x)
  } else {
    sorted.select_nth(edit @entries[start..end], half, (a, b) => a.bounds.low.y < b.bounds.low.y)
  }

  middle = start + half

  // allow(may-not-terminate): each call halves the range.
  @add_node(start, middle)
  @nodes[index].second_child = @nodes.size
  @add_node(middle, end)
}

// Makes the rectangle of entries[slot] large enough to cover `bounds` too.
pub fn BoxTree.grow(edit self, slot: Int, bounds: Bounds) {
  @entries[slot].bounds = @entries[slot].bounds.union(bounds)

  var index = 0
  loop {
    @nodes[index].bounds = @nodes[index].bounds.union(bounds)
    if @nodes[index].is_leaf() { return }
    index = if slot < @nodes[index + 1].end { index + 1 } else { @nodes[index].second_child }
  }
}

// Returns true if `accepts` takes an entry whose rectangle passes `may_hold`. A rectangle has to
// pass if one that's inside it would.
pub fn BoxTree.any(self, may_hold: fn(Bounds) -> Bool, accepts: fn(Int) -> Bool) -> Bool {
  not @nodes.is_empty() and @any_under(0, may_hold, accepts)
}

fn BoxTree.any_under(
  self,
  index: Int,
  may_hold: fn(Bounds) -> Bool,
  accepts: fn(Int) -> Bool,
) -> Bool {
  node = @nodes[index]
  if not may_hold(node.bounds) { return false }
  if node.is_leaf() {
    return @entries[node.start..node.end].any(entry => may_hold(entry.bounds) and accepts(entry.id))
  }

  // allow(may-not-terminate): the tree is balanced, so it's under 64 levels deep.
  @any_under(index + 1, may_hold, accepts) or @any_under(node.second_child, may_hold, accepts)
}

// The nearest entries that a search has found so far, which are all `distance` away.
type Nearest { from: Point, distance: F64, ids: List<Int> = [] }

// Returns the nearest entry that `accepts` takes, and any that tie with it, in order of their ids.
// It looks no farther than `reach`, and passes over the rectangles that fail `may_hold`.
pub fn BoxTree.nearest(
  self,
  from: Point,
  reach: F64,
  may_hold: fn(Bounds) -> Bool,
  accepts: fn(Int) -> Bool,
) -> List<Int> {
  var nearest = Nearest { from, distance: reach }
  if not @nodes.is_empty() { @search_under(0, edit nearest, may_hold, accepts) }
  nearest.ids.sort()
  nearest.ids
}

fn BoxTree.search_under(
  self,
  index: Int,
  edit nearest: Nearest,
  may_hold: fn(Bounds) -> Bool,
  accepts: fn(Int) -> Bool,
) {
  node = @nodes[index]
  if not may_hold(node.bounds) { return }
  if node.is_leaf() {
    for entry in @entries[node.start..node.end] {
      distance = entry.bounds.distance_to(nearest.from)
      if distance <= nearest.distance and may_hold(entry.bounds) and accepts(entry.id) {
        if distance < nearest.distance { nearest.ids.clear() }
        nearest.distance = distance
        nearest.ids.push(entry.id)
      }
    }

    return
  }

  // The nearer child goes first, since what it finds often rules out the other.
  first = (index + 1, @nodes[index + 1].bounds.distance_to(nearest.from))
  second = (node.second_child, @nodes[node.second_child].bounds.distance_to(nearest.from))
  for (child, distance) in if second.1 < first.1 { [second, first] } else { [first, second] } {
    // allow(may-not-terminate): the tree is balanced, so it's under 64 levels deep.
    if distance <= nearest.distance { @search_under(child, edit nearest, may_hold, accepts) }
  }
}
