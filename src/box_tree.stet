// A set of rectangles, arranged so that a search looks at few of them. Each starts as a point, and
// may grow. A node splits its rectangles in half by count, so the tree is balanced however they're
// spread.

part crowds, point_tree

import sorted
import ./bounds { Bounds }
import ./cones { Cone }
import ./distance_limit { DistanceLimit }
import ./geometry { Point }
import ./strips { Strip }

const leaf_size = 8

pub data Entry { id: Int, bounds: Bounds }

// Whether its rectangle is just the point that its id names.
pub spec fn Entry.is_at(self, points: [Point]) -> Bool {
  0 <= @id < points.size and identical(@bounds, Bounds.at(points[@id]))
}

// A node holds entries[start..end]. If it has children, the first is the next node.
type Node { bounds: Bounds, start: Size, end: Size, second_child: Int = 0 }

fn Node.is_leaf(self) -> Bool { @end - @start <= leaf_size }

pub type BoxTree { pub readonly entries: List<Entry>, nodes: List<Node> }
  claim are_valid(@entries)
  claim if @entries.is_empty() {
    @nodes.is_empty()
  } else {
    is_subtree(@nodes, 0, 0, @entries.size)
  }
  claim every node in @nodes { node.covers(@entries) }

spec fn are_valid(entries: [Entry]) -> Bool {
  every entry in entries { entry.bounds.is_valid() }
}

spec fn Node.covers(self, entries: [Entry]) -> Bool {
  0 <= @start < @end <= entries.size
    and @bounds.is_valid()
    and every slot in @start..@end { @bounds.covers(entries[slot].bounds) }
}

// Whether the nodes from `root` on are a tree over the entries from `start` to `end`.
spec fn is_subtree(nodes: [Node], root: Int, start: Int, end: Int) -> Bool {
  0 <= root < nodes.size
    and nodes[root].start == start
    and nodes[root].end == end
    and (every i in root..nodes.size { start <= nodes[i].start < nodes[i].end <= end })
    and (every i in root..nodes.size { nodes[i].is_leaf() or is_split(nodes, i) })
    and every i in root..nodes.size {
      every j in i + 1..nodes.size { not nodes[i].is_leaf() or nodes[i].end <= nodes[j].start }
    }
}

// Whether a node's two children share out its entries, with the first one's nodes in between.
spec fn is_split(nodes: [Node], index: Int) -> Bool {
  if not 0 <= index < nodes.size { return false }
  second = nodes[index].second_child
  index + 1 < second < nodes.size
    and nodes[index + 1].start == nodes[index].start
    and nodes[index + 1].end == nodes[second].start
    and nodes[second].end == nodes[index].end
    and every i in index + 1..second { nodes[i].end <= nodes[second].start }
}

// Makes an entry for each point whose index `includes` takes. That index is the entry's id.
pub fn BoxTree.new(points: [Point], includes: fn(Int) -> Bool) -> BoxTree {
  proved require geometry.are_finite(points)

  claim every entry in result.entries { entry.is_at(points) }
  claim result.entries.all_distinct(entry => entry.id)
  claim every id in 0..points.size {
    answer(includes, id) == false or any entry in result.entries { entry.id == id }
  }

  var entries = List<Entry>(), nodes = List<Node>()
  entries.reserve(points.size)
  for id, point in points {
    invariant every each in 0..id {
      answer(includes, each) == false or any entry in entries { entry.id == each }
    }

    if includes(id) { entries.push(Entry { id, bounds: Bounds.at(point) }) }
  }

  if not entries.is_empty() { add_node(edit nodes, edit entries, 0, entries.size) }
  BoxTree { entries, nodes }
}

fn add_node(edit nodes: List<Node>, edit entries: [Entry], start: Int, end: Int) {
  proved require 0 <= start < end <= entries.size, are_valid(entries)

  claim are_valid(entries) and is_permutation(entries, old entries)
  claim every slot in 0..entries.size {
    start <= slot < end or identical(entries[slot], (old entries)[slot])
  }

  claim every box: Bounds {
    if every slot in start..end { box.covers((old entries)[slot].bounds) } {
      every slot in start..end { box.covers(entries[slot].bounds) }
    }
  }

  claim is_subtree(nodes, old nodes.size, start, end)
  claim every i in 0..old nodes.size { identical(nodes[i], (old nodes)[i]) }
  claim every i in old nodes.size..nodes.size { nodes[i].covers(entries) }

  decreases end - start

  bounds = bounds_of(entries, start, end)
  index = nodes.size
  nodes.push(Node { bounds, start, end })
  if nodes[index].is_leaf() { return }

  middle = start + (end - start) / 2
  divide(edit entries, start, middle, end, bounds.is_wide())
  add_node(edit nodes, edit entries, start, middle)
  nodes[index].second_child = nodes.size
  add_node(edit nodes, edit entries, middle, end)
}

fn bounds_of(entries: [Entry], start: Int, end: Int) -> Bounds {
  proved require 0 <= start < end <= entries.size, are_valid(entries)

  claim result.is_valid() and every slot in start..end { result.covers(entries[slot].bounds) }

  var bounds = entries[start].bounds
  for slot in start..end { bounds = bounds.union(entries[slot].bounds) }

  bounds
}

// Of the entries from `start` to `end`, moves those with the least x or y to before `middle`.
fn divide(edit entries: [Entry], start: Int, middle: Int, end: Int, is_by_x: Bool) {
  proved require 0 <= start <= middle < end <= entries.size

  claim is_permutation(entries, old entries)
  claim every slot in 0..entries.size {
    start <= slot < end or identical(entries[slot], (old entries)[slot])
  }

  claim every slot in start..end {
    any from in start..end { identical(entries[slot], (old entries)[from]) }
  }

  half = middle - start
  if is_by_x {
    sorted.select_nth(edit entries[start..end], half, (a, b) => a.bounds.low.x < b.bounds.low.x)
  } else {
    sorted.select_nth(edit entries[start..end], half, (a, b) => a.bounds.low.y < b.bounds.low.y)
  }
}

// Makes the rectangle of entries[slot] large enough to cover `bounds` too.
pub fn BoxTree.grow(edit self, slot: Int, bounds: Bounds) {
  require 0 <= slot < @entries.size
  proved require bounds.is_valid()

  claim @entries.size == old @entries.size and @entries[slot].bounds.covers(bounds)
  claim every i in 0..@entries.size {
    @entries[i].id == (old @entries)[i].id and @entries[i].bounds.covers((old @entries)[i].bounds)
  }

  grow_nodes(edit @nodes, slot, bounds, proof_only(@entries.size))
  @entries[slot].bounds = @entries[slot].bounds.union(bounds)
}

fn grow_nodes(edit nodes: [Node], slot: Int, bounds: Bounds, count: ProofOnly<Int>) {
  proved require is_subtree(nodes, 0, 0, count), 0 <= slot < count, bounds.is_valid()
  proved require every node in nodes { node.bounds.is_valid() }

  claim are_grown(nodes, old nodes)
  claim every node in nodes {
    if node.start <= slot < node.end { node.bounds.covers(bounds) }
  }

  var index = 0
  loop {
    invariant are_grown(nodes, old nodes)
    invariant 0 <= index < nodes.size and nodes[index].start <= slot < nodes[index].end

    // The nodes that hold the slot lie along one path, so none of them has been passed over.
    invariant every i in 0..index {
      if nodes[i].start <= slot < nodes[i].end { nodes[i].bounds.covers(bounds) }
    }

    nodes[index].bounds = nodes[index].bounds.union(bounds)
    if nodes[index].is_leaf() { return }
    index = if slot < nodes[index + 1].end { index + 1 } else { nodes[index].second_child }
  }
}

// Whether the nodes are as they were, except that their rectangles may be larger.
spec fn are_grown(nodes: [Node], before: [Node]) -> Bool {
  nodes.size == before.size and every i in 0..nodes.size {
    nodes[i].start == before[i].start
      and nodes[i].end == before[i].end
      and nodes[i].second_child == before[i].second_child
      and nodes[i].bounds.covers(before[i].bounds)
  }
}

// Returns true if `accepts` takes an entry whose rectangle passes `may_hold`. A rectangle has to
// pass if one that's inside it would.
pub fn BoxTree.any(self, may_hold: fn(Bounds) -> Bool, accepts: fn(Int) -> Bool) -> Bool {
  claim result or every entry in @entries { @rules_out(entry, may_hold, accepts) }

  not @nodes.is_empty() and @any_under(0, may_hold, accepts)
}

// Whether `accepts` turns the entry down, or it's inside a rectangle that fails `may_hold`.
pub spec fn BoxTree.rules_out(
  self,
  entry: Entry,
  may_hold: fn(Bounds) -> Bool,
  accepts: fn(Int) -> Bool,
) -> Bool {
  (any node in @nodes {
    node.bounds.covers(entry.bounds) and not may_hold(node.bounds)
  })
    or not may_hold(entry.bounds)
    or answer(accepts, entry.id) == false
}

// To a proof, this is none if the call doesn't return.
pub fn answer(accepts: fn(Int) -> Bool, id: Int) -> Bool? { accepts(id) }

fn BoxTree.any_under(
  self,
  index: Int,
  may_hold: fn(Bounds) -> Bool,
  accepts: fn(Int) -> Bool,
) -> Bool {
  claim result or every slot in @nodes[index].start..@nodes[index].end {
    @rules_out(@entries[slot], may_hold, accepts)
  }

  node = @nodes[index]
  if not may_hold(node.bounds) { return false }
  if node.is_leaf() {
    return @entries[node.start..node.end].any(entry => may_hold(entry.bounds) and accepts(entry.id))
  }

  // allow(may-not-terminate): the tree is balanced, so it's under 64 levels deep.
  @any_under(index + 1, may_hold, accepts) or @any_under(node.second_child, may_hold, accepts)
}

// Calls `found` with each entry whose rectangle passes `may_hold`, which is as for `any`.
pub fn BoxTree.visit(self, may_hold: fn(Bounds) -> Bool, found: fn(Int)) {
  if not @nodes.is_empty() { @visit_under(0, may_hold, found) }
}

fn BoxTree.visit_under(self, index: Int, may_hold: fn(Bounds) -> Bool, found: fn(Int)) {
  node = @nodes[index]
  if node.is_leaf() {
    for entry in @entries[node.start..node.end] {
      if may_hold(entry.bounds) { found(entry.id) }
    }

    return
  }

  for child in [index + 1, node.second_child] {
    // allow(may-not-terminate): the tree is balanced, so it's under 64 levels deep.
    if may_hold(@nodes[child].bounds) { @visit_under(child, may_hold, found) }
  }
}
