// Counts each point's close neighbors. Two nodes are settled in one step if all of their pairs are
// close, or none is, so a dense blob doesn't cost a step for each pair of its points.

part of box_tree

// Two strips are only compared if their rectangles are over this many times as long as the sum of
// their radii. Wider ones seldom settle what the rectangles didn't, so trying them slows a blob
// down. The number changes no answer, and needn't be exact: 2 and 32 take about the same time.
const least_slenderness = 8.0

// Returns how many other entries are close to each one, which means within the limit of it. The
// list is by id, so the ids have to count up from 0.
pub fn PointTree.crowds(self, limit: DistanceLimit) -> List<Int> {
  var tally = Tally { changes: List.filled(@boxes.entries.size + 1, 0) }
  if not @boxes.nodes.is_empty() { @count_inside(0, limit, edit tally) }

  var crowds = List.filled(@boxes.entries.size, 0), crowd = 0
  for slot, entry in @boxes.entries {
    crowd += tally.changes[slot]
    crowds[entry.id] = crowd
  }

  crowds
}

// Holds how much larger each slot's crowd is than the one before, so that it takes one step to add
// to those of a whole node.
type Tally { changes: List<Int> }

// Notes that each entry of one node is close to each entry of the other.
fn Tally.add(edit self, a: Node, b: Node) {
  @changes[a.start] += b.end - b.start
  @changes[a.end] -= b.end - b.start
  @changes[b.start] += a.end - a.start
  @changes[b.end] -= a.end - a.start
}

// A leaf that holds just this entry.
fn PointTree.leaf_of(self, slot: Size) -> Node {
  Node { bounds: @boxes.entries[slot].bounds, start: slot, end: slot + 1 }
}

// Counts the close pairs that have both entries in one node.
fn PointTree.count_inside(self, index: Int, limit: DistanceLimit, edit tally: Tally) {
  node = @boxes.nodes[index]
  if node.is_leaf() {
    for slot in node.start..node.end {
      for other in node.start..slot { @count_pair(slot, other, limit, edit tally) }
    }

    return
  }

  // allow(may-not-terminate): the tree is balanced, so it's under 64 levels deep.
  for child in [index + 1, node.second_child] { @count_inside(child, limit, edit tally) }
  @count_between(index + 1, node.second_child, limit, edit tally)
}

// Counts the close pairs that have an entry in each of two nodes.
fn PointTree.count_between(self, a: Int, b: Int, limit: DistanceLimit, edit tally: Tally) {
  (first, second) = (@boxes.nodes[a], @boxes.nodes[b])
  if limit.spans_none(first.bounds, second.bounds) { return }
  if limit.spans_all(first.bounds, second.bounds) { return tally.add(first, second) }

  // Two slanting strokes may be wholly within the limit or past it, though their rectangles aren't.
  (one, other) = (@strips[a], @strips[b])
  extent = max(first.bounds.extent(), second.bounds.extent())
  if least_slenderness * (one.radius + other.radius) < extent {
    distances = one.distances_to(other)
    if distances.least > limit.most { return }
    if distances.most <= limit.most { return tally.add(first, second) }
  }

  // Splitting the larger one keeps a tight cluster whole, whatever lies around it.
  (larger, smaller) = if first.bounds.extent() > second.bounds.extent() { (a, b) } else { (b, a) }
  node = @boxes.nodes[larger]
  if node.is_leaf() {
    for slot in node.start..node.end { @count_around(slot, smaller, limit, edit tally) }
    return
  }

  // allow(may-not-terminate): each call goes a level down in one of the two nodes.
  for child in [larger + 1, node.second_child] { @count_between(child, smaller, limit, edit tally) }
}

// Counts the close pairs of one entry with those of a node that doesn't hold it.
fn PointTree.count_around(self, slot: Size, index: Int, limit: DistanceLimit, edit tally: Tally) {
  (single, node) = (@leaf_of(slot), @boxes.nodes[index])
  if limit.spans_none(single.bounds, node.bounds) { return }
  if limit.spans_all(single.bounds, node.bounds) { return tally.add(single, node) }
  if node.is_leaf() {
    for other in node.start..node.end { @count_pair(slot, other, limit, edit tally) }
    return
  }

  // allow(may-not-terminate): the tree is balanced, so it's under 64 levels deep.
  for child in [index + 1, node.second_child] { @count_around(slot, child, limit, edit tally) }
}

fn PointTree.count_pair(self, slot: Size, other: Size, limit: DistanceLimit, edit tally: Tally) {
  if limit.spans(@point_at(slot), @point_at(other)) { tally.add(@leaf_of(slot), @leaf_of(other)) }
}
