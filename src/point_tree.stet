// A tree whose entries are points, and don't grow. Each node has a strip as well as a rectangle.

part of box_tree

// `strips` is in the order of the nodes.
pub type PointTree { boxes: BoxTree, strips: List<Strip> }

// Whether it holds all of `points`, each with its index as its id, and nothing else.
pub spec fn PointTree.holds_just(self, points: [Point]) -> Bool {
  (every entry in @boxes.entries { entry.is_at(points) }) and every id in 0..points.size {
    any entry in @boxes.entries { entry.id == id }
  }
}

// Holds each point whose index `includes` takes. That index is the point's id.
pub fn PointTree.new(points: [Point], includes: fn(Int) -> Bool) -> PointTree {
  proved require geometry.are_finite(points)

  claim if every id in 0..points.size { answer(includes, id) != false } {
    result.holds_just(points)
  }

  boxes = BoxTree(points, includes)
  var strips = boxes.nodes.map(node => Strip.at(node.bounds.low)), parts = List<Strip>()

  // A node's children come after it.
  for index, node in reverse boxes.nodes {
    parts.clear()
    if node.is_leaf() {
      for entry in boxes.entries[node.start..node.end] { parts.push(Strip.at(entry.bounds.low)) }
    } else {
      parts.extend([strips[index + 1], strips[node.second_child]])
    }

    strips[index] = Strip.around(node.bounds, parts)
  }

  PointTree { boxes, strips }
}

fn PointTree.point_at(self, slot: Int) -> Point { @boxes.entries[slot].bounds.low }

// The nearest entries that a search has found so far, which are all `distance` away.
type Nearest { from: Point, distance: F64, ids: List<Int> = [] }

// Returns the nearest entry that `accepts` takes, and any that tie with it, in order of their ids.
// It looks up to `farthest` away, and passes over what's outside the cone, if there is one.
pub fn PointTree.nearest(
  self,
  from: Point,
  farthest: F64,
  cone: Cone?,
  accepts: fn(Int) -> Bool,
) -> List<Int> {
  var nearest = Nearest { from, distance: farthest }
  if not @boxes.nodes.is_empty() { @search_under(0, edit nearest, cone, accepts) }
  nearest.ids.sort()
  nearest.ids
}

fn PointTree.search_under(
  self,
  index: Int,
  edit nearest: Nearest,
  cone: Cone?,
  accepts: fn(Int) -> Bool,
) {
  nodes = @boxes.nodes
  node = nodes[index]
  if node.is_leaf() {
    for entry in @boxes.entries[node.start..node.end] {
      distance = entry.bounds.distance_to(nearest.from)
      if distance <= nearest.distance
          and (cone?.may_meet(entry.bounds) else true)
          and accepts(entry.id) {
        if distance < nearest.distance { nearest.ids.clear() }
        nearest.distance = distance
        nearest.ids.push(entry.id)
      }
    }

    return
  }

  // The nearer child goes first, since what it finds often rules out the other.
  first = (index + 1, nodes[index + 1].bounds.distance_to(nearest.from))
  second = (node.second_child, nodes[node.second_child].bounds.distance_to(nearest.from))
  for (child, distance) in if second.1 < first.1 { [second, first] } else { [first, second] } {
    if distance > nearest.distance { continue }

    // Most nodes on the way down are around the apex, and needn't be tried against the cone.
    if distance > 0.0 and cone is some(ahead) and @is_outside(child, ahead) { continue }

    // allow(may-not-terminate): the tree is balanced, so it's under 64 levels deep.
    @search_under(child, edit nearest, cone, accepts)
  }
}

fn PointTree.is_outside(self, index: Int, cone: Cone) -> Bool {
  not (cone.may_meet(@boxes.nodes[index].bounds) and cone.may_meet_strip(@strips[index]))
}

// Returns the ids of the points that are within the limit of points[id], in no particular order.
pub fn PointTree.close_to(self, points: [Point], id: Int, limit: DistanceLimit) -> List<Int> {
  proved require geometry.are_finite(points), @holds_just(points), 0 <= id < points.size

  claim every other in result { limit.spans_between(points, id, other) }
  claim every other in 0..points.size {
    if limit.spans_between(points, id, other) { result.has(other) }
  }

  var ids = List<Int>()
  @gather_under(0, points[id], limit, edit ids)
  ids
}

fn PointTree.gather_under(
  self,
  index: Int,
  from: Point,
  limit: DistanceLimit,
  edit ids: List<Int>,
) {
  proved require from.is_finite()

  claim every id in old ids { ids.has(id) }
  claim every id in ids {
    (old ids).has(id) or any slot in 0..@boxes.entries.size {
      @boxes.entries[slot].id == id and limit.spans(from, @point_at(slot))
    }
  }

  claim every slot in @boxes.nodes[index].start..@boxes.nodes[index].end {
    if @point_at(slot).is_finite() and limit.spans(from, @point_at(slot)) {
      ids.has(@boxes.entries[slot].id)
    }
  }

  node = @boxes.nodes[index]
  if not limit.may_span(from, node.bounds) { return }
  if node.is_leaf() {
    for slot in node.start..node.end {
      if limit.spans(from, @point_at(slot)) { ids.push(@boxes.entries[slot].id) }
    }

    return
  }

  // allow(may-not-terminate): the tree is balanced, so it's under 64 levels deep.
  @gather_under(index + 1, from, limit, edit ids)
  @gather_under(node.second_child, from, limit, edit ids)
}
