// Says exactly whether two straight stretches cross, by which side of each the other's ends are on.

part proofs/segments

import ./estimates { clear_side }
import ./geometry { Point }
import ./unrounded { exact_side }

// Returns 1 if `point` is left of the line from a to b, -1 if it's right of it, and 0 if it's on
// it. The answer is exact for any finite points.
pub fn side(a: Point, b: Point, point: Point) -> Int {
  estimate = clear_side(a, b, point)
  if estimate != 0 { estimate } else { exact_side(a, b, point) }
}

// Whether each of the segments ab and cd passes through the inside of the other.
pub fn cross_inside(a: Point, b: Point, c: Point, d: Point) -> Bool {
  side(a, b, c) * side(a, b, d) < 0 and side(c, d, a) * side(c, d, b) < 0
}

// The straight stretch between two different points. `start` is before `end`.
pub type Segment { pub readonly start: Point, pub readonly end: Point }

pub fn Segment.new(a: Point, b: Point) -> Segment {
  (start, end) = if a.is_before(b) { (a, b) } else { (b, a) }
  Segment { start: start.canonical(), end: end.canonical() }
}

// Returns true if the two have any point in common, other than an end of both.
pub fn Segment.crosses(self, other: Segment) -> Bool {
  if not (@start.is_before(other.end) and other.start.is_before(@end)) { return false }
  if @is_below(other) or other.is_below(self) { return false }

  // Either side would do here. Asking both lets a proof see that the order makes no difference.
  if @start == other.start { return @side_of(other.end) == 0 and other.side_of(@end) == 0 }
  if @end == other.end {
    return @side_of(other.start) == 0 and other.side_of(@start) == 0
  }

  @meets_line_of(other) and other.meets_line_of(self)
}

fn Segment.is_below(self, other: Segment) -> Bool {
  max(@start.y, @end.y) < min(other.start.y, other.end.y)
}

fn Segment.side_of(self, point: Point) -> Int { side(@start, @end, point) }

fn Segment.meets_line_of(self, other: Segment) -> Bool {
  other.side_of(@start) * other.side_of(@end) <= 0
}

pub spec fn Segment.is_clear_of(self, other: Segment) -> Bool {
  crossing_verdict(self, other) != true and crossing_verdict(other, self) != true
}

// Big integers aren't proved to return, and to a proof this is none if they don't.
fn crossing_verdict(first: Segment, second: Segment) -> Bool? { first.crosses(second) }

// Whether the segments ab and cd have no point in common, other than an end of both.
pub spec fn are_apart(a: Point, b: Point, c: Point, d: Point) -> Bool {
  opaque
  Segment(a, b).is_clear_of(Segment(c, d))
}
