// Upright rectangles, and quick tests that let a search pass over all that's in one.

import ./estimates
import ./geometry { Point }
import ./limits { turn_tolerance }
import ./segments { Segment }
import ./strips { Strip }

// `low` has the least x and y, and `high` has the greatest.
pub data Bounds { low: Point, high: Point }

pub spec fn Bounds.has(self, point: Point) -> Bool { point.is_between(@low, @high) }

pub spec fn Bounds.holds(self, segment: Segment) -> Bool {
  @has(segment.start) and @has(segment.end)
}

pub spec fn Bounds.covers(self, other: Bounds) -> Bool {
  @low.x <= other.low.x
    and @low.y <= other.low.y
    and other.high.x <= @high.x
    and other.high.y <= @high.y
}

// False if it's inside out, or has a NaN.
pub spec fn Bounds.is_valid(self) -> Bool { @low.x <= @high.x and @low.y <= @high.y }

pub fn Bounds.at(point: Point) -> Bounds { Bounds { low: point, high: point } }
pub fn Bounds.around(a: Point, b: Point) -> Bounds { Bounds.at(a).union(Bounds.at(b)) }

pub fn Bounds.union(self, other: Bounds) -> Bounds {
  Bounds {
    low: Point { x: min(@low.x, other.low.x), y: min(@low.y, other.low.y) },
    high: Point { x: max(@high.x, other.high.x), y: max(@high.y, other.high.y) },
  }
}

pub fn Bounds.is_wide(self) -> Bool { @high.x - @low.x >= @high.y - @low.y }

// The length of its longer side.
pub fn Bounds.extent(self) -> F64 { max(@high.x - @low.x, @high.y - @low.y) }

pub fn Bounds.distance_to(self, point: Point) -> F64 {
  dx = max(max(@low.x - point.x, point.x - @high.x), 0.0)
  dy = max(max(@low.y - point.y, point.y - @high.y), 0.0)
  if dx == 0.0 { dy } else if dy == 0.0 { dx } else { geometry.length(dx, dy) }
}

// Returns false only if the segment misses the rectangle, and so crosses nothing that's in it.
pub fn Bounds.may_meet(self, segment: Segment) -> Bool {
  claim every other: Segment {
    if not result and @holds(other) { segment.is_clear_of(other) }
  }

  (start, end) = (segment.start, segment.end)
  if end.x < @low.x or @high.x < start.x { return false }
  if max(start.y, end.y) < @low.y or @high.y < min(start.y, end.y) { return false }

  // A long, slanting segment misses most of its own rectangle, so try its line too.
  estimates.rectangle_side(start, end, @low, @high) == 0
}

// The region in which a path can go on from `apex` without turning too far. The three directions
// point into it: one along its middle, and one square to each of its edges.
pub type Cone { apex: Point, half_angle: F64, ahead: Point, from_left: Point, from_right: Point }

// A cone is made this many degrees wider, so that rounding can't leave out a point on its edge.
// A turn and a cone round by under 2.5e-13 degrees between them. The margin is no wider than that
// needs, since a point in it is looked at and then refused, and all of a line could lie there.
const cone_margin = turn_tolerance + 3e-13

pub fn Cone.new(from: Point, apex: Point, max_turn: F64) -> Cone {
  Point { x, y } = apex.minus(from).unit()
  half_angle = max_turn + cone_margin
  (sin, cos) = (half_angle.to_radians().sin(), half_angle.to_radians().cos())
  Cone {
    apex,
    half_angle,
    ahead: Point { x, y },
    from_left: Point { x: x * sin + y * cos, y: y * sin - x * cos },
    from_right: Point { x: x * sin - y * cos, y: y * sin + x * cos },
  }
}

// Returns false only if no point of the rectangle is in the cone.
pub fn Cone.may_meet(self, bounds: Bounds) -> Bool {
  not @misses(facing => @is_behind(bounds, facing))
}

// The same, for a strip.
pub fn Cone.may_meet_strip(self, strip: Strip) -> Bool {
  not @misses(facing => strip.is_behind(@apex, facing))
}

fn Cone.misses(self, is_behind: fn(Point) -> Bool) -> Bool {
  if @half_angle >= 180.0 { return false }
  (is_past_left, is_past_right) = (is_behind(@from_left), is_behind(@from_right))
  if @half_angle > 90.0 { return is_past_left and is_past_right }
  is_past_left or is_past_right or is_behind(@ahead)
}

// Whether all of the rectangle is behind someone who stands at the apex and faces this way.
fn Cone.is_behind(self, bounds: Bounds, facing: Point) -> Bool {
  x = if facing.x > 0.0 { bounds.high.x } else { bounds.low.x }
  y = if facing.y > 0.0 { bounds.high.y } else { bounds.low.y }
  facing.x * (x - @apex.x) + facing.y * (y - @apex.y) < 0.0
}
