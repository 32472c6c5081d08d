// Lets a search for a curve's next dot pass over all that lies at too sharp a turn.

import ./bounds { Bounds }
import ./geometry { Point }
import ./limits { turn_tolerance }
import ./strips { Strip }

// The region in which a path can go on from `apex` without turning too far. The three directions
// point into it: one along its middle, and one square to each of its edges.
pub type Cone { apex: Point, half_angle: F64, ahead: Point, from_left: Point, from_right: Point }

// A cone is made this many degrees wider, so that rounding can't leave out a point on its edge.
// A turn and a cone round by under 2.5e-13 degrees between them. The margin is no wider than that
// needs, since a point in it is looked at and then refused, and all of a line could lie there.
const cone_margin = turn_tolerance + 3e-13

pub fn Cone.new(from: Point, apex: Point, max_turn: F64) -> Cone {
  Point { x, y } = apex.minus(from).unit()
  half_angle = max_turn + cone_margin
  (sin, cos) = (half_angle.to_radians().sin(), half_angle.to_radians().cos())
  Cone {
    apex,
    half_angle,
    ahead: Point { x, y },
    from_left: Point { x: x * sin + y * cos, y: y * sin - x * cos },
    from_right: Point { x: x * sin - y * cos, y: y * sin + x * cos },
  }
}

// Returns false only if no point of the rectangle is in the cone.
pub fn Cone.may_meet(self, bounds: Bounds) -> Bool {
  not @misses(facing => @is_behind(bounds, facing))
}

// The same, for a strip.
pub fn Cone.may_meet_strip(self, strip: Strip) -> Bool {
  not @misses(facing => strip.is_behind(@apex, facing))
}

fn Cone.misses(self, is_behind: fn(Point) -> Bool) -> Bool {
  if @half_angle >= 180.0 { return false }
  (is_past_left, is_past_right) = (is_behind(@from_left), is_behind(@from_right))
  if @half_angle > 90.0 { return is_past_left and is_past_right }
  is_past_left or is_past_right or is_behind(@ahead)
}

// Whether all of the rectangle is behind someone who stands at the apex and faces this way.
fn Cone.is_behind(self, bounds: Bounds, facing: Point) -> Bool {
  x = if facing.x > 0.0 { bounds.high.x } else { bounds.low.x }
  y = if facing.y > 0.0 { bounds.high.y } else { bounds.low.y }
  facing.x * (x - @apex.x) + facing.y * (y - @apex.y) < 0.0
}
