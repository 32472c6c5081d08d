// Thin strips that run from corner to corner of a rectangle. The points of a slanting line fill
// only a strip, so a search can pass over them even where it meets their rectangle.

import ./bounds { Bounds }
import ./geometry { Point }

// All that's within `radius` of the stretch from `start` to `start + step`. The radius has room for
// the rounding of any few sums of that size. It's infinite where those might overflow.
pub data Strip { start: Point, step: Point, radius: F64 }

pub fn Strip.at(point: Point) -> Strip {
  Strip { start: point, step: Point { x: 0.0, y: 0.0 }, radius: 0.0 }
}

// Returns a strip that holds each point that's both in the rectangle and in one of the parts.
pub fn Strip.around(bounds: Bounds, parts: [Strip]) -> Strip {
  (low, high) = (bounds.low, bounds.high)
  if low == high { return Strip.at(low) }
  if bounds.extent() > 1e300 { return Strip { ..Strip.at(low), radius: F64.infinity() } }

  rising = along(low, high, parts)
  falling = along(Point { x: low.x, y: high.y }, Point { x: high.x, y: low.y }, parts)
  if rising.radius <= falling.radius { rising } else { falling }
}

// No point of a rectangle is past the end of its diagonal, so this only measures to the side.
fn along(start: Point, end: Point, parts: [Strip]) -> Strip {
  step = end.minus(start)
  aside = step.unit().turned_left()
  var radius = 0.0
  for part in parts {
    first = aside.dot(part.start.minus(start))
    last = first + aside.dot(part.step)
    radius = max(radius, max(first.abs(), last.abs()) + part.radius)
  }

  Strip { start, step, radius: radius + 1e-14 * (step.x.abs() + step.y.abs()) + 1e-300 }
}

// Whether all of the strip is behind someone who stands at `from` and faces this way.
pub fn Strip.is_behind(self, from: Point, facing: Point) -> Bool {
  lead = facing.dot(@start.minus(from)) + max(facing.dot(@step), 0.0) + @radius
  lead < 0.0 and lead.is_finite()
}

// No point of one strip is nearer than `least` to a point of the other, or farther than `most`,
// even as `geometry.distance` rounds it. Either may be NaN, which says nothing.
pub data Distances { least: F64, most: F64 }

pub fn Strip.distances_to(self, other: Strip) -> Distances {
  // This goes by the line from one's middle to the other's.
  (starts, steps) = (other.start.minus(@start), other.step.minus(@step))
  between = Point { x: starts.x + 0.5 * steps.x, y: starts.y + 0.5 * steps.y }
  length = geometry.length(between.x, between.y)
  ahead = between.unit()
  aside = ahead.turned_left()
  depth = 0.5 * (ahead.dot(@step).abs() + ahead.dot(other.step).abs())
  width = 0.5 * (aside.dot(@step).abs() + aside.dot(other.step).abs())

  // These sums and a distance round by at most 13 parts in 2^53 between them.
  slack = @radius + other.radius + 2e-15 * length + 1e-300
  Distances { least: length - depth - slack, most: geometry.length(length + depth, width) + slack }
}
