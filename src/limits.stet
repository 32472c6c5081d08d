// The caller's limits on a curve.

import ./geometry { Point }

// `max_gap` is the longest that a link may be, in the units of the points, and may be infinite.
// `max_turn_degrees` is how far a curve may bend at one point: 0 keeps it straight, 90 allows a
// square corner, and 180 allows any. Points that are within `merge_distance` of each other are
// merged before any are linked. It has to be finite, and 0 merges none.
pub data Limits { max_gap: F64, max_turn_degrees: F64 = 60.0, merge_distance: F64 = 0.0 }

// The gap limit, but finite. If a distance overflows, so may the differences that its bearing comes
// from.
pub fn Limits.longest_link(self) -> F64 { min(@max_gap, F64.max_value()) }

// A turn may be this many degrees over, so that rounding doesn't break a hexagon at a limit of 60.
pub const turn_tolerance = 1e-9

pub fn Limits.allows_turn(self, degrees: F64) -> Bool {
  degrees <= @max_turn_degrees + turn_tolerance
}

// This and the next accept a measure from either direction. The two are equal, but only tests show
// that, since it rests on how floats round.
pub spec fn Limits.allows_link(self, a: Point, b: Point) -> Bool {
  geometry.distance(a, b) <= @max_gap or geometry.distance(b, a) <= @max_gap
}

pub spec fn Limits.allows_corner(self, from: Point, at: Point, to: Point) -> Bool {
  most = @max_turn_degrees + 1e-9
  geometry.turn(from, at, to) <= most or geometry.turn(to, at, from) <= most
}

// Whether each link and each turn is allowed, along a path of indexes into `points`.
pub spec fn Limits.allows_chain(self, points: [Point], path: [Int]) -> Bool {
  (every index in path { 0 <= index < points.size })
    and (every i in 1..path.size { @allows_link(points[path[i - 1]], points[path[i]]) })
    and every i in 2..path.size {
      @allows_corner(points[path[i - 2]], points[path[i - 1]], points[path[i]])
    }
}

// The same, along with the link that closes the path and the turns at both ends of that link.
pub spec fn Limits.allows_loop(self, points: [Point], path: [Int]) -> Bool {
  last = path.size - 1
  path.size >= 3
    and @allows_chain(points, path)
    and @allows_link(points[path[last]], points[path[0]])
    and @allows_corner(points[path[last - 1]], points[path[last]], points[path[0]])
    and @allows_corner(points[path[last]], points[path[0]], points[path[1]])
}
