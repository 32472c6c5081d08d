// The caller's limits on a curve.

// `max_gap` is the longest that a link may be, in the units of the points, and may be infinite.
// `max_turn_degrees` is how far a curve may bend at one point: 0 keeps it straight, 90 allows a
// square corner, and 180 allows any.
pub data Limits { max_gap: F64, max_turn_degrees: F64 = 60.0 }

// A turn may be this many degrees over, so that rounding doesn't break a hexagon at a limit of 60.
const turn_tolerance = 1e-9

pub fn Limits.allows_turn(self, degrees: F64) -> Bool {
  degrees <= @max_turn_degrees + turn_tolerance
}
