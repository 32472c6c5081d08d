// Finds the dots that the caller has pinned.

part proofs/pinning

import ./distinct
import ./geometry { Point }

// Returns whether each dot is at the position of a pin. The dots have to be distinct and in order.
// The pins may be in any order, and needn't be finite.
pub fn mark(dots: [Point], pins: [Point]) -> List<Bool> {
  proved require geometry.are_finite(dots), distinct.is_rising(dots)

  claim result.size == dots.size
  claim every dot in 0..dots.size { result[dot] == pins.has(dots[dot]) }

  var is_pinned = List.filled(dots.size, false)
  for done, pin in pins {
    invariant every each in 0..dots.size { is_pinned[each] == pins[..done].has(dots[each]) }

    dot = dots.partition_point(each => each.is_before(pin))
    if dot < dots.size and dots[dot] == pin { is_pinned[dot] = true }
  }

  is_pinned
}
