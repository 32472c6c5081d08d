// Says which side of a line a point is on, slowly and in big numbers that never round.

import big
import ./geometry { Point }

// This is `segments.side`, without its quick estimate.
pub fn exact_side(a: Point, b: Point, point: Point) -> Int {
  left = exact_difference(b.x, a.x).times(exact_difference(point.y, a.y))
  right = exact_difference(b.y, a.y).times(exact_difference(point.x, a.x))
  left.minus(right).digits.sign()
}

// The number digits * 2^exponent.
type Unrounded { digits: big.Integer, exponent: Int }

fn Unrounded.new(number: F64) -> Unrounded {
  (fraction, exponent) = number.frexp()
  digits = fraction.ldexp(53).to_int() else panic("coordinates are finite")
  Unrounded { digits: big.Integer.from_int(digits), exponent: exponent - 53 }
}

fn exact_difference(a: F64, b: F64) -> Unrounded { Unrounded(a).minus(Unrounded(b)) }

fn Unrounded.minus(self, other: Unrounded) -> Unrounded {
  exponent = min(@exponent, other.exponent)
  digits = @digits.shl(@exponent - exponent).sub(other.digits.shl(other.exponent - exponent))
  Unrounded { digits, exponent }
}

fn Unrounded.times(self, other: Unrounded) -> Unrounded {
  Unrounded { digits: @digits.mul(other.digits), exponent: @exponent + other.exponent }
}
