import random
import /tests/exact_geometry
import /tests/pixel_geometry { Cell, Pixel }
import /tests/scans { Scan }
import /tests/points { at }

test "a side is exact for points within a few roundings of the line" {
  step = 1.0.ldexp(-53)
  for i in 0..32 {
    for j in 0..32 {
      near = at(0.5 + F64(i) * step, 0.5 + F64(j) * step)
      expect side(near, at(12.0, 12.0), at(24.0, 24.0)) == (j - i).sign()
    }
  }
}

test "a side is exact where huge and tiny numbers meet" {
  huge = F64.max_value()
  expect side(at(-huge, -huge), at(huge, huge), at(0.0, 1.0.ldexp(-1074))) == 1
  expect side(at(-huge, -huge), at(huge, huge), at(1.0.ldexp(-1074), 0.0)) == -1
  expect side(at(-huge, -huge), at(huge, huge), at(1e-300, 1e-300)) == 0
}

test "a side agrees with whole numbers at any scale" (a: Cell, b: Cell, c: Cell) {
  for exponent in [-1074, -530, 0, 512, 1020] {
    found = side(scaled(a, exponent), scaled(b, exponent), scaled(c, exponent))
    expect found == pixel_geometry.signed_area(a.pixel(), b.pixel(), c.pixel()).sign()
  }
}

fn scaled(cell: Cell, exponent: Int) -> Point {
  at(F64(cell.x).ldexp(exponent), F64(cell.y).ldexp(exponent))
}

test "every two segments on a small grid cross just when whole numbers say so" {
  pixels = List.filled_by(12, i => Pixel { x: i % 3, y: i / 3 })
  pairs = pixels.flat_map(a => pixels.filter(b => b != a).map(b => (a, b)))
  for (a, b) in pairs {
    for (c, d) in pairs {
      crosses = Segment(a.point(), b.point()).crosses(Segment(c.point(), d.point()))
      expect crosses == pixel_geometry.segments_cross(a, b, c, d)
    }
  }
}

test "sides and crossings are exact on coordinates that round" (scan: Scan, seed: u32) {
  var rng = random.new(seed)
  points = scan.draw(edit rng, 8)
  for _ in 0..40 {
    [a, b, c, d] = List.filled_by(4, _ => points[rng.below(8)]) else panic("there are four")
    expect side(a, b, c) == exact_geometry.signed_area(a, b, c).sign()
    if a != b and c != d {
      expect Segment(a, b).crosses(Segment(c, d)) == exact_geometry.segments_cross(a, b, c, d)
    }
  }
}
