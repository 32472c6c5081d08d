// Where two outlines cross, the curves may swap arms. The place has to be marked.

import dots { Curves, Junction, Limits, Merged, Point, Rival }
import math { tau }
import ./points { at, place }
import ./results { join_points }

// An X with no point at its middle, whose halves are each moved `shift` away from the y axis.
fn cross(shift: F64) -> List<Point> {
  List.filled_by(10, i => F64(2 * i - 9)).flat_map(i => {
    x = 3.0 * i + if i < 0.0 { -shift } else { shift }
    [at(x, 2.0 * i), at(x, -2.0 * i)].list()
  })
}

// Expects a `>` and a `<`, and returns their junctions.
fn junctions_of_cross(shift: F64, max_gap: F64) -> List<Junction<Point>> {
  points = cross(shift).sorted_by(place)
  curves = join_points(points, Limits { max_gap })
  expect curves.chains.map(chain => chain.sorted_by(place))
    == [points[..10].list(), points[10..].list()]
  curves.junctions
}

fn branch<T: Copy>(point: T, rival: T) -> Junction<T> {
  Junction { point, rivals: [Rival { point: rival, conflict: :branch }] }
}

// The four corners of a rectangle, each with the opposite one as its rival.
fn diagonals(x: F64, y: F64) -> List<Junction<Point>> {
  [at(-x, -y), at(-x, y), at(x, -y), at(x, y)].map(each => branch(each, at(-each.x, -each.y)))
}

test "an X whose arms are swapped is marked at the four points around its middle" {
  expect junctions_of_cross(0.0, each(15.0, F64.infinity())) == diagonals(3.0, 2.0)
}

test "a figure eight that comes back as two loops is marked at its waist" {
  points = List.filled_by(100, i => {
    t = tau * (F64(i) + 0.5) / 100.0
    at(3.0 * t.sin(), (2.0 * t).sin())
  })

  curves = dots.join_indexes(points, Limits { max_gap: 0.6 })
  expect curves.loops.map(ring => ring.size) == [50, 50]
  expect curves.junctions.sorted_by(each => each.point)
    == [branch(0, 99), branch(49, 50), branch(50, 49), branch(99, 0)]
}

test "a swap is marked only if its new links are within the gap limit" {
  expect junctions_of_cross(3.0, 15.0) == diagonals(6.0, 2.0)
  expect junctions_of_cross(3.0, 12.0) == []
}

test "a swap isn't marked if a new link is over twice as long as any at its ends" {
  expect junctions_of_cross(4.0, F64.infinity()) == []
}

test "a swap is marked at any scale" {
  scale = 1.0.ldexp(each(-1074, -1000, -520, 520, 1019))
  curves = dots.join(cross(0.0), point => at(scale * point.x, scale * point.y), Limits {
    max_gap: F64.infinity(),
  })

  expect curves.junctions == diagonals(3.0, 2.0)
}

// A `>` and a `<` whose links are 25 long along their arms. A swap's new links would be 50 long.
fn wide_arms() -> List<List<Point>> {
  [-1.0, 1.0].map(side => {
    upper = List.filled_by(4, k => at(side * F64(24 + 20 * k), F64(7 + 15 * k)))
    upper.reversed().map(point => at(point.x, -point.y)) + upper
  })
}

// A twin that's 1 higher than each point, and is merged into it.
fn twins_of(points: [Point]) -> List<Merged<Point>> {
  points.sorted_by(place).map(keeper => Merged { point: at(keeper.x, keeper.y + 1.0), keeper })
}

test "a swap is marked if its new links are exactly as long as the rule allows" {
  (chains, points) = (wide_arms(), wide_arms().flatten())
  expect join_points(points, Limits { max_gap: each(50.0, F64.infinity()) })
    == Curves { chains, junctions: diagonals(24.0, 7.0) }
  expect join_points(points, Limits { max_gap: 49.999 }) == Curves { chains }
}

test "a swap is marked among the points that the merging keeps" {
  (chains, merged) = (wide_arms(), twins_of(wide_arms().flatten()))
  points = chains.flatten() + merged.map(each => each.point)
  expect join_points(points, Limits { max_gap: 50.0, merge_distance: 2.0 })
    == Curves { chains, junctions: diagonals(24.0, 7.0), merged }
}

test "a pin can keep a point whose new link would be too long for a swap" {
  (pin, below) = (at(24.0, 8.0), at(24.0, 7.0))
  twins = twins_of(wide_arms().flatten())
  points = wide_arms().flatten() + twins.map(each => each.point)
  limits = Limits { max_gap: F64.infinity(), merge_distance: 2.0 }
  expect join_points(points, limits, [pin]) == Curves {
    chains: wide_arms().map(chain => chain.map(point => if point == below { pin } else { point })),
    merged: twins.map(each => if each.point == pin {
      Merged { point: below, keeper: pin }
    } else {
      each
    }),
  }
}
