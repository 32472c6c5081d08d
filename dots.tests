import /tests/points { at }

data Sample { name: Text, column: Int, row: Int }

test "points come back as the caller's own type, with repeats set aside" {
  [a, b, c, again, far] = [("a", 0), ("b", 1), ("c", 2), ("again", 1), ("far", 9)].map(
    ((name, column)) => Sample { name, column, row: 5 }
  ) else panic("there are five")

  samples = [c, far, b, a, again]
  curves = join(samples, each => at(F64(each.column), F64(each.row)), Limits { max_gap: 2.0 })
  expect curves.chains == [[a, b, c]] and curves.loops == [] and curves.strays == [far]
  expect curves.duplicates == [Duplicate { point: again, original: b }]
}

test "duplicates are in order of position, and then in the order that they were given" {
  (left, right) = (at(0.0, 0.0), at(9.0, 0.0))
  curves = join_indexes([right, right, left, right, left], Limits { max_gap: 1.0 })
  expect curves.duplicates.map(each => (each.point, each.original)) == [(4, 2), (1, 0), (3, 0)]
}

test "no points make no curves, one is a stray, and two are a chain" {
  limits = Limits { max_gap: F64.infinity() }
  expect join_indexes([], limits) == Curves<Int> {}
  expect join_indexes([at(1.0, 1.0)], limits) == Curves { strays: [0] }
  expect join_indexes([at(1.0, 1.0), at(0.0, 0.0)], limits) == Curves { chains: [[1, 0]] }
}

test "a link may be as long as the gap limit, and no longer" {
  pair = [at(0.0, 0.0), at(3.0, 4.0)]
  expect join_indexes(pair, Limits { max_gap: 5.0 }).chains == [[0, 1]]
  expect join_indexes(pair, Limits { max_gap: 5.0.nextafter(0.0) }).strays == [0, 1]
  expect join_indexes(pair, Limits { max_gap: 0.0 }).strays == [0, 1]
}

test "the gap limit has no tolerance for coordinates that round" {
  expect join_indexes([at(0.7, 0.0), at(0.8, 0.0)], Limits { max_gap: 0.1 }).strays == [0, 1]
  expect join_indexes([at(0.1, 0.0), at(0.2, 0.0)], Limits { max_gap: 0.1 }).chains == [[0, 1]]
}

test "a turn may be as sharp as the turn limit, and no sharper" {
  square = [at(0.0, 0.0), at(0.0, 1.0), at(1.0, 0.0), at(1.0, 1.0)]
  expect join_indexes(square, Limits { max_gap: 1.0, max_turn_degrees: 90.0 }).loops
    == [[0, 2, 3, 1]]
  expect join_indexes(square, Limits { max_gap: 1.0, max_turn_degrees: 89.9 }).chains.size == 2
}

test "zero and negative zero are one position" {
  curves = join_indexes([at(0.0, -0.0), at(-0.0, 0.0)], Limits { max_gap: 1.0 })
  expect curves == Curves { strays: [0], duplicates: [Duplicate { point: 1, original: 0 }] }
}

test "bad limits and coordinates are refused" {
  expect join_indexes([], Limits { max_gap: each(-1.0, F64.nan()) }) fails :gap_limit

  turn = each(-1.0, 180.1, F64.nan())
  expect join_indexes([], Limits { max_gap: 1.0, max_turn_degrees: turn }) fails :turn_limit

  bad = each(at(F64.nan(), 0.0), at(0.0, F64.infinity()))
  expect join_indexes([at(0.0, 0.0), bad], Limits { max_gap: 1.0 }) fails :not_finite(1)
}

test "the first point that isn't finite is the one that's named" {
  points = [at(0.0, 0.0), at(F64.nan(), 0.0), at(1.0, 0.0), at(0.0, -F64.infinity())]
  expect join_indexes(points, Limits { max_gap: 1.0 }) fails :not_finite(1)
}

fn failure_text(points: [Point], limits: Limits) -> Text? {
  _ = join_indexes(points, limits) catch problem { return "{problem}" }
  none
}

test "a failure names the first fault, and the limits come before the points" {
  points = [at(0.0, 0.0), at(F64.nan(), 0.0)]
  limits = Limits { max_gap: -1.0, max_turn_degrees: 181.0, merge_distance: -1.0 }
  expect failure_text(points, limits) == "max_gap has to be 0 or more"
  expect failure_text(points, Limits { ..limits, max_gap: 1.0 })
    == "max_turn_degrees has to be from 0 to 180"
  expect failure_text(points, Limits { max_gap: 1.0 })
    == "the point at index 1 has a coordinate that isn't finite"
}

test "each point is asked for its position once" {
  var asked = List<Int>()
  _ = join(
    [2, 0, 1, 0],
    column => {
      asked.push(column)
      at(F64(column), 0.0)
    },
    Limits { max_gap: 1.0 },
  )

  expect asked.sorted() == [0, 0, 1, 2]
}

test "the turn limit is 60 degrees by default" {
  expect Limits { max_gap: 1.0 } == Limits { max_gap: 1.0, max_turn_degrees: 60.0 }
}

test "two points whose distance overflows aren't linked, even with no gap limit" {
  (far, limits) = (F64.max_value(), Limits { max_gap: F64.infinity() })
  expect join_indexes([at(-far, 0.0), at(far, 0.0)], limits) == Curves { strays: [0, 1] }
  expect join_indexes([at(0.0, 0.0), at(far, 0.0)], limits) == Curves { chains: [[0, 1]] }
}
