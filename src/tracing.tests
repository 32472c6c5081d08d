import ./geometry { Point }
import ./limits { Limits }
import ./links { Pair }

// Three columns of three, numbered up each column in turn.
fn grid_with(pairs: [(Int, Int)]) -> Links {
  dots = List.filled_by(9, i => Point { x: F64(i / 3), y: F64(i % 3) })
  var grid = Links(dots, Limits { max_gap: 2.0, max_turn_degrees: 135.0 })
  for (a, b) in pairs { expect grid.try_add(Pair(a, b)) }
  grid
}

test "a chain starts at its earlier end, even if its earliest dot is in the middle" {
  paths = follow(grid_with([(0, 4), (3, 0), (4, 5), (8, 7)]))
  expect paths == Paths { chains: [[3, 0, 4, 5], [7, 8]], strays: [1, 2, 6] }
}

test "a loop runs counterclockwise, whichever link was made first" {
  square = each([(0, 1), (1, 4), (4, 3), (3, 0)], [(3, 0), (4, 3), (1, 4), (0, 1)])
  paths = follow(grid_with(square + [(5, 7), (7, 8), (8, 5)]))
  expect paths == Paths { loops: [[0, 3, 4, 1], [5, 7, 8]], strays: [2, 6] }
}

test "a dot takes no third link, and none that turns too far" {
  grid = grid_with([(0, 1), (1, 2), (3, 7)])
  expect grid.conflict_at(1, 4) == :branch
  expect grid.conflict_at(3, 8) == :sharp_turn
  expect grid.conflict_at(3, 4) is none and grid.conflict_at(4, 1) is none
}

test "a link that would cross or touch another isn't made" {
  var grid = grid_with([(1, 7), (2, 5)])
  before = copy grid.neighbors
  expect not grid.try_add(each(Pair(3, 5), Pair(3, 4), Pair(4, 7)))
  expect grid.neighbors == before and grid.try_add(Pair(5, 7))
}
