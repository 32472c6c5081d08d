// Checks the rules in NOTES.md on whole numbers, in scatters that are full of ties, repeats and
// points in line.

import dots { Curves, Limits }
import random
import ./checks { Slack, is_rising }
import ./pixel_geometry { Cell, Pixel, squared_distance }
import ./results { kept_of }

// Among small whole numbers, no length or turn is only just over a limit. So this allows only for
// the check's own rounding of a turn.
const slack = Slack { gap_fraction: 0.0, turn_degrees: 1e-12 }

const gaps: List<Int> = [1, 2, 5, 1000]
const turns: List<Int> = [0, 30, 45, 60, 90, 135, 180]

fn join_pixels(pixels: [Pixel], gap: Int, turn: Int, scale: F64 = 1.0) -> Curves<Pixel> {
  limits = Limits { max_gap: F64(gap) * scale, max_turn_degrees: F64(turn) }
  dots.join(
    pixels,
    pixel => dots.Point { x: F64(pixel.x) * scale, y: F64(pixel.y) * scale },
    limits,
  )
}

fn expect_linking_rules(pixels: [Pixel], seed: u32, scale: F64 = 1.0) {
  var rng = random.new(seed)
  (gap, turn) = (gaps[rng.below(gaps.size)], turns[rng.below(turns.size)])
  curves = join_pixels(pixels, gap, turn, scale)
  limits = Limits { max_gap: F64(gap), max_turn_degrees: F64(turn) }
  checks.expect_rules(pixels.map(Pixel.point), limits, curves.map(Pixel.point), slack)

  var shuffled = copy pixels
  rng.shuffle(edit shuffled)
  expect join_pixels(shuffled, gap, turn, scale) == curves
}

// The kept points have to give the same curves alone, so the rules for links are checked on those.
fn expect_merging_rules(pixels: [Pixel], seed: u32, pinned: [Pixel] = []) {
  var rng = random.new(seed)
  (gap, turn) = (gaps[rng.below(gaps.size)], turns[rng.below(turns.size)])
  distance = rng.between(1, 5)
  limits = Limits { max_gap: F64(gap), max_turn_degrees: F64(turn), merge_distance: F64(distance) }
  var pins = pinned.map(pixel => pixel.point())
  curves = dots.join(pixels, pixel => pixel.point(), limits, pins)

  kept = kept_of(curves)
  listed = kept + curves.merged.map(each => each.point)
  expect Set.of(listed) == Set.of(pixels) and listed.size == Set.of(pixels).size
  expect curves.duplicates == join_pixels(pixels, gap, turn).duplicates
  expect is_rising(curves.merged.map(each => each.point.point()))
  for each in curves.merged {
    expect kept.has(each.keeper)
    expect squared_distance(each.point, each.keeper) <= distance * distance
  }

  for i, a in kept {
    expect kept[..i].all(b => squared_distance(a, b) > distance * distance)
  }

  // Each pinned point is kept, or is close to another pinned one that is.
  for pin in pinned.filter(each => pixels.has(each)) {
    expect kept.any(each => pinned.has(each) and squared_distance(each, pin) <= distance * distance)
  }

  expect Curves { ..curves, duplicates: [], merged: [] } == join_pixels(kept, gap, turn)
  expect_linking_rules(kept, seed)

  var shuffled = copy pixels
  rng.shuffle(edit shuffled)
  rng.shuffle(edit pins)
  expect dots.join(shuffled, pixel => pixel.point(), limits, pins) == curves
}

fn scatter(seed: u32, count: Size) -> List<Pixel> {
  var rng = random.stream(seed, 1)
  (width, height) = (rng.between(1, 40), rng.between(1, 40))
  List.filled_by(count, _ => Pixel { x: rng.below(width) - 9, y: rng.below(height) - 9 })
}

test "the rules hold on a small grid" (cells: List<Cell>, seed: u32) {
  expect_linking_rules(cells.map(cell => cell.pixel()), seed)
}

test "the rules hold on larger scatters" (seed: u32) {
  expect_linking_rules(scatter(seed, 150), seed)
}

test "the rules hold on a small grid that's merged" (cells: List<Cell>, seed: u32) {
  expect_merging_rules(cells.map(cell => cell.pixel()), seed)
}

test "the rules hold on larger scatters that are merged" (seed: u32) {
  expect_merging_rules(scatter(seed, 150), seed)
}

test "the rules hold on a small grid that's pinned" (
  cells: List<Cell>,
  pins: List<Cell>,
  seed: u32,
) {
  expect_merging_rules(cells.map(cell => cell.pixel()), seed, pins.map(cell => cell.pixel()))
}

test "the rules hold on larger scatters that are pinned" (seed: u32) {
  // Some of the pins are at no point.
  pixels = scatter(seed, 160)
  expect_merging_rules(pixels[..150], seed, pixels[150 - Int(seed % 30)..])
}

test "the rules hold for huge and tiny coordinates" (seed: u32) {
  for exponent in [-1000, -520, 520, 1019] {
    expect_linking_rules(scatter(seed, 25), seed, 1.0.ldexp(exponent))
  }
}

test "the rules hold for every set of points on a 3 by 3 grid" {
  for chosen in 0..512 {
    pixels = List
      .filled_by(9, i => i)
      .filter(i => (chosen >> i) & 1 == 1)
      .map(i => Pixel { x: i / 3, y: i % 3 })
    for seed in 0..4 { expect_linking_rules(pixels, u32(4 * chosen + seed)) }
  }
}

test "any numbers are either refused or all placed" (points: List<dots.Point>, drawn: Limits) {
  limits = each(Limits { ..drawn, merge_distance: 0.0 }, drawn)
  curves = dots.join_indexes(points, limits) catch _ {
    expect points.any(point => not (point.x.is_finite() and point.y.is_finite()))
      or not (limits.max_gap >= 0.0 and 0.0 <= limits.max_turn_degrees <= 180.0)
      or not (limits.merge_distance >= 0.0 and limits.merge_distance.is_finite())

    return
  }

  placed = kept_of(curves)
  left_out = curves.duplicates.map(each => each.point) + curves.merged.map(each => each.point)
  expect (placed + left_out).sorted() == List.filled_by(points.size, i => i)
  if limits.merge_distance == 0.0 { expect curves.merged == [] }
}
