// Checks the rules in NOTES.md on scatters that are full of ties, repeats and points in line. The
// checks use whole numbers, and share no geometry with the package.

import dots { Curves, Limits }
import math { pi }
import random
import ./pixel_geometry { Cell, Pixel, squared_distance }
import ./results { kept_of, links_of }

const gaps: List<Int> = [1, 2, 5, 1000]
const turns: List<Int> = [0, 30, 45, 60, 90, 135, 180]

fn join_pixels(pixels: [Pixel], gap: Int, turn: Int, scale: F64 = 1.0) -> Curves<Pixel> {
  limits = Limits { max_gap: F64(gap) * scale, max_turn_degrees: F64(turn) }
  dots.join(
    pixels,
    pixel => dots.Point { x: F64(pixel.x) * scale, y: F64(pixel.y) * scale },
    limits,
  )
}

fn expect_each_point_once(pixels: [Pixel], curves: Curves<Pixel>) {
  placed = kept_of(curves)
  expect Set.of(placed) == Set.of(pixels) and placed.size == Set.of(pixels).size
  expect placed.size + curves.duplicates.size == pixels.size
  expect curves.duplicates.all(each => each.point == each.original)
  expect curves.chains.all(chain => chain.size >= 2) and curves.loops.all(ring => ring.size >= 3)
}

fn expect_sound_links(curves: Curves<Pixel>, gap: Int) {
  links = links_of(curves)
  for i, (a, b) in links {
    expect squared_distance(a, b) <= gap * gap
    for (c, d) in links[..i] { expect not pixel_geometry.segments_cross(a, b, c, d) }
  }
}

fn expect_gentle_turns(curves: Curves<Pixel>, turn: Int) {
  for route in curves.chains + curves.loops.map(ring => ring + ring[..2]) {
    for i in 2..route.size {
      (a, b, c) = (route[i - 2], route[i - 1], route[i])
      along = (b.x - a.x) * (c.x - b.x) + (b.y - a.y) * (c.y - b.y)
      lengths = F64(squared_distance(a, b) * squared_distance(b, c)).sqrt()
      expect F64(along) / lengths >= (F64(turn) * pi / 180.0).cos() - 1e-12
    }
  }
}

fn expect_standard_order(curves: Curves<Pixel>) {
  expect curves.chains.all(chain => place(chain[0]) < place(chain[chain.size - 1]))
  expect curves.chains.map(chain => place(chain[0])).is_sorted()
  expect curves.loops.map(ring => place(ring[0])).is_sorted()
    and curves.strays.map(place).is_sorted()
  expect curves.duplicates.map(each => place(each.point)).is_sorted()

  // A point has only one junction, which names each rival once.
  expect is_rising(curves.junctions.map(each => each.point))
  expect curves.junctions.all(each => is_rising(each.rivals.map(rival => rival.point)))
  for ring in curves.loops {
    expect ring.map(place).min() == place(ring[0])

    areas =
      List.filled_by(ring.size - 1, i => pixel_geometry.signed_area(ring[0], ring[i], ring[i + 1]))
    expect areas.sum() > 0
  }
}

// A junction's rivals are in reach and not linked to it, and what it says of them is true.
fn expect_true_junctions(curves: Curves<Pixel>, gap: Int) {
  links = links_of(curves)
  for junction in curves.junctions {
    at = junction.point
    linked = links.filter_map(((a, b)) => if a == at { b } else if b == at { a } else { none })
    expect not junction.rivals.is_empty()
    for rival in junction.rivals {
      expect 0 < squared_distance(at, rival.point) <= gap * gap and not linked.has(rival.point)
      expect match rival.conflict {
        :branch => linked.size == 2
        :sharp_turn => linked.size == 1
        :crossing => links.any(((a, b)) => pixel_geometry.segments_cross(at, rival.point, a, b))
      }
    }
  }
}

fn place(pixel: Pixel) -> (Int, Int) { (pixel.x, pixel.y) }

fn is_rising(pixels: [Pixel]) -> Bool {
  every i in 1..pixels.size { place(pixels[i - 1]) < place(pixels[i]) }
}

fn expect_rules(pixels: [Pixel], seed: u32, scale: F64 = 1.0) {
  var rng = random.new(seed)
  (gap, turn) = (gaps[rng.below(gaps.size)], turns[rng.below(turns.size)])
  curves = join_pixels(pixels, gap, turn, scale)
  expect_each_point_once(pixels, curves)
  expect_sound_links(curves, gap)
  expect_gentle_turns(curves, turn)
  expect_standard_order(curves)
  expect_true_junctions(curves, gap)

  var shuffled = copy pixels
  rng.shuffle(edit shuffled)
  expect join_pixels(shuffled, gap, turn, scale) == curves
}

// The kept points have to give the same curves alone, so the rules for links are checked on those.
fn expect_merging_rules(pixels: [Pixel], seed: u32, pinned: [Pixel] = []) {
  var rng = random.new(seed)
  (gap, turn) = (gaps[rng.below(gaps.size)], turns[rng.below(turns.size)])
  distance = rng.between(1, 5)
  limits = Limits { max_gap: F64(gap), max_turn_degrees: F64(turn), merge_distance: F64(distance) }
  var pins = pinned.map(pixel => pixel.point())
  curves = dots.join(pixels, pixel => pixel.point(), limits, pins)

  kept = kept_of(curves)
  listed = kept + curves.merged.map(each => each.point)
  expect Set.of(listed) == Set.of(pixels) and listed.size == Set.of(pixels).size
  expect curves.duplicates == join_pixels(pixels, gap, turn).duplicates
  expect is_rising(curves.merged.map(each => each.point))
  for each in curves.merged {
    expect kept.has(each.keeper)
    expect squared_distance(each.point, each.keeper) <= distance * distance
  }

  for i, a in kept {
    expect kept[..i].all(b => squared_distance(a, b) > distance * distance)
  }

  // Each pinned point is kept, or is close to another pinned one that is.
  for pin in pinned.filter(each => pixels.has(each)) {
    expect kept.any(each => pinned.has(each) and squared_distance(each, pin) <= distance * distance)
  }

  expect Curves { ..curves, duplicates: [], merged: [] } == join_pixels(kept, gap, turn)
  expect_rules(kept, seed)

  var shuffled = copy pixels
  rng.shuffle(edit shuffled)
  rng.shuffle(edit pins)
  expect dots.join(shuffled, pixel => pixel.point(), limits, pins) == curves
}

fn scatter(seed: u32, count: Size) -> List<Pixel> {
  var rng = random.stream(seed, 1)
  (width, height) = (rng.between(1, 40), rng.between(1, 40))
  List.filled_by(count, _ => Pixel { x: rng.below(width) - 9, y: rng.below(height) - 9 })
}

test "the rules hold on a small grid" (cells: List<Cell>, seed: u32) {
  expect_rules(cells.map(cell => cell.pixel()), seed)
}

test "the rules hold on larger scatters" (seed: u32) { expect_rules(scatter(seed, 150), seed) }

test "the rules hold on a small grid that's merged" (cells: List<Cell>, seed: u32) {
  expect_merging_rules(cells.map(cell => cell.pixel()), seed)
}

test "the rules hold on larger scatters that are merged" (seed: u32) {
  expect_merging_rules(scatter(seed, 150), seed)
}

test "the rules hold on a small grid that's pinned" (
  cells: List<Cell>,
  pins: List<Cell>,
  seed: u32,
) {
  expect_merging_rules(cells.map(cell => cell.pixel()), seed, pins.map(cell => cell.pixel()))
}

test "the rules hold on larger scatters that are pinned" (seed: u32) {
  // Some of the pins are at no point.
  pixels = scatter(seed, 160)
  expect_merging_rules(pixels[..150], seed, pixels[150 - Int(seed % 30)..])
}

test "the rules hold for huge and tiny coordinates" (seed: u32) {
  for exponent in [-1000, -520, 520, 1019] {
    expect_rules(scatter(seed, 25), seed, 1.0.ldexp(exponent))
  }
}

test "the rules hold for every set of points on a 3 by 3 grid" {
  for chosen in 0..512 {
    pixels = List
      .filled_by(9, i => i)
      .filter(i => (chosen >> i) & 1 == 1)
      .map(i => Pixel { x: i / 3, y: i % 3 })
    for seed in 0..4 { expect_rules(pixels, u32(4 * chosen + seed)) }
  }
}

test "any numbers are either refused or all placed" (points: List<dots.Point>, drawn: Limits) {
  limits = each(Limits { ..drawn, merge_distance: 0.0 }, drawn)
  curves = dots.join_indexes(points, limits) catch _ {
    expect points.any(point => not (point.x.is_finite() and point.y.is_finite()))
      or not (limits.max_gap >= 0.0 and 0.0 <= limits.max_turn_degrees <= 180.0)
      or not (limits.merge_distance >= 0.0 and limits.merge_distance.is_finite())

    return
  }

  placed = kept_of(curves)
  left_out = curves.duplicates.map(each => each.point) + curves.merged.map(each => each.point)
  expect (placed + left_out).sorted() == List.filled_by(points.size, i => i)
  if limits.merge_distance == 0.0 { expect curves.merged == [] }
}
