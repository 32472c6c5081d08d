import math { tau }
import random
import ./segments { Segment }
import /tests/pixel_geometry { Pixel, squared_distance }

fn random_pixels(edit rng: random.Rng, count: Size) -> List<Pixel> {
  List.filled_by(count, _ => Pixel { x: rng.below(30), y: rng.below(30) })
}

// Returns those of `ids` that are nearest to `from`, by trying them all.
fn scan(pixels: [Pixel], ids: [Int], from: Pixel) -> List<Int> {
  least = ids.map(id => squared_distance(from, pixels[id])).min()
  ids.filter(id => squared_distance(from, pixels[id]) == least)
}

test "a tree holds just the points that it's told to include" (seed: u32, count: u8) {
  var rng = random.new(seed)
  points = random_pixels(edit rng, count).map(pixel => pixel.point())
  wanted = List.filled_by(count, id => Entry { id, bounds: Bounds.at(points[id]) })
  expect BoxTree(points, id => id % 3 != 0).entries.sorted_by(entry => entry.id)
    == wanted.filter(entry => entry.id % 3 != 0)
}

test "a search finds all the nearest points within the limit" (seed: u32, count: u8, limit: u8) {
  var rng = random.new(seed)
  pixels = random_pixels(edit rng, count)
  tree = PointTree(pixels.map(pixel => pixel.point()), _ => true)
  for from in random_pixels(edit rng, 5) {
    wanted = List
      .filled_by(count, id => id)
      .filter(id => id % 3 != 0 and squared_distance(from, pixels[id]) <= Int(limit).pow(2))

    found = tree.nearest(from.point(), F64(limit), none, id => id % 3 != 0)
    expect found == scan(pixels, wanted, from)
  }
}

test "a cone hides no point that's within its turn" (seed: u32) {
  var rng = random.new(seed)
  pixels = random_pixels(edit rng, 150)
  tree = PointTree(pixels.map(pixel => pixel.point()), _ => true)
  apex = Pixel { x: 15, y: 15 }
  from = Pixel { x: 15 + rng.between(1, 3) * (2 * rng.below(2) - 1), y: rng.between(12, 18) }
  for max_turn in [0.0, 10.0, 45.0, 90.0, 135.0, 179.0, 180.0] {
    wanted = List.filled_by(pixels.size, id => id).filter(id => {
      geometry.turn(from.point(), apex.point(), pixels[id].point()) <= max_turn + 1e-9
        and pixels[id] != apex
    })

    cone = Cone(from.point(), apex.point(), max_turn)
    expect wanted.all(id => tree.boxes.any(bounds => cone.may_meet(bounds), each => each == id))

    found = tree.nearest(apex.point(), 99.0, cone, id => wanted.has(id))
    expect found == scan(pixels, wanted, apex)
  }
}

test "a search along a segment finds each one that it crosses" (seed: u32) {
  var rng = random.new(seed)
  pairs = random_pixels(edit rng, 100)
    .map(a => (a, Pixel { x: a.x + rng.between(-4, 4), y: a.y + rng.between(-4, 4) }))
    .filter(((a, b)) => a != b)

  var tree = BoxTree(pairs.map(((a, _)) => a.point()), _ => true)
  for slot in 0..pairs.size {
    (a, b) = pairs[tree.entries[slot].id]
    tree.grow(slot, Bounds.around(a.point(), b.point()))
  }

  for (a, b) in pairs.first_items(20) {
    segment = Segment(a.point(), b.point())
    for id, (c, d) in pairs {
      if pixel_geometry.segments_cross(a, b, c, d) {
        expect tree.any(bounds => bounds.may_meet(segment), each => each == id)
      }
    }
  }
}

test "a crowd is all the other points within the limit" (seed: u32, count: u8) {
  var rng = random.new(seed)
  pixels = random_pixels(edit rng, count)
  tree = PointTree(pixels.map(pixel => pixel.point()), _ => true)
  for distance in [0, 1, 5, rng.below(45)] {
    expect tree.crowds(DistanceLimit { most: F64(distance) }) == pixels.map(from => {
      pixels.count(other => squared_distance(from, other) <= distance * distance) - 1
    })
  }
}

test "a cone hides no point that's just on its edge, at any turn" (seed: u32) {
  var rng = random.new(seed)
  for _ in 0..500 {
    points = List.filled_by(3, _ => Point { x: rng.float(), y: rng.float() })
    cone = Cone(points[0], points[1], geometry.turn(points[0], points[1], points[2]) - 1e-9)
    expect cone.may_meet(Bounds.at(points[2]))
  }
}

test "a cone hides no point of a slanting line that's just on its edge" (seed: u32) {
  var rng = random.new(seed)
  scale = [1.0, 1e-320, 1e-295, 1e-150, 1e150, 1e297, 1e299][rng.below(7)]
  (origin, angle) = ([0.0, 1e3, 5e6][rng.below(3)], tau * rng.float())
  var points = List.filled_by(100, i => Point {
    x: scale * (origin + F64(i) * angle.cos()),
    y: scale * F64(i) * angle.sin(),
  })

  points.dedup()
  tree = PointTree(points, _ => true)
  apex = rng.between(1, 20)
  from = points[[apex - 1, apex + 1][rng.below(2)]]
  for id, point in points {
    if id == apex { continue }
    cone = Cone(from, points[apex], max(geometry.turn(from, points[apex], point) - 1e-9, 0.0))
    expect tree.nearest(points[apex], F64.infinity(), cone, each => each == id) == [id]
  }
}

// Here only the last digit of a distance says whether two points are close.
test "a crowd is right on two slanting strokes that are just the limit apart" (seed: u32) {
  var rng = random.new(seed)
  scale = [1.0, 0.1, 1e-310, 1e-295, 1e-140, 1e140, 1e299, 1e307][rng.below(8)]
  (angle, spacing) = (tau * rng.float(), 10.0.powi(rng.between(-12, -2)))
  apart = 1.0 + [0.0, 3e-16, -3e-16, 3e-15, -3e-15, -(20.0 * spacing).powi(2)][rng.below(6)]
  (origin, tilt) = ([0.0, 5.0][rng.below(2)], [0.0, spacing][rng.below(2)])
  points = List.filled_by(200, i => {
    along = spacing * (F64(i) + rng.float())
    aside = F64(i % 2) * (apart + tilt * along)
    Point {
      x: scale * (origin + along * angle.cos() - aside * angle.sin()),
      y: scale * (along * angle.sin() + aside * angle.cos()),
    }
  })

  tree = PointTree(points, _ => true)
  expect tree.crowds(DistanceLimit { most: scale }) == points.map(from => {
    points.count(other => geometry.distance(from, other) <= scale) - 1
  })
}
