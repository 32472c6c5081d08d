type Degrees = Int where -180 <= it <= 180

test "the least turn is the one that trying every other spoke finds" (bearings: List<Degrees>) {
  fan = bearings.sorted()
    .map(degrees => Spoke { dot: 0, other: 1, bearing: F64(degrees), proposal: 0 })
  for i, spoke in fan {
    others = fan[..i] + fan[i + 1..]
    turns = others.map(other => geometry.turn_between(spoke.bearing, other.bearing))
    expect straightest(fan, spoke)?.turn == turns.min()
  }
}
