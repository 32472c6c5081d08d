// Short ways for a test to call the package, to read its result, and to write the one it expects.

import dots { Curves, Limits, Merged, Point }
import ./points { at }

pub fn join_points(points: [Point], limits: Limits, pins: [Point] = []) -> Curves<Point> {
  dots.join(points, point => point, limits, pins)
}

pub fn join_merging(
  points: [Point],
  merge_distance: F64,
  max_gap: F64,
  pins: [Point] = [],
) -> Curves<Point> {
  join_points(points, Limits { max_gap, merge_distance }, pins)
}

// The points that are on a curve or are strays.
pub fn kept_of<T: Copy>(curves: Curves<T>) -> List<T> {
  curves.chains.flatten() + curves.loops.flatten() + curves.strays
}

// Each link, in the direction that its curve runs. That includes the one that closes a loop.
pub fn links_of<T: Copy>(curves: Curves<T>) -> List<(T, T)> {
  routes = curves.chains + curves.loops.map(ring => ring + [ring[0]])
  routes.flat_map(route => List.filled_by(route.size - 1, i => (route[i], route[i + 1])))
}

// Each pair is a merged point and its keeper.
pub fn merges<T: Copy>(pairs: [(T, T)]) -> List<Merged<T>> {
  pairs.map(((point, keeper)) => Merged { point, keeper })
}

// The same, for points on the x axis.
pub fn merges_along(pairs: [(F64, F64)]) -> List<Merged<Point>> {
  merges(pairs.map(((point, keeper)) => (at(point, 0.0), at(keeper, 0.0))))
}
