// Terms that let a claim compare two results: they match if they have the same form, and `alike`
// holds of each two points that are in the same place.

import ../../dots { Curves, Duplicate, Junction, Merged }

pub spec fn results_match<T, U>(a: Curves<T>, b: Curves<U>, alike: fn(T, U) -> Bool) -> Bool {
  curves_match(a, b, alike) and duplicates_match(a.duplicates, b.duplicates, alike)
}

// This leaves out the duplicates.
pub spec fn curves_match<T, U>(a: Curves<T>, b: Curves<U>, alike: fn(T, U) -> Bool) -> Bool {
  paths_match(a.chains, b.chains, alike)
    and paths_match(a.loops, b.loops, alike)
    and points_match(a.strays, b.strays, alike)
    and merges_match(a.merged, b.merged, alike)
    and a.junctions.size == b.junctions.size
    and every i in 0..a.junctions.size { junctions_match(a.junctions[i], b.junctions[i], alike) }
}

pub spec fn points_match<T, U>(a: [T], b: [U], alike: fn(T, U) -> Bool) -> Bool {
  a.size == b.size and every i in 0..a.size { alike(a[i], b[i]) }
}

pub spec fn paths_match<T, U>(a: [List<T>], b: [List<U>], alike: fn(T, U) -> Bool) -> Bool {
  a.size == b.size and every i in 0..a.size { points_match(a[i], b[i], alike) }
}

pub spec fn junctions_match<T, U>(a: Junction<T>, b: Junction<U>, alike: fn(T, U) -> Bool) -> Bool {
  alike(a.point, b.point) and a.rivals.size == b.rivals.size and every i in 0..a.rivals.size {
    alike(a.rivals[i].point, b.rivals[i].point) and a.rivals[i].conflict == b.rivals[i].conflict
  }
}

pub spec fn merges_match<T, U>(a: [Merged<T>], b: [Merged<U>], alike: fn(T, U) -> Bool) -> Bool {
  a.size == b.size and every i in 0..a.size {
    alike(a[i].point, b[i].point) and alike(a[i].keeper, b[i].keeper)
  }
}

pub spec fn duplicates_match<T, U>(
  a: [Duplicate<T>],
  b: [Duplicate<U>],
  alike: fn(T, U) -> Bool,
) -> Bool {
  a.size == b.size and every i in 0..a.size {
    alike(a[i].point, b[i].point) and alike(a[i].original, b[i].original)
  }
}
