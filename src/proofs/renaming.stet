// Lemmas that carry each rule over from curves to the same curves renamed.

part of renaming

proof fn counts_are_kept(named: Curves<Int>, curves: Curves<Int>, names: [Int]) {
  require names.all_distinct(each => each), is_renamed(named, curves, names)

  claim every name: Int {
    times_placed(named, name) == times_placed(curves, dot_named(names, name))
  } by {
    // A name is in the chains as often as its dot was,
    paths_keep_count(named.chains, curves.chains, names, name)

    // and in the loops,
    paths_keep_count(named.loops, curves.loops, names, name)

    // and among the strays.
    path_keeps_count(named.strays, curves.strays, names, name)
  }

  claim every name: Int {
    merging.count_among(named.merged, name)
      == merging.count_among(curves.merged, dot_named(names, name))
  } by {
    // This goes by induction on the list, as the others do.
    merges_keep_count(named.merged, curves.merged, names, name)
  }
}

proof fn path_keeps_count(named: [Int], path: [Int], names: [Int], name: Int) {
  require names.all_distinct(each => each)
  require comparison.points_match(path, named, (dot, to) => has_name(names, dot, to))

  claim named.count_of(name) == path.count_of(dot_named(names, name))

  if path.size > 0 {
    path_keeps_count(named[..path.size - 1], path[..path.size - 1], names, name)
  }
}

proof fn paths_keep_count(named: [List<Int>], paths: [List<Int>], names: [Int], name: Int) {
  require names.all_distinct(each => each)
  require comparison.paths_match(paths, named, (dot, to) => has_name(names, dot, to))

  claim count_in(named, name) == count_in(paths, dot_named(names, name))

  if paths.size > 0 {
    last = paths.size - 1
    paths_keep_count(named[..last], paths[..last], names, name)
    path_keeps_count(named[last], paths[last], names, name)
  }
}

proof fn merges_keep_count(named: [Merged<Int>], merged: [Merged<Int>], names: [Int], name: Int) {
  require names.all_distinct(each => each)
  require comparison.merges_match(merged, named, (dot, to) => has_name(names, dot, to))

  claim merging.count_among(named, name) == merging.count_among(merged, dot_named(names, name))

  if merged.size > 0 {
    merges_keep_count(named[..merged.size - 1], merged[..merged.size - 1], names, name)
  }
}

// Whether each dot is at the position that its name is the index of.
spec fn are_names(names: [Int], dots: [Point], positions: [Point]) -> Bool {
  names.size == dots.size and every dot in 0..dots.size {
    0 <= names[dot] < positions.size and identical(positions[names[dot]].canonical(), dots[dot])
  }
}

proof fn path_keeps_limits(
  named: [Int],
  positions: [Point],
  path: [Int],
  dots: [Point],
  names: [Int],
  limits: Limits,
) {
  require are_names(names, dots, positions)
  require comparison.points_match(path, named, (dot, to) => has_name(names, dot, to))

  claim if limits.allows_chain(dots, path) { limits.allows_chain(positions, named) }
  claim if limits.allows_loop(dots, path) { limits.allows_loop(positions, named) }

  prove every a in 0..dots.size {
    every b in 0..dots.size {
      limits.allows_link(dots[a], dots[b])
        == limits.allows_link(positions[names[a]], positions[names[b]])
    }
  } by {
    geometry.canonical_keeps_distance(positions[names[a]], positions[names[b]])
    geometry.canonical_keeps_distance(positions[names[b]], positions[names[a]])
  }

  prove every a in 0..dots.size {
    every b in 0..dots.size {
      every c in 0..dots.size {
        limits.allows_corner(dots[a], dots[b], dots[c])
          == limits.allows_corner(positions[names[a]], positions[names[b]], positions[names[c]])
      }
    }
  } by {
    geometry.canonical_keeps_turn(positions[names[a]], positions[names[b]], positions[names[c]])
    geometry.canonical_keeps_turn(positions[names[c]], positions[names[b]], positions[names[a]])
  }
}

pub proof fn limits_are_kept(
  named: Curves<Int>,
  positions: [Point],
  curves: Curves<Int>,
  dots: [Point],
  names: [Int],
  limits: Limits,
) {
  require are_names(names, dots, positions), keeps_limits(curves, dots, limits)
  require is_renamed(named, curves, names)

  claim keeps_limits(named, positions, limits)

  prove every i in 0..named.chains.size { limits.allows_chain(positions, named.chains[i]) } by {
    path_keeps_limits(named.chains[i], positions, curves.chains[i], dots, names, limits)
  }

  prove every i in 0..named.loops.size { limits.allows_loop(positions, named.loops[i]) } by {
    path_keeps_limits(named.loops[i], positions, curves.loops[i], dots, names, limits)
  }
}

pub proof fn no_crossing_is_made(
  named: Curves<Int>,
  positions: [Point],
  curves: Curves<Int>,
  dots: [Point],
  names: [Int],
) {
  require are_names(names, dots, positions),
    has_no_crossing(curves, dots),
    names.all_distinct(each => each)
  require is_renamed(named, curves, names)
  require geometry.are_finite(positions)

  claim has_no_crossing(named, positions)

  prove every step: Step {
    if tracing.has_step(named.chains, named.loops, step) {
      names.has(step.from)
        and names.has(step.to)
        and tracing.has_step(curves.chains, curves.loops, step_named(names, step))
    }
  }

  prove every first: Step {
    every second: Step {
      if tracing.has_step(named.chains, named.loops, first)
          and tracing.has_step(named.chains, named.loops, second) {
        first.avoids(second, positions)
      }
    }
  } by {
    prove step_named(names, first).avoids(step_named(names, second), dots)
    segments.canonical_keeps_apart(
      positions[first.from],
      positions[first.to],
      positions[second.from],
      positions[second.to],
    )
  }
}

spec fn step_named(names: [Int], step: Step) -> Step {
  Step { from: dot_named(names, step.from), to: dot_named(names, step.to) }
}

proof fn closeness_is_kept(
  positions: [Point],
  dots: [Point],
  names: [Int],
  merge_distance: DistanceLimit,
) {
  require are_names(names, dots, positions), geometry.are_finite(positions)

  claim every a in 0..dots.size {
    every b in 0..dots.size {
      merge_distance.spans_between(dots, a, b)
        == merge_distance.spans_between(positions, names[a], names[b])
    }
  } by {
    canonical_keeps_span(merge_distance, positions[names[a]], positions[names[b]])
  }
}

pub proof fn merging_is_kept(
  named: Curves<Int>,
  positions: [Point],
  curves: Curves<Int>,
  dots: [Point],
  names: [Int],
  limits: Limits,
) {
  require are_names(names, dots, positions), names.all_distinct(each => each)
  require geometry.are_finite(positions), is_thinned(curves, dots, limits)
  require is_renamed(named, curves, names), times_placed(curves, -1) == 0

  claim is_thinned(named, positions, limits)

  counts_are_kept(named, curves, names)
  closeness_is_kept(positions, dots, names, DistanceLimit { most: limits.merge_distance })
}

pub proof fn pinned_are_kept(
  named: Curves<Int>,
  positions: [Point],
  is_name_pinned: [Bool],
  curves: Curves<Int>,
  dots: [Point],
  is_pinned: [Bool],
  names: [Int],
  limits: Limits,
) {
  require are_names(names, dots, positions), names.all_distinct(each => each)
  require geometry.are_finite(positions), keeps_pinned(curves, dots, is_pinned, limits)
  require is_renamed(named, curves, names)
  require is_name_pinned.size == positions.size
  require every dot in 0..dots.size { is_pinned[dot] == is_name_pinned[names[dot]] }

  claim keeps_pinned(named, positions, is_name_pinned, limits)

  counts_are_kept(named, curves, names)
  closeness_is_kept(positions, dots, names, DistanceLimit { most: limits.merge_distance })

  prove every dot in 0..dots.size { times_placed(named, names[dot]) == times_placed(curves, dot) }
}
