// Replaces each dot with its name, which is its index in a longer list: the dots before any were
// merged, or the caller's input.

part proofs/renaming

import ../dots {
  Curves, Limits, Merged, Point, has_no_crossing, is_thinned, keeps_limits, keeps_pinned,
  times_listed, times_placed,
}
import ./geometry
import ./proofs/comparison
import ./merging
import ./reach { Reach, canonical_keeps_closeness }
import ./tracing { Step, count_in }

pub fn rename(curves: Curves<Int>, names: [Int]) -> Curves<Int> {
  proved require names.all_distinct(name => name)
  proved require every dot: Int { times_listed(curves, dot) == Int(0 <= dot < names.size) }

  claim every name: Int { times_listed(result, name) == names.count_of(name) }
  claim every name: Int {
    times_placed(result, name) == times_placed(curves, dot_named(names, name))
  }

  claim comparison.curves_match(
    curves,
    result,
    (dot, name) => 0 <= dot < names.size and name == names[dot],
  )
  claim are_renamed(result.chains, curves.chains, names)
    and are_renamed(result.loops, curves.loops, names)

  named = curves.map(dot => names[dot])
  prove are_renamed(named.loops, curves.loops, names)
  prove every name: Int {
    times_placed(named, name) == times_placed(curves, dot_named(names, name))
  } by {
    // A name is in the chains as often as its dot was,
    paths_keep_count(named.chains, curves.chains, names, name)

    // and in the loops,
    paths_keep_count(named.loops, curves.loops, names, name)

    // and among the strays.
    path_keeps_count(named.strays, curves.strays, names, name)
  }

  prove every name: Int {
    merging.count_among(named.merged, name)
      == merging.count_among(curves.merged, dot_named(names, name))
  } by {
    merges_keep_count(named.merged, curves.merged, names, name)
  }

  named
}

spec fn is_renamed(named: [Int], path: [Int], names: [Int]) -> Bool {
  named.size == path.size
    and every i in 0..path.size { 0 <= path[i] < names.size and named[i] == names[path[i]] }
}

spec fn are_renamed(named: [List<Int>], paths: [List<Int>], names: [Int]) -> Bool {
  named.size == paths.size and every i in 0..paths.size { is_renamed(named[i], paths[i], names) }
}

spec fn are_merges_renamed(named: [Merged<Int>], merged: [Merged<Int>], names: [Int]) -> Bool {
  comparison.merges_match(
    merged,
    named,
    (dot, name) => 0 <= dot < names.size and name == names[dot],
  )
}

// Returns the dot that has this name, or -1.
spec fn dot_named(names: [Int], name: Int) -> Int { names.find(name) else -1 }
