// Replaces each dot with its name, which is its index in a longer list: the dots before any were
// merged, or the caller's input.

part proofs/renaming

import ../dots {
  Curves, Limits, Merged, Point, has_no_crossing, is_thinned, keeps_limits, keeps_pinned,
  times_listed, times_placed,
}
import ./distance_limit { DistanceLimit, canonical_keeps_span }
import ./geometry
import ./merging
import ./proofs/comparison
import ./segments
import ./tracing { Step, count_in }

pub fn rename(curves: Curves<Int>, names: [Int]) -> Curves<Int> {
  proved require names.all_distinct(name => name)
  proved require every dot: Int { times_listed(curves, dot) == Int(0 <= dot < names.size) }

  claim is_renamed(result, curves, names)
  claim every name: Int { times_listed(result, name) == names.count_of(name) }
  claim every name: Int {
    times_placed(result, name) == times_placed(curves, dot_named(names, name))
  }

  named = curves.map(dot => names[dot])
  proof counts_are_kept(named, curves, names)
  named
}

// Whether `named` is `curves`, with each dot replaced by its name. This leaves out the duplicates.
spec fn is_renamed(named: Curves<Int>, curves: Curves<Int>, names: [Int]) -> Bool {
  comparison.curves_match(curves, named, (dot, name) => has_name(names, dot, name))
}

spec fn has_name(names: [Int], dot: Int, name: Int) -> Bool {
  0 <= dot < names.size and name == names[dot]
}

// Returns the dot that has this name, or -1.
spec fn dot_named(names: [Int], name: Int) -> Int { names.find(name) else -1 }
