// Lemmas that a shuffle of the points leaves the dots the same.

part of distinct

// The linking gets the same list of dots, whatever order the points were given in.
pub proof fn shuffling_keeps_dots(given: [Point], shuffled: [Point]) {
  require is_permutation(given, shuffled), given.size <= Size.max_items()
  require every point in given { point.is_finite() }
  require every point in shuffled { point.is_finite() }

  claim identical(find(given).dots, find(shuffled).dots)

  sorted_sets_agree(find(given).dots, find(shuffled).dots)
}

proof fn sorted_sets_agree(a: [Point], b: [Point]) {
  require is_rising(a), is_rising(b), covers(a, b), covers(b, a)
  require a.size <= Size.max_items(), b.size <= Size.max_items()

  claim a == b

  if a.size > 0 and b.size > 0 { sorted_sets_agree(a[..a.size - 1], b[..b.size - 1]) }
}
