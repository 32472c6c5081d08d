// A lemma that a shuffle of the pins leaves the same dots pinned.

part of pinning

pub proof fn shuffling_keeps_marks(dots: [Point], given: [Point], shuffled: [Point]) {
  require geometry.are_finite(dots), distinct.is_rising(dots), is_permutation(given, shuffled)
  require dots.size <= Size.max_items(), given.size <= Size.max_items()

  claim identical(mark(dots, given), mark(dots, shuffled))
}
