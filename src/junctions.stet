// Marks the places where a link might have been made, and wasn't.

import ./links { Conflict, Links, Pair }

// A point where the right connection is doubtful, because it might have been linked to a rival.
pub data Junction<T> { point: T, rivals: List<Rival<T>> }
pub data Rival<T> { point: T, conflict: Conflict }

// A doubtful link is one that was refused, or that a swap would make, and it may be given more than
// once. It's marked at each end that can't take it. If both could, then it was refused for crossing
// another, and it's marked at both.
pub fn find(links: Links, doubtful: [Pair]) -> List<Junction<Int>> {
  var marks = List<(Int, Rival<Int>)>()
  for pair in doubtful {
    is_crossed = links.fits_both_ends(pair.low, pair.high)
    for (dot, other) in [(pair.low, pair.high), (pair.high, pair.low)] {
      conflict = if is_crossed {
        Conflict.crossing
      } else {
        links.conflict_at(dot, other) else continue
      }

      marks.push((dot, Rival { point: other, conflict }))
    }
  }

  marks.sort_by(((dot, rival)) => (dot, rival.point))
  marks.dedup()
  marks.chunks_by(((dot, _)) => dot).map(group => {
    Junction { point: group[0].0, rivals: group.map(((_, rival)) => rival) }
  })
}

pub fn Junction.map<T, U>(self, convert: fn(T) -> U) -> Junction<U> {
  rivals = @rivals.map(rival => Rival { point: convert(rival.point), conflict: rival.conflict })
  Junction { point: convert(@point), rivals }
}
