# Notes

## Open questions about the spec
None.

## Rules that must always hold
1. None of my points is lost or used twice. Each distinct one is in exactly one chain, one loop, the strays or the merged list.
2. No point has more than two links.
3. No two links cross or touch. They may share an end and nothing else.
4. No link is longer than my gap limit, as lengths are measured below.
5. No curve turns more sharply than my turn limit, give or take a billionth of a degree.
6. Shuffling my points or my pins changes neither the curves, nor the junctions, nor which positions are merged into which.
7. Every merged point is within the merge distance of its keeper, which is on a curve or is a stray.
8. No two kept points are within the merge distance of each other, even if both are pinned.
9. With a merge distance of 0, pins change no answer.

## Other rules
- Two points are distinct if their coordinates differ, by however little. Of the points at one position, the first one given stands for them all, even if it's merged, and the others are listed as its duplicates. So a shuffle can change which of them is on the curve, but not where the curve runs.
- Lengths are worked out in F64, with no tolerance, for the gap limit and the merge distance alike. So points at x = 0.7 and 0.8 are neither linked nor merged at 0.1, since they're 0.10000000000000009 apart. And a true length may be over the limit in its last digit, or by more if the limit is under 1e-307.
- The merge distance is 0 by default, which merges nothing. One that's negative, infinite or not a number is refused, after the gap and turn limits are checked and before the coordinates are. One that's at or over the gap limit is allowed, though nothing can then be linked.
- Two points are close if they're at most the merge distance apart. A point's crowd is how many others are close to it, counted once, after duplicates are set aside and before any are merged. Pinned points count like any others.
- A point is pinned if it's at exactly the position of a pin. There are no pins by default. A pin that matches no point is ignored, even if it isn't finite, and giving one twice is the same as giving it once. No pin makes a call fail.
- The pinned points are taken first, and then the others. Each group goes from the largest crowd down, and then by the smaller x and the smaller y. Each point is kept, unless it's close to one that's already kept. So a pinned point is kept whatever its crowd, unless it's close to another pinned one that's kept.
- A pin affects only the merging. It adds no point and forces no link, so a pinned point may be a stray.
- A merged point's keeper is the nearest of all the kept points, whenever that one was kept, and whether or not either is pinned. A tie goes to the smaller x, and then the smaller y. Being pinned wins no tie.
- The chains, loops, strays and junctions are those that the kept points would give alone. No point is moved.
- It needn't be fast on the inputs that README.md lists as slow, and no `Limits` protect against them. Apart from those, one straight line mustn't stall the linking at any turn limit, and neither a dense blob nor two strokes at just the merge distance may stall the merging. Merging a million points along outlines, each close to several others, takes no longer than joining them unmerged. A million points with 10,000 pins take about as long as with none.
- A link that had no rival isn't doubtful, unless it meets README.md's rule for crossings. So two close strands whose samples alternate can come back as one zigzag, and at a turn limit of 180 a nearly straight stroke can close into a thin loop, both with no junction.
- Points that tie for nearest are all proposed, so a tie shows up as a junction if they can't all be linked.
- Of two links that score the same, the shorter wins, and then the one whose ends have the smaller x and y. So turning or mirroring an input may change its curves, but only where distances or turns tie.
- The opposite side ends at a right angle. A turn limit over 90 degrees doesn't widen that search, but the end of a chain that tries again looks as far around as the limit allows.
- A link that nothing carries on is made only if it was proposed in the first round. So strays that lose their first choice don't pair up with each other, and the link that they pass up isn't marked.
- A refused link is marked at each end that can't take it, or at both ends if its only fault is a crossing. That goes by the finished curves. A speck within the gap limit of a curve therefore puts a junction on the curve.
- Each list in the result is in order of x and then y, going by the first point of each curve, and by the merged point and not its keeper. So are a junction's rivals. Duplicates at one position are in the order that they were given.
- A near tie isn't a tie, even if it comes only from rounding. That goes for the turns and lengths in the rule for crossings too, which are compared in F64 with no tolerance.
- 0.0 and -0.0 are the same coordinate.
- Two points whose distance overflows an F64 are never linked, even with no gap limit, and never close.
