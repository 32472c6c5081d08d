# Notes

## Rules that must always hold
1. None of my points is lost or used twice. Each distinct one is in exactly one chain, one loop, the strays or the merged list.
2. No point has more than two links.
3. No two links cross or touch. They may share an end and nothing else.
4. No link is longer than my gap limit, as lengths are measured below.
5. No curve turns more sharply than my turn limit, give or take a billionth of a degree.
6. Shuffling my points or my pins changes neither the curves, nor the junctions, nor which positions are merged into which.
7. Every merged point is within the merge distance of its keeper, which is on a curve or is a stray.
8. No two kept points are within the merge distance of each other, even if both are pinned.
9. With a merge distance of 0, pins change no answer.

## Other rules
- Lengths and turns are worked out in F64. Only the turn limit has a tolerance, and a near tie isn't a tie, even if it comes only from rounding. So points at x = 0.7 and 0.8 are neither linked nor merged at 0.1, since they're 0.10000000000000009 apart. A true length may be over the limit in its last digit, or by more if the limit is under 1e-307. Two points whose distance overflows are never linked or merged, even with no gap limit.
- 0.0 and -0.0 are the same coordinate. Any other difference makes two points distinct, however small it is. Of the points at one position, a shuffle can change which is on the curve.
- A call with several faults fails with the first of these: the gap limit, the turn limit, the merge distance, and the first point that isn't finite.
- A point's crowd is how many others are within the merge distance of it, pinned or not. It's counted once, after duplicates are set aside and before any are merged. The merging takes the pinned points and then the others, each group from the largest crowd down, and then by the smaller x and the smaller y.
- A merged point's keeper is the nearest kept point, even if that one was kept later. A tie goes to the smaller x, and then the smaller y.
- Points that tie for nearest are all proposed, so a tie shows up as a junction if they can't all be linked.
- Of two links that score the same, the shorter wins, and then the one whose ends have the smaller x and y. So turning or mirroring an input may change its curves, but only where distances or turns tie.
- The opposite side ends at a right angle. A turn limit over 90 degrees doesn't widen that search, but the end of a chain that tries again looks as far around as the limit allows.
- A link that nothing carries on is made only if it was proposed in the first round. So strays that lose their first choice don't pair up with each other, and the link that they pass up isn't marked.
- A refused link is marked at each end that can't take it, or at both ends if its only fault is a crossing. That goes by the finished curves. A speck within the gap limit of a curve therefore puts a junction on the curve.
- A link that had no rival isn't doubtful, unless it meets README.md's rule for crossings. So at a turn limit of 180, a nearly straight stroke can close into a thin loop with no junction.
- Each list in the result is in order of x and then y, going by the first point of each curve, and by the merged point and not its keeper. So are a junction's rivals. Duplicates at one position are in the order that they were given.
- It needn't be fast on the inputs that README.md lists as slow. Apart from those, one straight line mustn't stall the linking at any turn limit, and neither a dense blob nor two strokes at just the merge distance may stall the merging. Merging a million points along outlines, each close to several others, takes no longer than joining them unmerged.
