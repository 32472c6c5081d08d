# Notes

## Open questions about the spec
- **When are two points distinct?** We take it to mean that their coordinates differ, by however little. Of the points at one position, the first one given stands for them all, and the others are listed as duplicates. So a shuffle can change which of them is on the curve, but not where the curve runs.
- **Do links that only touch cross?** We say that they do. Two links may share an end and nothing else.

## Rules that must always hold
1. None of my points is lost or used twice. Each distinct one is in exactly one chain, one loop or the list of strays.
2. No point has more than two links.
3. No two links cross.
4. No link is longer than my gap limit.
5. No curve turns more sharply than my turn limit.
6. I get the same curves whatever order my points come in.

## Other rules
- Points that tie for nearest are all proposed, so a tie shows up as a junction if they can't all be linked.
- Of two links that score the same, the shorter wins, and then the one whose ends have the smaller x and y. So turning or mirroring an input may change its curves, but only where distances or turns tie.
- The opposite side ends at a right angle. A turn limit over 90 degrees lets a sharper corner be made, but doesn't widen that search.
- A link that nothing carries on is made only if it was proposed in the first round. So strays that lose their first choice don't pair up with each other.
- A refused link is marked at each end that can't take it, or at both ends if its only fault is a crossing. That goes by the finished curves. A speck within the gap limit of a curve therefore puts a junction on the curve.
- Each list in the result is in order of x and then y, going by the first point of each curve. So are a junction's rivals. Duplicates at one position are in the order that they were given.
- Lengths are worked out in F64, and the gap limit has no tolerance. So points at x = 0.7 and 0.8 aren't linked with a limit of 0.1, since they're 0.10000000000000009 apart. Nor is a near tie a tie.
- 0.0 and -0.0 are the same coordinate.
- Two points whose distance overflows an F64 are never linked, even with no gap limit.
