# Notes

## Open questions about the spec
- **When are two points distinct?** We take it to mean that their coordinates differ, by however little. Of the points at one position, the first one given stands for them all, and the others are listed as duplicates. So a shuffle can change which of them is on the curve, but not where the curve runs.
- **Do links that only touch cross?** We say that they do. Two links may share an end and nothing else.
- **How exact is the gap limit?** Lengths are worked out in F64, with no tolerance. So points at x = 0.7 and 0.8 aren't linked with a limit of 0.1, since they're 0.10000000000000009 apart. And a link's true length may be over the limit in its last digit, or by more if the limit is under 1e-307. A tolerance would link those two points, but loosen rule 4. Exact arithmetic would keep rule 4 to the letter, but refuse more of the links that are at the limit.
- **Does it have to be fast with a gap limit far above the spacing?** We take it that it doesn't, and README.md says which inputs then take quadratic time or memory. The alternatives are to cap a search and the ties that it proposes, which would change some curves, or to index the ends by direction, which would help only one of those inputs.
- **Is a link doubtful if it had no rival?** We say that it isn't. So two close strands whose samples alternate can come back as one zigzag, and at a turn limit of 180 a nearly straight stroke can close into a thin loop, both with no junction. The alternative is to mark sharp turns too, which would mark every real corner.

## Rules that must always hold
1. None of my points is lost or used twice. Each distinct one is in exactly one chain, one loop or the list of strays.
2. No point has more than two links.
3. No two links cross.
4. No link is longer than my gap limit.
5. No curve turns more sharply than my turn limit, give or take a billionth of a degree.
6. I get the same curves whatever order my points come in.

## Other rules
- Points that tie for nearest are all proposed, so a tie shows up as a junction if they can't all be linked.
- Of two links that score the same, the shorter wins, and then the one whose ends have the smaller x and y. So turning or mirroring an input may change its curves, but only where distances or turns tie.
- The opposite side ends at a right angle. A turn limit over 90 degrees doesn't widen that search, but the end of a chain that tries again looks as far around as the limit allows.
- A link that nothing carries on is made only if it was proposed in the first round. So strays that lose their first choice don't pair up with each other, and the link that they pass up isn't marked.
- A refused link is marked at each end that can't take it, or at both ends if its only fault is a crossing. That goes by the finished curves. A speck within the gap limit of a curve therefore puts a junction on the curve.
- Each list in the result is in order of x and then y, going by the first point of each curve. So are a junction's rivals. Duplicates at one position are in the order that they were given.
- A near tie isn't a tie, even if it comes only from rounding.
- 0.0 and -0.0 are the same coordinate.
- Two points whose distance overflows an F64 are never linked, even with no gap limit.
