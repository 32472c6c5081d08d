# Notes

## Open questions about the spec
- **When are two points distinct?** We take it to mean that their coordinates differ, by however little. Of the points at one position, the first one given stands for them all, and the others are listed as duplicates. So a shuffle can change which of them is on the curve, but not where the curve runs.
- **Do links that only touch cross?** We say that they do. Two links may share an end and nothing else.

## Rules that must always hold
1. None of my points is lost or used twice. Each distinct one is in exactly one chain, one loop or the list of strays.
2. No point has more than two links.
3. No two links cross.
4. No link is longer than my gap limit.
5. No curve turns more sharply than my turn limit.
6. I get the same curves whatever order my points come in.
