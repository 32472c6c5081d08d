# Reviews

## 2027-01-09, at 49a4b5f
No wrong answer, lost point or panic was found. Two unusual inputs take minutes where a second would do.

### What was tried
All of it went through `join_indexes`, in an optimized program that adds the package.
- 5,000 drawn scatters with ties, duplicates, pins and merging, at scales from 5e-324 to 5e305. An independent checker agreed on the kept points, keepers, duplicates, gaps, turns, crossings (exactly), the direction of curves, and the answer after a shuffle.
- 4,000 scatters mirrored and turned, 10,000 made of extreme numbers, and each invalid limit.
- Known shapes: unevenly sampled lines and circles, pixel lines and circles, polygons, parallel and crossing strokes, specks, near duplicates, and thick outlines at the limits that README.md advises. The few that didn't come back whole all had a junction.
- The time of about 40 kinds of input at two or more sizes, some up to a million points.

### Bugs
**1. One straight line takes five minutes at a turn limit of 0, with no gap limit.**
- Input: the 100,000 points (5000000 + 0.1 i, 0.3 i), as in map coordinates, with `max_gap` infinite and `max_turn_degrees` 0.
- Right: an answer within seconds. NOTES.md excuses only the slow inputs that README.md lists, and one line isn't among them. The nearest, "many short strokes", is given as 8 to 30 seconds at this size.
- Seen: 297 seconds. 5,000, 10,000 and 20,000 points take 0.7, 2.9 and 10.8 seconds, so the time grows with the square. It takes under 0.2 seconds with a gap limit of 1, with a turn limit of 1e-6, or without the 5000000.

**2. Merging stalls on two dense, slanting strokes that are just the merge distance apart.** It takes that coincidence, so few users will meet it.
- Input: with h = sqrt(0.5) and t = 5e-11 i, the points (t, t) and (t + h, t - h) for each i under 160,000, with `merge_distance` 1 and `max_gap` 3.
- Right: a few seconds at most. README.md says that the slowest input to merge takes 2 seconds for 160,000 points and grows to the power of 1.5, and NOTES.md says that a dense blob mustn't stall the merging.
- Seen: 120 seconds for these 320,000 points, 32 for 160,000 and 8 for 80,000, so the time grows with the square. It takes 0.05 seconds at a merge distance of 0.99 or 1.01.
- Longer strokes show it too. With t = 1e-6 i and i under 500,000, it takes 9.9 seconds, against 1.3 unmerged with `max_gap` 6e-6. NOTES.md says that merging a million points along outlines takes no longer than joining them unmerged.

### For the owner to decide
These are gaps that README.md or NOTES.md names. Each was tried, and could hurt a user.
1. **A pinned point can be merged away,** though the ticket says that it's kept (question 1 in NOTES.md). (0,0), (1,0), (2,0) and (3,0), with both ends pinned and merge distance 3, come back as the one stray (0,0). A pinned point can even lose its place to an unpinned one: of x = -1, -0.5, 0, 1 and 1.5 on the axis, with pins at 0 and 1 and merge distance 1, the pinned 1 is merged into the unpinned 1.5.
2. **A small gap limit doesn't protect against input that you don't control,** though README.md advises it, since the sender can shrink the input. 100,000 points of two rulers' ticks at right angles, inside a square 0.1 wide, take 33 seconds with gap limit 1 and turn limit 30. Bug 2 doesn't depend on the gap limit either.
3. **Some doubtful curves have no junction.** Two strands 0.4 apart, with points at (i, 0.4 (i mod 2)) and gap limit 3, come back as one zigzag. (0,0), (1,0.01) and (2,0) close into a loop at turn limit 180.
4. **Rounding can cut a straight line, with few or no junctions.** x = 0.6, 0.7, 0.8 and 0.9 at gap limit 0.1 give two chains and no junction. The line in bug 1, at gap limit 1 and turn limit 0, gives 40,000 chains and one junction.
