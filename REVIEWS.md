# Reviews

## 2027-01-09, at 49a4b5f
No wrong answer, lost point or panic was found. Two unusual inputs take minutes where a second would do.

### What was tried
All of it went through `join_indexes`, in an optimized program that adds the package.
- 5,000 drawn scatters with ties, duplicates, pins and merging, at scales from 5e-324 to 5e305. An independent checker agreed on the kept points, keepers, duplicates, gaps, turns, crossings (exactly), the direction of curves, and the answer after a shuffle.
- 4,000 scatters mirrored and turned, 10,000 made of extreme numbers, and each invalid limit.
- Known shapes: unevenly sampled lines and circles, pixel lines and circles, polygons, parallel and crossing strokes, specks, near duplicates, and thick outlines at the limits that README.md advises. The few that didn't come back whole all had a junction.
- The time of about 40 kinds of input at two or more sizes, some up to a million points.

### Bugs
**1. One straight line takes five minutes at a turn limit of 0, with no gap limit.**
- Input: the 100,000 points (5000000 + 0.1 i, 0.3 i), as in map coordinates, with `max_gap` infinite and `max_turn_degrees` 0.
- Right: an answer within seconds. NOTES.md excuses only the slow inputs that README.md lists, and one line isn't among them. The nearest, "many short strokes", is given as 8 to 30 seconds at this size.
- Seen: 297 seconds. 5,000, 10,000 and 20,000 points take 0.7, 2.9 and 10.8 seconds, so the time grows with the square. It takes under 0.2 seconds with a gap limit of 1, with a turn limit of 1e-6, or without the 5000000.

**2. Merging stalls on two dense, slanting strokes that are just the merge distance apart.** It takes that coincidence, so few users will meet it.
- Input: with h = sqrt(0.5) and t = 5e-11 i, the points (t, t) and (t + h, t - h) for each i under 160,000, with `merge_distance` 1 and `max_gap` 3.
- Right: a few seconds at most. README.md says that the slowest input to merge takes 2 seconds for 160,000 points and grows to the power of 1.5, and NOTES.md says that a dense blob mustn't stall the merging.
- Seen: 120 seconds for these 320,000 points, 32 for 160,000 and 8 for 80,000, so the time grows with the square. It takes 0.05 seconds at a merge distance of 0.99 or 1.01.
- Longer strokes show it too. With t = 1e-6 i and i under 500,000, it takes 9.9 seconds, against 1.3 unmerged with `max_gap` 6e-6. NOTES.md says that merging a million points along outlines takes no longer than joining them unmerged.

### For the owner to decide
These are gaps that README.md or NOTES.md names. Each was tried, and could hurt a user.
1. **A pinned point can be merged away,** though the ticket says that it's kept (question 1 in NOTES.md). (0,0), (1,0), (2,0) and (3,0), with both ends pinned and merge distance 3, come back as the one stray (0,0). A pinned point can even lose its place to an unpinned one: of x = -1, -0.5, 0, 1 and 1.5 on the axis, with pins at 0 and 1 and merge distance 1, the pinned 1 is merged into the unpinned 1.5.
2. **A small gap limit doesn't protect against input that you don't control,** though README.md advises it, since the sender can shrink the input. 100,000 points of two rulers' ticks at right angles, inside a square 0.1 wide, take 33 seconds with gap limit 1 and turn limit 30. Bug 2 doesn't depend on the gap limit either.
3. **Some doubtful curves have no junction.** Two strands 0.4 apart, with points at (i, 0.4 (i mod 2)) and gap limit 3, come back as one zigzag. (0,0), (1,0.01) and (2,0) close into a loop at turn limit 180.
4. **Rounding can cut a straight line, with few or no junctions.** x = 0.6, 0.7, 0.8 and 0.9 at gap limit 0.1 give two chains and no junction. The line in bug 1, at gap limit 1 and turn limit 0, gives 40,000 chains and one junction.

## 2027-01-09, second review, at 76a748b
No lost point, panic or new stall was found. One plain input contradicts README.md. The code hasn't changed since the review above, so its two bugs stand, and weren't timed again.

### What was tried
This review looked where the first didn't. It went mostly through `join`, in programs that add the package.
- A caller's own types: records with text, lists and maps, variants, tuples and borrowed text, with a `position` and a `Curves.map` that have side effects. The answers were right, `position` was called once for each point, and the caller's `stet test`, `stet prove` and `stet release` passed.
- 70,000 drawn shapes, compared link by link with the known answer: randomly sampled curves, dashes, forks, crossings, zigzags, triangles and specks. Then 20,000 more crossings. Smooth curves came back whole, apart from a few very sparse rings. A triangle's sharp corner was often cut off though the turn limit allowed it, but always with a junction.
- About 7,000 thick or twice-scanned outlines, with pins and without, mostly across the range of limits that README.md advises.
- The time of about 60 kinds of input at two sizes, such as retraced curves, staircases, scan lines, far outliers, and a million pins. Of the 20 kinds that were run at a million points, none took over 22 seconds or 850 MB.

### Bugs
**1. A straight stroke that's scanned twice stays two strands, at the limits that README.md advises.** Nothing is lost, and there are junctions along it.
- Input: the 120 points (i, 0) and (i, 2) for each i under 60, with `merge_distance` 3, `max_gap` 9 and the default turn limit.
- Right: one chain. README.md says to start with a merge distance of 1.5 to 2 times the distance between two scans and a gap limit of three times that, and that "strands that are close become one where they come within the merge distance of each other".
- Seen: two chains of 10 points, side by side, with a junction at every point. One runs (0,2), (3,0), (9,0), (15,0) and so on, and the other (6,2), (12,2), (18,2) and so on. With 1,000 points in each scan, it's two chains of 167. A merge distance of 4 with gap limit 12 gives one chain, and so does a turn limit of 70.
- It's common. Of 224 double scans of a straight stroke, with various spacings and offsets, 82 didn't come back as one chain at 1.5 times the distance between the scans, 40 at 1.75 times, and none at 2 times. No rule in NOTES.md was seen to break, so it may be README.md that has to change.

### For the owner to decide
These are gaps that README.md or NOTES.md names, tried on input that the first review didn't list.
1. **Two outlines that cross can swap arms with no junction.** README.md says that they're "cut or turned aside", and NOTES.md that a link with no rival isn't doubtful. But a crossing is the plainest doubtful place, and a caller who checks `junctions` gets no warning.
   - The strokes (3i, 2i) and (3i, -2i), for each odd i from -9 to 9, at gap limit 15 and the default turn limit, come back as a `>` and a `<`. There's no junction, though the straight links are within both limits.
   - The figure eight (3 sin t, sin 2t), with t = 2 pi (i + 0.5) / 100 for each i under 100, at gap limit 0.6, comes back as two separate loops with no junction.
   - Of 20,000 drawn crossings of two straight strokes, at the default turn limit, 204 had no junction.
2. **Pinning a thick outline's corner can leave that corner off the curve,** even when it's pinned along the middle with a turn limit of 120, as README.md advises. A pin forces no link, but saving corners is what pins were asked for.
   - Take the 156 whole-number points within 1 of the border of the square (0,0), (16,11), (5,27), (-11,16), with merge distance 3, gap limit 9 and turn limit 120. Unpinned, they give one loop with no stray or junction. With the four corners pinned, (0,0) is a stray, and there are two junctions.
   - Of 468 drawn thick rectangles with pinned corners, 61 had a pinned corner as a stray, always with a junction. Only 4 of those were at a merge distance of twice the thickness.
