# dots
Edge detectors and scanners deliver points along outlines, without saying which point comes next. This Stet package joins such points back into open and closed curves. It keeps nearby strands apart, and marks the places where the right connection is doubtful.

A *link* is the straight line between two points that follow each other on a curve. An open curve is a *chain*, a closed one is a *loop*, and a point with no link is a *stray*. A *junction* is a point that might have been linked to some other point, its *rival*, and wasn't.

## Joining points
Add the package to your program with `stet add PATH/TO/THIS/FOLDER local/dots`. Then put this example in src/main.stet, and run it with `stet run src/main.stet`. It prints the lines below it.

```stet
import local/dots

data Pixel { column: Int, row: Int }

fn show(pixels: [Pixel]) -> Text { pixels.map(pixel => "{pixel.column},{pixel.row}").join(" ") }

fn main() {
  scatter = [(3, 2), (7, 0), (0, 1), (2, 0), (9, 9), (1, 3), (6, 0), (3, 1), (1, 0), (8, 1), (0, 2), (2, 3)]
  pixels = scatter.map(((column, row)) => Pixel { column, row })

  limits = dots.Limits { max_gap: 1.5, max_turn_degrees: 60.0 }
  curves = dots.join(pixels, pixel => dots.Point { x: F64(pixel.column), y: F64(pixel.row) }, limits)

  for ring in curves.loops { Console.print("loop: {show(ring)}") }
  for chain in curves.chains { Console.print("chain: {show(chain)}") }
  Console.print("strays: {show(curves.strays)}")
  for junction in curves.junctions { Console.print("doubtful: {show([junction.point])}") }
}
```
```text
loop: 0,1 1,0 2,0 3,1 3,2 2,3 1,3 0,2
chain: 6,0 7,0 8,1
strays: 9,9
```

`join(points, position, limits)` takes points of any type, a function that gives each one's position, and the limits on a curve. It returns your own points. `join_indexes(positions, limits)` returns their indexes instead, which suits points that are large or can't be copied. Both fail with `InvalidInput` if a coordinate isn't finite or a limit is out of range.

To see a larger scatter and its curves as a picture, run `stet build demo/main.stet -o tmp/demo && tmp/demo > tmp/demo.svg` in this folder.

## The limits
- `max_gap`, the *gap limit*, is the longest that a link may be, from 0 to infinity. Two or three times the usual spacing of the samples is a good start.
- `max_turn_degrees`, the *turn limit*, is how far a curve may bend at one point, from 0 to 180. It's 60 by default. Use a little over 90 for square corners, since noise or rounding can put one just past 90. Use less to keep close strands apart.
- `merge_distance` is for [thick outlines](#thick-outlines). Points that are at most this far apart are merged before any are linked. It has to be finite, and 0 or more. It's 0 by default, which merges nothing.

## The result
Both calls return a `Curves`, which has six lists. Below, the *earlier* of two positions is the one with the smaller x, or else the smaller y.
- `chains` holds the open curves. Each has two or more points, and starts at its earlier end.
- `loops` holds the closed curves. Each has three or more points, starts at its earliest one, and runs counterclockwise if y points up. The first point isn't repeated at the end.
- `strays` holds the points that have no link.
- `junctions` holds the points where a link was considered and refused, or where two outlines may [cross](#crossings). Each is also on a curve or is a stray. It lists its `rivals`, each with the `conflict` that rules the link out. That's `:branch` if the point already has two links, `:sharp_turn` if the curve would turn too far, and `:crossing` if the link would cross or touch another.
- `duplicates` holds the points that were set aside because one that was given before them, their `original`, has exactly the same position. The original may itself be merged.
- `merged` holds the points that the merge distance left out. Those that remain, on a curve or as strays, are the *kept points*. Each merged point has its `keeper`, which is the nearest kept point.

`curves.map(convert)` returns the same result with each point converted, as from an index to a name.

## How links are chosen
1. Each point proposes a link to its nearest neighbor, and to the nearest on the opposite side. If one of those leads to a dead end, it also proposes a straighter way past, unless the curve could get there through the dead end.
2. A link scores for each end that proposed it, and for how smoothly other links carry it on. Links are made from the best down. One that would branch, turn too sharply or cross another is refused, and leaves a junction.
3. Points that have fewer than two links try again, twice. A link that nothing carries on waits until last, since it may be a rung between two strands.

Strands come apart best when they're farther from each other than their samples are. Closer ones often do, with junctions along them. But if a zigzag between them is within the turn limit, they can come back as one curve with no junction.

## Crossings
Links never cross, so where two outlines do, they're cut or turned aside. An X may come back as a `>` and a `<`, and a figure eight as two loops. The points can't settle which reading is right, so the curves are left alone, and the place is marked by this rule.

Take two links with four different ends, none of which ends a chain. Imagine their ends swapping partners, so that the two new links cross, each through the inside of the other. The place is doubtful if both of these hold:
- At each of the four ends, the curve would turn less by the new link than it does now.
- Each new link is within the gap limit, and at most twice as long as the longest link that's now at either of its two ends.

Then each of the four is a junction, with its new partner as a rival and `:branch` as the conflict. A junction lists a rival only once. **A crossing can still go unmarked,** such as one with a wide hole at its middle, or one next to the end of a chain.

## Thick outlines
An outline that's several points thick, or was scanned twice, comes back in pieces unless you give a `merge_distance`.

```stet
import local/dots

fn main() {
  // A ring that's two pixels thick, so the merge distance is 4.
  square = List.filled_by(83 * 83, i => dots.Point { x: F64(i / 83 - 41), y: F64(i % 83 - 41) })
  pixels = square.filter(pixel => 39.0 <= pixel.x.hypot(pixel.y) <= 41.0)

  curves = dots.join(pixels, pixel => pixel, dots.Limits { max_gap: 12.0, merge_distance: 4.0 })

  Console.print("{pixels.size} pixels, {curves.chains.size} chains, {curves.strays.size} strays")
  for ring in curves.loops { Console.print("a loop of {ring.size}") }
  Console.print("{curves.merged.size} merged, such as:")
  for each in curves.merged[..2] {
    Console.print("{each.point.x},{each.point.y} into {each.keeper.x},{each.keeper.y}")
  }
}
```
```text
496 pixels, 0 chains, 0 strays
a loop of 50
446 merged, such as:
-41,0 into -40,2
-40,-9 into -39,-8
```

The points with the most others within the merge distance are taken first, since those lie along the middle. Each is kept, unless it's that close to one that's already kept, and then it's merged. The curves and junctions are just those that the kept points would give alone, and no point is moved.

Start with a merge distance of twice the outline's thickness or more. If it was scanned twice, its thickness is the distance between the scans. Keep the merge distance below the distance between separate strands, and well below the radius of the tightest bend.
- **Below twice the thickness, an outline often stays in pieces.** The kept points zigzag from edge to edge, more sharply than the default turn limit allows. So a double scan can come back as two strands side by side, with junctions along them, and a pinned corner can be a stray.
- **A bend adds to that zigzag,** so a curved outline may need more. Try 2.5 times its thickness.
- **Kept points are farther apart, so they need a wider gap limit.** They can be twice the merge distance apart, plus the spacing of the samples. Three times the merge distance is a good start, or three times the widest spacing if that's more. With a gap limit at or under the merge distance, nothing is linked.
- **Separate strands may become one** where they come within the merge distance of each other, and no junction need mark that. They may also stay apart, or break into pieces.
- **Ends and corners can be cut short** by up to the merge distance, since their points may be merged, unless you pin them. A stroke that is shorter than that becomes one point.

## Pins
If you know where the ends, corners or survey marks are, you can save them from being merged. Give their positions to either call as `pins`, which is empty if you leave it out. A point that's at exactly the position of a pin is *pinned*. It's kept, and the points around it are merged.

```stet
import local/dots

fn show(curves: dots.Curves<Int>) {
  for chain in curves.chains { Console.print(chain.map(x => "{x}").join(" ")) }
}

fn on_axis(x: Int) -> dots.Point { dots.Point { x: F64(x), y: 0.0 } }

fn main() {
  stroke = List.filled_by(21, x => x)
  limits = dots.Limits { max_gap: 9.0, merge_distance: 3.0 }

  show(dots.join(stroke, on_axis, limits))
  show(dots.join(stroke, on_axis, limits, pins: [on_axis(0), on_axis(20)]))
}
```
```text
3 7 11 15 19
0 4 8 12 16 20
```

- **Pin a thick outline's corner along its middle,** since the outermost point makes a sharper turn. Even then the turn can be well past 90 degrees at a square corner, since the points that are kept beside it may be off the middle. Try a turn limit of 120, with a merge distance of twice the thickness or more. A corner can still be a stray, so check the strays and junctions.
- **Two pinned points within the merge distance of each other aren't both kept,** since no two kept points are that close. The pinned points are merged among themselves first, in the usual order, and any that's left out is listed in `merged`. To keep both, use a merge distance that's less than the distance between them.
- **A pin affects only the merging.** It adds no point and forces no link, so a pinned point may be a stray. It wins no tie to be a keeper.
- **A pin that matches no point is ignored,** even if it misses by a rounding error, or isn't finite. So work a pin out just as you do its point's position. Giving a pin twice is the same as giving it once.

## Speed
A million points usually take 2 to 9 seconds on one core, and under 1 GB of memory. Merging saves time if it leaves few points, and adds little if it leaves nearly all. Pins add almost nothing, even 10,000 of them.

A gap limit far above the spacing can be slower, especially on noise with a small turn limit. So can merging a dense blob that's a few merge distances wide, since that time grows with its size to the power of 1.5. Either can take about half a minute for a million points.

**For input that you don't control, limit the number of points.** A small gap limit doesn't protect you, since the sender can shrink the input until all of it is within that limit. No choice of `Limits` makes the time safe.

The kinds of input below take time that grows with the square of their size, and there may be others. Each takes under a second for 10,000 points, and up to about 40 seconds for 100,000. The first four need a gap limit far above the spacing, and the last is slow at any gap limit.
- Many short strokes face others that they can't join, as the ticks of two rulers at right angles do.
- Many long links run side by side, and they slant or the curves turn at their ends. Any two of those may meet the rule for crossings, so the memory for the junctions can grow as fast as the time.
- Many points each tie with a whole cluster, because it's too small for their distances to tell its points apart. Here too the memory grows as fast as the time.
- A straight line is joined at a turn limit near 0, and rounding happens to bend its pieces by almost exactly that limit. Few lines do that, but the points (2 i, 1000000 - 2 i / 3) do at a limit of 0.
- Two dense strokes are just the merge distance apart, and so short that rounding or a slight waver decides which of their points are within it. Without a waver, that length is about a ten-millionth of the merge distance. Longer strokes cost only the pairs within that length of each other.

## What's proved
Stet's prover has shown that these hold for every call of `join_indexes` that doesn't panic or run forever.
- It fails if a point's coordinate or a limit is invalid, and never otherwise, whatever the pins are.
- Every distinct position is in exactly one chain, one loop, the strays or the merged list, and only once, so no point has more than two links. Every other point is listed as a duplicate of the first one at its position.
- Every merged point is within the merge distance of its keeper, which is a kept point. No two kept points are that close. At a merge distance of 0, nothing is merged, and pins change no answer.
- A pinned point is kept, unless it's within the merge distance of another pinned point that's kept. Then it's merged, and its keeper needn't be pinned.
- No two links cross or touch, apart from sharing an end. That includes the link that closes a loop.
- No turn is over the limit by more than a billionth of a degree, even where a loop closes.
- No link is over the gap limit. This one is checked on every call: a link that was too long would cause a panic, so it can't reach the result.
- After a shuffle of the points, the pins or both, the chains, loops, strays and junctions have the same positions in the same order, the rivals have the same conflicts, and the same positions are merged into the same keepers.

`join` is proved to fail as `join_indexes` does, and otherwise to give its answer with each index swapped for its point, so all of those hold for it too. `Curves.map` is proved to convert each point and change nothing else. To use the rule on shuffles in a proof of your own, cite `shuffling_keeps_curves` for `join`, or `shuffling_keeps_indexed_curves` for `join_indexes`.

The proofs stop short in four ways.
- They go by the package's own formulas for a length, an angle, whether two given points are within the merge distance, and whether two given links cross. Lengths and angles are in F64, and crossings use exact arithmetic. Those formulas are only tested.
- `join` and `Curves.map` are proved for whole numbers and for a sample record (proved.stet), with any function that has no side effects. They treat every type alike.
- They don't say that any link is made, or that any doubtful place is marked. A result with only strays and no junctions would pass them.
- They don't say which of two points within the merge distance is kept, if both are pinned or neither is, or that a keeper is the nearest.

## What's only tested
The rest is only tested, partly on inputs that are drawn at random. Those use whole numbers, and also coordinates that round, such as tenths, with near ties and points that are almost in line.
- The formulas above are right. The tests check every link and every pair of links with arithmetic of their own, which is exact for crossings, and lets a length round in its last digits.
- The right links are chosen, and each refused one is marked at the right ends for the right reason, as is each crossing that meets the rule above. The tests recover known shapes, expect the same links when a scatter is turned or mirrored, and compare the package with a plain version that tries every pair of points and every pair of links.
- The right points are kept, each keeper is the nearest, and the curves are those that the kept points give alone. The tests compare the package with a plain version that tries every pair, with pins and without.
- The advice on the merge distance works. Drawn double scans of a straight stroke come back whole at twice the thickness or more, and those of a wide ring at 2.5 times.
- A pin that's repeated or matches no point changes nothing.
- Each list in the result is in order, each curve starts and runs as described above, and a shuffle leaves the positions of the duplicates the same.
- A call fails with the right `InvalidInput`, and `position` is called once for each point.
- Drawn straight lines at tiny turn limits, and drawn pairs of strokes at about the merge distance, each take under 10 seconds.
- No call panics or runs forever.

## Working on the package
A change has to pass `stet prove --thorough` and `stet test --thorough --scripts`. To time it, build and run bench/main.stet and bench/stalls.stet. NOTES.md has the rules that must always hold and the finer ones, such as how ties are broken, and AGENTS.md says where things are in the code.
