# dots
Recovers open and closed curves from an unordered scatter of points, such as an edge detector or a scanner delivers. It separates nearby strands, and marks the places where the right connection is doubtful.

Add it to your program with `stet add PATH/TO/THIS/FOLDER local/dots`.

```stet
import local/dots

data Pixel { column: Int, row: Int }

fn show(pixels: [Pixel]) -> Text { pixels.map(pixel => "{pixel.column},{pixel.row}").join(" ") }

fn main() {
  scatter = [(3, 2), (7, 0), (0, 1), (2, 0), (9, 9), (1, 3), (6, 0), (3, 1), (1, 0), (8, 1), (0, 2), (2, 3)]
  pixels = scatter.map(((column, row)) => Pixel { column, row })

  limits = dots.Limits { max_gap: 1.5, max_turn_degrees: 60.0 }
  curves = dots.join(pixels, pixel => dots.Point { x: F64(pixel.column), y: F64(pixel.row) }, limits)

  for ring in curves.loops { Console.print("loop: {show(ring)}") }
  for chain in curves.chains { Console.print("chain: {show(chain)}") }
  Console.print("strays: {show(curves.strays)}")
  for junction in curves.junctions { Console.print("doubtful: {show([junction.point])}") }
}
```
```text
loop: 0,1 1,0 2,0 3,1 3,2 2,3 1,3 0,2
chain: 6,0 7,0 8,1
strays: 9,9
```

demo/main.stet draws a larger scatter and its curves: `stet build demo/main.stet -o tmp/demo && tmp/demo > tmp/demo.svg`.

## Thick outlines
An outline that's several points thick, or was scanned twice, comes back in pieces unless you give a `merge_distance`. Points that lie within it of each other are then thinned out before any are linked.

```stet
import local/dots

fn main() {
  // A ring that's two pixels thick, so the merge distance is 4.
  square = List.filled_by(83 * 83, i => dots.Point { x: F64(i / 83 - 41), y: F64(i % 83 - 41) })
  pixels = square.filter(pixel => 39.0 <= pixel.x.hypot(pixel.y) <= 41.0)

  curves = dots.join(pixels, pixel => pixel, dots.Limits { max_gap: 12.0, merge_distance: 4.0 })

  Console.print("{pixels.size} pixels, {curves.chains.size} chains, {curves.strays.size} strays")
  for ring in curves.loops { Console.print("a loop of {ring.size}") }
  Console.print("{curves.merged.size} merged, such as:")
  for each in curves.merged[..2] {
    Console.print("{each.point.x},{each.point.y} into {each.keeper.x},{each.keeper.y}")
  }
}
```
```text
496 pixels, 0 chains, 0 strays
a loop of 50
446 merged, such as:
-41,0 into -40,2
-40,-9 into -39,-8
```

The points with the most others within the merge distance are taken first, since those lie along the middle. Each is kept unless it's that close to one that's already kept. The curves are just those that the kept points would give alone, and no point is moved.

Start with a merge distance of twice the outline's thickness or more. If it was scanned twice, its thickness is the distance between the scans. Keep the merge distance below the distance between separate strands, and well below the radius of the tightest bend.
- **Below twice the thickness, an outline often stays in pieces.** The kept points zigzag from edge to edge, more sharply than the default turn limit allows. So a double scan can come back as two strands side by side, with junctions along them, and a pinned corner can be a stray.
- **A bend adds to that zigzag,** so a curved outline may need more. Try 2.5 times its thickness.
- **Kept points are farther apart, so they need a wider gap limit.** They can be twice the merge distance apart, plus the spacing of the samples. Three times the merge distance is a good start, or three times the widest spacing if that's more. With a gap limit at or under the merge distance, nothing is linked.
- **Separate strands may become one** where they come within the merge distance of each other, and no junction need mark that. They may also stay apart, or break into pieces.
- **Ends and corners can be cut short** by up to the merge distance, since their points may be merged, unless you pin them. A stroke that is shorter than that becomes one point.

## Pins
If you know where the ends, corners or survey marks are, give their positions as `pins`. A point that's at exactly the position of a pin is kept, and the others are thinned out around it.

```stet
import local/dots

fn show(curves: dots.Curves<Int>) {
  for chain in curves.chains { Console.print(chain.map(x => "{x}").join(" ")) }
}

fn on_axis(x: Int) -> dots.Point { dots.Point { x: F64(x), y: 0.0 } }

fn main() {
  stroke = List.filled_by(21, x => x)
  limits = dots.Limits { max_gap: 9.0, merge_distance: 3.0 }

  show(dots.join(stroke, on_axis, limits))
  show(dots.join(stroke, on_axis, limits, pins: [on_axis(0), on_axis(20)]))
}
```
```text
3 7 11 15 19
0 4 8 12 16 20
```

- **Pin a thick outline's corner along its middle,** since the outermost point makes a sharper turn. Even then the turn can be well past 90 degrees at a square corner, since the points that are kept beside it may be off the middle. Try a turn limit of 120, with a merge distance of twice the thickness or more. A corner can still be a stray, so check the strays and junctions.
- **Two pinned points within the merge distance of each other aren't both kept,** since no two kept points are that close. The pinned points are thinned out among themselves first, in the usual order, and any that's left out is listed in `merged`. To keep both, use a merge distance that's less than the distance between them.
- **A pin affects only the merging.** It adds no point and forces no link, so a pinned point may be a stray. It wins no tie to be a keeper.
- **A pin that matches no point is ignored,** even if it misses by a rounding error, or isn't finite. So work a pin out just as you do its point's position. Giving a pin twice is the same as giving it once.

## The calls
`join(points, position, limits, pins)` returns your own points. `join_indexes(positions, limits, pins)` returns their indexes, which suits points that are large or can't be copied. `pins` is empty if you leave it out. Both fail with `InvalidInput` if a point's coordinate isn't finite or a limit is out of range.

| `Limits` | |
|-|-|
| `max_gap` | The longest that a link may be, from 0 to infinity. Two or three times the usual spacing of the samples is a good start. |
| `max_turn_degrees` | How far a curve may bend at one point, from 0 to 180. It's 60 by default. Use a little over 90 for square corners, since noise or rounding can put one just past 90, and less to keep close strands apart. |
| `merge_distance` | Points that are at most this far apart are thinned out first. It has to be finite, and 0 or more. It's 0 by default, which merges nothing. |

| `Curves` | |
|-|-|
| `chains` | Open curves of two or more points, each from its end with the smaller x (or else y). |
| `loops` | Closed curves of three or more points, each from its point with the smallest x (or else y), counterclockwise if y points up. The first point isn't repeated. |
| `strays` | Points with no link. |
| `junctions` | Points where a link was proposed and refused, or where outlines may cross (see Crossings). Each lists its `rivals`, with the `conflict`: `:branch` (it has two links already), `:sharp_turn` or `:crossing`. |
| `duplicates` | Points that were set aside because an earlier one, their `original`, has exactly the same position. The original may itself be merged. |
| `merged` | Points that were thinned out, in order of x and then y. Each has its `keeper`, the nearest point that's on a curve or is a stray. |

## How it works
1. Each point proposes a link to its nearest neighbor, and to the nearest on the opposite side. If one of those leads to a dead end, it also proposes a straighter way past, unless the curve could get there through the dead end.
2. A link scores for each end that proposed it, and for how smoothly other links carry it on. Links are made from the best down, and one that breaks a rule is refused and marked as a junction.
3. Points that still have room try again, twice. A link that nothing carries on waits until last, since it may be a rung between two strands.

Strands come apart best when they're farther from each other than their samples are. Closer ones often do, with junctions along them. But if a zigzag between them is within the turn limit, they can come back as one curve with no junction.

## Crossings
Links never cross, so where two outlines do, they're cut or turned aside. An X may come back as a `>` and a `<`, and a figure eight as two loops. The points can't settle which reading is right, so the curves are left alone, and the place is marked by this rule.

Take two links with four different ends, none of which ends a chain. Imagine their ends swapping partners, so that the two new links cross, each through the inside of the other. The place is doubtful if both of these hold:
- At each of the four ends, the curve would turn less by the new link than it does now.
- Each new link is within the gap limit, and at most twice as long as the longest link that's now at either of its two ends.

Then each of the four is a junction, with its new partner as a rival and `:branch` as the conflict. A junction lists a rival only once. **A crossing can still go unmarked,** such as one with a wide hole at its middle, or one next to the end of a chain.

## Speed
A million points take 2 to 9 seconds on one core, and under 1 GB (bench/main.stet). A gap limit far above the spacing can be slower: pure noise with no gap limit and a turn limit of 1 degree takes 40 seconds.

Merging saves time if it leaves few points, and adds about a tenth if it leaves nearly all. A million points along outlines, each close to ten others, take about a third as long as they do unmerged, and a blob that's all within the merge distance takes less. A dense blob that's a few merge distances wide takes time that grows with its size to the power of 1.5: 2 seconds for 160,000 points, and 30 for a million. A million points with 10,000 pins take about as long as with none.

**For input that you don't control, limit the number of points.** A small gap limit doesn't protect you, since the sender can shrink the input until all of it is within that limit. No choice of `Limits` makes the time safe. These kinds of input are known to take time that grows with the square of their size, and there may be others. The times are for 100,000 points. With 10,000, each of them is under a second.

With a gap limit far above the spacing:
- Many short strokes that face others which they can't join, such as the ticks of two rulers at right angles. They take 20 to 40 seconds at a turn limit of 30 degrees, even with a gap limit of 1 in a square that's 0.1 wide.
- Many long links that run side by side, if they slant or the curves turn at their ends: 6 to 40 seconds. Any two of those may meet the rule for crossings, so the junctions can take that much memory too.
- Many points that each tie with a whole cluster, because it's too small for their distances to tell its points apart. This one takes that much memory too.
- A straight line at a turn limit near 0, if rounding happens to bend its pieces by almost exactly that limit. Few lines do, but (2 i, 1000000 - 2 i / 3) takes 15 seconds at a limit of 0.

With a merge distance, whatever the gap limit:
- Two dense strokes that are just the merge distance apart, and so short that rounding or a slight waver decides which of their points are close: 15 to 25 seconds. Without a waver, that length is about a ten-millionth of the merge distance. Longer strokes cost only the pairs within that length of each other, so 320,000 points on two that are a hundred times as long take 2 seconds (bench/stalls.stet).

## What's proved
These are proved of every call of `join_indexes` that doesn't panic or run forever.
- It fails if a point's coordinate or a limit is invalid, and never otherwise, whatever the pins are.
- Every distinct position is in exactly one chain, one loop, the strays or the merged list, and only once, so no point has more than two links. Every other point is listed as a duplicate of the first one at its position.
- Every merged point is within the merge distance of its keeper, which is a kept point: one that's on a curve or is a stray. No two kept points are that close. At a merge distance of 0, nothing is merged, and pins change no answer.
- A pinned point is kept, unless it's within the merge distance of another pinned point that's kept. Then it's merged, and its keeper needn't be pinned.
- No two links cross or touch, apart from sharing an end. That includes the link that closes a loop.
- No turn is over the limit by more than a billionth of a degree, even where a loop closes.
- No link is over the gap limit. This one is checked on every call: a link that was too long would cause a panic, so it can't reach the result.
- After a shuffle of the points, the pins or both, the chains, loops, strays and junctions have the same positions in the same order, the rivals have the same conflicts, and the same positions are merged into the same keepers.

`join` is proved to fail as `join_indexes` does, and otherwise to give its answer with each index swapped for its point, so all of those hold for it too. `Curves.map` is proved to convert each point and change nothing else.

Where the proofs stop:
- They go by the package's own formulas for a length, an angle, whether two given points are close and whether two given links cross. Lengths and angles are in F64, and crossings use exact arithmetic. Those formulas are only tested.
- `join` and `Curves.map` are proved for whole numbers and for a sample record (proved.stet), with any function that has no side effects. They treat every type alike.
- They don't say that any link is made, or that any doubtful place is marked. A result with only strays and no junctions would pass them.
- They don't say which of two close points is kept, if both are pinned or neither is, or that a keeper is the nearest.

## What's only tested
The drawn tests use whole numbers, and also coordinates that round, such as tenths, with near ties and points that are almost in line.
- The formulas above. The tests check every link and every pair of links with arithmetic of their own, which is exact for crossings, and lets a length round in its last digits.
- The right links are chosen, and each refused one is marked at the right ends for the right reason, as is each crossing that meets the rule above. The tests recover known shapes, expect the same links when a scatter is turned or mirrored, and compare the package with a plain version that tries every pair of points and every pair of links.
- The right points are kept, each keeper is the nearest, and the curves are those that the kept points give alone. The tests compare the package with a plain version that tries every pair, with pins and without.
- The advice on the merge distance. Drawn double scans of a straight stroke come back whole at twice the thickness or more, and those of a wide ring at 2.5 times.
- A pin that's repeated or matches no point changes nothing.
- Each list in the result is in order, each curve starts and runs as described above, and a shuffle leaves the positions of the duplicates the same.
- Which `InvalidInput` a call fails with, and that `position` is called once for each point.
- Drawn straight lines at tiny turn limits, and drawn pairs of strokes at about the merge distance, each take under 10 seconds.
- No call panics or runs forever.
