# Reviews

## 2027-01-09, at fcab41a
No wrong answer, lost data or panic was found. There's one minor bug, in what a drag costs.

### What was tried
All of it ran in optimized builds of a separate project that added the package.
- About 49,000 random sessions on 0 to 3 million records, compared after each call with a model
  that takes only `Scale.position` from the package. They mixed draws, drags, inversions, picks,
  zooms, redrawn outlines, histograms and removed charts, in unions and intersections. Columns had
  ties, sorted runs, stray values, subnormals and random bits, and most borders were on a record.
- Inverted drags, timed on ten million records for 81 pairs of columns, such as sorted, constant,
  clumped and mostly missing ones.
- Time scales at their limits and before 1970, one core, the README's examples and the demo.
- An inversion and a drag on 300 million records. A chart of 2^32 doesn't fit in this machine.

### Bug: dragging a lasso's first point costs up to as much as moving the whole lasso
The answers are right, and it takes a very long lasso for a user to notice.

**Input.** Ten million records have x and y spread evenly from 0 to 100, on linear scales to pixels
0 to 800 and 600 to 0. Draw a lasso of n points around (400, 300), with point i at the angle
a = 2πi/n and the radius 250 + 20 sin(17a). Draw it again with one point moved a pixel in x.

**Right answer.** The first point costs about what any other does. SPEC.md says that the package
"recomputes only what changed", NOTES.md that a drag's cost "has to follow what it changed", and
README.md that the edges that two shapes share cancel. All but two sides are shared here.

**What it did.** These are for an inverted lasso, and one that isn't inverted behaves the same.

| Points | First point moved | Last point moved | Whole lasso moved |
|-:|-|-|-|
| 500 | 0.3 ms for 57 records | 0.04 ms for 66 | 1.2 ms for 28,000 |
| 5,000 | 1.6 ms for 8 records | 0.1 ms for 5 | 2 ms for 28,000 |
| 50,000 | 51 ms for no records | 0.8 ms for 2 | 53 ms for 28,000 |

### Known gaps that could hurt a user, for the owner to decide
README.md or NOTES.md names each of these, so they aren't counted as bugs.
1. **An inverse leaves out what its chart can't show, even for an axis that the shape ignores.**
   Km is 1, 5, 6, NaN on a linear x, and fare is 10, 0, 10, 10 on a logarithmic y. Inverting an x
   range around 1 km gives record 2 alone. The free 5 km trip is then unlit on every chart, though
   the user wanted "everything else". This is the open question in NOTES.md.
2. **Grabbing picked bins takes in the next bin's lower edge.** The values 1, 2, 2, 3, 3, 3 have
   edges 1, 2, 3, 4. Picking bin 1 selects the 2s, and drawing its outline unmoved adds all the 3s.
   If it's inverted, they all leave. For whole numbers, that's a whole extra bar.
3. **Grabbing a lasso after a resize can drop records that are on a side.** Both axes have the
   values 0, 0.01, … 1, with 0 to 1 on pixels 40 to 840. A lasso through (96, 0), (504, 0),
   (504, 900) and (96, 900) holds 0.58. Drawing its outline unmoved lost that for 999 of the 1,000
   right-hand ends from 300 to 1,299. Records with the same value would all go together.
4. **Grabbing an inverted range after a zoom can drop a record.** The values are 0.3 and 0.1 + 0.2,
   with 0 to 1 on pixels 0 to 1000. The inverse of the x range 0 to 300 holds the second. After a
   zoom out to -1 to 1, drawing its outline unmoved loses it. NOTES.md says only that a range can
   gain a record in this way, and README.md said that its outline keeps its records.

## 2027-01-09, second review, at 9e57b91
No wrong answer, lost data or panic was found. There are two minor bugs, one in what a drag costs
and one in memory. Neither changes an answer.

### What was tried
It ran in a separate project that added the package, and went where the review above didn't.
- About 1,350 random sessions of 200 steps on up to 400,000 records, compared with a model after
  each step. Columns came up to 35 at a time, between charts. Names were reused, empty or odd.
  Dashboards were copied and put back, as for undo, and four tasks went on from copies at once.
  Lassos were reversed, rotated, doubled and cut short, and `positions_of` was given the last change
  with one record altered.
- Those ran with and without AVX-512, and 140 of them as JavaScript or as Wasm (without tasks).
  Builds for ARM, macOS and Windows weren't tried, since this machine lacks their runtimes.
- What that review took on trust: 120,000 linear and logarithmic positions against 60-digit
  arithmetic, every power of ten, and the order of 100 million pairs of neighboring floats.
- Times with 190 charts, with 1,000 selections, with two selections dragged in turn, at a zoom of
  10,000, and of the calls that should take constant time. Memory through 400 rounds of replacing a
  chart, a histogram and a selection, and for columns of many kinds of values.
- Three named gaps that the review above doesn't list, none of which seems likely to hurt a user.
  On ten million records, panning on each move of a drag takes 1.5 ms in place of 0.2, and stray
  values make a scribble three times slower. An outline that stops at 1e150 pixels drops a picked
  record at 1.8e308 when it's drawn.

### Bug 1: a drag costs tens of times as much if the x values are large and close together
It takes a column such as 16-digit ids, or nanoseconds since 1970 over a few milliseconds.

**Input.** Ten million records have x = 1e15 + a random whole number below 1,000, and y spread
evenly from 0 to 100. Linear scales put them on pixels 0 to 800 and 600 to 0. Move the 500-point
lasso of the review above by a pixel in x, or slide the x range 100 to 300 by a pixel.

**Right answer.** It costs about what it does without the 1e15, since the same records are at the
same pixels and the same ones change. NOTES.md says that a drag's cost "has to follow what it
changed". README.md's only exceptions are stray values and the first move after a zoom.

**What it did.** These are medians of 21 moves.

| x values | Lasso, 28,000 records changed | Range, 25,000 changed |
|-|-:|-:|
| 0 to 999 | 0.4 ms | 0.3 ms |
| 1e15 + 0 to 999 | 17 ms | 5 ms |
| The same, with that column on the y axis | 0.5 ms | 0.4 ms |
| 1.7987616e18 + 0 to 1e7 (10 ms of nanoseconds) | 9 ms | 3.6 ms |
| 1.7987616e18 + 0 to 1e9 (a second) | 0.7 ms | 0.4 ms |

Moving a scribble of 2,000 sides, each as tall as the chart, took 4.4 s with the 1e15, and 0.06 s on
x values from 0 to 100.

### Bug 2: some columns with under 65,536 different values take 8 bytes a record, and not 2
**Input.** Add 16 columns to a dashboard of ten million records. Record i has the value
`F64(F32(F64(i % 60_000) / 1000.0))`, which is a reading from 0 to 59.999 that was stored as a
32-bit float. A random order does the same.

**Right answer.** They take about 320 MB. README.md says that for each record a column takes 2 bytes
"if it has under 65,536 different values", and these have 60,000.

**What it did.** Resident memory grew by 1,304 MB. It grew by 357 MB without the `F32`, and also
with 50,000 such values.
