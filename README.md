# linked
This Stet package links the charts of a dashboard. When a user draws a box, a range or a lasso
around some records on one chart, it finds those records, so that you can light them up on every
chart. It's quick enough to call on each move of the pointer, with millions of records.

You give it columns of numbers, each chart's scales, and the shapes that the user draws. It gives
you the positions to highlight, counts, and the records that just entered or left the highlight. It
also keeps histograms and heat maps up to date, and selects their bins. It draws nothing itself.

## Getting started
Add the package to your project with `stet add DIR charts/linked`, where DIR is this folder. Then
make a `Dashboard`, add your columns and charts, and call `draw` whenever the pointer moves.

```stet
import charts/linked { Axis, Dashboard, Point, Scale }

fn main() {
  var board = Dashboard.new(4)
  board.add_column("km", [1.0, 2.0, 8.0, 9.0])
  board.add_column("fare", [10.0, 0.0, 100.0, 1000.0])

  // A scale takes a domain, and then the pixels that it's drawn on.
  km = Axis { column: "km", scale: Scale.linear((0.0, 10.0), (0.0, 800.0)) }
  fare = Axis { column: "fare", scale: Scale.log((1.0, 1000.0), (600.0, 0.0)) }
  board.add_chart("scatter", km, fare)
  board.add_chart("strip", km, km)  // A chart with one axis passes it twice.

  // On each move of the pointer, pass the whole shape, in pixels.
  board.draw("brush", "strip", :x_range(0.0, 200.0))
  change = board.draw("brush", "strip", :x_range(100.0, 700.0))
  Console.print("{change.entered} entered, {change.left} left")

  // Record 1 is selected too, but a logarithmic scale can't show its fare of zero.
  lit = board.highlights("scatter")
  Console.print("{lit.records} at {lit.xs}, {lit.ys}")
  Console.print("{board.counts("scatter").highlighted_unshown} not shown")

  // A second selection narrows the highlight.
  path = [Point { x: 600.0, y: 100.0 }, Point { x: 700.0, y: 100.0 }, Point { x: 640.0, y: 300.0 }]
  board.draw("loop", "scatter", :lasso(path))
  Console.print("{board.highlighted.list()}")
}
```

It prints:
```text
[2] entered, [0] left
[2] at [640], [200]
1 not shown
[2]
```

For a longer program, try `stet run demo/main.stet` in this folder, which prints two linked charts.

## Charts and selections
A record is its row number. Columns, charts, selections and histograms go by the names that you give
them, and each kind has its own set of names. A call that's refused fails with the reason, and
changes nothing.

| Call | What it does |
|-|-|
| `Dashboard.new(count, combine)` | Makes a dashboard of up to 2^32 records. By default, a record is highlighted when all selections hold it, and with `:union` when any does. With no selections, nothing is. |
| `add_column(name, values)` | Adds an F64 for each record. Use NaN for a missing value, and milliseconds since 1970 for a time. |
| `Scale.linear`, `.log`, `.time` | Makes a scale. Its domain and its pixels may each run backward, but can't be empty, so keep a hidden chart's last scales. `position(value)` gives one value's pixel. |
| `add_chart(name, x, y)`, `remove_chart(name)` | Adds and indexes a chart, or removes it with its selections and histograms. |
| `rescale(chart, x, y)` | Zooms, pans or resizes, in constant time. The scales keep their kinds, so add another chart to switch between linear and logarithmic. |
| `draw(name, chart, shape)`, `clear(name)` | Starts, changes or removes a selection. Returns the records that `entered` and `left` the highlight, in ascending order. |
| `invert(name)`, `is_inverted(name)` | Inverts a selection, and returns what `entered` and `left`, or says whether it's inverted. |
| `highlighted`, `selection(name)` | Gives the highlight's mask, or one selection's, with `count`, `has(record)`, `list()` and `words`. |
| `highlights(chart)` | Returns the highlighted records that the chart can show, with their pixels. |
| `positions(chart)`, `positions_of(chart, records)` | Does the same for all records, or for some. It's quickest for the last change's `entered` or `left`, passed whole. |
| `counts(chart)` | Returns how many records the chart can and can't show, and how many of each are highlighted. |
| `outline(name)` | Returns a selection's shape in its chart's current pixels, to draw or drag after a zoom. |

A shape is `:box(corner, corner)`, `:x_range(a, b)`, `:y_range(a, b)` or `:lasso(points)`. Boxes and
ranges include their borders. A lasso includes only its borders on the sides of smaller x and y. It
follows the even-odd rule, so an area that's circled twice is outside. A shape's pixels have to be
within 1e150 of zero.

A chart can't show a record if either value is NaN or infinite, is zero or less on a logarithmic
scale, or is over 18,000 years from 1970 on a time scale. No shape on that chart catches such a
record. One that's only out of view still has a position, and a shape that reaches there catches it,
so clip what you draw.

## Inverting
`invert` makes a drawn or picked selection let go of its records, and take the others that its chart
can show. A record that the chart can't show is in neither.

```stet
import charts/linked { Axis, Dashboard, Scale }

fn main() {
  var board = Dashboard.new(5)
  board.add_column("km", [1.0, 2.0, 3.0, 9.0, F64.nan()])
  km = Axis { column: "km", scale: Scale.linear((0.0, 8.0), (0.0, 800.0)) }
  board.add_chart("strip", km, km)
  board.draw("near", "strip", :x_range(100.0, 200.0))

  // Record 3 is only out of view, but the chart can't show record 4.
  change = board.invert("near")
  Console.print("{change.entered} entered, {change.left} left")

  // Drawing it again drags the hole.
  board.draw("near", "strip", :x_range(200.0, 300.0))
  Console.print("{board.highlighted.list()}")
  if board.is_inverted("near") == true { Console.print("shade the outside") }
}
```

It prints:
```text
[2, 3] entered, [0, 1] left
[0, 3]
shade the outside
```

An inverted selection keeps its chart, and combines with the others as any does. If there's no
selection of that name, `invert` fails with `:no_selection`, and `is_inverted` returns none.

A selection stays inverted when it's drawn again on the same chart, with any shape and after any
zoom, even if it had been picked, until it's inverted again. Picking it, or drawing it on another
chart, starts it afresh and not inverted. So does using its name after it was cleared or its chart
was removed.

## Histograms and heat maps
A histogram counts a chart's records in bins, and keeps its counts up to date as the selections
change. To *pick* some of its bins is to select their records.

```stet
import charts/linked { Axis, Dashboard, Edges, Scale }

fn main() {
  var board = Dashboard.new(5)
  board.add_column("km", [1.0, 2.0, 2.0, 6.0, 7.0])
  board.add_column("fare", [10.0, 10.0, 100.0, 100.0, 100.0])
  km = Axis { column: "km", scale: Scale.linear((0.0, 8.0), (0.0, 800.0)) }
  fare = Axis { column: "fare", scale: Scale.log((1.0, 1000.0), (600.0, 0.0)) }
  board.add_chart("strip", km, km)
  board.add_chart("fares", fare, fare)

  // Edges are values, and not pixels. Give both x and y for a heat map.
  board.add_histogram("bars", "strip", Edges { x: [0.0, 2.0, 4.0, 6.0] })
  Console.print("{board.histogram("bars").outside().total} outside")

  // After each change of the selections, repaint just the bins that are listed.
  board.draw("price", "fares", :y_range(150.0, 250.0))
  bars = board.histogram("bars")
  for bin in bars.changed {
    tally = bars.bins()[bin]
    Console.print("{bin}: {tally.filtered} of {tally.total}")
  }

  // A click on a bar selects just its records.
  board.pick("clicked", "bars", 1, 1)
  Console.print("{board.highlighted.list()}")
}
```

It prints:
```text
1 outside
0: 0 of 1
1: 1 of 2
2: 1 of 1
[2]
```

| Call | What it does |
|-|-|
| `add_histogram(name, chart, edges)` | Adds one, with `Edges` for `x`, `y` or both. An axis needs two or more, which strictly rise and which its scale can show. There may be 1,048,576 bins in all. |
| `set_edges(histogram, edges)`, `remove_histogram(histogram)` | Replaces all of its edges, so bars can become a heat map or the reverse, or removes it. No selection changes. |
| `histogram(name)` | Lends its counts, in constant time: a `Tally` for each of `bins()`, one each for `outside()` and `unshown()`, and the list `changed`. |
| `pick(name, histogram, a, b)` | Starts or replaces a selection, with the records of two bins and those between them, or on a heat map of the rectangle with those corners. Returns what `entered` and `left`. |

A bin includes its lower edge but not its upper, except that an axis's last bin includes both. Bins
are numbered from 0 by rising value, with x running fastest. A record is `unshown` if the chart
can't show one or both of its values, and `outside` if it's shown but in no bin. A zoom changes no
count.

A `Tally` has the `total` of its records, how many are `highlighted`, and how many are `filtered`,
which means that the selections on *other* charts, combined, let them through. If no other chart has
a selection, every record passes, even in a union.

`changed` has the bins in which any count changed, in ascending order, during the last `draw`,
`pick`, `invert`, `clear` or `remove_chart` that was accepted. It's empty for a histogram that has
been added or given new edges since then, so paint all of that one.

A picked selection is on the histogram's chart, and outlasts the histogram.

## Outlines
A zoom or a resize never changes a selection's records, but it moves them on the screen. `outline`
gives the shape to paint around them now, and to start the next drag from.

- **A drawn selection's outline** is its shape, carried through any zooms since it was drawn.
- **A picked selection's outline** is the range or the box at its bins' outer edges. It gives the
  pixels of the lowest edges first, whichever way the scales run and whichever bin was named first.
  A shape includes its borders, so where the bins exclude their upper edge, the outline stops at the
  very next number from that edge's pixel toward the lower edge's. If the two edges share a pixel,
  it stays there.
- **Inverting** a selection doesn't change its outline.
- **The outline of a box, a range or picked bins stops at 1e150 pixels.** For bins, that applies
  after stopping short of an edge. A lasso's doesn't stop, so after a zoom that takes it past that,
  `draw` refuses it and the selection stays.
- **Grabbing a selection changes nothing.** To grab it is to draw exactly its outline, under its
  name and on its own chart: the same kind of shape, with equal numbers in the same order. Nothing
  enters or leaves, and no bin is listed as changed. That goes for any selection, drawn or picked,
  inverted or not.
- **Once an outline moves at all,** records on its borders may change sides, even on a border that
  didn't move. A box or a range takes in any record that a zoom has rounded onto its border, which
  an inverted one loses. A lasso may gain or lose one that's on a side.

## How long calls take
A drag's cost follows what it changed. It makes no difference whether the selection is inverted, how
far the values are from zero, or which of a lasso's points is moved. There are two exceptions. A
selection's first move after a zoom or a resize costs as much as starting it. And a few stray
values, such as 999999, make a shape slower where it crosses the strip of the chart that they're in.

These times are for ten million records, on four cores of a shared Xeon server, where they vary by a
fifth or more. To time your machine, run `stet build bench/main.stet -o tmp/bench && tmp/bench`.

| Job, with three charts | Records changed or returned | Time |
|-|-:|-:|
| Add a chart | | 170 ms |
| Grow a box by a pixel | 18,000 | 0.5 ms |
| Add a point to a lasso of up to 500 | 10,000 | 0.3 ms |
| Move that whole lasso by a pixel | 48,000 | 1.3 ms |
| Slide a range by a pixel | 59,000 | 1 ms |
| Start a selection with that whole lasso | 4,000,000 | 16 ms |
| Invert a selection | 9,900,000 | 20 ms |
| Get all of a chart's highlights | 4,000,000 | 25 ms |

With histograms, a drag counts just the records that changed, and looks at just their bins. Here
each of the three charts has two.

| Job, with six histograms of ten million records | Records changed | Of 6 to 2,600 bins | If one has 1,048,576 |
|-|-:|-:|-:|
| Add a histogram, or replace its edges | | 70 ms | 250 ms |
| Grow a box by a pixel | 18,000 | 1.1 ms | 2 ms |
| Add a point to a lasso of up to 500 | 10,000 | 0.8 ms | 1.2 ms |
| Move that whole lasso by a pixel | 48,000 | 3 ms | 5 ms |
| Slide a range by a pixel | 59,000 | 3.5 ms | 7 ms |
| Start a selection with that whole lasso | 4,000,000 | 100 ms | 190 ms |
| Invert a selection | 9,900,000 | 330 ms | 550 ms |

A pick reads every record's bin, and so takes 7 to 35 ms there, by how much it changes.

A whole session on six charts, with 11,000 moves, takes 11 to 13 s, including reading back all that
a caller would draw (bench/session.stet). Its memory peaks at 900 MB, of which 200 MB is one chart's
`positions`.

## How much memory it takes
- **A column** takes 8 bytes for each record, or 2 if it has under 65,536 different values (4 once
  it's on a chart of only such columns), whatever those values are. It then also keeps each of them
  once, in 8 bytes. All NaNs are one value, and 0 and -0 are two. Short columns are the exception:
  one with fewer than four records for each different value takes 8 bytes a record, or about 2 MB at
  most. Columns are stored side by side in rows, which are rounded up to 8 bytes, and the
  `add_chart` that packs them briefly holds both copies.
- **A chart** takes about 5.5 bytes for each record, or less if most records share a few points.
- **A selection** takes 3 bits for each record.
- **The last change** is kept for `positions_of`, in up to about 80 MB.
- **A histogram** takes 2 bytes for each record, or 4 if it has over 65,534 bins, and up to 2 bits
  for its filter. So six of ten million records take 135 MB. Each bin takes 25 bytes, and 8 more
  once it's been listed as changed. A call briefly takes about 16 bytes for each record that it
  changes, however many histograms there are. A dashboard without histograms keeps nothing for them.

## What's proved
The proofs cover every call that returns. They don't rule out a panic, since indexes, sums and a few
sizes that the compiler couldn't prove safe are checked at run time.

That a drawn selection holds exactly the records inside its shape, or those outside if it's
inverted, is **only tested**. The rules below go by the records that the selections do hold.

- **The highlight.** After any calls, it's exactly the intersection or the union of the selections,
  and each mask's `count` and `list()` match its records.
- **What entered and left.** `draw`, `pick`, `invert`, `clear` and `remove_chart` report just the
  records that entered and left the highlight, each once and in ascending order. No other call
  changes it.
- **Records that can't be shown.** No selection holds a record that its chart can't show, and
  `counts` is exact. A linear scale shows just the finite values, a logarithmic one just the finite
  positive ones, and a time scale just those within 2^59 microseconds of 1970.
- **Positions.** `highlights`, `positions` and `positions_of` return just the records that they
  should, in order, each at the pixel that the scales' `position` gives for the values that were
  passed to `add_column`. That includes answers from what's kept of the last change.
- **Zooming.** `rescale` accepts any scales of the chart's kinds. It leaves every selection, the
  highlight, the chart's counts and the other charts as they were.
- **Grabbing.** Drawing any selection's outline on its own chart leaves every selection and the
  highlight as they were, whatever zooms came before. It reports no change, and lists no bins. Only
  a lasso's outline can be refused, if it's out of range.
- **Outlines of drawn boxes and ranges.** After any zoom, the outline goes around every value that
  the shape did, up to 1e150 pixels away. It can take in another value only right on its border.
- **Scales.** Each has the kind that was asked for. A linear or logarithmic one draws each end of
  its domain at the pixel that it was given. Where other values go is only tested.
- **Histograms' counts.** After any calls, each record is in the one bin that holds its values, or
  else is outside or unshown. Each total, highlighted and filtered count is what a recount finds. A
  zoom changes none of them.
- **Changed bins.** `draw`, `pick`, `invert`, `clear` and `remove_chart` leave each histogram
  listing just the bins whose counts changed, each once and in ascending order. Outside and unshown
  aren't bins, and are never listed. A histogram that's new, or has new edges, lists none. No other
  call changes a list.
- **Picking.** `pick` accepts any two of a histogram's bins, and selects just the records in those
  and in the bins between them, or on a heat map in the rectangle with those corners. Changing or
  removing a histogram changes no selection.
- **A histogram's edges.** They're accepted just if they follow the rules given for `add_histogram`.
- **Inverting.** `invert` accepts any selection, which then holds just the records that its chart
  can show and that it didn't hold, and keeps its chart and its shape or bins. Inverting twice gives
  back just the records that it held (proved.stet). `is_inverted` switches each time. A draw on the
  same chart leaves that as it was, and any other draw or a pick makes it false.
- **Other calls.** Drawing, picking, inverting or clearing one selection leaves the others as they
  were, and moves nothing on any chart. Adding, changing or removing one histogram leaves the others
  as they were. A call that's refused changes nothing.

Some parts of finding a shape's records, which "Inside the package" describes, are proved too.
- The edges of a drag catch just the finite pixels that are in the old shape or the new one, but not
  in both. For a lasso, that's by the even-odd rule as floats work it out, with each side lengthened
  to avoid underflow. That the lengthening does no harm is only tested.
- Rounding never reverses the order of two values' pixels, or on a logarithmic scale of two
  logarithms' pixels. So whatever is between a tile's ends is drawn between them.
- A sweep reports each block that it changed, and no strip has more tiles than its buffer holds.

It isn't proved that each shown record is in the index once and in the right tile, that the right
tiles are visited, that the margins in lanes.stet cover every rounding, or that `draw` puts these
steps together correctly.

## What's only tested
- Selections are exactly those of a plain full recalculation (sessions.tests), through random drags
  and zooms over data with ties and extremes. For an inverted one, that's its last shape drawn
  afresh and then inverted.
- The optimized build's answers, apart from outlines, match a plain recalculation through 24 calls
  on about 16.8 million records, in four shards and in eight, with two histograms (check/main.stet).
  No chart has been run at the limit of 2^32 records, whose column alone takes 32 GB.
- A tile's bytes never give a wrong answer, even on scales that round, overflow or underflow badly,
  and placing a record uses under a 64th of the slack that's allowed for it.
- A scale's `position` is within rounding of what exact arithmetic gives (exact.tests), taking
  `log10` on trust. A lasso of any size agrees with a count in whole numbers, except on its
  border.
- Good scales are accepted. Bad ones, and shapes that are out of range, are refused. Each refusal
  gives the right reason.
- The outline of picked bins is at their outer edges, or just short of one that they exclude. In any
  zoom it goes around just their records, apart from any that are drawn on an edge's pixel without
  being on that edge, or are beyond 1e150 pixels.
- The answers of bench/session.stet match recorded digests: all of them on a million records, and a
  sample on ten million (test/session.sh).
- A lasso's outline follows a zoom, to within rounding. If a box's or a range's border was on a
  value, its outline only gains one that's now drawn on the same pixel as a value that it held.
- A strip's tiles don't overlap, however close together its values are, and changing a few of a
  lasso's points leaves only a few edges to test, wherever they are.
- A long scribble takes little memory, even beside stray values, and what's kept of the last change
  stays small as charts come and go. Histograms, and columns of 32-bit readings, take the memory
  that's given above (check/memory.stet).
- Whether a column takes 2 bytes a record depends only on its length and how many different values
  it has, even if those were made to collide (dictionary.tests).
- The examples on this page print what it says they do (test/readme.sh).

## Inside the package
This section is for those who change the package. Users import linked.stet, and the other modules
are private. Every call that changes the selections goes through `Dashboard.apply` there. A drag
takes these steps:
1. The old and new shapes become edges, and those that they share cancel (edge.stet).
2. The records are split into shards, which cores work on side by side. A chart sorts each shard
   into strips of tiles (strips.stet), and keeps very common points as masks (crowd.stet). Only the
   tiles that an edge cuts, and those between two edges, are visited (layout.stet, sweep.stet).
3. SIMD loops test a cut tile from a byte for each coordinate (lanes.stet). The few records that are
   too near the edge for that are tested at their exact pixels. Stray values make the bytes of their
   strip useless, which is why they slow a shape down.
4. The highlight is compared with the selections, in the blocks that changed (backdrop.stet,
   highlight.stet).
5. The changed records' coordinates are read once for all of the charts, and kept for `positions_of`
   (recent.stet). Columns are stored side by side, so that takes one read a record (table.stet).
6. Each chart's count of highlighted records is brought up to date (counting.stet).
7. Each histogram remembers each record's bin (groups.stet) and which records pass its filter
   (filter.stet), and counts the records that changed (tally.stet).

Run `stet prove --thorough` and `stet test --thorough --scripts` to check a change. The longer
proofs are in proofs/. The tests share fixed examples through helpers.tests, and random ones through
samples.tests. bench/drags.stet times drags that should cost the same as each other.

plain.tests, plain_board.tests, exact.tests, check/plain.stet, the benchmark's recalculation and the
spec functions may look like copies of the code that they check. Keep them apart from it, or one
slip would change both.
