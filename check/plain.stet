// A dashboard that works everything out one record at a time, for check/main.stet to compare with.
// It takes only types from the package. A program can't import plain.tests, so this is its twin.

import linked { Combine, Counts, Edges, Point, Positions, Record, ScaleKind, Shape, Tally }
import parallel

// Each domain runs forward.
pub data Axis { column: Int, kind: ScaleKind, domain: (F64, F64), pixels: (F64, F64) }

pub data Chart { x: Axis, y: Axis }

// What a shape caught when it was drawn.
pub data Selection { chart: Text, caught: List<Bool>, is_inverted: Bool = false }

pub data Board {
  size: Size,
  combine: Combine,
  columns: List<List<F64>>,
  charts: Map<Text, Chart> = Map(),
  selections: Map<Text, Selection> = Map(),
}

// Returns each record's pixel on an axis, or NaN if it has none.
fn Board.pixels(self, axis: Axis) -> List<F64> {
  (low, high) = (spaced(axis.kind, axis.domain.0), spaced(axis.kind, axis.domain.1))
  (start, end) = axis.pixels
  parallel.map(@columns[axis.column], value => {
    at = spaced(axis.kind, value)
    if not at.is_finite() or (axis.kind == :time and at.abs() > 5.76e14) { return F64.nan() }
    if at == high { end } else { start + (at - low) * (end - start) / (high - low) }
  })
}

fn spaced(kind: ScaleKind, value: F64) -> F64 {
  if kind == :log { value.log10() } else { value }
}

// Where a chart draws every record.
pub type Picture { xs: List<F64>, ys: List<F64> }

pub fn Board.picture(self, chart: Str) -> Picture {
  Picture { xs: @pixels(@charts[chart].x), ys: @pixels(@charts[chart].y) }
}

fn Picture.shows(self, record: Int) -> Bool {
  not @xs[record].is_nan() and not @ys[record].is_nan()
}

pub fn Picture.positions(self, records: [Record]) -> Positions {
  shown = parallel.filter(records, record => @shows(record))
  (xs, ys) = (parallel.map(shown, r => @xs[r]), parallel.map(shown, r => @ys[r]))
  Positions { records: shown, xs, ys }
}

pub fn Picture.counts(self, lit: [Record]) -> Counts {
  var shown = 0
  for record in 0..@xs.size { shown += Int(@shows(record)) }
  highlighted_shown = lit.count(record => @shows(record))
  Counts {
    shown,
    unshown: @xs.size - shown,
    highlighted_shown,
    highlighted_unshown: lit.size - highlighted_shown,
  }
}

pub fn Picture.select(self, shape: Shape) -> List<Bool> {
  parallel.filled_by(@xs.size, r => @shows(r) and contains(shape, Point { x: @xs[r], y: @ys[r] }))
}

pub fn Picture.inverse(self, selection: Selection) -> Selection {
  Selection {
    chart: selection.chart,
    caught: parallel.filled_by(@xs.size, r => @shows(r) and not selection.caught[r]),
    is_inverted: not selection.is_inverted,
  }
}

// A box's first corner is its least, and so is a range's first end.
fn contains(shape: Shape, point: Point) -> Bool {
  Point { x, y } = point
  match shape {
    :box(a, b) => a.x <= x <= b.x and a.y <= y <= b.y
    :x_range(a, b) => a <= x <= b
    :y_range(a, b) => a <= y <= b
    :lasso(points) => {
      var is_inside = false, previous = points[points.size - 1]
      for next in points {
        if (next.y <= y) != (previous.y <= y) {
          (p, q) = if next.y <= y { (next, previous) } else { (previous, next) }
          if (x - p.x) * (q.y - p.y) < (y - p.y) * (q.x - p.x) { is_inside = not is_inside }
        }

        previous = next
      }

      is_inside
    }
  }
}

pub fn Board.highlighted(self) -> List<Bool> {
  parallel.filled_by(@size, record => {
    votes = @selections.count((_, selection) => selection.caught[record])
    votes > 0 and (@combine == :union or votes == @selections.size)
  })
}

// `groups` has each record's bin, or the next number if it's outside, or the one after if it's
// unshown.
pub data Histogram { chart: Text, width: Int, bin_count: Int, groups: List<u32> }

pub fn Board.histogram(self, chart: Str, edges: Edges) -> Histogram {
  picture = @picture(chart)
  (xs, ys) = (@columns[@charts[chart].x.column][..], @columns[@charts[chart].y.column][..])
  width = (edges.x?.size else 2) - 1
  bin_count = width * ((edges.y?.size else 2) - 1)
  groups = parallel.filled_by(@size, record => {
    if not picture.shows(record) { return u32(bin_count + 1) }
    column = interval(edges.x, xs[record]) else return u32(bin_count)
    row = interval(edges.y, ys[record]) else return u32(bin_count)
    u32(column + width * row)
  })

  Histogram { chart, width, bin_count, groups }
}

fn interval(axis: List<F64>?, value: F64) -> Size? {
  edges = axis else return 0
  if value > edges[edges.size - 1] { return none }
  Size.of(edges[..edges.size - 1].partition_point(edge => edge <= value) - 1)
}

// The first bin is the rectangle's least corner, and the last is its greatest.
pub fn Histogram.select(self, first: Int, last: Int) -> List<Bool> {
  parallel.map(@groups, group => {
    first <= group <= last and first % @width <= Int(group) % @width <= last % @width
  })
}

pub fn Board.recount(self, histogram: Histogram, is_lit: [Bool]) -> List<Tally> {
  var votes = List.filled(@size, u8(0)), voters = 0
  for _, selection in @selections {
    if selection.chart == histogram.chart { continue }
    voters += 1
    for record, is_caught in selection.caught { votes[record] += u8(Int(is_caught)) }
  }

  var tallies = List.filled(histogram.bin_count + 2, Tally {})
  needed = if @combine == :union { min(voters, 1) } else { voters }
  for record, group in histogram.groups {
    tallies[group].total += 1
    tallies[group].highlighted += Int(is_lit[record])
    tallies[group].filtered += Int(votes[record] >= needed)
  }

  tallies
}

pub fn records_where(count: Size, is_in: fn(Int) -> Bool) -> List<Record> {
  var records = List<Record>()
  for record in 0..count {
    if is_in(record) { records.push(Record(record)) }
  }

  records
}
