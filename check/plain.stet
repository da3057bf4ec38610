// A dashboard that works everything out one record at a time, for check/main.stet to compare with.
// It takes only types from the package. A program can't import plain.tests, so this is its twin.

import linked { Combine, Counts, Point, Positions, Record, ScaleKind, Shape }
import parallel

// Each domain runs forward.
pub data Axis { column: Int, kind: ScaleKind, domain: (F64, F64), pixels: (F64, F64) }

pub data Chart { x: Axis, y: Axis }

// What a shape caught when it was drawn.
pub data Selection { chart: Text, caught: List<Bool> }

pub data Board {
  size: Size,
  combine: Combine,
  columns: List<List<F64>>,
  charts: Map<Text, Chart> = Map(),
  selections: Map<Text, Selection> = Map(),
}

// Returns each record's pixel on an axis, or NaN if it has none.
fn Board.pixels(self, axis: Axis) -> List<F64> {
  (low, high) = (spaced(axis.kind, axis.domain.0), spaced(axis.kind, axis.domain.1))
  (start, end) = axis.pixels
  parallel.map(@columns[axis.column], value => {
    at = spaced(axis.kind, value)
    if not at.is_finite() or (axis.kind == :time and at.abs() > 5.76e14) { return F64.nan() }
    if at == high { end } else { start + (at - low) * (end - start) / (high - low) }
  })
}

fn spaced(kind: ScaleKind, value: F64) -> F64 {
  if kind == :log { value.log10() } else { value }
}

// Where a chart draws every record.
pub type Picture { xs: List<F64>, ys: List<F64> }

pub fn Board.picture(self, chart: Str) -> Picture {
  Picture { xs: @pixels(@charts[chart].x), ys: @pixels(@charts[chart].y) }
}

fn Picture.shows(self, record: Int) -> Bool {
  not @xs[record].is_nan() and not @ys[record].is_nan()
}

pub fn Picture.positions(self, records: [Record]) -> Positions {
  shown = parallel.filter(records, record => @shows(record))
  (xs, ys) = (parallel.map(shown, r => @xs[r]), parallel.map(shown, r => @ys[r]))
  Positions { records: shown, xs, ys }
}

pub fn Picture.counts(self, lit: [Record]) -> Counts {
  var shown = 0
  for record in 0..@xs.size { shown += Int(@shows(record)) }
  highlighted_shown = lit.count(record => @shows(record))
  Counts {
    shown,
    unshown: @xs.size - shown,
    highlighted_shown,
    highlighted_unshown: lit.size - highlighted_shown,
  }
}

pub fn Picture.select(self, shape: Shape) -> List<Bool> {
  parallel.filled_by(@xs.size, r => @shows(r) and contains(shape, Point { x: @xs[r], y: @ys[r] }))
}

// A box's first corner is its least, and so is a range's first end.
fn contains(shape: Shape, point: Point) -> Bool {
  Point { x, y } = point
  match shape {
    :box(a, b) => a.x <= x <= b.x and a.y <= y <= b.y
    :x_range(a, b) => a <= x <= b
    :y_range(a, b) => a <= y <= b
    :lasso(points) => {
      var is_inside = false, previous = points[points.size - 1]
      for next in points {
        if (next.y <= y) != (previous.y <= y) {
          (p, q) = if next.y <= y { (next, previous) } else { (previous, next) }
          if (x - p.x) * (q.y - p.y) < (y - p.y) * (q.x - p.x) { is_inside = not is_inside }
        }

        previous = next
      }

      is_inside
    }
  }
}

pub fn Board.highlighted(self) -> List<Bool> {
  parallel.filled_by(@size, record => {
    votes = @selections.count((_, selection) => selection.caught[record])
    votes > 0 and (@combine == :union or votes == @selections.size)
  })
}

pub fn records_where(count: Size, is_in: fn(Int) -> Bool) -> List<Record> {
  var records = List<Record>()
  for record in 0..count {
    if is_in(record) { records.push(Record(record)) }
  }

  records
}
