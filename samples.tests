// Random charts and shapes, with many ties, extremes and values that can't be shown.

import math { tau }
import random { Rng }
import ./mask { Mask }
import ./plain { Axis, Chart }
import ./scale { Kind, Scale, View }
import ./shape { Point, Shape }
import ./source { Source }
import ./strips { Index }
import ./table { Columns }

const odd_values = [
  0.0,
  -0.0,
  -1.0,
  5e-324,
  1e-300,
  1e15,
  1e300,
  F64.max_value(),
  F64.min_value(),
  F64.infinity(),
  -F64.infinity(),
  F64.nan(),
]

fn one_of<T: Copy>(edit rng: Rng, items: [T]) -> T { items[rng.below(items.size)] }

// Most values are from 0 to 100, and in half of the columns they're whole numbers. In some columns,
// most records share two values.
pub fn column(edit rng: Rng, count: Size) -> List<F64> {
  is_whole = rng.chance(0.5)
  odd_share = one_of(edit rng, [0.0, 0.01, 0.3])
  common_share = one_of(edit rng, [0.0, 0.0, 0.8])
  common = [50.0, if rng.chance(0.5) { 5.0 } else { one_of(edit rng, odd_values) }]
  List.filled_by(count, _ => {
    if rng.chance(common_share) { return one_of(edit rng, common) }
    if rng.chance(odd_share) { return one_of(edit rng, odd_values) }
    if is_whole { F64(5 * rng.below(21)) } else { 100.0 * rng.float() }
  })
}

pub fn axis(edit rng: Rng, kind: Kind) -> Axis {
  domain = one_of(edit rng, [(5.0, 105.0), (105.0, 5.0), (1.0, 100.0), (40.0, 45.0), (3.0, 70.0)])
  pixels = one_of(edit rng, [(5.0, 105.0), (100.0, 0.0), (0.1, 99.7)])
  Axis { kind, domain, pixels }
}

pub fn chart(edit rng: Rng, count: Size) -> Chart {
  (x_kind, y_kind) = (one_of(edit rng, Kind.all), one_of(edit rng, Kind.all))
  Chart {
    xs: column(edit rng, count),
    ys: column(edit rng, count),
    x: axis(edit rng, x_kind),
    y: axis(edit rng, y_kind),
  }
}

pub fn zoom(edit rng: Rng, edit zoomed: Chart) {
  zoomed.x = axis(edit rng, zoomed.x.kind)
  zoomed.y = axis(edit rng, zoomed.y.kind)
}

// Returns the package's columns for a plain chart.
pub fn sources_of(plain_chart: Chart) -> (Source, Source) {
  Chart { xs, ys, x, y } = plain_chart
  var columns = Columns.new()
  (x_id, y_id) = (columns.add(xs), columns.add(ys))
  (x_column, y_column) = columns.pair(x_id, y_id, xs.size)
  (Source { column: x_column, kind: x.kind }, Source { column: y_column, kind: y.kind })
}

// `shown` has the words of the mask that indexing fills in.
pub data Indexed { index: Index, shown: List<u64> }

// Indexes a plain chart's records from `first` on, as one shard.
pub fn indexed(plain_chart: Chart, first: Int = 0) -> Indexed {
  (x, y) = sources_of(plain_chart)
  var shown = List.filled((plain_chart.xs.size - first).ceil_div(64), u64(0))
  index = Index.new(first, plain_chart.xs.size, x, y, edit shown)
  Indexed { index, shown }
}

// Returns the mask of the numbers below `size` that pass a test.
pub fn mask_where(size: Size, passes: fn(Int) -> Bool) -> Mask {
  var words = List.filled(size.ceil_div(64), u64(0))
  for n in 0..size {
    if passes(n) { words[n / 64] |= u64(1) << (n % 64) }
  }

  Mask.of(words)
}

// Returns the package's scales for a plain chart.
pub fn view_of(plain_chart: Chart) -> View {
  View { x: scale_of(plain_chart.x), y: scale_of(plain_chart.y) }
}

fn scale_of(plain_axis: Axis) -> Scale {
  Axis { kind, domain, pixels } = plain_axis
  match kind {
    :linear => Scale.linear(domain, pixels)
    :log => Scale.log(domain, pixels)
    :time => Scale.time((moment(domain.0), moment(domain.1)), pixels)
  }
}

fn moment(ms: F64) -> Moment {
  Moment.from_ms(ms.to_int() else panic("domains are whole numbers"))
}

// Returns a point that's often exactly on a record, or in line with one.
pub fn point(edit rng: Rng, on: Chart) -> Point {
  if not on.xs.is_empty() and rng.chance(0.3) and on.position(rng.below(on.xs.size)) is some(at) {
    if at.x.abs() <= 1e150 and at.y.abs() <= 1e150 { return at }
  }

  Point { x: pixel(edit rng), y: pixel(edit rng) }
}

fn pixel(edit rng: Rng) -> F64 {
  match rng.below(20) {
    0 => one_of(edit rng, [-1e150, 1e150, -0.0, 1e-320])
    1..=10 => F64(5 * rng.below(21))
    else => 120.0 * rng.float() - 10.0
  }
}

pub fn new_shape(edit rng: Rng, on: Chart) -> Shape {
  (a, b) = (point(edit rng, on), point(edit rng, on))
  match rng.below(7) {
    0 => :x_range(a.x, b.x)
    1 => :y_range(a.y, b.y)
    2 | 3 => :box(a, b)
    else => :lasso(List.filled_by(rng.below(9), _ => point(edit rng, on)))
  }
}

// Returns a lasso's points, around the middle of 800 by 600 pixels and then moved right by `shift`.
pub fn wavy_loop(size: Size, shift: F64 = 0.0) -> List<Point> {
  List.filled_by(size, i => {
    angle = tau * F64(i) / F64(size)
    radius = 250.0 + 20.0 * (17.0 * angle).sin()
    Point { x: 400.0 + shift + radius * angle.cos(), y: 300.0 + radius * angle.sin() }
  })
}

// Returns the shape as it might be after the pointer has moved.
pub fn dragged(edit rng: Rng, on: Chart, from: Shape) -> Shape {
  to = point(edit rng, on)
  match from {
    :box(anchor, _) => :box(anchor, to)
    :x_range(anchor, _) => :x_range(anchor, to.x)
    :y_range(anchor, _) => :y_range(anchor, to.y)
    :lasso(points) => :lasso(edited_loop(edit rng, points, to))
  }
}

fn edited_loop(edit rng: Rng, take points: List<Point>, to: Point) -> List<Point> {
  if points.is_empty() { return [to] }
  var edited = points
  at = rng.below(edited.size)
  match rng.below(6) {
    0 => edited[at] = to
    1 => _ = edited.remove(at)
    2 => edited.append(copy edited[..at + 1])  // This goes over the same sides again.
    else => edited.push(to)
  }

  edited
}

// A chart whose values are a few floats apart, or as far apart as can be, as its pixels may be too.
pub fn strained_chart(edit rng: Rng, count: Size) -> Chart {
  ((xs, x), (ys, y)) = (strained(edit rng, count), strained(edit rng, count))
  Chart { xs, ys, x, y }
}

fn strained(edit rng: Rng, count: Size) -> (List<F64>, Axis) {
  (middle, gap) =
    one_of(edit rng, [(1.0, 2e-16), (0.0, 5e-324), (1e15, 0.125), (0.0, 1e305), (7.0, 1e-3)])
  values = List.filled_by(count, _ => middle + gap * F64(rng.between(-1500, 1500)))
  loop {
    domain =
      one_of(edit rng, [(0.0, 1.0), (middle, middle + 700.0 * gap), (-1e100, 3.0), (0.0, 1e-300)])
    pixels = one_of(edit rng, [
      (0.0, 1.0),
      (800.0, 0.3),
      (1e9, 1e9 + 1.0),
      (-1e140, 1e-5),
      (1e-100, 0.0),
      (0.0, 1e-321),
    ])
    _ = Scale.linear(domain, pixels) catch _ { continue }
    return (values, Axis { kind: :linear, domain, pixels })
  }
}

// Returns a box or a lasso with its corners on records. The chart has to show all of its records.
pub fn shape_through_records(edit rng: Rng, on: Chart) -> Shape {
  points = List.filled_by(4, _ => {
    at = on.position(rng.below(on.xs.size)) else panic("it's shown")
    Point { x: at.x.clamp(-1e150, 1e150), y: at.y.clamp(-1e150, 1e150) }
  })

  if rng.chance(0.3) { :box(points[0], points[1]) } else { :lasso(points) }
}

// A chart whose records are within a few hundred floats of each other, and far out of view. Nothing
// in it is a round number, so that each step of placing a record rounds, by about a step of a tile.
pub fn huddled_chart(edit rng: Rng, count: Size) -> Chart {
  ((xs, x), (ys, y)) = (huddled(edit rng, count), huddled(edit rng, count))
  Chart { xs, ys, x, y }
}

fn huddled(edit rng: Rng, count: Size) -> (List<F64>, Axis) {
  middle = one_of(edit rng, [-1e4, 1e4, 1e-4]) * (1.0 + rng.float())
  spread = one_of(edit rng, [20, 300, 5000])
  values = List.filled_by(count, _ => middle * (1.0 + F64.epsilon() * F64(rng.below(spread))))
  domain = (rng.float() - 1.0, rng.float())
  width = one_of(edit rng, [-1.0, 1.0]) * (1.0 + 1000.0 * rng.float())

  // With the last of these, the records' pixels are near zero, and far smaller than their errors
  // would suggest.
  offset = (middle - domain.0) * width / (domain.1 - domain.0)
  start = one_of(edit rng, [0.0, 1e6 * rng.float(), -offset])
  (values, Axis { kind: :linear, domain, pixels: (start, start + width) })
}

// Returns a triangle with a long side that passes through a record. That side's test rounds by far
// more than the record's own pixel does.
pub fn long_side_through_record(edit rng: Rng, on: Chart) -> Shape {
  Point { x, y } = on.position(rng.below(on.xs.size)) else panic("it's shown")
  length = 10.0.powi(rng.below(12))
  (dx, dy) = (length * (rng.float() - 0.5), length * (rng.float() - 0.5))
  :lasso([
    Point { x: x - dx, y: y - dy },
    Point { x: x + dx, y: y + dy },
    Point { x: x + dy, y: y - dx },
  ])
}

// Returns a histogram for one axis of a chart or both, whose edges are often on or beside records.
pub fn histogram(edit rng: Rng, name: Str, on: Chart) -> plain.Histogram {
  (has_x, has_y) = one_of(edit rng, [(true, false), (false, true), (true, true)])
  plain.Histogram {
    chart: name,
    x_edges: if has_x { edges(edit rng, on.xs, on.x) } else { [] },
    y_edges: if has_y { edges(edit rng, on.ys, on.y) } else { [] },
  }
}

fn edges(edit rng: Rng, values: [F64], along: Axis) -> List<F64> {
  var all: List<F64> = [F64(5 + 5 * rng.below(9)), F64(50 + 5 * rng.below(11))]
  for _ in 0..min(rng.below(12), values.size) {
    value = one_of(edit rng, values)
    edge = value.nextafter(one_of(edit rng, [value, F64.infinity(), -F64.infinity()]))
    if along.position(edge) is not none { all.push_unique(edge) }
  }

  all.sorted()
}
