// The plain version, which works out one record at a time and remembers nothing. It shares only
// types with the package, and has to stay that way, or one slip could change both.

import ./scale { Kind }
import ./shape { Point, Shape }

pub data Axis { kind: Kind, domain: (F64, F64), pixels: (F64, F64) }

pub fn Axis.position(self, value: F64) -> F64? {
  if not value.is_finite() { return none }
  if @kind == :log and value <= 0.0 { return none }
  if @kind == :time and value.abs() > 2.0.powi(59) / 1000.0 { return none }

  (at, first, second) = (@spaced(value), @spaced(@domain.0), @spaced(@domain.1))
  (low, high) = (min(first, second), max(first, second))
  (start, end) = if first < second { @pixels } else { (@pixels.1, @pixels.0) }

  // This rounds as the package does, to the bit. exact.tests is what says that it's right.
  unit = if high - low > 2.0.powi(512) { 2.0.powi(512) } else { 1.0 }
  pixel = start + (at / unit - low / unit) * (end - start) / ((high - low) / unit)

  // A value stays on its own side of the chart's end, however that was rounded.
  if at == high {
    end
  } else if (at < high) == (start < end) {
    min(pixel, end)
  } else {
    max(pixel, end)
  }
}

fn Axis.spaced(self, value: F64) -> F64 {
  if @kind == :log { value.log10() } else { value }
}

pub data Chart { xs: List<F64>, ys: List<F64>, x: Axis, y: Axis }

pub fn Chart.position(self, record: Int) -> Point? {
  Point { x: try @x.position(@xs[record]), y: try @y.position(@ys[record]) }
}

// Returns whether a shape catches each record.
pub fn Chart.select(self, shape: Shape) -> List<Bool> {
  List.filled_by(@xs.size, record => @position(record) is some(point) and contains(shape, point))
}

pub fn contains(shape: Shape, point: Point) -> Bool {
  match shape {
    :box(a, b) => is_between(point.x, a.x, b.x) and is_between(point.y, a.y, b.y)
    :x_range(a, b) => is_between(point.x, a, b)
    :y_range(a, b) => is_between(point.y, a, b)
    :lasso(points) => crossings(points, point) % 2 == 1
  }
}

// Counts the sides of a loop that a ray crosses as it goes right from a point.
fn crossings(points: [Point], from: Point) -> Int {
  var count = 0
  for at, a in points {
    b = points[if at == 0 { points.size - 1 } else { at - 1 }]
    if (a.y <= from.y) == (b.y <= from.y) { continue }
    (p, q) = if a.y <= from.y { (a, b) } else { (b, a) }
    if is_left_of(from.x - p.x, from.y - p.y, q.x - p.x, q.y - p.y) { count += 1 }
  }

  count
}

fn is_left_of(x: F64, y: F64, run: F64, rise: F64) -> Bool {
  if (x * rise).abs() + (y * run).abs() > 1e-290 { return x * rise < y * run }

  // Both products may have underflowed, and won't for a longer side in the same direction.
  (_, exponent) = max(run.abs(), rise).frexp()
  x * rise.ldexp(500 - exponent) < y * run.ldexp(500 - exponent)
}

fn is_between(value: F64, a: F64, b: F64) -> Bool { a <= value <= b or b <= value <= a }

pub fn records_where(count: Size, is_in: fn(Int) -> Bool) -> List<u32> {
  List.filled_by(count, record => u32(record)).filter(record => is_in(record))
}

// An axis without edges has an empty list.
pub data Histogram { chart: Text, x_edges: List<F64>, y_edges: List<F64> }

pub type Group = bin(Int) | outside | unshown

pub fn Histogram.width(self) -> Int { max(@x_edges.size - 1, 1) }
pub fn Histogram.bin_count(self) -> Int { @width() * max(@y_edges.size - 1, 1) }

pub fn Histogram.group(self, chart: Chart, record: Int) -> Group {
  if chart.position(record) is none { return :unshown }
  column = interval(@x_edges, chart.xs[record]) else return :outside
  row = interval(@y_edges, chart.ys[record]) else return :outside
  :bin(column + @width() * row)
}

fn interval(edges: [F64], value: F64) -> Int? {
  if edges.is_empty() { return 0 }
  if value == edges.last() { return edges.size - 2 }
  for at in 1..edges.size {
    if edges[at - 1] <= value < edges[at] { return at - 1 }
  }

  none
}

// Returns whether each record is in the rectangle that has two bins at its corners.
pub fn Histogram.select(self, chart: Chart, a: Int, b: Int) -> List<Bool> {
  width = @width()
  List.filled_by(chart.xs.size, record => {
    @group(chart, record) is :bin(bin)
      and is_between(F64(bin % width), F64(a % width), F64(b % width))
      and is_between(F64(bin / width), F64(a / width), F64(b / width))
  })
}

// Returns the range or the box at that rectangle's outer edges, or just short of one that it
// excludes.
pub fn Histogram.outline(self, chart: Chart, a: Int, b: Int) -> Shape {
  width = @width()
  xs = outer_pixels(chart.x, @x_edges, a % width, b % width)
  ys = outer_pixels(chart.y, @y_edges, a / width, b / width)
  if ys.is_empty() { return :x_range(xs[0], xs[1]) }
  if xs.is_empty() { return :y_range(ys[0], ys[1]) }
  :box(Point { x: xs[0], y: ys[0] }, Point { x: xs[1], y: ys[1] })
}

fn outer_pixels(axis: Axis, edges: [F64], a: Int, b: Int) -> List<F64> {
  if edges.is_empty() { return [] }
  var pixels = [edges[min(a, b)], edges[max(a, b) + 1]].map(edge => {
    axis.position(edge) else panic("edges can be shown")
  })

  is_last_bin = edges[max(a, b) + 1] == edges.last()
  if not is_last_bin and pixels[0] != pixels[1] { pixels[1] = pixels[1].nextafter(pixels[0]) }
  pixels.map(pixel => pixel.clamp(-1e150, 1e150))
}
