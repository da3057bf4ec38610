// A histogram's edges, and which of its bins some values are in.

import ./scale { Kind, View }
import ./shape { Extent, Interval }

// Edges are in a column's own values. Giving them for both axes makes a heat map.
pub data Edges { x: List<F64>? = none, y: List<F64>? = none }

pub const max_bins = 1 << 20

// These are the edges that a chart with these kinds of scale accepts.
pub spec fn Edges.suit(self, x_kind: Kind, y_kind: Kind) -> Bool {
  (@x is not none or @y is not none)
    and are_rising(@x)
    and are_rising(@y)
    and are_showable(@x, x_kind)
    and are_showable(@y, y_kind)
    and width_of(@x) * width_of(@y) <= 1_048_576
}

spec fn are_rising(axis: List<F64>?) -> Bool {
  if axis is some(edges) {
    edges.size >= 2 and every at in 1..edges.size { edges[at - 1] < edges[at] }
  }
}

spec fn are_showable(axis: List<F64>?, kind: Kind) -> Bool {
  if axis is some(edges) {
    every edge in edges { kind.can_show(edge) }
  }
}

spec fn width_of(axis: List<F64>?) -> Int { max((axis?.size else 0) - 1, 1) }

// A bin includes its lower edge and not its upper, except that the last includes both.
spec fn is_in_bin(value: F64, axis: List<F64>?, bin: Int) -> Bool {
  edges = axis else return bin == 0
  0 <= bin < edges.size - 1
    and edges[bin] <= value
    and (value < edges[bin + 1] or (bin == edges.size - 2 and value == edges[bin + 1]))
}

pub type EdgeError = no_axis | too_few | not_showable | not_rising | too_many_bins

EdgeError is Shown {
  fn text(self) -> Text {
    match self {
      :no_axis => "a histogram needs edges for at least one axis"
      :too_few => "an axis with edges needs at least two"
      :not_showable => "each edge has to be a value that its axis's scale can show"
      :not_rising => "each edge has to be greater than the one before it"
      :too_many_bins => "a histogram has at most {max_bins} bins"
    }
  }
}

// Edges that have been checked. Bins are numbered row by row, and an axis without edges is one bin
// wide.
pub type Grid { pub readonly edges: Edges, pub readonly bin_count: Int }
  claim are_rising(@edges.x) and are_rising(@edges.y)
  claim @bin_count == width_of(@edges.x) * width_of(@edges.y) and @bin_count > 0

pub spec fn Grid.column(self, bin: Int) -> Int { bin % width_of(@edges.x) }
pub spec fn Grid.row(self, bin: Int) -> Int { bin / width_of(@edges.x) }

pub spec fn Grid.holds(self, bin: Int, x: F64, y: F64) -> Bool {
  opaque

  is_in_bin(x, @edges.x, @column(bin)) and is_in_bin(y, @edges.y, @row(bin))
}

// The bin is in the rectangle that has `a` and `b` at opposite corners.
pub spec fn Grid.is_between(self, bin: Int, a: Int, b: Int) -> Bool {
  0 <= bin < @bin_count
    and min(@column(a), @column(b)) <= @column(bin) <= max(@column(a), @column(b))
    and min(@row(a), @row(b)) <= @row(bin) <= max(@row(a), @row(b))
}

pub fn Grid.new(take edges: Edges, view: View) -> Grid fails EdgeError {
  claim succeeds == (old edges).suit(view.x.kind, view.y.kind)
  claim if succeeds { identical(result.edges, old edges) }

  if edges.x is none and edges.y is none { fail :no_axis }
  if edges.x is some(xs) { check_axis(xs, view.x.kind) }
  if edges.y is some(ys) { check_axis(ys, view.y.kind) }
  (columns, rows) = (bins_along(edges.x), bins_along(edges.y))
  if columns > max_bins / rows { fail :too_many_bins }
  Grid { edges, bin_count: columns * rows }
}

fn check_axis(edges: [F64], kind: Kind) fails EdgeError {
  if edges.size < 2 { fail :too_few }
  if not edges.all(edge => kind.can_show(edge)) { fail :not_showable }
  for at in 1..edges.size {
    if edges[at - 1] >= edges[at] { fail :not_rising }
  }
}

inline fn bins_along(axis: List<F64>?) -> Int {
  if axis is some(edges) { edges.size - 1 } else { 1 }
}

// Returns the bin that holds a record's values, if any does.
pub inline fn Grid.bin_of(self, x: F64, y: F64) -> Int? {
  claim if result is some(bin) { 0 <= bin < @bin_count }
  claim every bin in 0..@bin_count { (result == bin) == @holds(bin, x, y) }

  (column, row) = (try bin_along(@edges.x, x), try bin_along(@edges.y, y))
  row * bins_along(@edges.x) + column
}

inline fn bin_along(axis: List<F64>?, value: F64) -> Int? {
  proved require are_rising(axis)
  claim if result is some(bin) { is_in_bin(value, axis, bin) }
  claim every bin: Int {
    if is_in_bin(value, axis, bin) { result == bin }
  }

  edges = axis else return 0
  prove every later in 0..edges.size {
    every earlier in 0..later { edges[earlier] < edges[later] }
  }

  if not edges[0] <= value <= edges[edges.size - 1] { return none }

  // Records come in no order, so this search has no branch for a processor to guess.
  var first = 0, size = edges.size - 1
  while size > 1 {
    invariant first + size == edges.size - 1 or value < edges[first + size]

    half = size / 2
    first += half * Int(edges[first + half] <= value)
    size -= half
  }

  first
}

// The bins from one column to another and from one row to another, with both ends included.
pub type Rectangle { columns: (Int, Int), rows: (Int, Int) }

// Returns the rectangle that has two bins at opposite corners.
pub fn Grid.rectangle(self, a: Int, b: Int) -> Rectangle {
  require 0 <= a < @bin_count, 0 <= b < @bin_count

  width = bins_along(@edges.x)
  Rectangle { columns: in_order(a % width, b % width), rows: in_order(a / width, b / width) }
}

fn in_order(a: Int, b: Int) -> (Int, Int) { (min(a, b), max(a, b)) }

// Returns whether each bin is in a rectangle.
pub fn Grid.marks(self, rectangle: Rectangle) -> List<Bool> {
  Rectangle { columns, rows } = rectangle
  width = bins_along(@edges.x)
  List.filled_by(@bin_count, bin => {
    columns.0 <= bin % width <= columns.1 and rows.0 <= bin / width <= rows.1
  })
}

// Returns a rectangle's outer edges.
pub fn Grid.extent(self, rectangle: Rectangle) -> Extent {
  match (outer_edges(@edges.x, rectangle.columns), outer_edges(@edges.y, rectangle.rows)) {
    (some(xs), some(ys)) => :box(xs, ys)
    (some(xs), none) => :x_range(xs)
    (none, some(ys)) => :y_range(ys)
    (none, none) => panic("a grid has edges")
  }
}

fn outer_edges(axis: List<F64>?, bins: (Int, Int)) -> Interval? {
  edges = try axis
  Interval { low: edges[bins.0], high: edges[bins.1 + 1], includes_high: bins.1 == edges.size - 2 }
}
