// What the tests with small, fixed examples share. samples.tests has the random ones.

import ./linked { Axis, Combine, Dashboard, Point, Record, Scale, Tallies, Tally }

pub fn at(x: F64, y: F64) -> Point { Point { x, y } }

pub fn km() -> Axis {
  Axis { column: "km", scale: Scale.linear((0.0, 8.0), (0.0, 800.0)) }
}

pub fn fare() -> Axis {
  Axis { column: "fare", scale: Scale.log((1.0, 1000.0), (600.0, 0.0)) }
}

// The chart "strip" has km on both axes, and "fares" has fare on both.
pub fn trips(take kms: List<F64>, take fares: List<F64>, combine: Combine) -> Dashboard {
  var board = Dashboard.new(kms.size, combine)
  board.add_column("km", kms)
  board.add_column("fare", fares)
  board.add_chart("strip", km(), km())
  board.add_chart("fares", fare(), fare())
  board
}

// The chart "strip" has these values on both axes.
pub fn strip_of(take values: List<F64>, along: Scale) -> Dashboard {
  var board = Dashboard.new(values.size)
  board.add_column("value", values)
  axis = Axis { column: "value", scale: along }
  board.add_chart("strip", axis, axis)
  board
}

pub fn held(board: Dashboard, name: Str) -> List<Record>? { board.selection(name)?.list() }

// Writes one of a histogram's counts as "bins; outside; unshown".
fn written(tallies: Tallies, count: fn(Tally) -> Int) -> Text {
  bins = tallies.bins().map(bin => "{count(bin)}").join(" ")
  "{bins}; {count(tallies.outside())}; {count(tallies.unshown())}"
}

pub fn totals(board: Dashboard, name: Str) -> Text {
  written(board.histogram(name), bin => bin.total)
}

pub fn lit(board: Dashboard, name: Str) -> Text {
  written(board.histogram(name), bin => bin.highlighted)
}

pub fn filtered(board: Dashboard, name: Str) -> Text {
  written(board.histogram(name), bin => bin.filtered)
}

pub fn changed(board: Dashboard, name: Str) -> List<Int> { board.histogram(name).changed }
