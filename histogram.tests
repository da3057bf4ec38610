import ./grid { EdgeError, Edges }
import ./helpers { at, changed, fare, filtered, held, km, lit, strip_of, totals, trips }
import ./linked { Dashboard }
import ./scale { Scale }

// Most of these trips are right on an edge of a bin.
fn trips_on_edges(combine: Combine = :intersection) -> Dashboard {
  var board = trips(
    [0.0, 1.0, 2.0, 2.0, 4.0, 6.0, 7.0, F64.nan()],
    [10.0, 0.0, 10.0, 100.0, 100.0, 1000.0, 100.0, 100.0],
    combine,
  )

  board.add_chart("scatter", km(), fare())
  board.add_histogram("bars", "strip", Edges { x: [0.0, 2.0, 4.0, 6.0] })
  board.add_histogram("grid", "scatter", Edges { x: [0.0, 4.0, 8.0], y: [1.0, 100.0, 1000.0] })
  board
}

// Edges at 1, 2, 3 and so on.
fn whole_edges(bins: Size) -> List<F64> { List.filled_by(bins + 1, edge => F64(edge + 1)) }

test "each record is in a bin, outside or unshown" {
  board = trips_on_edges(each(Combine.all))
  expect totals(board, "bars") == "2 2 2; 1; 1" and totals(board, "grid") == "2 0 1 3; 0; 2"
}

test "with no selection, every record passes, and nothing is highlighted or has changed" {
  board = trips_on_edges(each(Combine.all))
  expect lit(board, "bars") == "0 0 0; 0; 0" and lit(board, "grid") == "0 0 0 0; 0; 0"
  name = each("bars", "grid")
  expect filtered(board, name) == totals(board, name) and changed(board, name) == []
}

test "selections on two charts narrow each other's histograms" {
  var board = trips_on_edges()
  board.draw("near", "strip", :x_range(0.0, 150.0))
  expect lit(board, "bars") == "2 0 0; 0; 0" and changed(board, "bars") == [0]
  expect filtered(board, "bars") == "2 2 2; 1; 1"
  expect lit(board, "grid") == "1 0 0 0; 0; 1" and filtered(board, "grid") == "1 0 0 0; 0; 1"
  expect changed(board, "grid") == [0, 2, 3]

  board.draw("price", "fares", :y_range(150.0, 250.0))
  expect lit(board, "bars") == "0 0 0; 0; 0" and lit(board, "grid") == "0 0 0 0; 0; 0"
  expect filtered(board, "bars") == "0 1 1; 1; 1" and changed(board, "bars") == [0, 1, 2]

  // The filter changes though the highlight doesn't.
  expect board.draw("price", "fares", :y_range(0.0, 250.0)) == Change {}
  expect filtered(board, "bars") == "0 1 2; 1; 1" and changed(board, "bars") == [2]
  expect changed(board, "grid") == []
}

test "a bin that swaps one record for another hasn't changed, and a selection can move" {
  var board = trips_on_edges()
  board.draw("price", "fares", :y_range(150.0, 250.0))
  expect lit(board, "bars") == "0 1 1; 1; 1" and filtered(board, "bars") == "0 1 1; 1; 1"
  board.draw("price", "fares", :y_range(350.0, 450.0))
  expect lit(board, "bars") == "1 1 0; 0; 0" and filtered(board, "bars") == "1 1 0; 0; 0"
  expect changed(board, "bars") == [0, 2]

  board.draw("price", "strip", :x_range(0.0, 150.0))
  expect lit(board, "bars") == "2 0 0; 0; 0" and filtered(board, "bars") == "2 2 2; 1; 1"
  expect changed(board, "bars") == [0, 1, 2]

  board.clear("nothing")
  expect lit(board, "bars") == "2 0 0; 0; 0" and filtered(board, "bars") == "2 2 2; 1; 1"
  expect changed(board, "bars") == [] and changed(board, "grid") == []
}

test "a union lets through what any other chart's selection holds" {
  var board = trips_on_edges(:union)
  board.draw("near", "strip", :x_range(0.0, 150.0))
  board.draw("price", "fares", :y_range(150.0, 250.0))
  expect lit(board, "bars") == "2 1 1; 1; 1" and filtered(board, "bars") == "0 1 1; 1; 1"
  expect lit(board, "grid") == "1 0 1 2; 0; 2" and filtered(board, "grid") == "1 0 1 2; 0; 2"

  board.remove_chart("strip")
  expect board.histogram("bars") fails :no_histogram("bars")
  expect lit(board, "grid") == "0 0 1 2; 0; 1" and filtered(board, "grid") == "0 0 1 2; 0; 1"
  expect changed(board, "grid") == [0]
}

test "picking selects just the bins' records, and a range up to their edge takes that too" {
  var board = trips_on_edges()
  expect board.pick("p", "bars", 0, 0) == Change { entered: [0, 1] }
  expect board.outline("p") == :x_range(0.0, 199.99999999999997)
  expect board.draw("p", "strip", :x_range(0.0, 200.0)) == Change { entered: [2, 3] }
  expect board.pick("p", "bars", 2, 1) == Change { entered: [4, 5], left: [0, 1] }
  expect board.pick("p", "grid", 0, 2) == Change { entered: [0], left: [4, 5] }
  expect filtered(board, "bars") == "1 2 0; 0; 0"
  expect filtered(board, "grid") == totals(board, "grid")
}

test "any two opposite corners pick the same rectangle" {
  var board = trips_on_edges()
  corner = each(0..4)
  expect board.pick("p", "grid", corner, 3 - corner).entered == [0, 2, 3, 4, 5, 6]
  expect board.outline("p") == :box(at(0.0, 600.0), at(800.0, 0.0))
  expect board.remove_chart("scatter").left == [0, 2, 3, 4, 5, 6]
}

test "picked records outlast a zoom, new edges and their histogram" {
  var board = trips_on_edges()
  expect board.pick("p", "bars", 1, 1).entered == [2, 3]
  before = copy board.histogram("bars")
  backward = Scale.linear((4.0, 0.0), (0.0, 400.0))
  board.rescale("strip", backward, backward)
  expect board.histogram("bars") == before and changed(board, "bars") == [1]
  expect board.outline("p") == :x_range(200.0, 5e-324)

  board.set_edges("bars", Edges { x: [1.0, 2.0, 7.0] })
  expect totals(board, "bars") == "1 5; 1; 1" and filtered(board, "bars") == "1 5; 1; 1"
  expect lit(board, "bars") == "0 2; 0; 0" and changed(board, "bars") == []
  expect changed(board, "grid") == [0, 2, 3]

  board.remove_histogram("bars")
  expect held(board, "p") == [2, 3] and board.outline("p") == :x_range(200.0, 5e-324)
}

test "the outline of picked bins doesn't depend on the zoom that they were picked in" {
  var board = trips_on_edges()
  (end, pixel) = each((1e-200, 1e150), (1e200, 100.0))
  extreme = Scale.linear((0.0, end), (100.0, 900.0))
  board.rescale("strip", extreme, extreme)
  expect board.pick("p", "bars", 1, 1).entered == [2, 3]
  expect board.outline("p") == :x_range(pixel, pixel)

  board.rescale("strip", km().scale, km().scale)
  expect board.outline("p") == :x_range(200.0, 399.99999999999994)
}

test "a record is unshown even if it's the axis without edges that can't show it" {
  var board = trips_on_edges()
  board.add_histogram("scatter", "scatter", Edges { x: [0.0, 2.0, 4.0, 6.0] })
  expect totals(board, "scatter") == "1 2 2; 1; 2"
  board.set_edges("scatter", Edges { y: [10.0, 100.0, 101.0] })
  expect totals(board, "scatter") == "2 3; 1; 2" and totals(board, "grid") == "2 0 1 3; 0; 2"
}

test "values beside an edge are compared exactly" {
  var board = strip_of([100.0.nextafter(0.0), 100.0, 1000.0.nextafter(2000.0)], fare().scale)
  board.add_histogram("bars", "strip", Edges { y: [1.0, 100.0, 1000.0] })
  expect totals(board, "bars") == "1 1; 1; 0"
  expect board.pick("p", "bars", 0, 0) == Change { entered: [0] }
  expect board.pick("p", "bars", 1, 1) == Change { entered: [1], left: [0] }
  expect board.outline("p") == :y_range(200.0, 0.0)
}

test "the two zeros are one value, and edges may be as far apart as floats go" {
  most = F64.max_value()
  var board = strip_of([-most, -5e-324, -0.0, 0.0, most, F64.infinity()], km().scale)
  board.add_histogram("bars", "strip", Edges { x: [-most, each(0.0, -0.0), most] })
  expect totals(board, "bars") == "2 3; 0; 1"
}

test "the last bin, outside and unshown stay apart however many bins there are" {
  bins = each(65_534, 65_535, 65_536)
  var board = strip_of([F64(bins + 1), 0.5, 0.5, 0.0, 0.0, 0.0], fare().scale)
  board.add_histogram("bars", "strip", Edges { x: whole_edges(bins) })
  bars = board.histogram("bars")
  expect (bars.bins()[bins - 1].total, bars.outside().total, bars.unshown().total) == (1, 2, 3)
  expect board.pick("p", "bars", 0, bins - 1).entered == [0]
    and changed(board, "bars") == [bins - 1]
}

test "a histogram goes with its chart, or by itself, and frees its name" {
  var board = trips_on_edges()
  if each(true, false) { board.remove_chart("strip") } else { board.remove_histogram("bars") }
  expect board.histogram("bars") fails :no_histogram("bars")
  board.add_histogram("bars", "fares", Edges { x: [1.0, 10.0] })
  expect totals(board, "bars") == "2; 5; 1" and totals(board, "grid") == "2 0 1 3; 0; 2"
}

test "bad names and edges are refused, and change nothing" {
  var board = trips_on_edges()
  board.draw("near", "strip", :x_range(0.0, 150.0))
  before = copy board

  good = Edges { x: [0.0, 1.0] }
  expect board.add_histogram("bars", "strip", good) fails :name_taken("bars")
  expect board.add_histogram("new", "bars", good) fails :no_chart("bars")
  expect board.set_edges("strip", good) fails :no_histogram("strip")
  expect board.remove_histogram("near") fails :no_histogram("near")
  expect board.pick("near", "strip", 0, 0) fails :no_histogram("strip")
  expect board.pick("near", "bars", 0, 3) fails :no_bin(3)
  expect board.pick("near", "bars", -1, 0) fails :no_bin(-1)

  cases: List<(Text, Edges, EdgeError)> = [
    ("bars", Edges {}, :no_axis),
    ("bars", Edges { x: [0.0, 2.0, 2.0] }, :not_rising),
    ("bars", Edges { x: [-0.0, 0.0] }, :not_rising),
    ("bars", Edges { y: [2.0, 1.0] }, :not_rising),
    ("bars", Edges { x: [0.0] }, :too_few),
    ("bars", Edges { ..good, y: List<F64>() }, :too_few),
    ("bars", Edges { x: [0.0, F64.infinity()] }, :not_showable),
    ("bars", Edges { x: [0.0, F64.nan(), 2.0] }, :not_showable),
    ("grid", Edges { y: [0.0, 10.0] }, :not_showable),
    ("grid", Edges { x: whole_edges(1025), y: whole_edges(1024) }, :too_many_bins),
  ]

  for (name, edges, reason) in cases {
    expect board.set_edges(name, edges) fails :bad_edges(reason)
    expect board.add_histogram("new", "scatter", edges) fails :bad_edges(reason)
  }

  expect board.histogram("new") fails :no_histogram("new")
  expect held(board, "near") == [0, 1]
  for name in ["bars", "grid"] { expect board.histogram(name) == before.histogram(name) }
}

test "a time scale refuses an edge that isn't a date" {
  year = Scale.time((Moment.epoch(), Moment.epoch() + 24h * 365), (0.0, 800.0))
  var board = strip_of([1.0], year)
  expect board.add_histogram("bars", "strip", Edges { x: [0.0, 1e15] }) fails :bad_edges(
    :not_showable
  )
}

test "a heat map may have 1,024 by 1,024 bins" {
  var board = trips_on_edges()
  board.set_edges("grid", Edges { x: whole_edges(1024), y: whole_edges(1024) })
  bins = board.histogram("grid").bins()
  expect bins.size == 1_048_576 and bins[999 * 1024 + 5].total == 1
}
