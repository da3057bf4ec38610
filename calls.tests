// Calls of several kinds in a row, and what a refused call says.

import ./helpers { changed, filtered, held, km, lit, strip_of, totals, trips }
import ./linked { Axis, Change, Combine, Counts, Dashboard, Edges, Positions, Scale }

fn with_histograms(take bare: Dashboard) -> Dashboard {
  var board = bare
  board.add_histogram("bars", "strip", Edges { x: [0.0, 2.0, 4.0, 8.0] })
  board.add_histogram("prices", "fares", Edges { y: [1.0, 100.0, 1000.0] })
  board
}

// "Strip" can't show record 5, and "fares" can't show record 2.
fn trips_with_gaps(combine: Combine = :intersection) -> Dashboard {
  with_histograms(
    trips([1.0, 2.0, 3.0, 5.0, 7.0, F64.nan()], [10.0, 100.0, 0.0, 100.0, 1000.0, 10.0], combine)
  )
}

test "a column, a chart, a histogram and a selection can share a name" {
  var board = trips_with_gaps()
  board.add_chart("km", km(), km())
  board.add_histogram("km", "km", Edges { x: [0.0, 4.0, 8.0] })
  expect board.pick("km", "km", 1, 1) == Change { entered: [3, 4] }
  expect filtered(board, "bars") == "0 0 2; 0; 0" and filtered(board, "km") == "3 2; 0; 1"

  board.remove_histogram("km")
  expect held(board, "km") == [3, 4]
  expect board.remove_chart("km") == Change { left: [3, 4] }
  board.add_chart("km", km(), km())
}

test "a drag goes on after another selection is inverted, picked or removed" {
  var board = trips_with_gaps()
  board.draw("price", "fares", :y_range(150.0, 450.0))
  board.draw("near", "strip", :x_range(100.0, 200.0))
  expect board.highlighted.list() == [0, 1] and filtered(board, "prices") == "1 1; 0; 0"

  expect board.draw("near", "strip", :x_range(100.0, 300.0)) == Change {}
  expect changed(board, "bars") == [] and changed(board, "prices") == []
  expect filtered(board, "prices") == "1 1; 0; 1"

  expect board.invert("price") == Change { left: [0, 1] }
  expect board.draw("near", "strip", :x_range(100.0, 700.0)) == Change { entered: [4] }

  expect board.pick("price", "prices", 1, 1) == Change { entered: [1, 3] }
  expect board.draw("near", "strip", :x_range(300.0, 700.0)) == Change { left: [1] }

  expect board.remove_chart("fares") == Change { entered: [2] }
  expect changed(board, "bars") == [0, 1] and filtered(board, "bars") == "1 2 2; 0; 1"
  expect board.draw("near", "strip", :x_range(300.0, 500.0)) == Change { left: [4] }
  expect changed(board, "bars") == [2]
}

test "a selection that a pick has moved outlasts its old chart" {
  var board = trips_with_gaps(:union)
  board.draw("near", "strip", :x_range(100.0, 200.0))
  expect board.pick("near", "prices", 0, 0) == Change { entered: [5], left: [1] }
  expect filtered(board, "bars") == "1 0 0; 0; 1"
  expect board.invert("near") == Change { entered: [1, 3, 4], left: [0, 5] }

  expect board.remove_chart("strip") == Change {}
  expect changed(board, "prices") == [] and board.is_inverted("near") == true
  expect board.clear("near") == Change { left: [1, 3, 4] } and changed(board, "prices") == [1]
}

fn expect_nothing_counted(board: Dashboard) {
  for (name, zeros) in [("bars", "0 0 0; 0; 0"), ("prices", "0 0; 0; 0")] {
    expect totals(board, name) == zeros and lit(board, name) == zeros
    expect filtered(board, name) == zeros and changed(board, name) == []
  }

  for chart in ["strip", "fares"] {
    expect board.counts(chart)
      == Counts { shown: 0, unshown: 0, highlighted_shown: 0, highlighted_unshown: 0 }
  }
}

test "a dashboard with no records takes every call, and counts nothing" {
  var board = with_histograms(trips([], [], :intersection))
  expect board.draw("near", "strip", :x_range(0.0, 800.0)) == Change {}
  expect_nothing_counted(board)
  expect board.invert("near") == Change {}
  expect_nothing_counted(board)
  expect board.pick("p", "bars", 0, 0) == Change {}
  expect_nothing_counted(board)

  expect board.is_inverted("near") == true
  expect board.outline("p") == :x_range(0.0, 199.99999999999997)
  expect board.positions_of("strip", []) == Positions { records: [], xs: [], ys: [] }
  expect board.positions_of("strip", [0]) fails :no_record(0)
}

test "days on both sides of 1970 are counted, picked and inverted" {
  day = 86_400_000.0
  four_days = Scale.time((Moment.epoch() - 48h, Moment.epoch() + 48h), (0.0, 400.0))
  var board = strip_of([-day, -1.0, 0.0, day, 1e15], four_days)
  board.add_histogram("days", "strip", Edges { x: [-day, 0.0, day] })
  expect totals(board, "days") == "2 2; 0; 1"
  expect board.pick("p", "days", 0, 0) == Change { entered: [0, 1] }
  expect board.outline("p") == :x_range(100.0, 199.99999999999997)
  expect board.invert("p") == Change { entered: [2, 3], left: [0, 1] }
}

test "a copy of a dashboard goes its own way" {
  var board = trips_with_gaps()
  board.draw("near", "strip", :x_range(100.0, 200.0))
  var twin = copy board

  expect board.draw("near", "strip", :x_range(200.0, 500.0))
    == Change { entered: [2, 3], left: [0] }
  expect twin.draw("near", "strip", :x_range(100.0, 300.0)) == Change { entered: [2] }
  expect changed(board, "bars") == [0, 1, 2] and changed(twin, "bars") == [1]
  expect board.highlighted.list() == [1, 2, 3] and twin.highlighted.list() == [0, 1, 2]

  expected = Positions { records: [3], xs: [200.0], ys: [200.0] }
  expect board.positions_of("fares", [2, 3]) == expected
  expect twin.positions_of("fares", [2, 3]) == expected
}

// Returns what a call says when it's refused.
fn refusal<T, E: Shown>(call: fn() -> T fails E) -> Text {
  _ = call() catch reason { return "{reason}" }
  "it was accepted"
}

test "a call with two faults is refused for the first" {
  var board = trips_with_gaps()
  (a, b) = (Axis { ..km(), column: "a" }, Axis { ..km(), column: "b" })
  expect refusal(() => board.add_column("km", [1.0])) == "the name km is in use"
  expect refusal(() => board.add_chart("new", a, b)) == "there's no column named a"
  expect refusal(() => board.draw("near", "map", :x_range(0.0, F64.nan())))
    == "there's no chart named map"
  expect refusal(() => board.add_histogram("new", "map", Edges { x: [2.0, 1.0] }))
    == "there's no chart named map"
  expect refusal(() => board.pick("p", "bars", 7, -1)) == "there's no bin 7"
  expect refusal(() => board.positions_of("strip", [0, 7, 9])) == "there's no record 7"
}

test "a refusal says what was wrong" {
  var board = trips_with_gaps()
  expect refusal(() => board.add_column("tip", [1.0]))
    == "a column needs one value for each record, and has 1"
  expect refusal(() => board.set_edges("bars", Edges { x: [2.0, 1.0] }))
    == "each edge has to be greater than the one before it"
  expect refusal(() => board.rescale("fares", km().scale, km().scale))
    == "a chart's scales can't change their kind"
  expect refusal(() => board.invert("far")) == "there's no selection named far"
  expect refusal(() => board.remove_histogram("map")) == "there's no histogram named map"
  expect refusal(() => Dashboard.new(-1)) == "a dashboard holds 0 to 4294967296 records, not -1"
  expect refusal(() => Scale.log((0.0, 10.0), (0.0, 100.0)))
    == "this kind of scale can't show an end of its domain"
}
