import ./grid { Edges }
import ./helpers { at, changed, fare, filtered, held, km, lit, trips }
import ./highlight { Change, Combine }
import ./linked { Dashboard }
import ./scale { Scale }
import ./shape { Point }
import ./tally { Tally }

fn with_scatter_and_histograms(take bare: Dashboard) -> Dashboard {
  var board = bare
  board.add_chart("scatter", km(), fare())
  board.add_histogram("bars", "strip", Edges { x: [0.0, 2.0, 4.0, 6.0] })
  board.add_histogram("prices", "fares", Edges { y: [1.0, 100.0, 1000.0] })
  board
}

// Every chart can show all of these trips, though the last is out of view.
fn shown_trips(combine: Combine = :intersection) -> Dashboard {
  with_scatter_and_histograms(
    trips([1.0, 2.0, 3.0, 5.0, 7.0, 9.0], [10.0, 100.0, 10.0, 100.0, 1000.0, 10.0], combine)
  )
}

// "Near" is drawn on the strip, and holds records 0 and 1.
fn near_trips(combine: Combine = :intersection) -> Dashboard {
  var board = shown_trips(combine)
  expect board.draw("near", "strip", :x_range(100.0, 200.0)).entered == [0, 1]
  board
}

test "inverting takes the other records, even out of view, and inverting again turns it back" {
  var board = near_trips()
  expect board.is_inverted("near") == false
  expect board.invert("near") == Change { entered: [2, 3, 4, 5], left: [0, 1] }
  expect board.is_inverted("near") == true and board.outline("near") == :x_range(100.0, 200.0)
  expect board.invert("near") == Change { entered: [0, 1], left: [2, 3, 4, 5] }
  expect board.is_inverted("near") == false
}

test "the hole can be dragged, before and after a zoom" {
  var board = near_trips()
  board.invert("near")
  expect board.draw("near", "strip", :x_range(200.0, 300.0)) == Change { entered: [0], left: [2] }

  narrow = Scale.linear((0.0, 8.0), (0.0, 400.0))
  board.rescale("strip", narrow, narrow)
  expect held(board, "near") == [0, 3, 4, 5] and board.outline("near") == :x_range(100.0, 150.0)
  expect board.draw("near", "strip", :x_range(100.0, 250.0)) == Change { left: [3] }
  expect board.is_inverted("near") == true
}

test "inverted bins stay inverted when they're drawn, but not when they're picked again" {
  var board = shown_trips()
  board.pick("p", "bars", 1, 1)
  expect board.invert("p") == Change { entered: [0, 3, 4, 5], left: [1, 2] }
  expect board.outline("p") == :x_range(200.0, 399.99999999999994)
  expect board.draw("p", "strip", :x_range(200.0, 500.0)) == Change { left: [3] }
  expect board.is_inverted("p") == true
  expect board.pick("p", "bars", 0, 1) == Change { entered: [1, 2], left: [4, 5] }
  expect board.is_inverted("p") == false
}

test "an inverted lasso starts with every record, and lets go of those that it goes around" {
  var board = shown_trips()
  path: List<Point> = [at(50.0, 450.0), at(350.0, 450.0), at(350.0, 350.0), at(50.0, 350.0)]
  board.draw("loop", "scatter", :lasso(path[..2].list()))
  expect board.invert("loop") == Change { entered: [0, 1, 2, 3, 4, 5] }
  expect board.draw("loop", "scatter", :lasso(path[..3].list())) == Change { left: [2] }
  expect board.draw("loop", "scatter", :lasso(path)) == Change { left: [0] }
}

test "a selection starts afresh on another chart, or after it's cleared" {
  var board = near_trips()
  board.invert("near")
  expect board.draw("near", "fares", :y_range(150.0, 250.0))
    == Change { entered: [1], left: [2, 4, 5] }
  expect board.is_inverted("near") == false

  board.invert("near")
  board.clear("near")
  board.draw("near", "strip", :x_range(100.0, 200.0))
  expect held(board, "near") == [0, 1] and board.is_inverted("near") == false
}

test "a selection starts afresh on the same chart, after a clear or the chart's removal" {
  var board = near_trips()
  board.invert("near")
  if each(true, false) {
    board.clear("near")
  } else {
    board.remove_chart("strip")
    board.add_chart("strip", km(), km())
  }

  expect board.invert("near") fails :no_selection("near")
  expect board.draw("near", "strip", :x_range(100.0, 200.0)) == Change { entered: [0, 1] }
  expect board.is_inverted("near") == false
}

test "an inverted selection combines with the others" {
  combine = each(Combine.all)
  var board = near_trips(combine)
  board.draw("price", "fares", :y_range(150.0, 250.0))
  expect board.invert("near") == match combine {
    :intersection => Change { entered: [3], left: [1] }
    :union => Change { entered: [2, 4, 5], left: [0] }
  }

  expect held(board, "price") == [1, 3] and board.is_inverted("price") == false
}

test "histograms follow an inversion, and list their changed bins" {
  var board = near_trips()
  expect lit(board, "bars") == "1 1 0; 0; 0" and filtered(board, "bars") == "1 2 1; 2; 0"
  expect lit(board, "prices") == "1 1; 0; 0" and filtered(board, "prices") == "1 1; 0; 0"

  board.invert("near")
  expect lit(board, "bars") == "0 1 1; 2; 0" and filtered(board, "bars") == "1 2 1; 2; 0"
  expect lit(board, "prices") == "2 2; 0; 0" and filtered(board, "prices") == "2 2; 0; 0"
  expect changed(board, "bars") == [0, 2] and changed(board, "prices") == [0, 1]
}

test "a record that the chart can't show is in neither a selection nor its inverse" {
  var board = with_scatter_and_histograms(
    trips([1.0, F64.nan(), 3.0, 5.0], [10.0, 10.0, 0.0, 10.0], :intersection)
  )
  board.draw("near", "scatter", :x_range(100.0, 200.0))
  expect board.invert("near") == Change { entered: [3], left: [0] }
  expect board.histogram("bars").unshown() == Tally { total: 1 }
  expect board.invert("near") == Change { entered: [0], left: [3] }
}

test "a refusal leaves an inverted selection, the counts and the changed bins as they were" {
  var board = near_trips()
  board.invert("near")
  before = copy board

  expect board.invert("far") fails :no_selection("far")
  expect board.draw("near", "strip", :x_range(0.0, F64.infinity())) fails :shape_out_of_range
  expect board.is_inverted("near") == true and board.is_inverted("far") is none
  expect held(board, "near") == [2, 3, 4, 5] and board.highlighted.list() == [2, 3, 4, 5]
  expect board.outline("near") == :x_range(100.0, 200.0)
  for name in ["bars", "prices"] { expect board.histogram(name) == before.histogram(name) }
  for name in ["strip", "fares", "scatter"] { expect board.counts(name) == before.counts(name) }
}
