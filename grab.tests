// To grab a selection is to draw its current outline, under its name and on its chart.

import ./grid { Edges }
import ./helpers { at, changed, held }
import ./highlight { Change }
import ./linked { Axis, Dashboard }
import ./mask { Record }
import ./plain
import ./scale { Scale }
import ./shape { Shape }

fn on_pixels(start: F64, end: F64) -> Scale { Scale.linear((0.0, 8.0), (start, end)) }

fn scores() -> Dashboard {
  var board = Dashboard.new(7)
  board.add_column("score", [1.0, 2.0, 2.0, 3.0, 3.0, 3.0, 4.0])
  x = Axis { column: "score", scale: on_pixels(0.0, 800.0) }
  board.add_chart("chart", x, Axis { ..x, scale: on_pixels(800.0, 0.0) })
  edges: List<F64> = [1.0, 2.0, 3.0, 4.0]
  board.add_histogram("bars", "chart", Edges { x: edges })
  board.add_histogram("grid", "chart", Edges { x: edges, y: edges })
  board
}

fn reverse_x(edit board: Dashboard) {
  board.rescale("chart", on_pixels(800.0, 0.0), on_pixels(800.0, 0.0))
}

fn grab(edit board: Dashboard, name: Str) -> Change {
  board.draw(name, "chart", board.outline(name) else panic("it's selected"))
}

test "a picked bar leaves out the next, until it's drawn up to that one's edge" {
  var board = scores()
  expect board.pick("p", "bars", 1, 1) == Change { entered: [1, 2] }
  expect board.outline("p") == :x_range(200.0, 299.99999999999994)
  expect grab(edit board, "p") == Change {}
  expect board.draw("p", "chart", :x_range(100.0, 299.99999999999994)) == Change { entered: [0] }
  expect board.draw("p", "chart", :x_range(100.0, 300.0)) == Change { entered: [3, 4, 5] }
  expect board.pick("p", "bars", 2, 2) == Change { entered: [6], left: [0, 1, 2] }
  expect board.outline("p") == :x_range(300.0, 400.0)
}

test "a picked bar leaves out the next, even inverted, reversed and without its histogram" {
  var board = scores()
  board.pick("p", "bars", 1, 1)
  board.invert("p")
  board.remove_histogram("bars")
  reverse_x(edit board)
  expect board.outline("p") == :x_range(600.0, 500.00000000000006)
  expect grab(edit board, "p") == Change {} and held(board, "p") == [0, 3, 4, 5, 6]
  expect board.draw("p", "chart", :x_range(700.0, 500.00000000000006)) == Change { left: [0] }
  expect board.is_inverted("p") == true
}

test "a heat map's outline stops short on just the axis that leaves out its upper edge" {
  var board = scores()
  expect board.pick("p", "grid", 5, 4) == Change { entered: [1, 2] }
  expect board.outline("p") == :box(at(200.0, 600.0), at(400.0, 500.00000000000006))
  expect grab(edit board, "p") == Change {}
  board.rescale("chart", on_pixels(0.0, 800.0), on_pixels(400.0, 0.0))
  expect board.outline("p") == :box(at(200.0, 300.0), at(400.0, 250.00000000000003))
}

test "an outline stops short before it's kept to 1e150 pixels" {
  var board = scores()
  board.pick("p", "bars", 1, 1)

  // The upper edge is right at the limit, and then beyond it.
  (at_limit, last) = each((3.0, 1e150.nextafter(0.0)), (2.5, 1e150))
  huge = Scale.linear((2.0, at_limit), (0.0, 1e150))
  board.rescale("chart", huge, huge)
  expect board.outline("p") == :x_range(0.0, last)
}

fn upright_lasso(left: F64, right: F64) -> Shape {
  :lasso([at(left, 0.0), at(right, 0.0), at(right, 900.0), at(left, 900.0)])
}

test "a lasso keeps its records when it's grabbed at any size" {
  var board = Dashboard.new(101)
  board.add_column("share", List.filled_by(101, record => F64(record) / 100.0))
  axis = Axis { column: "share", scale: Scale.linear((0.0, 1.0), (40.0, 840.0)) }
  board.add_chart("chart", axis, axis)
  board.draw("loop", "chart", upright_lasso(96.0, 504.0))
  is_inverted = each(false, true)
  if is_inverted { board.invert("loop") }

  expected = plain.records_where(101, record => (7 <= record <= 58) != is_inverted)
  expect held(board, "loop") == expected
  for end in 300..1300 {
    resized = Scale.linear((0.0, 1.0), (40.0, F64(end)))
    board.rescale("chart", resized, resized)
    expect grab(edit board, "loop") == Change {} and held(board, "loop") == expected
    expect board.is_inverted("loop") == is_inverted
  }
}

test "only an unmoved outline keeps a selection as it was" {
  var board = scores()
  expect board.draw("loop", "chart", upright_lasso(200.0, 300.0)) == Change { entered: [1, 2] }
  reverse_x(edit board)
  outline = upright_lasso(600.0, 500.0)
  expect changed(board, "bars") == [1] and board.outline("loop") == outline
  expect grab(edit board, "loop") == Change {} and changed(board, "bars") == []

  board.draw("other", "chart", outline)
  expect held(board, "other") == [3, 4, 5]
  board.clear("other")
  moved: Shape = :lasso([at(600.0, 0.0), at(500.0, 0.0), at(500.0, 900.0), at(600.0, 901.0)])
  expect board.draw("loop", "chart", moved) == Change { entered: [3, 4, 5], left: [1, 2] }
}

test "a grab needs the same kind of shape, the same order and the same chart" {
  var board = scores()
  x = Axis { column: "score", scale: on_pixels(800.0, 0.0) }
  board.add_chart("twin", x, x)
  board.draw("loop", "chart", upright_lasso(200.0, 300.0))
  reverse_x(edit board)

  cases: List<(Text, Shape, List<Record>)> = [
    ("chart", upright_lasso(500.0, 600.0), [3, 4, 5]),
    ("chart", :box(at(600.0, 0.0), at(500.0, 900.0)), [1, 2, 3, 4, 5]),
    ("twin", upright_lasso(600.0, 500.0), [3, 4, 5]),
    (
      "chart",
      :lasso([at(600.0, -0.0), at(500.0, 0.0), at(500.0, 900.0), at(600.0, 900.0)]),
      [1, 2],
    ),
  ]

  (chart, shape, expected) = cases[each(0..4)]
  board.draw("loop", chart, shape)
  expect held(board, "loop") == expected
}

test "a grab keeps the pick, even in a zoom that puts every record on one pixel" {
  var board = scores()
  board.pick("p", "bars", 1, 1)
  tiny = Scale.linear((0.0, 1e200), (100.0, 900.0))
  board.rescale("chart", tiny, tiny)
  expect board.outline("p") == :x_range(100.0, 100.0) and grab(edit board, "p") == Change {}
  reverse_x(edit board)
  expect board.outline("p") == :x_range(600.0, 500.00000000000006) and held(board, "p") == [1, 2]
}

test "an outline that's out of range is refused, and changes nothing" {
  var board = scores()
  board.draw("loop", "chart", upright_lasso(200.0, 1e150))
  board.rescale("chart", on_pixels(0.0, 1600.0), on_pixels(800.0, 0.0))
  expect grab(edit board, "loop") fails :shape_out_of_range
  expect held(board, "loop") == [1, 2, 3, 4, 5, 6] and changed(board, "bars") == [1, 2]
}
