// Small examples of a dashboard's calls. sessions.tests has the random sessions.

import random
import ./helpers { held, strip_of }
import ./plain
import ./plain_board { plain_positions }
import ./samples

const nan = F64.nan()

fn linear() -> Scale { Scale.linear((0.0, 10.0), (0.0, 100.0)) }
fn log() -> Scale { Scale.log((1.0, 1000.0), (0.0, 300.0)) }

// "sizes" can't show record 4, and "prices" can't show record 1.
fn shop(combine: Combine = :intersection) -> Dashboard {
  var board = Dashboard.new(5, combine)
  board.add_column("width", [1.0, 2.0, 3.0, 4.0, 5.0])
  board.add_column("height", [5.0, 4.0, 3.0, 2.0, nan])
  board.add_column("price", [1.0, 0.0, 10.0, 100.0, 1000.0])
  width = Axis { column: "width", scale: linear() }
  board.add_chart("sizes", width, Axis { column: "height", scale: linear() })
  board.add_chart("prices", width, Axis { column: "price", scale: log() })
  board
}

test "a chart places the records that it can show" {
  expect shop().positions("prices") == Positions {
    records: [0, 2, 3, 4],
    xs: [10.0, 30.0, 40.0, 50.0],
    ys: [0.0, 100.0, 200.0, 300.0],
  }

  expect shop().positions_of("sizes", [3, 4, 0])
    == Positions { records: [3, 0], xs: [40.0, 10.0], ys: [20.0, 50.0] }
}

test "records that are zoomed out of view keep a position" {
  var board = shop()
  board.rescale("sizes", Scale.linear((2.0, 3.0), (0.0, 100.0)), linear())
  expect board.positions("sizes").xs == [-100.0, 0.0, 100.0, 200.0]
}

test "bad columns, charts and records are refused" {
  var board = shop()
  width = Axis { column: "width", scale: linear() }
  depth = Axis { column: "depth", scale: linear() }
  expect Dashboard.new(each(-1, max_records + 1)) fails :bad_record_count(_)
  expect board.add_column("depth", [1.0]) fails :wrong_column_size(1)
  expect board.add_column("width", List.filled(5, 0.0)) fails :name_taken("width")
  expect board.add_chart("sizes", width, width) fails :name_taken("sizes")
  expect board.add_chart("new", width, depth) fails :no_column("depth")
  expect board.positions("new") fails :no_chart("new")
  expect board.positions_of("sizes", [5]) fails :no_record(5)
  expect board.rescale("sizes", linear(), log()) fails :scale_kind_changed
  expect board.positions("sizes") == shop().positions("sizes")
}

test "a drag reports what entered and left" {
  var board = shop()
  expect board.draw("brush", "sizes", :x_range(10.0, 20.0)) == Change { entered: [0, 1] }
  expect board.draw("brush", "sizes", :x_range(20.0, 40.0)) == Change { entered: [2, 3], left: [0] }
  expect board.draw("brush", "sizes", :x_range(19.0, 41.0)) == Change {}
  expect board.highlighted.has(1) and not board.highlighted.has(each(0, 5, 1000))
  expect board.clear("brush") == Change { left: [1, 2, 3] }
  expect board.clear("brush") == Change {} and board.selection("brush") is none
}

test "selections keep their own masks, and combine as the dashboard says" {
  combine = each(Combine.all)
  var board = shop(combine)
  board.draw("narrow", "sizes", :x_range(0.0, 30.0))
  board.draw("dear", "prices", :y_range(100.0, 300.0))
  expect held(board, "narrow") == [0, 1, 2]
  expect held(board, "dear") == [2, 3, 4]
  expect board.highlighted.list() == if combine == :union { [0, 1, 2, 3, 4] } else { [2] }
}

test "a range doesn't catch a record that the chart's other scale can't show" {
  var board = shop()
  expect board.draw("brush", "prices", :x_range(-1e150, 1e150)).entered == [0, 2, 3, 4]
  expect board.draw("brush", "sizes", :x_range(-1e150, 1e150)) == Change { entered: [1], left: [4] }
}

test "a record that a chart can't show is counted there, and lights up elsewhere" {
  var board = shop()
  board.draw("brush", "sizes", :x_range(10.0, 30.0))
  expect board.highlights("sizes").records == [0, 1, 2]
  expect board.highlights("prices")
    == Positions { records: [0, 2], xs: [10.0, 30.0], ys: [0.0, 100.0] }
  expect board.counts("prices")
    == Counts { shown: 4, unshown: 1, highlighted_shown: 2, highlighted_unshown: 1 }
}

test "removing a chart removes its selections" {
  var board = shop()
  board.draw("narrow", "sizes", :x_range(0.0, 30.0))
  board.draw("dear", "prices", :y_range(100.0, 300.0))
  expect board.remove_chart("sizes") == Change { entered: [3, 4] }
  expect board.selection("narrow") is none
  expect board.remove_chart("sizes") fails :no_chart("sizes")
}

test "a zoom moves a selection's outline and highlights, and keeps its records" {
  var board = shop()
  board.draw("brush", "prices", :box(Point { x: 25.0, y: 100.0 }, Point { x: 40.0, y: 200.0 }))
  board.rescale(
    "prices",
    Scale.linear((3.5, 4.5), (0.0, 10.0)),
    Scale.log((10.0, 100.0), (50.0, 0.0)),
  )
  expect board.highlights("prices")
    == Positions { records: [2, 3], xs: [-5.0, 5.0], ys: [50.0, 0.0] }

  outline: Shape = :box(Point { x: -10.0, y: 50.0 }, Point { x: 5.0, y: 0.0 })
  expect board.outline("brush") == outline and board.outline("other") is none
  expect board.draw("brush", "prices", outline) == Change {}
}

test "every kind of outline follows a resize, and comes back exactly" {
  cases: List<(Shape, Shape)> = [
    (:x_range(0.1, 50.0), :x_range(0.2, 100.0)),
    (:y_range(10.0, 100.0), :y_range(90.0, 0.0)),
    (:lasso([Point { x: 10.0, y: 30.0 }]), :lasso([Point { x: 20.0, y: 70.0 }])),
  ]

  (drawn, resized) = cases[each(0..3)]
  var board = shop()
  board.draw("brush", "sizes", drawn)
  board.rescale(
    "sizes",
    Scale.linear((0.0, 10.0), (0.0, 200.0)),
    Scale.linear((0.0, 10.0), (100.0, 0.0)),
  )
  expect board.outline("brush") == resized
  board.rescale("sizes", linear(), linear())
  expect board.outline("brush") == drawn
}

fn Dashboard.rescale_strip(edit self, along: Scale) { @rescale("strip", along, along) }

test "an outline that reaches beyond a huge domain follows a resize" {
  huge = 2.0.powi(1013)
  var board = strip_of([huge], Scale.linear((0.0, huge), (0.0, 800.0)))
  board.draw("brush", "strip", :lasso([Point { x: 2400.0, y: -2400.0 }]))
  board.rescale_strip(Scale.linear((0.0, huge), (0.0, 400.0)))
  expect board.outline("brush") == :lasso([Point { x: 1200.0, y: -1200.0 }])
}

test "a range that's as wide as can be is still draggable after a zoom" {
  var board = strip_of([1.0, 2.0, 3.0], linear())
  board.draw("brush", "strip", :x_range(15.0, 1e150))
  board.rescale_strip(Scale.linear((0.0, 5.0), (0.0, 100.0)))
  outline = board.outline("brush") else panic("it was drawn")
  expect board.draw("brush", "strip", outline) == Change {} and outline == :x_range(30.0, 1e150)
}

test "after a resize, dragging one end of a range keeps the records on the other" {
  (wide, narrow) = (Scale.linear((0.0, 7.0), (0.0, 900.0)), Scale.linear((0.0, 7.0), (0.0, 719.0)))
  var board = strip_of([1.0, 2.0, 3.0, 4.0], wide)
  board.draw("brush", "strip", :x_range(wide.position(2.0) else panic("it's shown"), 400.0))
  board.rescale_strip(narrow)
  some(:x_range(left, _)) = board.outline("brush") else panic("it was drawn")
  expect board.draw("brush", "strip", :x_range(left, 500.0)) == Change { entered: [3] }
}

test "after a resize, dragging one end of a range adds no record that was just outside the other" {
  var board = strip_of([2.3, 3.0], Scale.linear((0.0, 10.0), (0.0, 700.0)))
  expect board.draw("brush", "strip", :x_range(161.0, 400.0)).entered == [1]
  board.rescale_strip(Scale.linear((0.0, 10.0), (0.0, 800.0)))
  some(:x_range(left, _)) = board.outline("brush") else panic("it was drawn")
  expect board.draw("brush", "strip", :x_range(left, 500.0)) == Change {}
}

test "a tiny lasso catches what it goes around" {
  var board = strip_of([0.0, 1.0], linear())
  path =
    [(-1.0, -1.0), (1.0, -1.0), (0.0, 1.0)].map(((x, y)) => Point { x: 1e-170 * x, y: 1e-170 * y })
  expect board.draw("loop", "strip", :lasso(path)) == Change { entered: [0] }
}

test "a bad shape is refused, and the selection stays" {
  var board = shop()
  board.draw("brush", "sizes", :x_range(10.0, 20.0))
  bad = each(nan, F64.infinity(), -1e151)
  (good, stray) =
    (Point { x: 1.0, y: 1.0 }, each(Point { x: bad, y: 0.0 }, Point { x: 0.0, y: bad }))
  shape: Shape = each(:x_range(stray.x, stray.y), :box(good, stray), :lasso([good, good, stray]))
  expect board.draw("brush", "sizes", shape) fails :shape_out_of_range
  expect board.draw("brush", "new", :x_range(0.0, 1.0)) fails :no_chart("new")
  expect board.highlighted.list() == [0, 1]
}

// Adds a plain chart, with two new columns.
pub fn add_plain(edit board: Dashboard, name: Str, model: plain.Chart)
    fails Problem | scale.ScaleError {
  View { x, y } = samples.view_of(model)
  (x_column, y_column) = ("x{board.column_ids.size}", "y{board.column_ids.size}")
  board.add_column(x_column, model.xs)
  board.add_column(y_column, model.ys)
  board.add_chart(name, Axis { column: x_column, scale: x }, Axis { column: y_column, scale: y })
}

// Lets a small dashboard in sessions.tests have changes that are too large to keep.
pub fn limit_kept_coordinates(edit board: Dashboard, limit: Size) {
  board.recent = Recent.new(limit)
}

test "positions are the plain ones, across several batches" {
  var rng = random.new(each(0..8)), board = Dashboard.new(9000)
  model = samples.chart(edit rng, 9000)
  add_plain(edit board, "chart", model)
  expect board.positions("chart") == plain_positions(model, plain.records_where(9000, _ => true))
}

test "charts that share columns each get their own positions of a change" {
  var board = shop()
  price = Axis { column: "price", scale: log() }
  board.add_chart("strip", price, price)
  board.add_chart("kinds", Axis { column: "price", scale: linear() }, price)
  board.add_chart("sizes of strip", price, Axis {
    column: "price",
    scale: Scale.log((1.0, 10.0), (0.0, 1.0)),
  })

  entered = board.draw("brush", "sizes", :x_range(10.0, 30.0)).entered
  expect board.positions_of("strip", entered)
    == Positions { records: [0, 2], xs: [0.0, 100.0], ys: [0.0, 100.0] }
  for chart in ["sizes", "prices", "strip", "kinds", "sizes of strip"] {
    expect board.positions_of(chart, entered) == board.highlights(chart)
  }
}

test "records that only begin and end like the last change get their own positions" {
  var board = shop()
  expect board.draw("brush", "prices", :x_range(0.0, 40.0)).entered == [0, 2, 3]
  expect board.positions_of("prices", [0, 4, 3]).xs == [10.0, 50.0, 40.0]
  expect board.positions_of("prices", [0, 5, 3]) fails :no_record(5)
}

test "records that are nearly the last change get their own positions when cores share the work" {
  size = each(2047, 2048, 9000)
  axis = plain.Axis { kind: :linear, domain: (0.0, 1.0), pixels: (0.0, 1.0) }
  values = List.filled_by(2 * size, record => F64(record))
  model = plain.Chart { xs: values, ys: values, x: axis, y: axis }
  var board = Dashboard.new(2 * size)
  add_plain(edit board, "chart", model)
  board.draw("brush", "chart", :x_range(0.0, F64(size - 1)))
  change = board.draw("brush", "chart", :x_range(F64(size), F64(2 * size)))

  var records = copy each(change.entered, change.left)
  expect records.size == size
  expect board.positions_of("chart", records) == plain_positions(model, records)

  at = each(1, size / 2, size - 1)
  records[at] = records[0]
  expect board.positions_of("chart", records) == plain_positions(model, records)
  records[at] = Record(2 * size)
  expect board.positions_of("chart", records) fails :no_record(_)
}
