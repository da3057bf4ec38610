import random
import ./plain
import ./samples

const nan = F64.nan()

fn linear() -> Scale { Scale.linear((0.0, 10.0), (0.0, 100.0)) }
fn log() -> Scale { Scale.log((1.0, 1000.0), (0.0, 300.0)) }

// "sizes" can't show record 4, and "prices" can't show record 1.
fn shop(combine: Combine = :intersection) -> Dashboard {
  var board = Dashboard.new(5, combine)
  board.add_column("width", [1.0, 2.0, 3.0, 4.0, 5.0])
  board.add_column("height", [5.0, 4.0, 3.0, 2.0, nan])
  board.add_column("price", [1.0, 0.0, 10.0, 100.0, 1000.0])
  width = Axis { column: "width", scale: linear() }
  board.add_chart("sizes", width, Axis { column: "height", scale: linear() })
  board.add_chart("prices", width, Axis { column: "price", scale: log() })
  board
}

test "a chart places the records that it can show" {
  expect shop().positions("prices") == Positions {
    records: [0, 2, 3, 4],
    xs: [10.0, 30.0, 40.0, 50.0],
    ys: [0.0, 100.0, 200.0, 300.0],
  }

  expect shop().positions_of("sizes", [3, 4, 0])
    == Positions { records: [3, 0], xs: [40.0, 10.0], ys: [20.0, 50.0] }
}

test "records that are zoomed out of view keep a position" {
  var board = shop()
  board.rescale("sizes", Scale.linear((2.0, 3.0), (0.0, 100.0)), linear())
  expect board.positions("sizes").xs == [-100.0, 0.0, 100.0, 200.0]
}

test "bad columns, charts and records are refused" {
  var board = shop()
  width = Axis { column: "width", scale: linear() }
  depth = Axis { column: "depth", scale: linear() }
  expect Dashboard.new(each(-1, max_records + 1)) fails :bad_record_count(_)
  expect board.add_column("depth", [1.0]) fails :wrong_column_size(1)
  expect board.add_column("width", List.filled(5, 0.0)) fails :name_taken("width")
  expect board.add_chart("sizes", width, width) fails :name_taken("sizes")
  expect board.add_chart("new", width, depth) fails :no_column("depth")
  expect board.positions("new") fails :no_chart("new")
  expect board.positions_of("sizes", [5]) fails :no_record(5)
  expect board.rescale("sizes", linear(), log()) fails :scale_kind_changed
  expect board.positions("sizes") == shop().positions("sizes")
}

test "a drag reports what entered and left" {
  var board = shop()
  expect board.draw("brush", "sizes", :x_range(10.0, 20.0)) == Change { entered: [0, 1] }
  expect board.draw("brush", "sizes", :x_range(20.0, 40.0)) == Change { entered: [2, 3], left: [0] }
  expect board.draw("brush", "sizes", :x_range(19.0, 41.0)) == Change {}
  expect board.highlighted.has(1) and not board.highlighted.has(each(0, 5, 1000))
  expect board.clear("brush") == Change { left: [1, 2, 3] }
  expect board.clear("brush") == Change {} and board.selection("brush") is none
}

test "selections keep their own masks, and combine as the dashboard says" {
  combine = each(Combine.all)
  var board = shop(combine)
  board.draw("narrow", "sizes", :x_range(0.0, 30.0))
  board.draw("dear", "prices", :y_range(100.0, 300.0))
  expect board.selection("narrow")?.list() == [0, 1, 2]
  expect board.selection("dear")?.list() == [2, 3, 4]
  expect board.highlighted.list() == if combine == :union { [0, 1, 2, 3, 4] } else { [2] }
}

test "a range doesn't catch a record that the chart's other scale can't show" {
  var board = shop()
  expect board.draw("brush", "prices", :x_range(-1e150, 1e150)).entered == [0, 2, 3, 4]
  expect board.draw("brush", "sizes", :x_range(-1e150, 1e150)) == Change { entered: [1], left: [4] }
}

test "a bad shape is refused, and the selection stays" {
  var board = shop()
  board.draw("brush", "sizes", :x_range(10.0, 20.0))
  bad = each(nan, F64.infinity(), -1e151)
  (good, stray) =
    (Point { x: 1.0, y: 1.0 }, each(Point { x: bad, y: 0.0 }, Point { x: 0.0, y: bad }))
  shape: Shape = each(:x_range(stray.x, stray.y), :box(good, stray), :lasso([good, good, stray]))
  expect board.draw("brush", "sizes", shape) fails :shape_out_of_range
  expect board.draw("brush", "new", :x_range(0.0, 1.0)) fails :no_chart("new")
  expect board.highlighted.list() == [0, 1]
}

fn Dashboard.add_plain(edit self, name: Str, model: plain.Chart) {
  View { x, y } = samples.view_of(model)
  @add_column("{name} x", model.xs)
  @add_column("{name} y", model.ys)
  @add_chart(name, Axis { column: "{name} x", scale: x }, Axis { column: "{name} y", scale: y })
}

fn plain_positions(model: plain.Chart, records: [Record]) -> Positions {
  var positions = Positions { records: [], xs: [], ys: [] }
  for record in records {
    point = model.position(record) else continue
    positions.records.push(record)
    positions.xs.push(point.x)
    positions.ys.push(point.y)
  }

  positions
}

test "positions are the plain ones, across several batches" {
  var rng = random.new(each(0..8)), board = Dashboard.new(9000)
  model = samples.chart(edit rng, 9000)
  board.add_plain("chart", model)
  expect board.positions("chart") == plain_positions(model, plain.records_where(9000, _ => true))
}
