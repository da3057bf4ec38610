import random
import ./plain
import ./samples

const nan = F64.nan()

fn linear() -> Scale { Scale.linear((0.0, 10.0), (0.0, 100.0)) }
fn log() -> Scale { Scale.log((1.0, 1000.0), (0.0, 300.0)) }

// "sizes" can't show record 4, and "prices" can't show record 1.
fn shop() -> Dashboard {
  var board = Dashboard.new(5)
  board.add_column("width", [1.0, 2.0, 3.0, 4.0, 5.0])
  board.add_column("height", [5.0, 4.0, 3.0, 2.0, nan])
  board.add_column("price", [1.0, 0.0, 10.0, 100.0, 1000.0])
  width = Axis { column: "width", scale: linear() }
  board.add_chart("sizes", width, Axis { column: "height", scale: linear() })
  board.add_chart("prices", width, Axis { column: "price", scale: log() })
  board
}

test "a chart places the records that it can show" {
  expect shop().positions("prices") == Positions {
    records: [0, 2, 3, 4],
    xs: [10.0, 30.0, 40.0, 50.0],
    ys: [0.0, 100.0, 200.0, 300.0],
  }

  expect shop().positions_of("sizes", [3, 4, 0])
    == Positions { records: [3, 0], xs: [40.0, 10.0], ys: [20.0, 50.0] }
}

test "records that are zoomed out of view keep a position" {
  var board = shop()
  board.rescale("sizes", Scale.linear((2.0, 3.0), (0.0, 100.0)), linear())
  expect board.positions("sizes").xs == [-100.0, 0.0, 100.0, 200.0]
}

test "bad columns, charts and records are refused" {
  var board = shop()
  width = Axis { column: "width", scale: linear() }
  depth = Axis { column: "depth", scale: linear() }
  expect Dashboard.new(each(-1, max_records + 1)) fails :bad_record_count(_)
  expect board.add_column("depth", [1.0]) fails :wrong_column_size(1)
  expect board.add_column("width", List.filled(5, 0.0)) fails :name_taken("width")
  expect board.add_chart("sizes", width, width) fails :name_taken("sizes")
  expect board.add_chart("new", width, depth) fails :no_column("depth")
  expect board.positions("new") fails :no_chart("new")
  expect board.positions_of("sizes", [5]) fails :no_record(5)
  expect board.rescale("sizes", linear(), log()) fails :scale_kind_changed
  expect board.positions("sizes") == shop().positions("sizes")
}

fn Dashboard.add_plain(edit self, name: Str, model: plain.Chart) {
  View { x, y } = samples.view_of(model)
  @add_column("{name} x", model.xs)
  @add_column("{name} y", model.ys)
  @add_chart(name, Axis { column: "{name} x", scale: x }, Axis { column: "{name} y", scale: y })
}

fn plain_positions(model: plain.Chart, records: [Record]) -> Positions {
  var positions = Positions { records: [], xs: [], ys: [] }
  for record in records {
    point = model.position(record) else continue
    positions.records.push(record)
    positions.xs.push(point.x)
    positions.ys.push(point.y)
  }

  positions
}

test "positions are the plain ones, across several batches" {
  var rng = random.new(each(0..8)), board = Dashboard.new(9000)
  model = samples.chart(edit rng, 9000)
  board.add_plain("chart", model)
  expect board.positions("chart") == plain_positions(model, plain.records_where(9000, _ => true))
}
