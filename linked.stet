// Keeps box, range and lasso selections consistent among charts of the same records.

pub module

import ./chart as charts { Chart, Column }
import ./mask
import ./scale { View }

pub type Record = mask.Record
pub type Scale = scale.Scale
pub type ScaleKind = scale.Kind
pub type ScaleError = scale.ScaleError
pub type Positions = charts.Positions

// A column's name, and the scale that draws it.
pub data Axis { column: Text, scale: Scale }

// Why a call was refused. A call that's refused changes nothing.
pub type Problem =
  | bad_record_count(Int)
  | wrong_column_size(Int)
  | name_taken(Text)
  | no_column(Text)
  | no_chart(Text)
  | no_record(Record)
  | scale_kind_changed

Problem is Shown {
  fn text(self) -> Text {
    match self {
      :bad_record_count(count) => "a dashboard holds 0 to {max_records} records, not {count}"
      :wrong_column_size(size) => "a column needs one value for each record, and has {size}"
      :name_taken(name) => "the name {name} is in use"
      :no_column(name) => "there's no column named {name}"
      :no_chart(name) => "there's no chart named {name}"
      :no_record(record) => "there's no record {record}"
      :scale_kind_changed => "a chart's scales can't change their kind"
    }
  }
}

// A Record has 32 bits.
const max_records = 1 << 32

// Columns and charts each have their own set of names.
pub type Dashboard {
  pub readonly record_count: Size,
  columns: Map<Text, Column> = Map(),
  charts: Map<Text, Chart> = Map(),
}

pub fn Dashboard.new(record_count: Int) -> Dashboard fails Problem {
  if not 0 <= record_count <= max_records { fail :bad_record_count(record_count) }
  Dashboard { record_count }
}

// Adds a value for each record. Use NaN for one that's missing.
pub fn Dashboard.add_column(edit self, name: Str, take values: List<F64>) fails Problem {
  if @columns.has(name) { fail :name_taken(name) }
  if values.size != @record_count { fail :wrong_column_size(values.size) }
  @columns[name] = Frozen.of(values)
}

// Adds a chart and indexes its records, which is the one slow call. For a chart with a single
// axis, such as a histogram, pass that axis twice.
pub fn Dashboard.add_chart(edit self, name: Str, x: Axis, y: Axis) fails Problem {
  if @charts.has(name) { fail :name_taken(name) }
  xs = @columns.get(x.column) else fail :no_column(x.column)
  ys = @columns.get(y.column) else fail :no_column(y.column)
  @charts[name] = Chart.new(xs, ys, View { x: x.scale, y: y.scale })
}

// Zooms, pans or resizes a chart, in constant time.
pub fn Dashboard.rescale(edit self, chart: Str, x: Scale, y: Scale) fails Problem {
  edit target = @charts.get(chart) else fail :no_chart(chart)
  view = View { x, y }
  if not target.can_use(view) { fail :scale_kind_changed }
  target.set_view(view)
}

// Returns every record that a chart can show, in ascending order, with its position. That includes
// those that are zoomed out of view.
pub fn Dashboard.positions(self, chart: Str) -> Positions fails Problem {
  target = @chart_named(chart)
  target.positions(target.shown.list())
}

// Returns those of the records that a chart can show, in the same order, with their positions.
pub fn Dashboard.positions_of(self, chart: Str, records: [Record]) -> Positions fails Problem {
  target = @chart_named(chart)
  if records.first_where(record => record >= @record_count) is some(bad) { fail :no_record(bad) }
  target.positions(records.filter(record => target.shown.has(record)))
}

fn Dashboard.chart_named(self, name: Str) -> read Chart fails Problem {
  @charts.get(name) else fail :no_chart(name)
}
