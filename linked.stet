// Keeps box, range and lasso selections consistent among charts of the same records.

pub module

import ./chart as charts { Chart }
import ./highlight { Goal }
import ./mask
import ./recent { Recent }
import ./scale { View }
import ./selection as selections { Selection }
import ./shape as shapes
import ./table { Columns }

pub type Record = mask.Record
pub type Mask = mask.Mask
pub type Point = shapes.Point
pub type Shape = shapes.Shape
pub type Scale = scale.Scale
pub type ScaleKind = scale.Kind
pub type ScaleError = scale.ScaleError
pub type Combine = highlight.Combine
pub type Change = highlight.Change
pub type Counts = charts.Counts
pub type Positions = charts.Positions

// A column's name, and the scale that draws it.
pub data Axis { column: Text, scale: Scale }

// Why a call was refused. A call that's refused changes nothing.
pub type Problem =
  | bad_record_count(Int)
  | wrong_column_size(Int)
  | name_taken(Text)
  | no_column(Text)
  | no_chart(Text)
  | no_record(Record)
  | scale_kind_changed
  | shape_out_of_range

Problem is Shown {
  fn text(self) -> Text {
    match self {
      :bad_record_count(count) => "a dashboard holds 0 to {max_records} records, not {count}"
      :wrong_column_size(size) => "a column needs one value for each record, and has {size}"
      :name_taken(name) => "the name {name} is in use"
      :no_column(name) => "there's no column named {name}"
      :no_chart(name) => "there's no chart named {name}"
      :no_record(record) => "there's no record {record}"
      :scale_kind_changed => "a chart's scales can't change their kind"
      :shape_out_of_range => "a shape's pixels have to be numbers within {shapes.max_pixel} of zero"
    }
  }
}

// A Record has 32 bits.
const max_records = 1 << 32

// Columns, charts and selections each have their own set of names.
pub type Dashboard {
  pub readonly record_count: Size,
  pub readonly combine: Combine,
  pub readonly highlighted: Mask,
  column_ids: Map<Text, Int> = Map(),
  columns: Columns = Columns.new(),
  charts: Map<Text, Chart> = Map(),
  selections: Map<Text, Selection> = Map(),
  backdrop: Backdrop? = none,
  recent: Recent = Recent.new(),
}

// The other selections, combined, while one is dragged. A move then reads two masks, however many
// selections there are. `words` is none if there are no others.
type Backdrop { dragged: Text, words: List<u64>? }

pub fn Dashboard.new(record_count: Int, combine: Combine = :intersection) -> Dashboard
    fails Problem {
  if not 0 <= record_count <= max_records { fail :bad_record_count(record_count) }
  Dashboard { record_count, combine, highlighted: Mask.new(record_count) }
}

// Adds a value for each record. Use NaN for one that's missing.
pub fn Dashboard.add_column(edit self, name: Str, take values: List<F64>) fails Problem {
  claim if fails { identical(self, old self) }

  if @column_ids.has(name) { fail :name_taken(name) }
  if values.size != @record_count { fail :wrong_column_size(values.size) }
  @column_ids[name] = @columns.add(values)
}

// Adds a chart and indexes its records, which is the slowest call. For a chart with a single
// axis, such as a histogram, pass that axis twice.
pub fn Dashboard.add_chart(edit self, name: Str, x: Axis, y: Axis) fails Problem {
  claim if fails { identical(self, old self) }

  if @charts.has(name) { fail :name_taken(name) }
  x_id = @column_ids.get(x.column) else fail :no_column(x.column)
  y_id = @column_ids.get(y.column) else fail :no_column(y.column)
  (xs, ys) = @columns.pair(x_id, y_id, @record_count)
  @charts[name] = Chart.new(xs, ys, View { x: x.scale, y: y.scale }, @record_count, @highlighted)
}

// Removes a chart and the selections on it.
pub fn Dashboard.remove_chart(edit self, chart: Str) -> ignorable Change fails Problem {
  claim if fails { identical(self, old self) }

  if not @charts.has(chart) { fail :no_chart(chart) }
  _ = @charts.swap_remove(chart)
  @selections.retain((_, each_selection) => each_selection.chart != chart)
  @refresh_all()
}

// Zooms, pans or resizes a chart, in constant time.
pub fn Dashboard.rescale(edit self, chart: Str, x: Scale, y: Scale) fails Problem {
  // Any scales of the right kinds are taken, and no selection or highlight changes.
  claim succeeds
    == ((old @charts).get(chart) is some(c) and c.view.x.kind == x.kind and c.view.y.kind == y.kind)
  claim if succeeds {
    @charts.get(chart) is some(c) and identical(c.view, View { x, y })
  }

  claim identical(@selections, old @selections) and identical(@highlighted, old @highlighted)
  claim if fails { identical(self, old self) }

  edit target = @charts.get(chart) else fail :no_chart(chart)
  view = View { x, y }
  if not target.can_use(view) { fail :scale_kind_changed }
  target.set_view(view)
}

// Starts a selection, or replaces its shape. Call it for each move of the pointer, with the whole
// shape in the chart's current pixels. A selection that was on another chart moves to this one.
pub fn Dashboard.draw(edit self, name: Str, chart: Str, take shape: Shape) -> ignorable Change
    fails Problem {
  // Drawing one selection never disturbs another.
  claim every other: Text {
    other == name or identical(@selections.get(other), (old @selections).get(other))
  }

  claim if fails { identical(self, old self) }

  target = @charts.get(chart) else fail :no_chart(chart)
  if not shape.is_in_range() { fail :shape_out_of_range }

  if edit @selections.get(name) is some(existing)
      and existing.chart == chart
      and existing.view == target.view {
    is_stale = existing.redraw(target, shape)
    return @refresh(name, is_stale)
  }

  @selections[name] = Selection.new(chart, target, shape, @record_count)
  @refresh(name, @highlighted.every_block(true))
}

// Removes a selection, if there is one.
pub fn Dashboard.clear(edit self, name: Str) -> ignorable Change {
  if @selections.swap_remove(name) is none { Change {} } else { @refresh_all() }
}

// Returns the records that one selection holds, whatever the others do.
pub fn Dashboard.selection(self, name: Str) -> read Mask? { (try @selections.get(name)).caught }

// Returns a selection's shape in its chart's current pixels, to draw or drag it after a zoom.
pub fn Dashboard.outline(self, name: Str) -> Shape? {
  Selection { chart, shape, view, .. } = try @selections.get(name)
  target = @charts.get(chart) else panic("a chart's selections are removed with it")
  shapes.converted(shape, view, target.view)
}

// Brings the highlight up to date after one selection has changed in some blocks.
fn Dashboard.refresh(edit self, name: Str, is_stale: [Bool]) -> Change {
  if @backdrop?.dragged != name {
    @backdrop = Backdrop { dragged: name, words: @combined(except: name) }
  }

  first = (@selections.get(name) else panic("it was just drawn")).caught.words[..]
  second = if @backdrop is some(backdrop) and backdrop.words is some(words) {
    words[..]
  } else {
    first
  }

  change = highlight.refresh(edit @highlighted, Goal { combine: @combine, first, second }, is_stale)
  @follow(change)
  change
}

// Removing a selection can affect any record.
fn Dashboard.refresh_all(edit self) -> Change {
  @backdrop = none
  words = @combined(except: none) else List.filled(@highlighted.words.size, u64(0))
  goal = Goal { combine: @combine, first: words, second: words }
  is_stale = @highlighted.every_block(true)
  change = highlight.refresh(edit @highlighted, goal, is_stale)
  @follow(change)
  change
}

// Returns the words of the selections combined, or none if there are no selections to combine.
fn Dashboard.combined(self, except: Str?) -> List<u64>? {
  var total: List<u64>? = none
  for name, each_selection in @selections {
    if except == name { continue }
    if edit total is some(words) {
      @combine.add_to(edit words, each_selection.caught.words)
    } else {
      total = each_selection.caught.words
    }
  }

  total
}

// Brings the charts' counts and the recent coordinates up to date after a change of the highlight.
fn Dashboard.follow(edit self, change: Change) {
  if change.entered.is_empty() and change.left.is_empty() { return }
  is_kept = @recent.keep(change, @charts)
  for _, edit chart in @charts {
    if is_kept { chart.add_to_count(@recent.gain(chart)) } else { chart.recount(@highlighted) }
  }
}

pub fn Dashboard.counts(self, chart: Str) -> Counts fails Problem {
  @chart_named(chart).counts(@highlighted)
}

// Returns the highlighted records that a chart can show, in ascending order, with their positions.
pub fn Dashboard.highlights(self, chart: Str) -> Positions fails Problem {
  target = @chart_named(chart)
  target.positions(target.shown.list_shared(@highlighted))
}

// Returns every record that a chart can show, in ascending order, with its position. That includes
// those that are zoomed out of view.
pub fn Dashboard.positions(self, chart: Str) -> Positions fails Problem {
  target = @chart_named(chart)
  target.positions(target.shown.list())
}

// Returns those of the records that a chart can show, in the same order, with their positions.
pub fn Dashboard.positions_of(self, chart: Str, records: [Record]) -> Positions fails Problem {
  target = @chart_named(chart)
  if @recent.positions(target, records) is some(found) { return found }
  if mask.first_beyond(records, @record_count) is some(bad) { fail :no_record(bad) }
  target.positions(if target.shows_all() { records.list() } else { target.shown.filter(records) })
}

fn Dashboard.chart_named(self, name: Str) -> read Chart fails Problem {
  @charts.get(name) else fail :no_chart(name)
}
