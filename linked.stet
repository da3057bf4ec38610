// Keeps selections and histograms consistent among charts of the same records.

pub module

part proofs/linked

import ./backdrop { Backdrop, Cause, Selections, are_lit, differ_only_in }
import ./chart as charts { Chart, look_alike }
import ./counting
import ./grid as grids { Grid }
import ./highlight
import ./histogram as histograms { Call, Histogram, list_changes }
import ./mask
import ./recent { Recent }
import ./scale { View }
import ./selection as selections { Selection }
import ./shape as shapes
import ./source { Source }
import ./table { Columns }
import ./tally

pub type Record = mask.Record
pub type Mask = mask.Mask
pub type Point = shapes.Point
pub type Shape = shapes.Shape
pub type Scale = scale.Scale
pub type ScaleKind = scale.Kind
pub type ScaleError = scale.ScaleError
pub type Combine = highlight.Combine
pub type Change = highlight.Change
pub type Counts = charts.Counts
pub type Positions = charts.Positions
pub type Edges = grids.Edges
pub type EdgeError = grids.EdgeError
pub type Tally = tally.Tally
pub type Tallies = tally.Tallies

// A column's name, and the scale that draws it.
pub data Axis { column: Text, scale: Scale }

// Why a call was refused. A call that's refused changes nothing.
pub type Problem =
  | bad_record_count(Int)
  | wrong_column_size(Int)
  | name_taken(Text)
  | no_column(Text)
  | no_chart(Text)
  | no_record(Record)
  | scale_kind_changed
  | shape_out_of_range
  | no_histogram(Text)
  | no_bin(Int)
  | bad_edges(EdgeError)
  | no_selection(Text)

Problem is Shown {
  fn text(self) -> Text {
    match self {
      :bad_record_count(count) => "a dashboard holds 0 to {max_records} records, not {count}"
      :wrong_column_size(size) => "a column needs one value for each record, and has {size}"
      :name_taken(name) => "the name {name} is in use"
      :no_column(name) => "there's no column named {name}"
      :no_chart(name) => "there's no chart named {name}"
      :no_record(record) => "there's no record {record}"
      :scale_kind_changed => "a chart's scales can't change their kind"
      :shape_out_of_range => "a shape's pixels have to be numbers within {shapes.max_pixel} of zero"
      :no_histogram(name) => "there's no histogram named {name}"
      :no_bin(bin) => "there's no bin {bin}"
      :bad_edges(reason) => "{reason}"
      :no_selection(name) => "there's no selection named {name}"
    }
  }
}

// A Record has 32 bits.
const max_records = 1 << 32

// Columns, charts, selections and histograms each have their own set of names.
pub type Dashboard {
  pub readonly record_count: Size,
  pub readonly combine: Combine,
  pub readonly highlighted: Mask,
  column_ids: Map<Text, Int> = Map(),
  columns: Columns = Columns.new(),
  charts: Map<Text, Chart> = Map(),
  selections: Selections = Map(),
  histograms: Map<Text, Histogram> = Map(),
  backdrop: Backdrop = Backdrop.new(),
  recent: Recent = Recent.new(),
}
  // The highlight holds just the records that the selections, combined, light up.
  claim are_lit(@highlighted.words, @combine, @selections, except: none, off_chart: none)
  claim @record_count <= max_records and mask.is_below(@highlighted.words, @record_count)
  claim @highlighted.is_counted() and @highlighted.words.size == (@record_count + 63) / 64
  claim @backdrop.is_current(@combine, @selections, off_chart: none)

  // Each shape is one that `draw` takes.
  claim every _, one in @selections {
    if one.region is :drawn(shape, _) { shape.is_in_range() }
  }

  // No selection holds a record that its chart can't show.
  claim every _, one in @selections { @charts.get(one.chart) is some(chart) and one.fits(chart) }
  claim every _, chart in @charts {
    chart.size == @record_count and @columns.has(chart.x.column) and @columns.has(chart.y.column)
  }

  // A column keeps the values that it was given.
  claim @columns.have_size(@record_count) and every _, id in @column_ids { @columns.has_id(id) }
  claim every pub method {
    @columns.keep_values(old @columns, @record_count)
      and every name, id in old @column_ids { @column_ids.get(name) == id }
  }

  // Each chart's running count of the highlighted records that it shows is right.
  claim every _, chart in @charts { chart.has_counted(@highlighted.words) }

  // A histogram has each record in the right group, and each of its counts is what a recount finds.
  claim every _, one in @histograms { @charts.get(one.chart) is some(chart) and one.fits(chart) }
  claim every _, one in @histograms { one.has_counted(@highlighted.words, @combine, @selections) }

  // What's kept of the last change is about this dashboard's records and columns.
  claim @recent.change.is_below(@record_count)
  claim every kept in @recent.sources { @columns.has(kept.column) }

  // Its records, and how its selections combine, are those that it was made with.
  claim every pub method {
    @record_count == old @record_count and @combine == old @combine
  }

  // Any other call has no change to report, so it mustn't make one.
  claim every pub method except [draw, pick, invert, clear, remove_chart] {
    identical(@selections, old @selections) and identical(@highlighted, old @highlighted)
  }

  // No other call, such as a zoom, alters a count or a list of changed bins.
  claim every pub method except [
    draw,
    pick,
    invert,
    clear,
    remove_chart,
    add_histogram,
    set_edges,
    remove_histogram,
  ] { identical(@histograms, old @histograms) }

// The source is the named column.
spec fn Dashboard.feeds(self, column: Text, source: Source) -> Bool {
  @column_ids.get(column) is some(id) and every record in 0..@record_count {
    identical(source.column.value(record), @columns.value(id, record))
  }
}

// There's such a chart, and a histogram on it may have these edges.
spec fn Dashboard.accepts(self, chart: Text, edges: Edges) -> Bool {
  @charts.get(chart) is some(target) and edges.suit(target.view.x.kind, target.view.y.kind)
}

pub fn Dashboard.new(record_count: Int, combine: Combine = :intersection) -> Dashboard
    fails Problem {
  claim succeeds == (0 <= record_count <= 1 << 32)
  claim if succeeds {
    result.record_count == record_count and result.combine == combine
  }

  claim if succeeds { result.charts.is_empty() and result.selections.is_empty() }

  if not 0 <= record_count <= max_records { fail :bad_record_count(record_count) }
  Dashboard { record_count, combine, highlighted: Mask.new(record_count) }
}

// Adds a value for each record. Use NaN for one that's missing.
pub fn Dashboard.add_column(edit self, name: Str, take values: List<F64>) fails Problem {
  claim succeeds == (not (old @column_ids).has(name) and (old values).size == @record_count)
  claim if succeeds {
    @column_ids.get(name) is some(id)
      and every record, value in old values { identical(@columns.value(id, record), value) }
  }

  claim identical(@charts, old @charts)
  claim if fails { identical(self, old self) }

  if @column_ids.has(name) { fail :name_taken(name) }
  if values.size != @record_count { fail :wrong_column_size(values.size) }
  @column_ids[name] = @columns.add(values)
}

// Adds a chart and indexes its records, which is the slowest call. For a chart with a single
// axis, such as a histogram, pass that axis twice.
pub fn Dashboard.add_chart(edit self, name: Str, x: Axis, y: Axis) fails Problem {
  claim succeeds
    == (not (old @charts).has(name) and @column_ids.has(x.column) and @column_ids.has(y.column))
  claim if succeeds {
    @charts.get(name) is some(added)
      and identical(added.view, View { x: x.scale, y: y.scale })
      and @feeds(x.column, added.x)
      and @feeds(y.column, added.y)
  }

  claim every other: Text {
    other == name or identical(@charts.get(other), (old @charts).get(other))
  }

  claim if fails { identical(self, old self) }

  if @charts.has(name) { fail :name_taken(name) }
  x_id = @column_ids.get(x.column) else fail :no_column(x.column)
  y_id = @column_ids.get(y.column) else fail :no_column(y.column)
  (xs, ys) = @columns.pair(x_id, y_id, @record_count)
  @charts[name] = Chart.new(xs, ys, View { x: x.scale, y: y.scale }, @record_count, @highlighted)
}

// Removes a chart, and the selections and histograms on it.
pub fn Dashboard.remove_chart(edit self, chart: Str) -> ignorable Change fails Problem {
  claim succeeds == (old @charts).has(chart) and not @charts.has(chart)
  claim every name, was in old @charts {
    name == chart or (@charts.get(name) is some(now) and now.looks_like(was))
  }

  claim if succeeds {
    every name: Text {
      if (old @selections).get(name)?.chart == chart {
        not @selections.has(name)
      } else {
        identical(@selections.get(name), (old @selections).get(name))
      }
    }
  }

  claim if succeeds {
    every name: Text {
      if (old @histograms).get(name) is some(was) and was.chart != chart {
        @histograms.get(name) is some(now) and now.follows(was)
      } else {
        not @histograms.has(name)
      }
    }
  }

  claim if succeeds { result.leads(old @highlighted.words, @highlighted.words) }
  claim if fails { identical(self, old self) }

  if not @charts.has(chart) { fail :no_chart(chart) }
  @apply(:remove_chart(chart))
}

// Zooms, pans or resizes a chart, in constant time.
pub fn Dashboard.rescale(edit self, chart: Str, x: Scale, y: Scale) fails Problem {
  // Any scales of the right kinds are taken, and no selection or highlight changes.
  claim succeeds
    == ((old @charts).get(chart) is some(c) and c.view.x.kind == x.kind and c.view.y.kind == y.kind)
  claim if succeeds {
    @charts.get(chart) is some(c) and identical(c.view, View { x, y })
  }

  claim identical(@selections, old @selections) and identical(@highlighted, old @highlighted)

  // Nor do the chart's counts, the records that it shows, or any other chart.
  claim if succeeds { @counts(chart) == (old self).counts(chart) }
  claim if succeeds { @charts[chart].has_records_of((old @charts)[chart]) }
  claim every other: Text {
    other == chart or identical(@charts.get(other), (old @charts).get(other))
  }

  claim if fails { identical(self, old self) }

  edit target = @charts.get(chart) else fail :no_chart(chart)
  view = View { x, y }
  if not target.can_use(view) { fail :scale_kind_changed }
  target.set_view(view)
}

// Adds a histogram or a heat map to a chart, and counts its records.
pub fn Dashboard.add_histogram(edit self, name: Str, chart: Str, take edges: Edges) fails Problem {
  claim succeeds == (not (old @histograms).has(name) and @accepts(chart, old edges))
  claim if succeeds {
    @histograms.get(name) is some(added) and added.is_new(chart, old edges)
  }

  claim every other: Text {
    other == name or identical(@histograms.get(other), (old @histograms).get(other))
  }

  claim identical(@charts, old @charts)
  claim if fails { identical(self, old self) }

  if @histograms.has(name) { fail :name_taken(name) }
  @histograms[name] = @new_histogram(chart, edges)
}

// Replaces all of a histogram's edges, and counts its records again.
pub fn Dashboard.set_edges(edit self, histogram: Str, take edges: Edges) fails Problem {
  claim succeeds
    == ((old @histograms).get(histogram) is some(was) and @accepts(was.chart, old edges))
  claim if succeeds {
    @histograms.get(histogram) is some(now)
      and now.is_new((old @histograms)[histogram].chart, old edges)
  }

  claim every other: Text {
    other == histogram or identical(@histograms.get(other), (old @histograms).get(other))
  }

  claim identical(@charts, old @charts)
  claim if fails { identical(self, old self) }

  @histograms[histogram] = @new_histogram(@histogram_named(histogram).chart, edges)
}

fn Dashboard.new_histogram(self, chart: Str, take edges: Edges) -> Histogram fails Problem {
  claim succeeds == @accepts(chart, old edges)
  claim if succeeds {
    result.is_new(chart, old edges) and result.fits(@charts[chart])
  }

  claim if succeeds {
    result.has_counted(@highlighted.words, @combine, @selections)
  }

  target = @chart_named(chart)
  grid = Grid.new(edges, target.view) catch reason { fail :bad_edges(reason) }
  Histogram.new(chart, target, grid, @highlighted, @combine, @selections)
}

pub fn Dashboard.remove_histogram(edit self, histogram: Str) fails Problem {
  claim succeeds == (old @histograms).has(histogram) and not @histograms.has(histogram)
  claim every other: Text {
    other == histogram or identical(@histograms.get(other), (old @histograms).get(other))
  }

  claim identical(@charts, old @charts)
  claim if fails { identical(self, old self) }

  if not @histograms.has(histogram) { fail :no_histogram(histogram) }
  @histograms.swap_remove(histogram)
}

// Starts a selection, or replaces its shape. Call it for each move of the pointer, with the whole
// shape in the chart's current pixels. A selection that was on another chart moves to this one.
// One that's inverted stays so, unless it moves. Drawing a selection's own `outline` on its own
// chart leaves it as it was.
pub fn Dashboard.draw(edit self, name: Str, chart: Str, take shape: Shape) -> ignorable Change
    fails Problem {
  spec is_grab =
    (old @selections).get(name)?.chart == chart and (old self).outline(name) == old shape

  // Any shape that's in range is taken, and a new one is kept with the view that it was drawn in.
  claim succeeds == ((old @charts).has(chart) and (old shape).is_in_range())
  claim if succeeds and not is_grab {
    @selections.get(name) is some(drawn)
      and drawn.chart == chart
      and drawn.region is :drawn(kept, view)
      and identical(kept, old shape)
      and view == @charts[chart].view
  }

  // Grabbing a selection without moving it changes nothing, and leaves no bin to repaint.
  claim if succeeds and is_grab {
    identical(@selections, old @selections)
      and identical(@highlighted, old @highlighted)
      and result == (Change {})
      and every _, one in @histograms { one.tallies.changed.is_empty() }
  }

  // It's inverted just if it was before, on this chart.
  claim if succeeds {
    @selections[name].is_inverted
      == ((old @selections).get(name) is some(was) and was.chart == chart and was.is_inverted)
  }

  // Drawing one selection never disturbs another, or moves anything on a chart.
  claim look_alike(old @charts, @charts)
  claim every other: Text {
    other == name or identical(@selections.get(other), (old @selections).get(other))
  }

  claim if succeeds { result.leads(old @highlighted.words, @highlighted.words) }
  claim if succeeds { list_changes(old @histograms, @histograms) }
  claim if fails { identical(self, old self) }

  if not @charts.has(chart) { fail :no_chart(chart) }
  if not shape.is_in_range() { fail :shape_out_of_range }

  // After a zoom, the outline's pixels may not say which side of a border a record was on.
  if @is_unmoved(name, chart, shape) {
    @change_nothing()
  } else {
    @apply(:draw(name, chart, shape))
  }
}

// Whether a shape is just a selection's own outline, on its own chart.
fn Dashboard.is_unmoved(self, name: Str, chart: Str, shape: Shape) -> Bool {
  @selections.get(name)?.chart == chart and @outline(name) == shape
}

// Starts or replaces a selection with the records of two of a histogram's bins and those between
// them. On a heat map, the two are opposite corners of a rectangle.
pub fn Dashboard.pick(edit self, name: Str, histogram: Str, a: Int, b: Int) -> ignorable Change
    fails Problem {
  // Any two of its bins are taken, and the selection has just the records of their rectangle.
  claim succeeds
    == ((old @histograms).get(histogram) is some(one)
      and 0 <= a < one.grid.bin_count
      and 0 <= b < one.grid.bin_count)
  claim if succeeds {
    @selections.get(name) is some(picked)
      and (old @histograms).get(histogram) is some(one)
      and picked.chart == one.chart
      and not picked.is_inverted
      and one.is_rectangle(picked.caught.words, a, b)
  }

  // Picking one selection never disturbs another, or moves anything on a chart.
  claim look_alike(old @charts, @charts)
  claim every other: Text {
    other == name or identical(@selections.get(other), (old @selections).get(other))
  }

  claim if succeeds { result.leads(old @highlighted.words, @highlighted.words) }
  claim if succeeds { list_changes(old @histograms, @histograms) }
  claim if fails { identical(self, old self) }

  target = @histogram_named(histogram)
  if not 0 <= a < target.grid.bin_count { fail :no_bin(a) }
  if not 0 <= b < target.grid.bin_count { fail :no_bin(b) }

  selected = target.pick(a, b)
  proof histograms.rectangle_is_shown(target, @charts[target.chart], selected, a, b)
  @apply(:pick(name, selected))
}

// Swaps a selection's records for the others that its chart can show. Its outline stays the same.
pub fn Dashboard.invert(edit self, name: Str) -> ignorable Change fails Problem {
  claim succeeds == (old @selections).has(name)
  claim if succeeds {
    @selections.get(name) is some(now)
      and now.is_inverse_of((old @selections)[name], @charts[now.chart])
  }

  // Inverting one selection never disturbs another, or moves anything on a chart.
  claim look_alike(old @charts, @charts)
  claim every other: Text {
    other == name or identical(@selections.get(other), (old @selections).get(other))
  }

  claim if succeeds { result.leads(old @highlighted.words, @highlighted.words) }
  claim if succeeds { list_changes(old @histograms, @histograms) }
  claim if fails { identical(self, old self) }

  if not @selections.has(name) { fail :no_selection(name) }
  @apply(:invert(name))
}

// Removes a selection, if there is one.
pub fn Dashboard.clear(edit self, name: Str) -> ignorable Change {
  claim not @selections.has(name) and look_alike(old @charts, @charts)
  claim every other: Text {
    other == name or identical(@selections.get(other), (old @selections).get(other))
  }

  claim result.leads(old @highlighted.words, @highlighted.words)
  claim list_changes(old @histograms, @histograms)

  if @selections.has(name) { @apply(:clear(name)) } else { @change_nothing() }
}

// A call that changes the selections, once it has been accepted.
type Action =
  | draw(Str, Str, Shape)  // The selection's name comes first, and then the chart's.
  | pick(Str, Selection)
  | invert(Str)
  | clear(Str)
  | remove_chart(Str)

// Every change to the selections is made here, and followed by all that depends on them. The two
// halves can't be separate methods, since the dashboard's claims don't hold between them.
fn Dashboard.apply(edit self, take action: Action) -> Change {
  proved require @allows(action)
  claim (old action).leads(old @selections, @selections, @charts)
  claim (old action).keeps_charts(old @charts, @charts)
  claim (old action).keeps_histograms(old @histograms, @histograms)
  claim result.leads(old @highlighted.words, @highlighted.words)

  var cause: Cause = :other
  match take action {
    :draw(name, chart, shape) =>
      cause = set_shape(edit @selections, name, chart, @charts[chart], shape)
    :pick(name, selected) => @selections[name] = selected
    :invert(name) => {
      edit one = @selections[name]
      one.invert(@charts[one.chart])
    }
    :clear(name) => _ = @selections.swap_remove(name)
    :remove_chart(chart) => {
      _ = @charts.swap_remove(chart)
      @selections.retain((_, each_selection) => each_selection.chart != chart)
      @histograms.retain((_, histogram) => histogram.chart != chart)
    }
  }

  change = @backdrop.refresh(
    edit @highlighted,
    @combine,
    @selections,
    off_chart: none,
    cause: cause,
    before: proof_only(old @selections),
  )
  proof highlight_is_below(@highlighted.words, @combine, @selections, @charts, @record_count)
  proof highlight.stays_below(change, old @highlighted.words, @highlighted.words, @record_count)
  is_kept = @recent.keep(change, @charts)
  counting.follow(
    edit @charts,
    change,
    @highlighted,
    @recent,
    is_kept,
    proof_only(old @highlighted.words),
  )
  prove every _, one in @histograms { @charts.get(one.chart) is some(own) and one.fits(own) }
  spec call = Call.of(old @selections, old @highlighted, @highlighted)
  histograms.follow(edit @histograms, change, @combine, @selections, cause, proof_only(call))
  change
}

// Drags a selection to a shape if it was last drawn in this view of this chart, and otherwise
// starts it afresh. Either way, one that's inverted stays so unless it comes from another chart.
fn set_shape(
  edit all: Selections,
  name: Str,
  chart_name: Str,
  chart: Chart,
  take shape: Shape,
) -> Cause {
  from name
  claim result is not :other and result.leads(old all, all)
  claim is_redrawn(all.get(name), (old all).get(name), chart_name, chart.view, old shape)
  claim if (old all).get(name) is not some(was) or was.chart != chart_name or was.fits(chart) {
    all[name].fits(chart)
  }

  if edit all.get(name) is some(existing)
      and existing.chart == chart_name
      and existing.is_drawn_in(chart.view) {
    return :drag(name, existing.redraw(chart, shape))
  }

  var fresh = Selection.new(chart_name, chart, shape, chart.size)
  if all.get(name) is some(was) and was.chart == chart_name and was.is_inverted {
    fresh.invert(chart)
  }

  proof view_equals_itself(chart.view)
  all[name] = fresh
  :fresh_shape(name)
}

// Ends a call that was accepted, but that leaves the selections as they were.
fn Dashboard.change_nothing(edit self) -> Change {
  proof highlight.nothing_changed(@highlighted.words)
  histograms.forget_changes(edit @histograms, @highlighted.words, @combine, @selections)
  Change {}
}

// Returns the records that one selection holds, whatever the others do.
pub fn Dashboard.selection(self, name: Str) -> read Mask? {
  // This is the very mask that goes into the highlight.
  claim (result is not none) == @selections.has(name)
  claim if result is some(caught) { identical(caught, @selections[name].caught) }

  // No shape catches a record that its chart can't show.
  claim if result is some(caught) {
    every record: Record {
      if caught.has(record) {
        record < @record_count and @charts[@selections[name].chart].shows(record)
      }
    }
  }

  one = try @selections.get(name)
  proof caught_is_shown(one, @charts[one.chart])
  one.caught
}

// Returns whether a selection holds what's outside its outline, or none if it doesn't exist.
pub fn Dashboard.is_inverted(self, name: Str) -> Bool? {
  claim (result is not none) == @selections.has(name)
  claim if result is some(answer) { answer == @selections[name].is_inverted }

  @selections.get(name)?.is_inverted
}

// Returns a selection's shape in its chart's current pixels, to draw or drag it after a zoom.
pub fn Dashboard.outline(self, name: Str) -> Shape? {
  // Each selection has one, and `draw` takes that of a box, a range or picked bins.
  claim (result is not none) == @selections.has(name)
  claim if result is some(outline) {
    @selections[name].region is :drawn(:lasso(_), _) or outline.is_in_range()
  }

  // A zoom doesn't change what it goes around.
  claim if result is some(outline) and @selections.get(name) is some(one) {
    if one.region is :drawn(shape, view) {
      shapes.is_outline_of(outline, shape, view, @charts[one.chart].view)
    }
  }

  Selection { chart, region, .. } = try @selections.get(name)
  target = @charts.get(chart) else panic("a chart's selections are removed with it")
  match region {
    :drawn(shape, view) => shapes.converted(shape, view, target.view)
    :picked(extent) => extent.outline(target.view)
  }
}

pub fn Dashboard.counts(self, chart: Str) -> Counts fails Problem {
  // `positions` and `highlights` claim the same numbers for the records that they list.
  claim succeeds == @charts.has(chart)
  claim if succeeds {
    result.shown == @charts[chart].shown.count and result.shown + result.unshown == @record_count
  }

  claim if succeeds {
    result.highlighted_shown == @charts[chart].overlap(@highlighted.words)
  }

  claim if succeeds {
    result.highlighted_shown + result.highlighted_unshown == @highlighted.count
  }

  @chart_named(chart).counts(@highlighted)
}

// Lends a histogram's counts, in constant time.
pub fn Dashboard.histogram(self, name: Str) -> read Tallies fails Problem {
  claim succeeds == @histograms.has(name)
  claim if succeeds { identical(result, @histograms[name].tallies) }

  // Each way of reading it gives the right group.
  claim if succeeds and @histograms.get(name) is some(one) {
    result.bins().size == one.grid.bin_count
      and (every bin, own in result.bins() { own.total == one.groups.list().count_of(bin) })
      and result.outside().total == one.groups.list().count_of(one.grid.bin_count)
      and result.unshown().total == one.groups.list().count_of(one.grid.bin_count + 1)
  }

  @histogram_named(name).tallies
}

// Returns the highlighted records that a chart can show, in ascending order, with their positions.
pub fn Dashboard.highlights(self, chart: Str) -> Positions fails Problem {
  claim succeeds == @charts.has(chart)
  claim if succeeds {
    every record: Record {
      result.records.has(record)
        == (record < @record_count and @highlighted.has(record) and @charts[chart].shows(record))
    }
  }

  claim if succeeds {
    mask.is_ascending(result.records) and @charts[chart].draws(result.records, result.xs, result.ys)
  }

  claim if succeeds {
    result.records.size == @charts[chart].overlap(@highlighted.words)
  }

  target = @chart_named(chart)
  proof mask.shared_records(target.shown.words, @highlighted.words)
  target.positions(target.shown.list_shared(@highlighted))
}

// Returns every record that a chart can show, in ascending order, with its position. That includes
// those that are zoomed out of view.
pub fn Dashboard.positions(self, chart: Str) -> Positions fails Problem {
  claim succeeds == @charts.has(chart)
  claim if succeeds {
    every record: Record {
      result.records.has(record) == (record < @record_count and @charts[chart].shows(record))
    }
  }

  claim if succeeds { result.records.size == @charts[chart].shown.count }
  claim if succeeds {
    mask.is_ascending(result.records) and @charts[chart].draws(result.records, result.xs, result.ys)
  }

  target = @chart_named(chart)
  target.positions(target.shown.list())
}

// Returns those of the records that a chart can show, in the same order, with their positions.
pub fn Dashboard.positions_of(self, chart: Str, records: [Record]) -> Positions fails Problem {
  claim succeeds == (@charts.has(chart) and records.all(record => record < @record_count))
  claim if succeeds {
    result.records == @charts[chart].shown_of(records)
      and @charts[chart].draws(result.records, result.xs, result.ys)
  }

  target = @chart_named(chart)
  if @recent.positions(target, records) is some(found) { return found }
  if mask.first_beyond(records, @record_count) is some(bad) { fail :no_record(bad) }
  proof charts.all_are_shown(target, records)
  target.positions(if target.shows_all() { records.list() } else { target.shown.filter(records) })
}

fn Dashboard.chart_named(self, name: Str) -> read Chart fails Problem {
  @charts.get(name) else fail :no_chart(name)
}

fn Dashboard.histogram_named(self, name: Str) -> read Histogram fails Problem {
  @histograms.get(name) else fail :no_histogram(name)
}
