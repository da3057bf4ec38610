import random
import ./helpers { held, strip_of }
import ./plain
import ./samples

const nan = F64.nan()

fn linear() -> Scale { Scale.linear((0.0, 10.0), (0.0, 100.0)) }
fn log() -> Scale { Scale.log((1.0, 1000.0), (0.0, 300.0)) }

// "sizes" can't show record 4, and "prices" can't show record 1.
fn shop(combine: Combine = :intersection) -> Dashboard {
  var board = Dashboard.new(5, combine)
  board.add_column("width", [1.0, 2.0, 3.0, 4.0, 5.0])
  board.add_column("height", [5.0, 4.0, 3.0, 2.0, nan])
  board.add_column("price", [1.0, 0.0, 10.0, 100.0, 1000.0])
  width = Axis { column: "width", scale: linear() }
  board.add_chart("sizes", width, Axis { column: "height", scale: linear() })
  board.add_chart("prices", width, Axis { column: "price", scale: log() })
  board
}

test "a chart places the records that it can show" {
  expect shop().positions("prices") == Positions {
    records: [0, 2, 3, 4],
    xs: [10.0, 30.0, 40.0, 50.0],
    ys: [0.0, 100.0, 200.0, 300.0],
  }

  expect shop().positions_of("sizes", [3, 4, 0])
    == Positions { records: [3, 0], xs: [40.0, 10.0], ys: [20.0, 50.0] }
}

test "records that are zoomed out of view keep a position" {
  var board = shop()
  board.rescale("sizes", Scale.linear((2.0, 3.0), (0.0, 100.0)), linear())
  expect board.positions("sizes").xs == [-100.0, 0.0, 100.0, 200.0]
}

test "bad columns, charts and records are refused" {
  var board = shop()
  width = Axis { column: "width", scale: linear() }
  depth = Axis { column: "depth", scale: linear() }
  expect Dashboard.new(each(-1, max_records + 1)) fails :bad_record_count(_)
  expect board.add_column("depth", [1.0]) fails :wrong_column_size(1)
  expect board.add_column("width", List.filled(5, 0.0)) fails :name_taken("width")
  expect board.add_chart("sizes", width, width) fails :name_taken("sizes")
  expect board.add_chart("new", width, depth) fails :no_column("depth")
  expect board.positions("new") fails :no_chart("new")
  expect board.positions_of("sizes", [5]) fails :no_record(5)
  expect board.rescale("sizes", linear(), log()) fails :scale_kind_changed
  expect board.positions("sizes") == shop().positions("sizes")
}

test "a drag reports what entered and left" {
  var board = shop()
  expect board.draw("brush", "sizes", :x_range(10.0, 20.0)) == Change { entered: [0, 1] }
  expect board.draw("brush", "sizes", :x_range(20.0, 40.0)) == Change { entered: [2, 3], left: [0] }
  expect board.draw("brush", "sizes", :x_range(19.0, 41.0)) == Change {}
  expect board.highlighted.has(1) and not board.highlighted.has(each(0, 5, 1000))
  expect board.clear("brush") == Change { left: [1, 2, 3] }
  expect board.clear("brush") == Change {} and board.selection("brush") is none
}

test "selections keep their own masks, and combine as the dashboard says" {
  combine = each(Combine.all)
  var board = shop(combine)
  board.draw("narrow", "sizes", :x_range(0.0, 30.0))
  board.draw("dear", "prices", :y_range(100.0, 300.0))
  expect held(board, "narrow") == [0, 1, 2]
  expect held(board, "dear") == [2, 3, 4]
  expect board.highlighted.list() == if combine == :union { [0, 1, 2, 3, 4] } else { [2] }
}

test "a range doesn't catch a record that the chart's other scale can't show" {
  var board = shop()
  expect board.draw("brush", "prices", :x_range(-1e150, 1e150)).entered == [0, 2, 3, 4]
  expect board.draw("brush", "sizes", :x_range(-1e150, 1e150)) == Change { entered: [1], left: [4] }
}

test "a record that a chart can't show is counted there, and lights up elsewhere" {
  var board = shop()
  board.draw("brush", "sizes", :x_range(10.0, 30.0))
  expect board.highlights("sizes").records == [0, 1, 2]
  expect board.highlights("prices")
    == Positions { records: [0, 2], xs: [10.0, 30.0], ys: [0.0, 100.0] }
  expect board.counts("prices")
    == Counts { shown: 4, unshown: 1, highlighted_shown: 2, highlighted_unshown: 1 }
}

test "removing a chart removes its selections" {
  var board = shop()
  board.draw("narrow", "sizes", :x_range(0.0, 30.0))
  board.draw("dear", "prices", :y_range(100.0, 300.0))
  expect board.remove_chart("sizes") == Change { entered: [3, 4] }
  expect board.selection("narrow") is none
  expect board.remove_chart("sizes") fails :no_chart("sizes")
}

test "a zoom moves a selection's outline and highlights, and keeps its records" {
  var board = shop()
  board.draw("brush", "prices", :box(Point { x: 25.0, y: 100.0 }, Point { x: 40.0, y: 200.0 }))
  board.rescale(
    "prices",
    Scale.linear((3.5, 4.5), (0.0, 10.0)),
    Scale.log((10.0, 100.0), (50.0, 0.0)),
  )
  expect board.highlights("prices")
    == Positions { records: [2, 3], xs: [-5.0, 5.0], ys: [50.0, 0.0] }

  outline: Shape = :box(Point { x: -10.0, y: 50.0 }, Point { x: 5.0, y: 0.0 })
  expect board.outline("brush") == outline and board.outline("other") is none
  expect board.draw("brush", "prices", outline) == Change {}
}

test "every kind of outline follows a resize, and comes back exactly" {
  cases: List<(Shape, Shape)> = [
    (:x_range(0.1, 50.0), :x_range(0.2, 100.0)),
    (:y_range(10.0, 100.0), :y_range(90.0, 0.0)),
    (:lasso([Point { x: 10.0, y: 30.0 }]), :lasso([Point { x: 20.0, y: 70.0 }])),
  ]

  (drawn, resized) = cases[each(0..3)]
  var board = shop()
  board.draw("brush", "sizes", drawn)
  board.rescale(
    "sizes",
    Scale.linear((0.0, 10.0), (0.0, 200.0)),
    Scale.linear((0.0, 10.0), (100.0, 0.0)),
  )
  expect board.outline("brush") == resized
  board.rescale("sizes", linear(), linear())
  expect board.outline("brush") == drawn
}

fn Dashboard.rescale_strip(edit self, along: Scale) { @rescale("strip", along, along) }

test "an outline that reaches beyond a huge domain follows a resize" {
  huge = 2.0.powi(1013)
  var board = strip_of([huge], Scale.linear((0.0, huge), (0.0, 800.0)))
  board.draw("brush", "strip", :lasso([Point { x: 2400.0, y: -2400.0 }]))
  board.rescale_strip(Scale.linear((0.0, huge), (0.0, 400.0)))
  expect board.outline("brush") == :lasso([Point { x: 1200.0, y: -1200.0 }])
}

test "a range that's as wide as can be is still draggable after a zoom" {
  var board = strip_of([1.0, 2.0, 3.0], linear())
  board.draw("brush", "strip", :x_range(15.0, 1e150))
  board.rescale_strip(Scale.linear((0.0, 5.0), (0.0, 100.0)))
  outline = board.outline("brush") else panic("it was drawn")
  expect board.draw("brush", "strip", outline) == Change {} and outline == :x_range(30.0, 1e150)
}

test "after a resize, dragging one end of a range keeps the records on the other" {
  (wide, narrow) = (Scale.linear((0.0, 7.0), (0.0, 900.0)), Scale.linear((0.0, 7.0), (0.0, 719.0)))
  var board = strip_of([1.0, 2.0, 3.0, 4.0], wide)
  board.draw("brush", "strip", :x_range(wide.position(2.0) else panic("it's shown"), 400.0))
  board.rescale_strip(narrow)
  some(:x_range(left, _)) = board.outline("brush") else panic("it was drawn")
  expect board.draw("brush", "strip", :x_range(left, 500.0)) == Change { entered: [3] }
}

test "after a resize, dragging one end of a range adds no record that was just outside the other" {
  var board = strip_of([2.3, 3.0], Scale.linear((0.0, 10.0), (0.0, 700.0)))
  expect board.draw("brush", "strip", :x_range(161.0, 400.0)).entered == [1]
  board.rescale_strip(Scale.linear((0.0, 10.0), (0.0, 800.0)))
  some(:x_range(left, _)) = board.outline("brush") else panic("it was drawn")
  expect board.draw("brush", "strip", :x_range(left, 500.0)) == Change {}
}

test "a tiny lasso catches what it goes around" {
  var board = strip_of([0.0, 1.0], linear())
  path =
    [(-1.0, -1.0), (1.0, -1.0), (0.0, 1.0)].map(((x, y)) => Point { x: 1e-170 * x, y: 1e-170 * y })
  expect board.draw("loop", "strip", :lasso(path)) == Change { entered: [0] }
}

test "a bad shape is refused, and the selection stays" {
  var board = shop()
  board.draw("brush", "sizes", :x_range(10.0, 20.0))
  bad = each(nan, F64.infinity(), -1e151)
  (good, stray) =
    (Point { x: 1.0, y: 1.0 }, each(Point { x: bad, y: 0.0 }, Point { x: 0.0, y: bad }))
  shape: Shape = each(:x_range(stray.x, stray.y), :box(good, stray), :lasso([good, good, stray]))
  expect board.draw("brush", "sizes", shape) fails :shape_out_of_range
  expect board.draw("brush", "new", :x_range(0.0, 1.0)) fails :no_chart("new")
  expect board.highlighted.list() == [0, 1]
}

fn Dashboard.add_plain(edit self, name: Str, model: plain.Chart) {
  View { x, y } = samples.view_of(model)
  (x_column, y_column) = ("x{@column_ids.size}", "y{@column_ids.size}")
  @add_column(x_column, model.xs)
  @add_column(y_column, model.ys)
  @add_chart(name, Axis { column: x_column, scale: x }, Axis { column: y_column, scale: y })
}

fn plain_positions(model: plain.Chart, records: [Record]) -> Positions {
  var positions = Positions { records: [], xs: [], ys: [] }
  for record in records {
    point = model.position(record) else continue
    positions.records.push(record)
    positions.xs.push(point.x)
    positions.ys.push(point.y)
  }

  positions
}

test "positions are the plain ones, across several batches" {
  var rng = random.new(each(0..8)), board = Dashboard.new(9000)
  model = samples.chart(edit rng, 9000)
  board.add_plain("chart", model)
  expect board.positions("chart") == plain_positions(model, plain.records_where(9000, _ => true))
}

// The plain dashboard decides what a shape catches when it's drawn, and never looks at it again.
type PlainSelection { chart: Text, shape: Shape, caught: List<Bool>, is_inverted: Bool = false }

fn PlainSelection.invert(edit self, on: plain.Chart) {
  for record, edit is_caught in @caught {
    is_caught = not is_caught and on.position(record) is not none
  }

  @is_inverted = not @is_inverted
}

// `painted` is what a caller last drew, and `changed` is the bins that it then had to repaint.
type PlainHistogram { bins: plain.Histogram, painted: List<Tally>, changed: List<Int> = [] }

type PlainBoard {
  size: Size,
  combine: Combine,
  charts: Map<Text, plain.Chart> = Map(),
  selections: Map<Text, PlainSelection> = Map(),
  histograms: Map<Text, PlainHistogram> = Map(),
}

fn PlainBoard.highlighted(self) -> List<Record> {
  plain.records_where(@size, record => {
    votes = @selections.count((_, selected) => selected.caught[record])
    votes > 0 and (@combine == :union or votes == @selections.size)
  })
}

// Returns a tally for each bin, and then those of outside and unshown.
fn PlainBoard.recount(self, bins: plain.Histogram) -> List<Tally> {
  lit = Set.of(@highlighted())
  voters = @selections.count((_, one) => one.chart != bins.chart)
  var all = List.filled(bins.bin_count() + 2, Tally {})
  for record in 0..@size {
    at = match bins.group(@charts[bins.chart], record) {
      :bin(bin) => bin
      :outside => all.size - 2
      :unshown => all.size - 1
    }

    all[at].total += 1
    all[at].highlighted += Int(lit.has(Record(record)))
    votes = @selections.count((_, one) => one.chart != bins.chart and one.caught[record])
    all[at].filtered += Int(votes == voters or (@combine == :union and votes > 0))
  }

  all
}

// Follows each call that draws, picks, inverts or clears a selection, or removes a chart.
fn PlainBoard.repaint(edit self) {
  for name in @histograms.keys() {
    now = @recount(@histograms[name].bins)
    edit shown = @histograms[name]
    shown.changed =
      List.filled_by(now.size - 2, bin => bin).filter(bin => now[bin] != shown.painted[bin])
    shown.painted = now
  }
}

fn expect_same_histograms(board: Dashboard, model: PlainBoard) {
  for name in Plot.all.map(plot => plot.name) {
    if model.histograms.get(name) is some(expected) {
      found = board.histogram(name)
      expect found.bins() + [found.outside(), found.unshown()] == model.recount(expected.bins)
      expect found.changed == expected.changed
    } else {
      expect board.histogram(name) fails :no_histogram(_)
    }
  }
}

fn expect_same(board: Dashboard, model: PlainBoard) {
  lit = model.highlighted()
  expect board.highlighted.list() == lit and board.highlighted.count == lit.size

  for name in Brush.all.map(brush => brush.name) {
    expected =
      model.selections.get(name).map(s => plain.records_where(model.size, r => s.caught[r]))
    expect board.selection(name)?.list() == expected
    expect board.selection(name)?.count == expected?.size
    expect board.is_inverted(name) == model.selections.get(name)?.is_inverted
  }

  for name, chart in model.charts {
    positions = plain_positions(chart, lit)
    expect board.highlights(name) == positions

    shown = plain.records_where(model.size, record => chart.position(record) is not none).size
    expect board.counts(name) == Counts {
      shown,
      unshown: model.size - shown,
      highlighted_shown: positions.records.size,
      highlighted_unshown: lit.size - positions.records.size,
    }
  }
}

fn without(records: [Record], others: [Record]) -> List<Record> {
  excluded = Set.of(others)
  records.filter(record => not excluded.has(record))
}

type Brush = red | green | blue
type Panel = top | bottom
type Plot = first | second | third

type Step =
  | draw(Brush, Panel)
  | drag(Brush)
  | grab(Brush)
  | clear(Brush)
  | zoom(Panel)
  | replace_chart(Panel)
  | set_edges(Plot, Panel)
  | remove_histogram(Plot)
  | pick(Brush, Plot)
  | invert(Brush)

// Takes a step in both dashboards, and returns the change that the real one reported.
fn take_step(
  step: Step,
  edit board: Dashboard,
  edit model: PlainBoard,
  edit rng: random.Rng,
) -> Change {
  match step {
    :draw(brush, panel) => {
      shape = samples.new_shape(edit rng, model.charts[panel.name])
      draw_in_both(edit board, edit model, brush, panel.name, shape)
    }
    :drag(brush) => {
      PlainSelection { chart, shape, .. } = copy model.selections.get(brush.name)
        else return Change {}
      moved = samples.dragged(edit rng, model.charts[chart], shape)
      draw_in_both(edit board, edit model, brush, chart, moved)
    }
    :grab(brush) => grab_in_both(edit board, edit model, brush)
    :clear(brush) => {
      _ = model.selections.swap_remove(brush.name)
      model.repaint()
      board.clear(brush.name)
    }
    :zoom(panel) => {
      samples.zoom(edit rng, edit model.charts[panel.name])
      View { x, y } = samples.view_of(model.charts[panel.name])
      board.rescale(panel.name, x, y)
      Change {}
    }
    :replace_chart(panel) => {
      change = board.remove_chart(panel.name)
      model.selections.retain((_, selected) => selected.chart != panel.name)
      model.histograms.retain((_, shown) => shown.bins.chart != panel.name)
      model.repaint()
      model.charts[panel.name] = samples.chart(edit rng, model.size)
      board.add_plain(panel.name, model.charts[panel.name])
      change
    }
    :set_edges(plot, panel) => {
      set_edges_in_both(edit board, edit model, plot.name, panel, edit rng)
      Change {}
    }
    :remove_histogram(plot) => {
      if model.histograms.swap_remove(plot.name) is not none { board.remove_histogram(plot.name) }
      Change {}
    }
    :pick(brush, plot) => pick_in_both(edit board, edit model, brush, plot, edit rng)
    :invert(brush) => invert_in_both(edit board, edit model, brush)
  }
}

fn grab_in_both(edit board: Dashboard, edit model: PlainBoard, brush: Brush) -> Change {
  chart = copy (model.selections.get(brush.name) else return Change {}).chart
  outline = board.outline(brush.name) else panic("it's selected")
  if outline is :lasso(points) and points.any(at => max(at.x.abs(), at.y.abs()) > 1e150) {
    expect board.draw(brush.name, chart, outline) fails :shape_out_of_range
    return Change {}
  }

  draw_in_both(edit board, edit model, brush, chart, outline)
}

fn invert_in_both(edit board: Dashboard, edit model: PlainBoard, brush: Brush) -> Change {
  edit selected = model.selections.get(brush.name) else {
    expect board.invert(brush.name) fails :no_selection(_)
    return Change {}
  }

  selected.invert(model.charts[selected.chart])
  model.repaint()
  outline = board.outline(brush.name)
  change = board.invert(brush.name)
  expect board.outline(brush.name) == outline
  change
}

fn pick_in_both(
  edit board: Dashboard,
  edit model: PlainBoard,
  brush: Brush,
  plot: Plot,
  edit rng: random.Rng,
) -> Change {
  bins = model.histograms.get(plot.name)?.bins else return Change {}
  (a, b) = (rng.below(bins.bin_count()), rng.below(bins.bin_count()))
  change = board.pick(brush.name, plot.name, a, b)
  caught = bins.select(model.charts[bins.chart], a, b)

  // A later drag starts from the outline.
  shape = bins.outline(model.charts[bins.chart], a, b)
  expect board.outline(brush.name) == shape
  model.selections[brush.name] = PlainSelection { chart: bins.chart, shape, caught }
  model.repaint()
  change
}

// Adds the histogram to the panel, unless it's on a chart already.
fn set_edges_in_both(
  edit board: Dashboard,
  edit model: PlainBoard,
  name: Str,
  panel: Panel,
  edit rng: random.Rng,
) {
  chart: Text = model.histograms.get(name)?.bins.chart else panel.name
  bins = samples.histogram(edit rng, chart, model.charts[chart])
  edges = Edges {
    x: if bins.x_edges.is_empty() { none } else { bins.x_edges },
    y: if bins.y_edges.is_empty() { none } else { bins.y_edges },
  }

  if model.histograms.has(name) {
    board.set_edges(name, edges)
  } else {
    board.add_histogram(name, chart, edges)
  }

  model.histograms[name] = PlainHistogram { bins, painted: model.recount(bins) }
}

fn draw_in_both(
  edit board: Dashboard,
  edit model: PlainBoard,
  brush: Brush,
  chart: Str,
  shape: Shape,
) -> Change {
  var drawn = PlainSelection { chart, shape, caught: model.charts[chart].select(shape) }
  if model.selections.get(brush.name) is some(last) and last.chart == chart {
    if board.outline(brush.name) == shape {
      drawn = PlainSelection { ..last, shape }  // A later drag starts from the outline.
    } else if last.is_inverted {
      drawn.invert(model.charts[chart])
    }
  }

  model.selections[brush.name] = drawn
  model.repaint()
  board.draw(brush.name, chart, shape)
}

fn expect_plain_steps(steps: [Step], combine: Combine, size: Size, seed: Int) {
  var rng = random.new(seed)
  var board = Dashboard.new(size, combine), model = PlainBoard { size, combine }

  // Some changes are too large to keep.
  if rng.chance(0.3) { board.recent = Recent.new(limit: 40) }
  for panel in Panel.all {
    model.charts[panel.name] = samples.chart(edit rng, size)
    board.add_plain(panel.name, model.charts[panel.name])
  }

  var last_change = Change {}
  for step in steps {
    before = model.highlighted()
    change = take_step(step, edit board, edit model, edit rng)
    after = model.highlighted()
    expect change == Change { entered: without(after, before), left: without(before, after) }
    expect_same(board, model)
    expect_same_histograms(board, model)

    // A change's positions are kept, and have to be right after a later zoom or new chart too.
    if change != (Change {}) { last_change = change }
    for name, chart in model.charts {
      for records in [last_change.entered, last_change.left, last_change.entered.reversed()] {
        expect board.positions_of(name, records) == plain_positions(chart, records)
      }
    }
  }
}

test "a dashboard agrees with a full recalculation after every step" (
  steps: List<Step>,
  combine: Combine,
  seed: u32,
) {
  expect_plain_steps(steps, combine, [0, 1, 64, 130, 400][seed % 5], seed)
}

test "drags agree with a full recalculation across several shards and pieces" {
  steps: List<Step> = [
    :draw(:red, :top),
    :drag(:red),
    :draw(:green, :bottom),
    :drag(:red),
    :zoom(:bottom),
    :drag(:green),
    :replace_chart(:top),
    :clear(:green),
  ]

  expect_plain_steps(steps, each(Combine.all), 9000, each(0..3))
}

test "inverted selections agree with a full recalculation across several shards" {
  steps: List<Step> = [
    :set_edges(:first, :bottom),
    :draw(:red, :top),
    :invert(:red),
    :drag(:red),
    :draw(:green, :bottom),
    :invert(:green),
    :zoom(:top),
    :drag(:red),
    :drag(:red),
    :invert(:red),
  ]

  expect_plain_steps(steps, each(Combine.all), 9000, each(0..3))
}

test "a selection that's zoomed, grabbed and dragged agrees with a full recalculation" (seed: u32) {
  var steps: List<Step> = [:set_edges(:first, :top), :draw(:green, :bottom)]
  steps.push(each(Step.draw(:red, :top), :pick(:red, :first)))
  if each(false, true) { steps.push(:invert(:red)) }
  steps.append([:zoom(:top), :grab(:red), :zoom(:top), :grab(:red), :drag(:red), :grab(:red)])
  expect_plain_steps(steps, Combine.all[seed % 2], 64, seed)
}

// Most of these steps change the selections, so that histograms live through many changes.
fn busy_steps(count: Size, seed: Int) -> List<Step> {
  var rng = random.new(seed)
  var steps: List<Step> = [:set_edges(:first, :top), :set_edges(:second, :bottom)]
  for _ in 0..count {
    (brush, panel) = (Brush.all[rng.below(3)], Panel.all[rng.below(2)])
    steps.push(match rng.below(24) {
      0 => :zoom(panel)
      1 => :replace_chart(panel)
      2 | 3 => :set_edges(Plot.all[rng.below(3)], panel)
      4 | 5 => :clear(brush)
      6..=10 => :draw(brush, panel)
      11..=13 => :pick(brush, Plot.all[rng.below(3)])
      14..=17 => :invert(brush)
      else => :drag(brush)
    })
  }

  steps
}

test "histograms agree with a recount through a long session" (combine: Combine, seed: u32) {
  expect_plain_steps(busy_steps(36, seed), combine, [0, 1, 20, 64, 130][seed % 5], seed)
}

test "histograms agree with a recount across several shards" {
  seed = each(0..3)
  expect_plain_steps(busy_steps(15, seed), each(Combine.all), 9000, seed)
}

// Whether a shape can tell a record's value from each of an axis's edges that it isn't equal to.
fn is_told_apart(value: F64, along: plain.Axis, edges: [F64]) -> Bool {
  pixel = along.position(value) else return true
  pixel.abs() < 1e150 and edges.all(edge => edge == value or along.position(edge) != pixel)
}

test "the outline of picked bins goes around just their records, in any zoom" (seed: u32) {
  var rng = random.new(seed), board = Dashboard.new(130)
  var model = PlainBoard { size: 130, combine: :intersection }
  model.charts["top"] = samples.chart(edit rng, 130)
  board.add_plain("top", model.charts["top"])
  steps: List<Step> = [:set_edges(:first, :top), :pick(:red, :first), :zoom(:top)]
  for step in steps { _ = take_step(step, edit board, edit model, edit rng) }

  (chart, bins) = (model.charts["top"], model.histograms["first"].bins)
  for record, is_inside in chart.select(board.outline("red") else panic("it was picked")) {
    if is_told_apart(chart.xs[record], chart.x, bins.x_edges)
        and is_told_apart(chart.ys[record], chart.y, bins.y_edges) {
      expect is_inside == model.selections["red"].caught[record]
    }
  }
}

test "charts that share columns each get their own positions of a change" {
  var board = shop()
  price = Axis { column: "price", scale: log() }
  board.add_chart("strip", price, price)
  board.add_chart("kinds", Axis { column: "price", scale: linear() }, price)
  board.add_chart("sizes of strip", price, Axis {
    column: "price",
    scale: Scale.log((1.0, 10.0), (0.0, 1.0)),
  })

  entered = board.draw("brush", "sizes", :x_range(10.0, 30.0)).entered
  expect board.positions_of("strip", entered)
    == Positions { records: [0, 2], xs: [0.0, 100.0], ys: [0.0, 100.0] }
  for chart in ["sizes", "prices", "strip", "kinds", "sizes of strip"] {
    expect board.positions_of(chart, entered) == board.highlights(chart)
  }
}

test "records that only begin and end like the last change get their own positions" {
  var board = shop()
  expect board.draw("brush", "prices", :x_range(0.0, 40.0)).entered == [0, 2, 3]
  expect board.positions_of("prices", [0, 4, 3]).xs == [10.0, 50.0, 40.0]
  expect board.positions_of("prices", [0, 5, 3]) fails :no_record(5)
}

test "records that are nearly the last change get their own positions when cores share the work" {
  size = each(2047, 2048, 9000)
  axis = plain.Axis { kind: :linear, domain: (0.0, 1.0), pixels: (0.0, 1.0) }
  values = List.filled_by(2 * size, record => F64(record))
  model = plain.Chart { xs: values, ys: values, x: axis, y: axis }
  var board = Dashboard.new(2 * size)
  board.add_plain("chart", model)
  board.draw("brush", "chart", :x_range(0.0, F64(size - 1)))
  change = board.draw("brush", "chart", :x_range(F64(size), F64(2 * size)))

  var records = copy each(change.entered, change.left)
  expect records.size == size
  expect board.positions_of("chart", records) == plain_positions(model, records)

  at = each(1, size / 2, size - 1)
  records[at] = records[0]
  expect board.positions_of("chart", records) == plain_positions(model, records)
  records[at] = Record(2 * size)
  expect board.positions_of("chart", records) fails :no_record(_)
}
