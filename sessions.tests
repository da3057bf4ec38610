// Plays the same random steps on a real dashboard and a plain one, and compares them after each.

import random
import ./helpers { held }
import ./linked {
  Change, Combine, Counts, Dashboard, Edges, Record, Shape, add_plain, limit_kept_coordinates,
}
import ./plain
import ./plain_board { PlainBoard, PlainHistogram, PlainSelection, plain_positions }
import ./samples
import ./scale { View }

fn expect_same_histograms(board: Dashboard, model: PlainBoard) {
  for name in Plot.all.map(plot => plot.name) {
    if model.histograms.get(name) is some(expected) {
      found = board.histogram(name)
      expect found.bins() + [found.outside(), found.unshown()] == model.recount(expected.bins)
      expect found.changed == expected.changed
    } else {
      expect board.histogram(name) fails :no_histogram(_)
    }
  }
}

fn expect_same(board: Dashboard, model: PlainBoard) {
  lit = model.highlighted()
  expect board.highlighted.list() == lit and board.highlighted.count == lit.size

  for name in Brush.all.map(brush => brush.name) {
    expected =
      model.selections.get(name).map(s => plain.records_where(model.size, r => s.caught[r]))
    expect held(board, name) == expected
    expect board.selection(name)?.count == expected?.size
    expect board.is_inverted(name) == model.selections.get(name)?.is_inverted
  }

  for name, chart in model.charts {
    positions = plain_positions(chart, lit)
    expect board.highlights(name) == positions

    shown = plain.records_where(model.size, record => chart.position(record) is not none).size
    expect board.counts(name) == Counts {
      shown,
      unshown: model.size - shown,
      highlighted_shown: positions.records.size,
      highlighted_unshown: lit.size - positions.records.size,
    }
  }
}

fn without(records: [Record], others: [Record]) -> List<Record> {
  excluded = Set.of(others)
  records.filter(record => not excluded.has(record))
}

type Brush = red | green | blue
type Panel = top | bottom
type Plot = first | second | third

type Step =
  | draw(Brush, Panel)
  | drag(Brush)
  | grab(Brush)
  | clear(Brush)
  | zoom(Panel)
  | replace_chart(Panel)
  | set_edges(Plot, Panel)
  | remove_histogram(Plot)
  | pick(Brush, Plot)
  | invert(Brush)

// Takes a step in both dashboards, and returns the change that the real one reported.
fn take_step(
  step: Step,
  edit board: Dashboard,
  edit model: PlainBoard,
  edit rng: random.Rng,
) -> Change {
  match step {
    :draw(brush, panel) => {
      shape = samples.new_shape(edit rng, model.charts[panel.name])
      draw_in_both(edit board, edit model, brush, panel.name, shape)
    }
    :drag(brush) => {
      PlainSelection { chart, shape, .. } = copy model.selections.get(brush.name)
        else return Change {}
      moved = samples.dragged(edit rng, model.charts[chart], shape)
      draw_in_both(edit board, edit model, brush, chart, moved)
    }
    :grab(brush) => grab_in_both(edit board, edit model, brush)
    :clear(brush) => {
      _ = model.selections.swap_remove(brush.name)
      model.repaint()
      board.clear(brush.name)
    }
    :zoom(panel) => {
      samples.zoom(edit rng, edit model.charts[panel.name])
      View { x, y } = samples.view_of(model.charts[panel.name])
      board.rescale(panel.name, x, y)
      Change {}
    }
    :replace_chart(panel) => {
      change = board.remove_chart(panel.name)
      model.selections.retain((_, selected) => selected.chart != panel.name)
      model.histograms.retain((_, shown) => shown.bins.chart != panel.name)
      model.repaint()
      model.charts[panel.name] = samples.chart(edit rng, model.size)
      add_plain(edit board, panel.name, model.charts[panel.name])
      change
    }
    :set_edges(plot, panel) => {
      set_edges_in_both(edit board, edit model, plot.name, panel, edit rng)
      Change {}
    }
    :remove_histogram(plot) => {
      if model.histograms.swap_remove(plot.name) is not none { board.remove_histogram(plot.name) }
      Change {}
    }
    :pick(brush, plot) => pick_in_both(edit board, edit model, brush, plot, edit rng)
    :invert(brush) => invert_in_both(edit board, edit model, brush)
  }
}

fn grab_in_both(edit board: Dashboard, edit model: PlainBoard, brush: Brush) -> Change {
  chart = copy (model.selections.get(brush.name) else return Change {}).chart
  outline = board.outline(brush.name) else panic("it's selected")
  if outline is :lasso(points) and points.any(at => max(at.x.abs(), at.y.abs()) > 1e150) {
    expect board.draw(brush.name, chart, outline) fails :shape_out_of_range
    return Change {}
  }

  draw_in_both(edit board, edit model, brush, chart, outline)
}

fn invert_in_both(edit board: Dashboard, edit model: PlainBoard, brush: Brush) -> Change {
  edit selected = model.selections.get(brush.name) else {
    expect board.invert(brush.name) fails :no_selection(_)
    return Change {}
  }

  selected.invert(model.charts[selected.chart])
  model.repaint()
  outline = board.outline(brush.name)
  change = board.invert(brush.name)
  expect board.outline(brush.name) == outline
  change
}

fn pick_in_both(
  edit board: Dashboard,
  edit model: PlainBoard,
  brush: Brush,
  plot: Plot,
  edit rng: random.Rng,
) -> Change {
  bins = model.histograms.get(plot.name)?.bins else return Change {}
  (a, b) = (rng.below(bins.bin_count()), rng.below(bins.bin_count()))
  change = board.pick(brush.name, plot.name, a, b)
  caught = bins.select(model.charts[bins.chart], a, b)

  // A later drag starts from the outline.
  shape = bins.outline(model.charts[bins.chart], a, b)
  expect board.outline(brush.name) == shape
  model.selections[brush.name] = PlainSelection { chart: bins.chart, shape, caught }
  model.repaint()
  change
}

// Adds the histogram to the panel, unless it's on a chart already.
fn set_edges_in_both(
  edit board: Dashboard,
  edit model: PlainBoard,
  name: Str,
  panel: Panel,
  edit rng: random.Rng,
) {
  chart: Text = model.histograms.get(name)?.bins.chart else panel.name
  bins = samples.histogram(edit rng, chart, model.charts[chart])
  edges = Edges {
    x: if bins.x_edges.is_empty() { none } else { bins.x_edges },
    y: if bins.y_edges.is_empty() { none } else { bins.y_edges },
  }

  if model.histograms.has(name) {
    board.set_edges(name, edges)
  } else {
    board.add_histogram(name, chart, edges)
  }

  model.histograms[name] = PlainHistogram { bins, painted: model.recount(bins) }
}

fn draw_in_both(
  edit board: Dashboard,
  edit model: PlainBoard,
  brush: Brush,
  chart: Str,
  shape: Shape,
) -> Change {
  var drawn = PlainSelection { chart, shape, caught: model.charts[chart].select(shape) }
  if model.selections.get(brush.name) is some(last) and last.chart == chart {
    if board.outline(brush.name) == shape {
      drawn = PlainSelection { ..last, shape }  // A later drag starts from the outline.
    } else if last.is_inverted {
      drawn.invert(model.charts[chart])
    }
  }

  model.selections[brush.name] = drawn
  model.repaint()
  board.draw(brush.name, chart, shape)
}

fn expect_plain_steps(steps: [Step], combine: Combine, size: Size, seed: Int) {
  var rng = random.new(seed)
  var board = Dashboard.new(size, combine), model = PlainBoard { size, combine }

  // Some changes are too large to keep.
  if rng.chance(0.3) { limit_kept_coordinates(edit board, 40) }
  for panel in Panel.all {
    model.charts[panel.name] = samples.chart(edit rng, size)
    add_plain(edit board, panel.name, model.charts[panel.name])
  }

  var last_change = Change {}
  for step in steps {
    before = model.highlighted()
    change = take_step(step, edit board, edit model, edit rng)
    after = model.highlighted()
    expect change == Change { entered: without(after, before), left: without(before, after) }
    expect_same(board, model)
    expect_same_histograms(board, model)

    // A change's positions are kept, and have to be right after a later zoom or new chart too.
    if change != (Change {}) { last_change = change }
    for name, chart in model.charts {
      for records in [last_change.entered, last_change.left, last_change.entered.reversed()] {
        expect board.positions_of(name, records) == plain_positions(chart, records)
      }
    }
  }
}

test "a dashboard agrees with a full recalculation after every step" (
  steps: List<Step>,
  combine: Combine,
  seed: u32,
) {
  expect_plain_steps(steps, combine, [0, 1, 64, 130, 400][seed % 5], seed)
}

test "drags agree with a full recalculation across several shards and pieces" {
  steps: List<Step> = [
    :draw(:red, :top),
    :drag(:red),
    :draw(:green, :bottom),
    :drag(:red),
    :zoom(:bottom),
    :drag(:green),
    :replace_chart(:top),
    :clear(:green),
  ]

  expect_plain_steps(steps, each(Combine.all), 9000, each(0..3))
}

test "inverted selections agree with a full recalculation across several shards" {
  steps: List<Step> = [
    :set_edges(:first, :bottom),
    :draw(:red, :top),
    :invert(:red),
    :drag(:red),
    :draw(:green, :bottom),
    :invert(:green),
    :zoom(:top),
    :drag(:red),
    :drag(:red),
    :invert(:red),
  ]

  expect_plain_steps(steps, each(Combine.all), 9000, each(0..3))
}

test "a selection that's zoomed, grabbed and dragged agrees with a full recalculation" (seed: u32) {
  var steps: List<Step> = [:set_edges(:first, :top), :draw(:green, :bottom)]
  steps.push(each(Step.draw(:red, :top), :pick(:red, :first)))
  if each(false, true) { steps.push(:invert(:red)) }
  steps.append([:zoom(:top), :grab(:red), :zoom(:top), :grab(:red), :drag(:red), :grab(:red)])
  expect_plain_steps(steps, Combine.all[seed % 2], 64, seed)
}

// Most of these steps change the selections, so that histograms live through many changes.
fn busy_steps(count: Size, seed: Int) -> List<Step> {
  var rng = random.new(seed)
  var steps: List<Step> = [:set_edges(:first, :top), :set_edges(:second, :bottom)]
  for _ in 0..count {
    (brush, panel) = (Brush.all[rng.below(3)], Panel.all[rng.below(2)])
    steps.push(match rng.below(24) {
      0 => :zoom(panel)
      1 => :replace_chart(panel)
      2 | 3 => :set_edges(Plot.all[rng.below(3)], panel)
      4 | 5 => :clear(brush)
      6..=10 => :draw(brush, panel)
      11..=13 => :pick(brush, Plot.all[rng.below(3)])
      14..=17 => :invert(brush)
      else => :drag(brush)
    })
  }

  steps
}

test "histograms agree with a recount through a long session" (combine: Combine, seed: u32) {
  expect_plain_steps(busy_steps(36, seed), combine, [0, 1, 20, 64, 130][seed % 5], seed)
}

test "histograms agree with a recount across several shards" {
  seed = each(0..3)
  expect_plain_steps(busy_steps(15, seed), each(Combine.all), 9000, seed)
}

// Whether a shape can tell a record's value from each of an axis's edges that it isn't equal to.
fn is_told_apart(value: F64, along: plain.Axis, edges: [F64]) -> Bool {
  pixel = along.position(value) else return true
  pixel.abs() < 1e150 and edges.all(edge => edge == value or along.position(edge) != pixel)
}

test "the outline of picked bins goes around just their records, in any zoom" (seed: u32) {
  var rng = random.new(seed), board = Dashboard.new(130)
  var model = PlainBoard { size: 130, combine: :intersection }
  model.charts["top"] = samples.chart(edit rng, 130)
  add_plain(edit board, "top", model.charts["top"])
  steps: List<Step> = [:set_edges(:first, :top), :pick(:red, :first), :zoom(:top)]
  for step in steps { _ = take_step(step, edit board, edit model, edit rng) }

  (chart, bins) = (model.charts["top"], model.histograms["first"].bins)
  for record, is_inside in chart.select(board.outline("red") else panic("it was picked")) {
    if is_told_apart(chart.xs[record], chart.x, bins.x_edges)
        and is_told_apart(chart.ys[record], chart.y, bins.y_edges) {
      expect is_inside == model.selections["red"].caught[record]
    }
  }
}
