// Plays a short session on a dashboard of any size, and after each call compares every answer with
// a plain recalculation from the columns. It exits with 1 at the first that differs.

import linked { Axis, Change, Combine, Dashboard, Edges, Point, Record, Scale, Shape, Tally }
import math { tau }
import random
import ./plain { Picture, records_where }

data Mismatch { call: Int, answer: Text }

type Usage {}

Usage is Shown {
  fn text(self) -> Text { "usage: check RECORDS intersection|union" }
}

const year = 365.0 * 86_400_000.0
const across = (0.0, 800.0)
const up = (600.0, 0.0)
const distance = plain.Axis { column: 0, kind: :linear, domain: (0.0, 40.0), pixels: across }
const fare = plain.Axis { column: 1, kind: :log, domain: (0.5, 500.0), pixels: up }
const start = plain.Axis { column: 2, kind: :time, domain: (0.0, year), pixels: across }
const riders = plain.Axis { column: 3, kind: :linear, domain: (0.0, 8.0), pixels: up }

fn main() {
  [count_text, combine_text] = Env.args() else fail Usage {}
  count = Size.of(count_text.to_int() else -1) else fail Usage {}
  combine = Combine.all.first_where(each_way => combine_text == each_way.name) else fail Usage {}

  var both = Both.new(count, combine)
  both.add_chart("fares", distance, fare)
  both.add_chart("riders", riders, riders)
  both.draw("box", "fares", :box(at(200.0, 150.0), at(500.0, 400.0)))
  both.draw("box", "fares", :box(at(203.0, 149.0), at(503.0, 399.0)))

  // These borders go through crowds, and a chart arrives while records are highlighted.
  both.draw("range", "riders", :x_range(375.0, 525.0))
  both.add_chart("days", start, riders)
  both.draw("range", "riders", :x_range(300.0, 450.0))
  both.draw("loop", "days", :lasso(star(8, 0.0)))
  both.draw("loop", "days", :lasso(star(9, 0.0)))

  // Histograms arrive among selections, and one has as many bins as it may.
  both.add_histogram("bars", "riders", Edges { x: [2.0, 3.0, 5.0, 6.0] })
  both.add_histogram("heat", "fares", Edges { x: fine_edges(0.035), y: fine_edges(0.08) })

  // An earlier selection is grabbed and dragged after a zoom, and another moves to a different
  // chart.
  both.rescale("fares", plain.Axis { ..distance, domain: (10.0, 25.0), pixels: (700.0, 0.0) }, fare)
  both.grab("box")
  both.draw("box", "fares", :box(at(-50.0, 200.0), at(400.0, 500.0)))
  both.draw("loop", "fares", :lasso(star(10, 0.0)))
  both.draw("loop", "fares", :lasso(star(10, 2.0)))
  both.pick("range", "bars", 1, 2)
  both.pick("box", "heat", 50 * 1024 + 300, 700 * 1024 + 1023)

  // Holes are dragged among tiles and among crowds, and one of them starts as picked bins.
  both.invert("loop")
  both.draw("loop", "fares", :lasso(star(10, 5.0)))
  both.invert("range")
  both.grab("range")
  both.draw("range", "riders", :x_range(150.0, 225.0))
  both.draw("range", "riders", :x_range(225.0, 375.0))
  both.clear("range")
  both.remove_chart("fares")
  Console.print("{both.calls} calls agree on {count.with_commas()} records")
}

fn at(x: F64, y: F64) -> Point { Point { x, y } }

fn fine_edges(step: F64) -> List<F64> { List.filled_by(1025, n => 1.0 + step * F64(n)) }

// Returns the first points of a loop of 11 that crosses itself.
fn star(points: Size, shift: F64) -> List<Point> {
  List.filled_by(points, n => {
    angle = 2.0 * tau * F64(n) / 11.0
    at(400.0 + shift + 350.0 * angle.cos(), 380.0 + 200.0 * angle.sin())
  })
}

// Each column has values that its scale can't show. The last has few enough to be coded.
fn trips(count: Size) -> List<List<F64>> {
  var rng = random.new(1)
  [
    List.filled_by(count, _ => if rng.chance(0.001) { F64.nan() } else { 40.0 * rng.float() }),
    List.filled_by(count, _ => 100.0 * rng.float() * rng.float() - 0.1),
    List.filled_by(count, n => if n % 997 == 0 { 1e15 } else { year * F64(n) / F64(count) }),
    List.filled_by(count, n => if n % 991 == 0 { F64.infinity() } else { F64(rng.between(1, 6)) }),
  ]
}

// A histogram's last tallies, and the bins in which they differed from those before.
type Painted { tallies: List<Tally>, changed: List<Int> = [] }

// The real dashboard and the plain one, which are given the same calls.
type Both {
  board: Dashboard,
  model: plain.Board,
  pictures: Map<Text, Picture> = Map(),
  histograms: Map<Text, plain.Histogram> = Map(),
  painted: Map<Text, Painted> = Map(),
  is_lit: List<Bool>,
  calls: Int = 0,
}

fn Both.new(size: Size, combine: Combine) -> Both {
  var board = Dashboard.new(size, combine)
  model = plain.Board { size, combine, columns: trips(size) }
  for number, values in model.columns { board.add_column("{number}", values) }
  Both { board, model, is_lit: List.filled(size, false) }
}

fn real_axis(axis: plain.Axis) -> Axis {
  scale = match axis.kind {
    :linear => Scale.linear(axis.domain, axis.pixels)
    :log => Scale.log(axis.domain, axis.pixels)
    :time => Scale.time((moment(axis.domain.0), moment(axis.domain.1)), axis.pixels)
  }

  Axis { column: "{axis.column}", scale }
}

fn moment(ms: F64) -> Moment {
  Moment.from_ms(ms.to_int() else panic("a domain's ends are whole"))
}

fn Both.add_chart(edit self, name: Str, x: plain.Axis, y: plain.Axis) {
  @board.add_chart(name, real_axis(x), real_axis(y))
  @show(name, plain.Chart { x, y })
}

fn Both.rescale(edit self, name: Str, x: plain.Axis, y: plain.Axis) {
  @board.rescale(name, real_axis(x).scale, real_axis(y).scale)
  @show(name, plain.Chart { x, y })
}

fn Both.show(edit self, name: Str, chart: plain.Chart) {
  @model.charts[name] = chart
  @pictures[name] = @model.picture(name)
  @compare(Change {}, is_repainted: false)
  all = @pictures[name].positions(records_where(@model.size, _ => true))
  @confirm(@board.positions(name) == all, "positions on {name}")
}

fn Both.draw(edit self, name: Str, chart: Str, shape: Shape) {
  drawn = plain.Selection { chart, caught: @pictures[chart].select(shape) }
  is_inverted =
    @model.selections.get(name) is some(last) and last.chart == chart and last.is_inverted
  @model.selections[name] = if is_inverted { @pictures[chart].inverse(drawn) } else { drawn }
  change = @board.draw(name, chart, shape)
  @compare(change)
  @confirm(change != Change {}, "a move that was meant to change the highlight")
}

// Draws a selection's own outline, which leaves the plain one as it was.
fn Both.grab(edit self, name: Str) {
  outline = @board.outline(name) else panic("it's selected")
  @compare(@board.draw(name, @model.selections[name].chart, outline))
}

fn Both.add_histogram(edit self, name: Str, chart: Str, edges: Edges) {
  @board.add_histogram(name, chart, edges)
  @histograms[name] = @model.histogram(chart, edges)
  @painted[name] = Painted { tallies: @model.recount(@histograms[name], @is_lit) }
  @compare_histograms(is_repainted: false)
}

fn Both.pick(edit self, name: Str, histogram: Str, first: Int, last: Int) {
  bins = @histograms[histogram]
  @model.selections[name] = plain.Selection { chart: bins.chart, caught: bins.select(first, last) }
  change = @board.pick(name, histogram, first, last)
  @compare(change)
  @confirm(change != Change {}, "a pick that was meant to change the highlight")
}

fn Both.invert(edit self, name: Str) {
  @model.selections[name] =
    @pictures[@model.selections[name].chart].inverse(@model.selections[name])
  change = @board.invert(name)
  @compare(change)
  @confirm(change != Change {}, "an inversion that was meant to change the highlight")
}

fn Both.clear(edit self, name: Str) {
  _ = @model.selections.swap_remove(name)
  @compare(@board.clear(name))
}

fn Both.remove_chart(edit self, name: Str) {
  _ = @pictures.swap_remove(name)
  @model.selections.retain((_, selection) => selection.chart != name)
  @histograms.retain((_, histogram) => histogram.chart != name)
  @compare(@board.remove_chart(name))
}

fn Both.compare(edit self, change: Change, is_repainted: Bool = true) {
  @calls += 1
  size = @model.size
  is_lit = @model.highlighted()
  @confirm(change.entered == records_where(size, r => is_lit[r] and not @is_lit[r]), "entered")
  @confirm(change.left == records_where(size, r => @is_lit[r] and not is_lit[r]), "left")

  lit = records_where(size, record => is_lit[record])
  @confirm(@board.highlighted.list() == lit and @board.highlighted.count == lit.size, "highlighted")
  for name, selection in @model.selections {
    caught = records_where(size, record => selection.caught[record])
    mask = @board.selection(name)
    @confirm(mask?.list() == caught and mask?.count == caught.size, "the selection {name}")
    @confirm(@board.is_inverted(name) == selection.is_inverted, "whether {name} is inverted")
  }

  // This begins and ends like the change, and mustn't be given the change's positions.
  var near_miss = copy change.entered
  if near_miss.size > 2 { near_miss[near_miss.size / 2] = near_miss[0] }
  for name, picture in @pictures {
    @confirm(@board.counts(name) == picture.counts(lit), "counts on {name}")
    @confirm(@board.highlights(name) == picture.positions(lit), "highlights on {name}")
    for records in [change.entered[..], change.left[..], near_miss[..]] {
      is_same = @board.positions_of(name, records) == picture.positions(records)
      @confirm(is_same, "positions of {records.size} records on {name}")
    }
  }

  @is_lit = is_lit
  @compare_histograms(is_repainted)
}

fn Both.compare_histograms(edit self, is_repainted: Bool) {
  for name, histogram in @histograms {
    if is_repainted {
      (before, tallies) = (@painted[name].tallies[..], @model.recount(histogram, @is_lit))
      changed = List.filled_by(histogram.bin_count, n => n).filter(n => tallies[n] != before[n])
      @painted[name] = Painted { tallies, changed }
    }

    found = @board.histogram(name)
    all = found.bins() + [found.outside(), found.unshown()]
    @confirm(all == @painted[name].tallies, "the counts of {name}")
    @confirm(found.changed == @painted[name].changed, "the changed bins of {name}")
  }
}

fn Both.confirm(self, is_same: Bool, answer: Str) {
  if not is_same { fail Mismatch { call: @calls, answer } }
}
