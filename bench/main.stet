// Times a dashboard of ten million records, or of as many as the first argument says. After each
// gesture it checks the highlight against a plain recalculation, and exits with 1 if they differ.

import linked { Axis, Dashboard, Edges, Point, Scale, Shape }
import math { tau }
import parallel
import random

data Mismatch { gesture: Text }

const day_ms = 86_400_000.0

fn main() {
  count = match Env.args() {
    [] => 10_000_000
    [text] if text.to_int() is some(number) => number
    else => fail Usage {}
  }

  var board = trips(count)
  start = Clock.monotonic()
  add_charts(edit board)
  Console.print("{count.with_commas()} records, 3 charts added in {Clock.monotonic() - start}")

  gestures(edit board, is_inverted: true)
  gestures(edit board)
  for chart in ["fares", "days"] {
    began = Clock.monotonic()
    points = board.highlights(chart).records.size
    Console.print("{points.with_commas()} highlights on {chart} in {Clock.monotonic() - began}")
  }

  time_histograms(edit board)
}

fn gestures(edit board: Dashboard, is_inverted: Bool = false) {
  gesture(edit board, "grow a box", 100, is_inverted, step => {
    :box(Point { x: 200.0, y: 150.0 }, Point { x: 300.0 + step, y: 250.0 + step })
  })

  gesture(
    edit board,
    "slide a range",
    100,
    is_inverted,
    step => :x_range(300.0 + step, 400.0 + step),
  )
  gesture(edit board, "draw a lasso", 500, is_inverted, step => :lasso(wobbly_loop(step, 0.0)))
  gesture(edit board, "move the lasso", 50, is_inverted, step => :lasso(wobbly_loop(500.0, step)))
}

// Each chart gets two histograms, and then one of those becomes the largest heat map.
fn time_histograms(edit board: Dashboard) {
  year = 365.0 * day_ms
  fares = even_edges(-1.0, 6.0, 50).map(power => power.exp())
  began = Clock.monotonic()
  board.add_histogram("distance", "fares", Edges { x: even_edges(0.0, 40.0, 40) })
  board.add_histogram("fare", "fares", Edges { y: fares })
  board.add_histogram("day", "days", Edges { x: even_edges(0.0, year, 365) })
  board.add_histogram("riders", "days", Edges { y: even_edges(0.5, 6.5, 6) })
  board.add_histogram("month", "seasons", Edges { x: even_edges(0.0, year, 12) })
  board.add_histogram("heat", "seasons", Edges { x: even_edges(0.0, year, 52), y: fares })
  Console.print("6 histograms added in {Clock.monotonic() - began}")
  gestures(edit board, is_inverted: true)
  gestures(edit board)
  time_picks(edit board, "distance", 40)

  replaced = Clock.monotonic()
  board.set_edges("heat", Edges { x: even_edges(0.0, year, 1024), y: even_edges(0.5, 100.0, 1024) })
  Console.print("1,024 by 1,024 bins counted in {Clock.monotonic() - replaced}")
  gestures(edit board, is_inverted: true)
  gestures(edit board)
  time_picks(edit board, "heat", 40)
}

fn even_edges(low: F64, high: F64, bins: Size) -> List<F64> {
  List.filled_by(bins + 1, at => low + (high - low) * F64(at) / F64(bins))
}

// Picks each of a histogram's first bins in turn.
fn time_picks(edit board: Dashboard, histogram: Str, bins: Size) {
  var times = List<Duration>()
  for bin in 0..bins {
    start = Clock.monotonic()
    board.pick("brush", histogram, bin, bin)
    times.push(Clock.monotonic() - start)
    if board.highlighted.count != board.histogram(histogram).bins()[bin].total {
      fail Mismatch { gesture: "pick a bin" }
    }
  }

  Console.print("pick a bin: a median of {times.sorted()[bins / 2]}")
}

type Usage {}

Usage is Shown {
  fn text(self) -> Text { "usage: bench [RECORDS]" }
}

// One fare in a hundred is zero, which its logarithmic scale can't show.
fn trips(count: Int) -> Dashboard {
  var board = Dashboard.new(count), rng = random.new(1)
  distances = List.filled_by(count, _ => 20.0 + 6.0 * rng.normal())
  fares =
    distances.map(km => if rng.chance(0.01) { 0.0 } else { (km / 8.0 + 0.7 * rng.normal()).exp() })
  board.add_column("distance", distances)
  board.add_column("fare", fares)
  board.add_column("start", List.filled_by(count, _ => 365.0 * day_ms * rng.float()))
  board.add_column("riders", List.filled_by(count, _ => F64(rng.between(1, 6))))
  board
}

fn add_charts(edit board: Dashboard) {
  across = (0.0, 800.0)
  up = (600.0, 0.0)
  distance = Axis { column: "distance", scale: Scale.linear((0.0, 40.0), across) }
  fare = Axis { column: "fare", scale: Scale.log((0.5, 500.0), up) }
  year = (Moment.epoch(), Moment.epoch() + 24h * 365)
  start = Axis { column: "start", scale: Scale.time(year, across) }
  riders = Axis { column: "riders", scale: Scale.linear((0.0, 7.0), up) }
  board.add_chart("fares", distance, fare)
  board.add_chart("days", start, riders)
  board.add_chart("seasons", start, fare)
}

// Returns the first points of a loop of 500.
fn wobbly_loop(points: F64, shift: F64) -> List<Point> {
  List.filled_by(points.to_int_clamped(0, 500), n => {
    angle = tau * F64(n) / 500.0
    radius = 100.0 + 20.0 * (7.0 * angle).sin()
    Point { x: 400.0 + shift + radius * angle.cos(), y: 300.0 + radius * angle.sin() }
  })
}

fn gesture(
  edit board: Dashboard,
  name: Str,
  steps: Int,
  is_inverted: Bool,
  shape_at: fn(F64) -> Shape,
) {
  board.clear("brush")
  var times = List<Duration>(), changed = 0
  for step in 0..=steps {
    shape = shape_at(F64(step))
    start = Clock.monotonic()
    change = board.draw("brush", "fares", shape)
    times.push(Clock.monotonic() - start)
    if step > 0 { changed += change.entered.size + change.left.size }
    if step == 0 and is_inverted { time_inverting(edit board) }
  }

  moves = times[1..].sorted()
  Console.print(
    "{name}: first {times[0]}, then a median of {moves[steps / 2]} and at worst {moves[steps - 1]}"
      + " to change {(changed / steps).with_commas()} records"
  )

  if board.highlighted.list() != recalculated(board, shape_at(F64(steps)), is_inverted) {
    fail Mismatch { gesture: name }
  }
}

fn time_inverting(edit board: Dashboard) {
  start = Clock.monotonic()
  change = board.invert("brush")
  changed = change.entered.size + change.left.size
  Console.print("invert {changed.with_commas()} records in {Clock.monotonic() - start}, and then")
}

fn recalculated(board: Dashboard, shape: Shape, is_inverted: Bool) -> List<linked.Record> {
  all = board.positions("fares")
  is_caught = parallel.filled_by(all.records.size, at => contains(shape, all.xs[at], all.ys[at]))
  var caught = List<linked.Record>()
  for at, record in all.records {
    if is_caught[at] != is_inverted { caught.push(record) }
  }

  caught
}

fn contains(shape: Shape, x: F64, y: F64) -> Bool {
  match shape {
    :box(a, b) => a.x <= x <= b.x and a.y <= y <= b.y
    :x_range(a, b) => a <= x <= b
    :y_range(a, b) => a <= y <= b
    :lasso(points) => {
      var is_inside = false, previous = points[points.size - 1]
      for point in points {
        if (point.y <= y) != (previous.y <= y) {
          (p, q) = if point.y <= y { (point, previous) } else { (previous, point) }
          if (x - p.x) * (q.y - p.y) < (y - p.y) * (q.x - p.x) { is_inside = not is_inside }
        }

        previous = point
      }

      is_inside
    }
  }
}
