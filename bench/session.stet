// Times a whole session on a dashboard of taxi trips: six columns, six charts and forty gestures,
// with everything read back that a caller would draw.
//
// It prints a digest of the answers, so that two builds can be compared. That covers a sample of
// each answer, or all of it with --digest-all, which takes much longer than the session does.

import linked { Axis, Change, Dashboard, Point, Positions, Scale, ScaleKind, Shape }
import math { tau }
import random { Rng }

const year_start = 1_767_225_600_000.0
const year = 365.0 * 86_400_000.0

data Ruler { column: Text, kind: ScaleKind, low: F64, high: F64 }

// A loop of `radius` around `center` holds about a third of the records, before any zoom.
data Panel { name: Text, x: Ruler, y: Ruler?, center: Point, radius: Point }

const start = Ruler { column: "start", kind: :time, low: year_start, high: year_start + year }
const hour = Ruler { column: "hour", kind: :linear, low: -0.5, high: 23.5 }
const distance = Ruler { column: "distance", kind: :linear, low: 0.0, high: 12.0 }
const fare = Ruler { column: "fare", kind: :log, low: 2.0, high: 100.0 }
const tip = Ruler { column: "tip", kind: :linear, low: 0.0, high: 8.0 }
const riders = Ruler { column: "riders", kind: :linear, low: 0.5, high: 6.5 }

fn at(x: F64, y: F64) -> Point { Point { x, y } }

const panels: List<Panel> = [
  Panel { name: "fares", x: distance, y: fare, center: at(270.0, 290.0), radius: at(110.0, 90.0) },
  Panel { name: "season", x: start, y: fare, center: at(400.0, 320.0), radius: at(220.0, 110.0) },
  Panel { name: "tips", x: fare, y: tip, center: at(380.0, 430.0), radius: at(130.0, 110.0) },
  Panel {
    name: "trips",
    x: start,
    y: distance,
    center: at(400.0, 440.0),
    radius: at(230.0, 110.0),
  },
  Panel { name: "hours", x: hour, y: none, center: at(480.0, 0.0), radius: at(140.0, 0.0) },
  Panel { name: "riders", x: riders, y: none, center: at(330.0, 0.0), radius: at(190.0, 0.0) },
]

// How a chart is shown: magnified around its center, and stretched from 800 by 600 pixels.
data Framing { zoom: F64 = 1.0, stretch: F64 = 1.0 }

type Job = add_columns | add_charts | all_positions | draw | changed_positions | highlights

type Session {
  board: Dashboard,
  digests_all: Bool,
  rng: Rng = random.new(1),
  framings: List<Framing> = List.filled(panels.size, Framing {}),
  times: List<Duration> = List.filled(Job.all.size, 0s),
  moves: Int = 0,
  changed: Int = 0,
  digest: u64 = 0,
}

type Usage {}

Usage is Shown {
  fn text(self) -> Text { "usage: session [RECORDS [--digest-all]]" }
}

fn main() {
  (count, digests_all) = match Env.args() {
    [] => (10_000_000, false)
    [text] if text.to_int() is some(number) => (number, false)
    [text, "--digest-all"] if text.to_int() is some(number) => (number, true)
    else => fail Usage {}
  }

  var session = Session { board: Dashboard.new(count), digests_all }
  session.add_columns()
  session.add_charts()
  for round in 0..16 { session.play(round) }

  for job in Job.all {
    Console.print("{job.name.pad_end(18)}{session.times[Int(job)].ms()} ms")
  }

  Console.print("{"total".pad_end(18)}{session.times.sum(time => time.micros()) / 1000} ms")
  Console.print("{session.moves} moves changed {session.changed.with_commas()} highlights")
  Console.print("digest {session.digest.hex(16)}")
}

fn Session.charge(edit self, job: Job, since: MonotonicTime) {
  @times[Int(job)] += Clock.monotonic() - since
}

fn Session.add_columns(edit self) {
  count = @board.record_count
  var rng = random.new(2)
  @add_column(
    "start",
    List.filled_by(count, n => year_start + (year * (F64(n) + rng.float()) / F64(count)).floor()),
  )

  @add_column("hour", List.filled_by(count, _ => F64(max(rng.below(24), rng.below(18)))))
  distances = List.filled_by(count, _ => (1.1 + 0.6 * rng.normal()).exp())
  fares = distances.map(km => {
    if rng.chance(0.01) { 0.0 } else { (3.0 + 3.0 * km) * (0.3 * rng.normal()).exp() }
  })

  @add_column("distance", distances)
  tips = fares.map(paid => {
    if rng.chance(0.3) { F64.nan() } else { (paid * (5.0 + 25.0 * rng.float())).round() / 100.0 }
  })

  @add_column("fare", fares)
  @add_column("tip", tips)
  @add_column("riders", List.filled_by(count, _ => F64(1 + rng.below(6) * Int(rng.chance(0.7)))))
}

fn Session.add_column(edit self, name: Str, take values: List<F64>) {
  began = Clock.monotonic()
  @board.add_column(name, values)
  @charge(:add_columns, began)
}

fn Session.add_charts(edit self) {
  for panel in panels {
    (x, y) = axes(panel, Framing {})
    began = Clock.monotonic()
    @board.add_chart(panel.name, x, y)
    @charge(:add_charts, began)
    @read_all_positions(panel)
  }
}

fn axes(panel: Panel, framing: Framing) -> (Axis, Axis) {
  (a, b) = (framed(panel, framing, at(0.0, 600.0)), framed(panel, framing, at(800.0, 0.0)))
  x = axis(panel.x, (a.x, b.x))
  (x, if panel.y is some(ruler) { axis(ruler, (a.y, b.y)) } else { x })
}

fn axis(ruler: Ruler, pixels: (F64, F64)) -> Axis {
  scale = match ruler.kind {
    :linear => Scale.linear((ruler.low, ruler.high), pixels)
    :log => Scale.log((ruler.low, ruler.high), pixels)
    :time => Scale.time((moment(ruler.low), moment(ruler.high)), pixels)
  }

  Axis { column: ruler.column, scale }
}

fn moment(ms: F64) -> Moment {
  Moment.from_ms(ms.to_int() else panic("the year's ends are whole"))
}

// Returns where a pixel of the chart as it first was has moved to.
fn framed(panel: Panel, framing: Framing, pixel: Point) -> Point {
  at(
    (panel.center.x + (pixel.x - panel.center.x) * framing.zoom) * framing.stretch,
    (panel.center.y + (pixel.y - panel.center.y) * framing.zoom) * framing.stretch,
  )
}

// Makes one of four selections and moves it. Every other round then zooms or resizes its chart and
// drags it on, and the rest clear another selection.
fn Session.play(edit self, round: Int) {
  (name, chart) = ("selection {round % 4}", round % panels.size)
  panel = panels[chart]
  (center, radius) = (panel.center, panel.radius)
  a = framed(panel, @framings[chart], at(center.x - radius.x, center.y - radius.y))
  b = framed(panel, @framings[chart], at(center.x + radius.x, center.y + radius.y))
  if panel.y is none {
    @drag(name, panel, :x_range(a.x, b.x))
  } else if (round + round / panels.size) % 2 == 0 {
    @draw_lasso(name, panel, a, b)
  } else {
    @grow_box(name, panel, a, b)
  }

  @drag_on(name, panel)
  if round % 4 == 1 or round % 4 == 2 {
    @reframe(chart, is_zoom: round % 4 == 1)
    @drag_on(name, panel)
  } else {
    began = Clock.monotonic()
    change = @board.clear("selection {if round % 4 == 0 { 3 } else { 1 }}")
    @charge(:draw, began)
    @read_change(change)
  }
}

fn Session.reframe(edit self, chart: Int, is_zoom: Bool) {
  if is_zoom { @framings[chart].zoom *= 1.3 } else { @framings[chart].stretch *= 0.9 }
  (x, y) = axes(panels[chart], @framings[chart])
  began = Clock.monotonic()
  @board.rescale(panels[chart].name, x.scale, y.scale)
  @charge(:all_positions, began)
  @read_all_positions(panels[chart])
}

fn Session.drag_on(edit self, name: Str, panel: Panel) {
  @drag(name, panel, @board.outline(name) else panic("it was just drawn"))
}

fn Session.drag(edit self, name: Str, panel: Panel, shape: Shape) {
  for by in @wander(at(0.0, 0.0), at(0.0, 0.0)) { @move(name, panel, shifted(shape, by)) }
  @read_highlights()
}

fn Session.grow_box(edit self, name: Str, panel: Panel, anchor: Point, corner: Point) {
  for pointer in @wander(anchor, corner) { @move(name, panel, :box(anchor, pointer)) }
  @read_highlights()
}

// Draws a wobbly loop that about fills the box from `a` to `b`.
fn Session.draw_lasso(edit self, name: Str, panel: Panel, a: Point, b: Point) {
  var points = List<Point>(), angle = 0.0
  longest_move = @rng.between(3, 10)
  while angle < tau and points.size < 500 {
    reach = 0.53 + 0.06 * (5.0 * angle).sin()
    pointer = at(
      ((a.x + b.x) / 2.0 + (b.x - a.x) * reach * angle.cos() + @rng.float()).floor(),
      ((a.y + b.y) / 2.0 + (b.y - a.y) * reach * angle.sin() + @rng.float()).floor(),
    )

    points.push(pointer)
    @move(name, panel, :lasso(points))
    angle += F64(@rng.between(1, longest_move)) / (0.55 * (b.x - a.x))
  }

  @read_highlights()
}

// Returns the path of a pointer that heads for one place after another near `around`.
fn Session.wander(edit self, from: Point, around: Point) -> List<Point> {
  var pointer = from, goal = around
  List.filled_by(@rng.between(50, 500), _ => {
    while (goal.x - pointer.x).hypot(goal.y - pointer.y) < 10.0 {
      goal = at(around.x + F64(@rng.between(-70, 70)), around.y + F64(@rng.between(-40, 40)))
    }

    (dx, dy) = (goal.x - pointer.x, goal.y - pointer.y)
    share = F64(@rng.between(1, 10)) / dx.hypot(dy)
    pointer = at(pointer.x + (share * dx).round(), pointer.y + (share * dy).round())
    pointer
  })
}

fn shifted(shape: Shape, by: Point) -> Shape {
  match shape {
    :box(a, b) => :box(at(a.x + by.x, a.y + by.y), at(b.x + by.x, b.y + by.y))
    :x_range(a, b) => :x_range(a + by.x, b + by.x)
    :y_range(a, b) => :y_range(a + by.y, b + by.y)
    :lasso(points) => :lasso(points.map(point => at(point.x + by.x, point.y + by.y)))
  }
}

fn Session.move(edit self, name: Str, panel: Panel, take shape: Shape) {
  began = Clock.monotonic()
  change = @board.draw(name, panel.name, shape)
  @charge(:draw, began)
  @moves += 1
  @mix(u64(@board.selection(name)?.count else 0))
  @read_change(change)
}

fn Session.read_change(edit self, change: Change) {
  @changed += change.entered.size + change.left.size
  began = Clock.monotonic()
  for panel in panels {
    counts = @board.counts(panel.name)
    @mix(u64(counts.highlighted_shown))
    @mix(u64(counts.highlighted_unshown))
    @look_at(@board.positions_of(panel.name, change.entered))
    @look_at(@board.positions_of(panel.name, change.left))
  }

  @charge(:changed_positions, began)
}

fn Session.read_highlights(edit self) {
  began = Clock.monotonic()
  for panel in panels { @look_at(@board.highlights(panel.name)) }
  @charge(:highlights, began)
}

fn Session.read_all_positions(edit self, panel: Panel) {
  began = Clock.monotonic()
  @look_at(@board.positions(panel.name))
  @charge(:all_positions, began)
}

fn Session.look_at(edit self, positions: Positions) {
  count = positions.records.size
  @mix(u64(count))
  for n in 0..count by if @digests_all { 1 } else { 1 + count / 4 } {
    @mix(u64(positions.records[n]) ^ positions.xs[n].bits() ^ positions.ys[n].bits().rotate_left(7))
  }
}

fn Session.mix(edit self, n: u64) {
  @digest = ((@digest ^ n) *% 0x9e37_79b9_7f4a_7c15).rotate_left(29)
}
