// Plays one case, and exits with 1 if that raises the program's peak memory by too much. A peak
// never goes down, so each case needs a run of its own.

import linked { Axis, Dashboard, Edges, Point, Scale }
import random
import unix

data TooMuch { megabytes: Int, allowed: Int }

type Usage {}

Usage is Shown {
  fn text(self) -> Text { "usage: memory CASE" }
}

const count = 1 << 22

fn main() {
  [name] = Env.args() else fail Usage {}
  if name == "adding" or name == "removing" { return change_charts(is_adding: name == "adding") }
  if name == "histograms" { return drag_histograms() }
  if name == "readings" { return add_readings() }
  scribble(Spread.all.first_where(spread => name == spread.name) else fail Usage {})
}

fn peak_megabytes() -> Int {
  :ok(_, _, bytes) = Process.resource_usage() else panic("a process can measure itself")
  bytes >> 20
}

fn expect_growth_within(allowed: Int, before: Int) {
  megabytes = peak_megabytes() - before
  if megabytes > allowed { fail TooMuch { megabytes, allowed } }
  Console.print("the peak grew by {megabytes} MB")
}

// Columns whose bytes in the index settle most of the records near a line, or few of them.
type Spread = even | outliers | huddled | whole

// `share` is how far the value is through the column's range.
fn Spread.value(self, record: Int, share: F64) -> F64 {
  match self {
    :even => share
    :outliers => if record % 100_000 == 0 { 999_999.0 } else { share }
    :huddled => 1e12 + share
    :whole => (1000.0 * share).floor() / 1000.0
  }
}

// Scribbles across the top of the data, in sides that are each about as wide as the chart.
fn scribble(spread: Spread) {
  var rng = random.new(1), board = Dashboard.new(count)
  for name in ["x", "y"] {
    board.add_column(name, List.filled_by(count, record => spread.value(record, rng.float())))
  }

  (low, high, top) = (spread.value(1, 0.0), spread.value(1, 0.992), spread.value(1, 1.0))
  board.add_chart(
    "chart",
    Axis { column: "x", scale: Scale.linear((low, top), (0.0, 800.0)) },
    Axis { column: "y", scale: Scale.linear((high, top), (600.0, 0.0)) },
  )

  path = List.filled_by(2000, n => Point { x: 800.0 * F64(n % 2), y: 600.0 * rng.float() })
  before = peak_megabytes()
  board.draw("loop", "chart", :lasso(path))
  board.draw("loop", "chart", :lasso(path.map(point => Point { ..point, y: point.y + 1.0 })))
  expect_growth_within(100, before)
}

const most_charts = 16

// Each change is just small enough to be kept, which depends on the number of charts. Beyond the
// README's 80 MB, this allows for the changes that are returned.
fn change_charts(is_adding: Bool) {
  var board = Dashboard.new(count)
  for number in 0..most_charts {
    values = List.filled_by(count, record => if number == 0 { F64(record / 4096) } else { 0.0 })
    board.add_column("{number}", values)
    add_strip(edit board, number)
  }

  if is_adding {
    for number in 0..most_charts { board.remove_chart("{number}") }
  }

  before = peak_megabytes()
  for step in 0..most_charts {
    charts = if is_adding { step + 1 } else { most_charts - step }
    if is_adding { add_strip(edit board, charts - 1) }
    board.draw("range", "0", :x_range(0.0, F64(count / 4096 / charts - 1)))
    board.clear("range")
    if not is_adding { board.remove_chart("{charts - 1}") }
  }

  expect_growth_within(160, before)
}

fn add_strip(edit board: Dashboard, number: Int) {
  axis = Axis { column: "{number}", scale: Scale.linear((0.0, 1.0), (0.0, 1.0)) }
  board.add_chart("{number}", axis, axis)
}

// By the README, each of these histograms takes 9 MB, and the largest change about 32 MB more. The
// rest allows for how the cores share out their lists.
fn drag_histograms() {
  var board = Dashboard.new(count)
  for number in 0..2 {
    board.add_column("{number}", List.filled_by(count, record => F64(record % (1000 + number))))
    add_strip(edit board, number)
  }

  slide_range(edit board)  // What this takes without histograms doesn't count.
  before = peak_megabytes()
  edges = Edges { x: List.filled_by(101, at => 10.0 * F64(at)) }
  for number in 0..32 { board.add_histogram("{number}", "1", edges) }
  slide_range(edit board)
  expect_growth_within(32 * 9 + 60, before)
}

fn slide_range(edit board: Dashboard) {
  board.draw("still", "0", :x_range(0.0, 500.0))
  for step in 0..100 {
    board.draw("range", "0", :x_range(F64(step), F64(step + 100)))
  }

  board.clear("still")
  board.clear("range")
}

// By the README these take 320 MB. The rest allows for the list of 80 MB that's being added, and
// for the dictionaries. A single column that took 8 bytes a record would add 60 MB.
fn add_readings() {
  size = 10_000_000
  var rng = random.new(1), board = Dashboard.new(size)
  before = peak_megabytes()
  for number in 0..16 {
    (distinct, is_shuffled) = ([60_000, 65_535][number % 2], number % 4 >= 2)
    board.add_column("{number}", List.filled_by(size, record => {
      F64(F32(F64(if is_shuffled { rng.below(distinct) } else { record % distinct }) / 1000.0))
    }))
  }

  expect_growth_within(320 + 130, before)
}
