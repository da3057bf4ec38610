// Plays one case, and exits with 1 if that raises the program's peak memory by too much. A peak
// never goes down, so each case needs a run of its own.

import linked { Axis, Dashboard, Point, Scale }
import random
import unix

data TooMuch { megabytes: Int, allowed: Int }

type Usage {}

Usage is Shown {
  fn text(self) -> Text { "usage: memory CASE" }
}

const count = 1 << 22

fn main() {
  [name] = Env.args() else fail Usage {}
  if name == "charts" { return remove_charts() }
  scribble(Spread.all.first_where(spread => name == spread.name) else fail Usage {})
}

fn peak_megabytes() -> Int {
  :ok(_, _, bytes) = Process.resource_usage() else panic("a process can measure itself")
  bytes >> 20
}

fn expect_growth_within(allowed: Int, before: Int) {
  megabytes = peak_megabytes() - before
  if megabytes > allowed { fail TooMuch { megabytes, allowed } }
  Console.print("the peak grew by {megabytes} MB")
}

// Columns whose bytes in the index settle most of the records near a line, or few of them.
type Spread = even | outliers | huddled | whole

// `share` is how far the value is through the column's range.
fn Spread.value(self, record: Int, share: F64) -> F64 {
  match self {
    :even => share
    :outliers => if record % 100_000 == 0 { 999_999.0 } else { share }
    :huddled => 1e12 + share
    :whole => (1000.0 * share).floor() / 1000.0
  }
}

// Scribbles across the top of the data, in sides that are each about as wide as the chart.
fn scribble(spread: Spread) {
  var rng = random.new(1), board = Dashboard.new(count)
  for name in ["x", "y"] {
    board.add_column(name, List.filled_by(count, record => spread.value(record, rng.float())))
  }

  (low, high, top) = (spread.value(1, 0.0), spread.value(1, 0.992), spread.value(1, 1.0))
  board.add_chart(
    "chart",
    Axis { column: "x", scale: Scale.linear((low, top), (0.0, 800.0)) },
    Axis { column: "y", scale: Scale.linear((high, top), (600.0, 0.0)) },
  )

  path = List.filled_by(2000, n => Point { x: 800.0 * F64(n % 2), y: 600.0 * rng.float() })
  before = peak_megabytes()
  board.draw("loop", "chart", :lasso(path))
  board.draw("loop", "chart", :lasso(path.map(point => Point { ..point, y: point.y + 1.0 })))
  expect_growth_within(100, before)
}

// With each chart fewer, a larger change fits in what's kept. Each change here just does. Beyond
// the README's 80 MB, this allows for the changes that are returned.
fn remove_charts() {
  var board = Dashboard.new(count)
  along = Scale.linear((0.0, 1.0), (0.0, 1.0))
  charts = 16
  for chart in 0..charts {
    board.add_column("{chart}", List.filled_by(count, record => if chart == 0 {
      F64(record / 4096)
    } else {
      0.0
    }))

    axis = Axis { column: "{chart}", scale: along }
    board.add_chart("{chart}", axis, axis)
  }

  before = peak_megabytes()
  for left in reverse 1..=charts {
    board.draw("range", "0", :x_range(0.0, F64(count / 4096 / left - 1)))
    board.clear("range")
    board.remove_chart("{left - 1}")
  }

  expect_growth_within(160, before)
}
