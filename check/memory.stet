// Plays one case, and exits with 1 if that raises the program's peak memory by too much. A peak
// never goes down, so each case needs a run of its own.

import linked { Axis, Dashboard, Point, Scale }
import random
import unix

data TooMuch { megabytes: Int, allowed: Int }

type Usage {}

Usage is Shown {
  fn text(self) -> Text { "usage: memory CASE" }
}

const count = 1 << 22

fn main() {
  [name] = Env.args() else fail Usage {}
  if name != "outliers" { fail Usage {} }
  scribble()
}

fn peak_megabytes() -> Int {
  :ok(_, _, bytes) = Process.resource_usage() else panic("a process can measure itself")
  bytes >> 20
}

fn expect_growth_within(allowed: Int, before: Int) {
  megabytes = peak_megabytes() - before
  if megabytes > allowed { fail TooMuch { megabytes, allowed } }
  Console.print("the peak grew by {megabytes} MB")
}

// A few stray values share a strip with the records that are in view.
fn scribble() {
  var rng = random.new(1), board = Dashboard.new(count)
  board.add_column("x", List.filled_by(count, _ => rng.float()))
  board.add_column("y", List.filled_by(count, n => if n % 100_000 == 0 {
    999_999.0
  } else {
    rng.float()
  }))

  board.add_chart(
    "chart",
    Axis { column: "x", scale: Scale.linear((0.0, 1.0), (0.0, 800.0)) },
    Axis { column: "y", scale: Scale.linear((0.992, 1.0), (600.0, 0.0)) },
  )

  path = List.filled_by(5000, n => {
    Point { x: 400.0 + 390.0 * (F64(n) / 4.0).sin(), y: 300.0 + 290.0 * (F64(n) / 3.7).cos() }
  })

  before = peak_megabytes()
  board.draw("loop", "chart", :lasso(path))
  expect_growth_within(100, before)
}
