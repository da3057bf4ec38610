// Times drags on ten million records that should cost the same as each other. It exits with 1 if
// two drags that should change the same records don't.

import linked { Axis, Change, Dashboard, Point, Scale, Shape }
import math { tau }
import random

data Mismatch { gesture: Text }

const count = 10_000_000

fn main() {
  var near = scatter(0.0, 1000), far = scatter(1e15, 1000)
  for gesture in Gesture.all {
    if gesture.time(edit near, "x from 0 to 999") != gesture.time(edit far, "1e15 more") {
      fail Mismatch { gesture: gesture.name }
    }
  }

  // Floats this large are 256 apart, so the records aren't quite the same.
  near = scatter(0.0, count)
  far = scatter(1.7987616e18, count)
  for gesture in Gesture.all {
    _ = gesture.time(edit near, "x from 0 to 1e7")
    _ = gesture.time(edit far, "1.7987616e18 more")
  }

  for size in [500, 5000, 50_000] { time_points(edit near, size) }
  near.invert("brush")
  Console.print("inverted:")
  for size in [500, 5000, 50_000] { time_points(edit near, size) }
}

fn time_points(edit board: Dashboard, size: Size) {
  points = wavy_loop(size, 0.0)
  for at in [0, size / 2, size - 1] {
    _ = time_moves(edit board, "move point {at} of {size}", shift => {
      var moved = copy points
      moved[at].x += shift
      :lasso(moved)
    })
  }
}

// X is `offset` plus a whole number below `spread`, and y is from 0 to 100.
fn scatter(offset: F64, spread: Int) -> Dashboard {
  var board = Dashboard.new(count), rng = random.new(1)
  board.add_column("x", List.filled_by(count, _ => offset + F64(rng.below(spread))))
  board.add_column("y", List.filled_by(count, _ => 100.0 * rng.float()))
  board.add_chart(
    "chart",
    Axis { column: "x", scale: Scale.linear((offset, offset + F64(spread)), (0.0, 800.0)) },
    Axis { column: "y", scale: Scale.linear((0.0, 100.0), (600.0, 0.0)) },
  )

  board
}

fn wavy_loop(size: Size, shift: F64) -> List<Point> {
  List.filled_by(size, i => {
    angle = tau * F64(i) / F64(size)
    radius = 250.0 + 20.0 * (17.0 * angle).sin()
    Point { x: 400.0 + shift + radius * angle.cos(), y: 300.0 + radius * angle.sin() }
  })
}

type Gesture = lasso | range | scribble

fn Gesture.shape(self, shift: F64) -> Shape {
  match self {
    :lasso => :lasso(wavy_loop(500, shift))
    :range => :x_range(100.0 + shift, 300.0 + shift)
    :scribble => :lasso(List.filled_by(2000, i => Point {
      x: 100.0 + shift + 0.3 * F64(i),
      y: 600.0 * F64(i % 2),
    }))
  }
}

fn Gesture.time(self, edit board: Dashboard, values: Str) -> List<Change> {
  time_moves(edit board, "move a {@name}, with {values}", shift => @shape(shift))
}

// Draws a shape and moves it a pixel at a time. Returns what each move changed.
fn time_moves(edit board: Dashboard, title: Str, shape_at: fn(F64) -> Shape) -> List<Change> {
  board.draw("brush", "chart", shape_at(0.0))
  var times = List<Duration>(), changes = List<Change>()
  for step in 1..=21 {
    shape = shape_at(F64(step))
    start = Clock.monotonic()
    changes.push(board.draw("brush", "chart", shape))
    times.push(Clock.monotonic() - start)
  }

  Console.print("{title}: a median of {times.sorted()[10]}")
  changes
}
