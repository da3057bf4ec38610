// Drags a lasso on one chart and a range on another, and prints both charts as text.

import linked { Axis, Change, Dashboard, Point, Scale }
import random

// Here a pixel is one character.
const width = 60
const height = 12
const across = (0.0, F64(width - 1))
const up = (F64(height - 1), 0.0)

fn main() {
  var board = taxi_trips()
  fare_scale = Scale.log((2.0, 200.0), up)
  distance = Axis { column: "distance", scale: Scale.linear((0.0, 30.0), across) }
  board.add_chart("fare by distance", distance, Axis { column: "fare", scale: fare_scale })

  day = (Moment.epoch(), Moment.epoch() + 24h)
  board.add_chart(
    "distance by time",
    Axis { column: "start", scale: Scale.time(day, across) },
    Axis { column: "distance", scale: Scale.linear((0.0, 30.0), up) },
  )

  // Each move of the pointer passes the whole lasso so far.
  var path = List<Point>()
  for (x, y) in [(36.0, 0.0), (56.0, 0.0), (59.0, 4.0), (48.0, 6.0), (34.0, 4.0)] {
    path.push(Point { x, y })
    report("Lasso to ({x}, {y})", board.draw("long trips", "fare by distance", :lasso(path)))
  }

  show(board, "fare by distance")
  show(board, "distance by time")

  Console.print("")
  report("Morning only", board.draw("morning", "distance by time", :x_range(0.0, 29.5)))
  board.rescale("fare by distance", Scale.linear((15.0, 30.0), across), fare_scale)
  Console.print("Zoomed in, with the same {board.highlighted.count} trips highlighted")
  show(board, "fare by distance")
}

// Short trips run all day, and airport trips early and late. Some trips were free, and a
// logarithmic scale can't show those.
fn taxi_trips() -> Dashboard {
  var rng = random.new(7), distances = List<F64>(), fares = List<F64>(), starts = List<F64>()
  for trip in 0..400 {
    is_airport = trip % 4 == 0
    km = if is_airport { 23.0 + 2.0 * rng.normal() } else { 0.5 + 12.0 * rng.float() * rng.float() }
    hour = if is_airport { F64(6 + 13 * rng.below(2)) + rng.normal() } else { 24.0 * rng.float() }
    distances.push(km)
    fares.push(if rng.chance(0.05) { 0.0 } else { (3.0 + 2.5 * km) * (0.25 * rng.normal()).exp() })
    starts.push(hour * 3_600_000.0)
  }

  var board = Dashboard.new(distances.size)
  board.add_column("distance", distances)
  board.add_column("fare", fares)
  board.add_column("start", starts)
  board
}

fn report(gesture: Str, change: Change) {
  Console.print("{gesture}: {change.entered.size} entered, {change.left.size} left")
}

fn show(board: Dashboard, chart: Str) {
  var rows = List.filled(height, List.filled(width, u8(' ')))
  plot(edit rows, board.positions(chart), '.')
  plot(edit rows, board.highlights(chart), '#')

  counts = board.counts(chart)
  Console.print(
    "\n{chart}: {counts.highlighted_shown} highlighted, {counts.unshown} can't be shown"
  )
  for row in rows { Console.print("|{row.utf8_lossy()}|") }
}

// Positions aren't clipped, so this skips those that are out of view.
fn plot(edit rows: [List<u8>], positions: linked.Positions, mark: u8) {
  for at in 0..positions.records.size {
    column = positions.xs[at].round().to_int(0, width - 1) else continue
    row = positions.ys[at].round().to_int(0, height - 1) else continue
    rows[row][column] = mark
  }
}
