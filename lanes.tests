import random
import ./plain { Chart }
import ./samples
import ./shape { Point, Shape }
import ./strips { Index }

// Checks every verdict on every tile, and returns how many records were left in doubt.
fn doubts(chart: Chart, drawn: Shape) -> Int {
  view = samples.view_of(chart)
  (x, y) = samples.sources_of(chart)
  var shown = List.filled(chart.xs.size.ceil_div(64), u64(0))
  index = Index.new(0, chart.xs.size, x, y, edit shown)

  var count = 0
  for edge in edges.difference(none, drawn) {
    for strip in index.strips {
      crossing = Crossing.new(edge, pixels_of(strip.y, view.y), view.y)
      for tile in strip.first_tile..strip.first_tile + strip.tile_count {
        ruler = Ruler.new(pixels_of(index.spans[tile], view.x), view.x)
        Verdict { sure, possible } = crossing.test_cut(index.spots[tile], ruler)
        count += (possible & ~sure).count_ones()
        for lane in 0..tile_size {
          point = chart.position(index.record(tile, lane)) else panic("it's shown")
          is_caught = edge.catches(finite(point.x), finite(point.y))
          expect (if is_caught { possible } else { ~sure }) & (u64(1) << lane) != 0
        }
      }
    }
  }

  count
}

test "a record that isn't in doubt has the exact answer" (seed: u32) {
  var rng = random.new(seed)
  chart = samples.chart(edit rng, 200)
  _ = doubts(chart, samples.new_shape(edit rng, chart))
}

test "that holds where rounding, overflow or underflow is larger than a step" (seed: u32) {
  var rng = random.new(seed)
  chart = samples.strained_chart(edit rng, 150)
  _ = doubts(chart, samples.shape_through_records(edit rng, chart))
}

test "few ordinary records are in doubt" {
  var rng = random.new(1)
  axis = plain.Axis { kind: :linear, domain: (0.0, 1.0), pixels: (600.0, 0.0) }
  xs = List.filled_by(2000, _ => rng.float())
  chart = Chart { xs, ys: List.filled_by(2000, _ => rng.float()), x: axis, y: axis }
  triangle: List<Point> = [
    Point { x: 50.0, y: 50.0 },
    Point { x: 550.0, y: 200.0 },
    Point { x: 200.0, y: 550.0 },
  ]
  expect doubts(chart, :lasso(triangle)) < 20
}
