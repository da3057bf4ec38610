import random
import ./plain { Chart }
import ./samples
import ./shape { Point, Shape }

// Checks every verdict on every tile, and returns how many records were left in doubt.
fn doubts(chart: Chart, drawn: Shape) -> Int {
  view = samples.view_of(chart)
  index = samples.indexed(chart).index
  var count = 0
  for edge in edges.difference(none, drawn) {
    for strip in index.strips {
      crossing = Crossing.new(edge, pixels_of(strip.y, view.y), view.y)
      for tile in strip.first_tile..strip.first_tile + strip.tile_count {
        ruler = Ruler.new(pixels_of(index.spans[tile], view.x), view.x)
        Verdict { sure, possible } = crossing.test_cut(index.spots[tile], ruler)
        count += (possible & ~sure).count_ones()
        for lane in 0..tile_size {
          point = chart.position(index.record(tile, lane)) else panic("it's shown")
          is_caught = edge.catches(finite(point.x), finite(point.y))
          expect (if is_caught { possible } else { ~sure }) & (u64(1) << lane) != 0
        }
      }
    }
  }

  count
}

test "a record that isn't in doubt has the exact answer" (seed: u32) {
  var rng = random.new(seed)
  chart = samples.chart(edit rng, 200)
  _ = doubts(chart, samples.new_shape(edit rng, chart))
}

test "a sure verdict is right where rounding, overflow or underflow exceeds a step" (seed: u32) {
  var rng = random.new(seed)
  chart = samples.strained_chart(edit rng, 150)
  _ = doubts(chart, samples.shape_through_records(edit rng, chart))
}

test "a sure verdict is right where every operation rounds by about a step" (seed: u32) {
  var rng = random.new(seed)
  chart = samples.huddled_chart(edit rng, 150)
  for _ in 0..3 {
    _ = doubts(chart, samples.shape_through_records(edit rng, chart))
    _ = doubts(chart, samples.long_side_through_record(edit rng, chart))
  }
}

// The worst rounding is too rare to meet by chance, so this asks for room to spare.
fn expect_near_step(pixel: F64, ruler: Ruler, spot: u8) {
  if not ruler.slack.is_finite() { return }
  past = pixel - ruler.low - F64(spot ^ ruler.mirror()) * ruler.step
  expect -ruler.slack / 64.0 <= past <= ruler.step + ruler.slack / 64.0
}

test "a record's pixel is in its step, give or take a small part of the slack" (seed: u32) {
  var rng = random.new(seed)
  chart = each(samples.huddled_chart(edit rng, 150), samples.strained_chart(edit rng, 150))
  (view, index) = (samples.view_of(chart), samples.indexed(chart).index)
  for strip in index.strips {
    y = Ruler.new(pixels_of(strip.y, view.y), view.y)
    for tile in strip.first_tile..strip.first_tile + strip.tile_count {
      x = Ruler.new(pixels_of(index.spans[tile], view.x), view.x)
      for lane in 0..tile_size {
        point = chart.position(index.record(tile, lane)) else panic("it's shown")
        expect_near_step(point.x, x, index.spots[tile].xs[lane])
        expect_near_step(point.y, y, index.spots[tile].ys[lane])
      }
    }
  }
}

test "few ordinary records are in doubt" {
  var rng = random.new(1)
  axis = plain.Axis { kind: :linear, domain: (0.0, 1.0), pixels: (600.0, 0.0) }
  xs = List.filled_by(2000, _ => rng.float())
  chart = Chart { xs, ys: List.filled_by(2000, _ => rng.float()), x: axis, y: axis }
  triangle: List<Point> = [
    Point { x: 50.0, y: 50.0 },
    Point { x: 550.0, y: 200.0 },
    Point { x: 200.0, y: 550.0 },
  ]
  expect doubts(chart, :lasso(triangle)) < 20
}
