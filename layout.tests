import random
import ./plain
import ./samples
import ./shape { Point, Shape }

// X is `offset` plus a whole number below `spread`, and y is from 0 to 100.
fn offset_layout(offset: F64, spread: Int) -> Layout {
  var rng = random.new(1)
  chart = plain.Chart {
    xs: List.filled_by(30_000, _ => offset + F64(rng.below(spread))),
    ys: List.filled_by(30_000, _ => 100.0 * rng.float()),
    x: plain.Axis { kind: :linear, domain: (offset, offset + F64(spread)), pixels: (0.0, 800.0) },
    y: plain.Axis { kind: :linear, domain: (0.0, 100.0), pixels: (600.0, 0.0) },
  }

  Layout.new(samples.indexed(chart).index, samples.view_of(chart))
}

type Gesture = lasso | range | scribble

fn Gesture.shape(self, shift: F64) -> Shape {
  match self {
    :lasso => :lasso(samples.wavy_loop(500, shift))
    :range => :x_range(100.0 + shift, 300.0 + shift)
    :scribble => :lasso(List.filled_by(2000, i => Point {
      x: 100.0 + shift + 0.3 * F64(i),
      y: 600.0 * F64(i % 2),
    }))
  }
}

// Counts the tiles that a move of one pixel visits, which is what it costs.
fn visits(layout: Layout, gesture: Gesture) -> Int {
  edges = edge.difference(gesture.shape(0.0), gesture.shape(1.0))
  layout.runs(edges, 0, layout.bands.size).sum(run => run.to - run.from)
}

test "a move visits about as many tiles when the x values are large and close together" {
  (offset, spread) = each((1e15, 1000), (1.7987616e18, 10_000_000))
  (near, far) = (offset_layout(0.0, spread), offset_layout(offset, spread))
  for gesture in Gesture.all {
    expect visits(far, gesture) <= visits(near, gesture) * 11 / 10
  }
}
