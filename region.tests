import random
import ./plain { Chart }
import ./samples
import ./tiles { Source }

fn index_of(chart: Chart) -> Index {
  Index.new(
    plain.records_where(chart.xs.size, record => chart.position(record) is not none),
    Source { values: chart.xs, kind: chart.x.kind },
    Source { values: chart.ys, kind: chart.y.kind },
  )
}

fn differences(index: Index, before: Drawing?, after: Drawing) -> List<Record> {
  var records = List<Record>()
  each_difference(index, before, after, record => records.push(record))
  records.sorted()
}

// Record 10 * y + x is at the pixel (x, y).
fn grid() -> Chart {
  axis = plain.Axis { kind: :linear, domain: (0.0, 9.0), pixels: (0.0, 9.0) }
  xs = List.filled_by(100, record => F64(record % 10))
  Chart { xs, ys: List.filled_by(100, record => F64(record / 10)), x: axis, y: axis }
}

fn caught_on_grid(drawn: Shape) -> List<Record> {
  differences(index_of(grid()), none, Drawing { shape: drawn, view: samples.view_of(grid()) })
}

fn at(x: F64, y: F64) -> Point { Point { x, y } }

test "boxes and ranges include their borders, whichever way they're drawn" {
  expect caught_on_grid(:box(at(2.0, 3.0), at(3.0, 4.0))) == [32, 33, 42, 43]
  expect caught_on_grid(:box(at(3.0, 3.0), at(2.0, 4.0))) == [32, 33, 42, 43]
  expect caught_on_grid(:box(at(9.0, 9.0), at(9.0, 9.0))) == [99]
  expect caught_on_grid(:x_range(1.0, 0.5)) == [1, 11, 21, 31, 41, 51, 61, 71, 81, 91]
  expect caught_on_grid(:y_range(-5.0, -0.0)) == [0, 1, 2, 3, 4, 5, 6, 7, 8, 9]
}

fn square(low: F64, high: F64) -> List<Point> {
  [at(low, low), at(high, low), at(high, high), at(low, high)]
}

test "a lasso catches what's inside it, and not what's in its notch" {
  notched: List<Point> = [
    at(0.5, 0.5),
    at(3.5, 0.5),
    at(3.5, 2.5),
    at(2.5, 2.5),
    at(2.0, 1.5),
    at(1.5, 2.5),
    at(0.5, 2.5),
  ]

  expect caught_on_grid(:lasso(each(notched, notched.reversed()))) == [11, 12, 13, 21, 23]
}

test "a lasso includes its left and top borders, and not the others" {
  expect caught_on_grid(:lasso(square(1.0, 3.0))) == [11, 12, 21, 22]
}

test "two lassos that share a side never both catch a record on it" {
  upper = caught_on_grid(:lasso([at(0.0, 0.0), at(7.0, 0.0), at(7.0, 7.0)]))
  lower = caught_on_grid(:lasso([at(0.0, 0.0), at(7.0, 7.0), at(0.0, 7.0)]))
  expect (upper + lower).sorted() == caught_on_grid(:lasso(square(0.0, 7.0)))
}

test "a lasso with no area, or that goes around twice, catches nothing" {
  expect caught_on_grid(:lasso(square(1.0, 3.0)[..each(0..3)].list())) == []
  expect caught_on_grid(:lasso(square(1.0, 3.0).repeat(2))) == []
}

test "adding a point to a long lasso leaves three edges to test" {
  view = samples.view_of(grid())
  points = List.filled_by(500, i => at(F64(i).cos(), F64(i).sin()))
  before = Drawing { shape: :lasso(points[..499].list()), view }
  expect difference(before, Drawing { shape: :lasso(points), view })[0].edges.size == 3
}

test "a drag finds just the records whose plain answer changed" (seed: u32) {
  var rng = random.new(seed)
  count = [0, 1, 64, 300, 1500][rng.below(5)]
  var chart = samples.chart(edit rng, count)
  index = index_of(chart)

  var before: Drawing? = none, was_caught = List.filled(count, false)
  var drawn = samples.new_shape(edit rng, chart)
  for _ in 0..6 {
    after = Drawing { shape: drawn, view: samples.view_of(chart) }
    is_caught = chart.select(drawn)
    expect differences(index, before, after)
      == plain.records_where(count, record => is_caught[record] != was_caught[record])

    before = after
    was_caught = is_caught
    match rng.below(5) {
      0 => samples.zoom(edit rng, edit chart)
      1 => drawn = samples.new_shape(edit rng, chart)
      else => drawn = samples.dragged(edit rng, chart, drawn)
    }
  }
}

test "the sides of a box that didn't move leave nothing to test" {
  view = samples.view_of(grid())
  before = Drawing { shape: :box(at(1.0, 1.0), at(7.0, 7.0)), view }
  after = Drawing { shape: :box(at(1.0, 1.0), at(8.0, 8.0)), view }
  var narrowed = Region { view }
  around_anchor = Bounds { min_x: 0.0, max_x: 6.0, min_y: 0.0, max_y: 6.0 }
  narrowed.narrow_from(difference(before, after)[0], around_anchor)
  expect narrowed.is_uniform() and not narrowed.is_inverted
}
