import random
import ./helpers { at }
import ./plain
import ./samples
import ./shape { Point }

fn real_chart(model: plain.Chart) -> Chart {
  (x, y) = samples.sources_of(model)
  Chart.new(x.column, y.column, samples.view_of(model), model.xs.size, Mask.new(model.xs.size))
}

// Record 10 * y + x is at the pixel (x, y).
fn grid() -> plain.Chart {
  axis = plain.Axis { kind: :linear, domain: (0.0, 9.0), pixels: (0.0, 9.0) }
  xs = List.filled_by(100, record => F64(record % 10))
  plain.Chart { xs, ys: List.filled_by(100, record => F64(record / 10)), x: axis, y: axis }
}

fn caught_on_grid(drawn: Shape) -> List<mask.Record> {
  Selection.new("grid", real_chart(grid()), drawn, 100).caught.list()
}

test "boxes and ranges include their borders, whichever way they're drawn" {
  expect caught_on_grid(:box(at(2.0, 3.0), at(3.0, 4.0))) == [32, 33, 42, 43]
  expect caught_on_grid(:box(at(3.0, 3.0), at(2.0, 4.0))) == [32, 33, 42, 43]
  expect caught_on_grid(:box(at(9.0, 9.0), at(9.0, 9.0))) == [99]
  expect caught_on_grid(:x_range(1.0, 0.5)) == [1, 11, 21, 31, 41, 51, 61, 71, 81, 91]
  expect caught_on_grid(:y_range(-5.0, -0.0)) == [0, 1, 2, 3, 4, 5, 6, 7, 8, 9]
}

fn square(low: F64, high: F64) -> List<Point> {
  [at(low, low), at(high, low), at(high, high), at(low, high)]
}

test "a lasso catches what's inside it, and not what's in its notch" {
  notched: List<Point> = [
    at(0.5, 0.5),
    at(3.5, 0.5),
    at(3.5, 2.5),
    at(2.5, 2.5),
    at(2.0, 1.5),
    at(1.5, 2.5),
    at(0.5, 2.5),
  ]

  expect caught_on_grid(:lasso(each(notched, notched.reversed()))) == [11, 12, 13, 21, 23]
}

test "a lasso includes its left and top borders, and not the others" {
  expect caught_on_grid(:lasso(square(1.0, 3.0))) == [11, 12, 21, 22]
}

test "two lassos that share a side never both catch a record on it" {
  upper = caught_on_grid(:lasso([at(0.0, 0.0), at(7.0, 0.0), at(7.0, 7.0)]))
  lower = caught_on_grid(:lasso([at(0.0, 0.0), at(7.0, 7.0), at(0.0, 7.0)]))
  expect (upper + lower).sorted() == caught_on_grid(:lasso(square(0.0, 7.0)))
}

test "a lasso with no area, or that goes around twice, catches nothing" {
  expect caught_on_grid(:lasso(square(1.0, 3.0)[..each(0..3)].list())) == []
  expect caught_on_grid(:lasso(square(1.0, 3.0).repeat(2))) == []
}

fn expect_plain_drags(seed: Int, count: Size) {
  var rng = random.new(seed)
  var model = samples.chart(edit rng, count)
  var chart = real_chart(model), drawn = samples.new_shape(edit rng, model)
  var selection = Selection.new("chart", chart, drawn, count)
  for _ in 0..6 {
    is_caught = model.select(drawn)
    expected = plain.records_where(count, record => is_caught[record])
    expect selection.caught.list() == expected and selection.caught.count == expected.size

    step = rng.below(5)
    if step == 0 {
      samples.zoom(edit rng, edit model)
      chart.set_view(samples.view_of(model))
      selection = Selection.new("chart", chart, drawn, count)
    } else {
      drawn = if step == 1 {
        samples.new_shape(edit rng, model)
      } else {
        samples.dragged(edit rng, model, drawn)
      }

      before = selection.caught
      is_changed = selection.redraw(chart, drawn)
      for index, word in before.words {
        expect is_changed[index / block_words] or word == selection.caught.words[index]
      }
    }
  }
}

test "a drag catches just the records that the plain version does" (seed: u32) {
  expect_plain_drags(seed, [0, 1, 64, 300, 1500][seed % 5])
}

test "a drag catches the plain records where rounding, overflow or underflow is large" (seed: u32) {
  var rng = random.new(seed)
  model = samples.strained_chart(edit rng, 800)
  chart = real_chart(model)
  var selection = Selection.new("chart", chart, :lasso([]), 800)
  for _ in 0..3 {
    drawn = samples.shape_through_records(edit rng, model)
    _ = selection.redraw(chart, drawn)
    is_caught = model.select(drawn)
    expect selection.caught.list() == plain.records_where(800, record => is_caught[record])
  }
}

test "a drag catches the plain records across several shards" {
  expect_plain_drags(each(0..12), 17_000)
}

test "a range takes and drops whole crowds, including one on its border" {
  axis = plain.Axis { kind: :log, domain: (1.0, 6.0), pixels: (800.0, 0.0) }
  values = List.filled_by(9000, n => F64(n % 7))
  model = plain.Chart { xs: values, ys: values, x: axis, y: axis }
  chart = real_chart(model)
  expect chart.indexes.all(index => index.crowds.size == 6 and index.strips.is_empty())

  var selection = Selection.new("riders", chart, :x_range(0.0, 0.0), 9000)
  for riders in [5.0, 2.0, 1.0, 6.0] {
    _ = selection.redraw(chart, :x_range(0.0, axis.position(riders) else panic("it's shown")))
    expected = plain.records_where(9000, record => values[record] >= riders)
    expect selection.caught.list() == expected and selection.caught.count == expected.size
  }
}

test "a scribble that's too long to sweep at once still catches the plain records" {
  var rng = random.new(1)
  axis = plain.Axis { kind: :linear, domain: (0.0, 1.0), pixels: (0.0, 100.0) }
  xs = List.filled_by(800, _ => rng.float())
  model = plain.Chart { xs, ys: List.filled_by(800, _ => rng.float()), x: axis, y: axis }
  chart = real_chart(model)
  expect chart.indexes[0].strips.size > 1

  // Going around an odd number of times catches what going around once does.
  once = List.filled_by(70, _ => at(100.0 * rng.float(), 100.0 * rng.float()))
  is_caught = model.select(:lasso(once))
  expect Selection.new("chart", chart, :lasso(once.repeat(1001)), 800).caught.list()
    == plain.records_where(800, record => is_caught[record])
}
