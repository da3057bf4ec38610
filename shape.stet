// What a user draws on a chart, in pixels.

import ./border { Border }
import ./scale { Scale, View, convert }

pub data Point { x: F64, y: F64 }

// A box is given by two opposite corners, and a range by its ends, in either order. Both include
// their borders. A lasso is closed by a straight line, and follows the even-odd rule.
pub type Shape = box(Point, Point) | x_range(F64, F64) | y_range(F64, F64) | lasso(List<Point>)

// What it means for a shape to catch a pixel.
pub spec fn Shape.contains(self, pixel: Point) -> Bool {
  match self {
    :box(a, b) => is_between(pixel.x, a.x, b.x) and is_between(pixel.y, a.y, b.y)
    :x_range(a, b) => is_between(pixel.x, a, b)
    :y_range(a, b) => is_between(pixel.y, a, b)
    :lasso(points) => crossings(points, pixel, points.size) % 2 == 1
  }
}

spec fn is_between(value: F64, a: F64, b: F64) -> Bool { a <= value <= b or b <= value <= a }

// How many of a loop's first sides a ray crosses as it goes right from a pixel.
pub spec fn crossings(points: [Point], pixel: Point, sides: Int) -> Int {
  if not 0 < sides <= points.size { return 0 }
  (a, b) = (points[sides - 1], points[if sides == points.size { 0 } else { sides }])
  crossings(points, pixel, sides - 1) + Int(crosses(a, b, pixel) or crosses(b, a, pixel))
}

pub spec fn crosses(from: Point, to: Point, pixel: Point) -> Bool {
  (run, rise) = (to.x - from.x, to.y - from.y)
  power = doublings(run, rise)
  from.y <= pixel.y < to.y
    and (pixel.x - from.x) * rise.ldexp(power) < (pixel.y - from.y) * run.ldexp(power)
}

// Returns how often to double a side to make it about as long as the longest can be. That rounds
// nothing, and keeps the products in its test from underflowing.
pub inline fn doublings(run: F64, rise: F64) -> Int { 500 - max(run.abs(), rise.abs()).frexp().1 }

// A lasso's test multiplies two distances, and beyond this limit that could overflow.
pub const max_pixel = 1e150

internal fn Shape.is_in_range(self) -> Bool {
  match self {
    :box(a, b) => a.is_in_range() and b.is_in_range()
    :x_range(a, b) | :y_range(a, b) => Point { x: a, y: b }.is_in_range()
    :lasso(points) => points.all(point => point.is_in_range())
  }
}

fn Point.is_in_range(self) -> Bool { @x.abs() <= max_pixel and @y.abs() <= max_pixel }

// A shape in one view, and its outline in another. A lasso's points are only tested.
pub spec fn is_outline_of(outline: Shape, shape: Shape, from: View, to: View) -> Bool {
  match (shape, outline) {
    (:box(a, b), :box(c, d)) => covers_same((a.x, b.x), (c.x, d.x), from.x, to.x)
      and covers_same((a.y, b.y), (c.y, d.y), from.y, to.y)
    (:x_range(a, b), :x_range(c, d)) => covers_same((a, b), (c, d), from.x, to.x)
    (:y_range(a, b), :y_range(c, d)) => covers_same((a, b), (c, d), from.y, to.y)
    (:lasso(_), :lasso(_)) => true
    else => false
  }
}

// The range loses nothing that a shape can reach, and anything that it gains is right on a border.
spec fn covers_same(before: (F64, F64), after: (F64, F64), from: Scale, to: Scale) -> Bool {
  every coordinate: F64 {
    (was, now) = (scale.place(from, coordinate), scale.place(to, coordinate))
    if coordinate.is_finite() and now.abs() <= max_pixel {
      if is_between(was, before.0, before.1) {
        is_between(now, after.0, after.1)
      } else {
        not is_between(now, after.0, after.1) or now == after.0 or now == after.1
      }
    }
  }
}

// Returns the shape that covers the same values in another view. A zoom only stretches and shifts
// pixels, even on a logarithmic scale, so straight sides stay straight.
pub fn converted(shape: Shape, from: View, to: View) -> Shape {
  match shape {
    :box(a, b) => {
      (xs, ys) = (converted_range(a.x, b.x, from.x, to.x), converted_range(a.y, b.y, from.y, to.y))
      :box(Point { x: xs.0, y: ys.0 }, Point { x: xs.1, y: ys.1 })
    }
    :x_range(a, b) => {
      xs = converted_range(a, b, from.x, to.x)
      :x_range(xs.0, xs.1)
    }
    :y_range(a, b) => {
      ys = converted_range(a, b, from.y, to.y)
      :y_range(ys.0, ys.1)
    }
    :lasso(points) => :lasso(points.map(point => point.converted(from, to)))
  }
}

// A border stops at the farthest pixel that a shape may have. A lasso's points can't, since that
// would turn its sides.
fn converted_range(a: F64, b: F64, from: Scale, to: Scale) -> (F64, F64) {
  claim if a.abs() <= max_pixel and b.abs() <= max_pixel {
    result.0.abs() <= max_pixel and result.1.abs() <= max_pixel
  }

  claim if a.is_finite() and b.is_finite() { covers_same((a, b), result, from, to) }

  is_low_first = (a <= b) != scale.is_reversed(from)
  first = Border { pixel: a, is_low_end: is_low_first }.converted(from, to)
  second = Border { pixel: b, is_low_end: not is_low_first }.converted(from, to)
  (first.clamp(-max_pixel, max_pixel), second.clamp(-max_pixel, max_pixel))
}

fn Point.converted(self, from: View, to: View) -> Point {
  Point { x: convert(@x, from.x, to.x), y: convert(@y, from.y, to.y) }
}

// A box or a range in a chart's own values.
pub type Extent = box(Interval, Interval) | x_range(Interval) | y_range(Interval)

// The values from `low` up to `high`, on one axis.
pub data Interval { low: F64, high: F64, includes_high: Bool }

// Returns the shape that a view draws it as. The view has to be able to show its values.
pub fn Extent.outline(self, view: View) -> Shape {
  claim result.is_in_range()

  match self {
    :box(xs, ys) => {
      ((x1, x2), (y1, y2)) = (xs.closed_ends(view.x), ys.closed_ends(view.y))
      :box(Point { x: x1, y: y1 }, Point { x: x2, y: y2 })
    }
    :x_range(xs) => {
      (first, last) = xs.closed_ends(view.x)
      :x_range(first, last)
    }
    :y_range(ys) => {
      (first, last) = ys.closed_ends(view.y)
      :y_range(first, last)
    }
  }
}

// Returns the first and the last pixel that are in the interval. A shape includes its borders, so
// it has to stop just short of an end that's left out.
fn Interval.closed_ends(self, along: Scale) -> (F64, F64) {
  claim result.0.abs() <= max_pixel and result.1.abs() <= max_pixel

  (first, end) = (pixel_of(@low, along), pixel_of(@high, along))
  last = if @includes_high { end } else { end.nextafter(first) }
  (first.clamp(-max_pixel, max_pixel), last.clamp(-max_pixel, max_pixel))
}

fn pixel_of(value: F64, along: Scale) -> F64 {
  pixel = along.position(value) else panic("a chart's scales keep their kinds")
  if pixel.is_nan() { panic("a positive number has a logarithm") }
  pixel
}
