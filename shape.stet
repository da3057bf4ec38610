// What a user draws on a chart, in pixels.

import ./scale { View, convert }

pub data Point { x: F64, y: F64 }

// A box is given by two opposite corners, and a range by its ends, in either order. Both include
// their borders. A lasso is closed by a straight line, and follows the even-odd rule.
pub type Shape = box(Point, Point) | x_range(F64, F64) | y_range(F64, F64) | lasso(List<Point>)

// What it means for a shape to catch a pixel.
pub spec fn Shape.contains(self, pixel: Point) -> Bool {
  match self {
    :box(a, b) => is_between(pixel.x, a.x, b.x) and is_between(pixel.y, a.y, b.y)
    :x_range(a, b) => is_between(pixel.x, a, b)
    :y_range(a, b) => is_between(pixel.y, a, b)
    :lasso(points) => crossings(points, pixel, points.size) % 2 == 1
  }
}

spec fn is_between(value: F64, a: F64, b: F64) -> Bool { a <= value <= b or b <= value <= a }

// How many of a loop's first sides a ray crosses as it goes right from a pixel.
pub spec fn crossings(points: [Point], pixel: Point, sides: Int) -> Int {
  if not 0 < sides <= points.size { return 0 }
  (a, b) = (points[sides - 1], points[if sides == points.size { 0 } else { sides }])
  crossings(points, pixel, sides - 1) + Int(crosses(a, b, pixel) or crosses(b, a, pixel))
}

pub spec fn crosses(from: Point, to: Point, pixel: Point) -> Bool {
  from.y <= pixel.y < to.y
    and (pixel.x - from.x) * (to.y - from.y) < (pixel.y - from.y) * (to.x - from.x)
}

// A lasso's test multiplies two distances, and beyond this limit that could overflow.
pub const max_pixel = 1e150

internal fn Shape.is_in_range(self) -> Bool {
  match self {
    :box(a, b) => a.is_in_range() and b.is_in_range()
    :x_range(a, b) | :y_range(a, b) => Point { x: a, y: b }.is_in_range()
    :lasso(points) => points.all(point => point.is_in_range())
  }
}

fn Point.is_in_range(self) -> Bool { @x.abs() <= max_pixel and @y.abs() <= max_pixel }

// Returns the shape that covers the same values in another view. A zoom only stretches and shifts
// pixels, even on a logarithmic scale, so straight sides stay straight.
pub fn converted(shape: Shape, from: View, to: View) -> Shape {
  match shape {
    :box(a, b) => :box(a.converted(from, to), b.converted(from, to))
    :x_range(a, b) => :x_range(convert(a, from.x, to.x), convert(b, from.x, to.x))
    :y_range(a, b) => :y_range(convert(a, from.y, to.y), convert(b, from.y, to.y))
    :lasso(points) => :lasso(points.map(point => point.converted(from, to)))
  }
}

fn Point.converted(self, from: View, to: View) -> Point {
  Point { x: convert(@x, from.x, to.x), y: convert(@y, from.y, to.y) }
}
