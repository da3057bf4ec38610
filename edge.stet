// Shapes as edges, which is the one form that records are tested against.
//
// A shape catches a pixel if an odd number of its edges do. So the pixels that *changed* are those
// that the old and new edges together catch, and any edge that's in both cancels out.

part proofs/edge

import ./shape { Point, Shape, crossings, doublings }

const infinity = F64.infinity()

// Catches the pixels to its left, from `min_y` up to but not including `max_y`. Its line passes
// through (`x`, `y`), and moves right by `run`, which may be negative, as it rises by `rise`.
pub data Edge { x: F64, y: F64, run: F64, rise: F64, min_y: F64, max_y: F64 }

fn Edge.between(a: Point, b: Point) -> Edge {
  (first, last) = if a.y < b.y { (a, b) } else { (b, a) }
  Point { x, y } = first
  (run, rise) = (last.x - x, last.y - y)
  power = doublings(run, rise)
  Edge { x, y, run: run.ldexp(power), rise: rise.ldexp(power), min_y: y, max_y: last.y }
}

// Any of the three may be infinite.
pub inline fn Edge.upright(x: F64, min_y: F64, max_y: F64) -> Edge {
  Edge { x, y: 0.0, run: 0.0, rise: 1.0, min_y, max_y }
}

// Catches every pixel from `min_y` on.
pub inline fn Edge.level(min_y: F64) -> Edge { Edge.upright(infinity, min_y, infinity) }

// A pixel is to the left of the edge if `across(x) < along(y)`. Rounding can't make either of these
// reverse direction, so their values at a tile's borders decide exactly for all that's inside it.
pub inline fn Edge.across(self, x: F64) -> F64 { (x - @x) * @rise }
pub inline fn Edge.along(self, y: F64) -> F64 { (y - @y) * @run }

pub proof fn sides_keep_order(edge: Edge, a: F64, b: F64) {
  require a.is_finite(), b.is_finite(), a <= b
  require not edge.x.is_nan(), edge.y.is_finite(), edge.run.is_finite(), 0.0 < edge.rise < infinity

  claim edge.across(a) <= edge.across(b)
  claim if edge.run > 0.0 { edge.along(a) <= edge.along(b) }
  claim if edge.run < 0.0 { edge.along(a) >= edge.along(b) }
}

// The pixel has to be finite.
pub inline fn Edge.catches(self, x: F64, y: F64) -> Bool {
  (y >= @min_y) & (y < @max_y) & (@across(x) < @along(y))
}

// A record that's far out of view can be placed at infinity. The largest float is on the same side
// of every shape's border, and an edge can test it.
pub inline fn finite(pixel: F64) -> F64 {
  claim if not pixel.is_nan() { result == pixel.clamp(-F64.max_value(), F64.max_value()) }

  if pixel.abs() == infinity { F64.max_value().copysign(pixel) } else { pixel }
}

// Whether an odd number of the edges catch a pixel.
pub spec fn catch_together(edges: [Edge], pixel: Point) -> Bool {
  catches_of(edges, pixel) % 2 == 1
}

// Returns edges that together catch what just one of two shapes does. At each y, an even number of
// them begin or end.
pub fn difference(before: Shape?, after: Shape) -> List<Edge> {
  claim if after.is_in_range() and (before?.is_in_range() else true) {
    every pixel: Point {
      if is_finite(pixel) {
        catch_together(result, pixel)
          == (after.contains(pixel) != (before is some(shape) and shape.contains(pixel)))
      }
    }
  }

  var edges = sides(after), ends = corners(after)
  if before is some(shape) {
    ends.append(corners(shape))
    edges = unshared(edges, sides(shape))
  }

  add_uprights(edit edges, ends)
  edges
}

// Returns the edges of two lassos, and leaves out the stretches that are in both.
fn unshared(first: [Edge], second: [Edge]) -> List<Edge> {
  claim every pixel: Point {
    catch_together(result, pixel) == disagree(first, second, pixel)
  }

  // Even one point can change the lists in two places, as the first is on the first and last sides.
  var edges = List<Edge>(), rest = trimmed(first, second)
  while not rest.0.is_empty() or not rest.1.is_empty() {
    invariant every pixel: Point {
      (catch_together(edges, pixel) != disagree(rest.0, rest.1, pixel))
        == disagree(first, second, pixel)
    }

    (a, b) = rest
    (a_end, b_end) = next_meeting(a, b)
    (a_own, b_own) = trimmed(a[..a_end], b[..b_end])
    edges.extend(a_own)
    edges.extend(b_own)
    rest = trimmed(a[a_end..], b[b_end..])
  }

  edges
}

// Returns two lists without the edges that they both begin or both end with.
fn trimmed(a: [Edge], b: [Edge]) -> ([Edge], [Edge]) {
  claim every pixel: Point { disagree(result.0, result.1, pixel) == disagree(a, b, pixel) }

  head = a.common_prefix(b).size
  tail = a[head..].common_suffix(b[head..]).size
  prove every pixel: Point {
    disagree(a[head..a.size - tail], b[head..b.size - tail], pixel) == disagree(a, b, pixel)
  } by {
    shared_ends_cancel(a, b, head, tail, pixel)
  }

  (a[head..a.size - tail], b[head..b.size - tail])
}

// A lasso may go over a side many times, so this many edges are compared to tell those apart.
const compared_edges = 16

// Returns a place in each list from which they agree, or their sizes if none is found. It looks
// twice as far each time, so its work follows how far apart the lists have gone.
fn next_meeting(a: [Edge], b: [Edge]) -> (Int, Int) {
  var at = 1
  while at < a.size {
    wanted = a[at..].first_items(compared_edges)
    var best = 0, longest = 0
    for other in 0..min(2 * at + 2, b.size) {
      length = wanted.common_prefix(b[other..]).size
      if length > longest { (best, longest) = (other, length) }
    }

    if longest > 0 { return (at, best) }
    at *= 2
  }

  (a.size, b.size)
}

// Joining the corners in order leaves out what two sides on the same line share.
fn add_uprights(edit edges: List<Edge>, take corners_of_boxes: List<Point>) {
  claim if are_paired(old corners_of_boxes) {
    every pixel: Point {
      if is_finite(pixel) {
        catches_of(edges, pixel) % 2
          == (catches_of(old edges, pixel) + corners_past(old corners_of_boxes, pixel)) % 2
      }
    }
  }

  var ends = corners_of_boxes
  ends.sort_by(end => (end.x, end.y))
  for pair in 0..ends.size / 2 {
    invariant if are_paired(old corners_of_boxes) {
      every pixel: Point {
        if is_finite(pixel) {
          catches_of(edges, pixel) % 2
            == (catches_of(old edges, pixel) + corners_past(ends[..2 * pair], pixel)) % 2
        }
      }
    }

    (a, b) = (ends[2 * pair], ends[2 * pair + 1])
    proof if are_paired(old corners_of_boxes) {
      sorted_into_pairs(old corners_of_boxes, ends, pair)
    }

    prove every pixel: Point {
      if is_finite(pixel) and a.x == b.x and a.y <= b.y {
        Edge.upright(a.x, a.y, b.y).catches(pixel.x, pixel.y)
          == (is_past(a, pixel) != is_past(b, pixel))
      }
    } by {
      upright_catches(a.x, a.y, b.y, pixel)
    }

    if a.y != b.y { edges.push(Edge.upright(a.x, a.y, b.y)) }
  }
}

// Returns a lasso's edges, in the order that they were drawn.
fn sides(shape: Shape) -> List<Edge> {
  claim if shape is :lasso(points) {
    every pixel: Point {
      catches_of(result, pixel) == crossings(points, pixel, points.size)
    }
  } else {
    result.is_empty()
  }

  :lasso(points) = shape else return []
  var edges = List<Edge>()
  edges.reserve(points.size)
  for at, point in points {
    invariant every pixel: Point { catches_of(edges, pixel) == crossings(points, pixel, at) }

    next = points[if at + 1 == points.size { 0 } else { at + 1 }]
    if next.y != point.y { edges.push(Edge.between(point, next)) }
  }

  edges
}

// Returns the ends of the two upright edges of a box. A range is a box that's endless one way.
fn corners(shape: Shape) -> List<Point> {
  claim if shape.is_in_range() { are_paired(result) }
  claim if shape is :lasso(_) {
    result.is_empty()
  } else {
    every pixel: Point {
      if shape.is_in_range() and is_finite(pixel) {
        (corners_past(result, pixel) % 2 == 1) == shape.contains(pixel)
      }
    }
  }

  endless = [-infinity, infinity]
  (xs, ys) = match shape {
    :box(a, b) => (half_open_ends(a.x, b.x), half_open_ends(a.y, b.y))
    :x_range(a, b) => (half_open_ends(a, b), endless)
    :y_range(a, b) => (endless, half_open_ends(a, b))
    :lasso(_) => return []
  }

  List.filled_by(4, n => Point { x: xs[n / 2], y: ys[n % 2] })
}

// Returns the first pixel that's in a range, and the first that's past it.
fn half_open_ends(a: F64, b: F64) -> [F64; 2] {
  claim if a.is_finite() and b.is_finite() {
    result[0] < result[1] and every pixel: F64 {
      (result[0] <= pixel < result[1]) == (a <= pixel <= b or b <= pixel <= a)
    }
  }

  [min(a, b), max(a, b).nextafter(infinity)]
}
