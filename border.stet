// Carries the border of a box or a range through a zoom, with each value still on its own side.
//
// Converting the border's pixel isn't enough. Records are often right on a border, and the
// conversion rounds differently from the scale that places them.

import ./scale { Scale, is_reversed, place, place_keeps_order }

// A border's pixel, and whether it's at the end of its range where the coordinates are smallest.
pub data Border { pixel: F64, is_low_end: Bool }

// A coordinate that's drawn right on the border is inside the range.
pub fn Border.is_below(self, coordinate: F64, along: Scale) -> Bool {
  drawn = place(along, coordinate)
  if drawn == @pixel { @is_low_end } else { (drawn > @pixel) != is_reversed(along) }
}

// Whether the pixel `a` comes no later than `b`, going from small coordinates to large.
pub spec fn are_in_order(along: Scale, a: F64, b: F64) -> Bool {
  if is_reversed(along) { a >= b } else { a <= b }
}

// Returns the border's pixel on another scale. That's only the pixel of a coordinate that's outside
// the range if it's also that of one inside.
pub fn Border.converted(self, from: Scale, to: Scale) -> F64 {
  claim if @pixel.is_finite() { not result.is_nan() }
  claim every coordinate: F64 {
    if @pixel.is_finite() and coordinate.is_finite() {
      if @is_below(coordinate, from) {
        are_in_order(to, result, place(to, coordinate))
      } else {
        are_in_order(to, place(to, coordinate), result)
      }
    }
  }

  if from == to { return @pixel }
  (below, above) = @neighbors(from)
  (first, second) = (place(to, below), place(to, above))
  proof place_keeps_order(to, below, above)
  prove every coordinate: F64 {
    (if coordinate <= below { are_in_order(to, place(to, coordinate), first) })
      and if coordinate >= above { are_in_order(to, second, place(to, coordinate)) }
  } by {
    if coordinate <= below { place_keeps_order(to, coordinate, below) }
    if coordinate >= above { place_keeps_order(to, above, coordinate) }
  }

  (inside, outside) = if @is_low_end { (second, first) } else { (first, second) }
  pixel = kept_between(scale.convert(@pixel, from, to), inside, outside)
  prove if @pixel.is_finite() {
    are_in_order(to, first, pixel) and are_in_order(to, pixel, second)
  }

  pixel
}

// Returns the nearest pixel from `inside` up to `outside`, which is left out if the two differ.
fn kept_between(pixel: F64, inside: F64, outside: F64) -> F64 {
  claim if not pixel.is_nan() and inside <= outside { inside <= result <= outside }
  claim if not pixel.is_nan() and outside <= inside { outside <= result <= inside }

  last = outside.nextafter(inside)
  pixel.clamp(min(inside, last), max(inside, last))
}

// Returns the last coordinate that's below the border, and the first that's above it. Either may be
// infinite.
fn Border.neighbors(self, along: Scale) -> (F64, F64) {
  claim result.0 < result.1
  claim every coordinate: F64 {
    if @pixel.is_finite() and coordinate.is_finite() {
      if @is_below(coordinate, along) { coordinate >= result.1 } else { coordinate <= result.0 }
    }
  } by {
    if result.1 <= coordinate { place_keeps_order(along, result.1, coordinate) }
    if coordinate <= result.0 { place_keeps_order(along, coordinate, result.0) }
  }

  // Each pass halves the number of floats between the two, so there are at most 64.
  var below = -F64.infinity(), above = F64.infinity()
  while below.nextafter(above) < above {
    invariant below < above
    invariant not below.is_finite() or not @is_below(below, along)
    invariant not above.is_finite() or @is_below(above, along)

    (low, high) = (below.ordered_bits(), above.ordered_bits())
    middle = F64.from_ordered_bits(low + (high - low) / 2)
    if @is_below(middle, along) { above = middle } else { below = middle }
  }

  (below, above)
}
