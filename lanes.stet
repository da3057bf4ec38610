// Tests a tile's 64 records against an edge at once, from the bytes that say roughly where they
// are.
//
// Those settle all but the records that are within about a step of the edge. The margins here have
// to cover every rounding, since a record that isn't reported as doubtful is never looked at again.

import masks
import ./edge as edges { Edge, finite }
import ./scale { Scale }
import ./strips { Span, Spots, steps, tile_size }

// Placing a value is off by a few parts in 2^53 of the pixels involved. This allows 512.
const rounding = 1.0 / F64(1 << 44)

// This is more than any underflow can lose.
const tiny = 1e-300

// The pixels that a span's records are drawn on. A record in step n, counting from `low`, is within
// `slack` of the pixels from `low + n * step` to `low + (n + 1) * step`. If the span reaches too
// far for that to be worked out, `slack` is infinite.
pub data Ruler { low: F64, step: F64, slack: F64, is_reversed: Bool }

// Returns the pixels that a span of coordinates is drawn on, from least to greatest.
pub inline fn pixels_of(span: Span, along: Scale) -> Span {
  (a, b) = (finite(scale.place(along, span.low)), finite(scale.place(along, span.high)))
  if scale.is_reversed(along) { Span { low: b, high: a } } else { Span { low: a, high: b } }
}

// This is what lets a drag decide for a whole tile or strip from its ends.
pub proof fn pixels_cover_span(span: Span, along: Scale, coordinate: F64) {
  require span.low.is_finite(), span.high.is_finite(), span.low <= coordinate <= span.high

  claim pixels_of(span, along).low <= finite(scale.place(along, coordinate))
  claim finite(scale.place(along, coordinate)) <= pixels_of(span, along).high

  scale.place_keeps_order(along, span.low, coordinate)
  scale.place_keeps_order(along, coordinate, span.high)
}

pub inline fn Ruler.new(pixels: Span, along: Scale) -> Ruler {
  // Doubling makes the sum overflow for a pixel that stands in for infinity.
  size = 2.0 * (pixels.low.abs() + pixels.high.abs() + scale.reach(along))
  Ruler {
    low: pixels.low,
    step: (pixels.high - pixels.low) / F64(steps),
    slack: size * rounding + tiny,
    is_reversed: scale.is_reversed(along),
  }
}

// XOR with this turns a step of coordinates into a step of pixels.
inline fn Ruler.mirror(self) -> u8 {
  if @is_reversed { 255 } else { 0 }
}

// Records in the steps before `possible` are short of some pixel, and those from `sure` on aren't.
data Cutoff { possible: Int, sure: Int }

fn Ruler.cutoff(self, pixels: Span, limit: F64) -> Cutoff {
  if limit <= pixels.low { return Cutoff { possible: 0, sure: 0 } }
  if limit > pixels.high { return Cutoff { possible: steps, sure: steps } }

  // Both are written so that a NaN leaves every step in doubt.
  Cutoff {
    possible: ((limit - @slack - @low) / @step).to_int_clamped(0, steps - 1),
    sure: steps - (F64(steps) - (limit + @slack - @low) / @step).to_int_clamped(0, steps),
  }
}

// A bit for each of a tile's records that's surely caught, and for each that's sure or in doubt.
pub data Verdict { sure: u64, possible: u64 }

// An edge, as it crosses one strip.
pub type Crossing { edge: Edge, y: Ruler, start: Cutoff, end: Cutoff }

pub inline fn Crossing.new(edge: Edge, pixels: Span, along: Scale) -> Crossing {
  y = Ruler.new(pixels, along)
  Crossing { edge, y, start: y.cutoff(pixels, edge.min_y), end: y.cutoff(pixels, edge.max_y) }
}

// Tests a tile that's wholly to the left of the edge's line, so that only y matters.
pub inline fn Crossing.test_height(self, spots: Spots) -> Verdict {
  Verdict {
    sure: @lanes_from(@start.sure, spots) & ~@lanes_from(@end.possible, spots),
    possible: @lanes_from(@start.possible, spots) & ~@lanes_from(@end.sure, spots),
  }
}

inline fn Crossing.lanes_from(self, step: Int, spots: Spots) -> u64 {
  if step <= 0 { return u64.max_value() }
  if step >= steps { return 0 }
  (first, mirror) = (u8(step), @y.mirror())
  masks.bitmask_x64(lane => spots.ys[lane] ^ mirror >= first)
}

// Tests a tile that the edge's line cuts through.
pub inline fn Crossing.test_cut(self, spots: Spots, x: Ruler) -> Verdict {
  height = @test_height(spots)
  if height.possible == 0 { return height }

  // `along(y) - across(x)` is positive to the left of the line. It's `base` in the middle of the
  // first steps, changes evenly with each step, and is within `margin` of that for any record.
  (edge, y) = (@edge, @y)
  base = edge.along(y.low + y.step / 2.0) - edge.across(x.low + x.step / 2.0)
  margin = edge.rise * (x.step / 2.0 + x.slack + edge.x.abs() * rounding)
    + edge.run.abs() * (y.step / 2.0 + y.slack + edge.y.abs() * rounding)
    + tiny
  if not (4.0 * (margin + base.abs())).is_finite() {
    return Verdict { sure: 0, possible: height.possible }
  }

  // In margins, a step is worth at most 2, so F32s are good to well within the extra hundredth.
  per_margin = 1.0 / margin
  start = F32(base * per_margin)
  per_x = F32(-edge.rise * x.step * per_margin)
  per_y = F32(edge.run * y.step * per_margin)
  (x_mirror, y_mirror) = (x.mirror(), y.mirror())
  var leads = [F32(0); tile_size]
  for lane in 0..tile_size {
    leads[lane] =
      start + per_x * F32(spots.xs[lane] ^ x_mirror) + per_y * F32(spots.ys[lane] ^ y_mirror)
  }

  Verdict {
    sure: height.sure & masks.bitmask_x64(lane => leads[lane] > 1.01),
    possible: height.possible & masks.bitmask_x64(lane => leads[lane] >= -1.01),
  }
}
