// Scales, which turn a column's values into pixels.
//
// That takes two steps. A kind of scale *transforms* a value into a coordinate, and a scale
// *places* the coordinate on the screen. Only the second step depends on the zoom and the size.

import masks

pub type Kind = linear | log | time

// The range of a Moment, in milliseconds on each side of 1970.
const max_time = F64(1 << 59) / 1000.0

pub inline fn Kind.can_show(self, value: F64) -> Bool {
  claim if result { value.is_finite() }
  claim if self == :linear { result == value.is_finite() }
  claim if self == :log { result == (value.is_finite() and value > 0.0) }
  claim if self == :time {
    result == (-576_460_752_303_423.488 <= value <= 576_460_752_303_423.488)
  }

  match self {
    :linear => value.abs() <= F64.max_value()
    :log => (value > 0.0) & (value <= F64.max_value())
    :time => value.abs() <= max_time
  }
}

// Vector loops take this many values at a time.
pub const row_size = 64
pub type Row = [F64; row_size]

// Turns values into coordinates. A lane whose value this kind can't show holds nothing of use.
pub inline fn transform_row(kind: Kind, edit row: Row) {
  claim every lane in 0..row_size {
    if kind.can_show((old row)[lane]) { identical(row[lane], kind.transform((old row)[lane])) }
  }

  if kind is :log {
    for lane in 0..row_size { row[lane] = row[lane].log10() }
  }
}

// Returns a bit for each of the first `count` lanes.
pub inline fn first_lanes(count: Int) -> u64 {
  claim every lane in 0..64 { has_bit(result, lane) == (lane < count) }

  u64.max_value() >> (64 - count)
}

// Returns a bit for each value that a kind of scale can show.
pub inline fn showable(kind: Kind, values: Row) -> u64 {
  claim every lane in 0..64 { has_bit(result, lane) == kind.can_show(values[lane]) }

  // Each kind gets its own loop, which then has no branch.
  match kind {
    :linear => masks.bitmask_x64(k => Kind.linear.can_show(values[k]))
    :log => masks.bitmask_x64(k => Kind.log.can_show(values[k]))
    :time => masks.bitmask_x64(k => Kind.time.can_show(values[k]))
  }
}

// Copies a row to the start of a list, or as much of it as there's room for.
pub inline fn store_row(row: Row, edit to: [F64]) {
  claim every at, value in to {
    identical(value, if at < row_size { row[at] } else { (old to)[at] })
  }

  if to.size >= row_size {
    for lane in 0..row_size { to[lane] = row[lane] }
  } else {
    to.copy_from(row[..to.size])
  }
}

internal inline fn Kind.transform(self, value: F64) -> F64 {
  if self is :log { value.log10() } else { value }
}

pub type ScaleError =
  | domain_not_showable
  | empty_domain
  | pixels_not_finite
  | empty_pixels
  | out_of_range

ScaleError is Shown {
  fn text(self) -> Text {
    match self {
      :domain_not_showable => "this kind of scale can't show an end of its domain"
      :empty_domain => "the ends of a scale's domain have to differ"
      :pixels_not_finite => "the ends of a scale's pixels have to be finite"
      :empty_pixels => "the ends of a scale's pixels have to differ"
      :out_of_range => "a scale's domain times its pixels has to fit in a float"
    }
  }
}

// The coordinate `low` is placed at the pixel `start`, and `high` at `end`.
pub type Scale { pub readonly kind: Kind, low: F64, high: F64, start: F64, end: F64 }
  claim @low < @high and (@high - @low).is_finite()
  claim @start != @end and (@end - @start).is_finite()

Scale is Equal

pub spec fn Scale.spans(self, domain: (F64, F64), pixels: (F64, F64)) -> Bool {
  @position(domain.0) == pixels.0 and @position(domain.1) == pixels.1
}

// The domain's first value is drawn at the first pixel, and its second at the second. Either pair
// may run backward.
pub fn Scale.linear(domain: (F64, F64), pixels: (F64, F64)) -> Scale fails ScaleError {
  claim if succeeds { result.kind == :linear and result.spans(domain, pixels) }

  checked_scale(:linear, domain, pixels)
}

pub fn Scale.log(domain: (F64, F64), pixels: (F64, F64)) -> Scale fails ScaleError {
  claim if succeeds { result.kind == :log and result.spans(domain, pixels) }

  checked_scale(:log, domain, pixels)
}

// A time scale's column holds milliseconds since the start of 1970.
pub fn Scale.time(domain: (Moment, Moment), pixels: (F64, F64)) -> Scale fails ScaleError {
  claim if succeeds { result.kind == :time }

  checked_scale(:time, (float_ms(domain.0), float_ms(domain.1)), pixels)
}

fn float_ms(moment: Moment) -> F64 {
  F64(moment.ms()) + F64(moment.micros().floor_mod(1000)) / 1000.0
}

fn checked_scale(kind: Kind, domain: (F64, F64), pixels: (F64, F64)) -> Scale fails ScaleError {
  claim if succeeds { result.kind == kind and result.spans(domain, pixels) }

  if not (kind.can_show(domain.0) and kind.can_show(domain.1)) { fail :domain_not_showable }
  (first, second) = (kind.transform(domain.0), kind.transform(domain.1))
  if first == second { fail :empty_domain }

  (start, end) = pixels
  if not (start.is_finite() and end.is_finite()) { fail :pixels_not_finite }
  if start == end { fail :empty_pixels }

  (low, high, from, to) = if first < second {
    (first, second, start, end)
  } else {
    (second, first, end, start)
  }

  // `place` computes products of about this size, and would misplace values if they didn't fit.
  product = ((high - low) * (to - from)).abs()
  if not F64.smallest_normal() <= product <= F64.max_value() { fail :out_of_range }
  Scale { kind, low, high, start: from, end: to }
}

// Returns the pixel where a value is drawn, or none if the scale can't show it.
pub fn Scale.position(self, value: F64) -> F64? {
  claim (result is not none) == @kind.can_show(value)

  if @kind.can_show(value) { place(self, @kind.transform(value)) } else { none }
}

// This is 2^512. A wider domain is shrunk by that much, which rounds nothing that matters. Then
// `place` only overflows for a pixel that's this far from the chart, where no shape reaches.
const wide_domain = 1.3407807929942597e154

// Returns a coordinate's pixel. Even with rounding, this never reverses direction as the coordinate
// grows, so a group of records always lies between the pixels of its extremes.
pub inline fn place(scale: Scale, coordinate: F64) -> F64 {
  claim if not coordinate.is_nan() { not result.is_nan() }
  claim if coordinate == scale.low { result == scale.start }
  claim if coordinate == scale.high { result == scale.end }

  Scale { low, high, start, end, .. } = scale
  shrink = if high - low > wide_domain { 1.0 / wide_domain } else { 1.0 }
  pixel = start + (shrink * coordinate - shrink * low) * (end - start) / (shrink * (high - low))

  // Rounding mustn't push the largest value off the chart, where a full-width brush would miss it.
  is_past_end = if start < end { pixel > end } else { pixel < end }
  if (coordinate == high) | (is_past_end != (coordinate > high)) { end } else { pixel }
}

pub inline fn place_row(scale: Scale, edit row: Row) {
  claim every lane, pixel in row { identical(pixel, place(scale, (old row)[lane])) }

  for edit value in row { value = place(scale, value) }
}

// Rounding, overflow and underflow never put two coordinates in the wrong order.
pub proof fn place_keeps_order(scale: Scale, a: F64, b: F64) {
  require a <= b

  claim if is_reversed(scale) {
    place(scale, a) >= place(scale, b)
  } else {
    place(scale, a) <= place(scale, b)
  }
}

// Whether larger coordinates are at smaller pixels.
pub inline fn is_reversed(scale: Scale) -> Bool { scale.start > scale.end }

// The rounding in `place` grows with this, as well as with the pixel that it returns.
pub inline fn reach(scale: Scale) -> F64 { scale.start.abs() + scale.end.abs() }

// Returns where `to` draws what `from` draws at a pixel. The scales are of the same kind.
pub fn convert(pixel: F64, from: Scale, to: Scale) -> F64 {
  claim if pixel.is_finite() { not result.is_nan() }

  if from == to { pixel } else { place(to, coordinate_at(from, pixel)) }
}

// Undoes `place`, to within rounding.
fn coordinate_at(scale: Scale, pixel: F64) -> F64 {
  claim if pixel.is_finite() { not result.is_nan() }

  Scale { low, high, start, end, .. } = scale
  if pixel == end { return high }
  coordinate = low + (pixel - start) * (high - low) / (end - start)
  if coordinate.is_finite() { return coordinate }

  // This order is worse for round numbers, but only overflows if the answer does.
  2.0 * (low / 2.0 + (pixel - start) / (end - start) / 2.0 * (high - low))
}

// A chart's two scales, at one zoom and size.
pub data View { x: Scale, y: Scale }
