import random { Rng }
import ./exact

const nan = F64.nan()
const infinity = F64.infinity()

test "a linear scale places values in and beyond its domain" {
  scale = Scale.linear((0.0, 100.0), (0.0, 800.0))
  expect [0.0, 7.0, 100.0, -50.0, 200.0].map(v => scale.position(v))
    == [0.0, 56.0, 800.0, -400.0, 1600.0]
}

test "the domain and the pixels may run backward" {
  expect Scale.linear((0.0, 100.0), (600.0, 0.0)).position(25.0) == 450.0
  expect Scale.linear((100.0, 0.0), (0.0, 600.0)).position(25.0) == 450.0
  expect Scale.linear((100.0, 0.0), (600.0, 0.0)).position(25.0) == 150.0
}

test "a logarithmic scale spaces the powers of ten evenly" {
  scale = Scale.log((1.0, 1000.0), (0.0, 300.0))
  expect [0.1, 1.0, 10.0, 100.0, 1000.0].map(v => scale.position(v))
    == [-100.0, 0.0, 100.0, 200.0, 300.0]
}

test "a time scale reads milliseconds" {
  start = Moment.from_ms(each(1_800_000_000_000, -1_800_000_000_000))
  expect Scale.time((start, start + 24h), (0.0, 240.0)).position(F64((start + 6h).ms())) == 60.0
  expect Scale.time((start - 250us, start + 750us), (0.0, 100.0)).position(F64(start.ms())) == 25.0
}

test "each kind has values that it can't show" {
  expect not each(Kind.all).can_show(each(nan, infinity, -infinity))
  expect not Kind.log.can_show(each(0.0, -0.0, -1.0))
  expect Kind.log.can_show(each(5e-324, F64.max_value()))
  expect Kind.linear.can_show(each(0.0, F64.min_value(), F64.max_value()))
  expect not Kind.time.can_show(1.8e15)  // This is a date in microseconds.
}

test "a scale that couldn't place values is refused" {
  expect Scale.linear((0.0, nan), (0.0, 1.0)) fails :domain_not_showable
  expect Scale.log((0.0, 10.0), (0.0, 1.0)) fails :domain_not_showable
  expect Scale.linear((2.0, 2.0), (0.0, 1.0)) fails :empty_domain
  expect Scale.linear((0.0, 1.0), (0.0, infinity)) fails :pixels_not_finite
  expect Scale.linear((0.0, 1.0), (5.0, 5.0)) fails :empty_pixels
  expect Scale.linear((-1e308, 1e308), (0.0, 1.0)) fails :out_of_range
  expect Scale.linear((0.0, 1e-200), (0.0, 1e-200)) fails :out_of_range
}

test "the domain's ends land exactly on the chart's" (a: i16, b: i16, c: i16, d: i16) {
  if a == b or c == d { return }
  domain = (F64(a) / 7.0, F64(b) / 7.0)
  pixels = (F64(c) / 10.0, F64(d) / 10.0)
  scale = Scale.linear(domain, pixels)
  expect scale.position(domain.0) == pixels.0 and scale.position(domain.1) == pixels.1
}

test "pixels keep the order of values" (domain: (F64, F64), pixels: (F64, F64), values: List<F64>) {
  scale = Scale.linear(domain, pixels) catch _ { return }
  near_end = [-infinity, scale.high, infinity].map(toward => scale.high.nextafter(toward))
  var placed = (values + near_end).filter(v => v.is_finite()).sorted().map(v => place(scale, v))
  if scale.start > scale.end { placed.reverse() }
  expect placed.all(pixel => not pixel.is_nan()) and placed.is_sorted()
}

// The index measures its spans from these.
test "a value that can be shown has a finite coordinate" (value: F64, kind: Kind) {
  var row = [each(value, 0.0, -0.0, 5e-324, infinity, -infinity, nan); row_size]
  is_shown = kind.can_show(row[0])
  transform_row(kind, edit row)
  expect not is_shown or row.all(coordinate => coordinate.is_finite())
}

// Any float that's finite, of any size, but most often of an ordinary or an extreme one.
fn any_float(edit rng: Rng) -> F64 {
  exponent = match rng.below(6) {
    0 => rng.between(0, 2046)
    1 => rng.between(0, 40)
    2 => rng.between(2030, 2046)
    else => rng.between(1013, 1043)
  }

  size = F64.from_bits(u64((exponent << 52) + rng.below(1 << 52)))
  if rng.chance(0.1) { 0.0 } else if rng.chance(0.5) { size } else { -size }
}

fn expect_true_pixel(kind: Kind, domain: (F64, F64), pixels: (F64, F64), value: F64) {
  scale = checked_scale(kind, domain, pixels) catch _ { return }
  placed = scale.position(value) else return
  spaced = [value, domain.0, domain.1].map(v => if kind == :log { v.log10() } else { v })
  truth = exact.pixel(spaced[0], (spaced[1], spaced[2]), pixels)

  // No shape reaches this far from a chart, so only the side matters.
  if not placed.is_finite() {
    expect if placed > 0.0 {
      truth >= min(min(pixels.0, pixels.1) + 1e154, 1e308)
    } else {
      truth <= max(max(pixels.0, pixels.1) - 1e154, -1e308)
    }

    return
  }

  allowed = [placed, pixels.0, pixels.1].sum(pixel => 1e-15 * pixel.abs()) + 2e-323
  expect (placed - truth).abs() <= allowed
}

test "a value is drawn where exact arithmetic puts it, to within rounding" (seed: u32, kind: Kind) {
  var rng = random.new(seed)
  for _ in 0..20 {
    (first, start) = (any_float(edit rng), any_float(edit rng))
    domain = (first, any_float(edit rng) + if rng.chance(0.5) { first } else { 0.0 })
    pixels = (start, any_float(edit rng) + if rng.chance(0.5) { start } else { 0.0 })
    for share in [rng.float(), 20.0 * rng.float() - 10.0] {
      expect_true_pixel(kind, domain, pixels, first + share * (domain.1 - first))
    }

    expect_true_pixel(kind, domain, pixels, any_float(edit rng))
  }
}

test "a value that's just beyond a huge domain is drawn just beyond the chart" {
  huge = 2.0.powi(1013)
  expect Scale.linear((0.0, huge), (0.0, 800.0)).position(3.0 * huge) == 2400.0
  expect Scale.linear((-1024.0 * huge, -1023.0 * huge), (0.0, 1.0)).position(1024.0 * huge)
    == 2048.0
}

// Two floats that are often close together.
fn any_pair(edit rng: Rng) -> (F64, F64) {
  first = any_float(edit rng)
  (first, any_float(edit rng) + if rng.chance(0.5) { first } else { 0.0 })
}

fn any_scale(edit rng: Rng) -> Scale {
  loop {
    return Scale.linear(any_pair(edit rng), any_pair(edit rng)) catch _ { continue }
  }
}

// A pixel that a shape may have, on a chart, near it or anywhere.
fn any_pixel(edit rng: Rng, on: Scale) -> F64 {
  share = if rng.chance(0.5) { rng.float() } else { 20.0 * rng.float() - 10.0 }
  pixel = if rng.chance(0.7) { on.start + share * (on.end - on.start) } else { any_float(edit rng) }
  pixel.clamp(-1e150, 1e150)
}

test "a pixel is converted by way of its true coordinate, to within rounding" (seed: u32) {
  var rng = random.new(seed)
  for _ in 0..20 {
    (from, to) = (any_scale(edit rng), any_scale(edit rng))
    pixel = any_pixel(edit rng, from)
    truth = exact.pixel(pixel, (from.start, from.end), (from.low, from.high))
    allowed = [truth, from.low, from.high].sum(value => 1e-15 * value.abs()) + 2e-323
    ends =
      [-allowed, allowed].map(by => place(to, if truth.is_finite() { truth + by } else { truth }))
    expect min(ends[0], ends[1]) <= convert(pixel, from, to) <= max(ends[0], ends[1])
  }
}
