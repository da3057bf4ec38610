import random
import ./plain
import ./samples { Indexed }

// Returns the index, and the records that it should have.
fn index_and_records(xs: [F64], ys: [F64], first: Int) -> (Index, List<Record>) {
  axis = plain.Axis { kind: :linear, domain: (1.0, 2.0), pixels: (0.0, 1.0) }
  chart = plain.Chart { xs, ys, x: axis, y: plain.Axis { ..axis, kind: :log } }
  expected = samples.mask_where(xs.size, n => n >= first and chart.position(n) is not none)

  Indexed { index, shown } = samples.indexed(chart, first)
  expect shown == expected.words[first / 64..]
  (index, expected.list())
}

// Halves, with a little to spare, since a span can be as wide as the floats are.
fn is_in_step(value: F64, span: Span, step: u8) -> Bool {
  width = span.high / 512.0 - span.low / 512.0
  offset = value / 2.0 - span.low / 2.0
  span.low <= value <= span.high
    and (F64(step) - 0.001) * width - 1e-320 <= offset <= (F64(step) + 1.001) * width + 1e-320
}

fn expect_sound(xs: [F64], ys: [F64], first: Int) {
  (index, shown) = index_and_records(xs, ys, first)
  var records = List<Record>()
  for strip in index.strips {
    expect 0 < strip.tile_count <= max_strip_tiles
    spans = index.spans[strip.first_tile..][..strip.tile_count]
    for at, span in spans {
      // An edge cuts every tile that spans it, so they may only meet at their ends.
      expect at == 0 or spans[at - 1].high <= span.low

      tile = strip.first_tile + at
      mask.each_bit(if at == spans.size - 1 { strip.last_lanes } else { u64.max_value() }, lane => {
        record = index.record(tile, lane)
        records.push(record)
        expect is_in_step(xs[record], span, index.spots[tile].xs[lane])
        expect is_in_step(ys[record].log10(), strip.y, index.spots[tile].ys[lane])
      })
    }
  }

  for Crowd { values, words } in index.crowds {
    for at, word in words {
      mask.each_bit(word, bit => {
        record = Record(first + 64 * at + bit)
        records.push(record)
        expect xs[record] == values.x and ys[record] == values.y
      })
    }
  }

  expect records.sorted() == shown
}

test "each shown record is in one crowd or one tile, and where that says it is" {
  count = each(0, 1, 63, 64, 65, 257, 3000)
  var rng = random.new(each(0..24))
  xs = samples.column(edit rng, count)
  expect_sound(xs, samples.column(edit rng, count), if count > 128 { 128 } else { 0 })
}

test "values that differ only in their last bits keep their spans in order" {
  var rng = random.new(1)
  xs = List.filled_by(1000, _ => 1.0 + F64(rng.below(1000)) * F64.epsilon())
  expect_sound(xs, List.filled(1000, 1.0), 0)
}

test "tiles don't overlap, however large and close the values are, or what's beside them" (
  seed: u32,
) {
  var rng = random.new(seed)
  middles =
    List.filled_by(rng.between(1, 3), _ => (rng.float() - 0.5).ldexp(rng.between(-1070, 1020)))
  floats_apart = 1 << rng.below(30)
  xs = List.filled_by(600, _ => {
    if rng.chance(0.01) { return 0.0 }
    middle = middles[rng.below(middles.size)]
    F64.from_ordered_bits(middle.ordered_bits() + u64(rng.below(floats_apart)))
  })

  expect_sound(xs, List.filled_by(600, _ => 1.0 + rng.float()), 0)
}

test "a value that's too common for one strip gets several" {
  count = max_strip_size + 100
  expect_sound(List.filled_by(count, n => F64(n % 1000)), List.filled(count, 3.0), 0)
}

test "common points become crowds, and the rest stay in tiles" {
  values = List.filled_by(5000, n => if n % 10 == 0 { F64(n) } else { F64(1 + n % 3) })
  expect_sound(values, values, 0)
  expect index_and_records(values, values, 0).0.crowds.map(each_crowd => each_crowd.values.x)
    == [1.0, 2.0, 3.0]
}

test "tiles overlap little, so a drag touches few of them" {
  var rng = random.new(1)
  xs = List.filled_by(20_000, _ => rng.float())
  (index, _) = index_and_records(xs, List.filled_by(20_000, _ => 10.0.pow(rng.float())), 0)
  area = index.strips.sum(strip => {
    spans = index.spans[strip.first_tile..][..strip.tile_count]
    (strip.y.high - strip.y.low) * spans.sum(span => span.high - span.low)
  })

  // The records fill a square of area 1. In their own order, the tiles' areas would add up to 300.
  expect area <= 1.0 and index.strips.size > 10
}
