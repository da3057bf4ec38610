// A chart's index of one shard, which lets a drag skip the records that are far from what it
// changed.
//
// The records are cut into strips by y, and each strip into tiles by x. Each span is measured from
// its contents. Everything here is in coordinates and not pixels, so a zoom or a resize doesn't
// touch it.

part proofs/strips

import masks
import sorted/numbers
import ./crowd { Crowd }
import ./mask { Record, has_record, is_within }
import ./scale { Row, first_lanes, showable }
import ./shape { Point }
import ./source { Source }

pub const tile_size = 64
pub const max_strip_tiles = 512
const max_strip_size = tile_size * max_strip_tiles

pub data Span { low: F64, high: F64 }

// A span is cut into this many equal steps, so that a byte says roughly where a record is in it.
pub const steps = 256

// Which step of its tile's x span and of its strip's y span each record is in.
pub data Spots { xs: [u8; tile_size], ys: [u8; tile_size] }

// Where each of a tile's records is in its shard of a mask.
pub data Members { words: [u16; tile_size], bits: [Bit; tile_size] }

pub spec fn Members.are_in(self, shard: [u64]) -> Bool {
  every lane in 0..tile_size { has_record(shard, 64 * Int(@words[lane]) + @bits[lane]) }
}

pub type Bit = u8 where it < 64

// Only a strip's last tile can be partly filled, and `last_lanes` has a bit for each record in it.
pub type Strip {
  pub readonly y: Span,
  pub readonly first_tile: Int,
  pub readonly tile_count: Int,
  pub readonly last_lanes: u64,
}
  // The sweep's buffer has room for this many tiles.
  claim 0 < @tile_count <= max_strip_tiles

// Each record is in a crowd or in a tile. `spans`, `spots` and `members` have an item for each
// tile. Along a strip, the tiles' x spans are in ascending order, and meet at most at their ends.
pub type Index {
  pub readonly first_record: Int,
  pub readonly count: Int,
  pub readonly crowds: List<Crowd>,
  pub readonly strips: List<Strip> = [],
  pub readonly spans: List<Span> = [],
  pub readonly spots: List<Spots> = [],
  pub readonly members: List<Members> = [],
  pub readonly shown: ProofOnly<List<u64>>,
}
  // It has no record that the chart can't show, even in a lane that's only padding.
  claim every each_crowd in @crowds { is_within(each_crowd.words, @shown) }
  claim every tile in @members { tile.are_in(@shown) }

// The words are a shard of the mask of the records below `end` that both sources can show.
pub spec fn are_shown(words: [u64], first: Int, end: Int, x: Source, y: Source) -> Bool {
  every at, word in words { is_shown_word(word, first + 64 * at, end, x, y) }
}

pub spec fn is_shown_word(word: u64, first: Int, end: Int, x: Source, y: Source) -> Bool {
  opaque

  every k in 0..64 {
    has_bit(word, k) == (first + k < end and x.shows(first + k) and y.shows(first + k))
  }
}

// Indexes the records from `first` up to `end` that both sources can show, and marks those in
// `shown`, which is their shard of a mask.
pub fn Index.new(first: Int, end: Int, x: Source, y: Source, edit shown: [u64]) -> Index {
  require first % 64 == 0
  claim are_shown(shown, first, end, x, y)
  claim result.shown == shown and result.count == mask.count_in(shown)

  (sample, sample_size) = sample_of(first, end, x, y)
  var crowds = crowd.common_in(sample, sample_size, shown.size)
  (records, starts) = bucketed(first, end, x, y, bucket_limits(sample), edit shown, edit crowds)

  count = shown.sum(word => word.count_ones())
  var index = Index { first_record: first, count, crowds, shown: proof_only(shown) }
  var scratch = Scratch {}
  most_tiles = records.size / tile_size + min(records.size, max_buckets)
  index.spans.reserve_exact(most_tiles)
  index.spots.reserve_exact(most_tiles)
  index.members.reserve_exact(most_tiles)

  for bucket in 1..starts.size {
    for strip in records[starts[bucket - 1]..starts[bucket]].chunks(max_strip_size) {
      scratch.load(strip, x, y)
      scratch.cut_into_tiles()
      index.add_strip(strip, scratch)
    }
  }

  index
}

pub inline fn Index.record(self, tile: Int, lane: Int) -> Record {
  claim has_record(@shown, result - @first_record)

  members = @members[tile]
  Record(@first_record + 64 * Int(members.words[lane]) + members.bits[lane])
}

// Each bucket gets this many of the sample. A strip costs a drag more than a tile does, so there
// are about a third as many buckets as a bucket has tiles, which is 147 for the largest shard.
const per_bucket = 32
const max_buckets = 256

// Returns the values of those of some records that can be shown, and how many were looked at.
fn sample_of(first: Int, end: Int, x: Source, y: Source) -> (List<Point>, Size) {
  var sample = List<Point>()
  size = per_bucket * ((end - first) / tile_size / 3).isqrt()
  for n in 0..size {
    // Steps of the golden ratio spread evenly, and don't fall in with data that repeats.
    record = Record(first + Int((u64(n) *% 0x9e37_79b9_7f4a_7c15).mul_high(u64(end - first))))
    values = Point {
      x: x.column.row_reader().value(record),
      y: y.column.row_reader().value(record),
    }

    if x.kind.can_show(values.x) and y.kind.can_show(values.y) { sample.push(values) }
  }

  (sample, size)
}

// Marks the shown records, adds some to crowds, and groups the rest into buckets by their y values.
// Returns those, with the position at which each bucket starts and then their number.
simd fn bucketed(
  first: Int,
  end: Int,
  x: Source,
  y: Source,
  limits: Limits,
  edit shown: [u64],
  edit crowds: [Crowd],
) -> (List<Record>, List<Int>) {
  require first % 64 == 0
  claim are_shown(shown, first, end, x, y)
  claim every each_crowd in crowds { is_within(each_crowd.words, shown) }
  claim every record in result.0 { has_record(shown, record - first) }

  var rest = List.filled(shown.size, u64(0)), buckets = List.filled(shown.size, [u8(0); 64])
  var starts = List.filled(max_buckets + 1, 0)
  var xs: Row = [0.0; 64], ys: Row = [0.0; 64], in_word = [Record(0); 64]
  (x_values, y_values) = (x.column.reader(), y.column.reader())
  for index, edit word in shown {
    invariant are_shown(shown[..index], first, end, x, y) and is_within(rest, shown[..index])
    invariant every each_crowd in crowds { is_within(each_crowd.words, shown[..index]) }

    size = min(64, end - first - 64 * index)
    base = Record(first + 64 * index)
    for bit in 0..64 { in_word[bit] = base | u32(bit) }
    prove every bit in 0..64 { in_word[bit] == base + bit }
    x_values.read(in_word[..size], edit xs)
    y_values.read(in_word[..size], edit ys)
    word = showable(x.kind, xs) & showable(y.kind, ys) & first_lanes(size)
    prove is_shown_word(word, first + 64 * index, end, x, y)

    left = crowd.share_out(edit crowds, index, word, xs, ys)
    rest[index] = left
    mask.each_bit(left, bit => {
      bucket = limits.bucket_of(ys[bit])
      buckets[index][bit] = u8(bucket)
      starts[bucket + 1] += 1
    })
  }

  for bucket in 1..starts.size { starts[bucket] += starts[bucket - 1] }
  (grouped(first, rest, buckets, starts), starts)
}

// Returns a shard's records, with those of each bucket from where that starts.
inline fn grouped(first: Int, words: [u64], buckets: [[u8; 64]], starts: [Int]) -> List<Record> {
  claim every record in result { has_record(words, record - first) }

  // Every slot is written below. Starting them as one of the records means that the claim, and so
  // the rule that no shape catches an unshown record, doesn't rest on the counts.
  some_word = words.find_where(word => word != 0) else return []
  filler = Record(first + 64 * some_word + masks.first_set_bit(words[some_word]))
  var next = starts.list(), records = List.filled(starts[max_buckets], filler)
  for index, word in words {
    mask.each_bit(word, bit => {
      edit at = next[buckets[index][bit]]
      records[at] = Record(first + 64 * index + bit)
      at += 1
    })
  }

  records
}

// `starts` has the y value at which each bucket starts, and `coarse` has every sixteenth of those.
// NaNs stand for the buckets that aren't used.
type Limits { starts: [F64; max_buckets], coarse: [F64; 16] }

fn bucket_limits(sample: [Point]) -> Limits {
  ys = sample.map(values => values.y).sorted()
  var starts = [F64.nan(); max_buckets], last = 0
  starts[0] = -F64.infinity()
  for at in 0..ys.size by per_bucket {
    // A value that fills a bucket gets one to itself, which a shape's border can't cut through.
    start = if at > 0 and ys[at] == ys[at - per_bucket] {
      ys[at].nextafter(F64.infinity())
    } else {
      ys[at]
    }

    if start > starts[last] {
      last += 1
      starts[last] = start
    }
  }

  var coarse = [0.0; 16]
  for group in 0..16 { coarse[group] = starts[16 * group] }
  Limits { starts, coarse }
}

// The value has to be finite.
inline fn Limits.bucket_of(self, value: F64) -> Int {
  group = masks.bitmask_x16(k => value >= @coarse[k]).count_ones() - 1
  starts = @starts.chunk(group, 16)
  16 * group + masks.bitmask_x16(k => value >= starts[k]).count_ones() - 1
}

// One strip's coordinates. Each key ends with a position in those. The keys are in order of tile,
// and `spans` has each tile's span of x.
type Scratch {
  xs: List<F64> = [],
  ys: List<F64> = [],
  keys: List<u64> = [],
  spans: List<Span> = [],
}

// A key is a u64 that sorts by x, and its lowest 15 bits are a position in the strip. That leaves
// no room for all 64 bits of x, so there are two layouts:
//
//   a rough key:   | x's first bits (49)                          | position (15) |
//   an exact key:  | unused (19) | rank (15) | x's last bits (15) | position (15) |
//
// The rank says how many different first bits are smaller in the strip. That's fewer than the strip
// has records, so it's no wider than a position.
const position_bits = u64(max_strip_size - 1)
const position_width = position_bits.bit_width()

expect 3 * position_width <= 64

inline fn rough_key(x: F64, position: Int) -> u64 {
  (x.ordered_bits() & ~position_bits) | u64(position)
}

inline fn exact_key(rank: u64, x: F64, position: Int) -> u64 {
  last_bits = x.ordered_bits() & position_bits
  (rank << (2 * position_width)) | (last_bits << position_width) | u64(position)
}

inline fn first_bits_in(rough: u64) -> u64 { rough >> position_width }
inline fn position_in(key: u64) -> Int { Int(key & position_bits) }

simd fn Scratch.load(edit self, records: [Record], x: Source, y: Source) {
  resize(edit @xs, records.size, 0.0)
  resize(edit @ys, records.size, 0.0)
  source.each_row(x, y, records, (first, edit xs, edit ys) => {
    scale.store_row(xs, edit @xs[first..])
    scale.store_row(ys, edit @ys[first..])
  })
}

// Orders the loaded records so that no two tiles overlap. Rough keys do that, unless the values are
// so large and close together that they differ only in their last bits.
simd fn Scratch.cut_into_tiles(edit self) {
  resize(edit @keys, @xs.size, 0)
  for at, edit key in @keys { key = rough_key(@xs[at], at) }
  @sort_and_measure()
  if overlap(@spans) {
    make_exact(edit @keys, @xs)
    @sort_and_measure()
  }
}

inline fn Scratch.sort_and_measure(edit self) {
  if not @keys.is_sorted() { numbers.sort_u64s(edit @keys) }
  @spans = tile_spans(self)
}

// Replaces rough keys, which have to be sorted, with exact ones.
inline fn make_exact(edit keys: [u64], xs: [F64]) {
  var rank: u64 = 0, first_bits = first_bits_in(keys[0])
  for edit key in keys {
    rank += u64(first_bits_in(key) != first_bits)
    first_bits = first_bits_in(key)
    key = exact_key(rank, xs[position_in(key)], position_in(key))
  }
}

fn overlap(spans: [Span]) -> Bool {
  for at in 1..spans.size {
    if spans[at].low < spans[at - 1].high { return true }
  }

  false
}

fn resize<T: Copy>(edit items: List<T>, size: Size, filler: T) {
  from filler

  items.truncate(size)
  items.grow_to(size, filler)
}

simd fn Index.add_strip(edit self, records: [Record], scratch: Scratch) {
  require not records.is_empty()
  proved require records.size <= max_strip_size
  proved require every record in records { has_record(@shown, record - @first_record) }

  tile_count = records.size.ceil_div(tile_size)
  strip = Strip {
    y: span_of(scratch.ys),
    first_tile: @spans.size,
    tile_count,
    last_lanes: u64.max_value() >> (tile_count * tile_size - records.size),
  }

  @spans.extend(scratch.spans)

  var xs = [0.0; tile_size], ys = [0.0; tile_size], offsets = [u32(0); tile_size]
  for tile, span in @spans[strip.first_tile..] {
    keys = scratch.keys.chunk_up_to(tile, tile_size)
    for lane in 0..tile_size {
      invariant every done in 0..lane { has_record(@shown, offsets[done]) }

      at = position_in(keys[min(lane, keys.size - 1)])
      (xs[lane], ys[lane]) = (scratch.xs[at], scratch.ys[at])
      offsets[lane] = records[at] - u32(@first_record)
    }

    @spots.push(Spots { xs: steps_in(span, xs), ys: steps_in(strip.y, ys) })

    var members = Members { words: [0; tile_size], bits: [0; tile_size] }
    for lane in 0..tile_size { members.words[lane] = u16(offsets[lane] / 64) }
    for lane in 0..tile_size { members.bits[lane] = u8(offsets[lane] % 64) }
    @members.push(members)
  }

  @strips.push(strip)
}

inline fn tile_spans(scratch: Scratch) -> List<Span> {
  var xs = [0.0; tile_size], spans = List<Span>()
  for keys in scratch.keys.chunks(tile_size) {
    for lane, key in keys { xs[lane] = scratch.xs[position_in(key)] }
    spans.push(span_of(xs[..keys.size]))
  }

  spans
}

inline fn span_of(values: [F64]) -> Span {
  var low = F64.infinity(), high = -F64.infinity()
  for value in values {
    low = min(low, value)
    high = max(high, value)
  }

  Span { low, high }
}

inline fn steps_in(span: Span, values: [F64; tile_size]) -> [u8; tile_size] {
  var numbers = [u8(0); tile_size]
  if span.low == span.high { return numbers }

  // Halving keeps the widest spans from overflowing, but would round the narrowest.
  factor = if (span.high - span.low).is_finite() { 1.0 } else { 0.5 }
  (low, width) = (factor * span.low, factor * span.high - factor * span.low)
  for lane in 0..tile_size {
    // The high end itself belongs to the last step.
    numbers[lane] =
      u8(((factor * values[lane] - low) / width * F64(steps)).to_int_clamped(0, steps - 1))
  }

  numbers
}
