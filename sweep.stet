// Finds the records of one shard that a change of shape affects, without looking at the others.
//
// The work is done in stages, so that each can prefetch what it reads.

part proofs/sweep

import masks
import ./edge as edges { Edge, finite }
import ./lanes { Crossing, Ruler, Verdict }
import ./layout as layouts { Band, Layout, Run }
import ./mask { Record, bits_from, block_words, count_in, has_record, is_within, marks_changes }
import ./scale { View, place }
import ./source { Source }
import ./strips { Bit, Index, Strip, max_strip_tiles, tile_size }

// What a sweep did to a shard of a mask: how many more bits it has, and which blocks it changed.
pub type Flips {
  pub readonly gain: Int = 0,
  pub readonly is_changed: [Bool; mask.max_shard_words / block_words] =
    [false; mask.max_shard_words / block_words],
}

spec fn Flips.describes(self, before: [u64], after: [u64]) -> Bool {
  marks_changes(@is_changed, before, after) and @gain == count_in(after) - count_in(before)
}

// Each record that the words gained is one of those that are shown.
pub spec fn adds_only(shown: [u64], before: [u64], after: [u64]) -> Bool {
  after.size == before.size
    and every at in 0..min(after.size, shown.size) { after[at] & ~before[at] & ~shown[at] == 0 }
}

// Flips a record's bit, and returns what it was.
inline fn Flips.flip(edit self, edit words: [u64], index: u16, bit: Bit) -> Int {
  claim count_in(words) == count_in(old words) + 1 - 2 * result
  claim index < words.size
    and words == (old words).with_item_at(index, (old words)[index] ^ (u64(1) << bit))
  claim @is_changed == (old @is_changed).with_item_at(index / block_words, true)
    and @gain == old @gain

  word = words[index]
  words[index] = word ^ (u64(1) << bit)
  @is_changed[index / block_words] = true
  Int((word >> bit) & 1)
}

// A long scribble is swept a few bands at a time, so that its edges cross at most this many. That
// bounds the memory that the stages pass on.
const max_crossings = 1 << 17

// Any record of a tile that's tested may be in doubt, which takes memory. A crossing can cut a
// whole strip, so the tiles have a limit of their own.
const max_tested_tiles = 1 << 13

// Flips the bit of each record that an odd number of the edges catch.
internal fn flip_caught(
  edit words: [u64],
  index: Index,
  layout: Layout,
  changed: [Edge],
  x: Source,
  y: Source,
) -> Flips {
  proved require words.size <= mask.max_shard_words
  claim marks_changes(result.is_changed, old words, words)
  claim result.gain == count_in(words) - count_in(old words)
  claim adds_only(index.shown, old words, words)

  var flips = Flips {}
  if changed.is_empty() { return flips }
  for crowd in index.crowds {
    invariant flips.describes(old words, words) and adds_only(index.shown, old words, words)

    if not crowd.is_caught(changed, layout.view) { continue }
    flips.gain += crowd.flip(edit words)
    flips.is_changed.fill(true)
  }

  batch = max(max_crossings / changed.size, 1)
  for first in 0..layout.bands.size by batch {
    invariant flips.describes(old words, words) and adds_only(index.shown, old words, words)

    runs = layout.runs(changed, first, min(first + batch, layout.bands.size))
    var done = 0
    while done < runs.size {
      some_runs = first_runs(runs[done..])
      done += some_runs.size
      (caught, doubts) = test_runs(index, layout, some_runs, changed)
      flip_lanes(edit words, edit flips, index, caught)
      for record in settled(index, layout.view, doubts, x, y) {
        offset = record - index.first_record
        proof flip_adds_only(index.shown, old words, words, offset / 64, offset % 64)
        flips.gain += 1 - 2 * flips.flip(edit words, u16(offset / 64), u8(offset % 64))
      }
    }
  }

  flips
}

// Returns as many runs as can be tested at once. That's at least one, as a run is within a strip.
// Flips cancel in any order, so this may stop partway through a band.
fn first_runs(runs: [Run]) -> [Run] {
  var tiles = 0
  for at, run in runs {
    if run.catches is not :all { tiles += run.to - run.from }
    if tiles > max_tested_tiles { return runs[..at] }
  }

  runs
}

// Some of a tile's records.
type Lanes { tile: Int, bits: u64 }

// Records that are too near an edge for their bytes to say whether it catches them.
type Doubt { lanes: Lanes, edge: Edge }

// Returns the records that are surely caught an odd number of times, and those that are in doubt.
simd fn test_runs(
  index: Index,
  layout: Layout,
  runs: [Run],
  changed: [Edge],
) -> (List<Lanes>, List<Doubt>) {
  var caught = List<Lanes>(), doubts = List<Doubt>(), bits = [u64(0); max_strip_tiles]
  for number, run in runs {
    if runs.get(number + 8) is some(later) and later.catches is not :all {
      for at in later.from..min(later.to, later.from + 4) {
        index.spots.prefetch(layout.tile_at(layout.bands[later.band].strip, at))
      }
    }

    Band { strip, y, .. } = layout.bands[run.band]
    if run.catches is :all {
      for edit word in bits[run.from..run.to] { word = ~word }
    } else {
      edge = match run.catches {
        :cut_by(cutter) => changed[cutter]
        :from_y(limit) => Edge.level(limit)
        :all => Edge.level(y.low)
      }

      crossing = Crossing.new(edge, y, layout.view.y)
      for at in run.from..run.to {
        tile = layout.tile_at(strip, at)
        Verdict { sure, possible } = if run.catches is :cut_by(_) {
          crossing.test_cut(
            index.spots[tile],
            Ruler.new(layout.tiles[strip.first_tile + at], layout.view.x),
          )
        } else {
          crossing.test_height(index.spots[tile])
        }

        bits[at] ^= sure
        if possible != sure {
          doubts.push(Doubt { lanes: lanes_of(strip, tile, possible & ~sure), edge })
        }
      }
    }

    if runs.get(number + 1)?.band == run.band { continue }
    for group in 0..strip.tile_count.ceil_div(64) {
      edit words = bits.chunk(group, 64)
      mask.each_bit(masks.bitmask_x64(k => words[k] != 0), k => {
        caught.push(lanes_of(strip, layout.tile_at(strip, 64 * group + k), words[k]))
        words[k] = 0
      })
    }
  }

  (caught, doubts)
}

// Leaves out the lanes that have no record.
inline fn lanes_of(strip: Strip, tile: Int, bits: u64) -> Lanes {
  is_last = tile == strip.first_tile + strip.tile_count - 1
  Lanes { tile, bits: if is_last { bits & strip.last_lanes } else { bits } }
}

spec fn keeps_marks(before: Flips, after: Flips) -> Bool {
  every block, is_changed in before.is_changed {
    if is_changed { after.is_changed[block] }
  }
}

simd fn flip_lanes(edit words: [u64], edit flips: Flips, index: Index, caught: [Lanes]) {
  claim adds_only(index.shown, old words, words)
  claim marks_changes(flips.is_changed, old words, words) and keeps_marks(old flips, flips)
  claim flips.gain - old flips.gain == count_in(words) - count_in(old words)

  // If most lines of the mask will be needed, it's quicker to fetch them in order.
  if caught.size * tile_size > words.size / 4 {
    for at in 0..words.size by 8 { words.prefetch(at) }
  }

  for at, Lanes { tile, bits } in caught {
    if caught.get(at + 8) is some(later) { index.members.prefetch(later.tile) }
    flips.flip_tile(edit words, index, tile, bits)
  }
}

inline fn Flips.flip_tile(edit self, edit words: [u64], index: Index, tile: Int, bits: u64) {
  claim adds_only(index.shown, old words, words)
  claim marks_changes(@is_changed, old words, words) and keeps_marks(old self, self)
  claim @gain - old @gain == count_in(words) - count_in(old words)

  members = index.members[tile]
  var cleared = 0
  if bits == u64.max_value() {
    for lane in 0..tile_size {
      invariant marks_changes(@is_changed, old words, words) and keeps_marks(old self, self)
      invariant adds_only(index.shown, old words, words)
      invariant count_in(words) == count_in(old words) + lane - 2 * cleared

      proof flip_adds_only(index.shown, old words, words, members.words[lane], members.bits[lane])
      cleared += @flip(edit words, members.words[lane], members.bits[lane])
    }
  } else {
    prove bits_from(bits, masks.first_set_bit(bits)) == bits
    mask.each_bit(bits, lane => {
      invariant marks_changes(@is_changed, old words, words) and keeps_marks(old self, self)
      invariant adds_only(index.shown, old words, words)
      invariant count_in(words) + bits_from(bits, lane).count_ones()
        == count_in(old words) + bits.count_ones() - 2 * cleared

      proof flip_adds_only(index.shown, old words, words, members.words[lane], members.bits[lane])
      cleared += @flip(edit words, members.words[lane], members.bits[lane])
    })
  }

  @gain += bits.count_ones() - 2 * cleared
}

// Returns the doubtful records that their edges do catch, going by their exact positions.
simd fn settled(index: Index, view: View, doubts: [Doubt], x: Source, y: Source) -> List<Record> {
  require doubts.size <= max_tested_tiles
  claim every record in result { has_record(index.shown, record - index.first_record) }

  var records = List<Record>(), doubt_numbers = List<Int>()
  for number, Doubt { lanes, .. } in doubts {
    mask.each_bit(lanes.bits, lane => {
      invariant every record in records { has_record(index.shown, record - index.first_record) }

      records.push(index.record(lanes.tile, lane))
      doubt_numbers.push(number)
    })
  }

  var caught = List<Record>()
  source.each_row(x, y, records, (first, edit xs, edit ys) => {
    invariant every record in caught { has_record(index.shown, record - index.first_record) }

    for edit value in xs { value = finite(place(view.x, value)) }
    for edit value in ys { value = finite(place(view.y, value)) }
    for lane, record in records[first..].first_items(xs.size) {
      if doubts[doubt_numbers[first + lane]].edge.catches(xs[lane], ys[lane]) {
        caught.push(record)
      }
    }
  })

  caught
}
