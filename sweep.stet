// Finds the records of one shard that a change of shape affects, without looking at the others.
//
// Within a strip, an edge catches whole tiles on its left, cuts through a few, and misses the rest.
// What two edges both catch cancels out, so only the tiles that they cut, and those between them,
// are visited. The work is done in stages, so that each can prefetch what the next will read.

import masks
import ./source { Source }
import ./edge as edges { Edge, finite }
import ./lanes { Crossing, Ruler, Verdict, pixels_of }
import ./mask { Record, block_words }
import ./scale { View, place }
import ./strips { Index, Span, Strip, max_strip_tiles, tile_size }

// A strip, and the pixels that it's drawn on. No earlier band goes above `reach.high`, and no later
// one below `reach.low`.
data Band { strip: Strip, y: Span, reach: Span }

// Where an index is drawn in one view. The bands, and the pixels of each band's tiles, are in
// ascending order, even if that's the reverse of the index's.
pub type Layout { view: View, bands: List<Band>, tiles: List<Span> }

pub simd fn Layout.new(index: Index, view: View) -> Layout {
  var tiles = index.spans.map(span => pixels_of(span, view.x))
  var bands = index.strips.map(strip => {
    y = pixels_of(strip.y, view.y)
    Band { strip, y, reach: y }
  })

  if scale.is_reversed(view.x) {
    for strip in index.strips { tiles[strip.first_tile..][..strip.tile_count].reverse() }
  }

  if scale.is_reversed(view.y) { bands.reverse() }
  for at in 1..bands.size {
    bands[at].reach.high = max(bands[at].y.high, bands[at - 1].reach.high)
  }

  for at in reverse 1..bands.size {
    bands[at - 1].reach.low = min(bands[at - 1].y.low, bands[at].reach.low)
  }

  Layout { view, bands, tiles }
}

// Returns the index's number for a strip's tile, given its place from the left.
inline fn Layout.tile_at(self, strip: Strip, from_left: Int) -> Int {
  strip.first_tile
    + if scale.is_reversed(@view.x) { strip.tile_count - 1 - from_left } else { from_left }
}

// What a sweep did to a shard of a mask: how many more bits it has, and which blocks it changed.
pub type Flips {
  pub readonly gain: Int = 0,
  pub readonly is_changed: [Bool; mask.max_shard_words / block_words] =
    [false; mask.max_shard_words / block_words],
}

inline fn Flips.flip(edit self, edit words: [u64], index: u16, bit: u8) {
  word = words[index]
  @gain += 1 - 2 * Int((word >> (bit % 64)) & 1)
  words[index] = word ^ (u64(1) << (bit % 64))
  @is_changed[index / block_words] = true
}

// Flips the bit of each record that an odd number of the edges catch.
pub fn flip_caught(
  edit words: [u64],
  index: Index,
  layout: Layout,
  changed: [Edge],
  x: Source,
  y: Source,
) -> Flips {
  var flips = Flips {}
  runs = plan(index, layout, changed)
  if runs.is_empty() { return flips }
  (caught, doubts) = test_runs(index, layout, runs)
  flip_lanes(edit words, edit flips, index, caught)
  for record in settled(index, layout.view, runs, doubts, x, y) {
    offset = record - index.first_record
    flips.flip(edit words, u16(offset / 64), u8(offset % 64))
  }

  flips
}

// Which of a run's records are caught: all of them, those at its edge's height, or those that its
// edge catches as it cuts through.
type Test = all | height | cut

// Some neighboring tiles of a band, counted from the left.
type Run { band: Int, from: Int, to: Int, test: Test, edge: Edge }

// An edge begins or ends at `y`, inside a band, and has `tiles` tiles wholly on its left there.
type End { y: F64, tiles: Int }

// Returns the runs of tiles that the edges may change, band by band.
fn plan(index: Index, layout: Layout, changed: [Edge]) -> List<Run> {
  (crossers, starts) = by_band(layout.bands, changed)
  var runs = List<Run>(), unpaired = List<End>(), through = List<Int>()
  runs.reserve(2 * crossers.size)
  for number, band in layout.bands {
    tiles = layout.tiles[band.strip.first_tile..][..band.strip.tile_count]
    first_run = runs.size
    through.clear()
    for crosser in crossers[starts[number]..starts[number + 1]] {
      edge = changed[crosser]
      if edge.max_y <= band.y.low or edge.min_y > band.y.high { continue }
      (from, to) = cut_tiles(edge, band.y, tiles)
      if from < to { runs.push(Run { band: number, from, to, test: :cut, edge }) }

      // The tiles on its left are caught from its lower end on, and released from its upper end on.
      // Another edge does the same at each of those, so only the tiles between the two are
      // affected.
      for y in [edge.min_y, edge.max_y] {
        if y <= band.y.low {
          through.push(from)
        } else if y <= band.y.high {
          if unpaired.find_last_where(end => end.y == y) is some(at) {
            other = unpaired.swap_remove(at).tiles
            if other != from {
              runs.push(Run {
                band: number,
                from: min(from, other),
                to: max(from, other),
                test: :height,
                edge: Edge.level(y),
              })
            }
          } else {
            unpaired.push(End { y, tiles: from })
          }
        }
      }
    }

    if not unpaired.is_empty() { panic("edges begin and end in pairs") }
    through.sort()
    for pair in through.chunks(2) {
      if pair[0] < pair[1] {
        runs.push(Run {
          band: number,
          from: pair[0],
          to: pair[1],
          test: :all,
          edge: Edge.level(band.y.low),
        })
      }
    }

    for run in runs[first_run..] {
      if run.test is :all { continue }
      for at in run.from..run.to { index.spots.prefetch(layout.tile_at(band.strip, at)) }
    }
  }

  runs
}

// Returns the numbers of the edges that may reach each band, in order, with the position at which
// each band's begin.
fn by_band(bands: [Band], changed: [Edge]) -> (List<Int>, List<Int>) {
  var starts = List.filled(bands.size + 1, 0), first = 0
  reached = changed.map(edge => {
    // Edges usually follow on from each other, so this doesn't go far.
    while first > 0 and bands[first - 1].reach.high >= edge.min_y { first -= 1 }
    while first < bands.size and bands[first].reach.high < edge.min_y { first += 1 }
    var end = first
    while end < bands.size and bands[end].reach.low < edge.max_y {
      end += 1
      starts[end] += 1
    }

    (first, end)
  })

  for band in 1..starts.size { starts[band] += starts[band - 1] }
  var next = copy starts, crossers = List.filled(starts[bands.size], 0)
  for number, (from, to) in reached {
    for band in from..to {
      crossers[next[band]] = number
      next[band] += 1
    }
  }

  (crossers, starts)
}

// Returns the tiles of a band that an edge's line cuts through.
inline fn cut_tiles(edge: Edge, band: Span, tiles: [Span]) -> (Int, Int) {
  (a, b) = (edge.along(max(band.low, edge.min_y)), edge.along(min(band.high, edge.max_y)))
  (least, most) = if a < b { (a, b) } else { (b, a) }
  var from = 0, size = tiles.size
  while size > 1 {
    half = size / 2
    from += half * Int(edge.across(tiles[from + half - 1].high) < least)
    size -= half
  }

  from += Int(edge.across(tiles[from].high) < least)
  var to = from
  while to < tiles.size and edge.across(tiles[to].low) < most { to += 1 }
  (from, to)
}

// Some of a tile's records.
type Lanes { tile: Int, bits: u64 }

// Records that are too near a run's edge for their bytes to say whether it catches them.
type Doubt { lanes: Lanes, run: Int }

// Returns the records that are surely caught an odd number of times, and those that are in doubt.
simd fn test_runs(index: Index, layout: Layout, runs: [Run]) -> (List<Lanes>, List<Doubt>) {
  var caught = List<Lanes>(), doubts = List<Doubt>(), bits = [u64(0); max_strip_tiles]
  for number, run in runs {
    Band { strip, y, .. } = layout.bands[run.band]
    last_tile = strip.first_tile + strip.tile_count - 1
    if run.test is :all {
      for edit word in bits[run.from..run.to] { word = ~word }
    } else {
      crossing = Crossing.new(run.edge, y, layout.view.y)
      for at in run.from..run.to {
        tile = layout.tile_at(strip, at)
        Verdict { sure, possible } = if run.test is :cut {
          crossing.test_cut(
            index.spots[tile],
            Ruler.new(layout.tiles[strip.first_tile + at], layout.view.x),
          )
        } else {
          crossing.test_height(index.spots[tile])
        }

        bits[at] ^= sure
        doubtful = possible
          & ~sure
          & if tile == last_tile { strip.last_lanes } else { u64.max_value() }
        if doubtful != 0 {
          doubts.push(Doubt { lanes: Lanes { tile, bits: doubtful }, run: number })
        }
      }
    }

    if runs.get(number + 1)?.band == run.band { continue }
    for group in 0..strip.tile_count.ceil_div(64) {
      edit words = bits.chunk(group, 64)
      mask.each_bit(masks.bitmask_x64(k => words[k] != 0), k => {
        tile = layout.tile_at(strip, 64 * group + k)
        caught.push(Lanes {
          tile,
          bits: words[k] & if tile == last_tile { strip.last_lanes } else { u64.max_value() },
        })

        words[k] = 0
      })
    }
  }

  (caught, doubts)
}

simd fn flip_lanes(edit words: [u64], edit flips: Flips, index: Index, caught: [Lanes]) {
  for at, Lanes { tile, bits } in caught {
    if caught.get(at + 8) is some(later) { index.members.prefetch(later.tile) }
    members = index.members[tile]
    if bits == u64.max_value() {
      for lane in 0..tile_size {
        flips.flip(edit words, members.words[lane], members.bits[lane])
      }
    } else {
      mask.each_bit(bits, lane => flips.flip(edit words, members.words[lane], members.bits[lane]))
    }
  }
}

// Returns the doubtful records that their edges do catch, going by their exact positions.
simd fn settled(
  index: Index,
  view: View,
  runs: [Run],
  doubts: [Doubt],
  x: Source,
  y: Source,
) -> List<Record> {
  var records = List<Record>(), run_numbers = List<Int>()
  for Doubt { lanes, run } in doubts {
    mask.each_bit(lanes.bits, lane => {
      records.push(index.record(lanes.tile, lane))
      run_numbers.push(run)
    })
  }

  var caught = List<Record>()
  source.each_row(x, y, records, (first, edit xs, edit ys) => {
    for edit value in xs { value = finite(place(view.x, value)) }
    for edit value in ys { value = finite(place(view.y, value)) }
    for lane, record in records[first..].first_items(xs.size) {
      if runs[run_numbers[first + lane]].edge.catches(xs[lane], ys[lane]) { caught.push(record) }
    }
  })

  caught
}
