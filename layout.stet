// Where a shard's tiles are drawn in one view, and which of them some edges can affect.
//
// Within a strip, an edge catches whole tiles on its left, cuts through a few, and misses the rest.
// What two edges both catch cancels out, which leaves the tiles that they cut and those between.

import ./edge { Edge }
import ./lanes { pixels_of }
import ./scale { View }
import ./strips { Index, Span, Strip }

// A strip, and the pixels that it's drawn on. No earlier band goes above `reach.high`, and no later
// one below `reach.low`.
pub data Band { strip: Strip, y: Span, reach: Span }

// Where an index is drawn in one view. The bands, and the pixels of each band's tiles, are in
// ascending order, even if that's the reverse of the index's.
pub data Layout { view: View, bands: List<Band>, tiles: List<Span> }

pub simd fn Layout.new(index: Index, view: View) -> Layout {
  var tiles = index.spans.map(span => pixels_of(span, view.x))
  var bands = index.strips.map(strip => {
    y = pixels_of(strip.y, view.y)
    Band { strip, y, reach: y }
  })

  if scale.is_reversed(view.x) {
    for strip in index.strips { tiles[strip.first_tile..][..strip.tile_count].reverse() }
  }

  if scale.is_reversed(view.y) { bands.reverse() }
  for at in 1..bands.size {
    bands[at].reach.high = max(bands[at].y.high, bands[at - 1].reach.high)
  }

  for at in reverse 1..bands.size {
    bands[at - 1].reach.low = min(bands[at - 1].y.low, bands[at].reach.low)
  }

  Layout { view, bands, tiles }
}

// Returns the index's number for a strip's tile, given its place from the left.
pub inline fn Layout.tile_at(self, strip: Strip, from_left: Int) -> Int {
  strip.first_tile
    + if scale.is_reversed(@view.x) { strip.tile_count - 1 - from_left } else { from_left }
}

// Which of a run's records are caught: all of them, those from some y on, or those that one of the
// edges catches as it cuts through.
pub type Catch = all | from_y(F64) | cut_by(Int)

// Some neighboring tiles of a band, counted from the left.
pub data Run { band: Int, from: Int, to: Int, catches: Catch }

// An edge begins or ends at `y`, inside a band, and has `tiles` tiles wholly on its left there.
type End { y: F64, tiles: Int }

// Returns runs, band by band, of which an odd number catch a record if an odd number of edges do.
// They cover the bands from `first_band` up to `end_band`.
pub fn Layout.runs(self, edges: [Edge], first_band: Int, end_band: Int) -> List<Run> {
  var searches = searches_in(@bands[..end_band], first_band, edges)
  find_cuts(edit searches, edges, @tiles)

  var runs = List<Run>(), unpaired = List<End>(), through = List<Int>()
  runs.reserve(2 * searches.size)
  for at, search in searches {
    (band, edge) = (search.band, edges[search.edge])
    Band { strip, y, .. } = @bands[band]
    from = search.tile - strip.first_tile
    var to = from
    while to < strip.tile_count and edge.across(@tiles[strip.first_tile + to].low) < search.most {
      to += 1
    }

    add_run(edit runs, band, from, to, :cut_by(search.edge))

    // The tiles on its left are caught from its lower end on, and released from its upper end on.
    // Another edge does the same at each of those, so only the tiles between the two are affected.
    for limit in [edge.min_y, edge.max_y] {
      if limit <= y.low {
        through.push(from)
      } else if limit <= y.high {
        if unpaired.find_last_where(end => end.y == limit) is some(other) {
          add_run(edit runs, band, from, unpaired.swap_remove(other).tiles, :from_y(limit))
        } else {
          unpaired.push(End { y: limit, tiles: from })
        }
      }
    }

    if searches.get(at + 1)?.band == band { continue }
    if not unpaired.is_empty() { panic("edges begin and end in pairs") }
    through.sort()
    for pair in through.chunks(2) { add_run(edit runs, band, pair[0], pair[1], :all) }
    through.clear()
  }

  runs
}

inline fn add_run(edit runs: List<Run>, band: Int, a: Int, b: Int, catches: Catch) {
  if a != b {
    runs.push(Run { band, from: min(a, b), to: max(a, b), catches })
  }
}

// A search for the first tile of a band that isn't wholly on an edge's left. That's one of the
// `size` tiles from `tile` on, or is just past them. Within the band, the edge's `along` goes from
// `least` to `most`.
type Search {
  band: Size = 0,
  edge: Size = 0,
  least: F64 = 0.0,
  most: F64 = 0.0,
  tile: Size = 0,
  size: Size = 0,
}

// Returns a search for each edge that reaches each band from `first_band` on, band by band.
fn searches_in(bands: [Band], first_band: Int, edges: [Edge]) -> List<Search> {
  var starts = List.filled(bands.size + 1, 0), first = first_band
  reached = edges.map(edge => {
    // Edges usually follow on from each other, so this doesn't go far.
    while first > first_band and bands[first - 1].reach.high >= edge.min_y { first -= 1 }
    while first < bands.size and bands[first].reach.high < edge.min_y { first += 1 }
    var end = first
    while end < bands.size and bands[end].reach.low < edge.max_y {
      starts[end + 1] += Int(reaches(edge, bands[end].y))
      end += 1
    }

    (first, end)
  })

  for band in 1..starts.size { starts[band] += starts[band - 1] }
  var searches = List.filled(starts[bands.size], Search {})
  for number, edge in edges {
    for band in reached[number].0..reached[number].1 {
      Band { strip, y, .. } = bands[band]
      if not reaches(edge, y) { continue }
      a = edge.along(if y.low > edge.min_y { y.low } else { edge.min_y })
      b = edge.along(if y.high < edge.max_y { y.high } else { edge.max_y })
      searches[starts[band]] = Search {
        band,
        edge: number,
        least: if a < b { a } else { b },
        most: if a < b { b } else { a },
        tile: strip.first_tile,
        size: strip.tile_count,
      }

      starts[band] += 1
    }
  }

  searches
}

inline fn reaches(edge: Edge, y: Span) -> Bool { (edge.max_y > y.low) & (edge.min_y <= y.high) }

// Runs the binary searches side by side, so that their reads from memory overlap.
fn find_cuts(edit searches: [Search], edges: [Edge], tiles: [Span]) {
  for number in 0..searches.size.ceil_div(64) {
    edit group = searches.chunk_up_to(number, 64)
    var longest = 0
    for search in group { longest = max(longest, search.size) }
    for _ in 0..u64(longest - 1).bit_width() {
      for edit search in group {
        half = search.size / 2
        search.tile += half
          * Int(edges[search.edge].across(tiles[search.tile + half].high) < search.least)
        search.size -= half
      }
    }

    for edit search in group {
      search.tile += Int(edges[search.edge].across(tiles[search.tile].high) < search.least)
    }
  }
}
