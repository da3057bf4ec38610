// A chart's index, which lets a drag skip the records that are far from what it changed.
//
// The records are cut into strips by x, and each strip into tiles by y. Above the tiles is a tree
// of bounding boxes. The order only affects speed, since each box is measured from its contents.
// Everything here is in coordinates and not pixels, so a zoom or a resize doesn't touch it.

import parallel
import ./mask { Record }
import ./scale { Kind }

pub const tile_size = 64
pub const fan_out = 4

// Only the first `size` lanes count. The rest repeat the last of those.
pub data Tile {
  xs: [F64; tile_size] = [0.0; tile_size],
  ys: [F64; tile_size] = [0.0; tile_size],
  records: [Record; tile_size] = [0; tile_size],
  size: Int where 0 <= it <= tile_size = 0,
}

pub data Bounds { min_x: F64, max_x: F64, min_y: F64, max_y: F64 }

// `levels[0]` has each tile's bounds, and each later level has the bounds of every `fan_out` nodes
// of the level before. The last level has one node, or none if there are no records.
pub type Index { pub readonly tiles: List<Tile>, pub readonly levels: List<List<Bounds>> }

// A column, and the kind of scale that it's drawn with.
pub data Source { values: [F64], kind: Kind }

// Indexes the given records, which both kinds of scale must be able to show.
pub fn Index.new(records: [Record], x: Source, y: Source) -> Index {
  tile_count = records.size.ceil_div(tile_size)
  strip_tiles = power_of_two_above(tile_count.isqrt())
  by_x = roughly_sorted(records, x.values, tile_count.ceil_div(strip_tiles))

  var tiles = List.filled(tile_count, Tile {})
  tiles.parallel_chunks(strip_tiles, (first, edit strip) => {
    fill_strip(edit strip, by_x[first * tile_size..].first_items(strip.size * tile_size), x, y)
  })

  levels = tree_above(parallel.map(tiles, bounds_of))
  Index { tiles, levels }
}

fn power_of_two_above(n: Size) -> Int { 1 << u64(n).bit_width() }

fn fill_strip(edit strip: [Tile], records: [Record], x: Source, y: Source) {
  xs = x.coordinates(records)
  ys = y.coordinates(records)
  by_y = roughly_sorted(List.filled_by(records.size, at => u32(at)), ys, strip.size)
  for number, edit tile in strip {
    members = by_y.chunk_up_to(number, tile_size)
    tile.size = members.size
    for lane in 0..tile_size {
      at = members[min(lane, members.size - 1)]
      tile.xs[lane] = xs[at]
      tile.ys[lane] = ys[at]
      tile.records[lane] = records[at]
    }
  }
}

fn Source.coordinates(self, records: [Record]) -> List<F64> {
  var values = records.map(record => @values[record])
  scale.transform_all(@kind, edit values)
  values
}

// Orders rows by their values, well enough that cutting the result into `parts` equal runs leaves
// little overlap. It takes one counting pass, with buckets whose limits come from a sample.
fn roughly_sorted(rows: [u32], values: [F64], parts: Size) -> List<u32> {
  if rows.is_empty() { return [] }
  limits = bucket_limits(rows, values, power_of_two_above(2 * parts - 1))
  buckets = parallel.map(rows, row => bucket_of(values[row], limits))

  var next = List.filled(limits.size + 1, 0)
  for bucket in buckets { next[Int(bucket) + 1] += 1 }
  for bucket in 1..next.size { next[bucket] += next[bucket - 1] }

  var sorted = List.filled(rows.size, u32(0))
  for at, bucket in buckets {
    sorted[next[bucket]] = rows[at]
    next[bucket] += 1
  }

  sorted
}

// Returns the value at which each bucket starts.
fn bucket_limits(rows: [u32], values: [F64], count: Size) -> List<F64> {
  per_bucket = 4
  var sample = List.filled_by(count * per_bucket, n => {
    // Steps of the golden ratio spread evenly, and don't fall in with data that repeats.
    at = (u64(n) *% 0x9e37_79b9_7f4a_7c15).mul_high(u64(rows.size))
    values[rows[Int(at)]]
  })

  sample.sort()
  List.filled_by(count, bucket => sample[bucket * per_bucket])
}

// A binary search with no branches. The number of limits is a power of two.
inline fn bucket_of(value: F64, limits: [F64]) -> u16 {
  var bucket = 0, step = limits.size / 2
  while step > 0 {
    bucket += step * Int(value >= limits[bucket + step])
    step /= 2
  }

  u16(bucket)
}

fn bounds_of(tile: Tile) -> Bounds {
  var bounds = point_bounds(tile.xs[0], tile.ys[0])
  for lane in 1..tile_size {
    bounds = bounds.joined(point_bounds(tile.xs[lane], tile.ys[lane]))
  }

  bounds
}

fn point_bounds(x: F64, y: F64) -> Bounds { Bounds { min_x: x, max_x: x, min_y: y, max_y: y } }

inline fn Bounds.joined(self, other: Bounds) -> Bounds {
  Bounds {
    min_x: min(@min_x, other.min_x),
    max_x: max(@max_x, other.max_x),
    min_y: min(@min_y, other.min_y),
    max_y: max(@max_y, other.max_y),
  }
}

fn tree_above(take leaves: List<Bounds>) -> List<List<Bounds>> {
  var levels = List<List<Bounds>>(), level = leaves
  while level.size > 1 {
    decreases level.size

    parents = List.filled_by(level.size.ceil_div(fan_out), node => {
      children = level.chunk_up_to(node, fan_out)
      var bounds = children[0]
      for child in children[1..] { bounds = bounds.joined(child) }
      bounds
    })

    levels.push(replace(edit level, parents))
  }

  levels.push(level)
  levels
}

// Returns the tiles under a node of the tree.
pub fn Index.tiles_under(self, level: Int, node: Int) -> [Tile] {
  @tiles.chunk_up_to(node, fan_out.pow(level))
}
