// Finds the records that a change of shape affects, without looking at the others.
//
// A shape is broken into simple terms, and catches a record if an odd number of its terms do. So
// the records that *changed* are those that the old and new terms together catch, and any term
// that's in both cancels out. On the way down the index's tree, each term is simplified or dropped
// where it doesn't cut through a node, and only the tiles that still have terms are tested.

import masks
import ./mask { Record }
import ./scale { View, place }
import ./shape { Point, Shape }
import ./tiles { Bounds, Index, Tile, fan_out, tile_size }

// A shape, and the scales that its chart had when it was drawn. Records are always tested where
// those scales put them, which is why a later zoom can't change what the shape catches.
pub data Drawing { shape: Shape, view: View }

const unbounded = -F64.infinity()

// A term that catches the pixels whose x and y are both at least its own.
type Corner { x: F64, y: F64 }

// A side of a lasso, as a term that catches the pixels to its left, from `min_y` up to but not
// including `max_y`. It starts at (`x`, `min_y`), and moves right by `run`, which may be negative.
type Edge { x: F64, run: F64, min_y: F64, max_y: F64 }

fn Edge.between(a: Point, b: Point) -> Edge {
  (first, last) = if a.y < b.y { (a, b) } else { (b, a) }
  Edge { x: first.x, run: last.x - first.x, min_y: first.y, max_y: last.y }
}

// A pixel is to the left of the edge if `across(x) < along(y)`. Rounding can't make either of these
// reverse direction, so their values at a cell's borders decide exactly for all that's inside it.
inline fn Edge.across(self, x: F64) -> F64 { (x - @x) * (@max_y - @min_y) }
inline fn Edge.along(self, y: F64) -> F64 { (y - @min_y) * @run }

inline fn Edge.catches(self, x: F64, y: F64) -> Bool {
  (y >= @min_y) & (y < @max_y) & (@across(x) < @along(y))
}

// `is_inverted` stands for one more term, which catches everything.
type Region {
  view: View,
  is_inverted: Bool = false,
  corners: List<Corner> = [],
  edges: List<Edge> = [],
}

// Visits each record that's caught by just one of the two drawings, in no particular order.
pub fn each_difference(index: Index, before: Drawing?, after: Drawing, visit: fn(Record)) {
  if index.tiles.is_empty() { return }
  regions = difference(before, after)

  // Each level of the walk narrows the regions into its own part of this list.
  var scratch = List.filled(index.levels.size * regions.size, Region { view: after.view })
  walk(index, index.levels.size - 1, 0, regions, edit scratch, visit)
}

// Terms can only cancel if they're in the same pixels, so there's a region for each view.
fn difference(before: Drawing?, after: Drawing) -> List<Region> {
  var region = Region.of(after)
  previous = before else return [region]
  if previous.view != after.view { return [region, Region.of(previous)] }
  region.toggle_all(Region.of(previous))
  [region]
}

fn Region.of(drawing: Drawing) -> Region {
  var region = Region { view: drawing.view }
  match drawing.shape {
    :box(a, b) => {
      for x in borders(a.x, b.x) {
        for y in borders(a.y, b.y) { region.toggle(Corner { x, y }) }
      }
    }
    :x_range(a, b) => for x in borders(a, b) { region.toggle(Corner { x, y: unbounded }) }
    :y_range(a, b) => for y in borders(a, b) { region.toggle(Corner { x: unbounded, y }) }
    :lasso(points) => {
      for at, point in points {
        next = points[(at + 1) % points.size]
        if next.y != point.y { region.edges.push(Edge.between(point, next)) }
      }
    }
  }

  region
}

// Returns the first pixel that's in a range, and the first that's past it.
fn borders(a: F64, b: F64) -> [F64; 2] { [min(a, b), max(a, b).nextafter(F64.infinity())] }

// Adds a term, or removes it if it's there already.
fn Region.toggle(edit self, corner: Corner) {
  if corner.x == unbounded and corner.y == unbounded {
    @is_inverted = not @is_inverted
  } else if @corners.find_last(corner) is some(at) {
    _ = @corners.swap_remove(at)
  } else {
    @corners.push(corner)
  }
}

fn Region.toggle_all(edit self, other: Region) {
  for corner in other.corners { @toggle(corner) }

  // A drag adds, moves or removes points in one place, so the shared edges are at the two ends.
  head = @edges.common_prefix(other.edges).size
  tail = @edges[head..].common_suffix(other.edges[head..]).size
  @edges.truncate(@edges.size - tail)
  @edges.remove_range(0, head)
  @edges.extend(other.edges[head..other.edges.size - tail])
}

fn Region.is_uniform(self) -> Bool { @corners.is_empty() and @edges.is_empty() }

fn walk(
  index: Index,
  level: Int,
  node: Int,
  outer: [Region],
  edit scratch: [Region],
  visit: fn(Record),
) {
  decreases level

  count = outer.size
  var is_uniform = true, is_inverted = false
  for at, region in outer {
    scratch[at].narrow_from(region, index.levels[level][node])
    is_uniform = is_uniform and scratch[at].is_uniform()
    is_inverted = is_inverted != scratch[at].is_inverted
  }

  if is_uniform {
    if not is_inverted { return }
    for tile in index.tiles_under(level, node) {
      for record in tile.records[..tile.size] { visit(record) }
    }
  } else if level <= 0 {
    tile = index.tiles[node]
    mask.each_bit(caught_lanes(tile, scratch[..count]), lane => visit(tile.records[lane]))
  } else {
    for child in node * fan_out..min((node + 1) * fan_out, index.levels[level - 1].size) {
      // allow(deep-input): The tree over 2^32 records has 14 levels.
      walk(index, level - 1, child, scratch[..count], edit scratch[count..], visit)
    }
  }
}

// Becomes a region that catches the same records within the bounds as `outer`, with fewer terms.
fn Region.narrow_from(edit self, outer: Region, bounds: Bounds) {
  @view = outer.view
  @is_inverted = outer.is_inverted
  @corners.clear()
  @edges.clear()

  cell = pixel_bounds(bounds, outer.view)
  for corner in outer.corners { @toggle_within(corner, cell) }
  for edge in outer.edges { @add_within(edge, cell) }
}

fn pixel_bounds(bounds: Bounds, view: View) -> Bounds {
  a = Point { x: place(view.x, bounds.min_x), y: place(view.y, bounds.min_y) }
  b = Point { x: place(view.x, bounds.max_x), y: place(view.y, bounds.max_y) }
  Bounds { min_x: min(a.x, b.x), max_x: max(a.x, b.x), min_y: min(a.y, b.y), max_y: max(a.y, b.y) }
}

// Dropping a limit that the whole cell meets lets two corners cancel along a side that they share.
inline fn Region.toggle_within(edit self, corner: Corner, cell: Bounds) {
  if corner.x > cell.max_x or corner.y > cell.max_y { return }
  @toggle(Corner {
    x: if corner.x <= cell.min_x { unbounded } else { corner.x },
    y: if corner.y <= cell.min_y { unbounded } else { corner.y },
  })
}

inline fn Region.add_within(edit self, edge: Edge, cell: Bounds) {
  if cell.max_y < edge.min_y or cell.min_y >= edge.max_y { return }
  a = edge.along(max(cell.min_y, edge.min_y))
  b = edge.along(min(cell.max_y, edge.max_y))
  if edge.across(cell.max_x) < min(a, b) {
    // The whole cell is to the left, so only y matters. Neighboring edges' corners cancel.
    @toggle_within(Corner { x: unbounded, y: edge.min_y }, cell)
    @toggle_within(Corner { x: unbounded, y: edge.max_y }, cell)
  } else if edge.across(cell.min_x) < max(a, b) {
    @edges.push(edge)
  }
}

// Returns a bit for each of the tile's records that an odd number of terms catch.
simd fn caught_lanes(tile: Tile, regions: [Region]) -> u64 {
  var caught: u64 = 0, xs = [0.0; tile_size], ys = [0.0; tile_size]
  for region in regions {
    for lane in 0..tile_size { xs[lane] = place(region.view.x, tile.xs[lane]) }
    for lane in 0..tile_size { ys[lane] = place(region.view.y, tile.ys[lane]) }

    if region.is_inverted { caught = ~caught }
    for corner in region.corners {
      caught ^= masks.bitmask_x64(lane => (xs[lane] >= corner.x) & (ys[lane] >= corner.y))
    }

    for edge in region.edges {
      caught ^= masks.bitmask_x64(lane => edge.catches(xs[lane], ys[lane]))
    }
  }

  if tile.size == tile_size { caught } else { caught & ((u64(1) << tile.size) - 1) }
}
