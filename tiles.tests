import random

fn all_records(count: Size) -> List<Record> { List.filled_by(count, at => Record(at)) }

test "each record is in one tile, inside the bounds of every node above it" {
  count = each(0, 1, 63, 64, 65, 257, 3000)
  distinct_values = each(1, 3, 100_000)
  var rng = random.new(count)
  xs = List.filled_by(count, _ => F64(rng.below(distinct_values)))
  ys = List.filled_by(count, _ => F64(1 + rng.below(distinct_values)))
  records = all_records(count).filter(record => record % 100 != 99)
  index =
    Index.new(records, Source { values: xs, kind: :linear }, Source { values: ys, kind: :log })

  expect index.tiles.flat_map(tile => tile.records[..tile.size].list()).sorted() == records
  expect index.levels[index.levels.size - 1].size == min(count, 1)
  for level, nodes in index.levels {
    for node, bounds in nodes {
      for tile in index.tiles_under(level, node) {
        for lane, record in tile.records {
          expect tile.xs[lane] == xs[record] and tile.ys[lane] == ys[record].log10()
          expect bounds.min_x <= tile.xs[lane] <= bounds.max_x
          expect bounds.min_y <= tile.ys[lane] <= bounds.max_y
        }
      }
    }
  }
}

test "tiles overlap little, so a drag touches few of them" {
  var rng = random.new(1)
  xs = List.filled_by(20_000, _ => rng.float())
  ys = List.filled_by(20_000, _ => rng.float())
  index = Index.new(
    all_records(xs.size),
    Source { values: xs, kind: :linear },
    Source { values: ys, kind: :linear },
  )

  // The records fill a square of area 1. In their own order, the tiles' areas would add up to 300.
  expect index.levels[0].sum(b => (b.max_x - b.min_x) * (b.max_y - b.min_y)) < 3.0
}
