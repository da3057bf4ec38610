// One chart: which records it can show, and where it draws them.

import parallel
import ./mask { Mask, Record, count_in, has_record, is_shard_of }
import ./scale { Scale, View, row_size }
import ./source { Source }
import ./strips { Index }
import ./table { Column }

// `records[i]` is drawn at the pixel (`xs[i]`, `ys[i]`).
pub data Positions { records: List<Record>, xs: List<F64>, ys: List<F64> }

// A chart's records, by whether its scales can show them. The zoom makes no difference to these.
pub data Counts { shown: Int, unshown: Int, highlighted_shown: Int, highlighted_unshown: Int }

pub type Chart {
  pub readonly x: Source,
  pub readonly y: Source,
  pub readonly view: View,
  pub readonly shown: Mask,
  pub readonly indexes: List<Index>,  // There's one for each shard.
  pub readonly size: Size,
  highlighted_shown: Int,
}
  // `shown` has just the records whose values both scales can show.
  claim @x.kind == @view.x.kind and @y.kind == @view.y.kind
  claim every record: Int {
    has_record(@shown.words, record)
      == (0 <= record < @size and @x.shows(record) and @y.shows(record))
  }

  claim if @x.column.id == @y.column.id { @x.column.is_like(@y.column) }
  claim @shown.is_counted() and @shown.words.size == (@size + 63) / 64
  claim every shard, index in @indexes { is_shard_of(index.shown, @shown.words, shard) }

pub spec fn Chart.shows(self, record: Int) -> Bool { @x.shows(record) and @y.shows(record) }

// How many of a mask's records the chart shows.
pub spec fn Chart.overlap(self, words: [u64]) -> Int { count_in(mask.shared(@shown.words, words)) }

pub spec fn Chart.has_counted(self, highlighted: [u64]) -> Bool {
  @highlighted_shown == @overlap(highlighted)
}

pub spec fn Chart.shown_of(self, records: [Record]) -> [Record] {
  records.filter(record => @shows(record))
}

pub proof fn all_are_shown(chart: Chart, records: [Record]) {
  require every record in records { record < chart.size }
  claim chart.shown_of(records) == mask.those_in(chart.shown.words, records)
  claim if chart.shown.count == chart.size { chart.shown_of(records) == records }

  if chart.shown.count == chart.size { mask.full_mask(chart.shown.words, chart.size) }
}

// Each record is at the pixel where the chart's scales put its values, if they can show those.
pub spec fn Chart.draws(self, records: [Record], xs: [F64], ys: [F64]) -> Bool {
  xs.size == records.size and ys.size == records.size and every at, record in records {
    is_pixel(xs[at], @view.x, @x, record) and is_pixel(ys[at], @view.y, @y, record)
  }
}

pub spec fn is_pixel(pixel: F64, along: Scale, from: Source, record: Int) -> Bool {
  opaque

  if along.position(from.column.value(record)) is some(position) { identical(pixel, position) }
}

pub proof fn placed_coordinate(along: Scale, from: Source, record: Int, coordinate: F64) {
  require along.kind == from.kind and from.has_coordinate(record, coordinate)
  claim is_pixel(scale.place(along, coordinate), along, from, record)
}

internal fn Chart.new(
  take xs: Column,
  take ys: Column,
  view: View,
  size: Size,
  highlighted: Mask,
) -> Chart {
  proved require if xs.id == ys.id { xs.is_like(ys) }
  claim result.x.column.is_like(xs) and result.y.column.is_like(ys)
  claim identical(result.view, view) and result.size == size
  claim result.has_counted(highlighted.words)

  (x, y) = (Source { column: xs, kind: view.x.kind }, Source { column: ys, kind: view.y.kind })
  var shown = Mask.new(size)
  spec bounds = shown.shard_bounds()
  spec var seen: List<Index> = []
  indexes = shown.edit_shards(
    index => index.count,
    (shard, first_word, edit words) => {
      invariant seen.size == shard and shown.words.size == (size + 63) / 64
      invariant strips.are_shown(shown.words[..bounds[shard]], 0, size, x, y)
      invariant seen.sum(index => index.count) == count_in(shown.words[..bounds[shard]])
      invariant every done, index in seen {
        index.shown == shown.words[bounds[done]..bounds[done + 1]]
      }

      spec earlier = shown.words[..first_word]
      first = 64 * first_word
      index = Index.new(first, min(first + 64 * words.size, size), x, y, edit words)
      proof strips.end_of_shard(words, first, size, x, y)
      prove count_in(earlier + words) == count_in(earlier) + index.count
      spec seen = seen + [index]
      index
    },
  )

  prove identical(indexes, seen)
  proof strips.shown_records(shown.words, size, x, y)
  Chart { x, y, view, shown, indexes, size, highlighted_shown: shown.overlap(highlighted) }
}

// The charts differ at most in how many highlighted records they show.
pub spec fn Chart.looks_like(self, other: Chart) -> Bool {
  @has_records_of(other) and identical(@view, other.view)
}

pub spec fn Chart.has_records_of(self, other: Chart) -> Bool {
  identical(@x, other.x)
    and identical(@y, other.y)
    and identical(@shown, other.shown)
    and identical(@indexes, other.indexes)
    and @size == other.size
}

// The same charts are there, and each shows the same records in the same places.
pub spec fn look_alike(before: Map<Text, Chart>, after: Map<Text, Chart>) -> Bool {
  every name: Text {
    if before.get(name) is some(chart) {
      after.get(name) is some(now) and now.looks_like(chart)
    } else {
      not after.has(name)
    }
  }
}

// The index and `shown` were worked out for the kinds of scale, so those have to stay.
pub fn Chart.can_use(self, view: View) -> Bool {
  view.x.kind == @view.x.kind and view.y.kind == @view.y.kind
}

pub fn Chart.set_view(edit self, view: View) {
  require @can_use(view)

  @view = view
}

pub fn Chart.shows_all(self) -> Bool { @shown.count == @size }

pub fn Chart.add_to_count(edit self, gain: Int) { @highlighted_shown += gain }

internal fn Chart.recount(edit self, highlighted: Mask) {
  proved require highlighted.is_counted()
    and mask.is_below(highlighted.words, @size)
    and highlighted.words.size == @shown.words.size
  claim @has_counted(highlighted.words) and @looks_like(old self)

  proof if @shows_all() {
    mask.shared_with_full(@shown.words, highlighted.words, @size)
  }

  @highlighted_shown = if @shows_all() { highlighted.count } else { @shown.overlap(highlighted) }
}

pub fn Chart.counts(self, highlighted: Mask) -> Counts {
  Counts {
    shown: @shown.count,
    unshown: @size - @shown.count,
    highlighted_shown: @highlighted_shown,
    highlighted_unshown: highlighted.count - @highlighted_shown,
  }
}

// One core takes this many records at a time.
const batch_size = 4096

// The chart must be able to show all of the records.
pub fn Chart.positions(self, take records: List<Record>) -> Positions {
  claim result.records == old records and @draws(result.records, result.xs, result.ys)

  var xs = List.filled(records.size, 0.0), ys = List.filled(records.size, 0.0)
  parallel.each_index(records.size.ceil_div(batch_size), number => {
    spec done = min(number * batch_size, records.size)

    invariant @draws(records[..done], xs[..done], ys[..done])

    @place_batch(
      records.chunk_up_to(number, batch_size),
      edit xs.chunk_up_to(number, batch_size),
      edit ys.chunk_up_to(number, batch_size),
    )
  })

  Positions { records, xs, ys }
}

simd fn Chart.place_batch(self, records: [Record], edit xs: [F64], edit ys: [F64]) {
  proved require xs.size == records.size and ys.size == records.size
  claim @draws(records, xs, ys)

  View { x, y } = @view
  source.each_row(@x, @y, records, (first, edit x_row, edit y_row) => {
    spec count = min(row_size, records.size - first)
    prove every lane in 0..count {
      is_pixel(scale.place(x, x_row[lane]), x, @x, records[first + lane])
    } by {
      placed_coordinate(x, @x, records[first + lane], x_row[lane])
    }

    prove every lane in 0..count {
      is_pixel(scale.place(y, y_row[lane]), y, @y, records[first + lane])
    } by {
      placed_coordinate(y, @y, records[first + lane], y_row[lane])
    }

    scale.place_row(x, edit x_row)
    scale.place_row(y, edit y_row)
    scale.store_row(x_row, edit xs[first..])
    scale.store_row(y_row, edit ys[first..])
  })
}
