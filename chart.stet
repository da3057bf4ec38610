// One chart: which records it can show, and where it draws them.

import parallel
import ./column { Column, Source }
import ./mask { Mask, Record }
import ./scale { Kind, View }
import ./strips { Index }

// `records[i]` is drawn at the pixel (`xs[i]`, `ys[i]`).
pub data Positions { records: List<Record>, xs: List<F64>, ys: List<F64> }

// A chart's records, by whether its scales can show them. The zoom makes no difference to these.
pub data Counts { shown: Int, unshown: Int, highlighted_shown: Int, highlighted_unshown: Int }

pub type Chart {
  pub readonly x: Source,
  pub readonly y: Source,
  pub readonly view: View,
  pub readonly shown: Mask,
  pub readonly indexes: List<Index>,  // There's one for each shard.
  size: Size,
  highlighted_shown: Int,
}

pub fn Chart.new(take xs: Column, take ys: Column, view: View, highlighted: Mask) -> Chart {
  size = xs.values.size
  shown = showable(view.x.kind, xs.values).intersection(showable(view.y.kind, ys.values))
  (x, y) = (Source { column: xs, kind: view.x.kind }, Source { column: ys, kind: view.y.kind })
  bounds = shown.shard_bounds()
  indexes = parallel.filled_by(bounds.size - 1, shard => {
    Index.new(shown, 64 * bounds[shard], min(64 * bounds[shard + 1], size), x, y)
  })

  Chart { x, y, view, shown, indexes, size, highlighted_shown: shown.overlap(highlighted) }
}

simd fn showable(kind: Kind, values: [F64]) -> Mask {
  // Each kind gets its own loop, which then has no branch.
  match kind {
    :linear => Mask.of(values, value => Kind.linear.can_show(value))
    :log => Mask.of(values, value => Kind.log.can_show(value))
    :time => Mask.of(values, value => Kind.time.can_show(value))
  }
}

// The index and `shown` were worked out for the kinds of scale, so those have to stay.
pub fn Chart.can_use(self, view: View) -> Bool {
  view.x.kind == @view.x.kind and view.y.kind == @view.y.kind
}

pub fn Chart.set_view(edit self, view: View) {
  require @can_use(view)

  @view = view
}

pub fn Chart.shows_all(self) -> Bool { @shown.count == @size }

// Whether each record's x and y pixels are the same.
pub fn Chart.has_one_axis(self) -> Bool { @x.is_same(@y) and @view.x == @view.y }

pub fn Chart.add_to_count(edit self, gain: Int) { @highlighted_shown += gain }

pub fn Chart.recount(edit self, highlighted: Mask) {
  @highlighted_shown = if @shows_all() { highlighted.count } else { @shown.overlap(highlighted) }
}

pub fn Chart.counts(self, highlighted: Mask) -> Counts {
  Counts {
    shown: @shown.count,
    unshown: @size - @shown.count,
    highlighted_shown: @highlighted_shown,
    highlighted_unshown: highlighted.count - @highlighted_shown,
  }
}

// A batch's records stay in the cache from one axis to the other.
const batch_size = 2048

// The chart must be able to show all of the records.
pub fn Chart.positions(self, take records: List<Record>) -> Positions {
  var xs = List.filled(records.size, 0.0), ys = List.filled(records.size, 0.0)
  parallel.each_index(records.size.ceil_div(batch_size), number => {
    edit batch_xs = xs.chunk_up_to(number, batch_size)
    edit batch_ys = ys.chunk_up_to(number, batch_size)
    batch = records.chunk_up_to(number, batch_size)
    @x.read_pixels(@view.x, batch, edit batch_xs)
    if @has_one_axis() {
      batch_ys.copy_from(batch_xs)
    } else {
      @y.read_pixels(@view.y, batch, edit batch_ys)
    }
  })

  Positions { records, xs, ys }
}
