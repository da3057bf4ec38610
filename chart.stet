// One chart: which records it can show, and where it draws them.

import parallel
import ./column { Source }
import ./mask { Mask, Record }
import ./scale { Kind, Scale, View, place }
import ./strips { Index }

// Columns are shared with the dashboard and its other charts.
pub type Column = Frozen<List<F64>>

// `records[i]` is drawn at the pixel (`xs[i]`, `ys[i]`).
pub data Positions { records: List<Record>, xs: List<F64>, ys: List<F64> }

// A chart's records, by whether its scales can show them. The zoom makes no difference to these.
pub data Counts { shown: Int, unshown: Int, highlighted_shown: Int, highlighted_unshown: Int }

pub type Chart {
  xs: Column,
  ys: Column,
  pub readonly view: View,
  pub readonly shown: Mask,
  pub readonly indexes: List<Index>,  // There's one for each shard.
  highlighted_shown: Int,
}

pub fn Chart.new(take xs: Column, take ys: Column, view: View, highlighted: Mask) -> Chart {
  require xs.size == ys.size

  shown = showable(view.x.kind, xs).intersection(showable(view.y.kind, ys))
  (x, y) = (Source { values: xs, kind: view.x.kind }, Source { values: ys, kind: view.y.kind })
  bounds = shown.shard_bounds()
  indexes = parallel.filled_by(bounds.size - 1, shard => {
    Index.new(shown, 64 * bounds[shard], min(64 * bounds[shard + 1], xs.size), x, y)
  })

  Chart { xs, ys, view, shown, indexes, highlighted_shown: shown.overlap(highlighted) }
}

pub fn Chart.sources(self) -> (Source, Source) {
  (Source { values: @xs, kind: @view.x.kind }, Source { values: @ys, kind: @view.y.kind })
}

simd fn showable(kind: Kind, values: [F64]) -> Mask {
  // Each kind gets its own loop, which then has no branch.
  match kind {
    :linear => Mask.of(values, value => Kind.linear.can_show(value))
    :log => Mask.of(values, value => Kind.log.can_show(value))
    :time => Mask.of(values, value => Kind.time.can_show(value))
  }
}

// The index and `shown` were worked out for the kinds of scale, so those have to stay.
pub fn Chart.can_use(self, view: View) -> Bool {
  view.x.kind == @view.x.kind and view.y.kind == @view.y.kind
}

pub fn Chart.set_view(edit self, view: View) {
  require @can_use(view)

  @view = view
}

pub fn Chart.recount(edit self, highlighted: Mask) {
  @highlighted_shown = if @shown.count == @xs.size {
    highlighted.count
  } else {
    @shown.overlap(highlighted)
  }
}

pub fn Chart.counts(self, highlighted: Mask) -> Counts {
  Counts {
    shown: @shown.count,
    unshown: @xs.size - @shown.count,
    highlighted_shown: @highlighted_shown,
    highlighted_unshown: highlighted.count - @highlighted_shown,
  }
}

// The chart must be able to show all of the records.
pub fn Chart.positions(self, take records: List<Record>) -> Positions {
  xs = project(@view.x, @xs, records)
  ys = project(@view.y, @ys, records)
  Positions { records, xs, ys }
}

// A batch stays in the cache from one of its loops to the next.
const batch_size = 4096

fn project(along: Scale, values: [F64], records: [Record]) -> List<F64> {
  var pixels = List.filled(records.size, 0.0)
  pixels.parallel_chunks(batch_size, (first, edit batch) => {
    project_batch(along, values, records[first..first + batch.size], edit batch)
  })

  pixels
}

simd fn project_batch(along: Scale, values: [F64], records: [Record], edit pixels: [F64]) {
  require pixels.size == records.size

  for at, record in records { pixels[at] = values[record] }
  scale.transform_all(along.kind, edit pixels)
  for edit pixel in pixels { pixel = place(along, pixel) }
}
