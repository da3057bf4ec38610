// One selection: a shape or some bins on a chart, and the mask of the records that it catches.

import parallel
import ./chart as charts { Chart }
import ./edge { Edge }
import ./layout { Layout }
import ./mask { Mask, block_words, count_in, has_record, is_within, marks_changes }
import ./scale { View }
import ./shape as shapes { Extent, Shape }
import ./sweep

// A shape is kept with the scales that the chart had when it was drawn. Records are always tested
// where those scales put them, which is why a later zoom can't change what the shape catches.
// Picked bins are kept as their outer edges, which don't depend on the histogram or on any zoom.
pub type Region = drawn(Shape, View) | picked(Extent)

// Only a shape has `layouts`. If it's inverted, `caught` has the records outside its region.
pub type Selection {
  pub readonly chart: Text,
  pub readonly region: Region,
  pub readonly caught: Mask,
  pub readonly is_inverted: Bool = false,
  layouts: List<Layout>,
}
  claim @caught.is_counted()

// It holds no record that the chart can't show.
pub spec fn Selection.fits(self, chart: Chart) -> Bool {
  @caught.words.size == chart.shown.words.size and is_within(@caught.words, chart.shown.words)
}

// Of the records that the chart can show, it holds just those that the other doesn't, and it holds
// none of the rest. It has the same chart and region.
pub spec fn Selection.is_inverse_of(self, other: Selection, chart: Chart) -> Bool {
  @chart == other.chart
    and identical(@region, other.region)
    and @is_inverted != other.is_inverted
    and every record: Int {
      has_record(@caught.words, record)
        == (0 <= record < chart.size
          and chart.shows(record)
          and not has_record(other.caught.words, record))
    }
}

pub fn Selection.new(chart_name: Str, chart: Chart, take shape: Shape, size: Size) -> Selection {
  claim result.caught.words.size == (size + 63) / 64
  claim if size == chart.size { result.fits(chart) }
  claim result.chart == chart_name and identical(result.region, :drawn(shape, chart.view))
  claim not result.is_inverted

  edges = edge.difference(none, shape)
  var selection = Selection {
    chart: chart_name,
    region: :drawn(shape, chart.view),
    caught: Mask.new(size),
    layouts: parallel.map(chart.indexes, index => Layout.new(index, chart.view)),
  }

  _ = selection.flip_caught(chart, edges)
  selection
}

internal fn Selection.picked(chart_name: Str, extent: Extent, take caught: Mask) -> Selection {
  proved require caught.is_counted()

  Selection { chart: chart_name, region: :picked(extent), caught, layouts: [] }
}

pub fn Selection.is_drawn_in(self, view: View) -> Bool { @region is :drawn(_, own) and own == view }

// Swaps its records for the others that its chart can show.
pub fn Selection.invert(edit self, chart: Chart) {
  claim @is_inverse_of(old self, chart) and @fits(chart)

  @caught = chart.shown.without(@caught)
  @is_inverted = not @is_inverted
}

// Changes the shape, on the chart and in the view that the selection was drawn in. Returns whether
// each block of the mask may have changed. The records that change sides are flipped, which is just
// as right for an inverted selection.
pub fn Selection.redraw(edit self, chart: Chart, take shape: Shape) -> List<Bool> {
  claim marks_changes(result, old @caught.words, @caught.words)
  claim (old @region) is :drawn(_, kept) and identical(@region, :drawn(shape, kept))
  claim if (old self).fits(chart) { @fits(chart) }

  :drawn(before, view) = @region else panic("only a shape can be dragged")
  edges = edge.difference(before, shape)
  @region = :drawn(shape, view)
  @flip_caught(chart, edges)
}

fn Selection.flip_caught(edit self, chart: Chart, edges: [Edge]) -> List<Bool> {
  spec before = old @caught.words
  claim marks_changes(result, before, @caught.words)
  claim if (old self).fits(chart) { @fits(chart) }

  layouts = @layouts[..]
  spec bounds = @caught.shard_bounds()
  spec var seen: List<(Int, List<Bool>)> = []
  outcomes = @caught.edit_shards(
    ((gain, _)) => gain,
    (shard, first_word, edit words) => {
      spec marks = seen.flat_map(outcome => outcome.1)

      invariant marks.size == (bounds[shard] + block_words - 1) / block_words
      invariant marks_changes(marks, before, @caught.words)
      invariant if (old self).fits(chart) { is_within(@caught.words, chart.shown.words) }
      invariant every at in bounds[shard]..before.size { @caught.words[at] == before[at] }
      invariant count_in(@caught.words) == count_in(before) + seen.sum(outcome => outcome.0)

      prove words == before[first_word..bounds[shard + 1]]
      flips =
        sweep.flip_caught(edit words, chart.indexes[shard], layouts[shard], edges, chart.x, chart.y)
      is_changed = flips.is_changed[..words.size.ceil_div(block_words)].list()
      prove marks_changes(is_changed, before[first_word..bounds[shard + 1]], words)
      prove if (old self).fits(chart) {
        is_within(words, chart.shown.words[first_word..bounds[shard + 1]])
      }

      spec seen = seen + [(flips.gain, is_changed)]
      (flips.gain, is_changed)
    },
  )

  prove outcomes == seen
  outcomes.flat_map(outcome => outcome.1)
}
