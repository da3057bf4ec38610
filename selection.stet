// One selection: a shape on a chart, and the mask of the records that it catches.

import parallel
import ./chart as charts { Chart }
import ./edge { Edge }
import ./layout { Layout }
import ./mask { Mask, block_words }
import ./scale { View }
import ./shape as shapes { Shape }
import ./sweep

// `view` is the scales that the chart had when the shape was drawn. Records are always tested where
// those scales put them, which is why a later zoom can't change what the shape catches.
pub type Selection {
  pub readonly chart: Text,
  pub readonly shape: Shape,
  pub readonly view: View,
  pub readonly caught: Mask,
  layouts: List<Layout>,
}

pub fn Selection.new(chart_name: Str, chart: Chart, take shape: Shape, size: Size) -> Selection {
  edges = edge.difference(none, shape)
  var selection = Selection {
    chart: chart_name,
    shape,
    view: chart.view,
    caught: Mask.new(size),
    layouts: parallel.map(chart.indexes, index => Layout.new(index, chart.view)),
  }

  _ = selection.flip_caught(chart, edges)
  selection
}

// Changes the shape, on the chart and in the view that the selection was made in. Returns whether
// each block of the mask may have changed.
pub fn Selection.redraw(edit self, chart: Chart, take shape: Shape) -> List<Bool> {
  edges = edge.difference(@shape, shape)
  @shape = shape
  @flip_caught(chart, edges)
}

fn Selection.flip_caught(edit self, chart: Chart, edges: [Edge]) -> List<Bool> {
  layouts = @layouts[..]
  is_changed = @caught.edit_shards((shard, _, edit words) => {
    flips =
      sweep.flip_caught(edit words, chart.indexes[shard], layouts[shard], edges, chart.x, chart.y)
    (flips.gain, flips.is_changed[..words.size.ceil_div(block_words)].list())
  })

  is_changed.flatten()
}
