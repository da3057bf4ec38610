// One selection: a shape on a chart, and the mask of the records that it catches.

import ./chart as charts { Chart }
import ./mask { Mask }
import ./region { Drawing }
import ./shape { Shape }

pub type Selection {
  pub readonly chart: Text,
  pub readonly drawing: Drawing,
  pub readonly caught: Mask,
}

pub fn Selection.new(chart_name: Str, chart: Chart, take drawn: Shape, size: Size) -> Selection {
  drawing = Drawing { shape: drawn, view: chart.view }
  var caught = Mask.new(size)
  region.each_difference(chart.index, none, drawing, record => caught.flip(record))
  Selection { chart: chart_name, drawing, caught }
}

// Changes the shape, on the chart that the selection was made on. Returns whether each block of the
// mask may have changed.
pub fn Selection.redraw(edit self, chart: Chart, take drawn: Shape) -> List<Bool> {
  drawing = Drawing { shape: drawn, view: chart.view }
  var is_changed = @caught.every_block(false)
  region.each_difference(chart.index, @drawing, drawing, record => {
    @caught.flip(record)
    is_changed[record / mask.block_size] = true
  })

  @drawing = drawing
  is_changed
}
