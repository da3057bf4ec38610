// One selection: a shape on a chart, and the mask of the records that it catches.

import ./chart as charts { Chart }
import ./mask { Mask }
import ./region { Drawing }
import ./shape { Shape }

pub type Selection {
  pub readonly chart: Text,
  pub readonly drawing: Drawing,
  pub readonly caught: Mask,
}

pub fn Selection.new(chart_name: Str, chart: Chart, take drawn: Shape, size: Size) -> Selection {
  drawing = Drawing { shape: drawn, view: chart.view }
  var caught = Mask.new(size)
  region.each_difference(chart.index, none, drawing, record => caught.flip(record))
  Selection { chart: chart_name, drawing, caught }
}

// Changes the shape, on the chart that the selection was made on. Returns the indexes of the mask's
// words that changed, in ascending order.
pub fn Selection.redraw(edit self, chart: Chart, take drawn: Shape) -> List<u32> {
  drawing = Drawing { shape: drawn, view: chart.view }
  var changed_words = Mask.new(@caught.words.size)
  region.each_difference(chart.index, @drawing, drawing, record => {
    @caught.flip(record)
    changed_words.add(record / 64)
  })

  @drawing = drawing
  changed_words.list()
}
