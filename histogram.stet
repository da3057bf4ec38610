// One histogram or heat map on a chart.

import ./backdrop { Selections }
import ./chart as charts { Chart }
import ./filter as filters { Drag, Filter }
import ./grid as grids { Grid }
import ./groups as grouping { Groups }
import ./highlight { Change, Combine }
import ./mask { Mask }
import ./selection { Selection }
import ./tally { Tallies }

pub type Histogram {
  pub readonly chart: Text,
  pub readonly grid: Grid,
  pub readonly groups: Groups,
  pub readonly tallies: Tallies,
  filter: Filter,
}

internal fn Histogram.new(
  chart_name: Str,
  chart: Chart,
  take grid: Grid,
  highlighted: Mask,
  combine: Combine,
  selections: Selections,
) -> Histogram {
  groups = Groups.new(chart, grid)
  var filter = Filter.new()
  _ = filter.follow(chart_name, combine, selections, none, chart.size)
  tallies = Tallies.new(groups, grid.bin_count, highlighted, filter.passing)
  Histogram { chart: chart_name, grid, groups, tallies, filter }
}

// Returns a selection of the block of bins that has these two at opposite corners.
internal fn Histogram.pick(self, a: Int, b: Int) -> Selection {
  block = @grid.block(a, b)
  Selection.picked(@chart, @grid.extent(block), @groups.records_in(@grid.marks(block)))
}

// Brings each histogram up to date after a call that changed the highlight by `lit`.
internal fn follow(
  edit all: Map<Text, Histogram>,
  lit: Change,
  combine: Combine,
  selections: Selections,
  drag: Drag?,
) {
  for _, edit histogram in all { histogram.follow(lit, combine, selections, drag) }
}

fn Histogram.follow(edit self, lit: Change, combine: Combine, selections: Selections, drag: Drag?) {
  passed = @filter.follow(@chart, combine, selections, drag, @groups.size())
  @tallies.follow(@groups, lit, passed)
}

// Follows a call that was accepted, and left the selections as they were.
internal fn forget_changes(edit all: Map<Text, Histogram>) {
  for _, edit histogram in all { histogram.tallies.forget_changes() }
}
