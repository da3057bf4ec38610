// One histogram or heat map on a chart.

import ./chart as charts { Chart }
import ./grid as grids { Grid }
import ./groups as grouping { Groups }
import ./highlight { Change }
import ./mask { Mask }
import ./tally { Tallies }

pub type Histogram {
  pub readonly chart: Text,
  pub readonly grid: Grid,
  pub readonly groups: Groups,
  pub readonly tallies: Tallies,
}

internal fn Histogram.new(
  chart_name: Str,
  chart: Chart,
  take grid: Grid,
  highlighted: Mask,
) -> Histogram {
  groups = Groups.new(chart, grid)
  tallies = Tallies.new(groups, grid.bin_count, chart.size, highlighted)
  Histogram { chart: chart_name, grid, groups, tallies }
}

// Brings each histogram up to date after a call that changed the highlight by `lit`.
internal fn follow(edit all: Map<Text, Histogram>, lit: Change) {
  for _, edit histogram in all { histogram.tallies.follow(histogram.groups, lit) }
}

// Follows a call that was accepted, and left the selections as they were.
internal fn forget_changes(edit all: Map<Text, Histogram>) {
  for _, edit histogram in all { histogram.tallies.forget_changes() }
}
