// One histogram or heat map on a chart.

import ./chart as charts { Chart }
import ./grid as grids { Grid }
import ./groups as grouping { Groups }
import ./tally { Tallies }

pub type Histogram {
  pub readonly chart: Text,
  pub readonly grid: Grid,
  pub readonly groups: Groups,
  pub readonly tallies: Tallies,
}

internal fn Histogram.new(chart_name: Str, chart: Chart, take grid: Grid) -> Histogram {
  groups = Groups.new(chart, grid)
  tallies = Tallies.new(groups, grid.bin_count, chart.size)
  Histogram { chart: chart_name, grid, groups, tallies }
}
