// Which records the selections on the other charts let through to a histogram.

import ./backdrop as backdrops { Backdrop, Selections }
import ./highlight { Change, Combine }
import ./mask { Mask }

// One selection has changed in the marked blocks, and is still on the chart that it was on.
pub data Drag { name: Str, is_stale: [Bool] }

// `passing` is the highlight that the other charts' selections would make alone. It's none if they
// have none, and then every record passes.
pub type Filter { pub readonly passing: Mask? = none, backdrop: Backdrop? = none }

pub fn Filter.new() -> Filter { Filter {} }

// Brings the filter up to date, after a drag or any other change. Returns none if every record
// passes now, and otherwise how `passing` changed, as if it had been empty when there was none.
internal fn Filter.follow(
  edit self,
  chart: Str,
  combine: Combine,
  selections: Selections,
  drag: Drag?,
  size: Size,
) -> Change? {
  if selections.all((_, one) => one.chart == chart) {
    self = Filter {}
    return none
  }

  if @passing is none { @passing = Mask.new(size) }
  edit passing = @passing else panic("it was just made")
  Drag { name, is_stale } = drag else {
    @backdrop = none
    return backdrops.refresh_all(edit passing, combine, selections, off_chart: chart)
  }

  if selections[name].chart == chart {
    @backdrop = none
    return Change {}
  }

  if @backdrop?.dragged != name {
    @backdrop = Backdrop.new(name, combine, selections, off_chart: chart)
  }

  backdrop = @backdrop else panic("it was just made")
  backdrop.refresh(edit passing, combine, selections, is_stale)
}
