// Which records the selections on the other charts let through to a histogram.

import ./backdrop as backdrops { Backdrop, Selections, are_lit, has_others, have_size }
import ./highlight { Change, Combine }
import ./mask { Mask, Record }

// One selection has changed in the marked blocks, and is still on the chart that it was on.
pub data Drag { name: Str, is_stale: [Bool] }

pub spec fn Drag.leads(self, before: Selections, after: Selections) -> Bool {
  before.get(@name) is some(was)
    and after.get(@name) is some(now)
    and now.chart == was.chart
    and mask.marks_changes(@is_stale, was.caught.words, now.caught.words)
    and every other: Text {
      other == @name or identical(after.get(other), before.get(other))
    }
}

// `passing` is the highlight that the other charts' selections would make alone. It's none if they
// have none, and then every record passes.
pub type Filter { pub readonly passing: Mask? = none, backdrop: Backdrop? = none }

pub spec fn Filter.is_current(self, chart: Text, combine: Combine, selections: Selections) -> Bool {
  (@passing is not none) == has_others(selections, none, chart)
    and (if @passing is some(passing) { are_lit(passing.words, combine, selections, none, chart) })
    and if @backdrop is some(backdrop) {
      backdrop.off_chart == chart and backdrop.is_current(combine, selections)
    }
}

pub spec fn Filter.has_size(self, size: Int) -> Bool {
  if @passing is some(passing) { passing.words.size == (size + 63) / 64 }
}

// The change is what `follow` has to return for these two values of `passing`.
pub spec fn leads(passed: Change?, before: Mask?, after: Mask?) -> Bool {
  now = after else return passed is none
  change = passed else return false
  if before is some(was) {
    was.words.size == now.words.size and change.leads(was.words, now.words)
  } else {
    mask.is_list_of(change.entered, now.words)
      and every record: Record { not change.left.has(record) }
  }
}

pub fn Filter.new() -> Filter { Filter {} }

// Brings the filter up to date, after a drag or any other change. Returns none if every record
// passes now, and otherwise how `passing` changed, as if it had been empty when there was none.
internal fn Filter.follow(
  edit self,
  chart: Str,
  combine: Combine,
  selections: Selections,
  drag: Drag?,
  size: Size,
  before: ProofOnly<Selections>,
) -> Change? {
  spec word_count = (size + 63) / 64
  proved require @has_size(size) and have_size(selections, word_count)
  proved require if drag is some(moved) {
    moved.leads(before, selections)
      and have_size(before, word_count)
      and @is_current(chart, combine, before)
  }

  claim @has_size(size) and @is_current(chart, combine, selections)
  claim leads(result, old @passing, @passing)

  if selections.all((_, one) => one.chart == chart) {
    self = Filter {}
    return none
  }

  if @passing is none { @passing = Mask.new(size) }
  edit passing = @passing else panic("it was just made")
  Drag { name, is_stale } = drag else {
    @backdrop = none
    return backdrops.refresh_all(edit passing, combine, selections, off_chart: chart)
  }

  if selections[name].chart == chart {
    proof backdrops.off_chart_stays_lit(name, chart, combine, before, selections)
    @backdrop = none
    return Change {}
  }

  proof backdrops.unmarked_stay_lit(name, is_stale, combine, before, selections, chart)
  proof if @backdrop is some(kept) and kept.dragged == name {
    backdrops.stays_current(kept, combine, before, selections, word_count)
  }

  if @backdrop?.dragged != name {
    @backdrop = Backdrop.new(name, combine, selections, off_chart: chart)
  }

  backdrop = @backdrop else panic("it was just made")
  backdrop.refresh(edit passing, combine, selections, is_stale)
}
