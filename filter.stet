// Which records the selections on the other charts let through to a histogram.

import ./backdrop { Backdrop, Cause, Selections, are_lit, has_others, have_size }
import ./highlight { Change, Combine }
import ./mask { Mask, Record }

// `passing` is the highlight that the other charts' selections would make alone. It's none if they
// have none, and then every record passes.
pub type Filter { pub readonly passing: Mask? = none, backdrop: Backdrop = Backdrop.new() }

pub spec fn Filter.is_current(self, chart: Text, combine: Combine, selections: Selections) -> Bool {
  (@passing is not none) == has_others(selections, none, chart)
    and (if @passing is some(passing) { are_lit(passing.words, combine, selections, none, chart) })
    and @backdrop.is_current(combine, selections, chart)
}

pub spec fn Filter.has_size(self, size: Int) -> Bool {
  if @passing is some(passing) { passing.words.size == (size + 63) / 64 }
}

// The change is what `follow` has to return for these two values of `passing`.
pub spec fn leads(passed: Change?, before: Mask?, after: Mask?) -> Bool {
  now = after else return passed is none
  change = passed else return false
  if before is some(was) {
    was.words.size == now.words.size and change.leads(was.words, now.words)
  } else {
    mask.is_list_of(change.entered, now.words)
      and every record: Record { not change.left.has(record) }
  }
}

pub fn Filter.new() -> Filter { Filter {} }

// Brings the filter up to date, after a drag or any other change. Returns none if every record
// passes now, and otherwise how `passing` changed, as if it had been empty when there was none.
internal fn Filter.follow(
  edit self,
  chart: Str,
  combine: Combine,
  selections: Selections,
  cause: Cause,
  size: Size,
  before: ProofOnly<Selections>,
) -> Change? {
  spec word_count = (size + 63) / 64
  proved require @has_size(size) and have_size(selections, word_count)
  proved require cause.leads(before, selections)
  proved require if cause is not :other {
    have_size(before, word_count) and @is_current(chart, combine, before)
  }

  claim @has_size(size) and @is_current(chart, combine, selections)
  claim leads(result, old @passing, @passing)

  if selections.all((_, one) => one.chart == chart) {
    self = Filter {}
    return none
  }

  var passing = @passing.take() else Mask.new(size)
  change = @backdrop.refresh(edit passing, combine, selections, chart, cause, before)
  @passing = passing
  change
}
