// The terms and lemmas for proving that histograms follow the selections.

part of histogram

// What a call started from, and the highlight that it ended with.
pub spec data Call { selections: Selections, was_lit: List<u64>, now_lit: List<u64> }

pub spec fn Call.of(selections: Selections, before: Mask, after: Mask) -> Call {
  Call { selections, was_lit: before.words, now_lit: after.words }
}

spec fn Call.made(self, lit: Change, selections: Selections, cause: Cause) -> Bool {
  lit.leads(@was_lit, @now_lit)
    and @was_lit.size == @now_lit.size
    and @now_lit.size <= 1 << 26
    and have_size(selections, @now_lit.size)
    and have_size(@selections, @now_lit.size)
    and cause.leads(@selections, selections)
}

spec fn Histogram.was_current(self, call: Call, combine: Combine) -> Bool {
  @has_counted(call.was_lit, combine, call.selections)
    and call.now_lit.size == (@groups.list().size + 63) / 64
}

pub proof fn rectangle_is_shown(
  histogram: Histogram,
  chart: Chart,
  picked: Selection,
  a: Int,
  b: Int,
) {
  require histogram.fits(chart), histogram.is_rectangle(picked.caught.words, a, b)
  claim picked.fits(chart)
}
