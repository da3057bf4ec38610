// Keeps each chart's count of the highlighted records that it shows.

import ./chart as charts { Chart }
import ./highlight { Change }
import ./mask { Mask }
import ./recent { Recent }

// Brings the counts up to date after a change of the highlight. If `recent` has kept the change, it
// knows which of those records each chart shows, which is quicker than counting them all again.
internal fn follow(
  edit all_charts: Map<Text, Chart>,
  change: Change,
  highlighted: Mask,
  recent: Recent,
  is_kept: Bool,
  before: ProofOnly<List<u64>>,
) {
  proved require change.leads(before, highlighted.words) and highlighted.is_counted()
  proved require before.size == highlighted.words.size and before.size <= 1 << 26
  proved require every _, chart in all_charts { is_ready(chart, change, before, highlighted.words) }
  proved require if is_kept {
    recent.change == change and every _, chart in all_charts { recent.agrees_with(chart) }
  }

  claim charts.look_alike(old all_charts, all_charts)
  claim every _, chart in all_charts { chart.has_counted(highlighted.words) }

  prove every _, chart in all_charts {
    chart.overlap(highlighted.words) - chart.overlap(before)
      == chart.shown_of(change.entered).size - chart.shown_of(change.left).size
  } by {
    highlight.overlap_follows(change, before, highlighted.words, chart.shown.words)
    charts.all_are_shown(chart, change.entered)
    charts.all_are_shown(chart, change.left)
  }

  if change.is_empty() { return }
  for _, edit chart in all_charts {
    invariant every name, now in all_charts {
      (old all_charts).get(name) is some(was)
        and if _rest.has(name) { identical(now, was) } else { now.has_counted(highlighted.words) }
    }

    if is_kept { chart.add_to_count(recent.gain(chart)) } else { chart.recount(highlighted) }
  }
}

// The chart's count is that from before the change, and it has all of the records involved.
spec fn is_ready(chart: Chart, change: Change, before: [u64], after: [u64]) -> Bool {
  chart.has_counted(before)
    and chart.shown.words.size == after.size
    and change.is_below(chart.size)
    and mask.is_below(after, chart.size)
}
