// One histogram or heat map on a chart.

part proofs/histogram

import ./backdrop { Cause, Selections, have_size }
import ./chart as charts { Chart }
import ./filter as filters { Filter }
import ./grid as grids { Edges, Grid }
import ./groups as grouping { Groups }
import ./highlight { Change, Combine }
import ./mask { Mask, has_record }
import ./selection { Selection }
import ./tally { Tallies }

pub type Histogram {
  pub readonly chart: Text,
  pub readonly grid: Grid,
  pub readonly groups: Groups,
  pub readonly tallies: Tallies,
  filter: Filter,
}
  claim @tallies.bin_count() == @grid.bin_count and @tallies.is_at_rest()
  claim @filter.has_size(@groups.list().size)

// Each of the chart's records is in the one group that its values put it in.
pub spec fn Histogram.fits(self, chart: Chart) -> Bool {
  @groups.are_of(chart.x, chart.y, chart.size, @grid)
}

// Each count is what a recount finds.
pub spec fn Histogram.has_counted(
  self,
  highlighted: [u64],
  combine: Combine,
  selections: Selections,
) -> Bool {
  opaque

  @filter.is_current(@chart, combine, selections)
    and @tallies.are_of(@groups.list(), highlighted, @filter.passing)
}

pub spec fn Histogram.is_new(self, chart: Text, edges: Edges) -> Bool {
  @chart == chart and identical(@grid.edges, edges) and @tallies.changed.is_empty()
}

// It has the same bins as before, and lists just those whose counts differ.
pub spec fn Histogram.follows(self, before: Histogram) -> Bool {
  @chart == before.chart
    and identical(@grid, before.grid)
    and identical(@groups, before.groups)
    and @tallies.lists_changes(before.tallies)
}

// The same histograms are there, and each lists just its bins that changed.
pub spec fn list_changes(before: Map<Text, Histogram>, after: Map<Text, Histogram>) -> Bool {
  every name: Text {
    if after.get(name) is some(now) {
      before.get(name) is some(was) and now.follows(was)
    } else {
      not before.has(name)
    }
  }
}

// The words have just the records of the rectangle of bins with `a` and `b` at opposite corners.
pub spec fn Histogram.is_rectangle(self, words: [u64], a: Int, b: Int) -> Bool {
  words.size == (@groups.list().size + 63) / 64 and every record: Int {
    has_record(words, record)
      == (@groups.list().get(record) is some(group) and @grid.is_between(group, a, b))
  }
}

internal fn Histogram.new(
  chart_name: Str,
  chart: Chart,
  take grid: Grid,
  highlighted: Mask,
  combine: Combine,
  selections: Selections,
) -> Histogram {
  proved require have_size(selections, (chart.size + 63) / 64)
  claim result.chart == chart_name and identical(result.grid, old grid) and result.fits(chart)
  claim result.has_counted(highlighted.words, combine, selections)
  claim result.tallies.changed.is_empty()

  groups = Groups.new(chart, grid)
  var filter = Filter.new()
  _ = filter.follow(chart_name, combine, selections, :other, chart.size, proof_only(selections))
  tallies = Tallies.new(groups, grid.bin_count, highlighted, filter.passing)
  Histogram { chart: chart_name, grid, groups, tallies, filter }
}

// Returns a selection of the rectangle of bins that has these two at opposite corners.
internal fn Histogram.pick(self, a: Int, b: Int) -> Selection {
  claim result.chart == @chart
    and result.region is :picked(_)
    and not result.is_inverted
    and @is_rectangle(result.caught.words, a, b)

  rectangle = @grid.rectangle(a, b)
  Selection.picked(@chart, @grid.extent(rectangle), @groups.records_in(@grid.marks(rectangle)))
}

// Brings each histogram up to date after a call that changed the highlight by `lit`.
internal fn follow(
  edit all: Map<Text, Histogram>,
  lit: Change,
  combine: Combine,
  selections: Selections,
  cause: Cause,
  call: ProofOnly<Call>,
) {
  proved require call.made(lit, selections, cause)
    and every _, one in all { one.was_current(call, combine) }
  claim every _, one in all { one.has_counted(call.now_lit, combine, selections) }
  claim list_changes(old all, all)

  for _, edit histogram in all {
    invariant every name, now in all {
      (old all).get(name) is some(was)
        and if _rest.has(name) {
          identical(now, was)
        } else {
          now.follows(was) and now.has_counted(call.now_lit, combine, selections)
        }
    }

    histogram.follow(lit, combine, selections, cause, call)
  }
}

fn Histogram.follow(
  edit self,
  lit: Change,
  combine: Combine,
  selections: Selections,
  cause: Cause,
  call: ProofOnly<Call>,
) {
  proved require call.made(lit, selections, cause) and @was_current(call, combine)
  claim @has_counted(call.now_lit, combine, selections) and @follows(old self)

  passed =
    @filter.follow(@chart, combine, selections, cause, @groups.size(), proof_only(call.selections))
  @tallies.follow(@groups, lit, passed)
  proof tally.stay_right(
    old @tallies,
    @tallies,
    @groups.list(),
    lit,
    call.was_lit,
    call.now_lit,
    passed,
    old @filter.passing,
    @filter.passing,
  )
}

// Follows a call that was accepted, and left the selections as they were.
internal fn forget_changes(
  edit all: Map<Text, Histogram>,
  _lit: [u64],
  _combine: Combine,
  _selections: Selections,
) {
  proved require every _, one in all { one.has_counted(_lit, _combine, _selections) }
  claim every _, one in all { one.has_counted(_lit, _combine, _selections) }
  claim list_changes(old all, all) and every _, one in all { one.tallies.changed.is_empty() }

  for _, edit histogram in all {
    invariant every name, now in all {
      (old all).get(name) is some(was)
        and now.has_counted(_lit, _combine, _selections)
        and if _rest.has(name) {
          identical(now, was)
        } else {
          now.follows(was) and now.tallies.changed.is_empty()
        }
    }

    histogram.tallies.forget_changes()
  }
}
