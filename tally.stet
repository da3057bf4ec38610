// A histogram's counts, and which of its bins the last change of the selections affected.

import ./groups as grouping { Groups }
import ./highlight { Change }
import ./mask { Mask, Record }

// How many records a group has, how many of those are highlighted, and how many of them the
// selections on the other charts let through.
pub data Tally { total: Int = 0, highlighted: Int = 0, filtered: Int = 0 }

// `all` has a tally for each group. `changed` has the bins, in ascending order, whose tallies the
// last change of the selections altered.
pub type Tallies {
  pub readonly changed: List<Int> = [],
  all: List<Tally>,
  is_filtered: Bool,       // Whether any other chart has a selection.
  is_touched: List<Bool>,  // These are all false between calls.
}

// In order of rising value, with x running fastest.
pub fn Tallies.bins(self) -> [Tally] { @all[..@all.size - 2] }

// The records that the chart can show, and that no bin holds.
pub fn Tallies.outside(self) -> Tally { @all[@all.size - 2] }

// The records that the chart can't show.
pub fn Tallies.unshown(self) -> Tally { @all[@all.size - 1] }

internal fn Tallies.new(
  groups: Groups,
  bin_count: Int,
  highlighted: Mask,
  passing: Mask?,
) -> Tallies {
  var all = List.filled(bin_count + 2, Tally {})
  for record in 0..groups.size() {
    edit own = all[groups.of(record)]
    own.total += 1
    own.highlighted += Int(highlighted.has(Record(record)))
    own.filtered += Int(passing?.has(Record(record)) else true)
  }

  Tallies { all, is_filtered: passing is not none, is_touched: List.filled(bin_count + 2, false) }
}

// A group that a change has reached, and its tally before that. Keeping these saves a drag from
// looking at all of a large heat map's bins.
type Touch { group: Int, was: Tally }

// Brings the tallies up to date after a change of the selections, and lists the bins that differ.
// `lit` is how the highlight changed, and `passed` is what the filter returned.
internal fn Tallies.follow(edit self, groups: Groups, lit: Change, passed: Change?) {
  var touches = List<Touch>()
  @add(groups.of_each(lit.entered), Tally { highlighted: 1 }, edit touches)
  @add(groups.of_each(lit.left), Tally { highlighted: -1 }, edit touches)
  if @is_filtered != (passed is not none) { @switch_filter(edit touches) }
  if passed is some(change) {
    @add(groups.of_each(change.entered), Tally { filtered: 1 }, edit touches)
    @add(groups.of_each(change.left), Tally { filtered: -1 }, edit touches)
  }

  @list_changed(touches)
}

// A new filter starts with no records, and without one they all pass.
fn Tallies.switch_filter(edit self, edit touches: List<Touch>) {
  @is_filtered = not @is_filtered
  for group in 0..@all.size {
    if @all[group].total == 0 { continue }
    @touch(group, edit touches)
    @all[group].filtered = if @is_filtered { 0 } else { @all[group].total }
  }
}

inline fn Tallies.add(edit self, groups: [u32], step: Tally, edit touches: List<Touch>) {
  for group in groups {
    @touch(group, edit touches)
    @all[group].highlighted += step.highlighted
    @all[group].filtered += step.filtered
  }
}

inline fn Tallies.touch(edit self, group: Int, edit touches: List<Touch>) {
  if @is_touched[group] { return }
  @is_touched[group] = true
  touches.push(Touch { group, was: @all[group] })
}

// A bin that lost as many records as it gained hasn't changed.
fn Tallies.list_changed(edit self, touches: [Touch]) {
  @changed.clear()
  for Touch { group, was } in touches {
    @is_touched[group] = false
    if group < @all.size - 2 and @all[group] != was { @changed.push(group) }
  }

  @changed.sort_by_int(bin => bin)
}

internal fn Tallies.forget_changes(edit self) { @changed.clear() }
