// A histogram's counts, and which of its bins the last change of the selections affected.

import ./groups as grouping { Groups }
import ./highlight { Change }
import ./mask { Mask }

// How many records a group has, and how many of those are highlighted.
pub data Tally { total: Int = 0, highlighted: Int = 0 }

// `all` has a tally for each group. `changed` has the bins, in ascending order, whose tallies the
// last change of the selections altered.
pub type Tallies {
  pub readonly changed: List<Int> = [],
  all: List<Tally>,
  is_touched: List<Bool>,  // These are all false between calls.
}

// In order of rising value, with x running fastest.
pub fn Tallies.bins(self) -> [Tally] { @all[..@all.size - 2] }

// The records that the chart can show, and that no bin holds.
pub fn Tallies.outside(self) -> Tally { @all[@all.size - 2] }

// The records that the chart can't show.
pub fn Tallies.unshown(self) -> Tally { @all[@all.size - 1] }

internal fn Tallies.new(groups: Groups, bin_count: Int, size: Size, highlighted: Mask) -> Tallies {
  var all = List.filled(bin_count + 2, Tally {})
  for record in 0..size {
    edit own = all[groups.of(record)]
    own.total += 1
    own.highlighted += Int(highlighted.has(mask.Record(record)))
  }

  Tallies { all, is_touched: List.filled(bin_count + 2, false) }
}

// A group that a change has reached, and its tally before that. Keeping these saves a drag from
// looking at all of a large heat map's bins.
type Touch { group: Int, was: Tally }

// Brings the tallies up to date after a change of the selections, and lists the bins that differ.
internal fn Tallies.follow(edit self, groups: Groups, lit: Change) {
  var touches = List<Touch>()
  @add(groups.of_each(lit.entered), Tally { highlighted: 1 }, edit touches)
  @add(groups.of_each(lit.left), Tally { highlighted: -1 }, edit touches)
  @list_changed(touches)
}

inline fn Tallies.add(edit self, groups: [u32], step: Tally, edit touches: List<Touch>) {
  for group in groups {
    @touch(group, edit touches)
    @all[group].highlighted += step.highlighted
  }
}

inline fn Tallies.touch(edit self, group: Int, edit touches: List<Touch>) {
  if @is_touched[group] { return }
  @is_touched[group] = true
  touches.push(Touch { group, was: @all[group] })
}

// A bin that lost as many records as it gained hasn't changed.
fn Tallies.list_changed(edit self, touches: [Touch]) {
  @changed.clear()
  for Touch { group, was } in touches {
    @is_touched[group] = false
    if group < @all.size - 2 and @all[group] != was { @changed.push(group) }
  }

  @changed.sort_by_int(bin => bin)
}

internal fn Tallies.forget_changes(edit self) { @changed.clear() }
