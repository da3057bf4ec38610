// A histogram's counts, and which of its bins the last change of the selections affected.

part proofs/tally

import ./filter
import ./groups as grouping { Groups }
import ./highlight { Change }
import ./mask { Mask, Record, has_record, only_in }

// How many records a group has, how many of those are highlighted, and how many of them the
// selections on the other charts let through.
pub data Tally { total: Int = 0, highlighted: Int = 0, filtered: Int = 0 }

// `all` has a tally for each group. `changed` has the bins, in ascending order, whose tallies the
// last change of the selections altered.
pub type Tallies {
  pub readonly changed: List<Int> = [],
  all: List<Tally>,
  is_filtered: Bool,       // Whether any other chart has a selection.
  is_touched: List<Bool>,  // These are all false between calls.
}

// How many of a mask's records are in a group, given each record's group.
pub spec fn recount(groups: [Int], group: Int, words: [u64]) -> Int {
  opaque

  recount_below(groups, group, words, 64 * words.size)
}

spec fn recount_below(groups: [Int], group: Int, words: [u64], end: Int) -> Int {
  if end <= 0 { return 0 }
  recount_below(groups, group, words, end - 1)
    + Int(groups.get(end - 1) == group and has_record(words, end - 1))
}

// Each count is what a recount finds. Every record passes if `passing` is none.
pub spec fn Tallies.are_of(self, groups: [Int], highlighted: [u64], passing: Mask?) -> Bool {
  @is_filtered == (passing is not none) and every group, own in @all {
    own.total == groups.count_of(group)
      and own.highlighted == recount(groups, group, highlighted)
      and own.filtered
        == if passing is some(some_records) {
          recount(groups, group, some_records.words)
        } else {
          own.total
        }
  }
}

pub spec fn Tallies.bin_count(self) -> Int { @all.size - 2 }

// Just the bins whose tallies differ are listed, each once and in ascending order.
pub spec fn Tallies.lists_changes(self, before: Tallies) -> Bool {
  @all.size == before.all.size and mask.is_ascending(@changed) and every bin: Int {
    @changed.has(bin) == (0 <= bin < @bin_count() and @all[bin] != before.all[bin])
  }
}

// In order of rising value, with x running fastest.
pub fn Tallies.bins(self) -> [Tally] { @all[..@all.size - 2] }

// The records that the chart can show, and that no bin holds.
pub fn Tallies.outside(self) -> Tally { @all[@all.size - 2] }

// The records that the chart can't show.
pub fn Tallies.unshown(self) -> Tally { @all[@all.size - 1] }

internal fn Tallies.new(
  groups: Groups,
  bin_count: Int,
  highlighted: Mask,
  passing: Mask?,
) -> Tallies {
  spec numbers = groups.list()
  claim result.are_of(numbers, highlighted.words, passing) and result.is_at_rest()
  claim result.bin_count() == bin_count and result.changed.is_empty()

  var all = List.filled(bin_count + 2, Tally {})
  for record in 0..groups.size() {
    invariant every group, one in all { one.total == numbers[..record].count_of(group) }
    invariant every group, one in all {
      one.highlighted == recount_below(numbers, group, highlighted.words, record)
    }

    invariant every group, one in all {
      one.filtered
        == if passing is some(some_records) {
          recount_below(numbers, group, some_records.words, record)
        } else {
          one.total
        }
    }

    edit own = all[groups.of(record)]
    own.total += 1
    own.highlighted += Int(highlighted.has(Record(record)))
    own.filtered += Int(passing?.has(Record(record)) else true)
  }

  prove every group in 0..all.size {
    recount(numbers, group, highlighted.words)
        == recount_below(numbers, group, highlighted.words, numbers.size)
      and if passing is some(some_records) {
        recount(numbers, group, some_records.words)
          == recount_below(numbers, group, some_records.words, numbers.size)
      }
  } by {
    // In either mask, the bits that are past the last record add nothing.
    whole_count(numbers, group, highlighted.words)
    if passing is some(some_records) { whole_count(numbers, group, some_records.words) }
  }

  Tallies { all, is_filtered: passing is not none, is_touched: List.filled(bin_count + 2, false) }
}

// A group that a change has reached, and its tally before that. Keeping these saves a drag from
// looking at all of a large heat map's bins.
type Touch { group: Int, was: Tally }

// Brings the tallies up to date after a change of the selections, and lists the bins that differ.
// `lit` is how the highlight changed, and `passed` is what the filter returned.
internal fn Tallies.follow(edit self, groups: Groups, lit: Change, passed: Change?) {
  proved require @is_at_rest()
  claim @is_at_rest() and @lists_changes(old self)
  claim @have_followed(old self, groups.list(), lit, passed)

  before: ProofOnly<List<Tally>> = proof_only(@all)
  var touches = List<Touch>()
  @add(groups, lit.entered, Tally { highlighted: 1 }, edit touches, before)
  @add(groups, lit.left, Tally { highlighted: -1 }, edit touches, before)
  if @is_filtered != (passed is not none) { @switch_filter(edit touches, before) }
  if passed is some(change) {
    @add(groups, change.entered, Tally { filtered: 1 }, edit touches, before)
    @add(groups, change.left, Tally { filtered: -1 }, edit touches, before)
  }

  @list_changed(touches, before)
}

// A new filter starts with no records, and without one they all pass.
fn Tallies.switch_filter(edit self, edit touches: List<Touch>, before: ProofOnly<List<Tally>>) {
  proved require @remembers(before, touches)
  claim @remembers(before, touches) and @is_filtered == not old @is_filtered
  claim every group, was in old @all {
    @all[group] == Tally { ..was, filtered: if @is_filtered { 0 } else { was.total } }
  }

  @is_filtered = not @is_filtered
  for group in 0..@all.size {
    invariant every at, was in old @all {
      @all[at]
        == if at < group {
          Tally { ..was, filtered: if @is_filtered { 0 } else { was.total } }
        } else {
          was
        }
    }

    filtered = if @is_filtered { 0 } else { @all[group].total }
    if filtered != @all[group].filtered {
      @set(group, Tally { ..@all[group], filtered }, edit touches, before)
    }
  }
}

// Adds `step` to the tally of each record's group.
inline fn Tallies.add(
  edit self,
  groups: Groups,
  records: [Record],
  step: Tally,
  edit touches: List<Touch>,
  before: ProofOnly<List<Tally>>,
) {
  proved require @remembers(before, touches)
  claim @remembers(before, touches)
  claim have_added(@all, old @all, groups.list(), records, step)

  for group in groups.of_each(records) {
    Tally { total, highlighted, filtered } = @all[group]
    now = Tally {
      total,
      highlighted: highlighted + step.highlighted,
      filtered: filtered + step.filtered,
    }

    @set(group, now, edit touches, before)
  }
}

inline fn Tallies.set(
  edit self,
  group: Int,
  now: Tally,
  edit touches: List<Touch>,
  before: ProofOnly<List<Tally>>,
) {
  proved require @remembers(before, touches)
  claim @remembers(before, touches)
  claim 0 <= group < @all.size and @all == (old @all).with_item_at(group, now)

  if not @is_touched[group] {
    @is_touched[group] = true
    touches.push(Touch { group, was: @all[group] })
  }

  @all[group] = now
}

// A bin that lost as many records as it gained hasn't changed.
fn Tallies.list_changed(edit self, touches: [Touch], before: ProofOnly<List<Tally>>) {
  proved require @remembers(before, touches)
  claim @is_at_rest() and mask.is_ascending(@changed)
  claim every bin: Int {
    @changed.has(bin) == (0 <= bin < @bin_count() and @all[bin] != before[bin])
  }

  @changed.clear()
  for at, Touch { group, was } in touches {
    invariant every touched, flag in @is_touched {
      if flag {
        any k in at..touches.size { touches[k].group == touched }
      }
    }

    invariant every bin in @changed {
      0 <= bin < @bin_count()
        and @all[bin] != before[bin]
        and every k in at..touches.size { touches[k].group != bin }
    }

    invariant every bin in 0..@bin_count() {
      @all[bin] == before[bin] or @is_touched[bin] or @changed.has(bin)
    }

    invariant every later in 0..@changed.size {
      every earlier in 0..later { @changed[earlier] != @changed[later] }
    }

    @is_touched[group] = false
    if group < @all.size - 2 and @all[group] != was { @changed.push(group) }
  }

  @changed.sort_by_int(bin => bin)
}

internal fn Tallies.forget_changes(edit self) { @changed.clear() }
