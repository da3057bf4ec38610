// The terms and lemmas for proving a histogram's counts and its changed bins.

part of tally

// How many of the records are in a group.
spec fn among(groups: [Int], group: Int, records: [Record]) -> Int {
  records.count(record => groups.get(record) == group)
}

// Going through a mask's list counts the same as going through all of the records.
proof fn listed_count(groups: [Int], group: Int, records: [Record], words: [u64], end: Int) {
  decreases end
  require end >= 0, mask.is_ascending(records)
  require every record in records { record < end and has_record(words, record) }
  require end <= 1 << 32
  require every record: Record {
    if record < end and has_record(words, record) { records.has(record) }
  }

  claim among(groups, group, records) == recount_below(groups, group, words, end)

  if records.size > 0 and records[records.size - 1] == end - 1 {
    listed_count(groups, group, records[..records.size - 1], words, end - 1)
  } else if end > 0 {
    listed_count(groups, group, records, words, end - 1)
  }
}

proof fn net_count(groups: [Int], group: Int, before: [u64], after: [u64], end: Int) {
  decreases end
  require end >= 0, before.size == after.size
  claim recount_below(groups, group, after, end) - recount_below(groups, group, before, end)
    == recount_below(groups, group, only_in(after, before), end)
      - recount_below(groups, group, only_in(before, after), end)

  if end > 0 {
    net_count(groups, group, before, after, end - 1)
    one_only_in(before, after, end - 1)
    one_only_in(after, before, end - 1)  // The same goes for a record that entered.
  }
}

proof fn one_only_in(a: [u64], b: [u64], record: Int) {
  claim has_record(only_in(a, b), record) == (has_record(a, record) and not has_record(b, record))
}

// A group's count changes by those of its records that entered, less those that left.
proof fn count_follows(groups: [Int], group: Int, change: Change, before: [u64], after: [u64]) {
  require change.leads(before, after), before.size == after.size, after.size <= 1 << 26
  claim recount(groups, group, after) - recount(groups, group, before)
    == among(groups, group, change.entered) - among(groups, group, change.left)

  listed_count(groups, group, change.entered, only_in(after, before), 64 * after.size)
  listed_count(groups, group, change.left, only_in(before, after), 64 * after.size)
  net_count(groups, group, before, after, 64 * after.size)
}

// Just the groups that are flagged have a touch, which has the tally from `before`. The rest still
// have that tally.
spec fn Tallies.remembers(self, before: [Tally], touches: [Touch]) -> Bool {
  @all.size == before.size
    and @is_touched.size == before.size
    and (every touch in touches {
      0 <= touch.group < before.size
        and @is_touched[touch.group]
        and touch.was == before[touch.group]
    })
    and (every group, flag in @is_touched {
      if flag {
        any touch in touches { touch.group == group }
      } else {
        @all[group] == before[group]
      }
    })
    and every later in 0..touches.size {
      every earlier in 0..later { touches[earlier].group != touches[later].group }
    }
}

pub spec fn Tallies.is_at_rest(self) -> Bool {
  @is_touched.size == @all.size and every flag in @is_touched { not flag }
}

spec fn have_added(
  after: [Tally],
  before: [Tally],
  groups: [Int],
  records: [Record],
  step: Tally,
) -> Bool {
  after.size == before.size and every group, now in after {
    now.total == before[group].total
      and now.highlighted
        == before[group].highlighted + step.highlighted * among(groups, group, records)
      and now.filtered == before[group].filtered + step.filtered * among(groups, group, records)
  }
}

spec fn gain(groups: [Int], group: Int, change: Change) -> Int {
  among(groups, group, change.entered) - among(groups, group, change.left)
}

pub spec fn Tallies.have_followed(
  self,
  before: Tallies,
  groups: [Int],
  lit: Change,
  passed: Change?,
) -> Bool {
  @all.size == before.all.size
    and @is_filtered == (passed is not none)
    and every group, now in @all {
      was = before.all[group]
      now.total == was.total
        and now.highlighted == was.highlighted + gain(groups, group, lit)
        and now.filtered
          == if passed is some(change) {
            (if before.is_filtered { was.filtered } else { 0 }) + gain(groups, group, change)
          } else if before.is_filtered {
            was.total
          } else {
            was.filtered
          }
    }
}

proof fn whole_count(groups: [Int], group: Int, words: [u64]) {
  claim recount(groups, group, words) == recount_below(groups, group, words, groups.size)
}

// Tallies that were right, and have followed the changes of both masks, are right again.
pub proof fn stay_right(
  before: Tallies,
  after: Tallies,
  groups: [Int],
  lit: Change,
  was_lit: [u64],
  now_lit: [u64],
  passed: Change?,
  was_passing: Mask?,
  now_passing: Mask?,
) {
  require before.are_of(groups, was_lit, was_passing),
    after.have_followed(before, groups, lit, passed)
  require lit.leads(was_lit, now_lit), was_lit.size == now_lit.size, now_lit.size <= 1 << 26
  require filter.leads(passed, was_passing, now_passing)
  require if now_passing is some(now) { now.words.size == now_lit.size }
  claim after.are_of(groups, now_lit, now_passing)

  // The tally and the recount have each changed by what entered, less what left.
  prove every group, own in after.all { own.highlighted == recount(groups, group, now_lit) } by {
    count_follows(groups, group, lit, was_lit, now_lit)
  }

  if passed is some(change) and now_passing is some(now) {
    prove every group, own in after.all { own.filtered == recount(groups, group, now.words) } by {
      if was_passing is some(was) {
        count_follows(groups, group, change, was.words, now.words)
      } else {
        listed_count(groups, group, change.entered, now.words, 64 * now.words.size)
      }
    }
  }
}
