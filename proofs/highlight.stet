// The terms and lemmas for proving what a refresh changes and reports.

part of highlight

// What some words should become. They start at `first_word` in the highlight.
spec fn refreshed(words: [u64], first_word: Int, goal: Goal, is_stale: [Bool]) -> [u64] {
  opaque

  claim result.size == words.size
  claim every at in 0..words.size {
    result[at]
      == if is_marked(is_stale, (first_word + at) / block_words) {
        goal.word(first_word + at)
      } else {
        words[at]
      }
  }

  range_list(0, words.size).map(at => {
    if is_marked(is_stale, (first_word + at) / block_words) {
      goal.word(first_word + at)
    } else {
      words[at]
    }
  })
}

pub proof fn nothing_changed(words: [u64]) { claim Change {}.leads(words, words) }

proof fn empty_block(words: [u64], first_word: Int, number: Int) {
  require number >= 0

  spec from = before_block(words, number).size
  spec to = before_block(words, number + 1).size
  claim if every at in from..to { words[at] == 0 } {
    listed(words[..to], first_word) == listed(words[..from], first_word)
  }

  if every at in from..to { words[at] == 0 } {
    mask.zeros_add_nothing(words[..to], first_word, from)
  }
}

proof fn one_more_shard(a: [u64], b: [u64], from: Int, to: Int) {
  require a.size == b.size, 0 <= from <= to <= a.size
  claim listed(only_in(a, b)[..to], 0)
    == listed(only_in(a, b)[..from], 0) + listed(only_in(a[from..to], b[from..to]), from)

  mask.listed_in_two(only_in(a, b)[..to], 0, from)
  prove only_in(a, b)[..to][from..] == only_in(a[from..to], b[from..to])
}

proof fn net_gain(before: [u64], after: [u64]) {
  require before.size == after.size
  claim count_in(only_in(after, before)) - count_in(only_in(before, after))
    == count_in(after) - count_in(before)

  if after.size > 0 {
    last = after.size - 1
    net_gain(before[..last], after[..last])
    prove only_in(after, before)[..last] == only_in(after[..last], before[..last])
    prove only_in(before, after)[..last] == only_in(before[..last], after[..last])
    word_gain(before[last], after[last])
  }
}

proof fn word_gain(before: u64, after: u64) {
  claim (after & ~before).count_ones() - (before & ~after).count_ones()
    == after.count_ones() - before.count_ones()
}

pub proof fn stays_below(change: Change, before: [u64], after: [u64], count: Int) {
  require change.leads(before, after)
  require mask.is_below(before, count), mask.is_below(after, count)
  claim change.is_below(count)

  prove every record in change.left { has_record(only_in(before, after), record) }
}

// What entered and left, among the records of `shown`, is how much its overlap changed by.
pub proof fn overlap_follows(change: Change, before: [u64], after: [u64], shown: [u64]) {
  require change.leads(before, after),
    before.size == shown.size,
    after.size == shown.size,
    shown.size <= 1 << 26

  spec was = mask.shared(shown, before)
  spec now = mask.shared(shown, after)
  claim count_in(now) - count_in(was)
    == mask.those_in(shown, change.entered).size - mask.those_in(shown, change.left).size

  mask.filtered_size(change.entered, only_in(after, before), shown)
  mask.filtered_size(change.left, only_in(before, after), shown)  // The same goes for what left.
  prove mask.shared(shown, only_in(after, before)) == only_in(now, was)
  prove mask.shared(shown, only_in(before, after)) == only_in(was, now)
  net_gain(was, now)
}
