// The terms and lemmas for proving that a mask's records are listed correctly.

part of mask

// The numbers of a word's bits, counted from `first`.
spec fn bits_of(word: u64, first: Int) -> [Int] {
  decreases word
  claim result.size == word.count_ones()

  if word == 0 { return [] }
  [first + masks.first_set_bit(word)] + bits_of(masks.clear_first_set_bit(word), first)
}

// The records of some words, which start at `first_word` in their mask.
pub spec fn listed(words: [u64], first_word: Int) -> [Int] {
  claim result.size == count_in(words)

  if words.size == 0 { return [] }
  last = words.size - 1
  listed(words[..last], first_word) + bits_of(words[last], 64 * (first_word + last))
}

pub spec fn is_block_of(block: [u64], words: [u64], number: Int) -> Bool {
  block.size == block_words
    and every k in 0..block_words { block[k] == word_at(words, block_words * number + k) }
}

pub proof fn listed_in_two(words: [u64], first_word: Int, cut: Int) {
  require 0 <= cut <= words.size
  claim listed(words, first_word)
    == listed(words[..cut], first_word) + listed(words[cut..], first_word + cut)

  if cut < words.size { listed_in_two(words[..words.size - 1], first_word, cut) }
}

pub proof fn zeros_add_nothing(words: [u64], first_word: Int, cut: Int) {
  require 0 <= cut <= words.size, every at in cut..words.size { words[at] == 0 }
  claim listed(words, first_word) == listed(words[..cut], first_word)

  if cut < words.size { zeros_add_nothing(words[..words.size - 1], first_word, cut) }
}

// The words of the blocks before the one with this number.
pub spec fn before_block(words: [u64], number: Int) -> [u64] {
  words[..min(block_words * max(number, 0), words.size)]
}

pub proof fn one_more_block(block: [u64], words: [u64], first_word: Int, number: Int) {
  require number >= 0, is_block_of(block, words, number)
  claim listed(before_block(words, number + 1), first_word)
    == listed(before_block(words, number), first_word)
      + listed(block, first_word + block_words * number)

  (from, to) = (before_block(words, number).size, before_block(words, number + 1).size)
  listed_in_two(words[..to], first_word, from)
  zeros_add_nothing(block, first_word + block_words * number, to - from)
  prove block[..to - from] == words[from..to]
}

proof fn bits_are_right(word: u64, first: Int) {
  decreases word
  claim every n in bits_of(word, first) { has_bit(word, n - first) }
  claim every k in 0..64 {
    if has_bit(word, k) { bits_of(word, first).has(first + k) }
  }

  claim is_ascending(bits_of(word, first))

  if word != 0 { bits_are_right(masks.clear_first_set_bit(word), first) }
}

proof fn listed_is_right(words: [u64]) {
  claim every n in listed(words, 0) { has_record(words, n) }
  claim every n in 0..64 * words.size {
    if has_record(words, n) { listed(words, 0).has(n) }
  }

  claim is_ascending(listed(words, 0))

  if words.size > 0 {
    listed_is_right(words[..words.size - 1])
    bits_are_right(words[words.size - 1], 64 * (words.size - 1))
  }
}

pub proof fn listed_is_list(records: [Record], words: [u64]) {
  require records == listed(words, 0)
  claim is_list_of(records, words)

  listed_is_right(words)
}

proof fn listed_grows(words: [u64], from: Int, to: Int) {
  claim if from <= to {
    listed(before_block(words, from), 0).is_prefix_of(listed(before_block(words, to), 0))
  }

  if from <= to {
    listed_in_two(before_block(words, to), 0, before_block(words, from).size)
  }
}

proof fn shared_part(a: [u64], b: [u64], part: Int) {
  require a.size == b.size, 0 <= part * part_size < a.size

  spec from = part * part_size
  spec to = min(from + part_size, a.size)
  claim count_in(shared(a, b)[..to])
    == count_in(shared(a, b)[..from]) + count_in(shared(a[from..to], b[from..to]))

  prove shared(a, b)[..to] == shared(a, b)[..from] + shared(a[from..to], b[from..to])
}

pub proof fn count_with_part(words: [u64], from: Int, part: [u64]) {
  spec to = from + part.size

  require 0 <= from, to <= words.size

  claim count_in(words[..from] + part + words[to..])
    == count_in(words) + count_in(part) - count_in(words[from..to])
}

proof fn one_bit_fewer(word: u64, rest: u64) {
  require rest != 0, rest == bits_from(word, masks.first_set_bit(rest))

  spec next = masks.clear_first_set_bit(rest)
  claim next == bits_from(word, masks.first_set_bit(next))
  claim next.count_ones() == rest.count_ones() - 1
}

pub proof fn shared_records(a: [u64], b: [u64]) {
  claim every record: Int {
    has_record(shared(a, b), record) == (has_record(a, record) and has_record(b, record))
  }
}

// A mask with as many records as it could have has every one of them.
pub proof fn full_mask(words: [u64], size: Int) {
  require count_in(words) == size, is_below(words, size)
  claim every record in 0..size { has_record(words, record) }

  listed_is_right(words)
  spec all = listed(words, 0)
  prove every at in 0..size { all[at] >= at }
  prove every back in 0..size { all[size - 1 - back] <= size - 1 - back }
}

pub proof fn shared_with_full(full: [u64], words: [u64], size: Int) {
  require count_in(full) == size,
    is_below(full, size),
    is_below(words, size),
    words.size == full.size
  claim shared(full, words) == words

  full_mask(full, size)
  prove every at in 0..words.size { full[at] & words[at] == words[at] }
}

// Filtering a mask's list leaves as many records as the two masks share.
pub proof fn filtered_size(records: [Record], words: [u64], filter: [u64]) {
  require is_list_of(records, words), words.size == filter.size, words.size <= 1 << 26
  claim those_in(filter, records).size == count_in(shared(filter, words))

  spec kept = those_in(filter, records)
  spec both = listed(shared(filter, words), 0)
  listed_is_right(shared(filter, words))
  shared_records(filter, words)
  filter_keeps_order(records, filter)
  prove every n in both { 0 <= n < 1 << 32 and records.has(Record(n)) }
  same_lists(kept, both)
}

proof fn filter_keeps_order(records: [Record], words: [u64]) {
  require is_ascending(records)
  claim is_ascending(those_in(words, records))

  if records.size > 0 {
    filter_keeps_order(records[..records.size - 1], words)
    all_ascend(records)
  }
}

proof fn all_ascend(numbers: [Int]) {
  require is_ascending(numbers)
  claim every later in 0..numbers.size {
    every earlier in 0..later { numbers[earlier] < numbers[later] }
  }
}

proof fn same_lists(a: [Int], b: [Int]) {
  require is_ascending(a), is_ascending(b)
  require every n in a { b.has(n) }
  require every n in b { a.has(n) }
  claim a.size == b.size

  all_ascend(a)
  if a.size > 0 and b.size > 0 { same_lists(a[..a.size - 1], b[..b.size - 1]) }
}
