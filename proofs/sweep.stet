// The lemmas for proving that a sweep only adds records that its chart can show.

part of sweep

proof fn flip_adds_only(shown: [u64], start: [u64], words: [u64], index: Int, bit: Int) {
  require 0 <= bit < 64, has_record(shown, 64 * index + bit), adds_only(shown, start, words)
  claim if index < words.size {
    adds_only(shown, start, words.with_item_at(index, words[index] ^ (u64(1) << bit)))
  }

  if index < words.size { flip_in_word(shown[index], start[index], words[index], bit) }
}

proof fn flip_in_word(shown: u64, start: u64, word: u64, bit: Int) {
  require has_bit(shown, bit), word & ~start & ~shown == 0
  claim (word ^ (u64(1) << bit)) & ~start & ~shown == 0
}
