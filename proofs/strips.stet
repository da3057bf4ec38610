// The lemmas for proving which records a chart shows.

part of strips

// An end that's past a shard might as well be the shard's own.
pub proof fn end_of_shard(words: [u64], first: Int, end: Int, x: Source, y: Source) {
  require are_shown(words, first, min(first + 64 * words.size, end), x, y)
  claim are_shown(words, first, end, x, y)
}

pub proof fn shown_records(words: [u64], size: Int, x: Source, y: Source) {
  require are_shown(words, 0, size, x, y) and size <= 64 * words.size
  claim every record: Int {
    has_record(words, record) == (0 <= record < size and x.shows(record) and y.shows(record))
  }
}
