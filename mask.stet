// Sets of records, with a bit for each record.

import masks

// A record's row in its columns.
pub type Record = u32

// Bit k of word w stands for the number 64 * w + k.
pub type Mask { pub readonly words: List<u64>, pub readonly count: Int }

// Returns an empty mask with room for the numbers below `size`.
internal fn Mask.new(size: Size) -> Mask {
  Mask { words: List.filled(size.ceil_div(64), 0), count: 0 }
}

// Returns the mask of the values that pass a test.
internal inline fn Mask.of(values: [F64], passes: fn(F64) -> Bool) -> Mask {
  var mask = Mask.new(values.size)
  whole_words = values.size / 64
  for index in 0..whole_words {
    block = values.chunk(index, 64)
    mask.set_word(index, masks.bitmask_x64(k => passes(block[k])))
  }

  for at in 64 * whole_words..values.size {
    if passes(values[at]) { mask.flip(Record(at)) }
  }

  mask
}

pub inline fn Mask.has(self, record: Record) -> Bool {
  @words.get(record / 64) is some(word) and word & bit_of(record) != 0
}

internal inline fn Mask.add(edit self, record: Record) {
  @count += Int(not @has(record))
  @words[record / 64] |= bit_of(record)
}

internal inline fn Mask.flip(edit self, record: Record) {
  @count += 1 - 2 * Int(@has(record))
  @words[record / 64] ^= bit_of(record)
}

internal inline fn Mask.set_word(edit self, index: Int, word: u64) {
  @count += word.count_ones() - @words[index].count_ones()
  @words[index] = word
}

inline fn bit_of(record: Record) -> u64 { u64(1) << (record % 64) }

internal simd fn Mask.intersection(self, other: Mask) -> Mask {
  require @words.size == other.words.size

  words = List.filled_by(@words.size, index => @words[index] & other.words[index])
  Mask { words, count: words.sum(word => word.count_ones()) }
}

// Returns the records in ascending order.
pub simd fn Mask.list(self) -> List<Record> {
  var records = List<Record>()
  records.reserve(@count)
  for index, word in @words { push_records(edit records, index, word) }
  records
}

// Appends the records that are set in a word, which is at `index` in its mask.
pub inline fn push_records(edit records: List<Record>, index: Int, word: u64) {
  each_bit(word, bit => records.push(Record(64 * index + bit)))
}

pub inline fn each_bit(word: u64, visit: fn(Int)) {
  var rest = word
  while rest != 0 {
    decreases rest

    visit(masks.first_set_bit(rest))
    rest = masks.clear_first_set_bit(rest)
  }
}
