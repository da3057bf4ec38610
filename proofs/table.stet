// The terms and lemmas for proving that packing a column keeps its values.

part of table

spec fn Stored.has_size(self, size: Int) -> Bool {
  match self {
    :plain(values) => values.size == size
    :coded(coded) => coded.codes.size == size
      and every code in coded.codes { code < coded.values.size }
    :packed(_) => true
  }
}

spec fn Stored.has_values_of(self, other: Stored, size: Int) -> Bool {
  every record in 0..size { identical(@value(record), other.value(record)) }
}

spec fn are_distinct(ids: [Int]) -> Bool {
  every later in 0..ids.size {
    every earlier in 0..later { ids[earlier] != ids[later] }
  }
}

// Each place is in the row. A value has a word to itself, and a code has a quarter.
spec fn are_apart(quarters: [Quarter], are_coded: [Bool], stride: Int) -> Bool {
  quarters.size == are_coded.size
    and (every quarter in quarters { quarter / 4 < stride })
    and every a in 0..quarters.size {
      every b in 0..quarters.size {
        if a != b and quarters[a] / 4 == quarters[b] / 4 {
          are_coded[a] and are_coded[b] and quarters[a] != quarters[b]
        }
      }
    }
}

// Each of the ids is that of a column with `size` values, and has a place in the row.
spec fn is_plan(stored: [Stored], ids: [Int], quarters: [Quarter], stride: Int, size: Int) -> Bool {
  ids.size == quarters.size
    and (every id in ids { 0 <= id < stored.size and stored[id].has_size(size) })
    and every quarter in quarters { quarter / 4 < stride }
}

spec fn Stored.code(self, record: Int) -> u16 {
  if self is :coded(coded) and 0 <= record < coded.codes.size { coded.codes[record] } else { 0 }
}

// A word of a record's row, after a column is written to it.
spec fn written(word: u64, column: Stored, quarter: Quarter, record: Int) -> u64 {
  if column is :coded(_) {
    word | (u64(column.code(record)) <<% (16 * (quarter % 4)))
  } else {
    column.value(record).bits()
  }
}

// The column has been written to the first `count` of the rows.
spec fn is_written(
  rows: [u64],
  before: [u64],
  column: Stored,
  first: Int,
  quarter: Quarter,
  stride: Stride,
  count: Int,
) -> Bool {
  rows.size == before.size and every at, word in rows {
    word
      == if at % stride == quarter / 4 and at / stride < count {
        written(before[at], column, quarter, first + at / stride)
      } else {
        before[at]
      }
  }
}

// One word of a record's row, after the first `count` columns are written.
spec fn packed_word(
  stored: [Stored],
  ids: [Int],
  quarters: [Quarter],
  record: Int,
  word: Int,
  count: Int,
) -> u64 {
  last = count - 1
  if not (0 <= last < min(ids.size, quarters.size) and 0 <= ids[last] < stored.size) { return 0 }
  before = packed_word(stored, ids, quarters, record, word, last)
  if quarters[last] / 4 == word {
    written(before, stored[ids[last]], quarters[last], record)
  } else {
    before
  }
}

spec fn quarter_of(word: u64, quarter: Quarter) -> u16 { u16.wrap(word >> (16 * (quarter % 4))) }

proof fn one_code(word: u64, code: u16, at: Quarter, read_at: Quarter) {
  claim quarter_of(word | (u64(code) <<% (16 * (at % 4))), read_at)
    == quarter_of(word, read_at) | if at % 4 == read_at % 4 { code } else { 0 }
}

// Writing the other columns leaves one column's place alone.
proof fn place_is_kept(
  stored: [Stored],
  ids: [Int],
  quarters: [Quarter],
  stride: Int,
  number: Int,
  record: Int,
  count: Int,
) {
  require every id in ids { 0 <= id < stored.size }
  require are_apart(quarters, ids.map(id => stored[id] is :coded(_)), stride)
  require 0 <= number < ids.size, 0 <= count <= ids.size

  spec column = stored[ids[number]]
  spec word = packed_word(stored, ids, quarters, record, quarters[number] / 4, count)
  claim if column is :coded(_) {
    quarter_of(word, quarters[number]) == if count > number { column.code(record) } else { 0 }
  } else {
    count <= number or word == column.value(record).bits()
  }

  if count > 0 {
    last = count - 1
    place_is_kept(stored, ids, quarters, stride, number, record, last)
    before = packed_word(stored, ids, quarters, record, quarters[number] / 4, last)
    one_code(before, stored[ids[last]].code(record), quarters[last], quarters[number])
  }
}

proof fn reads_back(
  stored: [Stored],
  ids: [Int],
  quarters: [Quarter],
  number: Int,
  column: Column,
  size: Int,
) {
  spec (words, stride) = (column.table.words, column.table.stride)

  require is_plan(stored, ids, quarters, stride, size), 0 <= number < ids.size
  require are_apart(quarters, ids.map(id => stored[id] is :coded(_)), stride)
  require words.size == size * stride
  require every at, word in words {
    word == packed_word(stored, ids, quarters, at / stride, at % stride, ids.size)
  }

  require column.quarter == quarters[number]
  require if stored[ids[number]] is :coded(coded) {
    identical(column.dictionary[..], coded.values)
  } else {
    column.dictionary.is_empty()
  }

  claim every record in 0..size {
    identical(column.value(record), stored[ids[number]].value(record))
  } by {
    place_is_kept(stored, ids, quarters, stride, number, record, ids.size)
  }
}
