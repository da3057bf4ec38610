// Stores columns side by side, so that one read from memory brings all of a record's values.
//
// A drag changes records that are scattered all over the columns, and each chart then needs theirs.

part proofs/table

import parallel
import ./dictionary { Coded }
import ./mask

// A row this wide fills a line of the cache. More columns go in another table.
const max_stride = 8

type Stride = Int where 1 <= it <= max_stride

// Each record has a row of `stride` words. `id` is that of its first column.
type Table { id: Int, stride: Stride, words: List<u64> }

// A row's word holds one value or four codes, so places in it are counted in quarters of a word.
type Quarter = Int where 0 <= it < 4 * max_stride

// No two of a dashboard's columns have the same `id`. `dictionary` has the value for each code, and
// is empty if the table has the values themselves. `codes` is empty, or a copy of the table's.
pub type Column {
  pub readonly id: Int,
  table: Frozen<Table>,
  quarter: Quarter,
  dictionary: Frozen<List<F64>>,
  codes: Frozen<List<u16>>,
}
  claim are_copies(@codes, @table.words, @table.stride, @quarter)

// A record's value, as it's stored.
pub spec fn Column.value(self, record: Int) -> F64 {
  value_in(@table.words, @table.stride, @quarter, @dictionary, record)
}

// The two are the same column, though only one may have a copy of its codes.
pub spec fn Column.is_like(self, other: Column) -> Bool {
  @id == other.id
    and identical(@table, other.table)
    and @quarter == other.quarter
    and identical(@dictionary, other.dictionary)
}

spec fn value_in(
  words: [u64],
  stride: Stride,
  quarter: Quarter,
  dictionary: [F64],
  record: Int,
) -> F64 {
  opaque

  if dictionary.size == 0 {
    return F64.from_bits(mask.word_at(words, record * stride + quarter / 4))
  }

  code = code_in(words, stride, quarter, record)
  if code < dictionary.size { dictionary[code] } else { 0.0 }
}

spec fn code_in(words: [u64], stride: Stride, quarter: Quarter, record: Int) -> u16 {
  u16.wrap(mask.word_at(words, record * stride + quarter / 4) >> (16 * (quarter % 4)))
}

spec fn are_copies(codes: [u16], words: [u64], stride: Stride, quarter: Quarter) -> Bool {
  every record, code in codes { code == code_in(words, stride, quarter, record) }
}

// A column waits as it is, or as codes, until a chart needs it or has room for it in its rows.
type Stored = plain(List<F64>) | coded(Coded) | packed(Column)

// A dashboard's columns, by their ids.
pub type Columns { stored: List<Stored> = [] }
  claim every id, each_column in @stored {
    if each_column is :packed(column) { column.id == id }
  }

  // A column never changes once a chart has it.
  claim every pub method { @keep_all_of(old self) }

pub spec fn Columns.has(self, column: Column) -> Bool {
  0 <= column.id < @stored.size and @stored[column.id] is :packed(own) and own.is_like(column)
}

pub spec fn Columns.keep_all_of(self, before: Columns) -> Bool {
  every each_column in before.stored {
    if each_column is :packed(column) { @has(column) }
  }
}

// A record's value in a column, however that's stored now.
pub spec fn Columns.value(self, id: Int, record: Int) -> F64 {
  if 0 <= id < @stored.size { @stored[id].value(record) } else { 0.0 }
}

pub spec fn Columns.has_id(self, id: Int) -> Bool { 0 <= id < @stored.size }

spec fn Stored.value(self, record: Int) -> F64 {
  match self {
    :plain(values) => if 0 <= record < values.size { values[record] } else { 0.0 }
    :coded(coded) => coded.value(record)
    :packed(column) => column.value(record)
  }
}

// Each column has this many values.
pub spec fn Columns.have_size(self, size: Int) -> Bool {
  every each_column in @stored { each_column.has_size(size) }
}

// The columns that were there before have the same values.
pub spec fn Columns.keep_values(self, before: Columns, size: Int) -> Bool {
  @stored.size >= before.stored.size
    and every id, each_column in before.stored { @stored[id].has_values_of(each_column, size) }
}

pub fn Columns.new() -> Columns { Columns {} }

// Returns the new column's id.
pub fn Columns.add(edit self, take values: List<F64>) -> Int {
  spec size = (old values).size
  claim every record, value in old values { identical(@value(result, record), value) }
  claim if (old self).have_size(size) { @have_size(size) }
  claim @has_id(result) and @keep_values(old self, size)

  @stored.push(
    if dictionary.encode(values) is some(coded) { :coded(coded) } else { :plain(values) }
  )
  @stored.size - 1
}

// Returns a chart's columns, which have `size` values each. If either has to be put in a table, as
// many of the waiting columns as fit go with it, since later charts will likely use those.
pub fn Columns.pair(edit self, x: Int, y: Int, size: Size) -> (Column, Column) {
  claim @has(result.0) and @has(result.1) and result.0.id == x and result.1.id == y
  claim if (old self).have_size(size) { @have_size(size) and @keep_values(old self, size) }

  if @stored[x] is not :packed(_) or @stored[y] is not :packed(_) {
    var ids = List<Int>()
    for id in [x, y] + List.filled_by(@stored.size, id => id) {
      if @stored[id] is not :packed(_) { ids.push_unique(id) }
    }

    @pack(ids, size)
  }

  // Scanning whole rows for such a chart would read many times the bytes that it needs.
  if @packed(x).is_coded() and @packed(y).is_coded() {
    for id in [x, y] { @stored[id] = :packed(@packed(id).with_codes(size)) }
  }

  (@packed(x), @packed(y))
}

fn Columns.packed(self, id: Int) -> Column {
  :packed(column) = @stored[id] else panic("a row has room for two")
  column
}

fn Column.is_coded(self) -> Bool { not @dictionary.is_empty() }

fn Column.with_codes(take self, size: Size) -> Column {
  if not @codes.is_empty() { return self }
  reader = @row_reader()
  codes = Frozen.of(parallel.filled_by(size, record => reader.code(u32(record))))
  Column { ..self, codes }
}

// Puts as many of the columns as fit in a new table.
fn Columns.pack(edit self, ids: [Int], size: Size) {
  proved require are_distinct(ids)
  proved require every id in ids { 0 <= id < @stored.size and @stored[id] is not :packed(_) }
  claim @keep_all_of(old self)
  claim if (old self).have_size(size) { @have_size(size) and @keep_values(old self, size) }

  are_coded = ids.map(id => @stored[id] is :coded(_))
  (quarters, stride) = arrange(are_coded)
  words = rows_of(@stored, ids[..quarters.size], quarters, stride, size)
  table = Frozen.of(Table { id: ids[0], stride, words })
  for number, quarter in quarters {
    invariant every later in number..ids.size {
      identical(@stored[ids[later]], (old @stored)[ids[later]])
    }

    id = ids[number]
    values = if @stored[id] is :coded(coded) { copy coded.values } else { List<F64>() }
    @stored[id] =
      :packed(Column { id, table, quarter, dictionary: Frozen.of(values), codes: Frozen.of([]) })
    proof if (old self).have_size(size) and @stored[id] is :packed(column) {
      reads_back(old @stored, ids[..quarters.size], quarters, number, column, size)
    }
  }
}

// Returns places for as many of the columns as fit in one row, and the width of that row.
fn arrange(are_coded: [Bool]) -> (List<Quarter>, Stride) {
  claim result.0.size <= are_coded.size
    and are_apart(result.0, are_coded[..result.0.size], result.1)

  var quarters = List<Quarter>(), stride = 0, next_code = 0
  for number, is_coded in are_coded {
    invariant quarters.size == number and are_apart(quarters, are_coded[..number], stride)
    invariant 0 <= next_code <= 4 * stride and stride <= max_stride
    invariant every at, taken in quarters {
      if next_code % 4 != 0 and taken / 4 == next_code / 4 { are_coded[at] and taken < next_code }
    }

    var quarter = next_code
    if not is_coded or next_code % 4 == 0 {
      if stride == max_stride { break }
      quarter = 4 * stride
      stride += 1
    }

    if is_coded { next_code = quarter + 1 }
    quarters.push(quarter)
  }

  (quarters, stride)
}

// This many rows stay in the cache while each column is written to them.
const batch_size = 512

fn rows_of(
  stored: [Stored],
  ids: [Int],
  quarters: [Quarter],
  stride: Stride,
  size: Size,
) -> List<u64> {
  claim result.size == size * stride
  claim if is_plan(stored, ids, quarters, stride, size) {
    every at, word in result {
      word == packed_word(stored, ids, quarters, at / stride, at % stride, ids.size)
    }
  }

  var words = List.filled(size * stride, u64(0))
  words.parallel_chunks(batch_size * stride, (start, edit rows) => {
    invariant start >= words.size or start % stride == 0
    invariant if is_plan(stored, ids, quarters, stride, size) {
      every at in 0..min(start, words.size) {
        words[at] == packed_word(stored, ids, quarters, at / stride, at % stride, ids.size)
      }
    }

    first = start / stride

    for number, quarter in quarters {
      invariant if is_plan(stored, ids, quarters, stride, size) {
        every at, word in rows {
          word == packed_word(stored, ids, quarters, first + at / stride, at % stride, number)
        }
      }

      write_column(edit rows, stored[ids[number]], first, quarter, stride, size)
    }
  })

  words
}

// Writes a column into a batch of rows, which start with that of the record `first`.
inline fn write_column(
  edit rows: [u64],
  column: Stored,
  first: Int,
  quarter: Quarter,
  stride: Stride,
  _size: Size,
) {
  spec fits = column.has_size(_size)
    and quarter / 4 < stride
    and (old rows).size == min(batch_size, _size - first) * stride
  claim if fits {
    is_written(rows, old rows, column, first, quarter, stride, batch_size)
  }

  match column {
    :packed(_) => panic("a column is only packed once")
    :plain(values) => for at, value in values[first..].first_items(batch_size) {
      // Each pass writes one word of one row.
      invariant if fits {
        is_written(rows, old rows, column, first, quarter, stride, at)
      }

      rows[at * stride + quarter / 4] = value.bits()
    }
    :coded(coded) => for at, code in coded.codes[first..].first_items(batch_size) {
      invariant if fits {
        is_written(rows, old rows, column, first, quarter, stride, at)
      }

      rows[at * stride + quarter / 4] |= u64(code) << (16 * (quarter % 4))
    }
  }
}

pub fn Column.is_beside(self, other: Column) -> Bool { @table.id == other.table.id }

// Borrows what a loop needs to read a column.
pub type Reader { words: [u64], stride: Stride, quarter: Quarter, dictionary: [F64], codes: [u16] }
  claim are_copies(@codes, @words, @stride, @quarter)

pub spec fn Reader.stored(self, record: Int) -> F64 {
  value_in(@words, @stride, @quarter, @dictionary, record)
}

// Reads the column in the way that's quickest when it's wanted alone, which is from its own copy of
// its codes if it has one.
pub inline fn Column.reader(self) -> Reader {
  Reader {
    words: @table.words,
    stride: @table.stride,
    quarter: @quarter,
    dictionary: @dictionary,
    codes: @codes,
  }
}

// Always reads the table's rows, which is best when the other columns in them are wanted too.
pub inline fn Column.row_reader(self) -> Reader { Reader { ..@reader(), codes: @codes[..0] } }

pub fn Reader.reads_rows(self) -> Bool { @codes.is_empty() }

pub inline fn Reader.value(self, record: u32) -> F64 {
  claim identical(result, @stored(record))

  if @dictionary.is_empty() { @plain_value(record) } else { @dictionary[@code(record)] }
}

// Writes some records' values at the start of `out`.
pub inline fn Reader.read(self, records: [u32], edit out: [F64]) {
  claim records.size <= out.size
  claim every at, record in records { identical(out[at], @stored(record)) }

  edit values = out[..records.size]
  if @dictionary.is_empty() {
    for at, record in records { values[at] = @plain_value(record) }
  } else if @codes.is_empty() {
    for at, record in records { values[at] = @dictionary[@code(record)] }
  } else {
    for at, record in records { values[at] = @dictionary[@codes[record]] }
  }
}

inline fn Reader.plain_value(self, record: u32) -> F64 { F64.from_bits(@words[@place(record)]) }

inline fn Reader.code(self, record: u32) -> u16 {
  claim result == code_in(@words, @stride, @quarter, record)

  u16.wrap(@words[@place(record)] >> (16 * (@quarter % 4)))
}

pub inline fn Reader.prefetch(self, records: [u32]) {
  if @codes.is_empty() {
    for record in records { @words.prefetch(@place(record)) }
  } else {
    for record in records { @codes.prefetch(record) }
  }
}

inline fn Reader.place(self, record: u32) -> Int { Int(record) * @stride + @quarter / 4 }
