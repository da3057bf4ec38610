// Stores columns side by side, so that one read from memory brings all of a record's values.
//
// A drag changes records that are scattered all over the columns, and each chart then needs theirs.

// A row this wide fills a line of the cache. More columns go in another table.
const max_stride = 8

// Each record has a row of `stride` words.
type Table { stride: Int where 1 <= it <= max_stride, words: List<u64> }

// One word of each row. No two of a dashboard's columns have the same `id`.
pub type Column { pub readonly id: Int, table: Frozen<Table>, word: Int where 0 <= it < max_stride }

// A column that isn't in a table yet.
pub type Loose { values: List<F64> }

pub fn Loose.new(take values: List<F64>) -> Loose { Loose { values } }

// Returns a column for each loose one, with ids from `first_id` on. They have `size` values each.
pub fn pack(loose: [Loose], size: Size, first_id: Int) -> List<Column> {
  var columns = List<Column>()
  for group in loose.chunks(max_stride) {
    table = Frozen.of(Table.of(group, size))
    for word in 0..group.size {
      columns.push(Column { id: first_id + columns.size, table, word })
    }
  }

  columns
}

// This many rows stay in the cache while each column is written to them.
const batch_size = 512

fn Table.of(group: [Loose], size: Size) -> Table {
  stride = group.size
  var words = List.filled(size * stride, u64(0))
  words.parallel_chunks(batch_size * stride, (first, edit rows) => {
    for word, column in group {
      for at, value in column.values[first / stride..].first_items(batch_size) {
        rows[at * stride + word] = value.bits()
      }
    }
  })

  Table { stride, words }
}

// Borrows what a loop needs to read a column.
pub type Reader {
  words: [u64],
  stride: Int where 1 <= it <= max_stride,
  word: Int where 0 <= it < max_stride,
}

pub inline fn Column.reader(self) -> Reader {
  Reader { words: @table.words, stride: @table.stride, word: @word }
}

pub inline fn Reader.value(self, record: u32) -> F64 { F64.from_bits(@words[@place(record)]) }

pub inline fn Reader.prefetch(self, record: u32) { @words.prefetch(@place(record)) }

inline fn Reader.place(self, record: u32) -> Int { Int(record) * @stride + @word }
