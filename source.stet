// Reads a column's values the way that a kind of scale sees them.

import ./mask { Record }
import ./scale { Kind, Row, Scale, row_size }
import ./table { Column }

// A column, and the kind of scale that it's drawn with.
pub data Source { column: Column, kind: Kind }

pub fn Source.is_same(self, other: Source) -> Bool {
  @column.id == other.column.id and @kind == other.kind
}

// Finds some records' coordinates. Just those that the kind of scale can't show aren't finite.
pub simd fn Source.read_coordinates(self, records: [Record], edit coordinates: [F64]) {
  @read(records, edit coordinates, value => value)
}

// Finds the pixels of some records, which the scale must be able to show.
pub simd fn Source.read_pixels(self, along: Scale, records: [Record], edit pixels: [F64]) {
  @read(records, edit pixels, coordinate => scale.place(along, coordinate))
}

// About this many reads can be on their way from memory at once.
const lookahead = 48

inline fn Source.read(self, records: [Record], edit out: [F64], finish: fn(F64) -> F64) {
  require out.size == records.size

  values = @column.reader()
  for record in records.first_items(lookahead) { values.prefetch(record) }
  var row: Row = [1.0; row_size]
  for number in 0..records.size.ceil_div(row_size) {
    at = number * row_size
    if at + lookahead + row_size <= records.size {
      for record in records[at + lookahead..][..row_size] { values.prefetch(record) }
    }

    part = records.chunk_up_to(number, row_size)
    for lane, record in part { row[lane] = values.value(record) }
    scale.transform_row(@kind, edit row)
    for lane in 0..row_size { row[lane] = finish(row[lane]) }
    scale.store_row(row, edit out.chunk_up_to(number, row_size))
  }
}
