// Reads a column's values the way that a kind of scale sees them.

import ./mask { Record }
import ./scale { Kind, Row, row_size }
import ./table { Column, Reader }

// A column, and the kind of scale that it's drawn with.
pub data Source { column: Column, kind: Kind }

// The coordinate is the record's, unless the source can't show it.
pub spec fn Source.has_coordinate(self, record: Int, coordinate: F64) -> Bool {
  if @shows(record) {
    identical(coordinate, @kind.transform(@column.value(record)))
  }
}

pub spec fn Source.shows(self, record: Int) -> Bool { @kind.can_show(@column.value(record)) }

// Two sources of a dashboard have the same coordinates if they have the same id.
pub data SourceId { column: Int, kind: Kind }

pub fn Source.id(self) -> SourceId { SourceId { column: @column.id, kind: @kind } }

// If the two have the same id, they do have the same coordinates.
pub spec fn Source.agrees_with(self, other: Source) -> Bool {
  if @column.id == other.column.id { @column.is_like(other.column) }
}

// Reads one source's coordinates for a list of records, a row at a time. It also prefetches the
// lanes from `first_lane` up to `end_lane` of the next row.
pub type Cursor { values: Reader, kind: Kind, records: [Record], first_lane: Int, end_lane: Int }

// Returns a cursor for each source, to be read in turn. Those in one table share its prefetching,
// so that memory is kept busy while each of them computes.
pub fn cursors(sources: [Source], records: [Record]) -> List<Cursor> {
  claim result.size == sources.size
  claim every at, cursor in result { cursor.reads(sources[at], records) }

  var all = List<Cursor>()
  for at, source in sources {
    turn = sources[..at].count(other => other.column.is_beside(source.column))
    turns = sources.count(other => other.column.is_beside(source.column))
    all.push(Cursor.new(source.column.row_reader(), source.kind, records, turn, turns))
  }

  all
}

fn Cursor.new(values: Reader, kind: Kind, records: [Record], turn: Int, turns: Int) -> Cursor {
  (first_lane, end_lane) = (row_size * turn / turns, row_size * (turn + 1) / turns)
  Cursor { values, kind, records, first_lane, end_lane }
}

// Returns a bit for each coordinate that the kind of scale can show. The other lanes, and any that
// are past the end of the records, hold nothing of use.
pub inline fn Cursor.read_row(self, number: Int, edit row: Row) -> ignorable u64 {
  spec first = number * row_size
  claim number >= 0 and every lane in 0..min(row_size, @records.size - first) {
    has_bit(result, lane) == @kind.can_show(@values.stored(@records[first + lane]))
      and if has_bit(result, lane) {
        identical(row[lane], @kind.transform(@values.stored(@records[first + lane])))
      }
  }

  if number == 0 { @prefetch(0) }
  @prefetch(number + 1)
  @values.read(@records.chunk_up_to(number, row_size), edit row)
  lanes = scale.showable(@kind, row)
  scale.transform_row(@kind, edit row)
  lanes
}

pub spec fn Cursor.reads(self, source: Source, records: [Record]) -> Bool {
  @kind == source.kind and @records == records and identical(@values, source.column.row_reader())
}

inline fn Cursor.prefetch(self, number: Int) {
  first = number * row_size
  if first + @first_lane >= @records.size { return }
  @values.prefetch(@records.first_items(first + @end_lane)[first + @first_lane..])
}

// Passes each row of some records' x and y coordinates to `visit`, with the position of its first.
// Both sources have to be able to show all of the records.
pub inline fn each_row(
  x: Source,
  y: Source,
  records: [Record],
  visit: fn(Int, edit Row, edit Row),
) {
  var xs: Row = [1.0; row_size], ys: Row = [1.0; row_size]
  is_same = x.id() == y.id()
  (x_values, y_values) = (x.column.reader(), y.column.reader())
  is_shared =
    not is_same and x.column.is_beside(y.column) and x_values.reads_rows() and y_values.reads_rows()
  turns = if is_shared { 2 } else { 1 }
  x_cursor = Cursor.new(x_values, x.kind, records, 0, turns)
  y_cursor = Cursor.new(y_values, y.kind, records, turns - 1, turns)
  for number in 0..records.size.ceil_div(row_size) {
    x_cursor.read_row(number, edit xs)
    if is_same { ys = copy xs } else { y_cursor.read_row(number, edit ys) }
    visit(number * row_size, edit xs, edit ys)
  }
}
