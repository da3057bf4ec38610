// The coordinates of the records that last entered or left the highlight, in every charted column.
//
// A caller nearly always asks for their positions next, one chart at a time. Gathering them
// together reads each record from memory once and takes each logarithm once, and it gives the
// charts' counts too. Columns never change, so what's kept here can't go out of date.

import masks
import ./chart as charts { Chart, Positions }
import ./highlight { Change }
import ./mask { Record }
import ./scale { Row, Scale, row_size }
import ./source { Source, SourceId }

// A change with more coordinates than this is worked out when it's asked for. That bounds the
// memory that's kept, at 8 bytes each, twice over, as each list keeps the room that it has had.
const max_coordinates = 1 << 22

// Each list of records is cut into up to this many pieces, so that cores can share the work.
const max_pieces = 8

// Fewer records than this aren't worth handing to another core.
const min_shared = 2048

// One source's coordinates for some records, with a bit for each that it can show. The last row is
// padded, and those bits are clear.
type Gathered { rows: List<Row> = [], shown: List<u64> = [] }

// One piece of each list, with an item for each source. Its lists are reused for the next change.
type Piece { entered: List<Gathered> = [], left: List<Gathered> = [] }

// Only the first `piece_count` pieces are in use.
pub type Recent {
  limit: Size,
  change: Change = Change {},
  sources: List<SourceId> = [],
  pieces: List<Piece> = [],
  piece_count: Size = 0,
}

pub fn Recent.new(limit: Size = max_coordinates) -> Recent { Recent { limit } }

// Gathers and keeps a change's coordinates, unless there are too many. Returns whether it did.
pub fn Recent.keep(edit self, change: Change, all_charts: Map<Text, Chart>) -> Bool {
  var sources = List<Source>()
  for _, chart in all_charts {
    if not sources.any(other => other.id() == chart.x.id()) { sources.push(chart.x) }
    if not sources.any(other => other.id() == chart.y.id()) { sources.push(chart.y) }
  }

  count = change.entered.size + change.left.size
  if count * sources.size > @limit { return false }

  @change = change
  @sources = sources.map(each_source => each_source.id())
  piece_count = min(count.ceil_div(4 * row_size), max_pieces)
  @piece_count = piece_count
  @pieces.grow_to(piece_count, Piece {})
  @pieces[..piece_count].parallel_each((number, edit piece) => {
    gather(sources, share_of(change.entered, number, piece_count), edit piece.entered)
    gather(sources, share_of(change.left, number, piece_count), edit piece.left)
  })

  true
}

// Each share but the last is a whole number of rows.
fn share_of(records: [Record], number: Int, count: Int) -> [Record] {
  rows = records.size.ceil_div(row_size)
  records.first_items(rows * (number + 1) / count * row_size)[rows * number / count * row_size..]
}

simd fn gather(sources: [Source], records: [Record], edit all: List<Gathered>) {
  row_count = records.size.ceil_div(row_size)
  all.grow_to(sources.size, Gathered {})
  for edit gathered in all {
    gathered.rows.clear()
    gathered.rows.reserve(row_count)
    gathered.shown.clear()
  }

  var row: Row = [1.0; row_size]
  cursors = source.cursors(sources, records)
  for number in 0..row_count {
    in_use = u64.max_value() >> max((number + 1) * row_size - records.size, 0)
    for at, cursor in cursors {
      cursor.read_row(number, edit row)
      all[at].rows.push(row)
      all[at].shown.push(in_use & masks.bitmask_x64(lane => row[lane].abs() <= F64.max_value()))
    }
  }
}

// One piece of a list, as a chart sees it.
data Part { x: read Gathered, y: read Gathered }

// Returns none if the chart uses a source that wasn't gathered.
fn Recent.parts(self, chart: Chart, is_entered: Bool) -> List<Part>? {
  (x, y) = (try @sources.find(chart.x.id()), try @sources.find(chart.y.id()))
  var parts = List<Part>()
  for piece in @pieces[..@piece_count] {
    all = if is_entered { piece.entered[..] } else { piece.left[..] }
    parts.push(Part { x: all[x], y: all[y] })
  }

  parts
}

// Returns how many more of the highlighted records a chart shows, after the change that was kept.
pub fn Recent.gain(self, chart: Chart) -> Int {
  if chart.shows_all() { return @change.gain() }
  entered = @parts(chart, is_entered: true) else panic("every chart's sources were gathered")
  left = @parts(chart, is_entered: false) else panic("every chart's sources were gathered")
  entered.sum(part => mask.overlap_of(part.x.shown, part.y.shown))
    - left.sum(part => mask.overlap_of(part.x.shown, part.y.shown))
}

// One of the four jobs that make an answer.
type Job {
  positions: Positions = Positions { records: [], xs: [], ys: [] },
  is_match: Bool = false,
}

// Returns the records' positions on a chart, if they're the ones that entered or those that left.
pub fn Recent.positions(self, chart: Chart, records: [Record]) -> Positions? {
  claim if result is not none { records == @change.entered or records == @change.left }

  is_entered = records.first() == @change.entered.first()
  kept = if is_entered { @change.entered[..] } else { @change.left[..] }
  if records.is_empty() or records.size != kept.size or records[0] != kept[0] { return none }
  parts = try @parts(chart, is_entered)

  // Each list is written by one core from start to end. Sharing a list would need it zeroed first,
  // and moving those zeros between cores takes longer than the work does. Meanwhile the fourth core
  // checks that the rest of the records are the ones that were kept.
  var jobs = [Job {}, Job {}, Job {}, Job {}]
  jobs[0].positions.xs.reserve_exact(kept.size)
  jobs[1].positions.ys.reserve_exact(kept.size)
  jobs[2].positions.records.reserve_exact(kept.size)
  jobs.parallel_chunks(if kept.size < min_shared { 4 } else { 1 }, (first, edit some_jobs) => {
    for at, edit job in some_jobs {
      edit lists = job.positions
      match first + at {
        0 => lists.xs = placed(parts, true, chart.view.x, lists.xs.take())
        1 => lists.ys = placed(parts, false, chart.view.y, lists.ys.take())
        2 if chart.shows_all() => lists.records.extend(kept)
        2 => lists.records = shown_records(parts, kept, lists.records.take())
        else => job.is_match = records == kept
      }
    }
  })

  if not jobs[3].is_match { return none }
  Positions {
    xs: jobs[0].positions.xs.take(),
    ys: jobs[1].positions.ys.take(),
    records: jobs[2].positions.records.take(),
  }
}

simd fn placed(parts: [Part], is_x: Bool, along: Scale, take list: List<F64>) -> List<F64> {
  var pixels = list, row: Row = [0.0; row_size]
  for Part { x, y } in parts {
    rows = if is_x { x.rows[..] } else { y.rows[..] }
    for number, coordinates in rows {
      // The rows are in another core's cache, and each line is asked for well ahead.
      later = rows[min(number + 4, rows.size - 1)]
      for line in 0..row_size / 8 {
        later.prefetch(8 * line)
        for k in 0..8 {
          row[8 * line + k] = scale.place(along, coordinates[8 * line + k])
        }
      }

      add_lanes(edit pixels, edit row, x.shown[number] & y.shown[number])
    }
  }

  pixels
}

simd fn shown_records(parts: [Part], records: [Record], take list: List<Record>) -> List<Record> {
  var shown = list, row = [Record(0); row_size], first = 0
  for Part { x, y } in parts {
    for number, lanes in x.shown {
      some_records = records[first..].first_items(row_size)
      row[..some_records.size].copy_from(some_records)
      add_lanes(edit shown, edit row, lanes & y.shown[number])
      first += row_size
    }
  }

  shown
}

// Appends the items of a row that have their bits set, and leaves the row in any state.
inline fn add_lanes<T: Plain>(edit list: List<T>, edit row: [T; row_size], lanes: u64) {
  if lanes == u64.max_value() {
    list.extend(row)
    return
  }

  // The items before the first gap are in place already.
  var count = masks.first_set_bit(~lanes)
  mask.each_bit(lanes & (lanes + 1), lane => {
    row[count] = row[lane]
    count += 1
  })

  list.extend(row[..count])
}
