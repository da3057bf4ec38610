// The coordinates of the records that last entered or left the highlight, in every charted column.
//
// A caller nearly always asks for their positions next, one chart at a time. Gathering them
// together reads each record from memory once and takes each logarithm once. Columns never change,
// so what's kept here can't go out of date.

part proofs/recent

import masks
import ./chart as charts { Chart, Positions }
import ./highlight { Change }
import ./mask { Record }
import ./scale { Row, Scale, row_size }
import ./source { Source }

// A change with more coordinates than this is worked out when it's asked for. That bounds the
// memory that's kept, at 8 bytes each, twice over, as each list keeps the room that it has had.
const max_coordinates = 1 << 22

// Each list of records is cut into up to this many pieces, so that cores can share the work.
const max_pieces = 8

// Fewer records than this aren't worth handing to another core.
const min_shared = 2048

// One source's coordinates for some records, with a bit for each that it can show. The last row is
// padded, and those bits are clear.
type Gathered { rows: List<Row> = [], shown: List<u64> = [] }

// One piece of each list, with an item for each source. Its lists are reused for the next change.
type Piece { entered: List<Gathered> = [], left: List<Gathered> = [] }

// Only the first `piece_count` pieces are in use.
pub type Recent {
  limit: Size,
  pub readonly change: Change = Change {},
  pub readonly sources: List<Source> = [],
  pieces: List<Piece> = [],
  piece_count: Size = 0,
}
  // What's kept is the change's coordinates, and nothing is left over from an earlier one.
  claim @piece_count <= @pieces.size
  claim @piece_count > 0 or (@change.entered.is_empty() and @change.left.is_empty())
  claim every number in 0..@piece_count {
    @pieces[number].is_of(@sources, @change, number, @piece_count)
  }

  // It's within its limit, even with no sources.
  claim (@change.entered.size + @change.left.size) * max(@sources.size, 1) <= @limit

// It won't take another column for one of the chart's.
pub spec fn Recent.agrees_with(self, chart: Chart) -> Bool {
  every kept in @sources { kept.agrees_with(chart.x) and kept.agrees_with(chart.y) }
}

pub fn Recent.new(limit: Size = max_coordinates) -> Recent { Recent { limit } }

pub spec fn are_charted(sources: [Source], all_charts: Map<Text, Chart>) -> Bool {
  every kept in sources {
    any _, chart in all_charts { identical(kept, chart.x) or identical(kept, chart.y) }
  }
}

// Gathers and keeps a change's coordinates, unless there are too many. Returns whether it did. An
// empty change isn't kept either, so the one before it can still be asked about.
internal fn Recent.keep(edit self, change: Change, all_charts: Map<Text, Chart>) -> Bool {
  claim if result {
    @change == change and are_charted(@sources, all_charts)
  } else {
    identical(self, old self)
  }

  if change.is_empty() { return false }

  var sources = List<Source>()
  for _, chart in all_charts {
    if not sources.any(other => other.id() == chart.x.id()) { sources.push(chart.x) }
    if not sources.any(other => other.id() == chart.y.id()) { sources.push(chart.y) }
  }

  count = change.entered.size + change.left.size
  if count * max(sources.size, 1) > @limit { return false }

  // The lists' room suits one number of sources. Under several, it would add up beyond the limit.
  if sources.size != @sources.size { @pieces.clear() }
  @change = change
  piece_count = min(count.ceil_div(4 * row_size), max_pieces)
  @piece_count = piece_count
  @pieces.grow_to(piece_count, Piece {})
  @pieces[..piece_count].parallel_each((number, edit piece) => {
    invariant every done in 0..number { @pieces[done].is_of(sources, change, done, piece_count) }

    gather(sources, share_of(change.entered, number, piece_count), edit piece.entered)
    gather(sources, share_of(change.left, number, piece_count), edit piece.left)
  })

  @sources = sources
  true
}

// Each share but the last is a whole number of rows.
fn share_of(records: [Record], number: Int, count: Int) -> [Record] {
  claim if 0 <= number < count { result == share(records, number, count) }

  rows = records.size.ceil_div(row_size)
  records.first_items(rows * (number + 1) / count * row_size)[rows * number / count * row_size..]
}

simd fn gather(sources: [Source], records: [Record], edit all: List<Gathered>) {
  claim are_gathered(all, sources, records)

  row_count = records.size.ceil_div(row_size)
  all.grow_to(sources.size, Gathered {})
  for edit gathered in all {
    gathered.rows.clear()
    gathered.rows.reserve(row_count)
    gathered.shown.clear()
  }

  var row: Row = [1.0; row_size]
  cursors = source.cursors(sources, records)
  for number in 0..row_count {
    invariant every k, from in sources { all[k].has_rows(from, records, number) }

    in_use = scale.first_lanes(min(records.size - number * row_size, row_size))
    for at, cursor in cursors {
      lanes = in_use & cursor.read_row(number, edit row)
      prove is_row_of(row, lanes, sources[at], records, row_size * number)

      all[at].rows.push(row)
      all[at].shown.push(lanes)
    }
  }
}

// One piece of a list, as a chart sees it.
data Part { x: read Gathered, y: read Gathered }

// Returns none if the chart uses a source that wasn't gathered.
fn Recent.parts(self, chart: Chart, is_entered: Bool) -> List<Part>? {
  spec records = if is_entered { @change.entered } else { @change.left }
  proved require @agrees_with(chart)
  claim if result is some(parts) { are_parts(parts, chart, records) }

  x = try @sources.find_where(kept => kept.id() == chart.x.id())
  y = try @sources.find_where(kept => kept.id() == chart.y.id())
  var parts = List<Part>()
  for number, piece in @pieces[..@piece_count] {
    invariant parts.size == number
    invariant every done, each_part in parts {
      each_part.is_of(chart, share(records, done, @piece_count))
    }

    all = if is_entered { piece.entered[..] } else { piece.left[..] }

    // What was gathered for a source with the same id serves for each of the chart's.
    proof {
      same_rows(all[x], @sources[x], chart.x, share(records, number, @piece_count))
      same_rows(all[y], @sources[y], chart.y, share(records, number, @piece_count))
    }

    parts.push(Part { x: all[x], y: all[y] })
  }

  parts
}

// Returns how many more of the highlighted records a chart shows, after the change that was kept.
internal fn Recent.gain(self, chart: Chart) -> Int {
  proved require @agrees_with(chart) and @change.is_below(chart.size)
  claim result == chart.shown_of(@change.entered).size - chart.shown_of(@change.left).size

  proof charts.all_are_shown(chart, @change.entered)
  proof charts.all_are_shown(chart, @change.left)
  if chart.shows_all() { return @change.gain() }
  entered = @parts(chart, is_entered: true) else panic("every chart's sources were gathered")
  left = @parts(chart, is_entered: false) else panic("every chart's sources were gathered")
  shown_count(entered, chart, @change.entered) - shown_count(left, chart, @change.left)
}

fn shown_count(parts: [Part], _chart: Chart, _records: [Record]) -> Int {
  proved require are_parts(parts, _chart, _records)
  claim result == _chart.shown_of(_records).size

  var count = 0
  for number, part in parts {
    invariant count
      == _chart.shown_of(_records[..share_start(_records.size, number, parts.size)]).size

    proof one_more_share(_chart, _records, number, parts.size)
    proof part_count(part, _chart, share(_records, number, parts.size), part.x.shown.size)
    count += mask.overlap_of(part.x.shown, part.y.shown)
  }

  count
}

type Direction = x | y

// The work of answering `positions`, which cores can do side by side. Three jobs each fill one of
// the answer's lists, and the comparison finds whether the records are the ones that were kept.
type Job = pixels(Direction, List<F64>) | records(List<Record>) | comparison(Bool)

// Returns the records' positions on a chart, if they're the ones that entered or those that left.
internal fn Recent.positions(self, chart: Chart, records: [Record]) -> Positions? {
  proved require @agrees_with(chart) and @change.is_below(chart.size)
  claim if result is not none { records == @change.entered or records == @change.left }
  claim if result is some(found) {
    found.records == chart.shown_of(records) and chart.draws(found.records, found.xs, found.ys)
  }

  is_entered = records.first() == @change.entered.first()
  kept = if is_entered { @change.entered[..] } else { @change.left[..] }
  if records.is_empty() or records.size != kept.size or records[0] != kept[0] { return none }
  parts = try @parts(chart, is_entered)

  // Each list is written by one core from start to end. Sharing a list would need it zeroed first,
  // and moving those zeros between cores takes longer than the work does.
  var jobs: [Job; 4] = [
    :pixels(:x, with_room(kept.size)),
    :pixels(:y, with_room(kept.size)),
    :records(with_room(kept.size)),
    :comparison(false),
  ]

  spec planned = jobs
  jobs_per_core = if kept.size < min_shared { jobs.size } else { 1 }
  jobs.parallel_chunks(jobs_per_core, (first, edit some_jobs) => {
    invariant every number, job in jobs { job.is_like(planned[number]) }
    invariant every number, job in jobs {
      if number < first { job.is_done(chart, kept, records) } else { job.is_fresh() }
    }

    for edit job in some_jobs { job.run(parts, chart, kept, records) }
  })

  answer_of(jobs)
}

// Puts the finished jobs' lists together, unless the comparison failed.
fn answer_of(take jobs: [Job; 4]) -> Positions? {
  claim if result is some(found)
      and old jobs is [:pixels(:x, xs), :pixels(:y, ys), :records(shown), :comparison(is_match)] {
    is_match and identical(found.xs, xs) and identical(found.ys, ys) and found.records == shown
  }

  var found = Positions { records: [], xs: [], ys: [] }
  for edit job in jobs {
    match edit job {
      :pixels(:x, list) => found.xs = list.take()
      :pixels(:y, list) => found.ys = list.take()
      :records(list) => found.records = list.take()
      :comparison(is_match) => if not is_match { return none }
    }
  }

  found
}

fn with_room<T: Plain>(size: Size) -> List<T> {
  var list = List<T>()
  list.reserve_exact(size)
  list
}

fn Job.run(edit self, parts: [Part], chart: Chart, kept: [Record], asked: [Record]) {
  proved require @is_fresh() and are_parts(parts, chart, kept)
  proved require every record in kept { record < chart.size }
  claim @is_done(chart, kept, asked) and @is_like(old self)

  proof charts.all_are_shown(chart, kept)
  match edit self {
    :pixels(direction, list) => list = placed(parts, chart, direction, list.take(), kept)
    :records(list) if chart.shows_all() => list.extend(kept)
    :records(list) => list = shown_records(parts, kept, list.take(), chart)
    :comparison(is_match) => is_match = asked == kept
  }
}

// Fills a list, which has room for them, with the x or y pixels of the records that the chart
// shows.
simd fn placed(
  parts: [Part],
  chart: Chart,
  direction: Direction,
  take list: List<F64>,
  _records: [Record],
) -> List<F64> {
  proved require are_parts(parts, chart, _records)
  claim line_up(result, chart, direction, chart.shown_of(_records))

  along = if direction == :x { chart.view.x } else { chart.view.y }
  var pixels = list, row: Row = [0.0; row_size]
  pixels.clear()
  for at, Part { x, y } in parts {
    spec start = share_start(_records.size, at, parts.size)
    spec earlier = chart.shown_of(_records[..start])

    invariant line_up(pixels, chart, direction, earlier)

    spec own = share(_records, at, parts.size)
    proof one_more_share(chart, _records, at, parts.size)
    rows = if direction == :x { x.rows[..] } else { y.rows[..] }
    for number, coordinates in rows {
      invariant line_up(
        pixels,
        chart,
        direction,
        earlier + chart.shown_of(own[..min(row_size * number, own.size)]),
      )

      place_ahead(along, coordinates, rows[min(number + 4, rows.size - 1)], edit row)
      proof picked_pixels(pixels, row, parts[at], chart, direction, earlier, own, number, row_size)
      add_lanes(edit pixels, edit row, x.shown[number] & y.shown[number])
    }
  }

  pixels
}

// The rows are in another core's cache, so each line is asked for well ahead, in a `later` one.
inline fn place_ahead(along: Scale, coordinates: Row, later: Row, edit row: Row) {
  claim every lane, pixel in row { identical(pixel, scale.place(along, coordinates[lane])) }

  for line in 0..row_size / 8 {
    later.prefetch(8 * line)
    for k in 0..8 {
      row[8 * line + k] = scale.place(along, coordinates[8 * line + k])
    }
  }
}

simd fn shown_records(
  parts: [Part],
  records: [Record],
  take list: List<Record>,
  _chart: Chart,
) -> List<Record> {
  proved require are_parts(parts, _chart, records)
  claim result == old list + _chart.shown_of(records)

  var shown = list, row = [Record(0); row_size], first = 0
  for at, Part { x, y } in parts {
    spec start = share_start(records.size, at, parts.size)

    invariant first >= 0
      and min(first, records.size) == start
      and shown == old list + _chart.shown_of(records[..start])

    spec own = share(records, at, parts.size)
    spec start_first = first
    proof one_more_share(_chart, records, at, parts.size)
    for number, lanes in x.shown {
      invariant first == start_first + row_size * number
      invariant shown
        == old list
          + _chart.shown_of(records[..start])
          + _chart.shown_of(own[..min(row_size * number, own.size)])

      some_records = records[first..].first_items(row_size)
      row[..some_records.size].copy_from(some_records)

      proof picked_records(row, parts[at], _chart, own, number, row_size)
      add_lanes(edit shown, edit row, lanes & y.shown[number])
      first += row_size
    }
  }

  shown
}

// Appends the items of a row that have their bits set, and leaves the row in any state.
inline fn add_lanes<T: Plain>(edit list: List<T>, edit row: [T; row_size], lanes: u64) {
  claim identical(list, old list + picked(old row, lanes, row_size))

  if lanes == u64.max_value() {
    proof all_picked(row, lanes, row_size)
    list.extend(row)
    return
  }

  // The items before the first gap are in place already.
  var count = masks.first_set_bit(~lanes)
  proof all_picked(row, lanes, count)
  spec gap = count
  spec var done = count
  prove every k in 0..64 {
    has_bit(lanes & (lanes + 1), k) == (k >= gap and has_bit(lanes, k))
  }

  mask.each_bit(lanes & (lanes + 1), lane => {
    invariant 0 <= count <= done <= lane
      and done >= gap
      and every k in done..lane { not has_bit(lanes, k) }
    invariant identical(row[..count], picked(old row, lanes, done))
    invariant every k in done..row_size { identical(row[k], (old row)[k]) }

    proof none_picked(old row, lanes, done, lane)
    row[count] = row[lane]
    count += 1
    spec done = lane + 1
  })

  proof none_picked(old row, lanes, done, row_size)
  list.extend(row[..count])
}
