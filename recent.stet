// The positions, on every chart, of the records that last entered or left the highlight.
//
// A caller nearly always asks for these next, one chart at a time. Finding them all together reads
// each record from memory once and takes each logarithm once, and it gives the charts' counts too.

import ./chart as charts { Chart, Positions }
import ./source { Source }
import ./highlight { Change }
import ./mask { Record }
import ./scale { Row, Scale, row_size }

// This bounds the memory that's kept, at 20 bytes each. A larger change is worked out when asked.
const max_positions = 1 << 21

// Each list of records is cut into up to this many pieces, so that cores can share the work.
const max_pieces = 8

// A batch's coordinates stay in the cache while each chart places them.
const batch_size = 256

// One piece of each list, with an item for each chart. Its lists are reused for the next change.
type Piece { entered: List<Positions> = [], left: List<Positions> = [] }

// Only the first `piece_count` pieces are in use.
pub type Recent {
  limit: Size,
  change: Change = Change {},
  chart_names: List<Text> = [],
  pieces: List<Piece> = [],
  piece_count: Size = 0,
}

pub fn Recent.new(limit: Size = max_positions) -> Recent { Recent { limit } }

// Call this when a chart's positions change, or its name could come to mean another chart.
pub fn Recent.forget(edit self) { self = Recent.new(@limit) }

// The different sources that some charts have, and which two of them each chart uses.
type Plan { sources: List<Source> = [], uses: List<Use> = [] }
type Use { chart: read Chart, x: Int, y: Int }

fn Plan.number_of(edit self, source: Source) -> Int {
  if @sources.find_where(other => other.is_same(source)) is some(number) { return number }
  @sources.push(source)
  @sources.size - 1
}

// Finds and keeps a change's positions. Returns false, and keeps none, if there are too many.
pub fn Recent.keep(edit self, change: Change, all_charts: Map<Text, Chart>) -> Bool {
  count = change.entered.size + change.left.size
  if count * all_charts.size > @limit {
    @chart_names.clear()
    return false
  }

  var plan = Plan {}
  for _, chart in all_charts {
    (x, y) = (plan.number_of(chart.x), plan.number_of(chart.y))
    plan.uses.push(Use { chart, x, y })
  }

  @change = change
  @chart_names = all_charts.keys()
  piece_count = min(count.ceil_div(batch_size), max_pieces)
  @piece_count = piece_count
  @pieces.grow_to(piece_count, Piece {})
  @pieces[..piece_count].parallel_each((number, edit piece) => {
    find_positions(plan, share_of(change.entered, number, piece_count), edit piece.entered)
    find_positions(plan, share_of(change.left, number, piece_count), edit piece.left)
  })

  true
}

fn share_of(records: [Record], number: Int, count: Int) -> [Record] {
  records[records.size * number / count..records.size * (number + 1) / count]
}

fn find_positions(plan: Plan, records: [Record], edit found: List<Positions>) {
  found.grow_to(plan.uses.size, Positions { records: [], xs: [], ys: [] })
  for edit positions in found {
    positions.records.clear()
    positions.xs.clear()
    positions.ys.clear()
  }

  var coordinates = List.filled(plan.sources.size, [0.0; batch_size])
  for batch in records.chunks(batch_size) {
    for number, source in plan.sources {
      source.read_coordinates(batch, edit coordinates[number][..batch.size])
    }

    for number, Use { chart, x, y } in plan.uses {
      add_batch(chart, batch, coordinates[x], coordinates[y], edit found[number])
    }
  }
}

type Batch = [F64; batch_size]

// The records are left out if the chart shows all of them, and so are the ys if it has one axis.
simd fn add_batch(chart: Chart, records: [Record], xs: Batch, ys: Batch, edit found: Positions) {
  require records.size <= batch_size

  if chart.shows_all() {
    add_pixels(chart, xs, ys, records.size, edit found)
    return
  }

  var shown = [Record(0); batch_size], shown_xs = [0.0; batch_size], shown_ys = [0.0; batch_size]
  var count = 0
  for at, record in records {
    (shown[count], shown_xs[count], shown_ys[count]) = (record, xs[at], ys[at])
    count += Int((xs[at].abs() <= F64.max_value()) & (ys[at].abs() <= F64.max_value()))
  }

  found.records.extend(shown[..count])
  add_pixels(chart, shown_xs, shown_ys, count, edit found)
}

inline fn add_pixels(chart: Chart, xs: Batch, ys: Batch, count: Int, edit found: Positions) {
  add_placed(chart.view.x, xs, count, edit found.xs)
  if not chart.has_one_axis() { add_placed(chart.view.y, ys, count, edit found.ys) }
}

inline fn add_placed(along: Scale, coordinates: Batch, count: Int, edit pixels: List<F64>) {
  var row: Row = [0.0; row_size]
  end = pixels.size + count
  for number in 0..count.ceil_div(row_size) {
    part = coordinates.chunk(number, row_size)
    for lane in 0..row_size { row[lane] = scale.place(along, part[lane]) }
    pixels.extend(row)
  }

  pixels.truncate(end)
}

// Returns how many more of the highlighted records a chart shows, after the change that was kept.
pub fn Recent.gain(self, name: Str) -> Int {
  number = @chart_names.find_where(other => other == name) else panic("every chart was kept")
  @pieces[..@piece_count].sum(piece => piece.entered[number].xs.size - piece.left[number].xs.size)
}

// Returns the records' positions on a chart, if they're the ones that entered or the ones that
// left.
pub fn Recent.positions(self, name: Str, chart: Chart, records: [Record]) -> Positions? {
  number = try @chart_names.find_where(other => other == name)
  is_entered = records == @change.entered
  if not is_entered and records != @change.left { return none }

  var all = Positions { records: [], xs: [], ys: [] }
  all.records.reserve_exact(records.size)
  all.xs.reserve_exact(records.size)
  all.ys.reserve_exact(records.size)
  for piece in @pieces[..@piece_count] {
    part = if is_entered { piece.entered[number] } else { piece.left[number] }
    all.records.extend(part.records)
    all.xs.extend(part.xs)
    all.ys.extend(part.ys)
  }

  if chart.shows_all() { all.records.extend(records) }
  if chart.has_one_axis() { all.ys.extend(all.xs) }
  all
}
