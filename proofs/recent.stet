// The terms and lemmas for proving that a kept change gives the right counts and positions.

part of recent

// A row of coordinates, with a bit for each that's shown, is that of the records from `first` on.
spec fn is_row_of(row: Row, lanes: u64, from: Source, records: [Record], first: Int) -> Bool {
  opaque

  first >= 0 and every lane in 0..row_size {
    if first + lane < records.size {
      has_bit(lanes, lane) == from.shows(records[first + lane])
        and from.has_coordinate(records[first + lane], row[lane])
    } else {
      not has_bit(lanes, lane)
    }
  }
}

spec fn Gathered.has_rows(self, from: Source, records: [Record], count: Int) -> Bool {
  @rows.size == count and @shown.size == count and every number in 0..count {
    is_row_of(@rows[number], @shown[number], from, records, row_size * number)
  }
}

spec fn Gathered.is_of(self, from: Source, records: [Record]) -> Bool {
  @has_rows(from, records, (records.size + row_size - 1) / row_size)
}

spec fn are_gathered(all: [Gathered], sources: [Source], records: [Record]) -> Bool {
  all.size >= sources.size and every at, from in sources { all[at].is_of(from, records) }
}

spec fn Piece.is_of(self, sources: [Source], change: Change, number: Int, count: Int) -> Bool {
  are_gathered(@entered, sources, share(change.entered, number, count))
    and are_gathered(@left, sources, share(change.left, number, count))
}

spec fn Part.is_of(self, chart: Chart, records: [Record]) -> Bool {
  @x.is_of(chart.x, records) and @y.is_of(chart.y, records)
}

spec fn are_parts(parts: [Part], chart: Chart, records: [Record]) -> Bool {
  (parts.size > 0 or records.size == 0) and every number, each_part in parts {
    each_part.is_of(chart, share(records, number, parts.size))
  }
}

// Where one of `count` shares of `size` records starts.
spec fn share_start(size: Int, number: Int, count: Int) -> Int {
  opaque

  require size >= 0
  claim 0 <= result <= size and (result % row_size == 0 or result == size)
  claim if number == 0 { result == 0 }
  claim if number == count and count > 0 { result == size }

  if number <= 0 or count <= 0 { return 0 }
  min((size + row_size - 1) / row_size * number / count * row_size, size)
}

spec fn share(records: [Record], number: Int, count: Int) -> [Record] {
  start = share_start(records.size, number, count)
  records[start..max(share_start(records.size, number + 1, count), start)]
}

proof fn one_more_share(chart: Chart, records: [Record], number: Int, count: Int) {
  require 0 <= number < count

  spec start = share_start(records.size, number, count)
  spec end = share_start(records.size, number + 1, count)
  claim start <= end and records[..end] == records[..start] + share(records, number, count)
  claim chart.shown_of(records[..end])
    == chart.shown_of(records[..start]) + chart.shown_of(share(records, number, count))
}

proof fn same_rows(gathered: Gathered, from: Source, other: Source, records: [Record]) {
  require gathered.is_of(from, records), from.kind == other.kind, from.column.is_like(other.column)
  claim gathered.is_of(other, records)

  prove every number in 0..gathered.rows.size {
    is_row_of(gathered.rows[number], gathered.shown[number], other, records, row_size * number)
  } by {
    unfold is_row_of(
      gathered.rows[number],
      gathered.shown[number],
      other,
      records,
      row_size * number,
    )
    unfold is_row_of(
      gathered.rows[number],
      gathered.shown[number],
      from,
      records,
      row_size * number,
    )
  }
}

// Those of a row's first `count` items that have their bits set.
spec fn picked<T: Exact>(row: [T], lanes: u64, count: Int) -> [T] {
  if not 0 < count <= row.size { return [] }
  if has_bit(lanes, count - 1) {
    picked(row, lanes, count - 1) + [row[count - 1]]
  } else {
    picked(row, lanes, count - 1)
  }
}

proof fn all_picked<T: Exact>(row: [T], lanes: u64, count: Int) {
  require 0 <= count <= row.size, every lane in 0..count { has_bit(lanes, lane) }
  claim identical(picked(row, lanes, count), row[..count])

  if count > 0 { all_picked(row, lanes, count - 1) }
}

proof fn none_picked<T: Exact>(row: [T], lanes: u64, from: Int, to: Int) {
  require 0 <= from <= to <= row.size, every lane in from..to { not has_bit(lanes, lane) }
  claim identical(picked(row, lanes, to), picked(row, lanes, from))

  if from < to { none_picked(row, lanes, from, to - 1) }
}

// A bit for each record of one row that the chart shows.
spec fn Part.lanes(self, number: Int) -> u64 {
  mask.word_at(@x.shown, number) & mask.word_at(@y.shown, number)
}

// What one more lane of a row adds to the records that a chart shows.
proof fn one_more_lane(each_part: Part, chart: Chart, records: [Record], number: Int, lane: Int) {
  require each_part.is_of(chart, records), 0 <= number < each_part.x.rows.size, 0 <= lane < row_size

  spec at = row_size * number + lane
  spec before = chart.shown_of(records[..min(at, records.size)])
  spec after = chart.shown_of(records[..min(at + 1, records.size)])
  claim if has_bit(each_part.lanes(number), lane) {
    at < records.size
      and after == before + [records[at]]
      and chart.x.has_coordinate(records[at], each_part.x.rows[number][lane])
      and chart.y.has_coordinate(records[at], each_part.y.rows[number][lane])
  } else {
    after == before
  }

  prove has_bit(each_part.lanes(number), lane) == (at < records.size and chart.shows(records[at]))
}

proof fn picked_records(
  row: [Record],
  each_part: Part,
  chart: Chart,
  records: [Record],
  number: Int,
  count: Int,
) {
  spec first = row_size * number

  require each_part.is_of(chart, records),
    0 <= number < each_part.x.rows.size,
    0 <= count <= row_size
  require row.size == row_size,
    every lane in 0..min(row_size, records.size - first) { row[lane] == records[first + lane] }

  claim chart.shown_of(records[..min(first + count, records.size)])
    == chart.shown_of(records[..first]) + picked(row, each_part.lanes(number), count)

  if count > 0 {
    picked_records(row, each_part, chart, records, number, count - 1)
    one_more_lane(each_part, chart, records, number, count - 1)
  }
}

proof fn lane_count(each_part: Part, chart: Chart, records: [Record], number: Int, lane: Int) {
  require each_part.is_of(chart, records),
    0 <= number < each_part.x.rows.size,
    0 <= lane <= row_size

  spec lanes = each_part.lanes(number)
  claim chart.shown_of(records[..min(row_size * number + lane, records.size)]).size
      + mask.bits_from(lanes, lane).count_ones()
    == chart.shown_of(records[..row_size * number]).size + lanes.count_ones()

  if lane > 0 {
    lane_count(each_part, chart, records, number, lane - 1)
    one_more_lane(each_part, chart, records, number, lane - 1)
    one_lane_fewer(lanes, lane - 1)
  }
}

proof fn one_lane_fewer(lanes: u64, lane: Int) {
  require 0 <= lane < 64
  claim mask.bits_from(lanes, lane).count_ones()
    == mask.bits_from(lanes, lane + 1).count_ones() + Int(has_bit(lanes, lane))
}

proof fn part_count(each_part: Part, chart: Chart, records: [Record], rows: Int) {
  require each_part.is_of(chart, records), 0 <= rows <= each_part.x.rows.size
  claim mask.count_in(mask.shared(each_part.x.shown, each_part.y.shown)[..rows])
    == chart.shown_of(records[..min(row_size * rows, records.size)]).size

  if rows > 0 {
    part_count(each_part, chart, records, rows - 1)
    lane_count(each_part, chart, records, rows - 1, row_size)
  }
}

spec fn is_on_axis(pixel: F64, chart: Chart, direction: Direction, record: Int) -> Bool {
  if direction == :x {
    charts.is_pixel(pixel, chart.view.x, chart.x, record)
  } else {
    charts.is_pixel(pixel, chart.view.y, chart.y, record)
  }
}

spec fn line_up(pixels: [F64], chart: Chart, direction: Direction, records: [Record]) -> Bool {
  pixels.size == records.size
    and every at, record in records { is_on_axis(pixels[at], chart, direction, record) }
}

spec fn Part.is_placed(self, row: Row, chart: Chart, direction: Direction, number: Int) -> Bool {
  (along, rows) = if direction == :x { (chart.view.x, @x.rows) } else { (chart.view.y, @y.rows) }
  0 <= number < rows.size
    and every lane, pixel in row { identical(pixel, scale.place(along, rows[number][lane])) }
}

proof fn picked_pixels(
  pixels: [F64],
  row: Row,
  each_part: Part,
  chart: Chart,
  direction: Direction,
  earlier: [Record],
  records: [Record],
  number: Int,
  count: Int,
) {
  spec first = row_size * number

  require each_part.is_of(chart, records),
    each_part.is_placed(row, chart, direction, number),
    0 <= count <= row_size
  require line_up(pixels, chart, direction, earlier + chart.shown_of(records[..first]))

  claim line_up(
    pixels + picked(row, each_part.lanes(number), count),
    chart,
    direction,
    earlier + chart.shown_of(records[..min(first + count, records.size)]),
  )

  if count > 0 {
    lane = count - 1
    picked_pixels(pixels, row, each_part, chart, direction, earlier, records, number, lane)
    one_more_lane(each_part, chart, records, number, lane)
    if has_bit(each_part.lanes(number), lane) {
      charts.placed_coordinate(
        chart.view.x,
        chart.x,
        records[first + lane],
        each_part.x.rows[number][lane],
      )
      charts.placed_coordinate(
        chart.view.y,
        chart.y,
        records[first + lane],
        each_part.y.rows[number][lane],
      )
    }
  }
}

spec fn Job.is_fresh(self) -> Bool {
  if self is :records(list) { list.is_empty() }
}

// The two are the same job, however far each has got.
spec fn Job.is_like(self, other: Job) -> Bool {
  match self {
    :pixels(direction, _) => other is :pixels(same, _) and same == direction
    :records(_) => other is :records(_)
    :comparison(_) => other is :comparison(_)
  }
}

spec fn Job.is_done(self, chart: Chart, kept: [Record], asked: [Record]) -> Bool {
  match self {
    :pixels(direction, list) => line_up(list, chart, direction, chart.shown_of(kept))
    :records(list) => list == chart.shown_of(kept)
    :comparison(is_match) => is_match == (asked == kept)
  }
}
