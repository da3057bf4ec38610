// Which of a histogram's groups each record is in. The groups are its bins, then one for the
// records that are outside those, and then one for the records that its chart can't show.

import masks
import parallel
import ./chart as charts { Chart }
import ./grid as grids { Grid }
import ./mask { Mask, Record, has_record }
import ./source { Source }
import ./table { Reader }

// Each record's group. Only a histogram with very many bins needs the wide numbers.
pub type Groups = narrow(List<u16>) | wide(List<u32>)

pub spec fn Groups.list(self) -> [Int] {
  match self {
    :narrow(numbers) => numbers.map(number => Int(number))
    :wide(numbers) => numbers.map(number => Int(number))
  }
}

pub spec fn Groups.are_of(self, x: Source, y: Source, size: Int, grid: Grid) -> Bool {
  opaque

  @list().size == size and every record, group in @list() { is_group_of(group, record, x, y, grid) }
}

// A record is in a bin just if the chart shows it and the bin holds its values. So no other does.
spec fn is_group_of(group: Int, record: Int, x: Source, y: Source, grid: Grid) -> Bool {
  if x.shows(record) and y.shows(record) {
    0 <= group <= grid.bin_count and every bin in 0..grid.bin_count {
      (group == bin) == grid.holds(bin, x.column.value(record), y.column.value(record))
    }
  } else {
    group == grid.bin_count + 1
  }
}

pub fn Groups.new(chart: Chart, grid: Grid) -> Groups {
  claim result.are_of(chart.x, chart.y, chart.size, grid)

  (xs, ys) = (chart.x.column.reader(), chart.y.column.reader())
  if grid.bin_count + 1 <= u16.max_value() {
    :narrow(
      parallel.filled_by(chart.size, at => u16(find_group(Record(at), chart.shown, xs, ys, grid)))
    )
  } else {
    :wide(
      parallel.filled_by(chart.size, at => u32(find_group(Record(at), chart.shown, xs, ys, grid)))
    )
  }
}

inline fn find_group(record: Record, shown: Mask, xs: Reader, ys: Reader, grid: Grid) -> Int {
  if not shown.has(record) { return grid.bin_count + 1 }
  grid.bin_of(xs.value(record), ys.value(record)) else grid.bin_count
}

pub fn Groups.size(self) -> Size {
  claim result == @list().size

  match self {
    :narrow(numbers) => numbers.size
    :wide(numbers) => numbers.size
  }
}

pub inline fn Groups.of(self, record: Int) -> Int {
  claim 0 <= record < @list().size and result == @list()[record]

  match self {
    :narrow(numbers) => numbers[record]
    :wide(numbers) => numbers[record]
  }
}

// A drag's records are scattered, so these reads are most of what it costs to count them.
pub fn Groups.of_each(self, records: [Record]) -> List<u32> {
  claim result.size == records.size
  claim every at, record in records { @list().get(record) == Int(result[at]) }

  match self {
    :narrow(numbers) => parallel.map(records, record => u32(numbers[record]))
    :wide(numbers) => parallel.map(records, record => numbers[record])
  }
}

// Returns the records of the bins that are marked.
pub fn Groups.records_in(self, marked_bins: [Bool]) -> Mask {
  claim result.is_counted() and result.words.size == (@list().size + 63) / 64
  claim every record: Int {
    has_record(result.words, record)
      == (@list().get(record) is some(group) and mask.is_marked(marked_bins, group))
  }

  is_wanted = marked_bins + [false, false]
  Mask.of(parallel.filled_by(@size().ceil_div(64), at => @word_of(is_wanted, 64 * at)))
}

inline fn Groups.word_of(self, is_wanted: [Bool], first: Int) -> u64 {
  claim every k in 0..64 {
    has_bit(result, k)
      == (@list().get(first + k) is some(group) and mask.is_marked(is_wanted, group))
  }

  masks.bitmask_x64(k => first + k < @size() and is_wanted[@of(first + k)])
}
