// Which of a histogram's groups each record is in. The groups are its bins, then one for the
// records that are outside those, and then one for the records that its chart can't show.

import masks
import parallel
import ./chart as charts { Chart }
import ./grid as grids { Grid }
import ./mask { Mask, Record }
import ./table { Reader }

// Each record's group. Only a histogram with very many bins needs the wide numbers.
pub type Groups = narrow(List<u16>) | wide(List<u32>)

pub fn Groups.new(chart: Chart, grid: Grid) -> Groups {
  (xs, ys) = (chart.x.column.lone_reader(), chart.y.column.lone_reader())
  if grid.bin_count + 1 <= u16.max_value() {
    :narrow(
      parallel.filled_by(chart.size, at => u16(find_group(Record(at), chart.shown, xs, ys, grid)))
    )
  } else {
    :wide(
      parallel.filled_by(chart.size, at => u32(find_group(Record(at), chart.shown, xs, ys, grid)))
    )
  }
}

inline fn find_group(record: Record, shown: Mask, xs: Reader, ys: Reader, grid: Grid) -> Int {
  if not shown.has(record) { return grid.bin_count + 1 }
  grid.bin_of(xs.value(record), ys.value(record)) else grid.bin_count
}

pub fn Groups.size(self) -> Size {
  match self {
    :narrow(numbers) => numbers.size
    :wide(numbers) => numbers.size
  }
}

pub inline fn Groups.of(self, record: Int) -> Int {
  match self {
    :narrow(numbers) => numbers[record]
    :wide(numbers) => numbers[record]
  }
}

// A drag's records are scattered, so these reads are most of what it costs to count them.
pub fn Groups.of_each(self, records: [Record]) -> List<u32> {
  match self {
    :narrow(numbers) => parallel.map(records, record => u32(numbers[record]))
    :wide(numbers) => parallel.map(records, record => numbers[record])
  }
}

// Returns the records of the bins that are marked.
pub fn Groups.records_in(self, marked_bins: [Bool]) -> Mask {
  is_wanted = marked_bins + [false, false]
  Mask.of(parallel.filled_by(@size().ceil_div(64), at => @word_of(is_wanted, 64 * at)))
}

inline fn Groups.word_of(self, is_wanted: [Bool], first: Int) -> u64 {
  masks.bitmask_x64(k => first + k < @size() and is_wanted[@of(first + k)])
}
