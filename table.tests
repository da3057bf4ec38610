import random
import ./samples

test "packed columns read back as they were added" {
  (count, size) = (each(1, 3, 8, 9, 20, 50), each(0, 1, 700))
  var rng = random.new(count), columns = Columns.new()
  lists = List.filled_by(count, _ => samples.column(edit rng, size))
  for id, values in lists { expect columns.add(values) == id }

  for x in reverse 0..count {
    y = rng.below(count)
    (xs, ys) = columns.pair(x, y, size)
    expect xs.id == x and ys.id == y
    var values = List.filled(size, 0.0)
    xs.reader().read(List.filled_by(size, record => u32(record)), edit values)
    expect values.map(value => value.bits()) == lists[x].map(value => value.bits())
    for record in 0..size {
      expect xs.row_reader().value(u32(record)).bits() == lists[x][record].bits()
      expect ys.row_reader().value(u32(record)).bits() == lists[y][record].bits()
    }
  }
}

test "a chart's columns share a table, and those that don't fit in it wait" {
  var columns = Columns.new()
  for n in 0..20 { _ = columns.add([F64(n)]) }
  (xs, ys) = columns.pair(19, 3, 1)
  expect xs.is_beside(ys) and columns.stored.count(column => column is :packed(_)) == max_stride
}

test "four coded columns share a word" {
  expect arrange([false, true, false, true, true, true, true]) == ([0, 4, 8, 5, 6, 7, 12], 4)
  expect arrange(List.filled(33, true)).0.size == 32
}
