import random
import ./samples

test "packed columns read back as they were added" {
  (count, size) = (each(1, 3, 8, 9, 20), each(0, 1, 700))
  var rng = random.new(count)
  lists = List.filled_by(count, _ => samples.column(edit rng, size))
  columns = pack(lists.map(values => Loose.new(values)), size, 5)
  expect columns.map(column => column.id) == List.filled_by(count, n => 5 + n)
  for number, values in lists {
    reader = columns[number].reader()
    for record, value in values { expect reader.value(u32(record)).bits() == value.bits() }
  }
}
