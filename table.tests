import random
import ./samples

test "packed columns read back as they were added" {
  (count, size) = (each(1, 3, 8, 9, 20, 50), each(0, 1, 700))
  var rng = random.new(count)
  lists = List.filled_by(count, _ => samples.column(edit rng, size))
  columns = pack(lists.map(values => Loose.new(values)), size, 5)
  expect columns.map(column => column.id) == List.filled_by(count, n => 5 + n)
  for number, values in lists {
    reader = columns[number].reader()
    for record, value in values { expect reader.value(u32(record)).bits() == value.bits() }
  }
}

test "four coded columns share a word" {
  (plain, coded) = (Loose.new([1.0]), Loose.new([1.0, 1.0, 1.0, 1.0]))
  expect arrange([plain, coded, plain, coded, coded, coded, coded]) == ([0, 4, 8, 5, 6, 7, 12], 4)
  expect arrange(List.filled(33, coded)).0.size == 32
}
