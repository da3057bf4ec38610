import ./samples { mask_where }

test "a mask agrees with a list of Bools" (flips: List<u8>) {
  var model = [false; 256]
  for record in flips { model[record] = not model[record] }

  mask = mask_where(256, record => model[record])
  expected = List.filled_by(256, i => Record(i)).filter(record => model[record])
  expect mask.list() == expected and mask.count == expected.size
}

test "masks overlap in whole words and in the part that's left" {
  size = each(0, 1, 63, 64, 65, 128, 200)
  (evens, thirds) = (mask_where(size, n => n % 2 == 0), mask_where(size, n => n % 3 == 0))
  expect evens.count == size.ceil_div(2)
  expect evens.list_shared(thirds) == List.filled_by(size.ceil_div(6), i => Record(6 * i))
  expect evens.overlap(thirds) == size.ceil_div(6)
}

test "shards are whole blocks that cover the mask, and a u16 can number their words" {
  mask = Mask.new(each(0, 1, 4096, 4097, 1 << 24, (1 << 24) + 1))
  bounds = mask.shard_bounds()
  expect bounds[0] == 0 and bounds.last() == mask.words.size
  for shard in 1..bounds.size {
    expect bounds[shard - 1] % block_words == 0
    expect 0 < bounds[shard] - bounds[shard - 1] <= 1 << 16
  }
}

test "listing and filtering join their parts in order" {
  size = 64 * part_size + 100
  (low, odd) = (mask_where(size, n => n % 7 < 3), mask_where(size, n => n % 7 % 2 == 1))
  expected = List.filled_by(size, i => Record(i)).filter(record => record % 7 == 1)
  expect low.list_shared(odd) == expected
  expect low.filter(odd.list().reversed()) == expected.reversed()
}
