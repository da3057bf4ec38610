test "a mask agrees with a list of Bools" (flips: List<u8>) {
  var mask = Mask.new(256), model = [false; 256]
  for record in flips {
    mask.flip(record)
    model[record] = not model[record]
  }

  expected = List.filled_by(256, i => Record(i)).filter(record => model[record])
  expect mask.list() == expected and mask.count == expected.size
}

test "a mask of values covers whole words and the part that's left" {
  values = List.filled_by(each(0, 1, 63, 64, 65, 128, 200), i => F64(i))
  evens = Mask.of(values, v => v.floor_mod(2.0) == 0.0)
  thirds = Mask.of(values, v => v.floor_mod(3.0) == 0.0)
  expect evens.count == values.size.ceil_div(2)

  both = evens.intersection(thirds)
  expect both.list() == List.filled_by(values.size.ceil_div(6), i => Record(6 * i))
  expect both.count == values.size.ceil_div(6) and evens.overlap(thirds) == both.count
}

test "shards are whole blocks that cover the mask, and a u16 can number their words" {
  mask = Mask.new(each(0, 1, 4096, 4097, 1 << 24, (1 << 24) + 1))
  bounds = mask.shard_bounds()
  expect bounds[0] == 0 and bounds.last() == mask.words.size
  for shard in 1..bounds.size {
    expect bounds[shard - 1] % block_words == 0
    expect 0 < bounds[shard] - bounds[shard - 1] <= 1 << 16
  }
}

test "listing and filtering join their parts in order" {
  values = List.filled_by(64 * part_size + 100, i => F64(i % 7))
  (low, odd) = (Mask.of(values, v => v < 3.0), Mask.of(values, v => v.floor_mod(2.0) == 1.0))
  expected = List.filled_by(values.size, i => Record(i)).filter(record => record % 7 == 1)
  expect low.list_shared(odd) == expected
  expect low.filter(odd.list().reversed()) == expected.reversed()
}
