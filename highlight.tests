import random
import ./samples

fn random_mask(edit rng: random.Rng, size: Size, share: F64) -> Mask {
  samples.mask_where(size, _ => rng.chance(share))
}

test "a refresh finds what entered and left, in every shard and block" {
  (size, share, combine) = (each(0, 100, 4096, 20_001), each(0.02, 0.9), each(Combine.all))
  var rng = random.new(size)
  (a, b) = (random_mask(edit rng, size, share), random_mask(edit rng, size, 0.5))
  before = random_mask(edit rng, size, share)

  var expected = Change {}, lit = List<Record>()
  for record in List.filled_by(size, n => Record(n)) {
    votes = Int(a.has(record)) + Int(b.has(record))
    is_lit = votes == 2 or (votes == 1 and combine == :union)
    if is_lit { lit.push(record) }
    if is_lit and not before.has(record) { expected.entered.push(record) }
    if before.has(record) and not is_lit { expected.left.push(record) }
  }

  var highlighted = copy before
  goal = Goal { combine, first: a.words, second: b.words }
  expect refresh(edit highlighted, goal, before.every_block(true)) == expected
  expect highlighted.list() == lit and highlighted.count == lit.size
}
