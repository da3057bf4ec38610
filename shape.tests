import random { Rng }

// Returns a coordinate, and the floats that are nearest to it.
fn neighbors(middle: F64) -> List<F64> {
  List.filled_by(41, n => F64.from_ordered_bits(middle.ordered_bits() - 20 + u64(n)))
}

fn any_scale(edit rng: Rng) -> Scale {
  (low, start) = (F64(rng.between(-20, 20)), F64(rng.between(0, 900)))
  width = F64(rng.between(1, 900)) * if rng.chance(0.5) { 1.0 } else { -1.0 }
  Scale.linear((low, low + F64(rng.between(1, 50))), (start, start + width))
}

fn holds(ends: (F64, F64), pixel: F64) -> Bool {
  min(ends.0, ends.1) <= pixel <= max(ends.0, ends.1)
}

test "a converted range holds just the pixels of the coordinates that it held" (seed: u32) {
  var rng = random.new(seed)
  (from, to) = (any_scale(edit rng), any_scale(edit rng))
  (a, b) = (F64(rng.between(-300, 300)) / 10.0, F64(rng.between(-300, 300)) / 10.0)
  before = (scale.place(from, a), scale.place(from, b))
  after = converted_range(before.0, before.1, from, to)

  // Several coordinates may share a pixel, which is held if any of them was.
  near = neighbors(a) + neighbors(b)
  held = near.filter(c => holds(before, scale.place(from, c))).map(c => scale.place(to, c))
  for pixel in near.map(c => scale.place(to, c)) { expect holds(after, pixel) == held.has(pixel) }
}
