import random

fn decodes_to(coded: Coded, values: [F64]) -> Bool {
  coded.codes.map(code => coded.values[code].bits()) == values.map(value => value.bits())
}

test "codes give back every bit of a value" (some_values: List<F64>) {
  values = (some_values + [0.0, -0.0, F64.nan(), F64.infinity()]).repeat(4)
  expect encode(values) is some(coded) and decodes_to(coded, values)
}

test "a column of any size is coded exactly, or not at all" (values: List<F64>) {
  expect encode(values) is not some(coded) or decodes_to(coded, values)
}

test "codes are used for as many values as they can number, and no more" {
  distinct = each(65_535, 65_536)
  values = List.filled_by(300_000, n => F64(n % distinct) / 100.0)
  expect (encode(values) is some(coded) and decodes_to(coded, values)) == (distinct == 65_535)
}

test "readings that were stored as 32-bit floats are coded" {
  distinct = each(60_000, 65_535)
  values = List.filled_by(300_000, n => F64(F32(F64(n % distinct) / 1000.0)))
  expect encode(values) is some(coded) and decodes_to(coded, values)
}

type Pattern = decimals | narrow_floats | spaced_bits | colliding

// Returns a pattern's nth value. `variety` picks one of many columns with that pattern.
fn Pattern.value(self, n: Int, variety: Int) -> F64 {
  decimal = F64(n + 1000 * (variety % 7)) / 10.0.powi(variety % 5)
  match self {
    :decimals => decimal
    :narrow_floats => F64(F32(decimal))
    :spaced_bits => F64.from_bits(u64(n) << (variety % 48))
    :colliding => {
      // This undoes the dictionary's hash, so that all of these want its first slot.
      folded = u64(n + variety) *% 0xf1de_83e1_9937_733d
      F64.from_bits(folded ^ (folded >> 32))
    }
  }
}

test "whether a column is coded depends only on how many values it has" (
  pattern: Pattern,
  seed: u32,
) {
  var rng = random.new(seed)
  most = if rng.chance(0.1) { 65_535 } else { rng.between(1, 3000) }
  (distinct, variety) = (most + rng.below(2), rng.below(1680))

  // A few colliding patterns are NaNs, which are all one value.
  pool = List.filled_by(2 * distinct, n => pattern.value(n, variety)).filter(v => not v.is_nan())
  var values = List.filled_by(4 * most, n => pool[n % distinct])
  if rng.chance(0.5) { rng.shuffle(edit values) }

  coded = encode(values)
  expect coded?.values.size == if distinct == most { distinct } else { none }
  expect coded is not some(own) or decodes_to(own, values)
}
