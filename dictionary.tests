fn decodes_to(coded: Coded, values: [F64]) -> Bool {
  coded.codes.map(code => coded.values[code].bits()) == values.map(value => value.bits())
}

test "codes give back every bit of a value" (some_values: List<F64>) {
  values = (some_values + [0.0, -0.0, F64.nan(), F64.infinity()]).repeat(4)
  expect encode(values) is some(coded) and decodes_to(coded, values)
}

test "a column of any size is coded exactly, or not at all" (values: List<F64>) {
  expect encode(values) is not some(coded) or decodes_to(coded, values)
}

test "codes are used for as many values as they can number, and no more" {
  distinct = each(65_535, 65_536)
  values = List.filled_by(300_000, n => F64(n % distinct) / 100.0)
  expect (encode(values) is some(coded) and decodes_to(coded, values)) == (distinct == 65_535)
}

test "readings that were stored as 32-bit floats are coded" {
  distinct = each(60_000, 65_535)
  values = List.filled_by(300_000, n => F64(F32(F64(n % distinct) / 1000.0)))
  expect encode(values) is some(coded) and decodes_to(coded, values)
}
