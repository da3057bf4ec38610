// Where a value belongs, worked out in whole numbers of any size, with nothing rounded on the way.
//
// The plain version has to round just as the package does, so the two share a formula. This one is
// the judge of that formula.

import big { Integer }

// Every finite float is a whole number of the smallest one.
fn units(value: F64) -> Integer {
  exponent = Int((value.bits() >> 52) & 0x7ff)
  fraction = Int(value.bits() & ((1 << 52) - 1))
  size = if exponent == 0 {
    Integer.from_int(fraction)
  } else {
    Integer.from_int((1 << 52) + fraction).shl(exponent - 1)
  }

  if value < 0.0 { size.neg() } else { size }
}

// Returns the float that's nearest to a coordinate's true pixel, or an infinity if none is near.
// That's a mean of the two pixels, each weighted by the distance to the domain's other end.
pub fn pixel(coordinate: F64, domain: (F64, F64), pixels: (F64, F64)) -> F64 {
  first_weight = units(domain.1).sub(units(coordinate))
  second_weight = units(coordinate).sub(units(domain.0))
  total = units(pixels.0).mul(first_weight).add(units(pixels.1).mul(second_weight))
  weights = first_weight.add(second_weight).shl(1074)
  total.divide_to_float(weights) else (F64(total.sign() * weights.sign()) * F64.infinity())
}

test "the true pixel is found for floats of every size" {
  expect pixel(7.0, (0.0, 100.0), (0.0, 800.0)) == 56.0
  expect pixel(-1.0, (3.0, 0.0), (0.0, 1.0)) == 4.0 / 3.0
  expect pixel(5e-324, (0.0, 1e-323), (-1.0, -2.0)) == -1.5
  expect pixel(1e308, (0.0, 1.0), (0.0, -10.0)) == -F64.infinity()
}
