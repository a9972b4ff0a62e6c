// Multiplies two polynomials in full, and then takes the remainder by long division.
fn long_multiply(a: Int, b: Int) -> Int {
  var product = 0
  for bit in 0..8 { product ^= (a & (1 << bit)) * b }
  for bit in reverse 8..15 {
    if (product & (1 << bit)) != 0 { product ^= 0x11d << (bit - 8) }
  }

  product
}

test "every product agrees with long multiplication" {
  for a in 0..256 {
    for b in 0..256 { expect multiply(u8(a), u8(b)) == long_multiply(a, b) }
  }
}

test power_of_two {
  0   => 1
  7   => 0x80
  8   => 0x1d
  25  => 3
  254 => 0x8e
  255 => 1
}

test "the first 255 powers of two all differ" {
  expect Set.of(List.filled_by(255, n => power_of_two(n))).size == 255
}

test "every nonzero byte has an inverse" {
  for x in 1..256 { expect long_multiply(x, inverse(u8(x))) == 1 }
}
