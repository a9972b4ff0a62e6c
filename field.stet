// Arithmetic in GF(256), the field whose elements are bytes. Addition is xor, and products are
// reduced by x^8 + x^4 + x^3 + x^2 + 1, as in RAID 6.

part proofs/field

pub inline fn double(x: u8) -> u8 {
  (x <<% 1) ^ (if x >= 0x80 { u8(0x1d) } else { 0 })
}

pub fn multiply(a: u8, b: u8) -> u8 {
  var product = u8(0), term = b
  for bit in 0..8 {
    if ((a >> bit) & 1) == 1 { product ^= term }
    term = double(term)
  }

  product
}

pub fn power_of_two(exponent: Size) -> u8 {
  claim result == doubled(1, exponent)

  var power = u8(1)
  for done in 0..exponent {
    invariant power == doubled(1, done)

    power = double(power)
  }

  power
}

// Every nonzero x has x^255 = 1, so its inverse is x^254, which is x^2 * x^4 * … * x^128.
pub fn inverse(x: u8) -> u8 {
  require x != 0
  claim multiply(x, result) == 1

  var product = u8(1), square = x
  for _ in 0..7 {
    square = multiply(square, square)
    product = multiply(product, square)
  }

  product
}

pub spec fn doubled(x: u8, times: Int) -> u8 {
  if times <= 0 { x } else { double(doubled(x, times - 1)) }
}
