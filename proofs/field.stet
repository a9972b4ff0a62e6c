// The laws of GF(256).

part of field

pub proof fn sums_swap(x: u8, y: u8, z: u8) { claim ((x ^ y) ^ z) == (x ^ z) ^ y by bits }

pub proof fn sums_regroup(x: u8, y: u8, added: u8) {
  claim (x ^ (y ^ added)) == (x ^ y) ^ added and ((x ^ added) ^ (y ^ added)) == x ^ y by bits
}

pub proof fn difference_replaces(rest: u8, was: u8, now: u8) {
  claim ((rest ^ was) ^ (now ^ was)) == rest ^ now by bits
}

pub proof fn double_distributes(x: u8, y: u8, added: u8) {
  claim (double(x ^ y) ^ added) == (double(x) ^ added) ^ double(y) by bits
}

pub proof fn product_splits(factor: u8, x: u8) {
  claim multiply(factor, x) == multiply(factor, x & 15) ^ multiply(factor, x & 0xf0) by bits
}

proof fn double_commutes(factor: u8, x: u8) {
  claim multiply(double(factor), x) == double(multiply(factor, x)) by bits
}

pub proof fn scaling_is_doubling(x: u8, times: Size) {
  claim multiply(doubled(1, times), x) == doubled(x, times)

  if times > 0 {
    scaling_is_doubling(x, times - 1)
    double_commutes(doubled(1, times - 1), x)
  }
}

pub proof fn double_is_linear(x: u8, y: u8) { claim double(x ^ y) == double(x) ^ double(y) by bits }

// Three bytes at once are too many for a proof by bits, so the next laws go a bit of `a` at a time.
proof fn product_halves(a: u8, x: u8) {
  claim multiply(a, x) == double(multiply(a >> 1, x)) ^ (if (a & 1) == 1 { x } else { 0 }) by bits
}

pub proof fn product_distributes(a: u8, x: u8, y: u8) {
  claim multiply(a, x ^ y) == multiply(a, x) ^ multiply(a, y)

  if a > 0 {
    product_distributes(a >> 1, x, y)
    product_halves(a, x)
    product_halves(a, y)
    product_halves(a, x ^ y)
    double_is_linear(multiply(a >> 1, x), multiply(a >> 1, y))
  }
}

pub proof fn product_commutes(a: u8, b: u8) { claim multiply(a, b) == multiply(b, a) by bits }

pub proof fn factors_add(a: u8, b: u8, x: u8) {
  claim multiply(a ^ b, x) == multiply(a, x) ^ multiply(b, x)

  // This is the distributive law, with each product turned round.
  product_distributes(x, a, b)
  product_commutes(a, x)
  product_commutes(b, x)
  product_commutes(a ^ b, x)
}

pub proof fn product_associates(a: u8, b: u8, x: u8) {
  claim multiply(multiply(a, b), x) == multiply(a, multiply(b, x))

  if a > 0 {
    product_associates(a >> 1, b, x)
    product_halves(a, b)
    product_halves(a, multiply(b, x))
    double_commutes(multiply(a >> 1, b), x)
    factors_add(double(multiply(a >> 1, b)), b, x)
  }
}

const logarithms: [u8; 256] = find_logarithms()

fn find_logarithms() -> [u8; 256] {
  var found = [u8(0); 256]
  for exponent in 0..255 { found[power_of_two(exponent)] = u8(exponent) }
  found
}

proof fn logarithm_of_power(exponent: Size) {
  require exponent < 255
  claim doubled(1, exponent) != 0 and logarithms[doubled(1, exponent)] == exponent

  if exponent > 0 {
    logarithm_of_power(exponent - 1)
    logarithm_of_double(doubled(1, exponent - 1))
  }
}

proof fn logarithm_of_double(x: u8) {
  require x != 0, logarithms[x] < 254
  claim double(x) != 0 and logarithms[double(x)] == logarithms[x] + 1
}

pub proof fn powers_differ(m: Size, n: Size) {
  require m < 255, n < 255
  claim doubled(1, m) != 0 and (m == n or doubled(1, m) != doubled(1, n))

  logarithm_of_power(m)
}

pub proof fn zero_stays(times: Int) { claim doubled(0, times) == 0 }

// y can be found from x + y and a·x + b·y.
pub proof fn two_unknowns(a: u8, x: u8, b: u8, y: u8) {
  require a != b
  claim multiply(inverse(a ^ b), (multiply(a, x) ^ multiply(b, y)) ^ multiply(a, x ^ y)) == y

  product_distributes(a, x, y)
  factors_add(a, b, y)
  product_associates(inverse(a ^ b), a ^ b, y)
  product_commutes(inverse(a ^ b), a ^ b)
  prove multiply(1, y) == y
}

pub proof fn doubles_differ(x: u8, y: u8, times: Size) {
  claim x == y or doubled(x, times) != doubled(y, times)

  if times > 0 {
    doubles_differ(x, y, times - 1)
    a = doubled(x, times - 1)
    b = doubled(y, times - 1)
    prove a == b or double(a) != double(b) by bits
  }
}

pub proof fn doubling_undoes_division(x: u8, times: Size) {
  spec power = doubled(1, times)

  require power != 0

  claim doubled(multiply(inverse(power), x), times) == x

  scaling_is_doubling(multiply(inverse(power), x), times)
  product_associates(power, inverse(power), x)
  prove multiply(1, x) == x
}
