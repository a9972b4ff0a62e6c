// The loops that touch every byte of a shard. Each compiles to vector instructions.

import ./field { double, multiply }

// One step of Horner's rule: puts a shard in front of those that p and q already cover.
pub simd fn prepend(edit p: [u8], edit q: [u8], shard: [u8]) {
  require p.size == shard.size, q.size == shard.size
  claim every i in 0..shard.size { p[i] == (old p)[i] ^ shard[i] }
  claim every i in 0..shard.size { q[i] == double((old q)[i]) ^ shard[i] }

  for i in 0..shard.size {
    p[i] ^= shard[i]
    q[i] = double(q[i]) ^ shard[i]
  }
}

pub simd fn add(edit sum: [u8], shard: [u8]) {
  require sum.size == shard.size
  claim every i in 0..shard.size { sum[i] == (old sum)[i] ^ shard[i] }

  for i in 0..shard.size { sum[i] ^= shard[i] }
}

// A byte's product is the sum of its two nibbles' products, and a table of 16 bytes is looked up
// for a whole vector by one shuffle.
pub simd fn add_scaled(edit sum: [u8], factor: u8, shard: [u8]) {
  require sum.size == shard.size
  claim every i in 0..shard.size { sum[i] == (old sum)[i] ^ multiply(factor, shard[i]) }

  var low = [u8(0); 16], high = [u8(0); 16]
  for nibble in 0..16 {
    low[nibble] = multiply(factor, u8(nibble))
    high[nibble] = multiply(factor, u8(nibble << 4))
  }

  prove every x: u8 { low[x & 15] ^ high[x >> 4] == multiply(factor, x) } by {
    field.product_splits(factor, x)
  }

  for i in 0..shard.size { sum[i] ^= low[shard[i] & 15] ^ high[shard[i] >> 4] }
}
