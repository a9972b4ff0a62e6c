// Computes and merges the two parity shards of a stripe, and rebuilds lost shards from them. For
// data shards d0, d1, d2…, byte by byte in GF(256):
//
//   P = d0 + d1 + d2 + …
//   Q = d0 + 2·d1 + 2²·d2 + …
//
// A shard's factor depends only on its position. So putting a stripe behind another of width k
// multiplies its Q by 2^k, and the parity of the two together needs none of their data.

pub module

import ./field
import ./kernels

// Any more data shards would reuse a factor, and two that shared one couldn't both be rebuilt.
pub const max_width = 255

// How many data shards a stripe has.
pub type Width = Int where 1 <= it <= max_width

// Encoding works on this many bytes of each shard at a time, so that P and Q stay in the cache.
const tile_size = 8192

pub type Parity { pub readonly width: Width, pub readonly p: List<u8>, pub readonly q: List<u8> }
  where p.size == q.size

pub type Error = bad_width(Int) | unequal_sizes | too_many_lost(Int)

Error is Shown {
  fn text(self) -> Text {
    match self {
      :bad_width(width) => "a stripe needs 1 to {max_width} data shards, and not {width}"
      :unequal_sizes => "the shards of a stripe have to be the same size"
      :too_many_lost(count) => "{count} shards of a stripe are lost, and only 2 can be rebuilt"
    }
  }
}

// Takes parity shards that were stored earlier, for a stripe with `width` data shards.
pub fn Parity.new(width: Int, take p: List<u8>, take q: List<u8>) -> Parity fails Error {
  if p.size != q.size { fail :unequal_sizes }
  Parity { width: check_width(width), p, q }
}

// Computes a stripe's parity from its data shards.
pub fn encode(shards: [[u8]]) -> Parity fails Error {
  claim succeeds
    == (1 <= shards.size <= 255 and every shard in shards { shard.size == shards[0].size })
  claim if succeeds { result.is_of(shards) }

  width = check_width(shards.size)
  size = shards[0].size
  if shards.any(shard => shard.size != size) { fail :unequal_sizes }

  var p = List.filled(size, u8(0)), q = List.filled(size, u8(0))
  var start = 0
  while start < size {
    end = min(start + tile_size, size)
    encode_tile(shards, start, edit p[start..end], edit q[start..end])
    start = end
  }

  Parity { width, p, q }
}

// Encodes the bytes from `start` on into p and q, which begin as zeros.
fn encode_tile(shards: [[u8]], start: Size, edit p: [u8], edit q: [u8]) {
  proved require q.size == p.size, every shard in shards { start + p.size <= shard.size }
  proved require every i in 0..p.size { p[i] == 0 and q[i] == 0 }
  claim every i in 0..p.size {
    p[i] == p_byte(shards, start + i) and q[i] == q_byte(shards, start + i)
  }

  for shard in reverse shards {
    kernels.prepend(edit p, edit q, shard[start..start + p.size])
  }
}

// Merges in another stripe, given its width and its parity shards. Its data shards come after this
// one's. It works in place, and changes nothing if it fails.
pub fn Parity.append(edit self, width: Int, p: [u8], q: [u8]) fails Error {
  claim succeeds == (1 <= width <= 255 - old @width and p.size == old @p.size and q.size == p.size)
  claim if fails { identical(self, old self) }
  claim if succeeds {
    @width == old @width + width and @p.size == p.size and every i in 0..p.size {
      @p[i] == (old @p)[i] ^ p[i] and @q[i] == (old @q)[i] ^ field.doubled(q[i], old @width)
    }
  }

  merged_width = check_width(@width + check_width(width))
  if p.size != @p.size or q.size != @q.size { fail :unequal_sizes }

  kernels.add(edit @p, p)
  kernels.add_scaled(edit @q, field.power_of_two(@width), q)
  prove every x: u8 {
    field.multiply(field.doubled(1, @width), x) == field.doubled(x, @width)
  } by {
    field.scaling_is_doubling(x, @width)
  }

  @width = merged_width
}

// Takes a stripe's data shards followed by its P and Q, with none for each that's lost. Returns the
// lost ones, in the same order.
pub fn rebuild(shards: [[u8]?]) -> List<List<u8>> fails Error {
  width = check_width(shards.size - 2)
  var lost = List<Size>()
  for position, shard in shards {
    if shard is none { lost.push(position) }
  }

  if lost.size > 2 { fail :too_many_lost(lost.size) }
  survivors = shards.filter_map(shard => shard)
  size = survivors[0].size
  if survivors.any(shard => shard.size != size) { fail :unequal_sizes }
  if lost.is_empty() { return [] }

  // Once all that survives is added up, each sum holds only the terms of the lost shards.
  zeros = List.filled(size, u8(0))
  Parity { p, q, .. } = encode(shards[..width].map(shard => shard else zeros[..]))
  var p_sum = p, q_sum = q
  if shards[width] is some(stored) { kernels.add(edit p_sum, stored) }
  if shards[width + 1] is some(stored) { kernels.add(edit q_sum, stored) }

  [first, second] = lost else return [if lost[0] <= width { p_sum } else { q_sum }]

  // This cancels the first lost shard's term. If the second is Q, both are then known.
  kernels.add_scaled(edit q_sum, q_factor(first, width), p_sum)
  if second == width + 1 { return [p_sum, q_sum] }

  // Otherwise q_sum is now the second, times the sum of the two factors.
  divisor = q_factor(first, width) ^ q_factor(second, width)
  var second_shard = zeros
  kernels.add_scaled(edit second_shard, field.inverse(divisor), q_sum)
  kernels.add(edit p_sum, second_shard)
  [p_sum, second_shard]
}

// What the shard at a position is multiplied by in Q. P isn't part of Q, so its factor is 0.
fn q_factor(position: Size, width: Width) -> u8 {
  if position < width { field.power_of_two(position) } else { 0 }
}

fn check_width(width: Int) -> Width fails Error { Width.of(width) else fail :bad_width(width) }

// Whether this is the parity of these data shards, by the formulas at the top of the file.
pub spec fn Parity.is_of(self, shards: [[u8]]) -> Bool {
  @width == shards.size
    and (every shard in shards { shard.size == @p.size })
    and every i in 0..@p.size { @p[i] == p_byte(shards, i) and @q[i] == q_byte(shards, i) }
}

pub spec fn p_byte(shards: [[u8]], i: Int) -> u8 {
  first = shards.first() else return 0
  p_byte(shards[1..], i) ^ (first.get(i) else 0)
}

pub spec fn q_byte(shards: [[u8]], i: Int) -> u8 {
  first = shards.first() else return 0
  field.double(q_byte(shards[1..], i)) ^ (first.get(i) else 0)
}
