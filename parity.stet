// Computes and merges the two parity shards of a stripe. For data shards d0, d1, d2…, byte by byte
// in GF(256):
//
//   P = d0 + d1 + d2 + …
//   Q = d0 + 2·d1 + 2²·d2 + …
//
// A shard's factor depends only on its position. So putting a stripe behind another of width k
// multiplies its Q by 2^k, and the parity of the two together needs none of their data.

pub module

import ./field
import ./kernels

// Any more data shards would reuse a factor, and two that shared one couldn't both be rebuilt.
pub const max_width = 255

// How many data shards a stripe has.
pub type Width = Int where 1 <= it <= max_width

// Encoding works on this many bytes of each shard at a time, so that P and Q stay in the cache.
const tile_size = 8192

pub type Parity { pub readonly width: Width, pub readonly p: List<u8>, pub readonly q: List<u8> }
  where p.size == q.size

pub type Error = bad_width(Int) | unequal_sizes

Error is Shown {
  fn text(self) -> Text {
    match self {
      :bad_width(width) => "a stripe needs 1 to {max_width} data shards, and not {width}"
      :unequal_sizes => "the shards of a stripe have to be the same size"
    }
  }
}

// Takes parity shards that were stored earlier, for a stripe with `width` data shards.
pub fn Parity.new(width: Int, take p: List<u8>, take q: List<u8>) -> Parity fails Error {
  if p.size != q.size { fail :unequal_sizes }
  Parity { width: check_width(width), p, q }
}

// Computes a stripe's parity from its data shards.
pub fn encode(shards: [[u8]]) -> Parity fails Error {
  width = check_width(shards.size)
  size = shards[0].size
  if shards.any(shard => shard.size != size) { fail :unequal_sizes }

  var p = List.filled(size, u8(0)), q = List.filled(size, u8(0))
  for start in 0..size by tile_size {
    end = min(start + tile_size, size)
    for shard in reverse shards {
      kernels.prepend(edit p[start..end], edit q[start..end], shard[start..end])
    }
  }

  Parity { width, p, q }
}

// Merges in another stripe, given its width and its parity shards. Its data shards come after this
// one's. It works in place, and changes nothing if it fails.
pub fn Parity.append(edit self, width: Int, p: [u8], q: [u8]) fails Error {
  merged_width = check_width(@width + check_width(width))
  if p.size != @p.size or q.size != @q.size { fail :unequal_sizes }

  kernels.add(edit @p, p)
  kernels.add_scaled(edit @q, field.power_of_two(@width), q)
  @width = merged_width
}

fn check_width(width: Int) -> Width fails Error { Width.of(width) else fail :bad_width(width) }
