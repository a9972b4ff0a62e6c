// Computes, merges and trims the two parity shards of a stripe, updates them for a `Change` to one
// data shard, and rebuilds lost shards from them.
//
// For data shards d0, d1, d2…, byte by byte in GF(256):
//
//   P = d0 + d1 + d2 + …
//   Q = d0 + 2·d1 + 2²·d2 + …
//
// A shard's factor depends only on its position. So putting a stripe behind another of width k
// multiplies its Q by 2^k, and the parity of the two together needs none of their data. Undoing
// that needs only the data that's taken away, and a change needs only the shard that changes.

pub module

part proofs/parity

import ./field { doubled, multiply }
import ./kernels

// Any more data shards would reuse a factor, and two that shared one couldn't both be rebuilt.
pub const max_width = 255

// Each of P and Q makes up for one lost shard.
internal const max_losses = 2

// How many data shards a stripe has.
pub type Width = Int where 1 <= it <= max_width

// Encoding works on this many bytes of each shard at a time, so that P and Q stay in the cache.
const tile_size = 8192

pub type Parity { pub readonly width: Width, pub readonly p: List<u8>, pub readonly q: List<u8> }
  where p.size == q.size

pub type Error = bad_width(Int) | unequal_sizes | too_many_lost(Int)

Error is Shown {
  fn text(self) -> Text {
    match self {
      :bad_width(width) => "a stripe needs 1 to {max_width} data shards, and not {width}"
      :unequal_sizes => "the shards of a stripe have to be the same size"
      :too_many_lost(count) =>
        "{count} shards of a stripe are lost, and only {max_losses} can be rebuilt"
    }
  }
}

// Takes parity shards that were stored earlier, for a stripe with `width` data shards.
pub fn Parity.new(width: Int, take p: List<u8>, take q: List<u8>) -> Parity fails Error {
  if p.size != q.size { fail :unequal_sizes }
  Parity { width: check_width(width), p, q }
}

// Computes a stripe's parity from its data shards.
pub fn encode(shards: [[u8]]) -> Parity fails Error {
  claim succeeds
    == (1 <= shards.size <= 255 and every shard in shards { shard.size == shards[0].size })
  claim if succeeds { result.is_of(shards) }

  width = check_width(shards.size)
  size = shards[0].size
  if shards.any(shard => shard.size != size) { fail :unequal_sizes }

  var p = List.filled(size, u8(0)), q = List.filled(size, u8(0))
  var start = 0
  while start < size {
    end = min(start + tile_size, size)
    encode_tile(shards, start, edit p[start..end], edit q[start..end])
    start = end
  }

  Parity { width, p, q }
}

// Encodes the bytes from `start` on into p and q, which begin as zeros.
fn encode_tile(shards: [[u8]], start: Size, edit p: [u8], edit q: [u8]) {
  proved require q.size == p.size, every shard in shards { start + p.size <= shard.size }
  proved require every i in 0..p.size { p[i] == 0 and q[i] == 0 }
  claim every i in 0..p.size {
    p[i] == p_byte(shards, start + i) and q[i] == q_byte(shards, start + i)
  }

  for shard in reverse shards {
    kernels.prepend(edit p, edit q, shard[start..start + p.size])
  }
}

// Merges in another stripe, given its width and its parity shards. Its data shards come after this
// one's. It works in place, and changes nothing if it fails.
pub fn Parity.append(edit self, width: Int, p: [u8], q: [u8]) fails Error {
  claim succeeds == (1 <= width <= 255 - old @width and p.size == old @p.size and q.size == p.size)
  claim if fails { identical(self, old self) }
  claim if succeeds {
    @width == old @width + width and @p.size == p.size and every i in 0..p.size {
      @p[i] == (old @p)[i] ^ p[i] and @q[i] == (old @q)[i] ^ field.doubled(q[i], old @width)
    }
  }

  merged_width = check_width(@width + check_width(width))
  if p.size != @p.size or q.size != @q.size { fail :unequal_sizes }

  kernels.add(edit @p, p)
  kernels.add_scaled(edit @q, field.power_of_two(@width), q)
  prove every x: u8 {
    field.multiply(field.doubled(1, @width), x) == field.doubled(x, @width)
  } by {
    field.scaling_is_doubling(x, @width)
  }

  @width = merged_width
}

// Takes data shards off the front and the back of the stripe, which leaves the parity of the run
// between them. Either end may be empty. It works in place, and changes nothing if it fails.
pub fn Parity.trim(edit self, front: [[u8]], back: [[u8]]) fails Error {
  claim succeeds
    == (front.size + back.size < old @width
      and every shard in front + back { shard.size == old @p.size })
  claim if fails { identical(self, old self) }
  claim every run: List<List<u8>> {
    if succeeds and (old self).is_of(front + run + back) { @is_of(run) }
  }

  _ = check_width(@width - front.size - back.size)
  if front.any(shard => shard.size != @p.size) or back.any(shard => shard.size != @p.size) {
    fail :unequal_sizes
  }

  if not back.is_empty() {
    last = encode(back)
    @take_off_back(last)
    proof leaves_first(old self, self, last, back)
  }

  spec shorter = self
  prove every run: List<List<u8>> {
    if (old self).is_of(front + run + back) { shorter.is_of(front + run) }
  }

  if not front.is_empty() {
    first = encode(front)
    @take_off_front(first)
    proof leaves_second(shorter, first, self, front)
  }
}

// Puts data shards in front of a stripe's and behind them, which is the opposite of `trim`.
internal fn surround(front: [[u8]], take middle: Parity, back: [[u8]]) -> Parity fails Error {
  claim every run: List<List<u8>> {
    if succeeds and (old middle).is_of(run) { result.is_of(front + run + back) }
  }

  if not back.is_empty() {
    last = encode(back)
    middle.append(last.width, last.p, last.q)
    proof joins(middle, old middle, last)
  }

  if front.is_empty() { return middle }
  var whole = encode(front)
  spec first = whole
  whole.append(middle.width, middle.p, middle.q)
  proof joins(whole, first, middle)
  whole
}

// In this field, adding a term again takes it away.
fn Parity.take_off_back(edit self, back: Parity) {
  proved require back.width < @width, back.p.size == @p.size
  claim is_joined(old self, self, back)

  @width -= back.width
  kernels.add(edit @p, back.p)
  kernels.add_scaled(edit @q, field.power_of_two(@width), back.q)
  prove every x: u8 { multiply(doubled(1, @width), x) == doubled(x, @width) } by {
    field.scaling_is_doubling(x, @width)
  }
}

// The shards that are left move forward, so their Q is divided by 2 for each one that goes.
fn Parity.take_off_front(edit self, front: Parity) {
  proved require front.width < @width, front.p.size == @p.size
  claim is_joined(old self, front, self)

  @width -= front.width
  kernels.add(edit @p, front.p)
  kernels.add(edit @q, front.q)

  // No power of two is 0, so each has an inverse.
  proof field.powers_differ(front.width, 0)
  factor = field.inverse(field.power_of_two(front.width))
  var divided = List.filled(@q.size, u8(0))
  kernels.add_scaled(edit divided, factor, @q)
  prove every x: u8 { doubled(multiply(factor, x), front.width) == x } by {
    field.doubling_undoes_division(x, front.width)
  }

  @q = divided
}

// New bytes for the data shard at `position`, in a stripe of this width. The difference is the sum
// of its old bytes and its new ones, which is all that P and Q need to follow it.
internal data Change { width: Width, position: Size, difference: List<u8> } where position < width

internal fn difference(was: [u8], take now: List<u8>) -> List<u8> {
  claim is_difference(result, was, old now)

  kernels.add(edit now, was)
  now
}

// Whether the shard at this position is the one that changes, or P or Q.
internal fn Change.affects(self, position: Size) -> Bool {
  position == @position or position >= @width
}

// Brings the stripe's shard at this position up to date.
internal fn Change.apply(self, position: Size, edit shard: [u8]) {
  require @affects(position)
  claim shard == @applied(position, old shard)

  if position == @width + 1 {
    kernels.add_scaled(edit shard, field.power_of_two(@position), @difference)
    prove every x: u8 { multiply(doubled(1, @position), x) == doubled(x, @position) } by {
      field.scaling_is_doubling(x, @position)
    }
  } else {
    kernels.add(edit shard, @difference)
  }
}

// Takes a stripe's data shards followed by its P and Q, with none for each that's lost. Returns the
// lost ones, in the same order.
pub fn rebuild(shards: [[u8]?]) -> List<List<u8>> fails Error {
  // Whichever two shards a stripe loses, they come back exactly.
  claim every whole: List<List<u8>> {
    if is_left_of(shards, whole) and lost_positions(shards).size <= 2 {
      succeeds and result == lost_positions(shards).map(position => whole[position])
    }
  }

  claim if lost_positions(shards).size > 2 { fails }
  claim never panics

  width = check_width(shards.size - 2)
  var lost = List<Size>()
  for position, shard in shards {
    invariant lost == lost_positions(shards[..position])

    if shard is none { lost.push(position) }
  }

  if lost.size > max_losses { fail :too_many_lost(lost.size) }
  survivors = shards.filter_map(shard => shard)
  size = survivors[0].size
  if survivors.any(shard => shard.size != size) { fail :unequal_sizes }
  if lost.is_empty() { return [] }

  (p_sum, q_sum) = add_survivors(shards, size)
  [first, second] = lost else return [if lost[0] <= width { p_sum } else { q_sum }]
  separate(p_sum, q_sum, first, second, width)
}

// Once all that survives is added up, each sum holds only the terms of the lost shards.
fn add_survivors(shards: [[u8]?], size: Size) -> (List<u8>, List<u8>) fails Error {
  spec lost = lost_positions(shards)

  claim every whole: List<List<u8>> {
    if is_left_of(shards, whole) and whole[0].size == size {
      succeeds and are_sums(result.0, result.1, whole, lost)
    }
  }

  width = shards.size - 2
  zeros = List.filled(size, u8(0))
  filled = shards[..width].map(shard => shard else zeros[..])
  Parity { p, q, .. } = encode(filled)
  var p_sum = p, q_sum = q
  if shards[width] is some(stored) { kernels.add(edit p_sum, stored) }
  if shards[width + 1] is some(stored) { kernels.add(edit q_sum, stored) }
  prove every whole: List<List<u8>> {
    if is_left_of(shards, whole) and whole[0].size == size { are_sums(p_sum, q_sum, whole, lost) }
  } by {
    prove every i in 0..size {
      p_sum[i] == p_terms(whole, lost, i) and q_sum[i] == q_terms(whole, lost, i)
    } by {
      survivors_cancel(shards, whole, filled, i)
    }
  }

  (p_sum, q_sum)
}

// Finds two lost shards from the sums of their terms.
fn separate(
  take p_sum: List<u8>,
  take q_sum: List<u8>,
  first: Size,
  second: Size,
  width: Width,
) -> List<List<u8>> {
  proved require first < second < width + 2
  claim every whole: List<List<u8>> {
    if is_stripe(whole)
        and whole.size == width + 2
        and are_sums(p_sum, q_sum, whole, [first, second]) {
      result == [whole[first], whole[second]]
    }
  }

  proof two_terms_separate(p_sum, q_sum, first, second, width)

  // This cancels the first lost shard's term. If the second is Q, both are then known.
  kernels.add_scaled(edit q_sum, q_factor(first, width), p_sum)
  if second == width + 1 { return [p_sum, q_sum] }

  // Otherwise q_sum is now the second, times the sum of the two factors.
  divisor = q_factor(first, width) ^ q_factor(second, width)
  var second_shard = List.filled(q_sum.size, u8(0))
  kernels.add_scaled(edit second_shard, field.inverse(divisor), q_sum)
  kernels.add(edit p_sum, second_shard)
  [p_sum, second_shard]
}

// What the shard at a position is multiplied by in Q. P isn't part of Q, so its factor is 0.
fn q_factor(position: Size, width: Width) -> u8 {
  if position < width { field.power_of_two(position) } else { 0 }
}

fn check_width(width: Int) -> Width fails Error { Width.of(width) else fail :bad_width(width) }

// Whether this is the parity of these data shards, by the formulas at the top of the file.
pub spec fn Parity.is_of(self, shards: [[u8]]) -> Bool {
  @width == shards.size
    and (every shard in shards { shard.size == @p.size })
    and every i in 0..@p.size { @p[i] == p_byte(shards, i) and @q[i] == q_byte(shards, i) }
}

// Whether these are 1 to 255 data shards of one size, followed by their P and Q.
pub spec fn is_stripe(whole: [[u8]]) -> Bool {
  width = whole.size - 2
  1 <= width <= 255
    and (every shard in whole { shard.size == whole[0].size })
    and every i in 0..whole[0].size {
      whole[width][i] == p_byte(whole[..width], i)
        and whole[width + 1][i] == q_byte(whole[..width], i)
    }
}

// These data shards, followed by their P and Q.
pub spec fn stripe_of(shards: [[u8]]) -> [[u8]] {
  size = shards.first()?.size else 0
  p = range_list(0, size).map(i => p_byte(shards, i))
  q = range_list(0, size).map(i => q_byte(shards, i))
  shards + [p, q]
}

internal spec fn is_difference(sum: [u8], was: [u8], now: [u8]) -> Bool {
  was.size == sum.size and now.size == sum.size and every i, byte in sum { byte == now[i] ^ was[i] }
}

// What a change makes of the stripe's shard at this position.
internal spec fn Change.applied(self, position: Int, shard: [u8]) -> [u8] {
  claim result.size == shard.size

  if position != @position and position < @width { return shard }
  times = if position == @width + 1 { @position } else { 0 }
  range_list(0, shard.size)
    .map(i => (shard.get(i) else 0) ^ doubled(@difference.get(i) else 0, times))
}

// Whether applying a change to each shard of one stripe gives the other.
internal spec fn Change.turns(self, before: [[u8]], after: [[u8]]) -> Bool {
  after.size == before.size
    and every position, shard in before { after[position] == @applied(position, shard) }
}

// Whether `whole` is a stripe, and `shards` is the same but for those that are lost.
pub spec fn is_left_of(shards: [[u8]?], whole: [[u8]]) -> Bool {
  is_stripe(whole)
    and shards.size == whole.size
    and every position, shard in shards { shard is none or shard == whole[position] }
}

pub spec fn lost_positions(shards: [[u8]?]) -> [Int] {
  claim every position in result { 0 <= position < shards.size and shards[position] is none }
  claim every position, shard in shards { shard is not none or result.has(position) }
  claim every i in 1..result.size { result[i - 1] < result[i] }

  if shards.size == 0 { return [] }
  last = shards.size - 1
  lost_positions(shards[..last]) + if shards[last] is none { [last] } else { [] }
}

pub spec fn p_byte(shards: [[u8]], i: Int) -> u8 {
  first = shards.first() else return 0
  p_byte(shards[1..], i) ^ (first.get(i) else 0)
}

pub spec fn q_byte(shards: [[u8]], i: Int) -> u8 {
  first = shards.first() else return 0
  field.double(q_byte(shards[1..], i)) ^ (first.get(i) else 0)
}
