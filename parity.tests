import random
import sim

// The plain version, which follows the formulas a byte at a time.
fn plain_encode(shards: [List<u8>]) -> (List<u8>, List<u8>) {
  var p = List.filled(shards[0].size, u8(0)), q = List.filled(shards[0].size, u8(0))
  for position, shard in shards {
    factor = field.power_of_two(position)
    for i, byte in shard {
      p[i] ^= byte
      q[i] ^= field.multiply(factor, byte)
    }
  }

  (p, q)
}

fn random_shards(seed: Int, width: Size, size: Size) -> List<List<u8>> {
  var rng = random.new(seed)
  List.filled_by(width, _ => rng.bytes(size))
}

fn encoded(shards: [List<u8>]) -> Parity { encode(shards.map(shard => shard[..])) }

test "a parity that was worked out by hand" {
  parity = encoded([[1, 0x80], [2, 0x80], [4, 0x80]])
  expect parity.width == 3 and parity.p == [7, 0x80] and parity.q == [0x15, 0xa7]
}

test "encoding agrees with the plain version" (seed: Int, width: Width, size: u8) {
  shards = random_shards(seed, width, size)
  parity = encoded(shards)
  expect (parity.p, parity.q) == plain_encode(shards)
}

test "encoding is right at the edges of a tile" {
  shards = random_shards(1, 3, each(tile_size - 1, tile_size, 2 * tile_size + 33))
  parity = encoded(shards)
  expect (parity.p, parity.q) == plain_encode(shards)
}

test "merged parity is the parity of all the data" (seed: Int, widths: List<Width>, size: u8) {
  var shards = random_shards(seed, 1, size), merged = encoded(shards)
  for i, width in widths {
    more = random_shards(seed ^ (i + 1), width, size)
    other = encoded(more)
    if shards.size + width > 255 {
      expect merged.append(width, other.p, other.q) fails :bad_width(_)
      break
    }

    merged.append(width, other.p, other.q)
    shards.append(more)
  }

  expect merged.width == shards.size and (merged.p, merged.q) == plain_encode(shards)
}

test "the widest stripe can be merged from a split at any position" {
  shards = random_shards(2, 255, 35)
  expected = plain_encode(shards)
  for split in 1..255 {
    var merged = encoded(shards[..split])
    other = encoded(shards[split..])
    merged.append(other.width, other.p, other.q)
    expect (merged.p, merged.q) == expected
  }
}

test "impossible stripes are refused" {
  expect encoded([]) fails :bad_width(0)
  expect encoded(random_shards(0, 256, 1)) fails :bad_width(256)
  expect encoded([[1], [1, 2]]) fails :unequal_sizes
  expect Parity(0, [1], [1]) fails :bad_width(0)
  expect Parity(2, [1], []) fails :unequal_sizes
}

test "a refused merge changes nothing" {
  var parity = Parity(254, [1], [2])
  expect parity.append(2, [3], [4]) fails :bad_width(256)
  expect parity.append(-1, [3], [4]) fails :bad_width(-1)
  expect parity.append(Int.max_value(), [3], [4]) fails :bad_width(_)
  expect parity.append(1, [3], [4, 5]) fails :unequal_sizes
  expect parity.append(1, [], [4]) fails :unequal_sizes
  expect parity == Parity(254, [1], [2])
}

test "trimming leaves the parity of the run between the two ends" {
  whole = encode(["ab", "cd", "ef", "gh"])
  var parity = copy whole
  parity.trim([], [])
  expect parity == whole
  parity.trim(["ab"], ["gh"])
  expect parity == encode(["cd", "ef"]) and parity.width == 2
}

test "a refused trim changes nothing" {
  whole = encode(["ab", "cd", "ef", "gh"])
  var parity = copy whole
  expect parity.trim(["ab", "cd"], ["ef", "gh"]) fails :bad_width(0)
  expect parity.trim(["ab", "cd", "ef"], ["ef", "gh"]) fails :bad_width(-1)
  expect parity.trim(["abc"], []) fails :unequal_sizes
  expect parity.trim(["abc"], ["gh"]) fails :unequal_sizes
  expect parity.trim(["ab"], ["ef", "g"]) fails :unequal_sizes
  expect parity == whole
}

test "a trim fails for the width before the sizes" {
  whole = encode(["ab", "cd"])
  var parity = copy whole
  expect parity.trim(["abc"], ["cd"]) fails refusal
    and "{refusal}" == "a stripe needs 1 to 255 data shards, and not 0"
  expect parity == whole
  expect parity.trim(["abc"], []) fails refusal
    and "{refusal}" == "the shards of a stripe have to be the same size"
  expect parity == whole
}

fn check_trim(shards: [List<u8>], start: Size, end: Size) {
  var parity = encoded(shards)
  parity.trim(shards[..start].map(shard => shard[..]), shards[end..].map(shard => shard[..]))
  expect parity.width == end - start and (parity.p, parity.q) == plain_encode(shards[start..end])
}

test "trimming agrees with the plain version" (seed: Int, width: Width, size: u8) {
  start = Sim.below(width)
  check_trim(random_shards(seed, width, size), start, start + 1 + Sim.below(width - start))
}

test "the widest stripe can be trimmed at any position" {
  shards = random_shards(4, 255, 35)
  for at in 0..255 {
    check_trim(shards, at, 255)
    check_trim(shards, 0, at + 1)
    check_trim(shards, at, at + 1)
  }
}

fn with_parity(shards: [List<u8>]) -> List<List<u8>> {
  (p, q) = plain_encode(shards)
  shards + [p, q]
}

fn check_change(shards: [List<u8>], position: Size, now: List<u8>) {
  change = Change { width: shards.size, position, difference: difference(shards[position], now) }
  var stripe = with_parity(shards), expected = copy shards
  for at in 0..stripe.size {
    if change.affects(at) { change.apply(at, edit stripe[at]) }
  }

  expected[position] = now
  expect stripe == with_parity(expected)
}

test "changing a shard agrees with the plain version" (seed: Int, width: Width, size: u8) {
  shards = random_shards(seed, width + 1, size)
  check_change(shards[..width], Sim.below(width), shards[width])
}

test "the widest stripe can be changed at any position" {
  shards = random_shards(5, 256, 35)
  for position in 0..255 { check_change(shards[..255], position, shards[255]) }
}

fn rebuilt(stripe: [List<u8>], lost: [Int]) -> List<List<u8>> {
  var shards = List<[u8]?>()
  for position, shard in stripe {
    shards.push(if lost.has(position) { none } else { shard[..] })
  }

  rebuild(shards)
}

test "any one or two lost shards are rebuilt" {
  set_time_limit(120s)
  stripe = with_parity(random_shards(3, each(1, 2, 5, 255), 2))
  expect rebuilt(stripe, []).is_empty()
  for second in 0..stripe.size {
    expect rebuilt(stripe, [second]) == [stripe[second]]
    for first in 0..second {
      expect rebuilt(stripe, [first, second]) == [stripe[first], stripe[second]]
    }
  }
}

test "shards of any size are rebuilt" (seed: Int, width: Width, size: u8) {
  stripe = with_parity(random_shards(seed, width, size))
  lost = Set.of([Sim.below(stripe.size), Sim.below(stripe.size)]).keys().sorted()
  expect rebuilt(stripe, lost) == lost.map(position => stripe[position])
}

test "a stripe that can't be rebuilt is refused" {
  expect rebuilt(with_parity([[1], [2]]), [0, 1, 3]) fails :too_many_lost(3)
  expect rebuilt([[1], [2], [3], [4, 5]], [0]) fails :unequal_sizes
  expect rebuilt([[1], [2]], [0]) fails :bad_width(0)
}

test "a refused rebuild says how many shards are lost" {
  expect rebuilt(with_parity([[1], [2]]), [0, 1, 2]) fails refusal
    and "{refusal}" == "3 shards of a stripe are lost, and only 2 can be rebuilt"
}
