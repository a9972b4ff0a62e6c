// Why merged, trimmed and changed parity is exact, and why lost shards can be rebuilt. Each byte of
// a stripe meets two equations:
//
//   d0 + d1 + d2 + … + P = 0
//   d0 + 2·d1 + 2²·d2 + … + Q = 0
//
// So in each, the surviving terms add up to the lost ones, and that's enough to find two unknowns.

part of parity

// Whether these are the sums of the lost shards' terms, in P's equation and in Q's.
spec fn are_sums(p_sum: [u8], q_sum: [u8], whole: [[u8]], lost: [Int]) -> Bool {
  (every shard in whole { shard.size == p_sum.size })
    and q_sum.size == p_sum.size
    and every i in 0..p_sum.size {
      p_sum[i] == p_terms(whole, lost, i) and q_sum[i] == q_terms(whole, lost, i)
    }
}

spec fn p_terms(whole: [[u8]], positions: [Int], i: Int) -> u8 {
  last = positions.last() else return 0
  others = p_terms(whole, positions[..positions.size - 1], i)
  if last == whole.size - 1 { others } else { others ^ byte_at(whole, last, i) }
}

spec fn q_terms(whole: [[u8]], positions: [Int], i: Int) -> u8 {
  last = positions.last() else return 0
  others = q_terms(whole, positions[..positions.size - 1], i)
  if last == whole.size - 2 { return others }
  if last == whole.size - 1 { return others ^ byte_at(whole, last, i) }
  others ^ doubled(byte_at(whole, last, i), last)
}

spec fn byte_at(shards: [[u8]], position: Int, i: Int) -> u8 {
  shard = shards.get(position) else return 0
  shard.get(i) else 0
}

proof fn last_term(shards: [[u8]], i: Int) {
  spec last = shards.size - 1

  require shards.size > 0

  claim p_byte(shards, i) == p_byte(shards[..last], i) ^ byte_at(shards, last, i)
  claim q_byte(shards, i) == q_byte(shards[..last], i) ^ doubled(byte_at(shards, last, i), last)

  if last > 0 {
    last_term(shards[1..], i)
    field.sums_swap(p_byte(shards[..last][1..], i), byte_at(shards, last, i), byte_at(shards, 0, i))
    field.double_is_linear(
      q_byte(shards[..last][1..], i),
      doubled(byte_at(shards, last, i), last - 1),
    )
  }
}

proof fn next_terms(shards: [[u8]?], whole: [[u8]], i: Int) {
  spec last = shards.size - 1
  spec byte = if shards[last] is none { byte_at(whole, last, i) } else { u8(0) }
  spec earlier = lost_positions(shards[..last])

  require 0 < shards.size <= whole.size - 2

  claim p_terms(whole, lost_positions(shards), i) == p_terms(whole, earlier, i) ^ byte
  claim q_terms(whole, lost_positions(shards), i)
    == q_terms(whole, earlier, i) ^ doubled(byte, last)

  field.zero_stays(last)
}

// `filled` is the data shards, with zeros for each that's lost.
proof fn data_cancels(shards: [[u8]?], whole: [[u8]], filled: [[u8]], i: Int, count: Int) {
  spec lost = lost_positions(shards[..count])

  require 0 <= count <= filled.size, shards.size == filled.size + 2, whole.size == shards.size
  require every at in 0..filled.size {
    byte_at(filled, at, i) == if shards[at] is none { 0 } else { byte_at(whole, at, i) }
  }

  claim p_terms(whole, lost, i) == p_byte(filled[..count], i) ^ p_byte(whole[..count], i)
  claim q_terms(whole, lost, i) == q_byte(filled[..count], i) ^ q_byte(whole[..count], i)

  if count > 0 {
    data_cancels(shards, whole, filled, i, count - 1)
    last_term(filled[..count], i)
    last_term(whole[..count], i)
    field.zero_stays(count - 1)
    prove shards[..count][..count - 1] == shards[..count - 1]
    prove filled[..count][..count - 1] == filled[..count - 1]
    prove whole[..count][..count - 1] == whole[..count - 1]
    last = count - 1
    byte = byte_at(whole, last, i)
    next_terms(shards[..count], whole, i)
    field.sums_regroup(p_byte(filled[..last], i), p_byte(whole[..last], i), byte)
    field.sums_regroup(q_byte(filled[..last], i), q_byte(whole[..last], i), doubled(byte, last))
    cases shards[last] is none
  }
}

proof fn survivors_cancel(shards: [[u8]?], whole: [[u8]], filled: [[u8]], i: Int) {
  spec lost = lost_positions(shards)
  spec width = filled.size

  require is_left_of(shards, whole), shards.size == width + 2, 0 <= i < whole[0].size
  require every at in 0..width {
    byte_at(filled, at, i) == if shards[at] is none { 0 } else { byte_at(whole, at, i) }
  }

  claim p_terms(whole, lost, i)
    == p_byte(filled, i) ^ (if shards[width] is some(p) { p[i] } else { 0 })
  claim q_terms(whole, lost, i)
    == q_byte(filled, i) ^ (if shards[width + 1] is some(q) { q[i] } else { 0 })

  data_cancels(shards, whole, filled, i, width)
  prove shards[..width + 1][..width] == shards[..width]
  cases shards[width] is none, shards[width + 1] is none
}

proof fn two_terms_separate(p_sum: [u8], q_sum: [u8], first: Size, second: Size, width: Width) {
  spec factor = q_factor(first, width)
  spec divisor = factor ^ q_factor(second, width)

  require first < second < width + 2

  claim second == width + 1 or divisor != 0
  claim every whole: List<List<u8>> {
    every i in 0..p_sum.size {
      if whole.size == width + 2 and are_sums(p_sum, q_sum, whole, [first, second]) {
        scaled = q_sum[i] ^ multiply(factor, p_sum[i])
        if second == width + 1 {
          whole[first][i] == p_sum[i] and whole[second][i] == scaled
        } else {
          whole[second][i] == multiply(field.inverse(divisor), scaled)
            and whole[first][i] == p_sum[i] ^ whole[second][i]
        }
      }
    }
  } by {
    two_terms(whole, first, second, width, i)
    if second <= width {
      field.two_unknowns(
        factor,
        byte_at(whole, first, i),
        q_factor(second, width),
        byte_at(whole, second, i),
      )
    }
  }

  if second <= width { field.powers_differ(first, min(second, width - 1)) }
}

proof fn two_terms(whole: [[u8]], first: Size, second: Size, width: Width, i: Int) {
  spec x = byte_at(whole, first, i)
  spec y = byte_at(whole, second, i)
  spec is_q = second == width + 1

  require first < second < width + 2, whole.size == width + 2

  claim p_terms(whole, [first, second], i) == if is_q { x } else { x ^ y }
  claim q_terms(whole, [first, second], i)
    == multiply(q_factor(first, width), x)
      ^ (if is_q { y } else { multiply(q_factor(second, width), y) })

  field.scaling_is_doubling(x, first)
  field.scaling_is_doubling(y, second)
}

internal proof fn makes_stripe(shards: [[u8]], size: Int) {
  spec whole = stripe_of(shards)

  require 1 <= shards.size <= 255, every shard in shards { shard.size == size }

  claim is_stripe(whole) and whole.size == shards.size + 2
  claim every shard in whole { shard.size == size }
  claim every position, shard in shards { whole[position] == shard }
}

internal proof fn completes_stripe(parity: Parity, shards: [[u8]]) {
  require parity.is_of(shards)
  claim stripe_of(shards) == shards + [parity.p, parity.q]
}

internal proof fn p_of_joined(first: [[u8]], second: [[u8]], i: Int) {
  claim p_byte(first + second, i) == p_byte(first, i) ^ p_byte(second, i)

  if first.size > 0 {
    p_of_joined(first[1..], second, i)
    prove (first + second)[1..] == first[1..] + second
  }
}

internal proof fn q_of_joined(first: [[u8]], second: [[u8]], i: Int) {
  claim q_byte(first + second, i) == q_byte(first, i) ^ doubled(q_byte(second, i), first.size)

  if first.size > 0 {
    rest = first[1..]
    byte = first[0].get(i) else 0
    q_of_joined(rest, second, i)
    field.double_distributes(q_byte(rest, i), doubled(q_byte(second, i), rest.size), byte)
  }
}

// What `append` leaves, when it's given the P and Q of the stripe `whole`.
internal proof fn appends_stripe(narrow: Parity, first: [[u8]], whole: [[u8]], merged: Parity) {
  spec width = whole.size - 2

  require narrow.is_of(first), is_stripe(whole), whole[width].size == narrow.p.size
  require merged.width == narrow.width + width, merged.p.size == narrow.p.size
  require every i in 0..merged.p.size {
    merged.p[i] == narrow.p[i] ^ whole[width][i]
      and merged.q[i] == narrow.q[i] ^ doubled(whole[width + 1][i], narrow.width)
  }

  claim merged.is_of(first + whole[..width])

  second = whole[..width]
  prove every i in 0..merged.p.size {
    merged.p[i] == p_byte(first + second, i) and merged.q[i] == q_byte(first + second, i)
  } by {
    p_of_joined(first, second, i)
    q_of_joined(first, second, i)
  }
}

// Whether `whole` is what appending `second` to `first` gives.
spec fn is_joined(whole: Parity, first: Parity, second: Parity) -> Bool {
  whole.width == first.width + second.width
    and first.p.size == whole.p.size
    and second.p.size == whole.p.size
    and every i in 0..whole.p.size {
      whole.p[i] == first.p[i] ^ second.p[i]
        and whole.q[i] == first.q[i] ^ doubled(second.q[i], first.width)
    }
}

proof fn leaves_first(whole: Parity, first: Parity, second: Parity, back: [[u8]]) {
  require is_joined(whole, first, second), second.is_of(back)
  claim every rest: List<List<u8>> {
    if whole.is_of(rest + back) { first.is_of(rest) }
  } by {
    prove every i in 0..whole.p.size {
      first.p[i] == p_byte(rest, i) and first.q[i] == q_byte(rest, i)
    } by {
      p_of_joined(rest, back, i)
      q_of_joined(rest, back, i)
    }
  }
}

proof fn leaves_second(whole: Parity, first: Parity, second: Parity, front: [[u8]]) {
  require is_joined(whole, first, second), first.is_of(front)
  claim every rest: List<List<u8>> {
    if whole.is_of(front + rest) { second.is_of(rest) }
  } by {
    prove every i in 0..whole.p.size {
      second.p[i] == p_byte(rest, i) and second.q[i] == q_byte(rest, i)
    } by {
      p_of_joined(front, rest, i)
      q_of_joined(front, rest, i)
      field.doubles_differ(second.q[i], q_byte(rest, i), front.size)
    }
  }
}

proof fn joins(whole: Parity, first: Parity, second: Parity) {
  require is_joined(whole, first, second)
  claim every front: List<List<u8>> {
    every back: List<List<u8>> {
      if first.is_of(front) and second.is_of(back) { whole.is_of(front + back) }
    }
  } by {
    prove every i in 0..whole.p.size {
      whole.p[i] == p_byte(front + back, i) and whole.q[i] == q_byte(front + back, i)
    } by {
      p_of_joined(front, back, i)
      q_of_joined(front, back, i)
    }
  }
}

proof fn one_term_changes(before: [[u8]], after: [[u8]], position: Size, i: Int) {
  spec added = byte_at(after, position, i) ^ byte_at(before, position, i)

  require after.size == before.size, position < before.size
  require every other, shard in before { other == position or after[other] == shard }

  claim p_byte(after, i) == p_byte(before, i) ^ added
  claim q_byte(after, i) == q_byte(before, i) ^ doubled(added, position)

  if position > 0 {
    one_term_changes(before[1..], after[1..], position - 1, i)
    field.sums_swap(p_byte(before[1..], i), added, byte_at(before, 0, i))
    field.double_distributes(
      q_byte(before[1..], i),
      doubled(added, position - 1),
      byte_at(before, 0, i),
    )
  } else {
    field.difference_replaces(p_byte(before[1..], i), byte_at(before, 0, i), byte_at(after, 0, i))
    field.difference_replaces(
      field.double(q_byte(before[1..], i)),
      byte_at(before, 0, i),
      byte_at(after, 0, i),
    )
  }
}

// Updating a stripe gives just what encoding its new data would.
internal proof fn changes_stripe(change: Change, before: [[u8]], after: [[u8]]) {
  spec size = change.difference.size
  spec width = change.width

  require before.size == width, after.size == width, every shard in before { shard.size == size }
  require every other, shard in before { other == change.position or after[other] == shard }
  require is_difference(change.difference, before[change.position], after[change.position])

  claim change.turns(stripe_of(before), stripe_of(after))

  makes_stripe(after, size)
  prove every i in 0..size {
    p_byte(after, i) == p_byte(before, i) ^ change.difference[i]
      and q_byte(after, i) == q_byte(before, i) ^ doubled(change.difference[i], change.position)
  } by {
    one_term_changes(before, after, change.position, i)
  }

  prove after[change.position] == change.applied(change.position, before[change.position])
  prove stripe_of(after)[width] == change.applied(width, stripe_of(before)[width])
  prove stripe_of(after)[width + 1] == change.applied(width + 1, stripe_of(before)[width + 1])
}

internal proof fn is_stripe_of_its_data(whole: [[u8]]) {
  spec width = whole.size - 2

  require is_stripe(whole)

  claim whole == stripe_of(whole[..width])
}
