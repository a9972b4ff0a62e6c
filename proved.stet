// Laws about several calls. This file is only here for its proofs, and users can't import it.

import ./field { doubled }
import ./parity { Parity, p_byte, q_byte }

// Merging the parities of two stripes gives the parity of all their data. The result meets the same
// condition, so this holds for any number of merges.
pub fn merge(edit merged: Parity, first: [[u8]], other: Parity, second: [[u8]]) {
  proved require merged.is_of(first), other.is_of(second)
  claim if succeeds { merged.is_of(first + second) }

  merged.append(other.width, other.p, other.q)
  prove every i in 0..merged.p.size {
    merged.p[i] == p_byte(first + second, i) and merged.q[i] == q_byte(first + second, i)
  } by {
    p_of_joined(first, second, i)
    q_of_joined(first, second, i)
  }
}

// Merged parity equals parity that's computed directly from the data.
pub fn merged_equals_direct(first: [[u8]], second: [[u8]]) -> Bool {
  claim if succeeds { result }

  var merged = parity.encode(first)
  merge(edit merged, first, parity.encode(second), second)
  merged == parity.encode(first + second)
}

proof fn p_of_joined(first: [[u8]], second: [[u8]], i: Int) {
  claim p_byte(first + second, i) == p_byte(first, i) ^ p_byte(second, i)

  if first.size > 0 {
    p_of_joined(first[1..], second, i)
    prove (first + second)[1..] == first[1..] + second
  }
}

proof fn q_of_joined(first: [[u8]], second: [[u8]], i: Int) {
  claim q_byte(first + second, i) == q_byte(first, i) ^ doubled(q_byte(second, i), first.size)

  if first.size > 0 {
    rest = first[1..]
    byte = first[0].get(i) else 0
    q_of_joined(rest, second, i)
    field.double_distributes(q_byte(rest, i), doubled(q_byte(second, i), rest.size), byte)
  }
}
