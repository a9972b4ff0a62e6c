// Laws about several calls. This file is only here for its proofs, and users can't import it.

import ./parity { Parity, p_byte, q_byte }

// Merging the parities of two stripes gives the parity of all their data. The result meets the same
// condition, so this holds for any number of merges.
pub fn merge(edit merged: Parity, first: [[u8]], other: Parity, second: [[u8]]) {
  proved require merged.is_of(first), other.is_of(second)
  claim if succeeds { merged.is_of(first + second) }

  merged.append(other.width, other.p, other.q)
  prove every i in 0..merged.p.size {
    merged.p[i] == p_byte(first + second, i) and merged.q[i] == q_byte(first + second, i)
  } by {
    parity.p_of_joined(first, second, i)
    parity.q_of_joined(first, second, i)
  }
}

// Merged parity equals parity that's computed directly from the data.
pub fn merged_equals_direct(first: [[u8]], second: [[u8]]) -> Bool {
  claim if succeeds { result }

  var merged = parity.encode(first)
  merge(edit merged, first, parity.encode(second), second)
  merged == parity.encode(first + second)
}
