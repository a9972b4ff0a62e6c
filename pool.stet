// Stripes of one width that are waiting to be merged.

import random
import ./layout { Drive }
import ./parity { Width }

// The members' data drives are stored end to end, so that a search follows no pointers.
pub type Pool {
  width: Width,
  pub readonly members: List<Size>,
  drives: List<Drive>,
  rng: random.Rng,
}
  claim every i in 0..@members.size {
    every j in 0..i { @members[i] != @members[j] }
  }

// The seed is fixed, so the same stripes always get the same plan.
pub fn Pool.new(width: Width) -> Pool {
  Pool { width, members: [], drives: [], rng: random.new(0) }
}

pub fn Pool.is_empty(self) -> Bool { @members.is_empty() }

pub fn Pool.add(edit self, member: Size, data_drives: [Drive]) {
  require data_drives.size == @width
  proved require not @members.has(member)

  @members.push(member)
  @drives.extend(data_drives)
}

// Removes and returns the member with the fewest data shards on occupied drives, out of at most
// `search_limit`. Those are spread over the whole pool, since stripes that were written one after
// another are often on the same drives.
pub fn Pool.take_best(edit self, is_occupied: [Bool], search_limit: Int) -> Size {
  require not @is_empty(), search_limit >= 1
  claim (old @members).has(result) and every member in @members { (old @members).has(member) }
  claim not @members.has(result)

  // If every search began at 0, the places that they look at would fill up with poor partners.
  stride = @members.size.ceil_div(search_limit)
  var best = 0, fewest = Int.max_value(), at = @rng.below(stride)
  while at < @members.size and fewest > 0 {
    var clashes = 0
    for drive in @drives[at * @width..(at + 1) * @width] { clashes += Int(is_occupied[drive]) }
    if clashes < fewest { (best, fewest) = (at, clashes) }
    at += stride
  }

  last = @drives.size - @width
  @drives.copy_items(last, best * @width, @width)
  @drives.truncate(last)
  @members.swap_remove(best)
}
