// Stripes of one width that are waiting to be merged.

import random
import ./layout { Drive }
import ./parity { Width }

// The members' data drives are stored end to end, so that a search follows no pointers.
pub type Pool {
  width: Width,
  pub readonly members: List<Size>,
  drives: List<Drive>,
  rng: random.Rng,

  // The positions of the first `indexed` members, by the set of drives that their data is on. No
  // set is empty. Indexing is slow, so it's only done as far as a search needs.
  sets: Map<List<Drive>, Set<Size>> = Map(),
  indexed: Size = 0,
}
  claim every i in 0..@members.size {
    every j in 0..i { @members[i] != @members[j] }
  }

// The seed is fixed, so the same stripes always get the same plan.
pub fn Pool.new(width: Width) -> Pool {
  Pool { width, members: [], drives: [], rng: random.new(0) }
}

pub fn Pool.is_empty(self) -> Bool { @members.is_empty() }

pub fn Pool.add(edit self, member: Size, data_drives: [Drive]) {
  require data_drives.size == @width
  proved require not @members.has(member)

  @members.push(member)
  @drives.extend(data_drives)
}

// Removes and returns a member with few data shards on occupied drives. If the members' data is on
// no more than `search_limit` sets of drives, no other member has fewer.
pub fn Pool.take_best(edit self, is_occupied: [Bool], search_limit: Int) -> Size {
  require not @is_empty(), search_limit >= 1
  claim (old @members).has(result) and every member in @members { (old @members).has(member) }
  claim not @members.has(result)

  // The sample is spread over the whole pool, since stripes that were written one after another are
  // often on the same drives. If every search began at 0, the places that they look at would fill
  // up with poor partners.
  stride = @members.size.ceil_div(search_limit)
  var best = 0, fewest = Int.max_value(), at = @rng.below(stride)
  while at < @members.size and fewest > 0 {
    clashes = count_clashes(@drives_at(at), is_occupied)
    if clashes < fewest { (best, fewest) = (at, clashes) }
    at += stride
  }

  // A sample can miss a set of drives, however many members are on it.
  if fewest > 0 and stride > 1 and @index_all(search_limit) {
    for drives, positions in @sets {
      clashes = count_clashes(drives, is_occupied)
      if clashes < fewest { (best, fewest) = (positions.key_at(0), clashes) }
    }
  }

  @swap_remove(best)
}

fn count_clashes(drives: [Drive], is_occupied: [Bool]) -> Int {
  drives.sum(drive => Int(is_occupied[drive]))
}

fn Pool.drives_at(self, at: Size) -> [Drive] { @drives[at * @width..(at + 1) * @width] }

// Removes and returns the member at this position, and puts the last one in its place.
fn Pool.swap_remove(edit self, at: Size) -> Size {
  last = @members.size - 1
  if at < @indexed { @unindex(at) }
  if at < last < @indexed { @unindex(last) }

  @drives.copy_items(last * @width, at * @width, @width)
  @drives.truncate(last * @width)
  @indexed = min(@indexed, last)
  if at < @indexed { @index(at) }
  @members.swap_remove(at)
}

// Indexes the rest of the members. It stops and returns false if they're on more sets of drives
// than this.
fn Pool.index_all(edit self, max_sets: Int) -> Bool {
  while @indexed < @members.size and @sets.size <= max_sets {
    @index(@indexed)
    @indexed += 1
  }

  @sets.size <= max_sets
}

fn Pool.index(edit self, at: Size) {
  drives = @drives_at(at).sorted()
  @sets.get_or_insert(drives, Set()).add(at)
}

fn Pool.unindex(edit self, at: Size) {
  drives = @drives_at(at).sorted()
  edit positions = @sets[drives]
  positions.swap_remove(at)
  if positions.is_empty() { @sets.swap_remove(drives) }
}
