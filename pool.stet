// Stripes of one width that are waiting to be merged.

import random
import ./layout { Drive }
import ./parity { Width }

// A member is the planner's number for a stripe, and its position is where it is in `members`. The
// members' data drives are stored end to end, so that a search follows no pointers.
pub type Pool {
  width: Width,
  pub readonly members: List<Size>,
  drives: List<Drive>,
  rng: random.Rng,

  // Lists the positions of the first `listed` members, under the set of drives that their data is
  // on. No set is empty. Listing is slow, so it's only done as far as a search needs.
  sets: Map<List<Drive>, Set<Size>> = Map(),
  listed: Size = 0,
}
  claim every i in 0..@members.size {
    every j in 0..i { @members[i] != @members[j] }
  }

// A member's position, and how many of its data shards are on occupied drives.
data Candidate { at: Size, clashes: Int }

// Any member is better than this.
const no_candidate = Candidate { at: 0, clashes: Int.max_value() }

// The seed is fixed, so the same stripes always get the same plan.
pub fn Pool.new(width: Width) -> Pool {
  Pool { width, members: [], drives: [], rng: random.new(0) }
}

pub fn Pool.is_empty(self) -> Bool { @members.is_empty() }

pub fn Pool.add(edit self, member: Size, data_drives: [Drive]) {
  require data_drives.size == @width
  proved require not @members.has(member)

  @members.push(member)
  @drives.extend(data_drives)
}

// Removes and returns a member with few data shards on occupied drives. If the members' data is on
// no more than `search_limit` sets of drives, no other member has fewer.
pub fn Pool.take_best(edit self, is_occupied: [Bool], search_limit: Int) -> Size {
  require not @is_empty(), search_limit >= 1
  claim (old @members).has(result) and every member in @members { (old @members).has(member) }
  claim not @members.has(result)

  var best = @best_of_sample(is_occupied, search_limit)

  // A sample can miss a set of drives, however many members are on it. Its choice stands on a tie.
  if best.clashes > 0 and @members.size > search_limit {
    @list_until_over(search_limit)
    if @sets.size <= search_limit {
      rival = @best_of_sets(is_occupied)
      if rival.clashes < best.clashes { best = rival }
    }
  }

  @swap_remove(best.at)
}

// Compares up to `sample_size` members. They're spread over the whole pool, since stripes that were
// written one after another are often on the same drives. If every search began at 0, the places
// that they look at would fill up with poor partners.
fn Pool.best_of_sample(edit self, is_occupied: [Bool], sample_size: Int) -> Candidate {
  require sample_size >= 1

  stride = @members.size.ceil_div(sample_size)
  var best = no_candidate, at = @rng.below(stride)
  while at < @members.size and best.clashes > 0 {
    clashes = count_clashes(@drives_at(at), is_occupied)
    if clashes < best.clashes { best = Candidate { at, clashes } }
    at += stride
  }

  best
}

// Compares one member from each set of drives that's listed.
fn Pool.best_of_sets(self, is_occupied: [Bool]) -> Candidate {
  var best = no_candidate
  for drives, positions in @sets {
    clashes = count_clashes(drives, is_occupied)
    if clashes < best.clashes { best = Candidate { at: positions.key_at(0), clashes } }
  }

  best
}

fn count_clashes(drives: [Drive], is_occupied: [Bool]) -> Int {
  drives.sum(drive => Int(is_occupied[drive]))
}

fn Pool.drives_at(self, at: Size) -> [Drive] { @drives[at * @width..(at + 1) * @width] }

// Removes and returns the member at this position, and puts the last one in its place.
fn Pool.swap_remove(edit self, at: Size) -> Size {
  // The sets hold positions, so both members come off them while their drives can still be found.
  last = @members.size - 1
  if @is_listed(at) { @unlist(at) }
  if last != at and @is_listed(last) { @unlist(last) }

  @drives.copy_items(last * @width, at * @width, @width)
  @drives.truncate(last * @width)
  @listed = min(@listed, last)

  // If the last member has landed among the listed ones, it mustn't leave a gap there.
  if @is_listed(at) { @list(at) }
  @members.swap_remove(at)
}

// Lists more members, until there are over `max_sets` sets or no member is left. So if there are no
// more sets than that afterward, every member is listed.
fn Pool.list_until_over(edit self, max_sets: Int) {
  while @listed < @members.size and @sets.size <= max_sets {
    @list(@listed)
    @listed += 1
  }
}

// Whether this is one of the positions that the sets cover.
fn Pool.is_listed(self, at: Size) -> Bool { at < @listed }

fn Pool.list(edit self, at: Size) {
  drives = @drives_at(at).sorted()
  @sets.get_or_insert(drives, Set()).add(at)
}

fn Pool.unlist(edit self, at: Size) {
  drives = @drives_at(at).sorted()
  edit positions = @sets[drives]
  positions.swap_remove(at)
  if positions.is_empty() { @sets.swap_remove(drives) }
}
