// Chooses which stripes to merge, and where their shards go. It needs only a description of the
// stripes, so it can plan for any storage system.

pub module

import ./layout
import ./parity { Width }
import ./placement { Load, Loads }
import ./pool { Pool }

pub type Drive = layout.Drive
pub type Layout = layout.Layout
pub type LayoutError = layout.LayoutError
pub type SearchLimit = Int where it >= 1

pub data Stripe { id: Int, layout: Layout, popularity: Int }

pub data Policy {
  // Stripes that are more popular than this are left alone.
  popularity_threshold: Int,

  // The most data shards that a merge may put in one stripe.
  max_width: Width,

  // If the unused stripes of a width have their data on no more sets of drives than this, the
  // planner takes one that needs the fewest moves. Otherwise it compares up to this many stripes.
  search_limit: SearchLimit = 256,
}

// The merges share no stripes, so they can be carried out in any order.
pub type Plan { pub readonly merges: List<Merge> }

// The wide stripe has the data shards of its sources, in this order.
pub type Merge {
  pub readonly sources: List<Stripe>,
  pub readonly layout: Layout,
  pub readonly popularity_threshold: Int,
}
  claim every source in @sources { source.popularity <= @popularity_threshold }
  claim moves_only_clashes(data_drives(@sources), @layout)
  claim @sources.size >= 2 and have_different_ids(@sources)
  claim @layout.width() == total_width(@sources)

internal spec fn total_width(stripes: [Stripe]) -> Int {
  stripes.sum(stripe => stripe.layout.drives.size - 2)
}

internal spec fn have_different_ids(stripes: [Stripe]) -> Bool {
  every i in 0..stripes.size {
    every j in 0..i { stripes[i].id != stripes[j].id }
  }
}

// Whether a layout keeps each data shard on its drive, unless an earlier one is there too.
spec fn moves_only_clashes(before: [Drive], after: Layout) -> Bool {
  after.width() == before.size
    and every i, drive in before { after.drives[i] == drive or before[..i].has(drive) }
}

// The position is the data shard's in the wide stripe.
pub data Move { position: Size, from: Drive, to: Drive }

pub type Error = repeated_stripe(Int) | unknown_drive(Drive)

Error is Shown {
  fn text(self) -> Text {
    match self {
      :repeated_stripe(id) => "two stripes have the id {id}"
      :unknown_drive(drive) => "there's no drive {drive}"
    }
  }
}

// Plans merges of the cold stripes. Pass the hot ones too, so that it knows how full each drive is.
// Nothing is put on a lost drive, and a stripe with a shard on one is left for after its repair.
pub fn plan(stripes: [Stripe], policy: Policy, drive_count: Size, lost_drives: [Drive] = []) -> Plan
    fails Error {
  claim if succeeds {
    every merge in result.merges {
      merge.popularity_threshold == policy.popularity_threshold
        and merge.layout.width() <= policy.max_width
        and every source in merge.sources { stripes.has(source) }
    }
  }

  var loads = count_loads(stripes, drive_count, lost_drives)
  max_width = min(policy.max_width, loads.working_count() - 2)
  var pools = List.filled_by(parity.max_width, i => Pool(i + 1))
  for index, stripe in stripes {
    is_whole = stripe.layout.drives.all(drive => not loads.drives[drive].is_lost)
    if is_whole and stripe.popularity <= policy.popularity_threshold {
      pools[stripe.layout.width() - 1].add(index, stripe.layout.data_drives())
    }
  }

  var merges = List<Merge>(), is_occupied = List.filled(drive_count, false)
  loop {
    sources = take_group(edit pools, stripes, max_width, policy, edit is_occupied)
    if sources.is_empty() { return Plan { merges } }
    if sources.size == 1 { continue }

    parity_drives = sources.flat_map(source => source.layout.parity_drives())
    wide = placement.merged_layout(data_drives(sources), parity_drives, loads)
    for source in sources { loads.add(source.layout.drives, -1) }
    loads.add(wide.drives, 1)
    merges.push(Merge { sources, layout: wide, popularity_threshold: policy.popularity_threshold })
  }
}

pub fn Merge.moves(self) -> List<Move> {
  claim @has_moves(result)

  var moves = List<Move>()
  for position, from in data_drives(@sources) {
    to = @layout.drives[position]
    if from != to { moves.push(Move { position, from, to }) }
  }

  moves
}

// Whether these are all the data shards whose drive changes, in order, and no others.
internal spec fn Merge.has_moves(self, moves: [Move]) -> Bool {
  before = @sources.flat_map(stripe => stripe.layout.data_drives())
  (every move in moves {
    before.get(move.position) == move.from
      and @layout.drives.get(move.position) == move.to
      and move.from != move.to
      and move.position < @layout.width()
  })
    and (every i in 0..moves.size {
      every j in 0..i { moves[j].position < moves[i].position }
    })
    and every position, drive in before {
      @layout.drives.get(position) == drive or any move in moves { move.position == position }
    }
}

fn data_drives(stripes: [Stripe]) -> List<Drive> {
  claim result.size == total_width(stripes)

  stripes.flat_map(stripe => stripe.layout.data_drives())
}

fn count_loads(stripes: [Stripe], drive_count: Size, lost_drives: [Drive]) -> Loads fails Error {
  claim if succeeds { have_different_ids(stripes) }

  var loads = Loads { drives: List.filled(drive_count, Load {}) }, ids = Set<Int>()
  for drive in lost_drives {
    edit load = loads.drives.get(drive) else fail :unknown_drive(drive)
    load.is_lost = true
  }

  for stripe in stripes {
    if not ids.add(stripe.id) { fail :repeated_stripe(stripe.id) }
    for drive in stripe.layout.drives {
      edit load = loads.drives.get(drive) else fail :unknown_drive(drive)
      load.shards += 1
    }
  }

  loads
}

// Fills one wide stripe by taking the widest stripe that fits until none does, which packs like
// first-fit decreasing. `pools[i]` has the stripes of width i + 1. `is_occupied` is scratch space,
// and is all false between calls.
fn take_group(
  edit pools: [Pool],
  stripes: [Stripe],
  max_width: Int,
  policy: Policy,
  edit is_occupied: [Bool],
) -> List<Stripe> {
  proved require are_cold(pools, stripes, policy), have_different_ids(stripes)
  claim are_cold(pools, stripes, policy)
  claim every stripe in result {
    stripes.has(stripe) and stripe.popularity <= policy.popularity_threshold
  }

  claim have_different_ids(result)
  claim result.is_empty() or total_width(result) <= max_width

  var group = List<Stripe>(), room = max_width
  for width in reverse 1..max_width + 1 {
    invariant have_different_ids(group) and have_left(group, pools, stripes)
    invariant total_width(group) + room == max_width and (group.is_empty() or room >= 0)

    while width <= room and not pools[width - 1].is_empty() {
      invariant have_different_ids(group) and have_left(group, pools, stripes)
      invariant total_width(group) + room == max_width and (group.is_empty() or room >= 0)

      stripe = stripes[pools[width - 1].take_best(is_occupied, policy.search_limit)]
      for drive in stripe.layout.data_drives() { is_occupied[drive] = true }
      group.push(stripe)
      room -= width
    }
  }

  for stripe in group {
    for drive in stripe.layout.data_drives() { is_occupied[drive] = false }
  }

  group
}

// Whether each pool has only cold stripes of its own width.
spec fn are_cold(pools: [Pool], stripes: [Stripe], policy: Policy) -> Bool {
  every i, pool in pools {
    every index in pool.members {
      index < stripes.size
        and stripes[index].popularity <= policy.popularity_threshold
        and stripes[index].layout.width() == i + 1
    }
  }
}

// Whether no stripe of the group is still in a pool.
spec fn have_left(group: [Stripe], pools: [Pool], stripes: [Stripe]) -> Bool {
  every pool in pools {
    every index in pool.members {
      index < stripes.size and every stripe in group { stripe.id != stripes[index].id }
    }
  }
}
