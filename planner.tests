import random

const policy = Policy { popularity_threshold: 5, max_width: 4 }

// Numbers the stripes from 0, and makes them all cold.
fn stripes_on(layouts: [List<Drive>]) -> List<Stripe> {
  var stripes = List<Stripe>()
  for id, drives in layouts {
    stripes.push(Stripe { id, layout: Layout(drives), popularity: 0 })
  }

  stripes
}

fn groups(planned: Plan) -> List<List<Int>> {
  planned.merges.map(merge => merge.sources.map(source => source.id).sorted()).sorted()
}

test "a stripe at the threshold is merged, and one above it isn't" {
  var stripes = stripes_on([[0, 1, 4, 5], [2, 3, 4, 5]])
  stripes[1].popularity = 5
  expect groups(plan(stripes, policy, 6)) == [[0, 1]]
  stripes[1].popularity = 6
  expect plan(stripes, policy, 6).merges.is_empty()
}

test "partners are chosen so that nothing has to move" {
  stripes = stripes_on([[0, 1, 6, 7], [1, 2, 6, 7], [2, 3, 6, 7], [0, 3, 6, 7]])
  planned = plan(stripes, policy, 8)
  expect groups(planned) == [[0, 2], [1, 3]]
  expect planned.merges.all(merge => merge.moves().is_empty())
}

test "if every partner needs a move, the one that needs fewest is chosen" {
  var layouts: List<List<Drive>> = [[0, 1, 6, 7], [1, 2, 6, 7]]
  best = each(0..3)
  layouts.insert(best, [2, 3, 6, 7])
  layouts.push([0, 1, 2, 6, 7])
  merge = plan(stripes_on(layouts), Policy { ..policy, max_width: 5 }, 8).merges[0]
  expect merge.sources.map(source => source.id) == [3, best] and merge.moves().size == 1
}

test "partners are found when they're far apart in the list" {
  stripes = stripes_on(List.filled(1000, [0, 1, 4, 5]) + List.filled(1000, [2, 3, 4, 5]))
  planned = plan(stripes, policy, 6)
  expect planned.merges.size == 1000 and planned.merges.all(merge => merge.moves().is_empty())
}

test "partners are found when the stripes alternate between two sets of drives" {
  layouts: List<List<Drive>> = [[0, 1, 2, 3, 4, 5], [6, 7, 8, 9, 10, 11]]
  stripes = stripes_on(List.filled_by(512, id => layouts[id % 2]))
  usual = Policy { popularity_threshold: 0, max_width: 8 }
  planned = plan(stripes, each(usual, Policy { ..usual, search_limit: 2 }), 12)
  expect planned.merges.size == 256 and planned.merges.all(merge => merge.moves().is_empty())
  expect groups(planned).all(ids => ids.map(id => id % 2).sorted() == [0, 1])
}

test "hot and damaged stripes don't count toward the search limit" {
  layouts: List<List<Drive>> = [[0, 1, 2, 3, 4, 5], [6, 7, 8, 9, 10, 11]]
  cold = stripes_on(List.filled_by(512, id => layouts[id % 2]))
  hot = Stripe { id: 512, layout: Layout([0, 1, 6, 7, 4, 5]), popularity: 1 }
  damaged = Stripe { id: 513, layout: Layout([2, 3, 8, 9, 4, 12]), popularity: 0 }
  two_sets = Policy { popularity_threshold: 0, max_width: 8, search_limit: 2 }
  planned = plan(cold + [hot, damaged], two_sets, 13, [12])
  expect planned.merges.size == 256 and planned.merges.all(merge => merge.moves().is_empty())
  expect groups(planned).all(ids => not ids.has(512) and not ids.has(513))
}

test "a shard that would share a drive moves to the emptiest that works" {
  var stripes = stripes_on([[0, 1, 3, 4], [2, 1, 3, 4], [6, 0, 1]])
  stripes[2].popularity = 99
  [merge] = plan(stripes, policy, 8, [5]).merges else panic("there's one merge")
  expect merge.moves() == [Move { position: 3, from: 1, to: 7 }]
}

test "a stripe isn't made wider than the working drives allow" {
  stripes = stripes_on([[0, 1, 2, 3], [0, 1, 2, 3]])
  expect plan(stripes, policy, 6).merges.size == 1
  expect plan(stripes, policy, 6, [5]).merges.is_empty()
  expect plan(stripes, policy, 4, [0, 1, 2, 3]).merges.is_empty()
  expect plan([], policy, 0).merges.is_empty()
}

test "a stripe that has lost a shard is left alone" {
  stripes = stripes_on([[0, 1, 4, 5], [2, 3, 6, 7]])
  expect plan(stripes, policy, 9, [each(0..8)]).merges.is_empty()
}

test "the widest stripe that there can be is planned" {
  stripes = stripes_on(List.filled(256, [0, 1, 2]))
  [merge] = plan(stripes, Policy { ..policy, max_width: 255 }, 300).merges else panic("one merge")
  expect merge.layout.width() == 255 and merge.moves().size == 254
}

test "an impossible description is refused" {
  stripes = stripes_on([[0, 1, 2]])
  expect plan(stripes + stripes, policy, 3) fails :repeated_stripe(0)
  expect plan(stripes, policy, 2) fails :unknown_drive(2)
  expect plan(stripes, policy, 3, [3]) fails :unknown_drive(3)
}

test "a refusal names the id that's repeated" {
  stripe = Stripe { id: 7, layout: Layout([0, 1, 2]), popularity: 0 }
  expect plan([stripe, stripe], Policy { ..policy, popularity_threshold: 0 }, 3) fails refusal
    and "{refusal}" == "two stripes have the id 7"
}

// Checks that each merge uses the emptiest drives that it could, once those before it are done.
fn check_balance(stripes: [Stripe], merges: [Merge], working: [Drive]) {
  var stored = copy stripes
  for merge in merges {
    loads = Map.of(working, drive => (drive, stored.count(other => other.layout.drives.has(drive))))
    reusable = merge.sources.flat_map(source => source.layout.parity_drives())
    for unused in working.filter(drive => not merge.layout.drives.has(drive)) {
      for move in merge.moves() { expect loads[move.to] <= loads[unused] }

      // For parity, a drive that had the old parity comes before an emptier one.
      for drive in merge.layout.parity_drives() {
        expect (not reusable.has(drive), loads[drive]) <= (not reusable.has(unused), loads[unused])
      }
    }

    stored.retain(stripe => not merge.sources.has(stripe))
    stored.push(Stripe { id: -1, layout: merge.layout, popularity: 0 })
  }
}

test "each merge allows for the shards that earlier ones add and remove" {
  stripes = stripes_on(List.filled(20, [0, 1, 2]) + List.filled(20, [0, 3, 4]))
  merges = plan(stripes, Policy { ..policy, max_width: 2 }, 7).merges
  expect merges.size == 20 and merges.all(merge => merge.moves().size == 1)
  check_balance(stripes, merges, [0, 1, 2, 3, 4, 5, 6])
}

test "plans for random stripes keep every rule" (seed: Int) {
  var rng = random.new(seed)
  drive_count = 3 + rng.below(20)
  drives = List.filled_by(drive_count, drive => Drive(drive))
  lost = rng.sample(drives, rng.below(3))
  stripes = List.filled_by(rng.below(40), id => {
    shard_count = min(3 + rng.below(5), drive_count)
    Stripe { id, layout: Layout(rng.sample(drives, shard_count)), popularity: rng.below(8) }
  })

  chosen = Policy { ..policy, max_width: 1 + rng.below(20), search_limit: 1 + rng.below(12) }
  limit = min(chosen.max_width, drive_count - lost.size - 2)
  var eligible = stripes.filter(stripe => {
    stripe.popularity <= 5 and not stripe.layout.drives.any(drive => lost.has(drive))
  })

  merges = plan(stripes, chosen, drive_count, lost).merges
  check_balance(stripes, merges, drives.filter(drive => not lost.has(drive)))

  var widths = List<Int>()
  for merge in merges {
    expect merge.sources.size >= 2
    for source in merge.sources {
      expect eligible.has(source)
      eligible.retain(stripe => stripe != source)
    }

    before = merge.sources.flat_map(source => source.layout.data_drives())
    after = merge.layout.drives
    expect after.size == before.size + 2 and before.size <= limit
    expect Set.of(after).size == after.size
    expect after.all(drive => drive < drive_count and not lost.has(drive))

    // One shard can stay on each drive that had data, so no layout moves fewer than this.
    expect merge.moves().size == before.size - Set.of(before).size
    widths.push(before.size)
  }

  // No two of the cold stripes that are left would fit together.
  widths.append(eligible.map(stripe => Int(stripe.layout.width())))
  if widths.sorted() is [narrowest, next, ..] { expect narrowest + next > limit }
}

// Checks each choice of a partner against all the unused stripes of its width, whenever their data
// is on few enough sets of drives.
fn check_partners(eligible: [Stripe], merges: [Merge], search_limit: Int) {
  var unused = copy eligible
  for merge in merges {
    var chosen = List<Drive>()
    for source in merge.sources {
      width = source.layout.width()
      rivals = unused.filter(stripe => stripe.layout.width() == width)
      sets = Set.of(rivals.map(rival => rival.layout.data_drives().sorted()))
      moves = merge.moves().count(move => chosen.size <= move.position < chosen.size + width)
      if sets.size <= search_limit {
        for drives in sets { expect moves <= drives.count(drive => chosen.has(drive)) }
      }

      chosen.extend(source.layout.data_drives())
      unused.retain(stripe => stripe.id != source.id)
    }
  }
}

test "within the search limit, no other partner would need fewer moves" (seed: Int) {
  var rng = random.new(seed)
  drives = List.filled_by(8 + rng.below(8), drive => Drive(drive))
  sets = List.filled_by(1 + rng.below(12), _ => rng.sample(drives, 2 + rng.below(2)))

  // The sets take turns, come in runs, or come at random with some of them rare.
  count = rng.below(80)
  order = rng.below(3)
  var stripes = List<Stripe>()
  for id in 0..count {
    var layout = copy sets[
      match order {
        0 => id % sets.size
        1 => id * sets.size / count
        else => rng.below(1 + rng.below(sets.size))
      }
    ]

    // Neither the order of the data drives nor the parity's drives make a different set.
    rng.shuffle(edit layout)
    layout.append(rng.sample(drives.filter(drive => not layout.has(drive)), 2))
    stripes.push(Stripe { id, layout: Layout(layout), popularity: rng.below(7) })
  }

  chosen = Policy { ..policy, max_width: 4 + rng.below(9), search_limit: 1 + rng.below(sets.size) }
  merges = plan(stripes, chosen, drives.size).merges
  check_partners(stripes.filter(stripe => stripe.popularity <= 5), merges, chosen.search_limit)
  expect plan(stripes, chosen, drives.size).merges.map(merge => (merge.sources, merge.layout))
    == merges.map(merge => (merge.sources, merge.layout))
}

test "by default, the one good partner is found among 256 sets of drives" {
  // The wide stripe is taken first, and all the others but one share its drive 0.
  var layouts = List.filled_by(1020, i => List<Drive>() + [0, 5 + i % 255, 3, 4])
  best = each(0, 333, 1020)
  layouts.insert(best, [5, 6, 3, 4])
  layouts.push([0, 1, 2, 3, 4])
  merge = plan(stripes_on(layouts), Policy { ..policy, max_width: 5 }, 260).merges[0]
  expect merge.sources.map(source => source.id) == [1021, best] and merge.moves().is_empty()
}
