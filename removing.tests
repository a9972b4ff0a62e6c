fn one_narrowed(bytes_freed: Int, data_bytes_read: Int, parity_bytes_read: Int = 0) -> Removal {
  Removal { stripes_narrowed: 1, bytes_freed, data_bytes_read, parity_bytes_read }
}

test "a stripe is narrowed to the files that stay, and a tie reads only their data" {
  var sample = merged_without([])
  expect sample.remove([1]) == one_narrowed(bytes_freed: 8, data_bytes_read: 24)
  expect sample.archive.layouts() == [(5, [0, 1, 10, 11, 3, 8, 7, 4])]
  expect sample.archive.read(1) fails :removed_file(1)
  expect sample.archive.set_popularity(1, 0) fails :removed_file(1)
  expect sample.survives_any_two_losses()
}

test "a hot stripe is narrowed by its parity, and can then be merged" {
  var sample = merged_without([])
  sample.archive.set_popularity(0, 100)
  expect sample.remove([0])
    == one_narrowed(bytes_freed: 8, data_bytes_read: 8, parity_bytes_read: 8)
  layout = Layout([5, 6, 10, 11, 3, 8, 7, 4])
  expect sample.archive.stripes() == [Stripe { id: 5, layout, popularity: 0 }]
  expect sample.archive.stored_bytes() == 32 and sample.archive.report().bytes_saved == 24
  expect sample.archive.read(0) fails :removed_file(0)
  expect sample.archive.set_popularity(0, 0) fails :removed_file(0)
  expect sample.kept_files() == [1, 2, 3] and sample.survives_any_two_losses()

  sample.add(8, 2, 0)
  plan = sample.archive.plan(wide_policy)
  expect plan.merges.flat_map(merge => merge.sources.map(source => source.id)) == [5, 6]
  expect sample.archive.carry_out(plan).merges == 1 and sample.archive.stored_bytes() == 40
  expect sample.kept_files() == [1, 2, 3, 4] and sample.survives_any_two_losses()
}

test "narrowing skips the longest run, and reads each other shard once" {
  var sample = Sample(14, 8, [32])
  sample.add(8, 2, 0)
  sample.add(4, 1, 0)
  _ = sample.archive.carry_out(sample.archive.plan(Policy { ..wide_policy, max_width: 11 }))
  expect sample.archive.layouts() == [(3, [0, 1, 2, 3, 4, 5, 6, 7, 11, 12, 10, 8, 9])]
  expect sample.remove([1])
    == one_narrowed(bytes_freed: 8, data_bytes_read: 12, parity_bytes_read: 8)
  expect sample.archive.layouts() == [(4, [0, 1, 2, 3, 4, 5, 6, 7, 10, 8, 9])]
  expect sample.archive.stored_bytes() == 44 and sample.survives_any_two_losses()
}

test "what's left of a lost file can be removed" {
  var sample = merged_without([0, 1, 5])
  expect sample.failed_repair().lost_files == [0, 1]
  expect sample.archive.layouts() == [(5, [6, 10, 11, 3, 8, 2, 9])]
  expect sample.remove([0, 1])
    == one_narrowed(bytes_freed: 4, data_bytes_read: 4, parity_bytes_read: 8)
  expect sample.archive.layouts() == [(6, [10, 11, 3, 8, 2, 9])]
  expect sample.archive.stored_bytes() == 24
  expect sample.kept_files() == [2, 3] and sample.survives_any_two_losses()
}

test "a stripe is dropped with its last file, and repeats are harmless" {
  var sample = merged_without([])
  expect sample.remove([2, 0, 1, 2]) == one_narrowed(bytes_freed: 24, data_bytes_read: 8)
  expect sample.remove([3, 0]) == Removal { stripes_dropped: 1, bytes_freed: 16 }
  expect sample.archive.stored_bytes() == 0
  expect sample.remove([3]) == (Removal {}) and sample.remove([]) == (Removal {})
}

test "an empty file can be removed, and its number isn't reused" {
  var sample = Sample(4, 2, [0])
  expect sample.remove([0]) == Removal {}
  sample.add(0, 2, 0)
  expect sample.readable_without([]) == [1]
}

test "a stripe with a lost drive can be dropped, but not narrowed" {
  var sample = merged_without([5])
  expect sample.failed_removal([0]) == :damaged_stripes([4])
  expect sample.failed_removal([1]) == :damaged_stripes([4])
  expect sample.failed_removal([0, 9, 7]) == :unknown_file(7)
  expect sample.readable_without([]) == [0, 1, 2, 3] and sample.archive.stored_bytes() == 36
  expect sample.remove([0, 1, 2, 3]) == Removal { stripes_dropped: 1, bytes_freed: 36 }
  sample.archive.repair()
}

test "a repair doesn't list a lost file that was removed" {
  var sample = Sample(8, 2, [8, 8])
  for drive in 0..8 { sample.archive.lose_drive(drive) }
  expect sample.remove([0]) == Removal { stripes_dropped: 1 }
  expect sample.failed_repair() == Unrepaired { beyond_repair: [1], lost_files: [1] }
  expect sample.remove([1]) == (Removal {}) and sample.readable_without([]).is_empty()
}

test "a merge is given up if one of its stripes is dropped" {
  var sample = four_files()
  sample.archive.run_for(0, wide_policy)
  expect sample.archive.step() is some(:moved(_)) and sample.archive.step() == :wrote_parity
  expect sample.archive.stored_bytes() == 76
  expect sample.remove([3]) == Removal { stripes_dropped: 1, bytes_freed: 16 }
  expect sample.archive.remaining_steps()[0] == :skipped(:stripe_changed)
  expect sample.archive.stored_bytes() == 48 and sample.archive.report().bytes_saved == 0
}

test "a merged stripe can be narrowed before its plan has deleted the old shards" {
  var sample = four_files()
  sample.archive.run_for(2, wide_policy)
  expect sample.archive.step() == :committed(4)
  expect sample.remove([3])
    is Removal { stripes_dropped: 0, stripes_narrowed: 1, bytes_freed: 8, .. }
  expect sample.archive.stored_bytes() == 68
  _ = sample.archive.remaining_steps()
  expect sample.archive.stored_bytes() == 32 and sample.archive.report().bytes_saved == 24
  expect sample.survives_any_two_losses()
}

test "a removal and its failures can be printed" {
  removal = Removal { ..one_narrowed(9000, 1000, 2000), stripes_dropped: 3 }
  expect "{removal}" == """
    dropped 3 stripes, and narrowed 1
    freed 9,000 bytes by reading 3,000
      2,000 of parity
      1,000 of data
    """
  expect "{Error.removed_file(3)}" == "file 3 was removed"
  expect "{Error.damaged_stripes([4, 7])}" == "these stripes have to be repaired first: [4, 7]"
}

test "any of a stripe's data shards can be removed" {
  set_time_limit(120s)
  merged = merged_singles(10, 1)
  for bits in 0..1 << 10 {
    var sample = copy merged
    sample.checked_removal(positions_between(0, 10).filter(file => ((bits >> file) & 1) == 1))
    expect sample.archive.is_tidy()
  }
}

test "the widest stripe is narrowed around a run, with shards to keep on both sides" {
  var sample = merged_singles(255, 1)
  pieces = sample.archive.catalog[255].pieces
  files = [pieces[3].file, pieces[7].file, pieces[240].file, pieces[250].file]
  expect sample.remove(files)
    == one_narrowed(bytes_freed: 16, data_bytes_read: 92, parity_bytes_read: 8)
  expect sample.readable_without([0, 256]) == sample.kept_files()
}

test "stripes are named and renumbered in the order of their ids, whatever the list's" {
  var sample = merged_singles(2, 3)
  files = [8, 6, 7].map(id => sample.archive.catalog[id].pieces[0].file)
  var damaged = copy sample
  damaged.archive.lose_drive(each(0..4))
  expect damaged.failed_removal(files) == :damaged_stripes([6, 7, 8])

  stayers = [6, 7, 8].map(id => sample.archive.catalog[id].pieces[1])
  sample.checked_removal(files)
  expect [9, 10, 11].map(id => sample.archive.catalog[id].pieces[0]) == stayers
}

test "a file can be removed at any step of a merge that needs its stripe" {
  var sample = merged_singles(2, 3)
  for _ in 0..4 { _ = sample.archive.add_drive() }
  plan = sample.archive.plan(policy)
  sample.archive.start(plan)
  steps = each(0..16)
  for _ in 0..steps { _ = sample.archive.step() }
  sample.checked_removal([each(0..6)])
  expect sample.survives_any_two_losses()
  has_committed = steps >= plan.merges[0].moves().size + 2
  expect sample.archive.remaining_steps().has(:skipped(:stripe_changed)) != has_committed
  expect sample.archive.is_tidy() and sample.survives_any_two_losses()
}
