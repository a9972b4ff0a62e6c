test "a merge writes, commits and then deletes" {
  var archive = crowded().archive
  archive.run_for(0)
  steps = archive.remaining_steps()
  expect steps[..3] is [:moved(_), :wrote_parity, :committed(3)]
  expect steps[3..] == List.filled(7, Step.deleted)
  expect archive.widths() == [6] and archive.has_true_parity() and archive.is_tidy()
}

test "any two drives can be lost at any step of a merge" {
  var sample = Sample(9, 2, [8, 7, 5, 20, 3])
  sample.archive.run_for(0)
  expect sample.survives_any_two_losses()
  while sample.archive.step() is not none { expect sample.survives_any_two_losses() }
  expect sample.archive.widths() == [6, 6]
}

test "a merge that loses drives partway is given up, unless it has committed" {
  var sample = crowded()
  steps = each(0..=10)
  sample.archive.run_for(steps)
  for drive in [each(0..9), each(0..9)] { sample.archive.lose_drive(drive) }
  expect sample.archive.remaining_steps().has(:skipped(:drive_lost)) == (steps < 3)
  expect sample.readable_without([]) == [0, 1, 2] and sample.archive.is_tidy()
}

test "losses that each narrow stripe survives aren't gathered into one stripe" {
  var sample = Sample(8, 2, [8, 8])
  sample.archive.run_for(1)
  for stripe in sample.archive.stripes() {
    for drive in stripe.layout.data_drives() { sample.archive.lose_drive(drive) }
  }

  expect sample.archive.step() == :skipped(:drive_lost)
  expect sample.readable_without([]) == [0, 1]
}

test "a stripe that warms up before the commit is left as it was" {
  var archive = crowded().archive
  layouts = archive.stripes().map(stripe => stripe.layout)
  archive.run_for(each(0..3))
  archive.set_popularity(each(0..3), 6)
  expect archive.remaining_steps()[0] == :skipped(:stripe_warmed)
  expect archive.stripes().map(stripe => stripe.layout) == layouts and archive.is_tidy()
}

test "the rest of a plan goes on when one merge is given up" {
  var sample = Sample(12, 2, List.filled(9, Size(8)))
  plan = sample.archive.plan(policy)
  warmed = plan.merges[each(0..3)].sources.map(source => source.id)

  // Each file has one stripe, whose id is the same as its own.
  sample.archive.set_popularity(warmed[0], 6)
  done = sample.archive.carry_out(plan)
  expect done.skipped == [Skipped { stripes: warmed, obstacle: :stripe_warmed }]
  expect "{done}".starts_with("merged 6 stripes into 2, and gave up 1 merge\n")
  expect sample.archive.widths() == [2, 2, 2, 6, 6] and sample.archive.is_tidy()
}

test "a merged stripe is as popular as its most popular file, wherever that is in it" {
  var sample = crowded()
  _ = sample.archive.carry_out(sample.archive.plan(policy))
  sample.add(4, 1, 0)
  wider = Policy { ..policy, max_width: 7 }
  expect sample.archive.plan(wider).merges.size == 1

  sample.archive.set_popularity(each(0..3), 6)
  expect sample.archive.stripes().map(stripe => stripe.popularity) == [6, 0]
  expect sample.archive.plan(wider).merges.is_empty()
}

test "an archive that searches less for partners moves more" {
  archive = Sample(9, 2, [200]).archive
  moves = [1, 256].map(search_limit => {
    archive.plan(Policy { ..policy, search_limit }).merges.sum(merge => Int(merge.moves().size))
  })

  expect moves[0] > moves[1]
}

test "a plan that's made while a drive is lost is carried out in full" {
  var archive = Sample(12, 2, [48]).archive
  archive.lose_drive(each(0..12))
  done = archive.carry_out(archive.plan(Policy { ..policy, max_width: 4 }))
  expect done.merges == 2 and done.skipped.is_empty()
}

test "giving up a merge doesn't delete a shard that a repair put beside its copy" {
  var sample = crowded()
  sample.archive.run_for(0)
  :moved(move) = sample.archive.step() else panic("the first step is a move")

  // Losing the other three steers the repair to the drive that has the copy.
  for drive in [move.from, 3, 5, 6] { sample.archive.lose_drive(drive) }
  sample.archive.repair()
  expect sample.archive.stripes()[2].layout.drives[0] == move.to
  expect sample.archive.remaining_steps()[0] == :skipped(:stripe_changed)
  expect sample.survives_any_two_losses() and sample.archive.is_tidy()
}

test "a plan can't be carried out twice, or on top of another" {
  var archive = crowded().archive
  plan = archive.plan(policy)
  archive.run_for(each(0..10))
  expect archive.start(plan) fails Busy {}
  _ = archive.remaining_steps()
  archive.start(plan)
  expect archive.remaining_steps() == [:skipped(:stripe_changed)]
}

test "a plan that's under way goes on after carry_out is refused" {
  var archive = four_files(signatures).archive
  plan = archive.plan(wide_policy)
  archive.run_for(2, wide_policy)
  expect archive.carry_out(plan) fails busy
    and "{busy}" == "the archive hasn't finished its last plan"
  expect archive.stored_bytes() == 76
  expect "{archive.report()}".lines()[1] == "saved -12 bytes by reading 36"
  expect archive.remaining_steps().size == 10
  expect archive.stored_bytes() == 40 and archive.report().bytes_saved == 24
}

test "merged stripes can be merged again, up to the widest that there can be" {
  var sample = Sample(257, 3, [1020])
  for max_width in [6, 50, 255] {
    _ = sample.archive.carry_out(sample.archive.plan(Policy { ..policy, max_width }))
  }

  expect sample.archive.widths() == [255] and sample.archive.has_true_parity()
  drives = sample.archive.stripes()[0].layout.drives
  expect sample.readable_without([drives[0], drives[254]]) == [0]
}

test "the report sets the space saved against the bytes read" {
  var archive = crowded().archive
  before = archive.stored_bytes()
  done = archive.carry_out(archive.plan(policy))
  expect done.bytes_saved == before - archive.stored_bytes() and done.bytes_written == 12
  expect "{done}" == """
    merged 3 stripes into 1, and gave up 0 merges
    saved 16 bytes by reading 28
      24 of parity
      4 of data, to move 1 shard
    encoding afresh would have read 24
    """
}

test "a merge with nothing to move reads no data" {
  var archive = Sample(8, 2, [8, 7, 5]).archive
  done = archive.carry_out(archive.plan(policy))
  expect done.merges == 1 and done.parity_bytes_read == 24
  expect done.data_bytes_read == 0 and archive.drives.traffic.data_read == 0
}

test "stripes of width 1 are merged by their parity, though it's twice their data" {
  var archive = Sample(12, 1, [4, 4, 4, 4]).archive
  expect archive.stored_bytes() == 48
  done = archive.carry_out(archive.plan(Policy { popularity_threshold: 0, max_width: 4 }))
  expect (done.stripes_merged, done.merges, done.shards_moved) == (4, 1, 0)
  expect (done.bytes_saved, done.bytes_read(), done.parity_bytes_read) == (24, 32, 32)
  expect done.data_bytes_merged == 16 and archive.stored_bytes() == 24
}

test "nothing is moved when there are more stripes than the search limit" {
  var archive = Sample(24, 4, List.filled(512, Size(16))).archive
  done = archive.carry_out(archive.plan(Policy { popularity_threshold: 0, max_width: 16 }))
  expect (done.stripes_merged, done.merges, done.shards_moved) == (512, 128, 0)
  expect (done.bytes_saved, done.bytes_read(), done.parity_bytes_read) == (3072, 4096, 4096)
  expect archive.stored_bytes() == 9216
}

test "a merge that's given up saves nothing, but its reads count and a download's don't" {
  var archive = crowded().archive
  archive.run_for(1)
  _ = archive.read(0)
  archive.set_popularity(0, 6)
  _ = archive.remaining_steps()
  skipped = Skipped { stripes: [0, 1, 2], obstacle: :stripe_warmed }
  expect archive.report()
    == Report { skipped: [skipped], data_bytes_read: 4, shards_moved: 1, bytes_written: 4 }
}

test "a report that's kept doesn't change with later steps or plans" {
  var archive = Sample(12, 2, List.filled(9, Size(8))).archive
  archive.run_for(0)
  for merge in [0, 2] {
    archive.set_popularity(archive.run.jobs[merge].merge.sources[0].id, 6)
  }

  for _ in 0..each(0..12) { _ = archive.step() }
  twin = copy archive
  kept = copy archive.report()
  _ = archive.remaining_steps()
  expect (archive.report().merges, archive.report().skipped.size) == (1, 2)
  expect kept == twin.report()
  archive.run_for(0)
  expect kept == twin.report()
}

test "space is saved only as the old shards are deleted" {
  var archive = crowded().archive, saved = List<Int>()
  archive.run_for(0)
  while archive.step() is not none {
    expect archive.report().bytes_saved == 48 - archive.stored_bytes()
    saved.push(archive.report().bytes_saved)
  }

  expect saved == [-4, -12, -12, -8, -4, 0, 4, 8, 12, 16]
}

test "an old shard that's lost with its drive doesn't count as saved" {
  var archive = Sample(8, 2, [8, 8]).archive
  archive.run_for(2)
  [wide] = archive.stripes() else panic("the merge has committed")
  for drive in 0..8 {
    if not wide.layout.drives.has(drive) { archive.lose_drive(drive) }
  }

  expect archive.remaining_steps() == List.filled(4, Step.deleted)
  expect archive.report().bytes_saved == 0
}

test "a report adds up all the merges of its own plan, and no others" {
  var archive = Sample(12, 2, [64]).archive
  for (max_width, merges) in [(4, 4), (8, 2)] {
    before = copy archive
    plan = archive.plan(Policy { ..policy, max_width })
    done = archive.carry_out(plan)
    shards_moved = plan.merges.sum(merge => Int(merge.moves().size))
    expect done == Report {
      merges,
      stripes_merged: 2 * merges,
      bytes_saved: before.stored_bytes() - archive.stored_bytes(),
      data_bytes_merged: 64,
      parity_bytes_read: 16 * merges,
      data_bytes_read: 4 * shards_moved,
      shards_moved,
      bytes_written: archive.drives.traffic.written - before.drives.traffic.written,
    }
  }
}
