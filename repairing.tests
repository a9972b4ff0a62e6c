test "after a repair, any two more drives can be lost" {
  var sample = Sample(7, 3, [29, 5, 12])
  before = sample.archive.stored_bytes()
  sample.archive.lose_drive(each(0..7))
  sample.archive.lose_drive(each(0..7))
  sample.archive.repair()
  expect sample.archive.stored_bytes() == before and sample.survives_any_two_losses()
}

test "a repair rebuilds what it has drives for, and the rest once there are more" {
  var sample = Sample(5, 2, [8])
  for drive in [0, 1] { sample.archive.lose_drive(drive) }
  expect sample.archive.repair() fails Unrepaired {
    short_of_drives: [0],
    beyond_repair: [],
    lost_files: [],
  }

  expect sample.readable_without([2]) == [0]
  expect sample.archive.add_drive() == 5
  sample.archive.repair()
  expect sample.survives_any_two_losses()
}

test "a stripe that's beyond repair doesn't stop the others' repair" {
  var sample = Sample(8, 2, [8, 8])
  for drive in [0, 1, 2, 7] { sample.archive.lose_drive(drive) }
  expect sample.archive.repair() fails Unrepaired {
    short_of_drives: [],
    beyond_repair: [0],
    lost_files: [0],
  }

  expect sample.readable_without([4, 5]) == [1]
}

test "a repair lists each lost file once, in ascending order" {
  var archive = Sample(12, 2, [16, 8, 0, 24]).archive
  _ = archive.carry_out(archive.plan(policy))
  for drive in 0..12 { archive.lose_drive(drive) }
  expect archive.repair() fails Unrepaired { lost_files: [0, 1, 3], .. }
}

test "a repair's failure says how many stripes are left, and why" {
  left = Unrepaired { short_of_drives: [4], beyond_repair: [5, 6] }
  expect "{left}" == "1 stripe needs more drives, and 2 can't be rebuilt"
}

test "a repair's failure says how many files are lost" {
  one = Unrepaired { beyond_repair: [5], lost_files: [7] }
  expect "{one}" == "0 stripes need more drives, and 1 can't be rebuilt, so 1 file is lost"
  three = Unrepaired { ..one, lost_files: [0, 1, 7] }
  expect "{three}" == "0 stripes need more drives, and 1 can't be rebuilt, so 3 files are lost"
}

test "the data that outlives its stripe becomes a new stripe" {
  var sample = merged_without([0, 1, 5])
  expect sample.failed_repair() == Unrepaired { beyond_repair: [4], lost_files: [0, 1] }
  [salvaged] = sample.archive.stripes() else panic("one stripe replaces the old one")
  expect salvaged.id == 5 and salvaged.layout.data_drives() == [6, 10, 11, 3, 8]
  expect salvaged.layout.parity_drives().all(drive => drive is 2 | 4 | 7 | 9)
  expect sample.archive.stored_bytes() == 28 and sample.archive.has_true_parity()

  traffic = sample.archive.drives.traffic
  sample.archive.repair()
  expect sample.archive.stripes() == [salvaged] and sample.archive.drives.traffic == traffic
  expect sample.survives_any_two_losses()
}

test "a salvaged stripe can be merged" {
  var sample = merged_without([0, 1, 5])
  _ = sample.failed_repair()
  sample.archive.repair()
  sample.add(8, 2, 0)
  done = sample.archive.carry_out(sample.archive.plan(wide_policy))
  expect done.merges == 1 and done.parity_bytes_read == 16
  expect sample.archive.widths() == [7] and sample.archive.stored_bytes() == 36
  expect sample.kept_files() == [2, 3, 4] and sample.survives_any_two_losses()
}

test "a stripe is salvaged without its parity, and the report is left alone" {
  var sample = merged_without([0, 4, 7])
  expect sample.failed_repair() == Unrepaired { beyond_repair: [4], lost_files: [0] }
  [salvaged] = sample.archive.stripes() else panic("one stripe replaces the old one")
  expect salvaged.layout.drives == [1, 5, 6, 10, 11, 3, 8, 2, 9]
  expect sample.archive.stored_bytes() == 36 and sample.archive.report().bytes_saved == 24
  expect sample.readable_without([5, 6]) == [1, 2, 3]
}

test "a stripe stays as it is until there are two drives for its new parity" {
  var sample = merged_without([0, 1, 2, 4, 5, 7])
  before = sample.archive.stripes()
  beyond = Unrepaired { beyond_repair: [4], lost_files: [0, 1] }
  expect sample.failed_repair() == Unrepaired { ..beyond, short_of_drives: [4] }
  expect sample.archive.stripes() == before and sample.archive.stored_bytes() == 20

  expect sample.archive.add_drive() == 12 and sample.failed_repair() == beyond
  expect sample.archive.stripes()[0].layout.parity_drives().sorted() == [9, 12]
  expect sample.archive.stored_bytes() == 28
  sample.archive.repair()
}

test "a stripe with no data left just goes" {
  var sample = merged_without([0, 1, 5, 6, 10, 11, 3, 8])
  expect sample.failed_repair() == Unrepaired { beyond_repair: [4], lost_files: [0, 1, 2, 3] }
  expect sample.archive.stripes().is_empty() and sample.archive.stored_bytes() == 0
  sample.archive.repair()
  expect sample.readable_without([]).is_empty()
}

test "a merged stripe that loses only two shards is rebuilt, and keeps its id" {
  var sample = merged_without([0, 1])
  sample.archive.repair()
  [wide] = sample.archive.stripes() else panic("the stripe is still there")
  expect wide.id == 4 and wide.layout.drives == [2, 9, 5, 6, 10, 11, 3, 8, 7, 4]
}

test "a merge is given up if one of its stripes is salvaged" {
  var sample = four_files()
  sample.archive.run_for(0, wide_policy)
  expect sample.archive.step() is some(:moved(_)) and sample.archive.step() == :wrote_parity
  for drive in [4, 5, 7] { sample.archive.lose_drive(drive) }
  expect sample.failed_repair() == Unrepaired { beyond_repair: [1], lost_files: [1] }
  expect sample.archive.catalog[4].layout.data_drives() == [6]
  expect sample.archive.remaining_steps()[0] == :skipped(:stripe_changed)
  expect sample.archive.stripes().size == 4 and sample.archive.stored_bytes() == 60
  expect sample.survives_any_two_losses()
}

test "a hot stripe is salvaged, and only the files with a piece in the new one warm it" {
  var sample = merged_without([0, 1, 5])
  for file, popularity in [9, 7, 3, 2] { sample.archive.set_popularity(file, popularity) }
  _ = sample.failed_repair()
  expect sample.archive.stripes().map(stripe => (stripe.id, stripe.popularity)) == [(5, 7)]
}

test "a salvaged stripe can be repaired, and salvaged again" {
  var sample = merged_without([0, 1, 5])
  _ = sample.failed_repair()
  sample.archive.lose_drive(6)
  sample.archive.repair()
  [salvaged] = sample.archive.stripes() else panic("the stripe is still there")
  expect salvaged.id == 5 and sample.survives_any_two_losses()

  // File 1 loses its other piece, and file 2 both of its own.
  for drive in salvaged.layout.drives[..3] { sample.archive.lose_drive(drive) }
  expect sample.failed_repair() == Unrepaired { beyond_repair: [5], lost_files: [1, 2] }
  expect sample.archive.widths() == [2] and sample.survives_any_two_losses()
}

test "the widest stripe is salvaged on the drives that it leaves" {
  var sample = Sample(257, 255, [1020])
  drives = sample.archive.stripes()[0].layout.drives
  for drive in drives[..3] { sample.archive.lose_drive(drive) }
  expect sample.failed_repair() == Unrepaired { beyond_repair: [0], lost_files: [0] }
  expect sample.archive.stripes().map(stripe => stripe.layout.drives) == [drives[3..]]
  expect sample.archive.has_true_parity() and sample.archive.is_tidy()
}

test "three drives can be lost and repaired for at any step of a merge" (lost: [u8; 3]) {
  set_time_limit(120s)
  for steps in 0..=10 {
    var sample = crowded()
    sample.archive.run_for(steps)
    for drive in lost { sample.archive.lose_drive(drive % 9) }
    _ = sample.checked_repair()
    for _ in 0..3 { _ = sample.archive.add_drive() }
    expect sample.checked_repair().short_of_drives.is_empty()
    _ = sample.archive.remaining_steps()
    expect sample.archive.is_tidy() and sample.archive.has_true_parity()
    expect sample.survives_any_two_losses()
  }
}
