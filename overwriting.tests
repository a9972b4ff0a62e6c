import random

test "a file is overwritten in a stripe of its own" {
  var sample = four_files()
  sample.overwrite(1, "resigned")
  expect sample.archive.read(1) == "resigned".bytes and sample.archive.stored_bytes() == 64
  expect sample.survives_any_two_losses()
}

test "an overwritten file is merged like any other" {
  var sample = four_files()
  sample.overwrite(3, "resigned")
  _ = sample.archive.carry_out(sample.archive.plan(wide_policy))
  expect sample.has_merged_four_files()
  for drive in [3, 8] { sample.archive.lose_drive(drive) }
  expect sample.archive.read(3) == "resigned".bytes
}

test "a hot file is overwritten in a stripe that it shares, again and again" {
  var sample = merged_without([])
  sample.archive.set_popularity(2, 100)
  for bytes in ["resigned", "new-key!", "new-key!"] { sample.overwrite(2, bytes) }
  expect sample.has_merged_four_files() and sample.archive.stripes()[0].popularity == 100
  expect sample.archive.read(2) == "new-key!".bytes and sample.survives_any_two_losses()
}

test "an overwrite needs the file's own size, without its padding" {
  var sample = Sample(12, 2, [18, 0])
  expect sample.archive.stored_bytes() == 44
  for size in [17, 20] {
    expect sample.failed_overwrite(0, "x".repeat(size)) == :wrong_size(18)
  }

  sample.overwrite(0, "eighteen new bytes")
  expect sample.archive.read(0) == "eighteen new bytes".bytes
  sample.overwrite(1, "")
  expect sample.failed_overwrite(1, "x") == :wrong_size(0)
  expect sample.archive.stored_bytes() == 44 and sample.survives_any_two_losses()

  for drive in [8, 3] { sample.archive.lose_drive(drive) }
  expect sample.failed_overwrite(0, "x".repeat(18)) == :damaged_stripes([0, 2])
  expect sample.archive.read(0) == "eighteen new bytes".bytes
}

test "a stripe with a lost drive has to be repaired before an overwrite" {
  var sample = merged_without([4])
  expect sample.failed_overwrite(0, "resigned") == :damaged_stripes([4])
  expect sample.failed_overwrite(0, "short") == :wrong_size(8)
  expect sample.archive.read(0) == random_contents[0] and sample.archive.stored_bytes() == 36
  sample.archive.repair()
  sample.overwrite(0, "resigned")
  expect sample.archive.stored_bytes() == 40 and sample.survives_any_two_losses()
}

test "an overwrite names each damaged stripe once, in the order of their ids" {
  var sample = Sample(6, 2, [20])
  _ = sample.archive.carry_out(sample.archive.plan(Policy { ..policy, max_width: 4 }))
  expect not sample.archive.files[0].stripe_ids().is_sorted()
  common = sample.archive.catalog[2].layout.drives[0]
  sample.archive.lose_drive(common)
  expect sample.failed_overwrite(0, "x".repeat(20)) == :damaged_stripes([2, 3])
  for drive in 0..6 { sample.archive.lose_drive(drive) }
  expect sample.failed_overwrite(0, "x".repeat(20)) == :lost_file(0)
}

test "a removed file can't be overwritten, but one in its narrowed stripe can" {
  var sample = merged_without([])
  _ = sample.remove([0])
  for bytes in ["resigned", ""] { expect sample.failed_overwrite(0, bytes) == :removed_file(0) }
  expect sample.failed_overwrite(9, "resigned") == :unknown_file(9)
  sample.overwrite(1, "resigned")
  expect sample.archive.stripes().map(stripe => stripe.id) == [5]
  expect sample.archive.stored_bytes() == 32
  expect sample.kept_files() == [1, 2, 3] and sample.survives_any_two_losses()
}

test "a lost file can't be overwritten, but one in its salvaged stripe can" {
  var sample = merged_without([0, 1, 5])
  expect sample.failed_overwrite(1, "resigned") == :lost_file(1)
  expect sample.failed_overwrite(2, "resigned") == :damaged_stripes([4])
  _ = sample.failed_repair()
  expect sample.failed_overwrite(1, "resigned") == :lost_file(1)
  sample.overwrite(2, "resigned")
  expect sample.archive.stored_bytes() == 28
  expect sample.kept_files() == [2, 3] and sample.survives_any_two_losses()
}

test "an overwrite fails for its size before a lost file, and for that before a lost drive" {
  var sample = merged_without([0, 1, 5])
  _ = sample.failed_repair()
  sample.archive.lose_drive(6)
  expect sample.failed_overwrite(1, "short") == :wrong_size(8)
  expect sample.failed_overwrite(1, "resigned") == :lost_file(1)
  expect sample.failed_overwrite(2, "resigned") == :damaged_stripes([5])
  expect "{Error.wrong_size(8)}" == "the new bytes have to match the file's size, which is 8"
}

test "a lost file fails as lost while its stripe waits for drives" {
  var sample = merged_without([0, 1, 2, 4, 5, 7])
  expect sample.failed_repair()
    == Unrepaired { short_of_drives: [4], beyond_repair: [4], lost_files: [0, 1] }
  expect sample.failed_overwrite(1, "resigned") == :lost_file(1)
  expect sample.failed_overwrite(1, "short") == :wrong_size(8)
  expect sample.failed_overwrite(2, "resigned") == :damaged_stripes([4])
  expect sample.archive.stored_bytes() == 20

  _ = sample.archive.add_drive()
  _ = sample.failed_repair()
  expect sample.failed_overwrite(1, "resigned") == :lost_file(1)
  sample.overwrite(2, "resigned")
  expect sample.archive.stored_bytes() == 28
}

test "a file whose lost pieces can be rebuilt is overwritten after a repair" {
  var sample = merged_without([5, 6])
  expect sample.archive.read(1) == random_contents[1]
  expect sample.failed_overwrite(1, "resigned") == :damaged_stripes([4])
  sample.archive.repair()
  sample.overwrite(1, "resigned")
  expect sample.survives_any_two_losses()
}

test "an overwrite reads and writes only the file's own shards and their parity" {
  var sample = merged_singles(255, 2)
  file = sample.archive.catalog[510].pieces[each(0, 254)].file
  was = sample.archive.drives.traffic
  sample.overwrite(file, "four")
  now = sample.archive.drives.traffic
  expect now.data_read - was.data_read == 4 and now.parity_read - was.parity_read == 8
  expect now.written - was.written == 12 and sample.readable_without([]) == sample.kept_files()
}

test "a file can be overwritten at any step of a merge, which then goes on as before" {
  var sample = four_files()
  sample.archive.run_for(each(0..=12), wide_policy)
  var undisturbed = copy sample.archive
  sample.overwrite(each(0..4), "resigned")
  expect sample.survives_any_two_losses()
  expect sample.archive.remaining_steps() == undisturbed.remaining_steps()
  expect sample.has_merged_four_files() and sample.survives_any_two_losses()
}

test "a plan ends even if every file is overwritten after every step" {
  var sample = four_files(), rng = random.new(1)
  sample.archive.run_for(0, wide_policy)
  for _ in 0..12 {
    expect sample.archive.step() is not none
    for file in 0..4 { sample.overwrite(file, rng.bytes(8)) }
  }

  expect sample.archive.step() is none
  expect sample.has_merged_four_files() and sample.survives_any_two_losses()
}

test "a merge has the new bytes of a file that was only hot while it was overwritten" {
  var sample = four_files()
  sample.archive.run_for(2, wide_policy)
  sample.archive.set_popularity(3, 100)
  sample.overwrite(3, "resigned")
  sample.archive.set_popularity(3, 0)
  expect sample.archive.step() == :committed(4) and sample.survives_any_two_losses()
}

test "a merge that can no longer commit doesn't get in an overwrite's way" {
  var sample = four_files()
  sample.archive.run_for(2, wide_policy)

  // These drives have the merge's copy, P and Q, and nothing of file 3's own stripe.
  lost: Drive? = each(8, 7, 4, none)
  if lost is some(drive) { sample.archive.lose_drive(drive) } else { _ = sample.remove([0]) }
  sample.overwrite(3, "resigned")
  expect sample.archive.remaining_steps()[0] is :skipped(_)
  sample.archive.repair()
  expect sample.archive.is_tidy() and sample.survives_any_two_losses()
}

test "a copy that's taken during a merge is overwritten apart from the original" {
  var original = four_files(signatures).archive
  original.run_for(2, wide_policy)
  var twin = copy original
  twin.overwrite(3, "resigned")
  _ = twin.remaining_steps()
  expect twin.stored_bytes() == 40 and original.stored_bytes() == 76

  _ = original.remaining_steps()
  for drive in [3, 8] {
    twin.lose_drive(drive)
    original.lose_drive(drive)
  }

  expect twin.read(3) == "resigned".bytes and original.read(3) == "file3-v1".bytes
  original.lose_drive(7)
  expect original.read(3) fails lost
    and "{lost}" == "part of file 3 is in a stripe that has lost more than two shards"
}
