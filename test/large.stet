// Merges 255 MiB into stripes of the greatest width, loses two drives and reads it all back. Then
// it tries three lost drives and a repair, a removal, overwriting, and a plan for a million
// stripes. Unlike the other tests, it's run as a built program.

import random
import stripes { Archive, Layout, Policy, Stripe }
import ../planner

fn main() {
  // The odd shard size leaves a tail after the last whole vector.
  var archive = Archive(drive_count: 260, shard_size: 65_537), rng = random.new(1)
  bytes = rng.bytes(16 * 255 * 65_537)
  file = archive.add(bytes, width: 5, popularity: 0)
  report = archive.carry_out(archive.plan(Policy { popularity_threshold: 0, max_width: 255 }))
  if report.merges != 16 { panic("816 stripes of width 5 should fill 16 of width 255") }
  if archive.stored_bytes() != 16 * 257 * 65_537 { panic("the old shards should be gone") }

  for drive in [0, 129] { archive.lose_drive(drive) }
  if archive.read(file) != bytes { panic("the file is damaged") }

  salvage_widest()
  narrow_widest()
  overwrite_widest()
  plan_a_million()
}

// Each file has a stripe of width 5 to itself, so most outlive the wide stripe that they end up in.
fn salvage_widest() {
  var archive = Archive(drive_count: 260, shard_size: 65_537), rng = random.new(2)
  files = List.filled_by(816, _ => rng.bytes(5 * 65_537))
  for bytes in files { _ = archive.add(bytes, width: 5, popularity: 0) }
  _ = archive.carry_out(archive.plan(Policy { popularity_threshold: 0, max_width: 255 }))
  for drive in [0, 129, 200] { archive.lose_drive(drive) }

  var lost = List<Size>()
  archive.repair() catch left { lost = left.lost_files }
  if not 1 <= lost.size <= 3 * 16 { panic("each stripe should lose three files at most") }
  archive.repair()

  for drive in [1, 130] { archive.lose_drive(drive) }
  for file, bytes in files {
    found = archive.read(file) catch :lost_file(_) {
      if lost.has(file) { continue }
      panic("a file that outlived its stripe wasn't protected")
    }

    if lost.has(file) or found != bytes { panic("a file is damaged") }
  }
}

// Each stripe loses a few of its files. Then all the rest go, with two drives lost.
fn narrow_widest() {
  var archive = Archive(drive_count: 260, shard_size: 65_537), rng = random.new(3)
  files = List.filled_by(816, _ => rng.bytes(5 * 65_537))
  ids = List.filled_by(files.size, file => archive.add(files[file], width: 5, popularity: 0))
  _ = archive.carry_out(archive.plan(Policy { popularity_threshold: 0, max_width: 255 }))

  oldest = ids[..30]
  preview = archive.preview_removal(oldest)
  if archive.remove(oldest) != preview { panic("the preview should be what happens") }
  if preview.parity_bytes_read == 0 { panic("some stripe should be narrowed by its parity") }
  if archive.stored_bytes() != (16 * 257 - 30 * 5) * 65_537 { panic("the files should be gone") }

  for drive in [0, 129] { archive.lose_drive(drive) }
  for file in ids[30..] {
    if archive.read(file) != files[file] { panic("a file is damaged") }
  }

  if archive.remove(ids).stripes_dropped != 16 { panic("every stripe should be dropped") }
  if archive.stored_bytes() != 0 { panic("nothing should be left") }
}

// The file is in merged stripes, in narrow ones, and in a merge that's about to commit.
fn overwrite_widest() {
  var archive = Archive(drive_count: 260, shard_size: 65_537), rng = random.new(4)
  size = 16 * 255 * 65_537 - 9
  file = archive.add(rng.bytes(size), width: 5, popularity: 0)
  archive.start(archive.plan(Policy { popularity_threshold: 0, max_width: 255 }))
  for _ in 0..9 {
    while archive.step() is some(step) and step is not :wrote_parity {}
  }

  bytes = rng.bytes(size)
  archive.overwrite(file, bytes)
  while archive.step() is not none {}
  if archive.stored_bytes() != 16 * 257 * 65_537 { panic("every merge should have been done") }

  for drive in [0, 129] { archive.lose_drive(drive) }
  if archive.read(file) != bytes { panic("the file should have its new bytes") }
}

// The stripes alternate between two sets of drives, so each has a partner that needs no move.
fn plan_a_million() {
  layouts = [Layout([0, 1, 2, 3, 4, 5]), Layout([6, 7, 8, 9, 10, 11])]
  all = List.filled_by(1_000_000, id => Stripe { id, layout: layouts[id % 2], popularity: 0 })
  plan = planner.plan(all, Policy { popularity_threshold: 0, max_width: 8 }, drive_count: 12)
  if plan.merges.size != 500_000 { panic("every stripe should have a partner") }
  if plan.merges.any(merge => not merge.moves().is_empty()) { panic("nothing should move") }
}
