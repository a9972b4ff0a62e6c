// Merges 255 MiB into stripes of the greatest width, loses two drives and reads it all back. Then
// it tries three lost drives and a repair, a removal, overwriting, and a plan for a million
// stripes. Unlike the other tests, it's run as a built program.

import random
import stripes { Archive, FileId, Layout, Policy, Stripe }
import ../planner

// The odd shard size leaves a tail after the last whole vector.
const shard_size = 65_537

// Each archive has just enough narrow stripes to fill 16 of the widest.
const narrow_width = 5
const wide_width = 255
const wide_count = 16
const narrow_count = wide_count * wide_width / narrow_width

const data_bytes = wide_count * wide_width * shard_size
const merged_bytes = wide_count * (wide_width + 2) * shard_size
const policy = Policy { popularity_threshold: 0, max_width: wide_width }

fn main() {
  merge_widest()
  salvage_widest()
  narrow_widest()
  overwrite_widest()
  plan_a_million()
}

fn random_files(seed: Int, count: Size, size: Size) -> List<List<u8>> {
  var rng = random.new(seed)
  List.filled_by(count, _ => rng.bytes(size))
}

// Stores these files in narrow stripes. Each one's number is its position in the list.
fn archive_of(files: [List<u8>]) -> Archive {
  var archive = Archive(260, shard_size)
  for bytes in files { _ = archive.add(bytes, narrow_width, popularity: 0) }
  archive
}

fn merge_widest() {
  files = random_files(seed: 1, count: 1, size: data_bytes)
  var archive = archive_of(files)
  report = archive.carry_out(archive.plan(policy))
  if report.merges != wide_count { panic("the narrow stripes should fill the wide ones") }
  if archive.stored_bytes() != merged_bytes { panic("the old shards should be gone") }

  for drive in [0, 129] { archive.lose_drive(drive) }
  if archive.read(0) != files[0] { panic("the file is damaged") }
}

// Each file has a narrow stripe to itself, so most outlive the wide stripe that they end up in.
fn salvage_widest() {
  files = random_files(seed: 2, count: narrow_count, size: narrow_width * shard_size)
  var archive = archive_of(files)
  _ = archive.carry_out(archive.plan(policy))
  for drive in [0, 129, 200] { archive.lose_drive(drive) }

  var lost = List<Size>()
  archive.repair() catch left { lost = left.lost_files }
  if not 1 <= lost.size <= 3 * 16 { panic("each stripe should lose three files at most") }
  archive.repair()

  for drive in [1, 130] { archive.lose_drive(drive) }
  for file, bytes in files {
    found = archive.read(file) catch :lost_file(_) {
      if lost.has(file) { continue }
      panic("a file that outlived its stripe wasn't protected")
    }

    if lost.has(file) or found != bytes { panic("a file is damaged") }
  }
}

// Each stripe loses a few of its files. Then all the rest go, with two drives lost.
fn narrow_widest() {
  files = random_files(seed: 3, count: narrow_count, size: narrow_width * shard_size)
  var archive = archive_of(files)
  _ = archive.carry_out(archive.plan(policy))

  ids = List.filled_by(files.size, file => FileId(file))
  oldest = ids[..30]
  preview = archive.preview_removal(oldest)
  if archive.remove(oldest) != preview { panic("the preview should be what happens") }
  if preview.parity_bytes_read == 0 { panic("some stripe should be narrowed by its parity") }
  left = merged_bytes - oldest.size * narrow_width * shard_size
  if archive.stored_bytes() != left { panic("the files should be gone") }

  for drive in [0, 129] { archive.lose_drive(drive) }
  for file in ids[oldest.size..] {
    if archive.read(file) != files[file] { panic("a file is damaged") }
  }

  if archive.remove(ids).stripes_dropped != wide_count { panic("every stripe should be dropped") }
  if archive.stored_bytes() != 0 { panic("nothing should be left") }
}

// The file is in merged stripes, in narrow ones, and in a merge that's about to commit.
fn overwrite_widest() {
  versions = random_files(seed: 4, count: 2, size: data_bytes - 9)
  var archive = archive_of(versions[..1])
  archive.start(archive.plan(policy))
  for _ in 0..9 {
    while archive.step() is some(step) and step is not :wrote_parity {}
  }

  archive.overwrite(0, versions[1])
  while archive.step() is not none {}
  if archive.stored_bytes() != merged_bytes { panic("every merge should have been done") }

  for drive in [0, 129] { archive.lose_drive(drive) }
  if archive.read(0) != versions[1] { panic("the file should have its new bytes") }
}

// The stripes alternate between two sets of drives, so each has a partner that needs no move.
fn plan_a_million() {
  layouts = [Layout([0, 1, 2, 3, 4, 5]), Layout([6, 7, 8, 9, 10, 11])]
  all = List.filled_by(1_000_000, id => Stripe { id, layout: layouts[id % 2], popularity: 0 })
  plan = planner.plan(all, Policy { popularity_threshold: 0, max_width: 8 }, drive_count: 12)
  if plan.merges.size != 500_000 { panic("every stripe should have a partner") }
  if plan.merges.any(merge => not merge.moves().is_empty()) { panic("nothing should move") }
}
