// Merges 255 MiB into stripes of the greatest width, loses two drives and reads it all back. Unlike
// the other tests, it's run as a built program.

import random
import stripes { Archive, Policy }

fn main() {
  // The odd shard size leaves a tail after the last whole vector.
  var archive = Archive(drive_count: 260, shard_size: 65_537), rng = random.new(1)
  bytes = rng.bytes(16 * 255 * 65_537)
  file = archive.add(bytes, width: 5, popularity: 0)
  report = archive.carry_out(archive.plan(Policy { popularity_threshold: 0, max_width: 255 }))
  if report.merges != 16 { panic("816 stripes of width 5 should fill 16 of width 255") }
  if archive.stored_bytes() != 16 * 257 * 65_537 { panic("the old shards should be gone") }

  for drive in [0, 129] { archive.lose_drive(drive) }
  if archive.read(file) != bytes { panic("the file is damaged") }
}
