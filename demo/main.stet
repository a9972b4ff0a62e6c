// Keeps ten years of releases, and widens the stripes of those that few people download, while
// drives fail along the way.

import random
import stripes { Archive, Policy }

const policy = Policy { popularity_threshold: 10, max_width: 16 }

fn main() {
  var archive = Archive(drive_count: 24, shard_size: 4096), rng = random.new(2027)
  releases = List.filled_by(40, _ => rng.bytes(rng.between(50_000, 150_000)))
  for age, release in releases {
    // Each release has half the downloads of the one that came a quarter later.
    _ = archive.add(release, width: 4, popularity: 5000 >> age)
  }

  describe("Before", archive)
  plan = archive.plan(policy)
  Console.print("The plan has {plan.merges.size} merges. The last few are:")
  for merge in plan.merges.last_items(3) {
    ids = merge.sources.map(source => source.id)
    Console.print("  stripes {ids} into one of width {merge.layout.width()}")
    for move in merge.moves() {
      Console.print("    moving shard {move.position} from drive {move.from} to {move.to}")
    }
  }

  Console.print("\n{archive.carry_out(plan)}\n")
  describe("After", archive)

  // Two years on, more releases have cooled. This time, two drives fail during the merges.
  for age in 0..releases.size { archive.set_popularity(age, 5000 >> (age + 8)) }
  archive.start(archive.plan(policy))
  for _ in 0..30 { _ = archive.step() }
  for drive in [3, 17] { archive.lose_drive(drive) }
  while archive.step() is not none {}
  report = archive.report()
  Console.print("\nTwo years later, drives 3 and 17 fail during the next plan.")
  Console.print("Merges done: {report.merges}. Given up: {report.skipped.size}.")
  check(edit archive, releases)

  archive.repair()
  _ = archive.carry_out(archive.plan(policy))
  describe("After a repair and a new plan", archive)
  check(edit archive, releases)
}

fn describe(when: Str, archive: Archive) {
  all = archive.stripes()
  data_shards = all.sum(stripe => Int(stripe.layout.width()))
  overhead = (100.0 * F64(2 * all.size) / F64(data_shards)).to_fixed(0)
  size = archive.stored_bytes().with_commas()
  Console.print("{when}: {all.size} stripes in {size} bytes. Parity adds {overhead}%.")
}

fn check(edit archive: Archive, releases: [List<u8>]) {
  var intact = 0
  for file, release in releases { intact += Int(archive.read(file) == release) }
  Console.print("{intact} of {releases.size} releases read back intact.")
}
