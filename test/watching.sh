#!/bin/sh
# Prints the report after each step of a plan whose 100,000 merges are all given up. It's run from
# source, since a build can leave out a copy that `stet run` makes.
set -eu

. test/support/user_project.sh

cat > src/main.stet <<'END'
import lts/stripes { Archive, Policy }

fn main() {
  var archive = Archive(drive_count: 24, shard_size: 4)
  for _ in 0..400_000 { _ = archive.add("sixteen bytes...", width: 4, popularity: 0) }
  archive.start(archive.plan(Policy { popularity_threshold: 0, max_width: 16 }))
  kept = copy archive.report()
  archive.lose_drive(0)
  while archive.step() is not none { Console.print("{archive.report()}") }

  lost = archive.report().skipped.count(merge => merge.obstacle == :drive_lost)
  Console.print("{lost} for the lost drive, and {kept.skipped.size} in the report that was kept")
  Console.print("{archive.stored_bytes()} bytes stored")
}
END

stet check > checked.txt 2>&1
if grep warning checked.txt; then exit 1; fi

# It takes a few seconds, or several minutes if each look at the report copies it.
timeout 60 stet run src/main.stet > printed.txt
tail -n 7 printed.txt > last.txt
diff - last.txt <<'END'
merged 0 stripes into 0, and gave up 100,000 merges
saved 0 bytes by reading 0
  0 of parity
  0 of data, to move 0 shards
encoding afresh would have read 0
100000 for the lost drive, and 0 in the report that was kept
9200000 bytes stored
END
