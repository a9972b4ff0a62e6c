// Times the parity code, the planner and a whole archive at large sizes.

import random
import stripes { Archive, Layout, Policy, Stripe }
import ../parity { Parity }
import ../planner

const policy = Policy { popularity_threshold: 10, max_width: 16 }

fn main() {
  for shard_size in [64 << 10, 1 << 20] { time_parity(shard_size) }
  for drive_count in [24, 100, 10_000] { time_planner(1_000_000, drive_count) }
  time_archive(2 << 30, 1 << 20)
  time_archive(1 << 30, 1 << 10)
}

fn time_parity(shard_size: Size) {
  var rng = random.new(1)
  shards = List.filled_by(16, _ => rng.bytes(shard_size))
  views = shards.map(shard => shard[..])
  whole = parity.encode(views)
  narrow = List.filled_by(4, i => parity.encode(views[4 * i..4 * i + 4]))
  var damaged: List<[u8]?> = [none, none]
  for shard in views[2..] + [whole.p[..], whole.q[..]] { damaged.push(shard) }

  encode = time_each(() => parity.encode(views).q[0] == whole.q[0])
  rebuild = time_each(() => parity.rebuild(damaged)[1][0] == shards[1][0])
  merge = time_each(() => {
    var merged = copy narrow[0]
    for other in narrow[1..] { merged.append(other.width, other.p, other.q) }
    merged.q[0] == whole.q[0]
  })

  Console.print("16 shards of {shard_size >> 10} KiB")
  Console.print("  encode {encode}, merge from 4 stripes {merge}, rebuild 2 {rebuild}")
}

fn time_each<E>(is_right: fn() -> Bool fails E) -> Duration fails E {
  start = Clock.monotonic()
  for _ in 0..500 {
    if not is_right() { panic("the answer is wrong") }
  }

  (Clock.monotonic() - start) / 500
}

fn time_planner(stripe_count: Size, drive_count: Size) {
  var rng = random.new(2)
  all = List.filled_by(stripe_count, id => {
    var drives = List<Size>()
    while drives.size < 6 { drives.push_unique(rng.below(drive_count)) }
    Stripe { id, layout: Layout(drives), popularity: 0 }
  })

  start = Clock.monotonic()
  plan = planner.plan(all, policy, drive_count)
  elapsed = Clock.monotonic() - start
  moves = plan.merges.sum(merge => Int(merge.moves().size))
  Console.print("{stripe_count} stripes on {drive_count} drives")
  Console.print("  plan {elapsed}, with {plan.merges.size} merges and {moves} moves")
}

fn time_archive(size: Size, shard_size: stripes.ShardSize) {
  var rng = random.new(3), archive = Archive(24, shard_size)
  bytes = rng.bytes(64 << 20)
  start = Clock.monotonic()
  files = List.filled_by(size / bytes.size, _ => archive.add(bytes, 4, 0))
  stored = Clock.monotonic()
  report = archive.carry_out(archive.plan(policy))
  merged = Clock.monotonic()
  for drive in [0, 1] { archive.lose_drive(drive) }
  if not files.all(file => archive.read(file) == bytes) { panic("a file is damaged") }
  Console.print("{size >> 20} MiB in shards of {shard_size >> 10} KiB")
  Console.print("  store {stored - start}, {report.merges} merges {merged - stored}")
  Console.print("  read with 2 drives lost {Clock.monotonic() - merged}")
}
