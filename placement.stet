// Decides which drives a stripe's shards go on.

import ./layout { Drive, Layout }
import ./parity { Width }

// How full each drive is.
pub data Loads { drives: List<Load> }
pub data Load { shards: Int = 0, is_lost: Bool = false }

pub fn Loads.working_count(self) -> Size { @drives.count(load => not load.is_lost) }

// Counts `change` more shards on each of these drives.
pub fn Loads.add(edit self, drives: [Drive], change: Int) {
  for drive in drives { @drives[drive].shards += change }
}

// Returns the working drive with the fewest shards, out of those that aren't taken.
pub fn Loads.emptiest(self, taken: [Drive]) -> Drive? {
  var best: Drive? = none, fewest = Int.max_value()
  for drive, load in @drives {
    if load.shards < fewest and not load.is_lost and not taken.has(drive) {
      best = drive
      fewest = load.shards
    }
  }

  best
}

// Lays out a new stripe on the emptiest drives, of which there have to be enough. As in RAID, the
// parity takes turns among them, so that merges free space on every drive.
pub fn new_layout(width: Width, turn: Int, loads: Loads) -> Layout {
  claim result.width() == width

  var drives = List<Drive>()
  for _ in 0..width + 2 { drives.push(spare_drive(loads, drives)) }
  first = turn.floor_mod(drives.size)
  Layout(drives[first..] + drives[..first]) catch _ { panic("each shard gets its own drive") }
}

// Lays out the stripe that several merge into, given all of their data drives and all of their
// parity drives. There have to be enough working drives for it.
pub fn merged_layout(data_drives: [Drive], parity_drives: [Drive], loads: Loads) -> Layout {
  claim result.width() == data_drives.size

  // A data shard stays where it is, unless an earlier one is on its drive.
  claim every i, drive in data_drives { result.drives[i] == drive or data_drives[..i].has(drive) }

  // Parity is written afresh, so it's the one to give way when it shares a drive with data.
  var taken = copy data_drives
  reusable = parity_drives.sorted_by(drive => loads.drives[drive].shards)
  for _ in 0..2 {
    taken.push(reusable.first_where(drive => not taken.has(drive)) else spare_drive(loads, taken))
  }

  var drives = copy taken
  for position, drive in data_drives {
    if data_drives[..position].has(drive) {
      drives[position] = spare_drive(loads, taken)
      taken.push(drives[position])
    }
  }

  Layout(drives) catch _ {
    panic("a merged stripe fits, and each shard gets its own drive")
  }
}

// Lays out a stripe whose data shards are already on these drives, with its parity on the emptiest
// of the others. Returns none if there aren't two.
pub fn salvaged_layout(data_drives: [Drive], loads: Loads) -> Layout? {
  claim if result is some(found) { found.data_drives() == data_drives }

  var drives = copy data_drives
  for _ in 0..2 { drives.push(try loads.emptiest(drives)) }
  Layout(drives) catch _ { panic("the data shards were in one stripe") }
}

// Lays out a stripe of just the data shards at these positions. No shard changes its drive.
pub fn narrowed_layout(wide: Layout, kept: [Size]) -> Layout {
  claim result.drives == kept.map(position => wide.drives[position]) + wide.parity_drives()

  drives = kept.map(position => wide.drives[position]) + wide.parity_drives()
  Layout(drives) catch _ { panic("some of the data shards are kept, once each") }
}

fn spare_drive(loads: Loads, taken: [Drive]) -> Drive {
  loads.emptiest(taken) else panic("a stripe has no more shards than there are working drives")
}
