// Which drives hold a stripe's shards.

import ./parity { Width, max_width }

// Drives are numbered from 0.
pub type Drive = Size

// The drive of each data shard in order, and then those of P and Q.
pub type Layout { pub readonly drives: List<Drive> } where 3 <= drives.size <= max_width + 2
  // No drive has two shards of a stripe, so losing two drives costs it two shards at most.
  claim every i in 0..@drives.size {
    every j in 0..i { @drives[i] != @drives[j] }
  }

pub type LayoutError = bad_width(Int) | shared_drive(Drive)

LayoutError is Shown {
  fn text(self) -> Text {
    match self {
      :bad_width(width) => "a stripe needs 1 to {max_width} data shards, and not {width}"
      :shared_drive(drive) => "drive {drive} would hold two shards of one stripe"
    }
  }
}

pub fn Layout.new(take drives: List<Drive>) -> Layout fails LayoutError {
  claim if succeeds { result.drives == old drives }

  if not 1 <= drives.size - 2 <= max_width { fail :bad_width(drives.size - 2) }
  for i, drive in drives {
    if drives[..i].has(drive) { fail :shared_drive(drive) }
  }

  Layout { drives }
}

pub fn Layout.width(self) -> Width { @drives.size - 2 }

pub fn Layout.data_drives(self) -> [Drive] { @drives[..@width()] }

pub fn Layout.parity_drives(self) -> [Drive] { @drives[@width()..] }
