// What carrying out a plan or removing files saved, and what it cost.

import ./drives { Traffic }

// Why a merge was given up. A stripe has changed if it was merged, repaired, salvaged, narrowed or
// dropped since the plan was made.
pub type Obstacle = stripe_changed | stripe_warmed | drive_lost

// A merge that was given up, with the ids of its narrow stripes.
pub data Skipped { stripes: List<Int>, obstacle: Obstacle }

// The bytes saved, read and written are those that the drives counted, even for merges that were
// given up.
pub data Report {
  merges: Int = 0,
  stripes_merged: Int = 0,
  skipped: List<Skipped> = [],

  // What the plan has deleted, less what it has written. A merge writes before it deletes, so this
  // can be negative.
  bytes_saved: Int = 0,

  // The data in the merged stripes, all of which encoding them afresh would have read.
  data_bytes_merged: Int = 0,

  parity_bytes_read: Int = 0,

  // Data is only read to move it.
  data_bytes_read: Int = 0,
  shards_moved: Int = 0,
  bytes_written: Int = 0,
}

pub fn Report.bytes_read(self) -> Int { @parity_bytes_read + @data_bytes_read }

// Adds what the drives did in one step.
internal fn Report.add_traffic(edit self, traffic: Traffic) {
  @parity_bytes_read += traffic.parity_read
  @data_bytes_read += traffic.data_read
  @bytes_written += traffic.written
  @bytes_saved += traffic.bytes_freed()
}

pub Report is Shown {
  fn text(self) -> Text {
    merged = @stripes_merged.with_noun("stripe", "stripes")
    skipped = @skipped.size.with_noun("merge", "merges")
    moved = @shards_moved.with_noun("shard", "shards")
    """
      merged {merged} into {@merges}, and gave up {skipped}
      saved {@bytes_saved.with_commas()} bytes by reading {@bytes_read().with_commas()}
        {@parity_bytes_read.with_commas()} of parity
        {@data_bytes_read.with_commas()} of data, to move {moved}
      encoding afresh would have read {@data_bytes_merged.with_commas()}
      """
  }
}

// What removing some files did, or would do.
pub data Removal {
  stripes_dropped: Int = 0,
  stripes_narrowed: Int = 0,

  // What was deleted from working drives, less what was written.
  bytes_freed: Int = 0,

  data_bytes_read: Int = 0,
  parity_bytes_read: Int = 0,
}

pub Removal is Shown {
  fn text(self) -> Text {
    dropped = @stripes_dropped.with_noun("stripe", "stripes")
    bytes_read = @data_bytes_read + @parity_bytes_read
    """
      dropped {dropped}, and narrowed {@stripes_narrowed.with_commas()}
      freed {@bytes_freed.with_commas()} bytes by reading {bytes_read.with_commas()}
        {@parity_bytes_read.with_commas()} of parity
        {@data_bytes_read.with_commas()} of data
      """
  }
}
