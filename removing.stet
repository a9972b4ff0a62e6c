// Removes files, by dropping or narrowing each stripe that holds a piece of them.

part of stripes

// What a removal leaves of a stripe: the positions of the data shards that stay, in order.
data Remainder { stripe: Int, kept: List<Size> }

// Removes files for good. A stripe that holds nothing else is dropped, and any other that holds a
// piece of them is narrowed. It changes nothing if it fails.
pub fn Archive.remove(edit self, files: [FileId]) -> Removal fails Error {
  remainders = @plan_removal(files)
  before = @drives.traffic
  for remainder in remainders { @cut_down(remainder.stripe, remainder.kept) }
  @forget(files)

  after = @drives.traffic
  Removal {
    ..count_stripes(remainders),
    bytes_freed: (after.freed - before.freed) - (after.written - before.written),
    data_bytes_read: after.data_read - before.data_read,
    parity_bytes_read: after.parity_read - before.parity_read,
  }
}

fn count_stripes(remainders: [Remainder]) -> Removal {
  stripes_dropped = remainders.count(remainder => remainder.kept.is_empty())
  Removal { stripes_dropped, stripes_narrowed: remainders.size - stripes_dropped }
}

// Returns what would be left of each stripe that holds a piece of these files, in the order of
// their ids. It's the only part of a removal that can fail.
fn Archive.plan_removal(self, files: [FileId]) -> List<Remainder> fails Error {
  if files.filter(file => file >= @files.size).min() is some(file) { fail :unknown_file(file) }

  going = Set.of(files)
  var remainders = List<Remainder>(), damaged = List<Int>()
  for stripe in @stripes_holding(going) {
    entry = @catalog[stripe]
    kept = entry.data_without(going)
    if not kept.is_empty() and not @drives.are_working(entry.layout.drives) { damaged.push(stripe) }
    remainders.push(Remainder { stripe, kept })
  }

  if not damaged.is_empty() { fail :damaged_stripes(damaged) }
  remainders
}

// The ids of the stripes that hold a piece of these files, once each and in ascending order.
fn Archive.stripes_holding(self, files: Set<FileId>) -> List<Int> {
  var ids = List<Int>()
  for file in files {
    for place in @files[file].homes {
      if place is some(home) { ids.push(home.stripe) }
    }
  }

  ids.sort()
  ids.dedup()
  ids
}

// The positions of the data shards that belong to none of these files, in order.
fn Entry.data_without(self, files: Set<FileId>) -> List<Size> {
  var kept = List<Size>()
  for position, piece in @pieces {
    if not files.has(piece.file) { kept.push(position) }
  }

  kept
}

// Narrows a stripe to the data shards at these positions, or drops it if there are none.
fn Archive.cut_down(edit self, id: Int, kept: [Size]) {
  if kept.is_empty() {
    @discard(id, kept)
    return
  }

  layout = placement.narrowed_layout(@catalog[id].layout, kept)
  checks = @catalog[id].encode_afresh(kept, edit @drives)
  @narrow(id, kept, layout, checks)
}

// Marks files as removed, once no stripe holds a piece of them. Their numbers stay taken.
fn Archive.forget(edit self, files: [FileId]) {
  for file in files {
    @files[file] = File { size: 0, popularity: @files[file].popularity, is_removed: true }
  }
}
