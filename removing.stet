// Removes files, by dropping or narrowing each stripe that holds a piece of them.

part of stripes

// What a removal leaves of a stripe: the positions of the data shards that stay, in order.
data Remainder { stripe: Int, kept: List<Size> }

// An unbroken run of the data shards that stay, at the positions `kept[index..index + size]`.
data KeptRun { index: Size, size: Size }

data ShardCounts { freed: Int, data_read: Int = 0, parity_read: Int = 0 }

// Removes files for good. A stripe that holds nothing else is dropped, and any other that holds a
// piece of them is narrowed. It changes nothing if it fails.
pub fn Archive.remove(edit self, files: [FileId]) -> Removal fails Error {
  remainders = @plan_removal(files)
  before = @drives.traffic
  for remainder in remainders { @cut_down(remainder.stripe, remainder.kept) }
  @forget(files)

  after = @drives.traffic
  Removal {
    ..count_stripes(remainders),
    bytes_freed: (after.freed - before.freed) - (after.written - before.written),
    data_bytes_read: after.data_read - before.data_read,
    parity_bytes_read: after.parity_read - before.parity_read,
  }
}

// Returns what `remove` would, or fails as it would. It reads no shard, and changes nothing.
pub fn Archive.preview_removal(self, files: [FileId]) -> Removal fails Error {
  remainders = @plan_removal(files)
  var removal = count_stripes(remainders)
  for remainder in remainders {
    shards = @catalog[remainder.stripe].forecast(remainder.kept, @drives)
    removal.bytes_freed += shards.freed * @shard_size
    removal.data_bytes_read += shards.data_read * @shard_size
    removal.parity_bytes_read += shards.parity_read * @shard_size
  }

  removal
}

// What cutting a stripe down to the data shards at these positions would free and read.
fn Entry.forecast(self, kept: [Size], drives: Drives) -> ShardCounts {
  if kept.is_empty() {
    return ShardCounts { freed: @layout.drives.count(drive => drives.is_working(drive)) }
  }

  // The new parity takes as much space as the old.
  width = @layout.width()
  freed = width - kept.size
  run = run_to_skip(width, kept) else return ShardCounts { freed, data_read: kept.size }
  ShardCounts { freed, data_read: width - run.size, parity_read: 2 }
}

fn count_stripes(remainders: [Remainder]) -> Removal {
  stripes_dropped = remainders.count(remainder => remainder.kept.is_empty())
  Removal { stripes_dropped, stripes_narrowed: remainders.size - stripes_dropped }
}

// Returns what would be left of each stripe that holds a piece of these files, in the order of
// their ids. It's the only part of a removal that can fail.
fn Archive.plan_removal(self, files: [FileId]) -> List<Remainder> fails Error {
  if files.filter(file => file >= @files.size).min() is some(file) { fail :unknown_file(file) }

  going = Set.of(files)
  var remainders = List<Remainder>(), damaged = List<Int>()
  for stripe in @stripes_holding(going) {
    entry = @catalog[stripe]
    kept = entry.data_without(going)
    if not kept.is_empty() and not @drives.are_working(entry.layout.drives) { damaged.push(stripe) }
    remainders.push(Remainder { stripe, kept })
  }

  if not damaged.is_empty() { fail :damaged_stripes(damaged) }
  remainders
}

// The ids of the stripes that hold a piece of these files, once each and in ascending order.
fn Archive.stripes_holding(self, files: Set<FileId>) -> List<Int> {
  var ids = List<Int>()
  for file in files {
    for place in @files[file].homes {
      if place is some(home) { ids.push(home.stripe) }
    }
  }

  ids.sort()
  ids.dedup()
  ids
}

// The positions of the data shards that belong to none of these files, in order.
fn Entry.data_without(self, files: Set<FileId>) -> List<Size> {
  var kept = List<Size>()
  for position, piece in @pieces {
    if not files.has(piece.file) { kept.push(position) }
  }

  kept
}

// Narrows a stripe to the data shards at these positions, or drops it if there are none.
fn Archive.cut_down(edit self, id: Int, kept: [Size]) {
  if kept.is_empty() {
    @discard(id, kept)
    return
  }

  layout = placement.narrowed_layout(@catalog[id].layout, kept)
  checks = if run_to_skip(@catalog[id].layout.width(), kept) is some(run) {
    @catalog[id].encode_around(run, kept, edit @drives)
  } else {
    @catalog[id].encode_afresh(kept, edit @drives)
  }

  @narrow(id, kept, layout, checks)
}

// Returns the longest run, if the parity and the data outside it are fewer shards than those kept.
fn run_to_skip(width: Width, kept: [Size]) -> KeptRun? {
  run = longest_run(kept)
  if 2 + width - run.size < kept.size { run } else { none }
}

fn longest_run(kept: [Size]) -> KeptRun {
  var longest = KeptRun { index: 0, size: 0 }, index = 0
  for i, position in kept {
    if i > 0 and position != kept[i - 1] + 1 { index = i }
    size = i + 1 - index
    if size > longest.size { longest = KeptRun { index, size } }
  }

  longest
}

// Returns the parity of the data shards at `kept` without reading those in `run`. It trims the old
// parity down to the run's, and then puts back the other shards that stay.
fn Entry.encode_around(self, run: KeptRun, kept: [Size], edit drives: Drives) -> Parity {
  width = @layout.width()
  start = kept[run.index]
  end = start + run.size
  front = @read_data(positions_between(0, start), edit drives)
  back = @read_data(positions_between(end, width), edit drives)
  p = drives.read(@address(width))
  q = drives.read(@address(width + 1))
  kept_front = kept[..run.index].map(position => front[position].value[..])
  kept_back = kept[run.index + run.size..].map(position => back[position - end].value[..])
  {
    var middle = Parity(width, p.value, q.value)
    middle.trim(front.map(shard => shard.value[..]), back.map(shard => shard.value[..]))
    parity.surround(kept_front, middle, kept_back)
  } catch _ {
    panic("a stripe's shards are of one size, and the run isn't empty")
  }
}

fn positions_between(start: Size, end: Size) -> List<Size> {
  List.filled_by(end - start, i => Size(start + i))
}

// Marks files as removed, once no stripe holds a piece of them. Their numbers stay taken.
fn Archive.forget(edit self, files: [FileId]) {
  for file in files {
    @files[file] = File { size: 0, popularity: @files[file].popularity, is_removed: true }
  }
}
