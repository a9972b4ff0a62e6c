// Removes files, by dropping or narrowing each stripe that holds a piece of them.

part of stripes

// What a removal leaves of a stripe: the positions of the data shards that stay, in order.
data Remainder { stripe: Int, kept: List<Size> }

// What cutting one stripe down would free and read, counted in shards.
data ShardCounts { shards_freed: Int, data_shards_read: Int = 0, parity_shards_read: Int = 0 }

// Removes files for good. A stripe that holds nothing else is dropped, and any other that holds a
// piece of them is narrowed. It changes nothing if it fails.
pub fn Archive.remove(edit self, files: [FileId]) -> Removal fails Error {
  claim succeeds == (old self).can_remove(files)
  claim if fails { identical(self, old self) }
  claim if succeeds {
    every file in files { @has_removed(file) }
  }

  // It costs no other file.
  claim every file: FileId {
    if not files.has(file) {
      @contents(file) == (old self).contents(file)
        and @can_read(file) == (old self).can_read(file)
        and @has_given_up(file) == (old self).has_given_up(file)
        and @has_removed(file) == (old self).has_removed(file)
    }
  }

  // Its figures are what happened on the drives, and what a preview says.
  claim if succeeds {
    result.bytes_freed == (old @drives).bytes_held() - @drives.bytes_held()
      and result.data_bytes_read == @drives.traffic.data_read - old @drives.traffic.data_read
      and result.parity_bytes_read == @drives.traffic.parity_read - old @drives.traffic.parity_read
  }

  claim if succeeds { result == (old self).preview_removal(files) }
  claim if fails failure {
    (old self).preview_removal(files) fails previewed and previewed == failure
  }

  remainders = @plan_removal(files)
  before = @drives.traffic
  for done, remainder in remainders {
    invariant is_partway(old self, self, files, remainders, done)
    invariant work_between(old @drives, @drives) == (old self).total_work(remainders[..done])

    spec earlier = self
    @cut_down(remainder.stripe, remainder.kept)
    proof same_forecast(old self, earlier, remainder)
    proof removal_goes_on(old self, earlier, self, files, remainders, done)
  }

  proof removal_ends(old self, self, files, remainders)
  @forget(files)

  traffic = @drives.traffic.since(before)
  Removal {
    ..count_stripes(remainders),
    bytes_freed: traffic.bytes_freed(),
    data_bytes_read: traffic.data_read,
    parity_bytes_read: traffic.parity_read,
  }
}

// Returns what `remove` would, or fails as it would. It reads no shard, and changes nothing.
pub fn Archive.preview_removal(self, files: [FileId]) -> Removal fails Error {
  claim succeeds == @can_remove(files)
  claim if fails failure { @plan_removal(files) fails planned and planned == failure }
  claim if succeeds {
    remainders = @plan_removal(files)
    counted = count_stripes(remainders)
    work_of(result) == @total_work(remainders)
      and result.stripes_dropped == counted.stripes_dropped
      and result.stripes_narrowed == counted.stripes_narrowed
  }

  remainders = @plan_removal(files)
  var removal = count_stripes(remainders)
  for done, remainder in remainders {
    invariant work_of(removal) == @total_work(remainders[..done])

    counts = @catalog[remainder.stripe].forecast(remainder.kept, @drives)
    removal.bytes_freed += counts.shards_freed * @shard_size
    removal.data_bytes_read += counts.data_shards_read * @shard_size
    removal.parity_bytes_read += counts.parity_shards_read * @shard_size
  }

  removal
}

// What cutting a stripe down to the data shards at these positions would free and read.
fn Entry.forecast(self, kept: [Size], drives: Drives) -> ShardCounts {
  claim never panics

  if kept.is_empty() {
    return ShardCounts { shards_freed: @layout.drives.count(drive => drives.is_working(drive)) }
  }

  // The new parity takes as much space as the old.
  width = @layout.width()
  shards_freed = width - kept.size
  run = run_to_skip(width, kept)
    else return ShardCounts { shards_freed, data_shards_read: kept.size }
  ShardCounts { shards_freed, data_shards_read: width - run.size, parity_shards_read: 2 }
}

fn count_stripes(remainders: [Remainder]) -> Removal {
  stripes_dropped = remainders.count(remainder => remainder.kept.is_empty())
  Removal { stripes_dropped, stripes_narrowed: remainders.size - stripes_dropped }
}

// Returns what would be left of each stripe that holds a piece of these files, in the order of
// their ids. It's the only part of a removal that can fail.
fn Archive.plan_removal(self, files: [FileId]) -> List<Remainder> fails Error {
  claim succeeds == @can_remove(files)
  claim if succeeds { @has_remainders(files, result) }

  if files.filter(file => file >= @files.size).min() is some(file) { fail :unknown_file(file) }

  going = Set.of(files)
  ids = @stripes_holding(going)
  proof holders_are_homes(self, files, ids)
  remainders = ids.map(stripe => Remainder { stripe, kept: @catalog[stripe].data_without(going) })

  proof remainders_decide(self, files, ids, remainders)
  damaged = remainders.filter(remainder => @needs_repair(remainder))
  if not damaged.is_empty() {
    fail :damaged_stripes(damaged.map(remainder => remainder.stripe))
  }

  remainders
}

// A stripe can be dropped however many of its drives are lost, but only narrowed if none is.
fn Archive.needs_repair(self, remainder: Remainder) -> Bool {
  not remainder.kept.is_empty() and @catalog[remainder.stripe].is_damaged(@drives)
}

// The positions of the data shards that belong to none of these files, in order.
fn Entry.data_without(self, files: Set<FileId>) -> List<Size> {
  claim @has_data_at(result)
  claim every position, piece in @pieces { result.has(position) == not files.has(piece.file) }

  var kept = List<Size>()
  for position, piece in @pieces {
    if not files.has(piece.file) { kept.push(position) }
  }

  kept
}

// Narrows a stripe to the data shards at these positions, or drops it if there are none.
fn Archive.cut_down(edit self, id: Int, kept: [Size]) {
  proved require @catalog.get(id) is some(entry)
    and entry.has_data_at(kept)
    and (kept.is_empty() or entry.is_whole(@drives))
  claim @adds_only_whole_stripes(old self) and keeps_only(old self, self, id, kept)
  claim keeps_other_stripes(old @catalog, @catalog, id)
  claim work_between(old @drives, @drives) == (old self).work_for(Remainder { stripe: id, kept })

  if kept.is_empty() {
    proof sheds_all(@catalog[id], kept, @drives, @catalog[id].serials.size)
    @discard(id, kept)
    proof pieces_live_in(old @files, old @catalog, id)
    return
  }

  layout = placement.narrowed_layout(@catalog[id].layout, kept)
  checks = if run_to_skip(@catalog[id].layout.width(), kept) is some(run) {
    @catalog[id].encode_around(run, kept, edit @drives)
  } else {
    @catalog[id].encode_afresh(kept, edit @drives)
  }

  proof stay_stored(@catalog, old @drives, @drives)
  proof sheds_the_rest(@catalog[id], kept, @drives, @catalog[id].serials.size, kept.size)
  @narrow(id, kept, layout, checks)
}

// Marks files as removed, once no stripe holds a piece of them. Their numbers stay taken.
fn Archive.forget(edit self, files: [FileId]) {
  proved require every piece: Piece {
    if files.has(piece.file) { home_of(@files, piece) is none }
  }

  claim are_forgotten(old @files, @files, files)

  for done, file in files {
    invariant are_forgotten(old @files, @files, files[..done])

    @files[file] = File { size: 0, popularity: @files[file].popularity, is_removed: true }
  }
}

// Whether each of these was a file once, and each stripe that would be narrowed is whole.
pub spec fn Archive.can_remove(self, files: [FileId]) -> Bool {
  (every file in files { file < @files.size }) and every _, entry in @catalog {
    if entry.holds_any(files) { entry.can_shed(files, @drives) }
  }
}

spec fn Entry.holds_any(self, files: [FileId]) -> Bool {
  any piece in @pieces { files.has(piece.file) }
}

spec fn Entry.can_shed(self, files: [FileId], drives: Drives) -> Bool {
  @is_whole(drives) or every piece in @pieces { files.has(piece.file) }
}

spec fn work_of(removal: Removal) -> Work {
  Work {
    bytes_freed: removal.bytes_freed,
    data_read: removal.data_bytes_read,
    parity_read: removal.parity_bytes_read,
  }
}

// What's forecast for cutting a stripe down to its remainder.
spec fn Archive.work_for(self, remainder: Remainder) -> Work {
  entry = @catalog.get(remainder.stripe) else return Work {}
  counts = entry.forecast(remainder.kept, @drives)
  Work {
    bytes_freed: counts.shards_freed * @shard_size,
    data_read: counts.data_shards_read * @shard_size,
    parity_read: counts.parity_shards_read * @shard_size,
  }
}

spec fn Archive.total_work(self, remainders: [Remainder]) -> Work {
  last = remainders.last() else return Work {}
  earlier = @total_work(remainders[..remainders.size - 1])
  work = @work_for(last)
  Work {
    bytes_freed: earlier.bytes_freed + work.bytes_freed,
    data_read: earlier.data_read + work.data_read,
    parity_read: earlier.parity_read + work.parity_read,
  }
}
