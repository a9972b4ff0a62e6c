// Overwrites a file in place, a piece at a time. Parity is updated from the difference that each
// piece makes, so no other file's data is read, however wide the stripe is.

part of stripes

// Replaces all of a file's bytes with as many new ones. It changes nothing if it fails.
pub fn Archive.overwrite(edit self, file: FileId, bytes: [u8]) fails Error {
  @check_overwrite(file, bytes.size)
  for index in 0..@files[file].homes.size {
    @overwrite_piece(Piece { file, index }, cut_piece(bytes, index, @shard_size))
  }
}

fn Archive.check_overwrite(self, file: FileId, size: Size) fails Error {
  @check_file(file)
  if size != @files[file].size { fail :wrong_size(@files[file].size) }
  if @files[file].homes.any(home => home is none) { fail :lost_file(file) }

  ids = @stripes_holding(Set.of([file]))
  damaged = ids.filter(id => not @drives.are_working(@catalog[id].layout.drives))
  if not damaged.is_empty() { fail :damaged_stripes(damaged) }
}

fn Archive.overwrite_piece(edit self, piece: Piece, take shard: List<u8>) {
  home = @files[piece.file].homes[piece.index] else panic("the file isn't lost")
  @files[piece.file].shards = proof_only(@files[piece.file].shards.with_item_at(piece.index, shard))
  difference = @catalog[home.stripe].overwrite(home.position, shard, edit @drives)

  // Only the first job can have written anything.
  if @run.jobs.first() is some(job) { job.follow(home, difference, @catalog, edit @drives) }
}

// Replaces the data shard at this position, and updates P and Q to match. Returns the difference.
fn Entry.overwrite(
  edit self,
  position: Size,
  take shard: List<u8>,
  edit drives: Drives,
) -> List<u8> {
  width = @layout.width()
  spec whole = parity.stripe_of(@shards[..width].with_item_at(position, shard))
  was = drives.read(@address(position))
  change = Change { width, position, difference: parity.difference(was.value, shard) }
  drives.rewrite(@address(position), shard)
  update_shard(edit drives, @address(width), width, change)
  update_shard(edit drives, @address(width + 1), width + 1, change)
  @shards = proof_only(whole)
  change.difference
}

// Updates the copy and the parity that a merge has written from the data shard at `home`, or its
// commit would bring the old bytes back. Even a merge that's too hot needs this, since it may cool
// again before its next step.
fn Job.follow(self, home: Home, take difference: List<u8>, catalog: Catalog, edit drives: Drives) {
  position = merged_position(@merge.sources, home) else return
  if not are_in_catalog(@merge.sources, catalog) { return }

  change = Change { width: @merge.layout.width(), position, difference }
  for i, address in @written {
    at = if i < @moves.size { @moves[i].position } else { change.width + i - @moves.size }
    if change.affects(at) and drives.is_working(address.drive) {
      update_shard(edit drives, address, at, change)
    }
  }
}

// Where the data shard at `home` goes in the wide stripe, or none if it isn't part of the merge.
fn merged_position(sources: [Stripe], home: Home) -> Size? {
  var start = 0
  for source in sources {
    if source.id == home.stripe { return start + home.position }
    start += source.layout.width()
  }

  none
}

// A merge that has lost one of its stripes can never commit.
fn are_in_catalog(sources: [Stripe], catalog: Catalog) -> Bool {
  sources.all(source => {
    catalog.get(source.id) is some(entry) and entry.layout.width() == source.layout.width()
  })
}

// Applies a change to the shard at this address, which has this position in its stripe.
fn update_shard(edit drives: Drives, address: Address, position: Size, change: Change) {
  var shard = drives.read(address).into_owned()
  change.apply(position, edit shard)
  drives.rewrite(address, shard)
}
