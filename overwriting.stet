// Overwrites a file in place, a piece at a time. Parity is updated from the difference that each
// piece makes, so no other file's data is read, however wide the stripe is.

part of stripes

// Replaces all of a file's bytes with as many new ones. It changes nothing if it fails.
pub fn Archive.overwrite(edit self, file: FileId, bytes: [u8]) fails Error {
  @check_overwrite(file, bytes.size)
  for index in 0..@files[file].homes.size {
    @overwrite_piece(Piece { file, index }, cut_piece(bytes, index, @shard_size))
  }
}

fn Archive.check_overwrite(self, file: FileId, size: Size) fails Error {
  @check_file(file)
  if size != @files[file].size { fail :wrong_size(@files[file].size) }
  if @files[file].homes.any(home => home is none) { fail :lost_file(file) }

  ids = @stripes_holding(Set.of([file]))
  damaged = ids.filter(id => not @drives.are_working(@catalog[id].layout.drives))
  if not damaged.is_empty() { fail :damaged_stripes(damaged) }
}

fn Archive.overwrite_piece(edit self, piece: Piece, take shard: List<u8>) {
  home = @files[piece.file].homes[piece.index] else panic("the file isn't lost")
  @files[piece.file].shards = proof_only(@files[piece.file].shards.with_item_at(piece.index, shard))
  difference = @catalog[home.stripe].overwrite(home.position, shard, edit @drives)

  // Only the first job can have written anything.
  if @run.jobs.first() is some(job)
      and merged_position(@catalog, job.merge.sources, home) is some(position) {
    change = Change { width: job.merge.layout.width(), position, difference }
    job.update_written(change, edit @drives)
  }
}

// Replaces the data shard at this position, and updates P and Q to match. Returns the difference.
fn Entry.overwrite(
  edit self,
  position: Size,
  take shard: List<u8>,
  edit drives: Drives,
) -> List<u8> {
  width = @layout.width()
  spec whole = parity.stripe_of(@shards[..width].with_item_at(position, shard))
  was = drives.read(@address(position))
  change = Change { width, position, difference: parity.difference(was.value, shard) }
  drives.rewrite(@address(position), shard)
  update_shard(edit drives, @address(width), width, change)
  update_shard(edit drives, @address(width + 1), width + 1, change)
  @shards = proof_only(whole)
  change.difference
}

// Where the data shard at `home` goes in the wide stripe. It's none if the shard isn't part of the
// merge, or if one of the merge's stripes has gone. Heat doesn't count, since a stripe may cool
// again before the next step.
fn merged_position(catalog: Catalog, sources: [Stripe], home: Home) -> Size? {
  index = try sources.find_where(source => source.id == home.stripe)
  for source in sources {
    entry = try catalog.get(source.id)
    if entry.layout.width() != source.layout.width() { return none }
  }

  sources[..index].sum(source => Int(source.layout.width())) + home.position
}

// Updates the copy and the parity that a merge has written, or its commit would bring old bytes
// back.
fn Job.update_written(self, change: Change, edit drives: Drives) {
  for i, address in @written {
    position = if i < @moves.size { @moves[i].position } else { change.width + i - @moves.size }
    if change.affects(position) and drives.is_working(address.drive) {
      update_shard(edit drives, address, position, change)
    }
  }
}

// Applies a change to the shard at this address, which has this position in its stripe.
fn update_shard(edit drives: Drives, address: Address, position: Size, change: Change) {
  var shard = drives.read(address).into_owned()
  change.apply(position, edit shard)
  drives.rewrite(address, shard)
}
