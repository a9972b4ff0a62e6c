// Overwrites a file in place, a piece at a time. Parity is updated from the difference that each
// piece makes, so no other file's data is read, however wide the stripe is.

part of stripes

// Replaces all of a file's bytes with as many new ones. It changes nothing if it fails.
pub fn Archive.overwrite(edit self, file: FileId, bytes: [u8]) fails Error {
  claim succeeds == (old self).can_overwrite(file, bytes.size)
  claim if fails failure { (old self).is_first_refusal(failure, file, bytes.size) }
  claim if succeeds { @contents(file) == bytes } else { identical(self, old self) }

  // It never asks for a repair that can't bring the file back.
  claim if fails :damaged_stripes(_) { (old self).can_read(file) }

  // It changes no other file, and costs none.
  claim every other: FileId {
    other == file or @contents(other) == (old self).contents(other)
  }

  claim every other: FileId {
    @can_read(other) == (old self).can_read(other)
      and @has_removed(other) == (old self).has_removed(other)
  }

  // The stripes, the space and any plan that's under way stay as they were.
  claim have_same_shapes(old @catalog, @catalog) and @drives.has_places_of(old @drives)
  claim identical(@run, old @run)

  @check_overwrite(file, bytes.size)
  piece_count = bytes.size.ceil_div(@shard_size)
  for index in 0..piece_count {
    invariant have_same_shapes(old @catalog, @catalog) and @drives.has_places_of(old @drives)

    // The pieces so far hold the new bytes.
    invariant index <= @files[file].shards.size and every done in 0..index {
      is_piece(@files[file].shards[done], bytes, done, @shard_size)
    }

    @overwrite_piece(Piece { file, index }, cut_piece(bytes, index, @shard_size))
  }

  proof first_pieces_join(@files[file].shards, bytes, piece_count, @shard_size)
  proof overwriting_keeps_files(old self, self, file)
}

fn Archive.check_overwrite(self, file: FileId, size: Size) fails Error {
  claim succeeds == @can_overwrite(file, size)
  claim if fails failure { @is_first_refusal(failure, file, size) }

  @check_file(file)
  if size != @files[file].size { fail :wrong_size(@files[file].size) }
  if not @files[file].homes.all(place => @can_reach(place)) { fail :lost_file(file) }

  ids = @stripes_holding(Set.of([file]))
  damaged = ids.filter(id => @catalog[id].is_damaged(@drives))
  if not damaged.is_empty() { fail :damaged_stripes(damaged) }
}

// Whether a piece is on a working drive or can be rebuilt. This reads no shard.
fn Archive.can_reach(self, place: Home?) -> Bool {
  home = place else return false
  entry = @catalog[home.stripe]
  @drives.is_working(entry.layout.drives[home.position]) or not entry.is_beyond_repair(@drives)
}

fn Archive.overwrite_piece(edit self, piece: Piece, shard: [u8]) {
  proved require shard.size == @shard_size
  proved require every id: Int { not @is_damaged_stripe_of(piece.file, id) }
  claim has_new_piece(old @files, @files, piece, shard)
  claim have_same_shapes(old @catalog, @catalog) and @drives.has_places_of(old @drives)

  home = @files[piece.file].homes[piece.index] else panic("the file isn't lost")
  @files[piece.file].shards = proof_only(@files[piece.file].shards.with_item_at(piece.index, shard))
  difference = @catalog[home.stripe].overwrite(home.position, shard, edit @drives)
  proof overwriting_houses(old @files, @files, old @catalog, @catalog, piece, home, shard)
  proof overwriting_keeps_the_rest(old self, @catalog, home, shard, @drives)

  @run.follow_overwrite(proof_only(old @catalog), @catalog, home, difference, edit @drives)
}

// Replaces the data shard at this position, and updates P and Q to match. Returns the difference.
fn Entry.overwrite(edit self, position: Size, shard: [u8], edit drives: Drives) -> List<u8> {
  proved require @is_on(drives), @is_whole(drives)
  proved require position < @pieces.size, shard.size == @shard_size()
  claim @is_overwritten(old self, position, shard) and @is_on(drives)
  claim every stored in @shards { stored.size == shard.size }
  claim parity.is_difference(result, (old @shards)[position], shard)
  claim drives.has_places_of(old drives) and (old self).has_all_rewritten(old drives, drives)

  width = @layout.width()
  spec data_shards = @shards[..width].with_item_at(position, shard)
  was = drives.read(@address(position))
  change = Change { width, position, difference: parity.difference(was.value, shard) }
  proof parity.is_stripe_of_its_data(@shards)
  proof parity.makes_stripe(data_shards, shard.size)
  proof parity.changes_stripe(change, @shards[..width], data_shards)
  drives.rewrite(@address(position), shard)
  update_shard(edit drives, @address(width), width, change)
  update_shard(edit drives, @address(width + 1), width + 1, change)
  @shards = proof_only(parity.stripe_of(data_shards))
  change.difference
}

// Brings the merge in hand up to date, now that the data shard at `home` has changed by this
// difference. `before` is the catalog as it was.
fn Run.follow_overwrite(
  self,
  before: ProofOnly<Catalog>,
  catalog: Catalog,
  home: Home,
  take difference: List<u8>,
  edit drives: Drives,
) {
  spec shard = shard_at(catalog, home)

  proved require is_overwritten(before, catalog, home, shard), have_size(before, shard.size)
  proved require parity.is_difference(difference, shard_at(before, home), shard)
  proved require are_stored(catalog, drives),
    every i, job in @jobs {
      is_staged(job, before, drives)
        and are_spare(job.written(), catalog, drives.next_serial)
        and (i == 0 or job.written().is_empty())
    }

  claim are_stored(catalog, drives) and drives.has_places_of(old drives)
  claim every job in @jobs { is_staged(job, catalog, drives) }

  proof overwriting_misses_jobs(self, before, catalog, home, shard, drives)

  // Only the first job can have written anything.
  job = @jobs.first() else return
  position = merged_position(catalog, job.merge.sources, home) else return
  change = Change { width: job.merge.layout.width(), position, difference }
  job.update_written(change, edit drives)
  proof wide_stripe_changes(job.merge, before, catalog, home, shard, change)
  proof updating_stages(job, before, catalog, change, old drives, drives)
  proof rewriting_spares_stores(catalog, job.written(), old drives, drives)
}

// Where the data shard at `home` goes in the wide stripe. It's none if the shard isn't part of the
// merge, or if one of the merge's stripes has gone. Heat doesn't count, since a stripe may cool
// again before the next step.
fn merged_position(catalog: Catalog, sources: [Stripe], home: Home) -> Size? {
  proved require piece_at(catalog, home) is not none
  claim (result is not none) == (has_sources(catalog, sources) and is_source(sources, home.stripe))
  claim if result is some(position) { origins(sources).get(position) == home }

  index = try sources.find_where(source => source.id == home.stripe)
  for source in sources {
    entry = try catalog.get(source.id)
    if entry.layout.width() != source.layout.width() { return none }
  }

  proof origin_at(sources, index, home)
  sources[..index].sum(source => Int(source.layout.width())) + home.position
}

// Updates the copy and the parity that a merge has written, or its commit would bring old bytes
// back.
fn Job.update_written(self, change: Change, edit drives: Drives) {
  proved require change.width == @merge.layout.width()
  proved require every address in @written() {
    drives.holds(address) or not drives.is_working(address.drive)
  }

  claim @has_applied(change, old drives, drives) and rewrites_only(@written(), old drives, drives)

  if @copy_of(change.position) is some(address) {
    update_shard(edit drives, address, change.position, change)
  }

  if @new_parity is some((p, q)) {
    update_shard(edit drives, p, change.width, change)
    update_shard(edit drives, q, change.width + 1, change)
  }
}

// The copy that a job has made of the wide stripe's data shard at this position, if there is one.
fn Job.copy_of(self, position: Size) -> Address? {
  @copies.get(try @moves.find_where(move => move.position == position))
}

// Applies a change to the shard at this address, which has this position in its stripe. It does
// nothing if the drive is lost, as one that a merge has written to may be.
fn update_shard(edit drives: Drives, address: Address, position: Size, change: Change) {
  proved require drives.holds(address) or not drives.is_working(address.drive)
  claim is_updated(address, position, change, old drives, drives)
  claim rewrites_only([address], old drives, drives)

  if not drives.is_working(address.drive) { return }
  var shard = drives.read(address).into_owned()
  change.apply(position, edit shard)
  drives.rewrite(address, shard)
}

// Whether this is a file of this size, which can be read, and whose stripes are all whole.
pub spec fn Archive.can_overwrite(self, file: FileId, size: Int) -> Bool {
  @files.get(file) is some(found)
    and found.size == size
    and @can_read(file)
    and every id: Int { not @is_damaged_stripe_of(file, id) }
}

// Whether this is the first of an overwrite's failures that applies.
spec fn Archive.is_first_refusal(self, failure: Error, file: FileId, size: Int) -> Bool {
  found = @files.get(file) else return failure == :unknown_file(file)
  if found.is_removed { return failure == :removed_file(file) }
  if found.size != size { return failure == :wrong_size(found.size) }
  if not @can_read(file) { return failure == :lost_file(file) }
  failure is :damaged_stripes(ids)
    and (every i in 1..ids.size { ids[i - 1] < ids[i] })
    and every id: Int { ids.has(id) == @is_damaged_stripe_of(file, id) }
}

spec fn Archive.is_damaged_stripe_of(self, file: FileId, id: Int) -> Bool {
  has_home_in(@files, file, id) and @catalog.get(id) is some(entry) and not entry.is_whole(@drives)
}

// Whether the same stripes have the same pieces, at the same addresses.
spec fn have_same_shapes(before: Catalog, after: Catalog) -> Bool {
  every id: Int {
    if before.get(id) is some(was) {
      after.get(id) is some(entry) and entry.has_shape_of(was)
    } else {
      not after.has(id)
    }
  }
}

spec fn Entry.has_shape_of(self, was: Entry) -> Bool {
  @layout == was.layout and @pieces == was.pieces and @serials == was.serials
}
