// Why overwriting a piece keeps an archive's invariants, even while a merge is under way.

part of stripes

// Whether this stripe has `shard` at `position`, and the other data shards that it had.
spec fn Entry.is_overwritten(self, was: Entry, position: Int, shard: [u8]) -> Bool {
  @has_shape_of(was) and every i in 0..@pieces.size {
    @shards[i] == if i == position { shard } else { was.shards[i] }
  }
}

spec fn is_overwritten(before: Catalog, after: Catalog, home: Home, shard: [u8]) -> Bool {
  piece_at(before, home) is not none
    and changes_only(before, after, home.stripe)
    and after[home.stripe].is_overwritten(before[home.stripe], home.position, shard)
}

// Whether each shard that a job has written has had this change applied, unless it's lost.
spec fn Job.has_applied(self, change: Change, earlier: Drives, drives: Drives) -> Bool {
  every i, address in @written() {
    is_updated(address, target(@merge, @moves, i), change, earlier, drives)
  }
}

spec fn is_updated(
  address: Address,
  position: Int,
  change: Change,
  earlier: Drives,
  drives: Drives,
) -> Bool {
  was = earlier.stored(address) else return true
  drives.stored(address) == change.applied(position, was)
}

proof fn same_addresses(before: Catalog, after: Catalog, next: Int) {
  require have_same_shapes(before, after), share_no_shard(before, next)
  claim share_no_shard(after, next)
  claim every address: Address {
    if is_spare(address, before, next) { is_spare(address, after, next) }
  }

  claim every address: Address {
    if is_used(before, address) { is_used(after, address) }
  }
}

proof fn overwriting_houses(
  old_files: [File],
  files: [File],
  before: Catalog,
  after: Catalog,
  piece: Piece,
  home: Home,
  shard: [u8],
) {
  require are_housed(old_files, before), home_of(old_files, piece) == home
  require is_overwritten(before, after, home, shard), has_new_piece(old_files, files, piece, shard)
  claim are_housed(files, after)
}

// Whether this piece now holds `shard`, and nothing else about the files has changed.
spec fn has_new_piece(before: [File], after: [File], piece: Piece, shard: [u8]) -> Bool {
  home_of(before, piece) is not none
    and differ_only_in_bytes(before, after, piece.file)
    and after[piece.file].shards == before[piece.file].shards.with_item_at(piece.index, shard)
}

spec fn differ_only_in_bytes(before: [File], after: [File], changed: FileId) -> Bool {
  after.size == before.size and every i, file in after {
    file.size == before[i].size
      and file.homes == before[i].homes
      and file.popularity == before[i].popularity
      and file.is_removed == before[i].is_removed
      and (i == changed or file.shards == before[i].shards)
  }
}

// Rewriting one stripe's shards harms no other stripe, and nothing that a job has written.
proof fn overwriting_stores(
  before: Catalog,
  after: Catalog,
  stripe: Int,
  earlier: Drives,
  drives: Drives,
) {
  spec entry = before[stripe]

  require are_stored(before, earlier), share_no_shard(before, earlier.next_serial)
  require before.has(stripe), changes_only(before, after, stripe), after[stripe].is_on(drives)
  require drives.has_places_of(earlier), entry.has_all_rewritten(earlier, drives)

  claim are_stored(after, drives)
  claim every address: Address {
    if is_spare(address, before, earlier.next_serial) {
      drives.stored(address) == earlier.stored(address)
    }
  }

  prove every position in 0..entry.serials.size {
    address_at(before, Home { stripe, position }) == entry.address(position)
  }

  prove every id, other in before {
    every position in 0..other.serials.size {
      id == stripe or not entry.has_address(other.address(position))
    }
  } by {
    prove address_at(before, Home { stripe: id, position }) == other.address(position)
  }
}

// Whether each shard whose bytes have changed since `earlier` is this stripe's.
spec fn Entry.has_all_rewritten(self, earlier: Drives, drives: Drives) -> Bool {
  every address: Address {
    @has_address(address) or drives.stored(address) == earlier.stored(address)
  }
}

spec fn rewrites_only(addresses: [Address], earlier: Drives, drives: Drives) -> Bool {
  drives.has_places_of(earlier) and every address: Address {
    addresses.has(address) or drives.stored(address) == earlier.stored(address)
  }
}

proof fn rewriting_spares_stores(
  catalog: Catalog,
  spares: [Address],
  earlier: Drives,
  drives: Drives,
) {
  require are_stored(catalog, earlier), are_spare(spares, catalog, earlier.next_serial)
  require rewrites_only(spares, earlier, drives)
  claim are_stored(catalog, drives)

  prove every stripe, entry in catalog {
    every position in 0..entry.serials.size { not spares.has(entry.address(position)) }
  } by {
    prove address_at(catalog, Home { stripe, position }) == entry.address(position)
  }
}

proof fn stays_staged(job: Job, catalog: Catalog, earlier: Drives, drives: Drives) {
  require is_staged(job, catalog, earlier), drives.has_places_of(earlier)
  require every address in job.written() { drives.stored(address) == earlier.stored(address) }
  claim is_staged(job, catalog, drives)
}

// Once one stripe has been rewritten, all that's left to do is to update what a job has written.
proof fn overwriting_keeps_the_rest(
  before: Archive,
  catalog: Catalog,
  home: Home,
  shard: [u8],
  drives: Drives,
) {
  require is_overwritten(before.catalog, catalog, home, shard), catalog[home.stripe].is_on(drives)
  require drives.has_places_of(before.drives)
  require before.catalog[home.stripe].has_all_rewritten(before.drives, drives)
  claim are_stored(catalog, drives) and share_no_shard(catalog, drives.next_serial)
  claim every address: Address {
    if is_spare(address, before.catalog, drives.next_serial) {
      is_spare(address, catalog, drives.next_serial)
    }
  }

  claim every address: Address {
    if is_used(before.catalog, address) { is_used(catalog, address) }
  }

  claim every job in before.run.jobs { is_staged(job, before.catalog, drives) } by {
    stays_staged(job, before.catalog, before.drives, drives)
  }

  same_addresses(before.catalog, catalog, drives.next_serial)
  overwriting_stores(before.catalog, catalog, home.stripe, before.drives, drives)
}

// A job needs no update unless the stripe is one of its own, and they're all still there.
proof fn overwriting_misses_jobs(
  run: Run,
  before: Catalog,
  after: Catalog,
  home: Home,
  shard: [u8],
  drives: Drives,
) {
  require is_overwritten(before, after, home, shard)
  require every job in run.jobs { is_staged(job, before, drives) }
  claim every job in run.jobs {
    if not (has_sources(after, job.merge.sources) and is_source(job.merge.sources, home.stripe)) {
      is_staged(job, after, drives)
    }
  } by {
    homes = origins(job.merge.sources)
    if has_sources(after, job.merge.sources) {
      prove shards_at(after, homes) == shards_at(before, homes)
    }
  }
}

// The wide stripe's data changes in just one place, so its parity changes as a narrow stripe's
// does.
proof fn wide_stripe_changes(
  merge: Merge,
  before: Catalog,
  after: Catalog,
  home: Home,
  shard: [u8],
  change: Change,
) {
  spec homes = origins(merge.sources)

  require is_overwritten(before, after, home, shard), have_size(before, shard.size)
  require has_sources(before, merge.sources), homes.get(change.position) == home
  require change.width == merge.layout.width()
  require parity.is_difference(change.difference, shard_at(before, home), shard)

  claim change.turns(
    parity.stripe_of(shards_at(before, homes)),
    parity.stripe_of(shards_at(after, homes)),
  )

  origins_differ(merge.sources)
  prove every origin in homes { piece_at(before, origin) is not none }
  prove every i, origin in homes {
    shard_at(after, origin) == if i == change.position { shard } else { shard_at(before, origin) }
  }

  parity.changes_stripe(change, shards_at(before, homes), shards_at(after, homes))
}

proof fn updating_stages(
  job: Job,
  before: Catalog,
  after: Catalog,
  change: Change,
  earlier: Drives,
  drives: Drives,
) {
  spec homes = origins(job.merge.sources)

  require is_staged(job, before, earlier), has_sources(before, job.merge.sources)
  require change.turns(
    parity.stripe_of(shards_at(before, homes)),
    parity.stripe_of(shards_at(after, homes)),
  )
  require job.has_applied(change, earlier, drives), drives.has_places_of(earlier)

  claim is_staged(job, after, drives)
}

proof fn overwriting_keeps_files(before: Archive, after: Archive, changed: FileId) {
  require have_same_shapes(before.catalog, after.catalog), after.drives.has_losses_of(before.drives)
  require differ_only_in_bytes(before.files, after.files, changed)
  claim every file: FileId { after.can_read(file) == before.can_read(file) }
}

proof fn first_pieces_join(shards: [[u8]], bytes: [u8], count: Size, size: Int) {
  require count <= shards.size,
    bytes.size <= count * size,
    are_pieces(shards[..count], bytes, 0, size)
  claim bytes.size <= joined(shards).size and joined(shards)[..bytes.size] == bytes

  pieces_join(shards[..count], bytes, size)
}

proof fn origin_at(sources: [Stripe], index: Size, home: Home) {
  spec start = sources[..index].sum(source => Int(source.layout.width()))

  require index < sources.size,
    sources[index].id == home.stripe,
    home.position < sources[index].layout.width()

  claim origins(sources).get(start + home.position) == home

  earlier = sources[..sources.size - 1]
  if index < earlier.size { origin_at(earlier, index, home) }
}
