// Why discarding a stripe, and adding one of its surviving data, keeps an archive's invariants.

part of stripes

// Whether the catalog has lost this stripe, and is otherwise the same.
spec fn is_removed(before: Catalog, after: Catalog, stripe: Int) -> Bool {
  before.has(stripe)
    and not after.has(stripe)
    and every id: Int { id == stripe or identical(after.get(id), before.get(id)) }
}

// Whether these pieces have no home now, and nothing else about the files has changed.
spec fn are_unhoused(before: [File], after: [File], pieces: [Piece]) -> Bool {
  differ_only_in_homes(before, after) and every piece: Piece {
    if pieces.has(piece) {
      home_of(after, piece) is none
    } else {
      home_of(after, piece) == home_of(before, piece)
    }
  }
}

// Whether all that the drives kept earlier is still kept, apart from this stripe's parity.
spec fn loses_only_parity(entry: Entry, earlier: Drives, drives: Drives) -> Bool {
  every address: Address {
    address == entry.address(entry.pieces.size)
      or address == entry.address(entry.pieces.size + 1)
      or drives.keeps_as_in(earlier, address)
  }
}

// Whether these are positions of a stripe's data shards, in ascending order.
spec fn Entry.has_data_at(self, positions: [Size]) -> Bool {
  (every position in positions { position < @pieces.size }) and every i in 0..positions.size {
    every j in 0..i { positions[j] < positions[i] }
  }
}

// Whether `narrow` has the data shards that `wide` has at these positions, and then two shards
// whose serial numbers begin at `first`.
spec fn is_narrowed(narrow: Entry, wide: Entry, kept: [Size], first: Int) -> Bool {
  wide.has_data_at(kept)
    and narrow.pieces.size == kept.size
    and narrow.serials[kept.size] == first
    and narrow.serials[kept.size + 1] == first + 1
    and every i, position in kept {
      narrow.pieces[i] == wide.pieces[position]
        and narrow.shards[i] == wide.shards[position]
        and narrow.serials[i] == wide.serials[position]
        and narrow.layout.drives[i] == wide.layout.drives[position]
    }
}

proof fn pieces_live_in(files: [File], catalog: Catalog, stripe: Int) {
  require are_housed(files, catalog), catalog.has(stripe)
  claim every position, piece in catalog[stripe].pieces {
    home_of(files, piece) == Home { stripe, position }
  } by {
    prove piece_at(catalog, Home { stripe, position }) == piece
  }

  claim every piece: Piece {
    catalog[stripe].pieces.has(piece)
      == (home_of(files, piece) is some(home) and home.stripe == stripe)
  }
}

proof fn discarding_houses(
  old_files: [File],
  files: [File],
  before: Catalog,
  after: Catalog,
  stripe: Int,
) {
  require are_housed(old_files, before), is_removed(before, after, stripe)
  require are_unhoused(old_files, files, before[stripe].pieces)
  claim are_housed(files, after)

  pieces_live_in(old_files, before, stripe)
}

proof fn discarding_separates(before: Catalog, after: Catalog, stripe: Int, next: Int) {
  require share_no_shard(before, next), is_removed(before, after, stripe)
  claim share_no_shard(after, next)
  claim every address: Address {
    if is_spare(address, before, next) { is_spare(address, after, next) }
  }

  claim every position in 0..before[stripe].serials.size {
    is_spare(before[stripe].address(position), after, next)
  } by {
    prove address_at(before, Home { stripe, position }) == before[stripe].address(position)
  }

  prove every home: Home {
    if address_at(after, home) is some(address) {
      home.stripe != stripe and address_at(before, home) == address
    }
  }
}

proof fn discarding_stores(
  before: Catalog,
  after: Catalog,
  stripe: Int,
  earlier: Drives,
  drives: Drives,
) {
  spec entry = before[stripe]

  require are_stored(before, earlier), share_no_shard(before, earlier.next_serial)
  require is_removed(before, after, stripe), loses_only_parity(entry, earlier, drives)

  claim are_stored(after, drives)
  claim every job: Job {
    if is_staged(job, before, earlier) and are_spare(job.written, before, earlier.next_serial) {
      is_staged(job, after, drives)
    }
  } by {
    homes = origins(job.merge.sources)
    if has_sources(after, job.merge.sources) {
      prove has_sources(before, job.merge.sources)
      prove every home in homes { shard_at(after, home) == shard_at(before, home) }
      prove shards_at(after, homes) == shards_at(before, homes)
      prove every address in job.written { drives.keeps_as_in(earlier, address) }
    }
  }

  width = entry.pieces.size
  prove address_at(before, Home { stripe, position: width }) == entry.address(width)
  prove address_at(before, Home { stripe, position: width + 1 }) == entry.address(width + 1)
  prove every id, other in after {
    every position in 0..other.serials.size { drives.keeps_as_in(earlier, other.address(position)) }
  } by {
    prove address_at(before, Home { stripe: id, position }) == other.address(position)
  }
}

// `without` is the catalog once the stripe `id` has gone, and `after` has its successor too.
proof fn salvaging_separates(
  before: Catalog,
  without: Catalog,
  after: Catalog,
  id: Int,
  stripe: Int,
  kept: [Size],
  first: Int,
) {
  require share_no_shard(before, first), is_removed(before, without, id)
  require changes_only(without, after, stripe), is_narrowed(after[stripe], before[id], kept, first)
  claim share_no_shard(after, first + 2)
  claim every address: Address {
    if is_spare(address, before, first) { is_spare(address, after, first + 2) }
  }

  prove every home: Home {
    if address_at(after, home) is some(address) {
      if home.stripe != stripe {
        home.stripe != id and uses_serial(before, home, address.serial)
      } else if kept.get(home.position) is some(position) {
        uses_serial(before, Home { stripe: id, position }, address.serial)
      } else {
        address.serial == first + home.position - kept.size
      }
    }
  }
}

// Whether these pieces had no home, and are each a different piece with these contents.
spec fn are_homeless(files: [File], entry: Entry) -> Bool {
  every i, piece in entry.pieces {
    home_of(files, piece) is none
      and shard_of(files, piece) == entry.shards[i]
      and every j in 0..i { entry.pieces[j] != piece }
  }
}

proof fn survivors_are_homeless(
  old_files: [File],
  files: [File],
  catalog: Catalog,
  id: Int,
  narrow: Entry,
  kept: [Size],
  first: Int,
) {
  require are_housed(old_files, catalog), catalog.has(id)
  require is_narrowed(narrow, catalog[id], kept, first)
  require are_unhoused(old_files, files, catalog[id].pieces)
  claim are_homeless(files, narrow)

  pieces_live_in(old_files, catalog, id)
  prove every i, piece in narrow.pieces {
    home_of(old_files, piece) == Home { stripe: id, position: kept[i] }
  }
}

proof fn salvaging_houses(
  old_files: [File],
  files: [File],
  before: Catalog,
  after: Catalog,
  stripe: Int,
) {
  require are_housed(old_files, before), not before.has(stripe), changes_only(before, after, stripe)
  require are_homeless(old_files, after[stripe])
  require are_rehoused(old_files, files, after[stripe].pieces, stripe)
  claim are_housed(files, after)
}
