// Why adding a stripe, or committing a merge, keeps an archive's invariants. It also has the
// lemmas that several features share.

part of stripes

proof fn adding_houses(
  old_files: [File],
  files: [File],
  before: Catalog,
  after: Catalog,
  file: FileId,
  stripe: Int,
) {
  spec first = old_files[file].homes.size

  require are_housed(old_files, before), not before.has(stripe), changes_only(before, after, stripe)
  require file < files.size, files.size == old_files.size
  require every other in 0..files.size {
    other == file or identical(files[other], old_files[other])
  }

  require files[file].homes.size == first + after[stripe].pieces.size
  require every i in 0..first {
    files[file].homes[i] == old_files[file].homes[i]
      and files[file].shards[i] == old_files[file].shards[i]
  }

  require every position, piece in after[stripe].pieces {
    piece.file == file and piece.index == first + position
  }

  require every i in first..files[file].homes.size {
    files[file].homes[i] is some(home)
      and home.stripe == stripe
      and home.position == i - first
      and files[file].shards[i] == after[stripe].shards[i - first]
  }

  claim are_housed(files, after)
}

proof fn pieces_live_in(files: [File], catalog: Catalog, stripe: Int) {
  require are_housed(files, catalog), catalog.has(stripe)
  claim every position, piece in catalog[stripe].pieces {
    home_of(files, piece) == Home { stripe, position }
  } by {
    prove piece_at(catalog, Home { stripe, position }) == piece
  }

  claim every piece: Piece {
    catalog[stripe].pieces.has(piece)
      == (home_of(files, piece) is some(home) and home.stripe == stripe)
  }
}

spec fn differ_only_in_homes(before: [File], after: [File]) -> Bool {
  after.size == before.size and every i, file in after {
    file.size == before[i].size
      and file.shards == before[i].shards
      and file.popularity == before[i].popularity
      and file.is_removed == before[i].is_removed
  }
}

// Whether these pieces have moved to this stripe, and nothing else about the files has changed.
spec fn are_rehoused(before: [File], after: [File], pieces: [Piece], stripe: Int) -> Bool {
  differ_only_in_homes(before, after) and every piece: Piece {
    if pieces.has(piece) {
      home_of(after, piece) is some(home)
        and home.stripe == stripe
        and pieces.get(home.position) == piece
    } else {
      home_of(after, piece) == home_of(before, piece)
    }
  }
}

// Whether the catalog has lost the sources and gained `stripe`, and is otherwise the same.
spec fn is_swapped(before: Catalog, after: Catalog, sources: [Stripe], stripe: Int) -> Bool {
  has_sources(before, sources)
    and planner.have_different_ids(sources)
    and not before.has(stripe)
    and after.has(stripe)
    and every id: Int {
      id == stripe
        or if is_source(sources, id) {
          not after.has(id)
        } else {
          identical(after.get(id), before.get(id))
        }
    }
}

proof fn origins_cover(sources: [Stripe], home: Home) {
  claim if any source in sources {
    home.stripe == source.id and home.position < source.layout.width()
  } {
    origins(sources).has(home)
  }

  if sources.last() is some(last) {
    earlier = sources[..sources.size - 1]
    origins_cover(earlier, home)
    if home.stripe == last.id and home.position < last.layout.width() {
      prove origins(sources)[origins(earlier).size + home.position] == home
    }
  }
}

proof fn origins_differ(sources: [Stripe]) {
  spec homes = origins(sources)

  require planner.have_different_ids(sources)

  claim every i in 0..homes.size {
    every j in 0..i { homes[i] != homes[j] }
  }

  if sources.size > 0 { origins_differ(sources[..sources.size - 1]) }
}

proof fn merging_houses(
  old_files: [File],
  files: [File],
  before: Catalog,
  after: Catalog,
  sources: [Stripe],
  stripe: Int,
) {
  spec wide = after[stripe]

  require are_housed(old_files, before), is_swapped(before, after, sources, stripe)
  require are_rehoused(old_files, files, wide.pieces, stripe)
  require wide.pieces.size == origins(sources).size
  require every i, home in origins(sources) {
    piece_at(before, home) == wide.pieces[i] and shard_at(before, home) == wide.shards[i]
  }

  claim are_housed(files, after)

  origins_differ(sources)
  prove every home: Home {
    if piece_at(before, home) is some(piece) {
      wide.pieces.has(piece) == is_source(sources, home.stripe)
    }
  } by {
    origins_cover(sources, home)
  }
}

proof fn rehousing_finds_no_file(
  old_files: [File],
  files: [File],
  catalog: Catalog,
  pieces: [Piece],
  stripe: Int,
  homes: [Home],
) {
  require are_housed(old_files, catalog), are_rehoused(old_files, files, pieces, stripe)
  require pieces.size == homes.size, every i, home in homes { piece_at(catalog, home) == pieces[i] }
  claim every file: FileId { lacks_a_home(files, file) == lacks_a_home(old_files, file) } by {
    if file < files.size {
      prove every index in 0..files[file].homes.size {
        (files[file].homes[index] is none) == (old_files[file].homes[index] is none)
      } by {
        prove home_of(files, Piece { file, index }) == files[file].homes[index]
      }
    }
  }
}

spec fn changes_only(before: Catalog, after: Catalog, stripe: Int) -> Bool {
  after.has(stripe) and every id: Int { id == stripe or identical(after.get(id), before.get(id)) }
}

// Whether each serial number is either as it was, or a new one of its own in `first..next`.
spec fn are_renewed(before: [Int], after: [Int], first: Int, next: Int) -> Bool {
  first <= next and every i, serial in after {
    before.get(i) == serial
      or (first <= serial < next
        and every j, other in after { j == i or other != serial or before.get(j) == other })
  }
}

proof fn writing_separates(before: Catalog, after: Catalog, stripe: Int, first: Int, next: Int) {
  require share_no_shard(before, first), changes_only(before, after, stripe)
  require if before.get(stripe) is some(entry) {
    are_renewed(entry.serials, after[stripe].serials, first, next)
  } else {
    are_renewed([], after[stripe].serials, first, next)
  }

  claim share_no_shard(after, next)
  claim every address: Address {
    if is_spare(address, before, first) { is_spare(address, after, next) }
  }
}

spec fn is_moved(moves: [Move], position: Int) -> Bool {
  any move in moves { move.position == position }
}

spec fn is_parity_of(sources: [Stripe], catalog: Catalog, address: Address) -> Bool {
  any home: Home {
    address_at(catalog, home) == address
      and is_source(sources, home.stripe)
      and piece_at(catalog, home) is none
  }
}

proof fn is_parity(sources: [Stripe], catalog: Catalog, home: Home) {
  require is_source(sources, home.stripe), piece_at(catalog, home) is none
  claim if address_at(catalog, home) is some(address) { is_parity_of(sources, catalog, address) }
}

// Whether a wide stripe is made of what its job wrote, and the data shards that didn't move.
spec fn is_assembled(wide: Entry, before: Catalog, job: Job) -> Bool {
  wide.layout == job.merge.layout
    and job.new_parity is not none
    and every position in 0..wide.serials.size {
      if origins(job.merge.sources).get(position) is some(home)
          and not is_moved(job.moves, position) {
        address_at(before, home) == wide.address(position)
      } else {
        any i, address in job.written() {
          target(job.merge, job.moves, i) == position and wide.address(position) == address
        }
      }
    }
}

// An entry keeps only serial numbers, so its layout has to give back the rest of each address.
proof fn assembles(wide: Entry, before: Catalog, job: Job, addresses: [Address]) {
  spec homes = origins(job.merge.sources)

  require every source in job.merge.sources {
    before.get(source.id) is some(entry) and entry.layout == source.layout
  }

  require wide.layout == job.merge.layout, job.new_parity is not none
  require wide.serials == addresses.map(address => address.serial)
  require every i, address in job.written() {
    addresses[target(job.merge, job.moves, i)] == address
  }

  require every position, home in homes {
    is_moved(job.moves, position) or address_at(before, home) == addresses[position]
  }

  claim is_assembled(wide, before, job)

  origin_drives(before, job.merge.sources)
}

proof fn origin_drives(catalog: Catalog, sources: [Stripe]) {
  spec drives = sources.flat_map(stripe => stripe.layout.data_drives())

  require every source in sources {
    catalog.get(source.id) is some(entry) and entry.layout == source.layout
  }

  claim drives.size == origins(sources).size
  claim every i, home in origins(sources) {
    address_at(catalog, home) is some(address) and address.drive == drives[i]
  }

  if sources.size > 0 { origin_drives(catalog, sources[..sources.size - 1]) }
}

proof fn merging_separates(before: Catalog, after: Catalog, job: Job, stripe: Int, next: Int) {
  spec sources = job.merge.sources

  require share_no_shard(before, next), are_spare(job.written(), before, next)
  require is_swapped(before, after, sources, stripe), is_assembled(after[stripe], before, job)

  claim share_no_shard(after, next)
  claim every move in job.moves {
    address_at(before, origins(sources)[move.position]) is some(address)
      and is_spare(address, after, next)
  }

  claim every address: Address {
    if is_parity_of(sources, before, address) { is_spare(address, after, next) }
  }

  origins_differ(sources)
  prove every home: Home {
    if address_at(after, home) is some(address) {
      if home.stripe != stripe {
        address_at(before, home) == address and not is_source(sources, home.stripe)
      } else if origins(sources).get(home.position) is some(origin)
          and not is_moved(job.moves, home.position) {
        address_at(before, origin) == address
          and is_source(sources, origin.stripe)
          and piece_at(before, origin) is not none
      } else {
        any i, written in job.written() {
          target(job.merge, job.moves, i) == home.position and written == address
        }
      }
    }
  }

  // A narrow stripe's shard is spare unless the wide stripe has taken it over.
  prove every home: Home {
    if address_at(before, home) is some(address)
        and is_source(sources, home.stripe)
        and (every position, origin in origins(sources) {
          origin != home or is_moved(job.moves, position)
        }) {
      is_spare(address, after, next)
    }
  }

  prove every move in job.moves {
    address_at(before, origins(sources)[move.position]) is some(address)
      and is_spare(address, after, next)
  } by {
    home = origins(sources)[move.position]
    prove is_source(sources, home.stripe) and address_at(before, home) is not none
    prove every position, origin in origins(sources) {
      origin != home or is_moved(job.moves, position)
    }
  }

  prove every origin in origins(sources) { piece_at(before, origin) is not none }
  prove every home: Home {
    if address_at(before, home) is some(address)
        and is_source(sources, home.stripe)
        and piece_at(before, home) is none {
      is_spare(address, after, next)
    }
  }
}

proof fn is_stored_at(catalog: Catalog, drives: Drives, home: Home) {
  require are_stored(catalog, drives)
  claim if address_at(catalog, home) is some(address) {
    drives.keeps(address, shard_at(catalog, home))
  }
}

proof fn stay_stored(catalog: Catalog, earlier: Drives, drives: Drives) {
  require are_stored(catalog, earlier), drives.keeps_all_of(earlier)
  claim are_stored(catalog, drives)
  claim every job: Job {
    if is_staged(job, catalog, earlier) { is_staged(job, catalog, drives) }
  }
}

proof fn writing_stores(
  before: Catalog,
  after: Catalog,
  stripe: Int,
  earlier: Drives,
  drives: Drives,
) {
  require are_stored(before, earlier), drives.keeps_all_of(earlier)
  require changes_only(before, after, stripe), after[stripe].is_on(drives)
  require not before.has(stripe) or before[stripe].shards == after[stripe].shards
  claim are_stored(after, drives)
  claim every job: Job {
    if is_staged(job, before, earlier) and (before.has(stripe) or predates(job, stripe)) {
      is_staged(job, after, drives)
    }
  } by {
    homes = origins(job.merge.sources)
    if not job.written().is_empty() and has_sources(after, job.merge.sources) {
      prove has_sources(before, job.merge.sources)
      prove every home in homes { shard_at(after, home) == shard_at(before, home) }
      prove shards_at(after, homes) == shards_at(before, homes)
    }
  }

  stay_stored(before, earlier, drives)
}

proof fn deleting_stores(catalog: Catalog, deleted: Address, earlier: Drives, drives: Drives) {
  require are_stored(catalog, earlier), is_spare(deleted, catalog, earlier.next_serial)
  require every address: Address { address == deleted or drives.keeps_as_in(earlier, address) }
  claim are_stored(catalog, drives)

  prove every stripe, entry in catalog {
    every position in 0..entry.serials.size { entry.address(position) != deleted }
  } by {
    prove not uses_serial(catalog, Home { stripe, position }, deleted.serial)
  }
}

proof fn merging_stores(before: Catalog, after: Catalog, job: Job, stripe: Int, drives: Drives) {
  spec homes = origins(job.merge.sources)

  require are_stored(before, drives), is_staged(job, before, drives)
  require is_swapped(before, after, job.merge.sources, stripe),
    is_assembled(after[stripe], before, job)
  require after[stripe].shards == parity.stripe_of(shards_at(before, homes))

  claim are_stored(after, drives)

  wide = after[stripe]
  prove every position, shard in wide.shards { drives.keeps(wide.address(position), shard) } by {
    if position < homes.size { is_stored_at(before, drives, homes[position]) }
  }
}

proof fn origin_shards(catalog: Catalog, sources: [Stripe], done: Size) {
  spec entry = catalog[sources[done].id]

  require has_sources(catalog, sources), done < sources.size

  claim shards_at(catalog, origins(sources[..done + 1]))
    == shards_at(catalog, origins(sources[..done])) + entry.shards[..entry.pieces.size]
}

// Whether these are a file's padded pieces, from number `first` on.
spec fn are_pieces(shards: [[u8]], bytes: [u8], first: Int, size: Int) -> Bool {
  every i, shard in shards { is_piece(shard, bytes, first + i, size) }
}

spec fn is_piece(shard: [u8], bytes: [u8], index: Int, size: Int) -> Bool {
  shard.size == size and every i, byte in shard { byte == (bytes.get(index * size + i) else 0) }
}

proof fn pieces_join(shards: [[u8]], bytes: [u8], size: Int) {
  require are_pieces(shards, bytes, 0, size)
  claim joined(shards).size == shards.size * size
  claim every i, byte in joined(shards) { byte == (bytes.get(i) else 0) }

  if shards.last() is some(last) {
    earlier = shards[..shards.size - 1]
    pieces_join(earlier, bytes, size)
  }
}

spec fn Archive.can_read_piece(self, piece: Piece) -> Bool {
  is_readable(@catalog, @drives, home_of(@files, piece))
}

proof fn same_losses(catalog: Catalog, earlier: Drives, drives: Drives, home: Home?) {
  require drives.has_losses_of(earlier)
  claim is_readable(catalog, drives, home) == is_readable(catalog, earlier, home)
}

// Whether no drive has been lost, and each stripe is either as it was, or whole.
spec fn Archive.adds_only_whole_stripes(self, earlier: Archive) -> Bool {
  @drives.has_losses_of(earlier.drives) and every id, entry in @catalog {
    entry.is_whole(@drives) or identical(earlier.catalog.get(id), @catalog.get(id))
  }
}

proof fn files_stay_readable(before: Archive, after: Archive) {
  require after.adds_only_whole_stripes(before), after.has_files_of(before)
  claim every file: FileId {
    if before.can_read(file) and not after.has_given_up(file) { after.can_read(file) }
  } by {
    prove every index, place in after.files[file].homes {
      is_readable(after.catalog, after.drives, place)
    } by {
      piece = Piece { file, index }
      prove home_of(after.files, piece) == place
      prove place is some(home) and piece_at(after.catalog, home) == piece
      if place is some(home) and not after.catalog[home.stripe].is_whole(after.drives) {
        prove piece_at(before.catalog, home) == piece and home_of(before.files, piece) == home
        same_losses(before.catalog, before.drives, after.drives, home)
      }
    }
  }
}

proof fn loses_two_at_most(drives: Drives, used: [Drive], first: Drive, second: Drive) {
  require every i in 0..used.size {
    every j in 0..i { used[i] != used[j] }
  }

  require every drive in used {
    drives.is_working(drive) or drive == first or drive == second
  }

  claim used.count(drive => not drives.is_working(drive))
    <= Int(used.has(first)) + Int(used.has(second))

  if used.size > 0 {
    loses_two_at_most(drives, used[..used.size - 1], first, second)
  }
}
