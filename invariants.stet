// What's true of an archive between any two calls, and so between any two steps of a merge.
//
// This file defines the terms of the archive's rules, and those that its calls share. A term that
// only one feature's public calls use is at the end of that feature's file. Any that's in proofs/
// is only for lemmas and private helpers.

part of stripes

// The bytes that were last stored in a file, or none if there's no such file or it was removed.
pub spec fn Archive.contents(self, file: FileId) -> [u8]? {
  found = @files.get(file) else return none
  if found.is_removed { return none }
  padded = joined(found.shards)
  padded[..min(found.size, padded.size)]
}

// The popularity that the caller last gave a file, or none if there's no such file.
pub spec fn Archive.popularity_of(self, file: FileId) -> Int? { @files.get(file)?.popularity }

// Whether this drive is lost, and some stripe's shard on it hasn't been rebuilt elsewhere.
pub spec fn Archive.is_missing(self, drive: Drive) -> Bool {
  not @drives.is_working(drive) and any _, entry in @catalog { entry.layout.drives.has(drive) }
}

// Whether every stripe has all of its shards.
pub spec fn Archive.is_whole(self) -> Bool {
  every drive: Drive { not @is_missing(drive) }
}

// Whether a repair has removed a stripe in which this file had lost a piece.
pub spec fn Archive.has_given_up(self, file: FileId) -> Bool { lacks_a_home(@files, file) }

pub spec fn Archive.has_removed(self, file: FileId) -> Bool {
  @files.get(file) is some(found) and found.is_removed
}

// Whether each piece of a file is on a working drive, or in a stripe that has lost two at most.
pub spec fn Archive.can_read(self, file: FileId) -> Bool {
  @files.get(file) is some(found)
    and not found.is_removed
    and every home in found.homes { is_readable(@catalog, @drives, home) }
}

// Whether each shard on the drives is a stripe's, or is one that a plan has yet to use or delete.
pub spec fn Archive.has_no_strays(self) -> Bool {
  every address: Address { not @is_stray(address) }
}

// While no more than two drives are missing, every file can be read that wasn't already lost.
pub proof fn survives_two_losses(archive: Archive, file: FileId, first: Drive, second: Drive) {
  require archive.contents(file) is not none, not archive.has_given_up(file)
  require every drive: Drive {
    if archive.is_missing(drive) { drive == first or drive == second }
  }

  claim archive.can_read(file)

  prove every index, home in archive.files[file].homes {
    is_readable(archive.catalog, archive.drives, home)
  } by {
    prove home_of(archive.files, Piece { file, index }) == home
    if home is some(found) {
      loses_two_at_most(archive.drives, archive.catalog[found.stripe].layout.drives, first, second)
    }
  }
}

// Once no plan is under way, each shard on the drives is in a stripe with no piece of a removed
// file.
pub proof fn leaves_nothing_of_removed_files(archive: Archive) {
  require archive.has_no_strays(), archive.run.jobs.is_empty(), archive.run.garbage.is_empty()
  claim every address: Address {
    if archive.drives.holds(address) {
      any _, entry in archive.catalog {
        entry.has_address(address)
          and every piece in entry.pieces { not archive.has_removed(piece.file) }
      }
    }
  }

  prove every id, entry in archive.catalog {
    every piece in entry.pieces { not archive.has_removed(piece.file) }
  } by {
    pieces_live_in(archive.files, archive.catalog, id)
  }
}

spec fn Archive.is_stray(self, address: Address) -> Bool {
  @drives.holds(address)
    and not is_used(@catalog, address)
    and not @run.garbage.has(address)
    and not (@run.jobs.first() is some(job) and job.written().has(address))
}

spec fn Archive.adds_no_stray_to(self, earlier: Archive) -> Bool {
  every address: Address {
    if @is_stray(address) { earlier.is_stray(address) }
  }
}

spec fn is_used(catalog: Catalog, address: Address) -> Bool {
  any home: Home { address_at(catalog, home) == address }
}

spec fn Entry.has_address(self, address: Address) -> Bool {
  any position in 0..@serials.size { @address(position) == address }
}

spec fn lacks_a_home(files: [File], file: FileId) -> Bool {
  files.get(file) is some(found) and any home in found.homes { home is none }
}

// Whether this stripe holds a piece of this file.
spec fn has_home_in(files: [File], file: FileId, stripe: Int) -> Bool {
  files.get(file) is some(found) and found.has_piece_in(stripe)
}

spec fn File.has_piece_in(self, stripe: Int) -> Bool {
  any place in @homes { place is some(home) and home.stripe == stripe }
}

spec fn is_readable(catalog: Catalog, drives: Drives, place: Home?) -> Bool {
  home = place else return false
  entry = catalog.get(home.stripe) else return false
  drive = entry.layout.drives.get(home.position) else return false
  drives.is_working(drive) or entry.losses(drives) <= 2
}

spec fn Archive.misses_no_more_than(self, earlier: Archive) -> Bool {
  every drive: Drive {
    if @is_missing(drive) { earlier.is_missing(drive) }
  }
}

// The bytes that were deleted less those that were written, and the bytes that were read.
spec data Work { bytes_freed: Int = 0, data_read: Int = 0, parity_read: Int = 0 }

// What the drives have done since `earlier`, by their counters. It doesn't call `Traffic.since`,
// because it's what checks that.
spec fn work_between(earlier: Drives, drives: Drives) -> Work {
  (before, after) = (earlier.traffic, drives.traffic)
  Work {
    bytes_freed: (after.deleted - before.deleted) - (after.written - before.written),
    data_read: after.data_read - before.data_read,
    parity_read: after.parity_read - before.parity_read,
  }
}

spec fn joined(shards: [[u8]]) -> [u8] { shards.flat_map(shard => shard) }

// Whether each file of an earlier archive is still here, with the same contents.
spec fn Archive.has_files_of(self, earlier: Archive) -> Bool {
  every i, was in earlier.files {
    @files.get(i) is some(file)
      and file.size == was.size
      and file.shards == was.shards
      and file.is_removed == was.is_removed
  }
}

spec fn have_size(catalog: Catalog, size: Int) -> Bool {
  every _, entry in catalog {
    every shard in entry.shards { shard.size == size }
  }
}

// Whether the files and the stripes agree on where each piece is, and on what it holds.
spec fn are_housed(files: [File], catalog: Catalog) -> Bool {
  (every piece: Piece {
    if home_of(files, piece) is some(home) {
      piece_at(catalog, home) == piece and shard_at(catalog, home) == shard_of(files, piece)
    }
  })
    and every home: Home {
      if piece_at(catalog, home) is some(piece) { home_of(files, piece) == home }
    }
}

// Whether every stripe's data and parity are on the drives, apart from those that are lost.
spec fn are_stored(catalog: Catalog, drives: Drives) -> Bool {
  every _, entry in catalog { entry.is_on(drives) }
}

spec fn Entry.is_on(self, drives: Drives) -> Bool {
  every position, shard in @shards { drives.keeps(@address(position), shard) }
}

spec fn Entry.shard_size(self) -> Int { @shards[0].size }

// Whether these are positions of a stripe's data shards, in ascending order.
spec fn Entry.has_data_at(self, positions: [Size]) -> Bool {
  (every position in positions { position < @pieces.size }) and every i in 0..positions.size {
    every j in 0..i { positions[j] < positions[i] }
  }
}

spec fn Entry.has_shards(self, shards: Map<Size, List<u8>>) -> Bool {
  every position, shard in shards { position < @shards.size and shard == @shards[position] }
}

spec fn Entry.is_whole(self, drives: Drives) -> Bool {
  every drive in @layout.drives { drives.is_working(drive) }
}

spec fn Entry.has_lost_piece_of(self, file: FileId, drives: Drives) -> Bool {
  any position, piece in @pieces {
    piece.file == file and not drives.is_working(@layout.drives[position])
  }
}

spec fn Entry.losses(self, drives: Drives) -> Int {
  @layout.drives.count(drive => not drives.is_working(drive))
}

// All the shards that a job has written, in order.
spec fn Job.written(self) -> [Address] {
  if @new_parity is some((p, q)) { @copies + [p, q] } else { @copies }
}

// Whether each shard that a job has written holds what the wide stripe needs there. That no longer
// matters once one of its stripes has gone.
spec fn is_staged(job: Job, catalog: Catalog, drives: Drives) -> Bool {
  if job.written().is_empty() or not has_sources(catalog, job.merge.sources) { return true }
  whole = parity.stripe_of(shards_at(catalog, origins(job.merge.sources)))
  every i, address in job.written() {
    whole.get(target(job.merge, job.moves, i)) is some(shard) and drives.keeps(address, shard)
  }
}

// Whether a job that has begun names no stripe from this id on, so that none of them can come back.
spec fn predates(job: Job, stripe: Int) -> Bool {
  job.written().is_empty() or every source in job.merge.sources { source.id < stripe }
}

// Whether each shard of each stripe has a serial number of its own, which no later write will get.
spec fn share_no_shard(catalog: Catalog, next_serial: Int) -> Bool {
  every home: Home {
    if address_at(catalog, home) is some(address) {
      address.serial < next_serial and every other: Home {
        other == home or not uses_serial(catalog, other, address.serial)
      }
    }
  }
}

// Whether these shards have been written and no stripe uses them, so that they can be deleted.
spec fn are_spare(addresses: [Address], catalog: Catalog, next_serial: Int) -> Bool {
  every address in addresses { is_spare(address, catalog, next_serial) }
}

spec fn is_spare(address: Address, catalog: Catalog, next_serial: Int) -> Bool {
  address.serial < next_serial
    and every home: Home { not uses_serial(catalog, home, address.serial) }
}

spec fn uses_serial(catalog: Catalog, home: Home, serial: Int) -> Bool {
  address_at(catalog, home) is some(address) and address.serial == serial
}

// What an archive claims of its first job, for while a step has taken that job off the queue.
spec fn Archive.is_under_way(self, job: Job) -> Bool {
  @run.garbage.is_empty()
    and (every waiting in @run.jobs { waiting.written().is_empty() })
    and are_spare(job.written(), @catalog, @drives.next_serial)
    and is_staged(job, @catalog, @drives)
    and predates(job, @next_stripe_id)
}

// The position in the wide stripe of the shard that a job writes at this index.
spec fn target(merge: Merge, moves: [Move], index: Int) -> Int {
  if moves.get(index) is some(move) {
    move.position
  } else {
    merge.layout.width() + index - moves.size
  }
}

spec fn home_of(files: [File], piece: Piece) -> Home? {
  file = files.get(piece.file) else return none
  if piece.index < file.homes.size { file.homes[piece.index] } else { none }
}

spec fn shard_of(files: [File], piece: Piece) -> [u8] {
  file = files.get(piece.file) else return []
  file.shards.get(piece.index) else []
}

spec fn piece_at(catalog: Catalog, home: Home) -> Piece? {
  entry = catalog.get(home.stripe) else return none
  entry.pieces.get(home.position)
}

spec fn shard_at(catalog: Catalog, home: Home) -> [u8] {
  entry = catalog.get(home.stripe) else return []
  entry.shards.get(home.position) else []
}

spec fn address_at(catalog: Catalog, home: Home) -> Address? {
  entry = catalog.get(home.stripe) else return none
  if home.position < entry.serials.size { entry.address(home.position) } else { none }
}

spec fn shards_at(catalog: Catalog, homes: [Home]) -> [[u8]] {
  homes.map(home => shard_at(catalog, home))
}

// Where each data shard of a wide stripe comes from.
spec fn origins(sources: [Stripe]) -> [Home] {
  claim result.size == planner.total_width(sources)
  claim every home in result {
    any source in sources {
      home.stripe == source.id and home.position < source.layout.width()
    }
  }

  last = sources.last() else return []
  origins(sources[..sources.size - 1])
    + range_list(0, last.layout.width()).map(position => Home { stripe: last.id, position })
}

spec fn is_source(sources: [Stripe], id: Int) -> Bool {
  any source in sources { source.id == id }
}

// Whether the catalog has each of these stripes, at the width that the plan has for it.
spec fn has_sources(catalog: Catalog, sources: [Stripe]) -> Bool {
  every source in sources {
    catalog.get(source.id) is some(entry) and entry.pieces.size == source.layout.width()
  }
}
