// Why narrowing a stripe keeps an archive's invariants.

part of stripes

// Whether the catalog has lost this stripe, and is otherwise the same.
spec fn is_discarded(before: Catalog, after: Catalog, stripe: Int) -> Bool {
  before.has(stripe)
    and not after.has(stripe)
    and every id: Int { id == stripe or identical(after.get(id), before.get(id)) }
}

// Whether these pieces have no home now, and nothing else about the files has changed.
spec fn are_unhoused(before: [File], after: [File], pieces: [Piece]) -> Bool {
  differ_only_in_homes(before, after) and every piece: Piece {
    if pieces.has(piece) {
      home_of(after, piece) is none
    } else {
      home_of(after, piece) == home_of(before, piece)
    }
  }
}

// Whether all that the drives kept earlier is still kept, apart from this stripe's shards that
// aren't at the positions `kept`.
spec fn deletes_no_others(entry: Entry, kept: [Size], earlier: Drives, drives: Drives) -> Bool {
  every address: Address {
    entry.sheds(kept, address) or drives.keeps_as_in(earlier, address)
  }
}

spec fn Entry.sheds(self, kept: [Size], address: Address) -> Bool {
  any position in 0..@serials.size { not kept.has(position) and @address(position) == address }
}

// Whether `narrow` has the data shards that `wide` has at these positions, and then two shards
// whose serial numbers begin at `first`.
spec fn is_narrowed(narrow: Entry, wide: Entry, kept: [Size], first: Int) -> Bool {
  wide.has_data_at(kept)
    and narrow.pieces.size == kept.size
    and narrow.serials[kept.size] == first
    and narrow.serials[kept.size + 1] == first + 1
    and every i, position in kept {
      narrow.pieces[i] == wide.pieces[position]
        and narrow.shards[i] == wide.shards[position]
        and narrow.serials[i] == wide.serials[position]
        and narrow.layout.drives[i] == wide.layout.drives[position]
    }
}

proof fn discarding_houses(
  old_files: [File],
  files: [File],
  before: Catalog,
  after: Catalog,
  stripe: Int,
) {
  require are_housed(old_files, before), is_discarded(before, after, stripe)
  require are_unhoused(old_files, files, before[stripe].pieces)
  claim are_housed(files, after)

  pieces_live_in(old_files, before, stripe)
}

proof fn discarding_separates(before: Catalog, after: Catalog, stripe: Int, next: Int) {
  require share_no_shard(before, next), is_discarded(before, after, stripe)
  claim share_no_shard(after, next)
  claim every address: Address {
    if is_spare(address, before, next) { is_spare(address, after, next) }
  }

  claim every position in 0..before[stripe].serials.size {
    is_spare(before[stripe].address(position), after, next)
  } by {
    prove address_at(before, Home { stripe, position }) == before[stripe].address(position)
  }
}

proof fn discarding_stores(
  before: Catalog,
  after: Catalog,
  stripe: Int,
  kept: [Size],
  earlier: Drives,
  drives: Drives,
) {
  spec entry = before[stripe]

  require are_stored(before, earlier), share_no_shard(before, earlier.next_serial)
  require is_discarded(before, after, stripe), deletes_no_others(entry, kept, earlier, drives)

  claim are_stored(after, drives)
  claim every job: Job {
    if is_staged(job, before, earlier) and are_spare(job.written(), before, earlier.next_serial) {
      is_staged(job, after, drives)
    }
  } by {
    homes = origins(job.merge.sources)
    if has_sources(after, job.merge.sources) {
      prove every home in homes { shard_at(after, home) == shard_at(before, home) }
      prove shards_at(after, homes) == shards_at(before, homes)
    }
  }

  prove every position in 0..entry.serials.size {
    address_at(before, Home { stripe, position }) == entry.address(position)
  }

  prove every id, other in after {
    every position in 0..other.serials.size { drives.keeps_as_in(earlier, other.address(position)) }
  } by {
    prove address_at(before, Home { stripe: id, position }) == other.address(position)
  }
}

// This is why deleting some of a stripe's shards can't delete one that's kept, or the new parity.
proof fn shards_differ(catalog: Catalog, stripe: Int, next: Int) {
  spec entry = catalog[stripe]

  require share_no_shard(catalog, next), catalog.has(stripe)

  claim every i, serial in entry.serials {
    serial < next and every j, other in entry.serials { j == i or other != serial }
  } by {
    prove uses_serial(catalog, Home { stripe, position: i }, serial)
    prove every j, other in entry.serials { j == i or other != serial } by {
      prove uses_serial(catalog, Home { stripe, position: j }, other)
    }
  }
}

// `without` is the catalog once the stripe `id` has gone, and `after` has its successor too.
proof fn narrowing_separates(
  before: Catalog,
  without: Catalog,
  after: Catalog,
  id: Int,
  stripe: Int,
  kept: [Size],
  first: Int,
) {
  require share_no_shard(before, first), is_discarded(before, without, id)
  require changes_only(without, after, stripe), is_narrowed(after[stripe], before[id], kept, first)
  claim share_no_shard(after, first + 2)
  claim every address: Address {
    if is_spare(address, before, first) { is_spare(address, after, first + 2) }
  }

  prove every home: Home {
    if address_at(after, home) is some(address) {
      if home.stripe != stripe {
        home.stripe != id and uses_serial(before, home, address.serial)
      } else if kept.get(home.position) is some(position) {
        uses_serial(before, Home { stripe: id, position }, address.serial)
      } else {
        address.serial == first + home.position - kept.size
      }
    }
  }
}

// Whether a stripe's pieces all differ, have no home yet, and hold what was last stored in their
// files.
spec fn are_homeless(files: [File], entry: Entry) -> Bool {
  every i, piece in entry.pieces {
    home_of(files, piece) is none
      and shard_of(files, piece) == entry.shards[i]
      and every j in 0..i { entry.pieces[j] != piece }
  }
}

proof fn survivors_are_homeless(
  old_files: [File],
  files: [File],
  catalog: Catalog,
  id: Int,
  narrow: Entry,
  kept: [Size],
  first: Int,
) {
  require are_housed(old_files, catalog), catalog.has(id)
  require is_narrowed(narrow, catalog[id], kept, first)
  require are_unhoused(old_files, files, catalog[id].pieces)
  claim are_homeless(files, narrow)

  pieces_live_in(old_files, catalog, id)
}

proof fn narrowing_houses(
  old_files: [File],
  files: [File],
  before: Catalog,
  after: Catalog,
  stripe: Int,
) {
  require are_housed(old_files, before), not before.has(stripe), changes_only(before, after, stripe)
  require are_homeless(old_files, after[stripe])
  require are_rehoused(old_files, files, after[stripe].pieces, stripe)
  claim are_housed(files, after)
}

// Whether this stripe's pieces at the positions `kept` are now on working drives, its others have
// no home, and all other pieces are as they were.
spec fn keeps_only(before: Archive, after: Archive, id: Int, kept: [Size]) -> Bool {
  differ_only_in_homes(before.files, after.files) and every piece: Piece {
    now = home_of(after.files, piece)
    if home_of(before.files, piece) is some(was) {
      if was.stripe != id {
        now == was and identical(after.catalog.get(was.stripe), before.catalog.get(was.stripe))
      } else if kept.has(was.position) {
        now is some(home) and is_on_working_drive(after.catalog, after.drives, home)
      } else {
        now is none
      }
    } else {
      now is none
    }
  }
}

spec fn is_on_working_drive(catalog: Catalog, drives: Drives, home: Home) -> Bool {
  address_at(catalog, home) is some(address) and drives.is_working(address.drive)
}

proof fn survivors_move(
  before: Archive,
  unhoused: [File],
  after: Archive,
  id: Int,
  stripe: Int,
  kept: [Size],
  first: Int,
) {
  spec wide = before.catalog[id]
  spec narrow = after.catalog[stripe]

  require before.catalog.has(id), after.catalog.has(stripe), not before.catalog.has(stripe)
  require every other: Int {
    other == id or other == stripe or identical(after.catalog.get(other), before.catalog.get(other))
  }

  require is_narrowed(narrow, wide, kept, first), narrow.is_whole(after.drives)
  require are_unhoused(before.files, unhoused, wide.pieces)
  require are_rehoused(unhoused, after.files, narrow.pieces, stripe)

  claim keeps_only(before, after, id, kept)

  pieces_live_in(before.files, before.catalog, id)
}

spec fn keeps_other_stripes(before: Catalog, after: Catalog, stripe: Int) -> Bool {
  every id: Int {
    id == stripe or not before.has(id) or identical(after.get(id), before.get(id))
  }
}

spec fn KeptRun.is_in(self, kept: [Size]) -> Bool {
  @index + @size <= kept.size
    and every i in @index..@index + @size { kept[i] == kept[@index] + i - @index }
}

// The run is in the middle of the stripe's data, both before it's narrowed and after.
proof fn run_splits(entry: Entry, run: KeptRun, kept: [Size]) {
  spec start = kept[run.index]
  spec end = start + run.size
  spec width = entry.pieces.size

  require entry.has_data_at(kept), run.is_in(kept), run.size > 0

  claim end <= width
  claim entry.shards[..width]
    == entry.shards[..start] + entry.shards[start..end] + entry.shards[end..width]
  claim entry.data_at(kept)
    == entry.data_at(kept[..run.index])
      + entry.shards[start..end]
      + entry.data_at(kept[run.index + run.size..])
}

// How many of a stripe's shards before `end` are on working drives, and aren't kept.
spec fn Entry.shed_count(self, kept: [Size], drives: Drives, end: Int) -> Int {
  drive = @layout.drives.get(end - 1) else return 0
  @shed_count(kept, drives, end - 1) + Int(drives.is_working(drive) and not kept.has(end - 1))
}

proof fn sheds_the_same(entry: Entry, kept: [Size], earlier: Drives, drives: Drives, end: Size) {
  require drives.has_losses_of(earlier)
  claim entry.shed_count(kept, drives, end) == entry.shed_count(kept, earlier, end)

  if end > 0 { sheds_the_same(entry, kept, earlier, drives, end - 1) }
}
