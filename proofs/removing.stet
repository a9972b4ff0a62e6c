// Why a removal takes all of its own files' pieces, and none of any other's, and why its figures
// are those that its preview gives.

part of stripes

proof fn holders_are_homes(archive: Archive, files: [FileId], ids: [Int]) {
  require every id: Int {
    ids.has(id) == any file in files { has_home_in(archive.files, file, id) }
  }

  claim every id in ids {
    archive.catalog.get(id) is some(entry) and entry.holds_any(files)
  }

  claim every id, entry in archive.catalog {
    if entry.holds_any(files) { ids.has(id) }
  } by {
    pieces_live_in(archive.files, archive.catalog, id)
  }

  prove every file, found in archive.files {
    every index, place in found.homes {
      if place is some(home) { piece_at(archive.catalog, home) == Piece { file, index } }
    }
  } by {
    prove home_of(archive.files, Piece { file, index }) == place
  }
}

// Whether `kept` is the positions of the data shards that belong to none of these files.
spec fn Entry.keeps_all_but(self, files: [FileId], kept: [Size]) -> Bool {
  @has_data_at(kept)
    and every position, piece in @pieces { kept.has(position) == not files.has(piece.file) }
}

// Whether these are what removing `files` leaves of each stripe that holds a piece of them.
spec fn Archive.has_remainders(self, files: [FileId], remainders: [Remainder]) -> Bool {
  (every i in 0..remainders.size {
    every j in 0..i { remainders[j].stripe < remainders[i].stripe }
  })
    and (every remainder in remainders {
      @catalog.get(remainder.stripe) is some(entry)
        and entry.keeps_all_but(files, remainder.kept)
        and (remainder.kept.is_empty() or entry.is_whole(@drives))
    })
    and every id, entry in @catalog {
      if entry.holds_any(files) { is_to_come(remainders, 0, id) }
    }
}

proof fn remainders_decide(archive: Archive, files: [FileId], ids: [Int], remainders: [Remainder]) {
  require every file in files { file < archive.files.size }
  require every i in 0..ids.size {
    every j in 0..i { ids[j] < ids[i] }
  }

  require every id, entry in archive.catalog {
    if entry.holds_any(files) { ids.has(id) }
  }

  require remainders.size == ids.size,
    every i, remainder in remainders {
      remainder.stripe == ids[i]
        and archive.catalog.get(ids[i]) is some(entry)
        and entry.holds_any(files)
        and entry.keeps_all_but(files, remainder.kept)
    }

  claim archive.can_remove(files) == every remainder in remainders {
    remainder.kept.is_empty() or archive.catalog[remainder.stripe].is_whole(archive.drives)
  }

  claim if archive.can_remove(files) { archive.has_remainders(files, remainders) }

  prove every remainder in remainders {
    entry = archive.catalog[remainder.stripe]
    entry.can_shed(files, archive.drives)
      == (remainder.kept.is_empty() or entry.is_whole(archive.drives))
  } by {
    if remainder.kept.first() is some(position) {
      prove not files.has(archive.catalog[remainder.stripe].pieces[position].file)
    }
  }
}

spec fn is_to_come(remainders: [Remainder], done: Int, stripe: Int) -> Bool {
  any i, remainder in remainders { i >= done and remainder.stripe == stripe }
}

// Whether a removal that began at `start` has dealt with its first `done` stripes, and no others.
spec fn is_partway(
  start: Archive,
  now: Archive,
  files: [FileId],
  remainders: [Remainder],
  done: Int,
) -> Bool {
  now.adds_only_whole_stripes(start)
    and differ_only_in_homes(start.files, now.files)
    and (every i, remainder in remainders {
      i < done or identical(now.catalog.get(remainder.stripe), start.catalog.get(remainder.stripe))
    })
    and every piece: Piece {
      if files.has(piece.file) {
        if home_of(now.files, piece) is some(home) { is_to_come(remainders, done, home.stripe) }
      } else {
        is_as_safe(start, now, piece)
      }
    }
}

spec fn is_as_safe(before: Archive, after: Archive, piece: Piece) -> Bool {
  after.can_read_piece(piece) == before.can_read_piece(piece)
    and (home_of(after.files, piece) is none) == (home_of(before.files, piece) is none)
}

proof fn removal_goes_on(
  start: Archive,
  before: Archive,
  after: Archive,
  files: [FileId],
  remainders: [Remainder],
  done: Size,
) {
  spec next = remainders[done]

  require start.has_remainders(files, remainders), done < remainders.size
  require is_partway(start, before, files, remainders, done)
  require after.adds_only_whole_stripes(before), keeps_only(before, after, next.stripe, next.kept)
  require keeps_other_stripes(before.catalog, after.catalog, next.stripe)

  claim is_partway(start, after, files, remainders, done + 1)

  prove before.catalog[next.stripe].keeps_all_but(files, next.kept)
  prove every piece: Piece {
    if home_of(before.files, piece) is some(home) and home.stripe == next.stripe {
      next.kept.has(home.position) == not files.has(piece.file)
    }
  }

  prove every piece: Piece {
    if not files.has(piece.file) { is_as_safe(before, after, piece) }
  } by {
    same_losses(before.catalog, before.drives, after.drives, home_of(before.files, piece))
  }
}

proof fn removal_ends(start: Archive, end: Archive, files: [FileId], remainders: [Remainder]) {
  require is_partway(start, end, files, remainders, remainders.size)
  claim every file: FileId {
    if not files.has(file) {
      end.can_read(file) == start.can_read(file)
        and end.has_given_up(file) == start.has_given_up(file)
    }
  } by {
    if file < start.files.size {
      prove every index, was in start.files[file].homes {
        now = end.files[file].homes[index]
        is_readable(start.catalog, start.drives, was) == is_readable(end.catalog, end.drives, now)
          and (was is none) == (now is none)
      } by {
        prove is_as_safe(start, end, Piece { file, index })
      }
    }
  }
}

// Whether these files are now marked as removed, and all the others are as they were.
spec fn are_forgotten(before: [File], after: [File], files: [FileId]) -> Bool {
  after.size == before.size and every i, file in after {
    if files.has(i) {
      file.is_removed and file.popularity == before[i].popularity
    } else {
      identical(file, before[i])
    }
  }
}

proof fn same_forecast(start: Archive, now: Archive, remainder: Remainder) {
  require now.drives.has_losses_of(start.drives), now.shard_size == start.shard_size
  require identical(now.catalog.get(remainder.stripe), start.catalog.get(remainder.stripe))
  claim now.work_for(remainder) == start.work_for(remainder)
}

proof fn sheds_all(entry: Entry, kept: [Size], drives: Drives, end: Size) {
  require kept.is_empty(), end <= entry.serials.size
  claim entry.shed_count(kept, drives, end)
    == entry.layout.drives[..end].count(drive => drives.is_working(drive))

  if end > 0 { sheds_all(entry, kept, drives, end - 1) }
}

// `below` is how many of the kept positions come before `end`.
proof fn sheds_the_rest(entry: Entry, kept: [Size], drives: Drives, end: Size, below: Size) {
  require entry.is_whole(drives), entry.has_data_at(kept), end <= entry.serials.size
  require below <= kept.size, every i, position in kept { (position < end) == (i < below) }
  claim entry.shed_count(kept, drives, end) == end - below

  if end > 0 {
    is_kept = below > 0 and kept[below - 1] == end - 1
    sheds_the_rest(entry, kept, drives, end - 1, below - Int(is_kept))
  }
}
