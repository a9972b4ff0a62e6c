// Why a repair leaves the same files readable.

part of stripes

proof fn salvaging_keeps_files(before: Archive, after: Archive, id: Int, kept: [Size]) {
  require before.catalog.get(id) is some(entry) and entry.losses(before.drives) > 2
  require keeps_only(before, after, id, kept), after.drives.has_losses_of(before.drives)
  require every position, drive in before.catalog[id].layout.data_drives() {
    kept.has(position) == before.drives.is_working(drive)
  }

  claim every file: FileId { after.can_read(file) == before.can_read(file) }
  claim every file: FileId {
    after.has_given_up(file)
      == (before.has_given_up(file) or before.catalog[id].has_lost_piece_of(file, before.drives))
  } by {
    lacks_some_piece(after.files, file)
  }

  pieces_live_in(before.files, before.catalog, id)
  prove every piece: Piece { after.can_read_piece(piece) == before.can_read_piece(piece) } by {
    same_losses(before.catalog, before.drives, after.drives, home_of(before.files, piece))
  }

  same_pieces_same_files(before, after)
}

proof fn lacks_some_piece(files: [File], file: FileId) {
  claim lacks_a_home(files, file)
    == (file < files.size
      and any index in 0..files[file].homes.size { home_of(files, Piece { file, index }) is none })
}

proof fn same_pieces_same_files(before: Archive, after: Archive) {
  require differ_only_in_homes(before.files, after.files)
  require every piece: Piece { after.can_read_piece(piece) == before.can_read_piece(piece) }
  claim every file: FileId { after.can_read(file) == before.can_read(file) } by {
    if file < before.files.size {
      prove every index, home in before.files[file].homes {
        is_readable(before.catalog, before.drives, home)
          == is_readable(after.catalog, after.drives, after.files[file].homes[index])
      } by {
        piece = Piece { file, index }
        prove after.can_read_piece(piece) == before.can_read_piece(piece)
      }
    }
  }
}

proof fn lost_pieces_lose_files(archive: Archive, id: Int) {
  require archive.catalog.get(id) is some(entry) and entry.losses(archive.drives) > 2
  claim every file: FileId {
    if archive.catalog[id].has_lost_piece_of(file, archive.drives) {
      not archive.can_read(file) and not archive.has_removed(file)
    }
  }

  pieces_live_in(archive.files, archive.catalog, id)
}

// A stripe that was within repair still is, even if the spare drives ran out partway.
proof fn restoring_keeps_files(before: Archive, after: Archive, id: Int) {
  spec was = before.catalog[id].layout.drives
  spec now = after.catalog[id].layout.drives

  require before.catalog.has(id), changes_only(before.catalog, after.catalog, id)
  require identical(after.files, before.files), after.drives.has_losses_of(before.drives)
  require now.size == was.size
  require now == was or before.catalog[id].losses(before.drives) <= 2
  require every position, drive in now { after.drives.is_working(drive) or drive == was[position] }

  claim every file: FileId { after.can_read(file) == before.can_read(file) }

  loses_no_more(after.drives, was, now)

  same_pieces_same_files(before, after)
}

proof fn loses_no_more(drives: Drives, was: [Drive], now: [Drive]) {
  require now.size == was.size
  require every position, drive in now { drives.is_working(drive) or drive == was[position] }
  claim now.count(drive => not drives.is_working(drive))
    <= was.count(drive => not drives.is_working(drive))

  if now.size > 0 {
    loses_no_more(drives, was[..was.size - 1], now[..now.size - 1])
  }
}

proof fn repairing_houses(files: [File], before: Catalog, after: Catalog, stripe: Int) {
  require are_housed(files, before), before.has(stripe), changes_only(before, after, stripe)
  require after[stripe].pieces == before[stripe].pieces,
    after[stripe].shards == before[stripe].shards
  claim every home: Home {
    piece_at(after, home) == piece_at(before, home)
      and shard_at(after, home) == shard_at(before, home)
  }

  claim are_housed(files, after)
}
