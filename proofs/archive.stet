// Why adding a stripe, or committing a merge, keeps an archive's invariants.

part of stripes

proof fn adding_houses(
  old_files: [File],
  files: [File],
  before: Catalog,
  after: Catalog,
  file: FileId,
  stripe: Int,
) {
  spec first = old_files[file].homes.size

  require are_housed(old_files, before), not before.has(stripe), after.has(stripe)
  require every id: Int { id == stripe or identical(after.get(id), before.get(id)) }
  require file < files.size, files.size == old_files.size
  require every other in 0..files.size {
    other == file or identical(files[other], old_files[other])
  }

  require files[file].homes.size == first + after[stripe].pieces.size
  require every i in 0..first {
    files[file].homes[i] == old_files[file].homes[i]
      and files[file].shards[i] == old_files[file].shards[i]
  }

  require every position, piece in after[stripe].pieces {
    piece.file == file and piece.index == first + position
  }

  require every i in first..files[file].homes.size {
    files[file].homes[i].stripe == stripe
      and files[file].homes[i].position == i - first
      and files[file].shards[i] == after[stripe].shards[i - first]
  }

  claim are_housed(files, after)
}

// Whether these pieces have moved to this stripe, and nothing else about the files has changed.
spec fn are_rehoused(before: [File], after: [File], pieces: [Piece], stripe: Int) -> Bool {
  after.size == before.size
    and (every i, file in after {
      file.size == before[i].size
        and file.shards == before[i].shards
        and file.popularity == before[i].popularity
    })
    and every piece: Piece {
      if pieces.has(piece) {
        home_of(after, piece) is some(home)
          and home.stripe == stripe
          and pieces.get(home.position) == piece
      } else {
        home_of(after, piece) == home_of(before, piece)
      }
    }
}

// Whether the catalog has lost the sources and gained `stripe`, and is otherwise the same.
spec fn is_swapped(before: Catalog, after: Catalog, sources: [Stripe], stripe: Int) -> Bool {
  has_sources(before, sources)
    and planner.have_different_ids(sources)
    and not before.has(stripe)
    and after.has(stripe)
    and every id: Int {
      id == stripe
        or if is_source(sources, id) {
          not after.has(id)
        } else {
          identical(after.get(id), before.get(id))
        }
    }
}

proof fn origins_cover(sources: [Stripe], home: Home) {
  claim if any source in sources {
    home.stripe == source.id and home.position < source.layout.width()
  } {
    origins(sources).has(home)
  }

  if sources.last() is some(last) {
    earlier = sources[..sources.size - 1]
    origins_cover(earlier, home)
    if home.stripe == last.id and home.position < last.layout.width() {
      prove origins(sources)[origins(earlier).size + home.position] == home
    }
  }
}

proof fn origins_differ(sources: [Stripe]) {
  spec homes = origins(sources)

  require planner.have_different_ids(sources)

  claim every i in 0..homes.size {
    every j in 0..i { homes[i] != homes[j] }
  }

  if sources.size > 0 { origins_differ(sources[..sources.size - 1]) }
}

proof fn merging_houses(
  old_files: [File],
  files: [File],
  before: Catalog,
  after: Catalog,
  sources: [Stripe],
  stripe: Int,
) {
  spec wide = after[stripe]

  require are_housed(old_files, before), is_swapped(before, after, sources, stripe)
  require are_rehoused(old_files, files, wide.pieces, stripe)
  require wide.pieces.size == origins(sources).size
  require every i, home in origins(sources) {
    piece_at(before, home) == wide.pieces[i] and shard_at(before, home) == wide.shards[i]
  }

  claim are_housed(files, after)

  origins_differ(sources)
  prove every home: Home {
    if piece_at(before, home) is some(piece) {
      wide.pieces.has(piece) == is_source(sources, home.stripe)
    }
  } by {
    origins_cover(sources, home)
  }
}
