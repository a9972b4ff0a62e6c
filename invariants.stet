// What's true of an archive between any two calls, and so between any two steps of a merge.

part of stripes

spec fn have_size(catalog: Catalog, size: Int) -> Bool {
  every _, entry in catalog {
    every shard in entry.shards { shard.size == size }
  }
}

// Whether the files and the stripes agree on where each piece is, and on what it holds.
spec fn are_housed(files: [File], catalog: Catalog) -> Bool {
  (every piece: Piece {
    if home_of(files, piece) is some(home) {
      piece_at(catalog, home) == piece and shard_at(catalog, home) == shard_of(files, piece)
    }
  })
    and every home: Home {
      if piece_at(catalog, home) is some(piece) { home_of(files, piece) == home }
    }
}

spec fn home_of(files: [File], piece: Piece) -> Home? {
  file = files.get(piece.file) else return none
  file.homes.get(piece.index)
}

spec fn shard_of(files: [File], piece: Piece) -> [u8] {
  file = files.get(piece.file) else return []
  file.shards.get(piece.index) else []
}

spec fn piece_at(catalog: Catalog, home: Home) -> Piece? {
  entry = catalog.get(home.stripe) else return none
  entry.pieces.get(home.position)
}

spec fn shard_at(catalog: Catalog, home: Home) -> [u8] {
  entry = catalog.get(home.stripe) else return []
  entry.shards.get(home.position) else []
}

spec fn address_at(catalog: Catalog, home: Home) -> Address? {
  entry = catalog.get(home.stripe) else return none
  if home.position < entry.serials.size { entry.address(home.position) } else { none }
}

spec fn shards_at(catalog: Catalog, homes: [Home]) -> [[u8]] {
  homes.map(home => shard_at(catalog, home))
}

// Where each data shard of a wide stripe comes from.
spec fn origins(sources: [Stripe]) -> [Home] {
  claim result.size == planner.total_width(sources)
  claim every home in result {
    any source in sources {
      home.stripe == source.id and home.position < source.layout.width()
    }
  }

  last = sources.last() else return []
  origins(sources[..sources.size - 1])
    + range_list(0, last.layout.width()).map(position => Home { stripe: last.id, position })
}

spec fn is_source(sources: [Stripe], id: Int) -> Bool {
  any source in sources { source.id == id }
}

// Whether the catalog has each of these stripes, at the width that the plan has for it.
spec fn has_sources(catalog: Catalog, sources: [Stripe]) -> Bool {
  every source in sources {
    catalog.get(source.id) is some(entry) and entry.pieces.size == source.layout.width()
  }
}
