// Cuts a file into pieces, and keeps track of which stripe holds each.

part of stripes

// A file is cut into pieces of one shard each. `homes` says where each is, or has none for a piece
// that a repair has given up as lost. `shards` says what the caller last stored in each.
type File {
  size: Size,
  popularity: Int,
  is_removed: Bool = false,
  homes: List<Home?> = [],
  shards: Shards = proof_only([]),
}
  claim @shards.size == @homes.size
  claim if @is_removed { @homes.is_empty() }

data Home { stripe: Int, position: Size }
data Piece { file: FileId, index: Size }

// Returns `count` pieces of a file, each padded with zeros.
fn cut(bytes: [u8], first: Size, count: Size, size: ShardSize) -> List<List<u8>> {
  claim result.size == count and are_pieces(result, bytes, first, size)

  List.filled_by(count, i => cut_piece(bytes, first + i, size))
}

fn cut_piece(bytes: [u8], index: Size, size: ShardSize) -> List<u8> {
  claim is_piece(result, bytes, index, size)

  var shard = copy bytes[index * size..].first_items(size)
  shard.grow_to(size, 0)
  shard
}

// Notes that these pieces are now in this stripe.
fn rehouse(edit files: List<File>, pieces: [Piece], stripe: Int) {
  claim are_rehoused(old files, files, pieces, stripe)

  for position, piece in pieces {
    files[piece.file].homes[piece.index] = Home { stripe, position }
  }
}

// Notes that no stripe holds these pieces now.
fn unhouse(edit files: List<File>, pieces: [Piece]) {
  claim are_unhoused(old files, files, pieces)

  for piece in pieces { files[piece.file].homes[piece.index] = none }
}

// The ids of the stripes that hold a piece of these files, once each and in ascending order.
fn Archive.stripes_holding(self, files: Set<FileId>) -> List<Int> {
  claim every i in 0..result.size {
    every j in 0..i { result[j] < result[i] }
  }

  claim every id: Int {
    result.has(id) == any file in files { has_home_in(@files, file, id) }
  }

  var ids = List<Int>()
  for file in files {
    invariant every id: Int {
      ids.has(id) == any done in files { not _rest.has(done) and has_home_in(@files, done, id) }
    }

    ids.append(@files[file].stripe_ids())
  }

  ids.sort()
  ids.dedup()
  ids
}

// The stripe of each piece that still has one.
fn File.stripe_ids(self) -> List<Int> {
  claim every id: Int { result.has(id) == @has_piece_in(id) }

  @homes.filter_map(home => home?.stripe)
}
