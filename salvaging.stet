// Protects what's left of a stripe that has lost more than two shards.

part of stripes

// Replaces a stripe with a new one of its surviving data shards, if it has any. Returns false, and
// changes nothing, if there aren't two drives for their parity.
fn Archive.salvage(edit self, id: Int) -> Bool {
  proved require @catalog.get(id) is some(entry) and entry.losses(@drives) > 2
  claim @drives.has_losses_of(old @drives)
  claim if result {
    @adds_only_whole_stripes(old self) and not @catalog.has(id)
  } else {
    identical(self, old self)
  }

  claim every file: FileId { @can_read(file) == (old self).can_read(file) }
  claim if result {
    every file: FileId {
      @has_given_up(file)
        == ((old self).has_given_up(file)
          or (old @catalog)[id].has_lost_piece_of(file, old @drives))
    }
  }

  kept = @catalog[id].surviving_data(@drives)
  if kept.is_empty() {
    @discard(id)
    proof pieces_live_in(old @files, old @catalog, id)
    proof salvaging_keeps_files(old self, self, id)
    return true
  }

  data_drives = kept.map(position => @catalog[id].layout.drives[position])
  layout = placement.salvaged_layout(data_drives, @drives.loads()) else return false
  salvaged = @catalog[id].narrowed_to(kept, layout, edit @drives)
  proof stay_stored(@catalog, old @drives, @drives)
  @discard(id)
  stripe = @new_stripe_id()
  spec between = self
  spec first = old @drives.next_serial
  proof survivors_are_homeless(old @files, @files, old @catalog, id, salvaged, kept, first)
  proof parity_is_older(old @catalog, id, first)
  prove salvaged.is_on(@drives)
  rehouse(edit @files, salvaged.pieces, stripe)
  @catalog[stripe] = salvaged
  proof salvaging_houses(between.files, @files, between.catalog, @catalog, stripe)
  proof salvaging_separates(old @catalog, between.catalog, @catalog, id, stripe, kept, first)
  proof writing_stores(between.catalog, @catalog, stripe, @drives, @drives)
  proof survivors_move(old self, between.files, self, id, stripe, kept, first)
  proof salvaging_keeps_files(old self, self, id)
  true
}

// Removes a stripe and deletes its parity. Its pieces are left with no home.
fn Archive.discard(edit self, id: Int) {
  claim is_removed(old @catalog, @catalog, id)
  claim are_unhoused(old @files, @files, (old @catalog)[id].pieces)
  claim loses_only_parity((old @catalog)[id], old @drives, @drives)
  claim @drives.has_losses_of(old @drives) and @drives.next_serial == old @drives.next_serial

  entry = @catalog.swap_remove(id) else panic("the stripe is in the catalog")
  unhouse(edit @files, entry.pieces)
  width = entry.layout.width()
  @drives.delete(entry.address(width))
  @drives.delete(entry.address(width + 1))
  proof discarding_houses(old @files, @files, old @catalog, @catalog, id)
  proof discarding_separates(old @catalog, @catalog, id, @drives.next_serial)
  proof discarding_stores(old @catalog, @catalog, id, old @drives, @drives)
}

fn unhouse(edit files: List<File>, pieces: [Piece]) {
  claim are_unhoused(old files, files, pieces)

  for piece in pieces { files[piece.file].homes[piece.index] = none }
}

// The positions of the data shards that are on working drives, in order.
fn Entry.surviving_data(self, drives: Drives) -> List<Size> {
  claim @has_data_at(result)
  claim every position, drive in @layout.data_drives() {
    result.has(position) == drives.is_working(drive)
  }

  var kept = List<Size>()
  for position, drive in @layout.data_drives() {
    if drives.is_working(drive) { kept.push(position) }
  }

  kept
}

// Writes parity for just the data shards at these positions, and returns the stripe that they make.
fn Entry.narrowed_to(self, kept: [Size], take layout: Layout, edit drives: Drives) -> Entry {
  spec data_shards = kept.map(position => @shards[position])

  proved require @is_on(drives), @has_data_at(kept)
  proved require layout.width() == kept.size
  proved require every i, position in kept {
    layout.drives[i] == @layout.drives[position] and drives.is_working(layout.drives[i])
  }

  claim is_narrowed(result, self, kept, old drives.next_serial)
  claim result.is_on(drives) and result.is_whole(drives)
  claim drives.keeps_all_of(old drives) and drives.has_losses_of(old drives)
  claim drives.next_serial == old drives.next_serial + 2

  var shards = List<Frozen<List<u8>>>()
  for done, position in kept {
    invariant drives.keeps_all_of(old drives) and drives.has_losses_of(old drives)
    invariant shards.size == done and every i, shard in shards { shard.value == @shards[kept[i]] }

    shards.push(drives.read(@address(position)))
  }

  checks = parity.encode(shards.map(shard => shard.value[..])) catch _ {
    panic("a stripe's shards are of one size")
  }

  prove checks.is_of(data_shards)
  proof parity.completes_stripe(checks, data_shards)
  proof parity.makes_stripe(data_shards, checks.p.size)
  p = drives.write(layout.parity_drives()[0], :parity_shard, checks.p)
  q = drives.write(layout.parity_drives()[1], :parity_shard, checks.q)
  pieces = kept.map(position => @pieces[position])
  serials = kept.map(position => @serials[position]) + [p.serial, q.serial]
  Entry { layout, pieces, serials, shards: proof_only(parity.stripe_of(data_shards)) }
}
