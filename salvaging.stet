// Protects what's left of a stripe that has lost more than two shards.

part of stripes

// Replaces a stripe with a new one of its surviving data shards, if it has any. Returns false, and
// changes nothing, if there aren't two drives for their parity.
fn Archive.salvage(edit self, id: Int) -> Bool {
  kept = @catalog[id].surviving_data(@drives)
  if kept.is_empty() {
    @discard(id)
    return true
  }

  data_drives = kept.map(position => @catalog[id].layout.drives[position])
  layout = placement.salvaged_layout(data_drives, @drives.loads()) else return false
  salvaged = @catalog[id].narrowed_to(kept, layout, edit @drives)
  @discard(id)
  stripe = @new_stripe_id()
  rehouse(edit @files, salvaged.pieces, stripe)
  @catalog[stripe] = salvaged
  true
}

// Removes a stripe and deletes its parity. Its pieces are left with no home.
fn Archive.discard(edit self, id: Int) {
  entry = @catalog.swap_remove(id) else panic("the stripe is in the catalog")
  for piece in entry.pieces { @files[piece.file].homes[piece.index] = none }
  width = entry.layout.width()
  @drives.delete(entry.address(width))
  @drives.delete(entry.address(width + 1))
}

// The positions of the data shards that are on working drives, in order.
fn Entry.surviving_data(self, drives: Drives) -> List<Size> {
  var kept = List<Size>()
  for position, drive in @layout.data_drives() {
    if drives.is_working(drive) { kept.push(position) }
  }

  kept
}

// Writes parity for just the data shards at these positions, and returns the stripe that they make.
fn Entry.narrowed_to(self, kept: [Size], take layout: Layout, edit drives: Drives) -> Entry {
  spec whole = parity.stripe_of(kept.map(position => @shards[position]))

  var shards = List<Frozen<List<u8>>>()
  for position in kept { shards.push(drives.read(@address(position))) }
  checks = parity.encode(shards.map(shard => shard.value[..])) catch _ {
    panic("a stripe's shards are of one size")
  }

  p = drives.write(layout.parity_drives()[0], :parity_shard, checks.p)
  q = drives.write(layout.parity_drives()[1], :parity_shard, checks.q)
  pieces = kept.map(position => @pieces[position])
  serials = kept.map(position => @serials[position]) + [p.serial, q.serial]
  Entry { layout, pieces, serials, shards: proof_only(whole) }
}
