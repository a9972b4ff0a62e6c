// Protects what's left of a stripe that has lost more than two shards.

part of stripes

// Replaces a stripe with a new one of its surviving data shards, if it has any. Returns false, and
// changes nothing, if there aren't two drives for their parity.
fn Archive.salvage(edit self, id: Int) -> Bool {
  proved require @catalog.get(id) is some(entry) and entry.losses(@drives) > 2
  claim @drives.has_losses_of(old @drives)
  claim if result {
    @adds_only_whole_stripes(old self) and not @catalog.has(id)
  } else {
    identical(self, old self)
  }

  claim every file: FileId { @can_read(file) == (old self).can_read(file) }
  claim if result {
    every file: FileId {
      @has_given_up(file)
        == ((old self).has_given_up(file)
          or (old @catalog)[id].has_lost_piece_of(file, old @drives))
    }
  }

  kept = @catalog[id].surviving_data(@drives)
  if kept.is_empty() {
    @discard(id, kept)
    proof pieces_live_in(old @files, old @catalog, id)
    proof salvaging_keeps_files(old self, self, id, kept)
    return true
  }

  data_drives = kept.map(position => @catalog[id].layout.drives[position])
  layout = placement.salvaged_layout(data_drives, @drives.loads()) else return false
  checks = @catalog[id].encode_afresh(kept, edit @drives)
  @narrow(id, kept, layout, checks)
  proof salvaging_keeps_files(old self, self, id, kept)
  true
}

// The positions of the data shards that are on working drives, in order.
fn Entry.surviving_data(self, drives: Drives) -> List<Size> {
  claim @has_data_at(result)
  claim every position, drive in @layout.data_drives() {
    result.has(position) == drives.is_working(drive)
  }

  var kept = List<Size>()
  for position, drive in @layout.data_drives() {
    if drives.is_working(drive) { kept.push(position) }
  }

  kept
}
