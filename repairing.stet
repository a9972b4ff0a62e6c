// Repairs the stripes that have a shard on a lost drive. One that has lost up to two shards gets
// them back, on other drives. One that has lost more is salvaged, to protect what's left of it.

part of stripes

type Repair = whole | short_of_drives | beyond_repair

// The ids of the stripes that a repair couldn't make whole, and the files that this cost.
pub data Unrepaired {
  short_of_drives: List<Int> = [],

  // These are gone, unless they're short of drives too.
  beyond_repair: List<Int> = [],

  // Each file that had a piece on a lost drive in a stripe that's beyond repair, in ascending
  // order.
  lost_files: List<FileId> = [],
}

Unrepaired is Shown {
  fn text(self) -> Text {
    waiting = @short_of_drives.size.with_noun("stripe needs", "stripes need")
    stripes = "{waiting} more drives, and {@beyond_repair.size} can't be rebuilt"
    if @lost_files.is_empty() { return stripes }
    lost = @lost_files.size.with_noun("file is", "files are")
    "{stripes}, so {lost} lost"
  }
}

// Rebuilds each lost shard on a working drive that its stripe doesn't use. A stripe that has lost
// more than two is beyond repair, and its surviving data shards become a new stripe. If a stripe is
// beyond repair or short of drives, this does all the rest of its work before it fails.
pub fn Archive.repair(edit self) fails Unrepaired {
  claim if succeeds { @is_whole() }
  claim if fails left { @is_whole() or not left.short_of_drives.is_empty() }

  // It costs no file that could be read, and brings none back.
  claim every file: FileId { @can_read(file) == (old self).can_read(file) }
  claim every file: FileId {
    if (old self).has_given_up(file) { @has_given_up(file) }
  }

  // It lists each file that it gives up, and none that can be read or was removed.
  claim every file: FileId {
    if @has_given_up(file) and not (old self).has_given_up(file) {
      fails left and left.lost_files.has(file)
    }
  }

  claim if fails left {
    every file in left.lost_files { not @can_read(file) and not @has_removed(file) }
  }

  var left = Unrepaired {}
  damaged = @damaged_stripes()
  for done, id in damaged {
    invariant if left.short_of_drives.is_empty() {
      every stripe, entry in @catalog { entry.is_whole(@drives) or damaged[done..].has(stripe) }
    }

    // No stripe's turn changes which files can be read.
    invariant every file: FileId { @can_read(file) == (old self).can_read(file) }

    // A file is listed before it's given up.
    invariant every file: FileId {
      if (old self).has_given_up(file) {
        @has_given_up(file)
      } else {
        left.lost_files.has(file) or not @has_given_up(file)
      }
    }

    invariant every file in left.lost_files { not @can_read(file) and not @has_removed(file) }

    match @repair_stripe(id) {
      :whole => {}
      :short_of_drives => left.short_of_drives.push(id)
      :beyond_repair => {
        left.beyond_repair.push(id)
        proof lost_pieces_lose_files(self, id)
        left.lost_files.append(@catalog[id].files_on_lost_drives(@drives))
        if not @salvage(id) { left.short_of_drives.push(id) }
      }
    }
  }

  left.lost_files.sort()
  left.lost_files.dedup()
  if left != (Unrepaired {}) { fail left }
}

fn Archive.damaged_stripes(self) -> List<Int> {
  claim every id, entry in @catalog { entry.is_whole(@drives) or result.has(id) }

  var damaged = List<Int>()
  for id, entry in @catalog {
    if entry.is_damaged(@drives) { damaged.push(id) }
  }

  damaged
}

fn Archive.repair_stripe(edit self, id: Int) -> Repair {
  claim changes_only(old @catalog, @catalog, id) and @drives.has_losses_of(old @drives)
  claim if result is :whole { @catalog[id].is_whole(@drives) }
  claim if result is :beyond_repair { @catalog[id].losses(@drives) > 2 }
  claim every file: FileId { @can_read(file) == (old self).can_read(file) } by {
    restoring_keeps_files(old self, self, id)
  }

  shards = @catalog[id].rebuild(edit @drives) else return :beyond_repair
  is_whole = @catalog[id].restore(shards, edit @drives)
  proof writing_separates(old @catalog, @catalog, id, old @drives.next_serial, @drives.next_serial)
  proof writing_stores(old @catalog, @catalog, id, old @drives, @drives)
  proof writing_uses(old @catalog, @catalog, id, old @drives, @drives)
  proof repairing_houses(@files, old @catalog, @catalog, id)
  if is_whole { :whole } else { :short_of_drives }
}

// Writes rebuilt shards to spare drives, and returns false if those run out.
fn Entry.restore(edit self, take shards: Map<Size, List<u8>>, edit drives: Drives) -> Bool {
  proved require @is_on(drives), @has_shards(shards)
  proved require every position, _ in shards { not drives.is_working(@layout.drives[position]) }
  claim @has_all_written(old drives, drives) and @has_survivors_of(old self, old drives)
  claim @pieces == old @pieces and @shards == old @shards
  claim are_renewed(old @serials, @serials, old drives.next_serial, drives.next_serial)
  claim @is_on(drives) and drives.keeps_all_of(old drives) and drives.has_losses_of(old drives)
  claim every position, drive in @layout.drives {
    drives.is_working(drive)
      or (drive == (old @layout).drives[position] and not (result and shards.has(position)))
  }

  for position in 0..@serials.size {
    // The stripe is sound after each shard, so running out of spare drives does no harm.
    invariant @is_on(drives) and @has_shards(shards) and drives.keeps_all_of(old drives)
    invariant @layout.drives.size == (old @layout).drives.size and drives.has_losses_of(old drives)
    invariant @has_survivors_of(old self, old drives)
    invariant every address: Address {
      if drives.holds(address) and not (old drives).holds(address) {
        any i in 0..position { @address(i) == address }
      }
    }

    invariant every i in position..@serials.size { shards.has(i) == (old shards).has(i) }
    invariant every i, drive in @layout.drives {
      drives.is_working(drive)
        or (drive == (old @layout).drives[i] and (i >= position or not (old shards).has(i)))
    }

    shard = shards.swap_remove(position) else continue
    spare = drives.loads().emptiest(@layout.drives) else return false
    var moved = copy @layout.drives
    moved[position] = spare
    @layout = Layout(moved) catch _ { panic("the stripe wasn't using the spare drive") }
    @serials[position] = drives.write(spare, kind_at(@layout, position), shard).serial
  }

  true
}

// The file of each piece that's on a lost drive.
fn Entry.files_on_lost_drives(self, drives: Drives) -> List<FileId> {
  claim every file: FileId { result.has(file) == @has_lost_piece_of(file, drives) }

  var files = List<FileId>()
  for position, piece in @pieces {
    if not drives.is_working(@layout.drives[position]) { files.push(piece.file) }
  }

  files
}

// Replaces a stripe with a new one of its surviving data shards, if it has any. Returns false, and
// changes nothing, if there aren't two drives for their parity.
fn Archive.salvage(edit self, id: Int) -> Bool {
  proved require @catalog.get(id) is some(entry) and entry.losses(@drives) > 2
  claim @drives.has_losses_of(old @drives)
  claim if result {
    @adds_only_whole_stripes(old self) and not @catalog.has(id)
  } else {
    identical(self, old self)
  }

  claim every file: FileId { @can_read(file) == (old self).can_read(file) }
  claim if result {
    every file: FileId {
      @has_given_up(file)
        == ((old self).has_given_up(file)
          or (old @catalog)[id].has_lost_piece_of(file, old @drives))
    }
  }

  kept = @catalog[id].surviving_data(@drives)
  if kept.is_empty() {
    @discard(id, kept)
    proof pieces_live_in(old @files, old @catalog, id)
    proof salvaging_keeps_files(old self, self, id, kept)
    return true
  }

  data_drives = kept.map(position => @catalog[id].layout.drives[position])
  layout = placement.salvaged_layout(data_drives, @drives.loads()) else return false
  checks = @catalog[id].encode_afresh(kept, edit @drives)
  @narrow(id, kept, layout, checks)
  proof salvaging_keeps_files(old self, self, id, kept)
  true
}

// The positions of the data shards that are on working drives, in order.
fn Entry.surviving_data(self, drives: Drives) -> List<Size> {
  claim @has_data_at(result)
  claim every position, drive in @layout.data_drives() {
    result.has(position) == drives.is_working(drive)
  }

  var kept = List<Size>()
  for position, drive in @layout.data_drives() {
    if drives.is_working(drive) { kept.push(position) }
  }

  kept
}
