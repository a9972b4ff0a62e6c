// Writes and reads one stripe of an archive, and works out the shards that it has lost.

part of stripes

// A stripe, with the piece that each data shard holds, and every shard's serial number.
type Entry { layout: Layout, pieces: List<Piece>, serials: List<Int>, shards: Shards }
  claim @serials.size == @layout.drives.size, @shards.size == @serials.size
  claim @pieces.size == @serials.size - 2
  claim parity.is_stripe(@shards)

// Writes data shards and their parity.
fn Entry.write(
  edit drives: Drives,
  take layout: Layout,
  take pieces: List<Piece>,
  take shards: List<List<u8>>,
) -> Entry {
  proved require shards.size == layout.width(), pieces.size == shards.size
  claim result.shards[..shards.size] == shards
    and result.pieces == pieces
    and result.layout == layout
  claim result.is_on(drives)
    and drives.keeps_all_of(old drives)
    and drives.has_losses_of(old drives)
  claim every drive in layout.drives { drives.is_working(drive) }
  claim are_renewed([], result.serials, old drives.next_serial, drives.next_serial)
  claim result.has_all_written(old drives, drives)

  checks = parity.encode(shards.map(shard => shard[..])) catch _ { panic("the shards are padded") }
  proof parity.completes_stripe(checks, shards)
  proof parity.makes_stripe(shards, checks.p.size)
  shards.append([checks.p, checks.q])

  spec whole = shards
  var serials = List<Int>()
  for position, shard in take shards {
    invariant serials.size == position and drives.keeps_all_of(old drives)
    invariant every i, serial in serials {
      drives.keeps(Address { drive: layout.drives[i], kind: kind_at(layout, i), serial }, whole[i])
    }

    invariant every address: Address {
      if drives.holds(address) and not (old drives).holds(address) {
        any i, serial in serials {
          address == Address { drive: layout.drives[i], kind: kind_at(layout, i), serial }
        }
      }
    }

    serials.push(drives.write(layout.drives[position], kind_at(layout, position), shard).serial)
  }

  Entry { layout, pieces, serials, shards: proof_only(whole) }
}

fn kind_at(layout: Layout, position: Size) -> Kind {
  if position < layout.width() { :data_shard } else { :parity_shard }
}

fn Entry.address(self, position: Size) -> Address {
  require position < @serials.size
  claim never panics

  drive = @layout.drives[position]
  Address { drive, kind: kind_at(@layout, position), serial: @serials[position] }
}

// Whether any of the stripe's shards is on a lost drive.
fn Entry.is_damaged(self, drives: Drives) -> Bool {
  claim result == not @is_whole(drives)

  not drives.are_working(@layout.drives)
}

// Whether the stripe has lost more shards than its parity can rebuild.
fn Entry.is_beyond_repair(self, drives: Drives) -> Bool {
  claim result == (@losses(drives) > 2)

  @layout.drives.count(drive => not drives.is_working(drive)) > parity.max_losses
}

// Adds one of the stripe's shards to `bytes`, and returns false if it's lost and can't be rebuilt.
fn Entry.read(self, position: Size, edit drives: Drives, edit bytes: List<u8>) -> Bool {
  proved require @is_on(drives), position < @shards.size
  claim drives.keeps_all_of(old drives) and drives.has_losses_of(old drives)
  claim result == ((old drives).is_working(@layout.drives[position]) or @losses(old drives) <= 2)
  claim if result { bytes == old bytes + @shards[position] }

  address = @address(position)
  if drives.is_working(address.drive) {
    bytes.extend(drives.read(address).value)
  } else {
    rebuilt = @rebuild(edit drives) else return false
    bytes.extend(rebuilt[position])
  }

  true
}

// Returns the shards that were on lost drives, by position, or none if there are too many.
fn Entry.rebuild(self, edit drives: Drives) -> Map<Size, List<u8>>? {
  proved require @is_on(drives)
  claim drives.keeps_all_of(old drives) and drives.has_losses_of(old drives)
  claim (result is none) == (@losses(old drives) > 2)
  claim if result is some(shards) {
    @has_shards(shards) and every position, drive in @layout.drives {
      shards.has(position) == not (old drives).is_working(drive)
    }
  }

  if @is_beyond_repair(drives) { return none }
  survivors = @read_survivors(edit drives)
  var shards = List<[u8]?>(), lost = List<Size>()
  for position, survivor in survivors {
    invariant shards.size == position and lost == parity.lost_positions(shards)
    invariant lost.size
      == @layout.drives[..position].count(drive => not (old drives).is_working(drive))
    invariant every i, shard in shards {
      if (old drives).is_working(@layout.drives[i]) { shard == @shards[i] } else { shard is none }
    }

    shards.push(if survivor is some(bytes) { bytes.value[..] } else { none })
    if survivor is none { lost.push(position) }
  }

  prove parity.is_left_of(shards, @shards)
  found = parity.rebuild(shards) catch _ { panic("the stripe has enough shards, of one size") }
  prove found.size == lost.size and every i, position in lost { found[i] == @shards[position] }

  var rebuilt = Map<Size, List<u8>>()
  for i, shard in take found {
    invariant @has_shards(rebuilt)
      and every position: Size { rebuilt.has(position) == lost[..i].has(position) }

    rebuilt[lost[i]] = shard
  }

  rebuilt
}

// Returns each shard of the stripe, or none if its drive is lost.
fn Entry.read_survivors(self, edit drives: Drives) -> List<Frozen<List<u8>>?> {
  proved require @is_on(drives)
  claim drives.keeps_all_of(old drives) and drives.has_losses_of(old drives)
  claim result.size == @shards.size and every i, survivor in result {
    if (old drives).is_working(@layout.drives[i]) {
      survivor is some(bytes) and bytes.value == @shards[i]
    } else {
      survivor is none
    }
  }

  var survivors = List<Frozen<List<u8>>?>()
  for position, drive in @layout.drives {
    survivors.push(if drives.is_working(drive) { drives.read(@address(position)) } else { none })
  }

  survivors
}
