// Simulated drives, which keep shards in memory and count the bytes that pass.

import ./layout { Drive }
import ./placement { Load, Loads }

pub type Kind = data_shard | parity_shard

// Each `write` gets a new serial number, so only `rewrite` can replace a shard that's in use.
pub data Address { drive: Drive, kind: Kind, serial: Int }

// The bytes that the drives have read, written and deleted.
pub data Traffic { data_read: Int = 0, parity_read: Int = 0, written: Int = 0, deleted: Int = 0 }

// What the drives have done since an earlier reading of their counters.
pub fn Traffic.since(self, earlier: Traffic) -> Traffic {
  Traffic {
    data_read: @data_read - earlier.data_read,
    parity_read: @parity_read - earlier.parity_read,
    written: @written - earlier.written,
    deleted: @deleted - earlier.deleted,
  }
}

// The space that was gained, which is negative if more was written than deleted.
pub fn Traffic.bytes_freed(self) -> Int { @deleted - @written }

// This is the only place where a read could panic, and that would take 2^63 bytes.
pub fn Traffic.count_read(edit self, kind: Kind, size: Size) {
  match kind {
    :data_shard => @data_read += size
    :parity_shard => @parity_read += size
  }
}

type Disk { is_lost: Bool = false, shards: Map<Address, Frozen<List<u8>>> = Map() }

pub type Drives {
  disks: List<Disk>,
  pub readonly next_serial: Int = 0,
  pub readonly traffic: Traffic = Traffic {},
}
  // The counters account for every byte that comes or goes, unless its drive is lost.
  claim every method except [lose] {
    @bytes_held() - (old self).bytes_held()
      == (@traffic.written - old @traffic.written) - (@traffic.deleted - old @traffic.deleted)
  }
  claim every disk in @disks {
    every address, _ in disk.shards { address.serial < @next_serial }
  }
  claim every disk in @disks {
    if disk.is_lost { disk.shards.is_empty() }
  }

pub fn Drives.new(count: Size) -> Drives { Drives { disks: List.filled(count, Disk {}) } }

pub fn Drives.count(self) -> Size { @disks.size }

pub fn Drives.is_working(self, drive: Drive) -> Bool {
  drive < @disks.size and not @disks[drive].is_lost
}

pub fn Drives.are_working(self, drives: [Drive]) -> Bool { drives.all(drive => @is_working(drive)) }

pub fn Drives.add(edit self) -> Drive {
  claim @keeps_all_of(old self)
  claim every drive: Drive {
    @is_working(drive) == (drive == result or (old self).is_working(drive))
  }

  @disks.push(Disk {})
  @disks.size - 1
}

// The drive and all that's on it are gone for good.
pub fn Drives.lose(edit self, drive: Drive) {
  claim @keeps_all_of(old self)
  claim every other: Drive {
    @is_working(other) == (other != drive and (old self).is_working(other))
  }

  @disks[drive] = Disk { is_lost: true }
}

pub fn Drives.loads(self) -> Loads {
  Loads { drives: @disks.map(disk => Load { shards: disk.shards.size, is_lost: disk.is_lost }) }
}

pub fn Drives.shard_count(self) -> Int { @disks.sum(disk => disk.shards.size) }

pub fn Drives.read(edit self, address: Address) -> Frozen<List<u8>> {
  require @is_working(address.drive)
  proved require @stored(address) is not none
  claim @stored(address) == result.value
  claim @traffic.data_read - old @traffic.data_read
    == if address.kind is :data_shard { result.size } else { 0 }
  claim @traffic.parity_read - old @traffic.parity_read
    == if address.kind is :parity_shard { result.size } else { 0 }
  claim @keeps_all_of(old self) and @has_losses_of(old self)

  bytes = copy (@disks[address.drive].shards.get(address) else panic("the shard was written"))
  @traffic.count_read(address.kind, bytes.size)
  bytes
}

pub fn Drives.write(edit self, drive: Drive, kind: Kind, take bytes: List<u8>) -> Address {
  require @is_working(drive)
  claim @keeps(result, bytes) and @keeps_all_of(old self) and @has_losses_of(old self)
  claim every other: Address {
    @holds(other) == (other == result or (old self).holds(other))
  }

  address = Address { drive, kind, serial: @next_serial }
  @next_serial += 1
  @traffic.written += bytes.size
  @disks[drive].shards[address] = Frozen.of(bytes)
  address
}

// Replaces a shard's bytes, and keeps its address. The old bytes count as deleted.
pub fn Drives.rewrite(edit self, address: Address, take bytes: List<u8>) {
  proved require @stored(address) is some(was) and was.size == bytes.size
  claim @stored(address) == bytes and @has_places_of(old self)
  claim every other: Address {
    other == address or @stored(other) == (old self).stored(other)
  }

  edit shard = @disks[address.drive].shards.get(address) else panic("the shard was written")
  @traffic.deleted += shard.size
  @traffic.written += bytes.size
  shard = Frozen.of(bytes)
}

// Does nothing if the shard's drive is lost.
pub fn Drives.delete(edit self, address: Address) {
  claim @has_losses_of(old self)
  claim every other: Address { other == address or @keeps_as_in(old self, other) }
  claim every other: Address {
    @holds(other) == (other != address and (old self).holds(other))
  }

  claim @traffic.deleted - old @traffic.deleted
    == if @is_working(address.drive) { (old self).stored(address)?.size else 0 } else { 0 }

  bytes = @disks[address.drive].shards.swap_remove(address) else return
  @traffic.deleted += bytes.size
}

pub spec fn Drives.bytes_held(self) -> Int {
  @disks.sum(disk => disk.shards.values().sum(bytes => bytes.size))
}

pub spec fn Drives.stored(self, address: Address) -> [u8]? {
  disk = @disks.get(address.drive) else return none
  if disk.shards.get(address) is some(bytes) { bytes.value } else { none }
}

pub spec fn Drives.holds(self, address: Address) -> Bool { @stored(address) is not none }

// Whether these bytes are at this address, unless its drive is lost. No later write will go there.
pub spec fn Drives.keeps(self, address: Address, bytes: [u8]) -> Bool {
  address.drive < @disks.size
    and address.serial < @next_serial
    and (not @is_working(address.drive) or @stored(address) == bytes)
}

// Whether all that the drives kept earlier is still kept.
pub spec fn Drives.keeps_all_of(self, earlier: Drives) -> Bool {
  every address: Address { @keeps_as_in(earlier, address) }
}

pub spec fn Drives.keeps_as_in(self, earlier: Drives, address: Address) -> Bool {
  if address.drive >= earlier.disks.size or address.serial >= earlier.next_serial { return true }
  address.drive < @disks.size
    and address.serial < @next_serial
    and (not @is_working(address.drive)
      or (earlier.is_working(address.drive) and @stored(address) == earlier.stored(address)))
}

pub spec fn Drives.has_losses_of(self, earlier: Drives) -> Bool {
  every drive: Drive { @is_working(drive) == earlier.is_working(drive) }
}

// Whether the same drives have shards at the same addresses, which take the same space.
pub spec fn Drives.has_places_of(self, earlier: Drives) -> Bool {
  @disks.size == earlier.disks.size
    and @next_serial == earlier.next_serial
    and @has_losses_of(earlier)
    and @bytes_held() == earlier.bytes_held()
    and @traffic.written - @traffic.deleted == earlier.traffic.written - earlier.traffic.deleted
    and every address: Address { @holds(address) == earlier.holds(address) }
}
