// Simulated drives, which keep shards in memory and count the bytes that pass.

import ./layout { Drive }
import ./placement { Load, Loads }

pub type Kind = data_shard | parity_shard

// Each write gets a new serial number, so it can never replace a shard that's in use.
pub data Address { drive: Drive, kind: Kind, serial: Int }

pub data Traffic { data_read: Int = 0, parity_read: Int = 0, written: Int = 0, freed: Int = 0 }

type Disk { is_lost: Bool = false, shards: Map<Address, Frozen<List<u8>>> = Map() }

pub type Drives {
  disks: List<Disk>,
  pub readonly next_serial: Int = 0,
  pub readonly traffic: Traffic = Traffic {},
}

pub fn Drives.new(count: Size) -> Drives { Drives { disks: List.filled(count, Disk {}) } }

pub fn Drives.count(self) -> Size { @disks.size }

pub fn Drives.is_working(self, drive: Drive) -> Bool {
  drive < @disks.size and not @disks[drive].is_lost
}

pub fn Drives.are_working(self, drives: [Drive]) -> Bool { drives.all(drive => @is_working(drive)) }

pub fn Drives.add(edit self) -> Drive {
  @disks.push(Disk {})
  @disks.size - 1
}

// The drive and all that's on it are gone for good.
pub fn Drives.lose(edit self, drive: Drive) { @disks[drive] = Disk { is_lost: true } }

pub fn Drives.loads(self) -> Loads {
  Loads { drives: @disks.map(disk => Load { shards: disk.shards.size, is_lost: disk.is_lost }) }
}

pub fn Drives.shard_count(self) -> Int { @disks.sum(disk => disk.shards.size) }

pub fn Drives.read(edit self, address: Address) -> Frozen<List<u8>> {
  require @is_working(address.drive)

  bytes = copy (@disks[address.drive].shards.get(address) else panic("the shard was written"))
  match address.kind {
    :data_shard => @traffic.data_read += bytes.size
    :parity_shard => @traffic.parity_read += bytes.size
  }

  bytes
}

pub fn Drives.write(edit self, drive: Drive, kind: Kind, take bytes: List<u8>) -> Address {
  require @is_working(drive)

  address = Address { drive, kind, serial: @next_serial }
  @next_serial += 1
  @traffic.written += bytes.size
  @disks[drive].shards[address] = Frozen.of(bytes)
  address
}

// Does nothing if the shard's drive is lost.
pub fn Drives.delete(edit self, address: Address) {
  bytes = @disks[address.drive].shards.swap_remove(address) else return
  @traffic.freed += bytes.size
}
