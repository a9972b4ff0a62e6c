// Why no shard is left behind: each one that a stripe stops using is deleted, or becomes garbage.

part of stripes

// Whether each shard that the drives have gained since `earlier` is this stripe's.
spec fn Entry.has_all_written(self, earlier: Drives, drives: Drives) -> Bool {
  every address: Address {
    if drives.holds(address) { earlier.holds(address) or @has_address(address) }
  }
}

// Whether this job still has each shard that it had, and each that the drives have gained too.
spec fn Job.has_all_written(self, was: Job, earlier: Drives, drives: Drives) -> Bool {
  (every address in was.written() { @written().has(address) }) and every address: Address {
    if drives.holds(address) { earlier.holds(address) or @written().has(address) }
  }
}

// Whether this stripe still has each shard that it had on a working drive.
spec fn Entry.has_survivors_of(self, was: Entry, drives: Drives) -> Bool {
  @serials.size == was.serials.size and every position, drive in was.layout.drives {
    if drives.is_working(drive) { @address(position) == was.address(position) }
  }
}

// Whether the drives have gained nothing, and have none of this stripe's shards but those kept.
spec fn deletes_the_rest(entry: Entry, kept: [Size], earlier: Drives, drives: Drives) -> Bool {
  every address: Address {
    if drives.holds(address) { earlier.holds(address) and not entry.sheds(kept, address) }
  }
}

spec fn has_parity_of(sources: [Stripe], catalog: Catalog, garbage: [Address]) -> Bool {
  every source in sources {
    catalog.get(source.id) is some(entry)
      and garbage.has(entry.address(entry.pieces.size))
      and garbage.has(entry.address(entry.pieces.size + 1))
  }
}

proof fn stripe_uses(catalog: Catalog, stripe: Int) {
  spec entry = catalog[stripe]

  require catalog.has(stripe)

  claim every address: Address {
    if entry.has_address(address) { is_used(catalog, address) }
  }

  prove every position in 0..entry.serials.size { is_used(catalog, entry.address(position)) } by {
    prove address_at(catalog, Home { stripe, position }) == entry.address(position)
  }
}

proof fn writing_uses(
  before: Catalog,
  after: Catalog,
  stripe: Int,
  earlier: Drives,
  drives: Drives,
) {
  require changes_only(before, after, stripe), after[stripe].has_all_written(earlier, drives)
  require not before.has(stripe) or after[stripe].has_survivors_of(before[stripe], earlier)
  claim every address: Address {
    if drives.holds(address) and not is_used(after, address) {
      earlier.holds(address) and not is_used(before, address)
    }
  }

  stripe_uses(after, stripe)
}

proof fn discarding_uses(before: Catalog, after: Catalog, stripe: Int) {
  require is_discarded(before, after, stripe)
  claim every address: Address {
    if is_used(before, address) {
      is_used(after, address) or before[stripe].has_address(address)
    }
  }
}

proof fn narrowing_uses(
  before: Catalog,
  without: Catalog,
  after: Catalog,
  id: Int,
  stripe: Int,
  kept: [Size],
  first: Int,
) {
  require is_discarded(before, without, id), not without.has(stripe)
  require changes_only(without, after, stripe), is_narrowed(after[stripe], before[id], kept, first)
  claim every address: Address {
    if after[stripe].has_address(address) { is_used(after, address) }
  }

  claim every address: Address {
    if is_used(before, address) { is_used(after, address) or before[id].sheds(kept, address) }
  }

  stripe_uses(after, stripe)
}

proof fn merging_uses(before: Catalog, after: Catalog, job: Job, stripe: Int, garbage: [Address]) {
  spec sources = job.merge.sources

  require is_swapped(before, after, sources, stripe), is_assembled(after[stripe], before, job)
  require has_parity_of(sources, before, garbage)
  require every move in job.moves {
    address_at(before, origins(sources)[move.position]) is some(address) and garbage.has(address)
  }

  claim every address in job.written() { is_used(after, address) }
  claim every address: Address {
    if is_used(before, address) { is_used(after, address) or garbage.has(address) }
  }

  stripe_uses(after, stripe)

  prove every home: Home {
    if address_at(before, home) is some(address) { is_used(after, address) or garbage.has(address) }
  } by {
    origins_cover(sources, home)
  }
}
