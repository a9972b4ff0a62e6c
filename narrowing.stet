// Replaces a stripe with one that has only some of its data shards, for a removal or a salvage. The
// new parity is either encoded afresh or worked out from the old.

part of stripes

// An unbroken run of the data shards that stay, at the positions `kept[index..index + size]`.
data KeptRun { index: Size, size: Size }

// Makes a new stripe of the data shards at the positions `kept`, whose parity is `checks`, and
// discards the old one.
fn Archive.narrow(edit self, id: Int, kept: [Size], take layout: Layout, take checks: Parity) {
  proved require @catalog.get(id) is some(entry) and entry.can_narrow(kept, layout, checks, @drives)
  claim @adds_only_whole_stripes(old self) and not @catalog.has(id)
  claim keeps_only(old self, self, id, kept) and keeps_other_stripes(old @catalog, @catalog, id)
  claim work_between(old @drives, @drives) == Work {
    bytes_freed: (
      (old @catalog)[id].shed_count(kept, old @drives, (old @catalog)[id].serials.size) - 2
    ) * @shard_size,
  }

  narrowed = @catalog[id].narrowed_to(kept, layout, checks, edit @drives)
  proof stay_stored(@catalog, old @drives, @drives)
  proof sheds_the_same(@catalog[id], kept, old @drives, @drives, @catalog[id].serials.size)
  @discard(id, kept)
  stripe = @new_stripe_id()
  spec between = self
  spec first = old @drives.next_serial
  proof survivors_are_homeless(old @files, @files, old @catalog, id, narrowed, kept, first)
  proof shards_differ(old @catalog, id, first)
  prove narrowed.is_on(@drives)
  rehouse(edit @files, narrowed.pieces, stripe)
  @catalog[stripe] = narrowed
  proof narrowing_houses(between.files, @files, between.catalog, @catalog, stripe)
  proof narrowing_separates(old @catalog, between.catalog, @catalog, id, stripe, kept, first)
  proof writing_stores(between.catalog, @catalog, stripe, @drives, @drives)
  proof narrowing_uses(old @catalog, between.catalog, @catalog, id, stripe, kept, first)
  proof survivors_move(old self, between.files, self, id, stripe, kept, first)
}

// Removes a stripe, and deletes its shards apart from those at the positions `kept`. All of its
// pieces are left with no home.
fn Archive.discard(edit self, id: Int, kept: [Size]) {
  claim is_discarded(old @catalog, @catalog, id)
  claim are_unhoused(old @files, @files, (old @catalog)[id].pieces)
  claim deletes_no_others((old @catalog)[id], kept, old @drives, @drives)
  claim deletes_the_rest((old @catalog)[id], kept, old @drives, @drives)
  claim if kept.is_empty() { @adds_no_stray_to(old self) }
  claim @drives.has_losses_of(old @drives) and @drives.next_serial == old @drives.next_serial
  claim work_between(old @drives, @drives) == Work {
    bytes_freed: (old @catalog)[id].shed_count(kept, old @drives, (old @catalog)[id].serials.size)
      * @shard_size,
  }

  entry = @catalog.swap_remove(id) else panic("the stripe is in the catalog")
  unhouse(edit @files, entry.pieces)
  entry.delete_all_but(kept, edit @drives)
  proof discarding_uses(old @catalog, @catalog, id)
  proof discarding_houses(old @files, @files, old @catalog, @catalog, id)
  proof discarding_separates(old @catalog, @catalog, id, @drives.next_serial)
  proof discarding_stores(old @catalog, @catalog, id, kept, old @drives, @drives)
}

fn Entry.delete_all_but(self, kept: [Size], edit drives: Drives) {
  proved require @is_on(drives)
  claim deletes_no_others(self, kept, old drives, drives)
  claim deletes_the_rest(self, kept, old drives, drives)
  claim work_between(old drives, drives)
    == Work { bytes_freed: @shed_count(kept, old drives, @serials.size) * @shard_size() }
  claim drives.has_losses_of(old drives) and drives.next_serial == old drives.next_serial

  for position in 0..@serials.size {
    invariant deletes_no_others(self, kept, old drives, drives) and drives.has_losses_of(old drives)
    invariant every address: Address {
      if drives.holds(address) { (old drives).holds(address) }
    }

    invariant every done in 0..position { kept.has(done) or not drives.holds(@address(done)) }
    invariant every later in position..@serials.size {
      drives.keeps(@address(later), @shards[later])
    }

    invariant work_between(old drives, drives)
      == Work { bytes_freed: @shed_count(kept, old drives, position) * @shard_size() }

    if not kept.has(position) { drives.delete(@address(position)) }
  }
}

// Writes the parity of the data shards at these positions, and returns the stripe that they make.
fn Entry.narrowed_to(
  self,
  kept: [Size],
  take layout: Layout,
  take checks: Parity,
  edit drives: Drives,
) -> Entry {
  spec data_shards = @data_at(kept)

  proved require @is_on(drives), @can_narrow(kept, layout, checks, drives)
  claim is_narrowed(result, self, kept, old drives.next_serial)
  claim result.is_on(drives) and result.is_whole(drives)
  claim drives.keeps_all_of(old drives) and drives.has_losses_of(old drives)
  claim drives.next_serial == old drives.next_serial + 2
  claim result.has_all_written(old drives, drives)
  claim work_between(old drives, drives) == Work { bytes_freed: -2 * @shard_size() }

  proof parity.completes_stripe(checks, data_shards)
  proof parity.makes_stripe(data_shards, checks.p.size)
  p = drives.write(layout.parity_drives()[0], :parity_shard, checks.p)
  q = drives.write(layout.parity_drives()[1], :parity_shard, checks.q)
  pieces = kept.map(position => @pieces[position])
  serials = kept.map(position => @serials[position]) + [p.serial, q.serial]
  Entry { layout, pieces, serials, shards: proof_only(parity.stripe_of(data_shards)) }
}

// Reads the data shards at these positions, and returns their parity.
fn Entry.encode_afresh(self, kept: [Size], edit drives: Drives) -> Parity {
  proved require @is_on(drives), @has_data_at(kept)
  proved require every position in kept { drives.is_working(@layout.drives[position]) }
  claim result.is_of(@data_at(kept))
  claim work_between(old drives, drives) == Work { data_read: kept.size * @shard_size() }
  claim drives.keeps_all_of(old drives) and drives.has_losses_of(old drives)

  shards = @read_data(kept, edit drives)
  parity.encode(shards.map(shard => shard.value[..])) catch _ {
    panic("a stripe's shards are of one size")
  }
}

// Returns the longest run, if the parity and the data outside it are fewer shards than those kept.
fn run_to_skip(width: Width, kept: [Size]) -> KeptRun? {
  run = longest_run(kept)
  if 2 + width - run.size < kept.size { run } else { none }
}

fn longest_run(kept: [Size]) -> KeptRun {
  claim result.is_in(kept) and (result.size > 0 or kept.is_empty())

  var longest = KeptRun { index: 0, size: 0 }, index = 0
  for i, position in kept {
    invariant 0 <= index <= i
      and (index < i or i == 0)
      and every j in index..i { kept[j] == kept[index] + j - index }

    if i > 0 and position != kept[i - 1] + 1 { index = i }
    size = i + 1 - index
    if size > longest.size { longest = KeptRun { index, size } }
  }

  longest
}

// Returns the parity of the data shards at `kept` without reading those in `run`. It trims the old
// parity down to the run's, and then puts back the other shards that stay.
fn Entry.encode_around(self, run: KeptRun, kept: [Size], edit drives: Drives) -> Parity {
  proved require @is_on(drives), @is_whole(drives), @has_data_at(kept)
  proved require run.is_in(kept), run.size > 0
  claim result.is_of(@data_at(kept))
  claim work_between(old drives, drives)
    == Work { data_read: (@pieces.size - run.size) * @shard_size(), parity_read: 2 * @shard_size() }
  claim drives.keeps_all_of(old drives) and drives.has_losses_of(old drives)

  width = @layout.width()
  start = kept[run.index]
  end = start + run.size
  front = @read_data(positions_between(0, start), edit drives)
  back = @read_data(positions_between(end, width), edit drives)
  p = drives.read(@address(width))
  q = drives.read(@address(width + 1))
  kept_front = kept[..run.index].map(position => front[position].value[..])
  kept_back = kept[run.index + run.size..].map(position => back[position - end].value[..])
  prove front.map(shard => shard.value[..]) == @shards[..start]
  prove back.map(shard => shard.value[..]) == @shards[end..width]
  prove kept_front == @data_at(kept[..run.index])
  prove kept_back == @data_at(kept[run.index + run.size..])
  proof run_splits(self, run, kept)
  {
    var middle = Parity(width, p.value, q.value)
    prove middle.is_of(@shards[..width])
    middle.trim(front.map(shard => shard.value[..]), back.map(shard => shard.value[..]))
    parity.surround(kept_front, middle, kept_back)
  } catch _ {
    panic("a stripe's shards are of one size, and the run isn't empty")
  }
}

fn positions_between(start: Size, end: Size) -> List<Size> {
  List.filled_by(end - start, i => Size(start + i))
}

fn Entry.read_data(self, positions: [Size], edit drives: Drives) -> List<Frozen<List<u8>>> {
  proved require @is_on(drives), @has_data_at(positions)
  proved require every position in positions { drives.is_working(@layout.drives[position]) }
  claim result.size == positions.size
    and every i, shard in result { shard.value == @shards[positions[i]] }
  claim work_between(old drives, drives) == Work { data_read: positions.size * @shard_size() }
  claim drives.keeps_all_of(old drives) and drives.has_losses_of(old drives)

  var shards = List<Frozen<List<u8>>>()
  for done, position in positions {
    invariant work_between(old drives, drives) == Work { data_read: done * @shard_size() }
    invariant shards.size == done
      and every i, shard in shards { shard.value == @shards[positions[i]] }

    shards.push(drives.read(@address(position)))
  }

  shards
}

spec fn Entry.data_at(self, positions: [Size]) -> [[u8]] {
  positions.map(position => @shards.get(position) else [])
}

// Whether these are a layout and the parity for the data shards at `kept`, which are all there.
spec fn Entry.can_narrow(
  self,
  kept: [Size],
  layout: Layout,
  checks: Parity,
  drives: Drives,
) -> Bool {
  @has_data_at(kept)
    and checks.is_of(@data_at(kept))
    and layout.width() == kept.size
    and every i, position in kept {
      layout.drives[i] == @layout.drives[position] and drives.is_working(layout.drives[i])
    }
}
