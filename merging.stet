// Plans an archive's merges, and carries them out one small step at a time.
//
// A merge first writes all that the wide stripe needs, then swaps it for the narrow ones in the
// catalog, and only then deletes what they no longer need. So between any two steps, each piece of
// a file is in one complete stripe.

part of stripes

pub type Step = moved(Move) | wrote_parity | committed(Int) | deleted | skipped(Obstacle)

pub data Busy {}

Busy is Shown {
  fn text(self) -> Text { "the archive hasn't finished its last plan" }
}

// The merges that are left, and the shards that no stripe needs any more.
type Run { jobs: Deque<Job> = Deque(), garbage: List<Address> = [], report: Report = Report {} }

// A merge, and what it has written so far: a copy for each of its first moves, and then P and Q.
type Job {
  merge: Merge,
  moves: List<Move>,
  copies: List<Address> = [],
  new_parity: (Address, Address)? = none,
}
  claim @merge.has_moves(@moves)
  claim @copies.size <= @moves.size and (@new_parity is none or @copies.size == @moves.size)
  claim every i in 0..@written().size {
    every j in 0..i { @written()[j].serial < @written()[i].serial }
  }
  claim every i, address in @written() {
    position = target(@merge, @moves, i)
    @merge.layout.drives.get(position) == address.drive
      and (address.kind is :data_shard) == (i < @moves.size)
  }

type Progress = needs_move(Move) | needs_parity | ready_to_commit

fn Job.progress(self) -> Progress {
  if @moves.get(@copies.size) is some(move) { return :needs_move(move) }
  if @new_parity is none { :needs_parity } else { :ready_to_commit }
}

// Plans merges of the archive's cold stripes, and changes nothing.
pub fn Archive.plan(self, policy: Policy) -> Plan {
  // Each step checks a merge against its own threshold, so that has to be the caller's.
  claim every merge in result.merges {
    merge.popularity_threshold == policy.popularity_threshold
      and merge.layout.width() <= policy.max_width
  }

  lost = List
    .filled_by(@drives.count(), drive => Drive(drive))
    .filter(drive => not @drives.is_working(drive))
  planner.plan(@stripes(), policy, @drives.count(), lost) catch _ {
    panic("the catalog's ids differ, and its drives exist")
  }
}

// Carries out a whole plan.
pub fn Archive.carry_out(edit self, plan: Plan) -> Report fails Busy {
  claim if succeeds { result == @report() } else { identical(self, old self) }
  claim if succeeds { @has_report_of_work_since(Report {}, old @drives) }

  @start(plan)
  while @step() is not none {}
  @report()
}

// What the latest plan has saved and cost so far. To keep or change it, write `copy` first.
pub fn Archive.report(self) -> read Report {
  // A caller may look after every step, so this can't copy a list that grows with the plan.
  claim never allocates

  @run.report
}

// Begins a plan, for `step` to carry out. The archive can be used as usual between steps.
pub fn Archive.start(edit self, plan: Plan) fails Busy {
  claim if succeeds { @report() == (Report {}) } else { identical(self, old self) }

  if not @run.jobs.is_empty() or not @run.garbage.is_empty() { fail Busy {} }

  @run = Run {}
  for merge in plan.merges { @run.jobs.push_back(Job { merge, moves: merge.moves() }) }
}

// Takes the plan's next step and says what it was, or returns none if there are no more.
pub fn Archive.step(edit self) -> Step? {
  claim result is some(:moved(_)) or @drives.traffic.data_read == old @drives.traffic.data_read

  // Only a commit changes a stripe, and only when the merge is as safe as it was planned to be.
  claim result is some(:committed(_)) or identical(@catalog, old @catalog)

  // A stripe with a hot file is left alone.
  claim @keeps_hot_stripes_of(old self)

  // No step costs a file, however many drives are already lost.
  claim every file: FileId {
    if (old self).can_read(file) { @can_read(file) }
  }

  // The report changes by just what happened on the drives.
  claim @has_report_of_work_since(old @run.report, old @drives)

  before = @drives.traffic
  step = @advance()
  @run.report.add_traffic(@drives.traffic.since(before))
  proof files_stay_readable(old self, self)
  step
}

fn Archive.advance(edit self) -> Step? {
  claim @keeps_hot_stripes_of(old self)
  claim @adds_only_whole_stripes(old self)
  claim result is some(:moved(_)) or @drives.traffic.data_read == old @drives.traffic.data_read
  claim result is some(:committed(_)) or identical(@catalog, old @catalog)

  if @run.garbage.pop() is some(address) {
    @drives.delete(address)
    proof deleting_stores(@catalog, address, old @drives, @drives)
    return :deleted
  }

  // Anything may have happened since the last step, so each one asks again.
  var job = try @run.jobs.pop_front()
  if @obstacle(job.merge) is some(obstacle) {
    @run.garbage.append(job.copies)
    if job.new_parity is some((p, q)) { @run.garbage.extend([p, q]) }
    stripes = job.merge.sources.map(source => source.id)
    @run.report.skipped.push(Skipped { stripes, obstacle })
    return :skipped(obstacle)
  }

  step = match job.progress() {
    :needs_move(move) => @move_shard(edit job, move)
    :needs_parity => @write_parity(edit job)
    :ready_to_commit => return :committed(@commit(job))
  }

  @run.jobs.push_front(job)
  step
}

// Even a loss that each narrow stripe survives stops a merge, since in the wide one they'd add up.
fn Archive.obstacle(self, merge: Merge) -> Obstacle? {
  claim if result is none { @is_ready(merge) }

  for source in merge.sources {
    entry = @catalog.get(source.id) else return :stripe_changed
    if entry.layout != source.layout { return :stripe_changed }
    if @popularity(entry) > merge.popularity_threshold { return :stripe_warmed }
    if entry.is_damaged(@drives) { return :drive_lost }
  }

  if @drives.are_working(merge.layout.drives) { none } else { :drive_lost }
}

// Copies a data shard to its new drive. The original is still in use until the commit.
fn Archive.move_shard(edit self, edit job: Job, move: Move) -> Step {
  proved require @is_ready(job.merge), @is_under_way(job), job.progress() == :needs_move(move)
  claim @is_under_way(job) and @drives.has_losses_of(old @drives)
  claim job.has_all_written(old job, old @drives, @drives)
  claim result is :moved(_)

  proof parity.makes_stripe(shards_at(@catalog, origins(job.merge.sources)), @shard_size)
  proof is_stored_at(@catalog, @drives, origins(job.merge.sources)[move.position])
  shard = @drives.read(@data_addresses(job.merge)[move.position])
  job.copies.push(@drives.write(move.to, :data_shard, shard.value))
  proof stay_stored(@catalog, old @drives, @drives)
  @run.report.shards_moved += 1
  :moved(move)
}

// Works out the wide stripe's P and Q from those of the narrow ones, and writes them.
fn Archive.write_parity(edit self, edit job: Job) -> Step {
  proved require @is_ready(job.merge), @is_under_way(job), job.progress() is :needs_parity
  claim @is_under_way(job) and @drives.has_losses_of(old @drives)
  claim job.has_all_written(old job, old @drives, @drives)
  claim result is :wrote_parity and @drives.traffic.data_read == old @drives.traffic.data_read

  spec data_shards = shards_at(@catalog, origins(job.merge.sources))
  proof parity.makes_stripe(data_shards, @shard_size)
  merged = merged_parity(@catalog, job.merge, edit @drives)
  proof parity.completes_stripe(merged, data_shards)
  p = @drives.write(job.merge.layout.parity_drives()[0], :parity_shard, merged.p)
  q = @drives.write(job.merge.layout.parity_drives()[1], :parity_shard, merged.q)
  job.new_parity = (p, q)
  proof stay_stored(@catalog, old @drives, @drives)
  :wrote_parity
}

fn merged_parity(catalog: Catalog, merge: Merge, edit drives: Drives) -> Parity {
  proved require has_sources(catalog, merge.sources), are_stored(catalog, drives)
  proved require every source in merge.sources { catalog[source.id].is_whole(drives) }
  claim before Drives.read(_, address) { address.kind is :parity_shard }
  claim drives.traffic.data_read == old drives.traffic.data_read
  claim result.is_of(shards_at(catalog, origins(merge.sources)))
  claim drives.keeps_all_of(old drives) and drives.has_losses_of(old drives)

  var merged: Parity? = none
  for done, source in merge.sources {
    spec earlier = shards_at(catalog, origins(merge.sources[..done]))

    invariant if merged is some(so_far) { so_far.is_of(earlier) } else { done == 0 }

    proof stay_stored(catalog, old drives, drives)
    proof origin_shards(catalog, merge.sources, done)
    entry = catalog[source.id]
    width = entry.layout.width()
    p = drives.read(entry.address(width))
    q = drives.read(entry.address(width + 1))
    prove p.value == entry.shards[width] and q.value == entry.shards[width + 1]
    {
      if edit merged is some(so_far) {
        spec narrow = so_far
        so_far.append(width, p.value, q.value)
        proof parity.appends_stripe(narrow, earlier, entry.shards, so_far)
      } else {
        merged = Parity(width, p.value, q.value)
        prove merged is some(first) and first.is_of(entry.shards[..width])
      }
    } catch _ {
      panic("the shards are of one size, and the wide stripe isn't too wide")
    }
  }

  merged else panic("a merge has sources")
}

// Replaces the narrow stripes with the wide one, and returns its id. It doesn't touch the drives.
fn Archive.commit(edit self, job: Job) -> Int {
  proved require @is_ready(job.merge), @is_under_way(job), job.progress() is :ready_to_commit
  claim @adds_only_whole_stripes(old self)
  claim is_swapped(old @catalog, @catalog, job.merge.sources, result)
  claim every address in job.written() { is_used(@catalog, address) }

  spec homes = origins(job.merge.sources)
  spec whole = parity.stripe_of(shards_at(@catalog, homes))
  proof parity.makes_stripe(shards_at(@catalog, homes), @shard_size)

  stripe = @new_stripe_id()
  var addresses = @data_addresses(job.merge)
  @run.garbage = job.put_written(edit addresses)
  pieces = remove_sources(edit @catalog, job.merge.sources, edit @run.garbage)
  rehouse(edit @files, pieces, stripe)
  serials = addresses.map(address => address.serial)
  @catalog[stripe] = Entry { layout: job.merge.layout, pieces, serials, shards: proof_only(whole) }
  proof merging_houses(old @files, @files, old @catalog, @catalog, job.merge.sources, stripe)
  proof rehousing_finds_no_file(
    old @files,
    @files,
    old @catalog,
    @catalog[stripe].pieces,
    stripe,
    homes,
  )
  proof assembles(@catalog[stripe], old @catalog, job, addresses)
  proof merging_uses(old @catalog, @catalog, job, stripe, @run.garbage)
  proof merging_stores(old @catalog, @catalog, job, stripe, @drives)
  proof merging_separates(old @catalog, @catalog, job, stripe, @drives.next_serial)

  edit totals = @run.report
  totals.merges += 1
  totals.stripes_merged += job.merge.sources.size
  totals.data_bytes_merged += job.merge.layout.width() * @shard_size
  stripe
}

// Puts what the job wrote among a wide stripe's data shards, and returns those that it replaces.
fn Job.put_written(self, edit addresses: List<Address>) -> List<Address> {
  proved require addresses.size == @merge.layout.width(), @progress() is :ready_to_commit
  claim addresses.size == old addresses.size + 2
  claim every i, address in @written() { addresses[target(@merge, @moves, i)] == address }
  claim every position, address in old addresses {
    is_moved(@moves, position) or addresses[position] == address
  }

  claim result.size == @moves.size
    and every i, move in @moves { result[i] == (old addresses)[move.position] }

  var replaced = List<Address>()
  for i, move in @moves {
    invariant replaced.size == i and addresses.size == old addresses.size
    invariant every j in 0..i {
      replaced[j] == (old addresses)[@moves[j].position]
        and addresses[@moves[j].position] == @copies[j]
    }

    invariant every position, address in old addresses {
      is_moved(@moves[..i], position) or addresses[position] == address
    }

    replaced.push(replace(edit addresses[move.position], @copies[i]))
  }

  (p, q) = @new_parity else panic("the job is ready to commit")
  addresses.extend([p, q])
  replaced
}

// Removes the narrow stripes, makes their parity garbage, and returns their pieces.
fn remove_sources(
  edit catalog: Catalog,
  sources: [Stripe],
  edit garbage: List<Address>,
) -> List<Piece> {
  spec homes = origins(sources)

  proved require has_sources(catalog, sources)
  claim result.size == homes.size
    and every i, home in homes { piece_at(old catalog, home) == result[i] }
  claim every id: Int {
    if is_source(sources, id) {
      not catalog.has(id)
    } else {
      identical(catalog.get(id), (old catalog).get(id))
    }
  }

  claim every address in garbage {
    (old garbage).has(address) or is_parity_of(sources, old catalog, address)
  }

  claim every address in old garbage { garbage.has(address) }
  claim has_parity_of(sources, old catalog, garbage)

  var pieces = List<Piece>()
  for done, source in sources {
    invariant has_parity_of(sources[..done], old catalog, garbage)
    invariant pieces.size == origins(sources[..done]).size
    invariant every i, home in origins(sources[..done]) { piece_at(old catalog, home) == pieces[i] }
    invariant every id: Int {
      if is_source(sources[..done], id) {
        not catalog.has(id)
      } else {
        identical(catalog.get(id), (old catalog).get(id))
      }
    }

    entry = catalog.swap_remove(source.id) else panic("the merge has no obstacle")
    width = entry.layout.width()
    proof is_parity(sources, old catalog, Home { stripe: source.id, position: width })
    proof is_parity(sources, old catalog, Home { stripe: source.id, position: width + 1 })
    garbage.extend([entry.address(width), entry.address(width + 1)])
    pieces.extend(entry.pieces)
  }

  pieces
}

// Where the wide stripe's data shards are before the merge.
fn Archive.data_addresses(self, merge: Merge) -> List<Address> {
  proved require has_sources(@catalog, merge.sources)
  claim result.size == origins(merge.sources).size
  claim every i, home in origins(merge.sources) { address_at(@catalog, home) == result[i] }

  var addresses = List<Address>()
  addresses.reserve(merge.layout.drives.size)
  for done, source in merge.sources {
    invariant addresses.size == origins(merge.sources[..done]).size
    invariant every i, home in origins(merge.sources[..done]) {
      address_at(@catalog, home) == addresses[i]
    }

    entry = @catalog[source.id]
    addresses.append(List.filled_by(entry.layout.width(), position => entry.address(position)))
  }

  addresses
}

// Whether the wide stripe's drives all work, and each narrow one is whole and has no hot file.
spec fn Archive.is_ready(self, merge: Merge) -> Bool {
  has_sources(@catalog, merge.sources)
    and (every drive in merge.layout.drives { @drives.is_working(drive) })
    and every source in merge.sources {
      @catalog.get(source.id) is some(entry)
        and entry.layout == source.layout
        and entry.is_whole(@drives)
        and every piece in entry.pieces {
          piece.file < @files.size and @files[piece.file].popularity <= merge.popularity_threshold
        }
    }
}

// Whether each stripe is as it was, if it had a file above the threshold of the merge in hand.
spec fn Archive.keeps_hot_stripes_of(self, earlier: Archive) -> Bool {
  every id, entry in earlier.catalog {
    identical(@catalog.get(id), earlier.catalog.get(id))
      or (earlier.run.jobs.first() is some(job) and every piece in entry.pieces {
        earlier.files.get(piece.file) is some(file)
          and file.popularity <= job.merge.popularity_threshold
      })
  }
}

// Whether the report has changed from `was` by just what the drives have done since `earlier`.
spec fn Archive.has_report_of_work_since(self, was: Report, earlier: Drives) -> Bool {
  now = @run.report
  (before, after) = (earlier.traffic, @drives.traffic)
  now.bytes_saved - was.bytes_saved == earlier.bytes_held() - @drives.bytes_held()
    and now.parity_bytes_read - was.parity_bytes_read == after.parity_read - before.parity_read
    and now.data_bytes_read - was.data_bytes_read == after.data_read - before.data_read
    and now.bytes_written - was.bytes_written == after.written - before.written
}
