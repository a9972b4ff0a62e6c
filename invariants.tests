// Makes random calls on an archive, and checks each against a plain version. Those of a repair and
// a removal are in stripes.tests, since other tests use them too.

import random

test "the rules hold whatever happens between steps" (seed: Int) {
  set_time_limit(120s)
  check_random_run(seed, losses_at_once: 1, left_out: [:remove, :overwrite])
}

test "the rules hold when drives are lost three at a time" (seed: Int) {
  set_time_limit(120s)
  check_random_run(seed, losses_at_once: 3, left_out: [:remove, :overwrite])
}

test "the rules hold when files are removed along the way" (seed: Int) {
  set_time_limit(120s)
  for losses_at_once in 0..=3 {
    check_random_run(seed, losses_at_once, left_out: [:overwrite])
  }
}

test "the rules hold when files are overwritten along the way" (seed: Int) {
  set_time_limit(120s)
  for losses_at_once in 0..=3 { check_random_run(seed, losses_at_once, left_out: []) }
}

// What can happen in a random run. Each action is drawn in proportion to its weight.
table Action     | weight: Size {
  step           | 13
  plan           | 2
  start          | 3
  add_file       | 1
  set_popularity | 2
  lose_drives    | 1
  add_drives     | 1
  repair         | 1
  remove         | 2
  overwrite      | 8
}

type RandomRun {
  sample: Sample,
  popularities: List<Int>,

  // A plan may be started long after it was made.
  plan: Plan,

  losses_at_once: Size,
  losses_since_repair: Int = 0,
}

fn check_random_run(seed: Int, losses_at_once: Size, left_out: [Action]) {
  var rng = random.new(seed), run = RandomRun(losses_at_once, edit rng)
  choices = Action.all
    .filter(action => not left_out.has(action))
    .flat_map(action => List.filled(action.weight, action))

  // A run with more kinds of action is longer, so that none crowds the others out.
  for _ in 0..4 * choices.size {
    run.act(choices[rng.below(choices.size)], edit rng)
    if run.losses_since_repair <= 2 {
      expect run.sample.readable_without([]) == run.sample.kept_files()
    }
  }

  _ = run.sample.archive.remaining_steps()
  expect run.sample.archive.is_tidy()
  if run.losses_since_repair == 0 { expect run.sample.survives_any_two_losses() }
}

// Begins with six files, and a plan under way.
fn RandomRun.new(losses_at_once: Size, edit rng: random.Rng) -> RandomRun {
  var sample = Sample(6 + rng.below(6), 1, [])
  popularities = List.filled_by(6, _ => Int(rng.below(7)))
  for popularity in popularities { sample.add(rng.below(20), 1 + rng.below(3), popularity) }

  plan = sample.archive.plan(policy)
  sample.archive.start(plan)
  RandomRun { sample, popularities, plan, losses_at_once }
}

fn RandomRun.act(edit self, action: Action, edit rng: random.Rng) {
  match action {
    :step => @sample.checked_step(@popularities)
    :plan => @plan = @sample.checked_plan(2 + rng.below(9), @popularities)
    :start => {
      @sample.archive.start(@plan) catch Busy {} { return }
      expect @sample.archive.report() == Report {}
    }
    :add_file => {
      @sample.add(rng.below(20), 1 + rng.below(3), 0) catch :too_few_drives(_) { return }
      @popularities.push(0)
    }
    :set_popularity => {
      file = rng.below(@popularities.size)
      @popularities[file] = rng.below(8)
      if @sample.removed.has(file) {
        expect @sample.archive.set_popularity(file, @popularities[file]) fails :removed_file(_)
      } else {
        @sample.archive.set_popularity(file, @popularities[file])
      }
    }
    :lose_drives => for _ in 0..@losses_at_once {
      @sample.archive.lose_drive(rng.below(@sample.archive.drives.count()))
      @losses_since_repair += 1
    }
    :add_drives => for _ in 0..@losses_at_once { _ = @sample.archive.add_drive() }
    :repair => if @sample.checked_repair().short_of_drives.is_empty() { @losses_since_repair = 0 }
    :remove => {
      files = List.filled_by(rng.below(4), _ => @pick_file(edit rng))
      @sample.checked_removal(files)
    }
    :overwrite => {
      file = @pick_file(edit rng)
      size = if rng.below(8) == 0 { rng.below(20) } else { @sample.files.get(file)?.size else 0 }
      @sample.checked_overwrite(file, rng.bytes(size))
    }
  }
}

// Returns any file's number, or the first that isn't a file's.
fn RandomRun.pick_file(self, edit rng: random.Rng) -> FileId { rng.below(@sample.files.size + 1) }

// Makes a plan, and checks that the stripes are described truly and that nothing is in its way.
fn Sample.checked_plan(self, max_width: Width, popularities: [Int]) -> Plan {
  for stripe in @archive.stripes() {
    pieces = @archive.catalog[stripe.id].pieces
    expect pieces.map(piece => popularities[piece.file]).max() == stripe.popularity
  }

  plan = @archive.plan(Policy { ..policy, max_width })
  expect plan.merges.all(merge => @archive.obstacle(merge) is none)
  plan
}

// Takes one step of a plan, and checks the rules that are about single steps.
fn Sample.checked_step(edit self, popularities: [Int]) {
  before = copy self
  step = @archive.step()
  readable = @readable_without([])
  expect before.readable_without([]).all(file => readable.has(file))
  expect @archive.has_true_parity()
  expect @archive.report() == expected_report(before.archive, @archive, step)
  if step is some(:skipped(obstacle)) {
    expect before.archive.has_obstacle(before.archive.run.jobs[0].merge, obstacle)
  }

  data_read = @archive.drives.traffic.data_read - before.archive.drives.traffic.data_read
  expect data_read == if step is some(:moved(_)) { 4 } else { 0 }

  for id, entry in before.archive.catalog {
    if entry.pieces.any(piece => popularities[piece.file] > 5) {
      kept = @archive.catalog[id]
      expect (kept.layout, kept.pieces, kept.serials) == (entry.layout, entry.pieces, entry.serials)
    }
  }
}

// What the report should say after a step, going by how the drives and the stripes have changed.
fn expected_report(before: Archive, after: Archive, step: Step?) -> Report {
  var expected = copy before.report()
  (was, now) = (before.drives.traffic, after.drives.traffic)
  expected.bytes_saved += before.stored_bytes() - after.stored_bytes()
  expected.parity_bytes_read += now.parity_read - was.parity_read
  expected.data_bytes_read += now.data_read - was.data_read
  expected.shards_moved += (now.data_read - was.data_read) / 4
  expected.bytes_written += now.written - was.written

  made = after.stripes().filter(stripe => not before.catalog.has(stripe.id))
  expected.merges += made.size
  expected.data_bytes_merged += made.sum(stripe => 4 * stripe.layout.width())
  expected.stripes_merged += before.stripes().count(stripe => not after.catalog.has(stripe.id))
  if step is some(:skipped(obstacle)) {
    stripes = before.run.jobs[0].merge.sources.map(source => source.id)
    expected.skipped.push(Skipped { stripes, obstacle })
  }

  expected
}

// Whether this is really in a merge's way, going by the stripes and the drives.
fn Archive.has_obstacle(self, merge: Merge, obstacle: Obstacle) -> Bool {
  kept = @stripes().filter(stripe => {
    merge.sources.any(source => source.id == stripe.id and source.layout == stripe.layout)
  })

  involved = merge.layout.drives + merge.sources.flat_map(source => source.layout.drives)
  match obstacle {
    :stripe_changed => kept.size < merge.sources.size
    :stripe_warmed => kept.any(stripe => stripe.popularity > merge.popularity_threshold)
    :drive_lost => not @drives.are_working(involved)
  }
}

// Tries an overwrite, and checks it against the plain version. The same files can be read
// afterward.
fn Sample.checked_overwrite(edit self, file: FileId, bytes: [u8]) {
  if @plain_overwrite_failure(file, bytes.size) is some(failure) {
    expect @failed_overwrite(file, bytes) == failure
    return
  }

  readable = @readable_without([])
  var undisturbed = copy @archive
  @overwrite(file, bytes)
  expect @readable_without([]) == readable

  var finished = copy self
  expect finished.archive.remaining_steps() == undisturbed.remaining_steps()
  expect finished.archive.report() == undisturbed.report() and finished.archive.has_true_parity()
  expect finished.readable_without([]) == readable
}

// How an overwrite should fail, by reading the file and searching every stripe.
fn Sample.plain_overwrite_failure(self, file: FileId, size: Size) -> Error? {
  bytes = @files.get(file) else return :unknown_file(file)
  if @removed.has(file) { return :removed_file(file) }
  if size != bytes.size { return :wrong_size(bytes.size) }
  if not @readable_without([]).has(file) { return :lost_file(file) }

  var damaged = List<Int>()
  for stripe in @archive.stripes() {
    is_here = @archive.catalog[stripe.id].pieces.any(piece => piece.file == file)
    if is_here and @archive.shards_lost(stripe) > 0 { damaged.push(stripe.id) }
  }

  if damaged.is_empty() { none } else { :damaged_stripes(damaged.sorted()) }
}
