// Tests storing and reading, and then has the helpers that the other features' tests share. Those
// tests are beside their code, as in merging.tests, and the random runs are in invariants.tests.

import random

test "a file is cut into padded shards, in stripes with two parity shards each" {
  sample = Sample(6, 3, [29])
  expect sample.archive.widths() == [2, 3, 3] and sample.archive.stored_bytes() == (8 + 6) * 4
}

test "files of any size survive any two drive losses" (sizes: [u8; 3]) {
  sample = Sample(7, 3, sizes.map(size => Size(size % 40)))
  expect sample.readable_without([]) == [0, 1, 2] and sample.survives_any_two_losses()
}

test "a third loss fails only the reads that need a lost shard" {
  expect Sample(8, 2, [8, 8, 0]).readable_without([0, 2, 3]) == [1, 2]
  expect Sample(3, 1, [1]).readable_without([0, 1, 2]).is_empty()
}

test "a stripe has its file's popularity" {
  var archive = Sample(4, 2, [12, 4]).archive
  archive.set_popularity(0, 7)
  expect archive.stripes().map(stripe => stripe.popularity) == [7, 7, 0]
}

test "a file that doesn't fit on the working drives is refused" {
  var archive = Archive(5, 1)
  archive.lose_drive(4)
  expect archive.add("abc", 3, 0) fails :too_few_drives(5)
  expect archive.stored_bytes() == 0 and archive.add("ab", 3, 0) == 0
}

test "unknown files and drives are refused" {
  var archive = Archive(3, 1)
  expect archive.read(0) fails :unknown_file(0)
  expect archive.set_popularity(0, 1) fails :unknown_file(0)
  expect archive.lose_drive(3) fails :unknown_drive(3)
}

test "an archive with no drives holds only empty files, and its refusals say why" {
  var archive = Archive(0, 4)
  expect archive.add("x", 4, 0) fails refusal and "{refusal}" == "the stripe needs 3 working drives"
  expect archive.add("", 4, 0) == 0
  expect archive.read(0).is_empty() and archive.stored_bytes() == 0
  expect archive.read(1) fails refusal and "{refusal}" == "there's no file 1"
  expect archive.lose_drive(0) fails refusal and "{refusal}" == "there's no drive 0"
}

// ---- A sample archive, and the calls that keep track of what it should hold ----

// An archive with 4-byte shards, what each of its files should hold, and which should be gone.
type Sample {
  archive: Archive,
  files: List<List<u8>> = [],
  lost: Set<Int> = Set(),
  removed: Set<Int> = Set(),
}

fn Sample.new(drive_count: Size, width: Width, sizes: [Size]) -> Sample {
  var sample = Sample { archive: Archive(drive_count, 4) }
  for size in sizes { sample.add(size, width, 0) }
  sample
}

fn Sample.add(edit self, size: Size, width: Width, popularity: Int) {
  @add_bytes(random_bytes(@files.size, size), width, popularity)
}

fn Sample.add_bytes(edit self, bytes: [u8], width: Width, popularity: Int) {
  file = @archive.add(bytes, width, popularity)
  expect file == @files.size
  @files.push(bytes)
}

fn random_bytes(seed: Int, size: Size) -> List<u8> {
  var rng = random.new(seed)
  rng.bytes(size)
}

// The files that can be read after losing these drives too. A read is never allowed to be wrong.
fn Sample.readable_without(self, lost: [Drive]) -> List<Int> {
  var archive = copy @archive, readable = List<Int>()
  for drive in lost { archive.lose_drive(drive) }
  for file, expected in @files {
    if @removed.has(file) {
      expect archive.read(file) fails :removed_file(_)
      continue
    }

    bytes = archive.read(file) catch :lost_file(_) { continue }
    expect bytes == expected
    readable.push(file)
  }

  readable
}

fn Sample.kept_files(self) -> List<Int> {
  List
    .filled_by(@files.size, file => Int(file))
    .filter(file => not @lost.has(file) and not @removed.has(file))
}

// Whether each file reads back after any two more losses, but for the lost ones, which never do.
fn Sample.survives_any_two_losses(self) -> Bool {
  for second in 0..@archive.drives.count() {
    for first in 0..second {
      if @readable_without([first, second]) != @kept_files() { return false }
    }
  }

  true
}

// Returns a repair's failure, and notes the files that it lists as lost.
fn Sample.failed_repair(edit self) -> Unrepaired {
  @archive.repair() catch left {
    @lost.extend(left.lost_files)
    return left
  }

  panic("the repair should have failed")
}

// Removes files, and checks the figures against the drives and the preview.
fn Sample.remove(edit self, files: [FileId]) -> Removal {
  before = copy @archive
  removal = @archive.remove(files)
  expect before.preview_removal(files) == removal
  @removed.extend(files)
  (was, now) = (before.drives.traffic, @archive.drives.traffic)
  expect removal.bytes_freed == before.stored_bytes() - @archive.stored_bytes()
  expect removal.data_bytes_read == now.data_read - was.data_read
  expect removal.parity_bytes_read == now.parity_read - was.parity_read
  expect @archive.report() == before.report() and @archive.has_true_parity()
  removal
}

// Returns a removal's failure, and checks that it changed nothing and that the preview agrees.
fn Sample.failed_removal(edit self, files: [FileId]) -> Error {
  before = copy self
  _ = @archive.remove(files) catch failure {
    @check_unchanged_since(before)
    _ = @archive.preview_removal(files) catch previewed {
      expect previewed == failure
      return failure
    }
  }

  panic("the removal and its preview should have failed")
}

// Overwrites a file, and checks that the stripes, the space and the report stay as they were.
fn Sample.overwrite(edit self, file: FileId, bytes: [u8]) {
  before = copy @archive
  @archive.overwrite(file, bytes)
  @files[file] = copy bytes
  expect @archive.stripes() == before.stripes() and @archive.stored_bytes() == before.stored_bytes()
  expect @archive.report() == before.report() and @archive.has_true_parity()
}

// Returns an overwrite's failure, and checks that it changed nothing.
fn Sample.failed_overwrite(edit self, file: FileId, bytes: [u8]) -> Error {
  before = copy self
  @archive.overwrite(file, bytes) catch failure {
    @check_unchanged_since(before)
    return failure
  }

  panic("the overwrite should have failed")
}

// Checks that the stripes and the files are as they were, and that the drives have done no work.
fn Sample.check_unchanged_since(self, before: Sample) {
  expect @archive.stripes() == before.archive.stripes()
  expect @archive.drives.traffic == before.archive.drives.traffic
  expect @readable_without([]) == before.readable_without([])
}

// ---- The archives that tests begin with ----

const policy = Policy { popularity_threshold: 5, max_width: 6 }
const wide_policy = Policy { popularity_threshold: 0, max_width: 8 }

const random_contents = List.filled_by(4, file => random_bytes(file, 8))
const signatures = List.filled_by(4, file => "file{file}-v1".into_bytes())

// Three stripes of width 2, which are on all nine drives between them and have one shard to move.
fn crowded() -> Sample {
  sample = Sample(9, 2, [8, 7, 5])
  expect sample.archive.plan(policy).merges.map(merge => merge.moves().size) == [1]
  sample
}

// Four files of 8 bytes on 12 drives, each in a stripe of width 2.
fn four_files(contents: [List<u8>] = random_contents) -> Sample {
  var sample = Sample(12, 2, [])
  for bytes in contents { sample.add_bytes(bytes, 2, 0) }
  sample
}

// The four files, merged into stripe 4, which then lost these drives.
fn merged_without(lost: [Drive]) -> Sample {
  var sample = four_files()
  _ = sample.archive.carry_out(sample.archive.plan(wide_policy))
  expect sample.has_merged_four_files()
  for drive in lost { sample.archive.lose_drive(drive) }
  sample
}

fn Sample.has_merged_four_files(self) -> Bool {
  done = @archive.report()
  @archive.layouts() == [(4, [0, 1, 5, 6, 10, 11, 3, 8, 7, 4])]
    and @archive.stored_bytes() == 40
    and (done.bytes_saved, done.bytes_read()) == (24, 36)
}

// Files of one shard each, merged into `count` stripes of this width.
fn merged_singles(width: Width, count: Size) -> Sample {
  var sample = Sample(width + 2, 1, List.filled(width * count, Size(4)))
  _ = sample.archive.carry_out(sample.archive.plan(Policy { ..policy, max_width: width }))
  expect sample.archive.widths() == List.filled(count, Int(width))
  sample
}

// ---- Running a plan, and looking at an archive ----

// Starts a plan, and takes this many of its steps.
fn Archive.run_for(edit self, steps: Int, chosen: Policy = policy) {
  @start(@plan(chosen))
  for _ in 0..steps { expect @step() is not none }
}

fn Archive.remaining_steps(edit self) -> List<Step> {
  var steps = List<Step>()
  while @step() is some(step) { steps.push(step) }
  steps
}

fn Archive.widths(self) -> List<Int> {
  @stripes().map(stripe => Int(stripe.layout.width())).sorted()
}

fn Archive.layouts(self) -> List<(Int, List<Drive>)> {
  @stripes().map(stripe => (stripe.id, copy stripe.layout.drives)).sorted()
}

fn Archive.shards_lost(self, stripe: Stripe) -> Int {
  stripe.layout.drives.count(drive => not @drives.is_working(drive))
}

// Whether each whole stripe's parity on the drives is what its data on the drives encodes to.
fn Archive.has_true_parity(self) -> Bool {
  var drives = copy @drives
  for _, entry in @catalog {
    if not drives.are_working(entry.layout.drives) { continue }
    shards = List.filled_by(entry.serials.size, at => drives.read(entry.address(at)).into_owned())
    direct = parity.encode(shards[..shards.size - 2].map(shard => shard[..]))
    if shards.last_items(2) != [direct.p, direct.q] { return false }
  }

  true
}

// Whether the drives hold just the shards that the stripes need.
fn Archive.is_tidy(self) -> Bool {
  needed = @stripes().sum(stripe => stripe.layout.drives.count(drive => @drives.is_working(drive)))
  @drives.shard_count() == needed
}

// ---- The plain version of a repair ----

// Repairs, and notes the files that this reports as lost. The same files can be read afterward.
fn Sample.checked_repair(edit self) -> Unrepaired {
  readable = @readable_without([])
  left = @archive.checked_repair()
  @lost.extend(left.lost_files)
  expect @readable_without([]) == readable and @kept_files() == readable
  left
}

// Repairs, and checks that each shard that stays lost has nowhere to go, and that the new stripes
// are just what survived of those that were beyond repair.
fn Archive.checked_repair(edit self) -> Unrepaired {
  before = copy self
  working = @drives.loads().working_count()
  var expected = Unrepaired {}, left = Map<Int, Int>(), salvaged = List<List<(Piece, Drive)>>()
  for stripe in @stripes() {
    if @shards_lost(stripe) <= 2 {
      left[stripe.id] = max(stripe.layout.drives.size - working, 0)
      if left[stripe.id] > 0 { expected.short_of_drives.push(stripe.id) }
      continue
    }

    expected.beyond_repair.push(stripe.id)
    survivors = @surviving_pieces(stripe)
    if survivors.is_empty() { continue }
    if survivors.size + 2 <= working {
      left[@next_stripe_id + salvaged.size] = 0
      salvaged.push(survivors)
    } else {
      left[stripe.id] = @shards_lost(stripe)
      expected.short_of_drives.push(stripe.id)
    }
  }

  for file in 0..@files.size {
    if @has_lost_piece_in(file, expected.beyond_repair) { expected.lost_files.push(file) }
  }

  var unrepaired = Unrepaired {}
  @repair() catch e { unrepaired = e }
  expect unrepaired == expected
  expect Map.of(@stripes(), stripe => (stripe.id, @shards_lost(stripe))) == left
  made =
    @stripes().filter(stripe => not before.catalog.has(stripe.id)).sorted_by(stripe => stripe.id)
  expect made.map(stripe => @surviving_pieces(stripe)) == salvaged
  unrepaired
}

// Whether a file has a piece on a lost drive in one of these stripes.
fn Archive.has_lost_piece_in(self, file: FileId, ids: [Int]) -> Bool {
  @files[file].homes.any(place => {
    place is some(home)
      and ids.has(home.stripe)
      and not @drives.is_working(@catalog[home.stripe].layout.drives[home.position])
  })
}

// A stripe's pieces that are on working drives, each with its drive.
fn Archive.surviving_pieces(self, stripe: Stripe) -> List<(Piece, Drive)> {
  pieces = @catalog[stripe.id].pieces
  List
    .filled_by(pieces.size, i => (pieces[i], stripe.layout.drives[i]))
    .filter(((_, drive)) => @drives.is_working(drive))
}

// ---- The plain version of a removal ----

// Tries a removal, and checks it against the plain version. It costs no other file.
fn Sample.checked_removal(edit self, files: [FileId]) {
  plain = @archive.plain_removal(files)
  readable = @readable_without([])
  if files.sorted().first_where(file => file >= @files.size) is some(unknown) {
    expect @failed_removal(files) == :unknown_file(unknown)
  } else if not plain.damaged.is_empty() {
    expect @failed_removal(files) == :damaged_stripes(plain.damaged)
  } else {
    expect @remove(files) == plain.figures and @archive.layouts() == plain.layouts.sorted()
    expect @readable_without([]) == readable.filter(file => not files.has(file))
  }
}

// What a removal should do, by a search of every stripe.
data PlainRemoval {
  figures: Removal = Removal {},
  damaged: List<Int> = [],
  layouts: List<(Int, List<Drive>)> = [],
}

fn Archive.plain_removal(self, files: [FileId]) -> PlainRemoval {
  var plain = PlainRemoval {}
  for (id, drives) in @layouts() {
    stays = @catalog[id].pieces.map(piece => not files.has(piece.file))
    working = drives.count(drive => @drives.is_working(drive))
    var left = List<Drive>()
    for position in 0..stays.size {
      if stays[position] { left.push(drives[position]) }
    }

    if left.size == stays.size {
      plain.layouts.push((id, drives))
    } else if left.is_empty() {
      plain.figures.stripes_dropped += 1
      plain.figures.bytes_freed += 4 * working
    } else {
      if working < drives.size { plain.damaged.push(id) }
      new_id = @next_stripe_id + plain.figures.stripes_narrowed
      plain.layouts.push((new_id, left + drives.last_items(2)))
      plain.figures.stripes_narrowed += 1
      plain.figures.bytes_freed += 4 * (stays.size - left.size)
      (data_read, parity_read) = fewest_reads(stays)
      plain.figures.data_bytes_read += 4 * data_read
      plain.figures.parity_bytes_read += 4 * parity_read
    }
  }

  plain
}

// The data and parity shards that narrowing should read, by trying every unbroken run.
fn fewest_reads(stays: [Bool]) -> (Int, Int) {
  var best: (Int, Int) = (stays.count(is_kept => is_kept), 0)
  for start in 0..stays.size {
    for end in start..=stays.size {
      if stays[start..end].has(false) { break }
      outside = stays.size - (end - start)
      if outside + 2 < best.0 + best.1 { best = (outside, 2) }
    }
  }

  best
}
