// An archive of files on simulated drives, whose narrow stripes can be merged into wider ones.
//
// This file adds, reads and describes what's stored. Merging, repairing, removing and overwriting
// each have a file of their own, and build on pieces.stet, entries.stet and narrowing.stet.

pub module

part pieces, entries, merging, narrowing, repairing, removing, overwriting, invariants
part proofs/archive, proofs/narrowing, proofs/repairing, proofs/removing, proofs/overwriting
part proofs/strays

import ./drives { Address, Drives, Kind }
import ./parity { Change, Parity, Width }
import ./placement
import ./planner
import ./report

pub type Drive = planner.Drive
pub type Layout = planner.Layout
pub type Stripe = planner.Stripe
pub type Policy = planner.Policy
pub type Plan = planner.Plan
pub type Merge = planner.Merge
pub type Move = planner.Move
pub type Report = report.Report
pub type Removal = report.Removal
pub type Skipped = report.Skipped
pub type Obstacle = report.Obstacle
pub type ShardSize = Size where it >= 1

// Files are numbered from 0, in the order that they were added. A number is never reused.
pub type FileId = Size

pub type Archive {
  pub readonly shard_size: ShardSize,
  drives: Drives,
  files: List<File> = [],
  catalog: Catalog = Map(),
  next_stripe_id: Int = 0,
  run: Run = Run {},
}
  // These hold between any two calls. invariants.stet says what they mean.
  claim every id, _ in @catalog { id < @next_stripe_id }
  claim have_size(@catalog, @shard_size)
  claim are_housed(@files, @catalog)
  claim are_stored(@catalog, @drives)
  claim share_no_shard(@catalog, @drives.next_serial)
  claim are_spare(@run.garbage, @catalog, @drives.next_serial)
  claim every i, job in @run.jobs {
    job.written().is_empty() or (i == 0 and @run.garbage.is_empty())
  }
  claim every job in @run.jobs { are_spare(job.written(), @catalog, @drives.next_serial) }
  claim every job in @run.jobs { is_staged(job, @catalog, @drives) }
  claim every job in @run.jobs { predates(job, @next_stripe_id) }
  // No call but `overwrite` changes what a file holds, from when it's added until it's removed.
  claim every method except [write_stripe, remove, forget, overwrite, overwrite_piece] {
    @has_files_of(old self)
  }
  // A file stays as popular as the caller last said, so it can't be merged by mistake.
  claim every method except [set_popularity] {
    every file in 0..old @files.size { @popularity_of(file) == (old self).popularity_of(file) }
  }
  // The report is only about the plan, so it leaves out downloads, new files and repairs.
  claim every pub method except [start, step, carry_out] { @report() == (old self).report() }
  // Only a repair gives a file up as lost, and it stays so until it's removed.
  claim every method except [repair, salvage, narrow, discard, remove, cut_down, forget] {
    every file: FileId { @has_given_up(file) == (old self).has_given_up(file) }
  }
  // Only the loss of a drive costs a stripe a shard.
  claim every method except [lose_drive] { @misses_no_more_than(old self) }
  // No call leaves a shard behind that no stripe uses, unless a plan has yet to use or delete it.
  claim every method except [discard, move_shard, write_parity] { @adds_no_stray_to(old self) }
  // The drives' counters account for all the space that a call takes or frees.
  claim every method except [lose_drive] {
    work_between(old @drives, @drives).bytes_freed
      == (old @drives).bytes_held() - @drives.bytes_held()
  }

// What some shards should hold. It's only for proofs, and takes no space.
type Shards = ProofOnly<List<List<u8>>>
type Catalog = Map<Int, Entry>

pub type Error =
  | unknown_file(FileId)
  | unknown_drive(Drive)
  | too_few_drives(Int)
  | lost_file(FileId)
  | removed_file(FileId)
  | damaged_stripes(List<Int>)
  | wrong_size(Size)

Error is Shown {
  fn text(self) -> Text {
    match self {
      :unknown_file(file) => "there's no file {file}"
      :unknown_drive(drive) => "there's no drive {drive}"
      :too_few_drives(needed) => "the stripe needs {needed} working drives"
      :lost_file(file) => "part of file {file} is in a stripe that has lost more than two shards"
      :removed_file(file) => "file {file} was removed"
      :damaged_stripes(ids) => "these stripes have to be repaired first: {ids}"
      :wrong_size(size) => "the new bytes have to match the file's size, which is {size}"
    }
  }
}

pub fn Archive.new(drive_count: Size, shard_size: ShardSize) -> Archive {
  claim result.is_whole() and every file: FileId { not result.has_given_up(file) }
  claim result.has_no_strays()

  Archive { shard_size, drives: Drives(drive_count) }
}

// Stores a file in stripes of its own, of `width` data shards each. Its last stripe may be
// narrower, and its last shard is padded with zeros.
pub fn Archive.add(edit self, bytes: [u8], width: Width, popularity: Int) -> FileId fails Error {
  claim if succeeds {
    @contents(result) == bytes and @popularity_of(result) == popularity
  }

  piece_count = bytes.size.ceil_div(@shard_size)
  needed = min(width, piece_count) + 2
  if piece_count > 0 and @drives.loads().working_count() < needed { fail :too_few_drives(needed) }

  file = @files.size
  @files.push(File { size: bytes.size, popularity })
  var done = 0
  while done < piece_count {
    invariant @files[file].shards.size == done and done <= piece_count

    count = min(width, piece_count - done)
    @write_stripe(file, cut(bytes, done, count, @shard_size))
    done += count
  }

  proof pieces_join(@files[file].shards, bytes, @shard_size)
  file
}

// Returns a file's bytes, and rebuilds any that were on lost drives.
pub fn Archive.read(edit self, file: FileId) -> List<u8> fails Error {
  claim if succeeds { @contents(file) == result }
  claim succeeds == (old self).can_read(file)
  claim (fails :removed_file(_)) == @has_removed(file)
  claim never panics except [drives.Traffic.count_read]

  @check_file(file)

  var bytes = List<u8>()
  for index, place in @files[file].homes {
    invariant @drives.keeps_all_of(old @drives) and @drives.has_losses_of(old @drives)
    invariant every earlier in @files[file].homes[..index] {
      is_readable(@catalog, old @drives, earlier)
    }

    invariant bytes == joined(@files[file].shards[..index])

    proof stay_stored(@catalog, old @drives, @drives)
    home = place else fail :lost_file(file)
    proof same_losses(@catalog, old @drives, @drives, home)
    prove home_of(@files, Piece { file, index }) == home
    if not @catalog[home.stripe].read(home.position, edit @drives, edit bytes) {
      fail :lost_file(file)
    }
  }

  proof stay_stored(@catalog, old @drives, @drives)
  bytes.truncate(@files[file].size)
  bytes
}

pub fn Archive.set_popularity(edit self, file: FileId, popularity: Int) fails Error {
  claim succeeds == (file < @files.size and not @has_removed(file))
  claim (fails :removed_file(_)) == @has_removed(file)
  claim if succeeds { @popularity_of(file) == popularity }
  claim every other: FileId {
    other == file or @popularity_of(other) == (old self).popularity_of(other)
  }

  @check_file(file)
  @files[file].popularity = popularity
}

fn Archive.check_file(self, file: FileId) fails Error {
  if file >= @files.size { fail :unknown_file(file) }
  if @files[file].is_removed { fail :removed_file(file) }
}

// Destroys a drive and all that's on it.
pub fn Archive.lose_drive(edit self, drive: Drive) fails Error {
  claim every other: Drive {
    if @is_missing(other) { other == drive or (old self).is_missing(other) }
  }

  if drive >= @drives.count() { fail :unknown_drive(drive) }
  @drives.lose(drive)
}

// Adds an empty drive, and returns its number.
pub fn Archive.add_drive(edit self) -> Drive { @drives.add() }

// Describes every stripe. Each is as popular as the most popular file that has a piece in it.
pub fn Archive.stripes(self) -> List<Stripe> {
  claim every stripe in result {
    @catalog.get(stripe.id) is some(entry) and every piece in entry.pieces {
      @files.get(piece.file) is some(file) and file.popularity <= stripe.popularity
    }
  }

  @catalog.map((id, entry) => Stripe { id, layout: entry.layout, popularity: @popularity(entry) })
}

// The space that's in use on the working drives, including parity and padding.
pub fn Archive.stored_bytes(self) -> Int { @drives.shard_count() * @shard_size }

fn Archive.popularity(self, entry: Entry) -> Int {
  claim every piece in entry.pieces {
    piece.file < @files.size and @files[piece.file].popularity <= result
  }

  var most = Int.min_value()
  for piece in entry.pieces { most = max(most, @files[piece.file].popularity) }
  most
}

// Writes a file's next pieces as a stripe on the emptiest drives.
fn Archive.write_stripe(edit self, file: FileId, take shards: List<List<u8>>) {
  proved require not @has_removed(file), every shard in shards { shard.size == @shard_size }
  claim @files.size == old @files.size and every i, was in old @files {
    @files[i].size == was.size
      and @files[i].is_removed == was.is_removed
      and @files[i].shards == if i == file { was.shards + shards } else { was.shards }
  }

  spec added = shards
  stripe = @new_stripe_id()
  first = @files[file].homes.size
  pieces = List.filled_by(shards.size, i => Piece { file, index: first + i })
  homes = List.filled_by(shards.size, position => some(Home { stripe, position }))
  layout = placement.new_layout(shards.size, stripe, @drives.loads())
  @catalog[stripe] = Entry.write(edit @drives, layout, pieces, shards)
  @files[file].homes.append(homes)
  @files[file].shards = proof_only(@files[file].shards + added)
  proof writing_stores(old @catalog, @catalog, stripe, old @drives, @drives)
  proof writing_uses(old @catalog, @catalog, stripe, old @drives, @drives)
  proof adding_houses(old @files, @files, old @catalog, @catalog, file, stripe)
  proof writing_separates(
    old @catalog,
    @catalog,
    stripe,
    old @drives.next_serial,
    @drives.next_serial,
  )
}

// Ids are never reused, so an old plan can't mistake a new stripe for one of its own.
fn Archive.new_stripe_id(edit self) -> Int { replace(edit @next_stripe_id, @next_stripe_id + 1) }
