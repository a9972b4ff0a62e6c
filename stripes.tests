import random

// An archive with 4-byte shards, and what each of its files should hold.
type Sample { archive: Archive, files: List<List<u8>> = [] }

fn Sample.new(drive_count: Size, width: Width, sizes: [Size]) -> Sample {
  var sample = Sample { archive: Archive(drive_count, 4) }
  for size in sizes { sample.add(size, width, 0) }
  sample
}

fn Sample.add(edit self, size: Size, width: Width, popularity: Int) {
  var rng = random.new(@files.size)
  bytes = rng.bytes(size)
  expect @archive.add(bytes, width, popularity) == @files.size
  @files.push(bytes)
}

// The files that can be read after losing these drives too. A read is never allowed to be wrong.
fn Sample.readable_without(self, lost: [Drive]) -> List<Int> {
  var archive = copy @archive, readable = List<Int>()
  for drive in lost { archive.lose_drive(drive) }
  for file, expected in @files {
    bytes = archive.read(file) catch :lost_file(_) { continue }
    expect bytes == expected
    readable.push(file)
  }

  readable
}

fn Sample.survives_any_two_losses(self) -> Bool {
  for second in 0..@archive.drives.count() {
    for first in 0..second {
      if @readable_without([first, second]).size < @files.size { return false }
    }
  }

  true
}

fn Archive.widths(self) -> List<Int> {
  @stripes().map(stripe => Int(stripe.layout.width())).sorted()
}

test "a file is cut into padded shards, in stripes with two parity shards each" {
  sample = Sample(6, 3, [29])
  expect sample.archive.widths() == [2, 3, 3] and sample.archive.stored_bytes() == (8 + 6) * 4
}

test "files of any size survive any two drive losses" (sizes: [u8; 3]) {
  sample = Sample(7, 3, sizes.map(size => Size(size % 40)))
  expect sample.readable_without([]) == [0, 1, 2] and sample.survives_any_two_losses()
}

test "a third loss fails only the reads that need a lost shard" {
  expect Sample(8, 2, [8, 8, 0]).readable_without([0, 2, 3]) == [1, 2]
  expect Sample(3, 1, [1]).readable_without([0, 1, 2]).is_empty()
}

test "a stripe has its file's popularity" {
  var archive = Sample(4, 2, [12, 4]).archive
  archive.set_popularity(0, 7)
  expect archive.stripes().map(stripe => stripe.popularity) == [7, 7, 0]
}

test "a file that doesn't fit on the working drives is refused" {
  var archive = Archive(5, 1)
  archive.lose_drive(4)
  expect archive.add("abc", 3, 0) fails :too_few_drives(5)
  expect archive.stored_bytes() == 0 and archive.add("ab", 3, 0) == 0
}

test "unknown files and drives are refused" {
  var archive = Archive(3, 1)
  expect archive.read(0) fails :unknown_file(0)
  expect archive.set_popularity(0, 1) fails :unknown_file(0)
  expect archive.lose_drive(3) fails :unknown_drive(3)
}

test "after a repair, any two more drives can be lost" {
  var sample = Sample(7, 3, [29, 5, 12])
  before = sample.archive.stored_bytes()
  sample.archive.lose_drive(each(0..7))
  sample.archive.lose_drive(each(0..7))
  sample.archive.repair()
  expect sample.archive.stored_bytes() == before and sample.survives_any_two_losses()
}

test "a repair rebuilds what it has drives for, and the rest once there are more" {
  var sample = Sample(5, 2, [8])
  for drive in [0, 1] { sample.archive.lose_drive(drive) }
  expect sample.archive.repair() fails Unrepaired { short_of_drives: [0], beyond_repair: [] }
  expect sample.readable_without([2]) == [0]
  expect sample.archive.add_drive() == 5
  sample.archive.repair()
  expect sample.survives_any_two_losses()
}

test "a stripe that's beyond repair doesn't stop the others' repair" {
  var sample = Sample(8, 2, [8, 8])
  for drive in [0, 1, 2, 7] { sample.archive.lose_drive(drive) }
  expect sample.archive.repair() fails Unrepaired { short_of_drives: [], beyond_repair: [0] }
  expect sample.readable_without([4, 5]) == [1]
}
