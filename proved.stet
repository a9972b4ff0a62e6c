// Laws about several calls. This file is only here for its proofs, and users can't import it.

import ./parity { Parity, p_byte, q_byte }
import ./stripes { Archive, Drive, FileId }

// Merging the parities of two stripes gives the parity of all their data. The result meets the same
// condition, so this holds for any number of merges.
pub fn merge(edit merged: Parity, first: [[u8]], other: Parity, second: [[u8]]) {
  proved require merged.is_of(first), other.is_of(second)
  claim if succeeds { merged.is_of(first + second) }

  merged.append(other.width, other.p, other.q)
  prove every i in 0..merged.p.size {
    merged.p[i] == p_byte(first + second, i) and merged.q[i] == q_byte(first + second, i)
  } by {
    parity.p_of_joined(first, second, i)
    parity.q_of_joined(first, second, i)
  }
}

// Merged parity equals parity that's computed directly from the data.
pub fn merged_equals_direct(first: [[u8]], second: [[u8]]) -> Bool {
  claim if succeeds { result }

  var merged = parity.encode(first)
  merge(edit merged, first, parity.encode(second), second)
  merged == parity.encode(first + second)
}

// Trimmed parity equals parity that's computed directly from the data that's left.
pub fn trimmed_equals_direct(front: [[u8]], run: [[u8]], back: [[u8]]) -> Bool {
  claim if succeeds { result }

  var trimmed = parity.encode(front + run + back)
  trimmed.trim(front, back)
  trimmed == parity.encode(run)
}

// A file reads back after any two drives are lost. The archive may be at any step of any plan, and
// may take more steps after each loss.
pub fn read_after_losses(
  take archive: Archive,
  file: FileId,
  lost: [Drive; 2],
  steps: [Size; 2],
) -> List<u8>? {
  proved require archive.is_whole(), archive.contents(file) is not none
  proved require not archive.has_given_up(file)
  claim result is some(bytes) and archive.contents(file) == bytes

  lose_and_go_on(edit archive, lost[0], steps[0])
  lose_and_go_on(edit archive, lost[1], steps[1])
  proof stripes.survives_two_losses(archive, file, lost[0], lost[1])
  archive.read(file) catch _ { return none }
}

// After a repair that names no stripe as needing drives, a file that could be read before it reads
// back when any two more drives are lost.
pub fn read_after_repair(
  take archive: Archive,
  file: FileId,
  lost: [Drive; 2],
  steps: [Size; 2],
) -> List<u8>? fails stripes.Unrepaired {
  proved require archive.can_read(file)
  claim if fails left { not left.short_of_drives.is_empty() }
  claim if succeeds { result is some(bytes) and archive.contents(file) == bytes }

  archive.repair() catch left {
    if not left.short_of_drives.is_empty() { fail left }
  }

  read_after_losses(archive, file, lost, steps)
}

// After a removal, any other file reads back when any two drives are lost.
pub fn read_after_removal(
  take archive: Archive,
  removed: [FileId],
  file: FileId,
  lost: [Drive; 2],
  steps: [Size; 2],
) -> List<u8>? fails stripes.Error {
  proved require archive.is_whole(), archive.can_read(file), not removed.has(file)
  claim succeeds == archive.can_remove(removed)
  claim if succeeds { result is some(bytes) and archive.contents(file) == bytes }

  _ = archive.remove(removed)
  read_after_losses(archive, file, lost, steps)
}

// After an overwrite, that file reads back with its new bytes and any other with its old ones, when
// any two drives are lost and a plan that was under way goes on.
pub fn read_after_overwrite(
  take archive: Archive,
  overwritten: FileId,
  new_bytes: [u8],
  file: FileId,
  lost: [Drive; 2],
  steps: [Size; 3],
) -> List<u8>? fails stripes.Error {
  proved require archive.is_whole(), archive.can_read(file)
  claim succeeds == archive.can_overwrite(overwritten, new_bytes.size)
  claim if succeeds {
    result is some(bytes)
      and if file == overwritten { bytes == new_bytes } else { archive.contents(file) == bytes }
  }

  archive.overwrite(overwritten, new_bytes)
  for _ in 0..steps[0] { _ = archive.step() }
  read_after_losses(archive, file, lost, [steps[1], steps[2]])
}

fn lose_and_go_on(edit archive: Archive, lost: Drive, steps: Size) {
  claim every file: FileId {
    if (old archive).contents(file) is some(bytes) { archive.contents(file) == bytes }
  }

  claim every file: FileId {
    archive.has_given_up(file) == (old archive).has_given_up(file)
  }

  claim every drive: Drive {
    if archive.is_missing(drive) { drive == lost or (old archive).is_missing(drive) }
  }

  archive.lose_drive(lost) catch _ {}
  for _ in 0..steps { _ = archive.step() }
}
