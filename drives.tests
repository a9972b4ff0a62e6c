test "reads are counted by the kind of shard" {
  var drives = Drives(2)
  shard = drives.write(0, :data_shard, [1, 2, 3])
  parity = drives.write(0, :parity_shard, [4, 5])
  expect drives.read(shard).value == [1, 2, 3] and drives.read(parity).value == [4, 5]
  expect drives.traffic == Traffic { data_read: 3, parity_read: 2, written: 5 }
}

test "a lost drive takes its shards with it" {
  var drives = Drives(2)
  gone = drives.write(0, :data_shard, [1])
  kept = drives.write(1, :data_shard, [2])
  drives.lose(0)
  expect not drives.is_working(0) and drives.is_working(1) and not drives.is_working(2)
  drives.delete(gone)
  expect drives.shard_count() == 1 and drives.traffic.deleted == 0
  drives.delete(kept)
  expect drives.shard_count() == 0 and drives.traffic.deleted == 1
  expect drives.add() == 2 and drives.is_working(2)
}

test "a shard is rewritten in place, and its neighbor is left alone" {
  var drives = Drives(1)
  shard = drives.write(0, :data_shard, [1, 2])
  neighbor = drives.write(0, :data_shard, [3, 4])
  drives.rewrite(shard, [5, 6])
  expect drives.shard_count() == 2 and drives.traffic == Traffic { written: 6, deleted: 2 }
  expect drives.read(shard).value == [5, 6] and drives.read(neighbor).value == [3, 4]
}
