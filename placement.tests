// None stands for a lost drive.
fn loads_of(shards: [Int?]) -> Loads {
  Loads { drives: shards.map(count => Load { shards: count else 0, is_lost: count is none }) }
}

fn even_loads(drive_count: Size) -> Loads { Loads { drives: List.filled(drive_count, Load {}) } }

test "the emptiest drive is neither lost nor taken" {
  loads = loads_of([5, none, 2, 3, 3])
  expect loads.emptiest([]) == 2 and loads.emptiest([2]) == 3
  expect loads.emptiest([0, 2, 3, 4]) is none
}

test "stripes on different drives merge where they are" {
  expect merged_layout([0, 1, 4, 5], [2, 3, 6, 7], even_loads(9)).drives == [0, 1, 4, 5, 2, 3]
}

test "parity stays on the emptiest of its old drives" {
  loads = loads_of([1, 1, 9, 4, 2, 8, 0])
  expect merged_layout([0, 1], [2, 3, 4, 5], loads).drives == [0, 1, 4, 3]
}

test "parity gives way to data" {
  expect merged_layout([0, 1, 2, 3], [2, 3, 0, 1], even_loads(6)).drives == [0, 1, 2, 3, 4, 5]
}

test "of the data shards on one drive, all but the first move" {
  loads = loads_of([3, 3, 3, none, 2, 1])
  expect merged_layout([0, 0, 0], [1, 2, 1, 2, 1, 2], loads).drives == [0, 5, 4, 1, 2]
}

test "a shard doesn't move to a drive that a later one is on" {
  loads = loads_of([2, 0, 2, 2, 2])
  expect merged_layout([0, 0, 1], [2, 3, 2, 3], loads).drives == [0, 4, 1, 2, 3]
}

test "a new stripe goes on the emptiest drives, and its parity takes turns" {
  loads = loads_of([9, 1, none, 2, 3])
  expect new_layout(1, 0, loads).drives == [1, 3, 4] and new_layout(1, 4, loads).drives == [3, 4, 1]
}
