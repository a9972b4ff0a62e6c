test "the last two drives hold the parity" {
  layout = Layout([4, 0, 7, 2, 1])
  expect layout.width() == 3
  expect layout.data_drives() == [4, 0, 7] and layout.parity_drives() == [2, 1]
}

test "a layout that two losses could break is refused" {
  expect Layout([4, 0, 7, 4]) fails :shared_drive(4)
  expect Layout([0, 1]) fails :bad_width(0)
  expect Layout(List.filled_by(257, drive => Drive(drive))).width() == 255
  expect Layout(List.filled_by(258, drive => Drive(drive))) fails :bad_width(256)
}

test "a refusal says what's wrong with the layout" {
  expect Layout([4, 0, 7, 4]) fails refusal
    and "{refusal}" == "drive 4 would hold two shards of one stripe"
  expect Layout([0, 1]) fails refusal
    and "{refusal}" == "a stripe needs 1 to 255 data shards, and not 0"
}
