test "the last two drives hold the parity" {
  layout = Layout([4, 0, 7, 2, 1])
  expect layout.width() == 3
  expect layout.data_drives() == [4, 0, 7] and layout.parity_drives() == [2, 1]
}

test "a layout that two losses could break is refused" {
  expect Layout([4, 0, 7, 4]) fails :shared_drive(4)
  expect Layout([0, 1]) fails :bad_width(0)
  expect Layout(List.filled_by(257, drive => Drive(drive))).width() == 255
  expect Layout(List.filled_by(258, drive => Drive(drive))) fails :bad_width(256)
}
