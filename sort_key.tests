test "the extreme times and slots survive packing, and beat the sentinel" {
  time = each(Int.min_value(), -1, 0, Int.max_value())
  slot: Size = each(0, 3999, 1 << 56)
  key = pack(time, slot)
  expect time_of(key) == time and slot_of(key) == slot
  expect key < exhausted
}

test "time comes first, and the slot only settles a tie" {
  expect pack(-1, 3999) < pack(0, 0)
  expect pack(7, 0) < pack(7, 1)
}
