test "the extreme times and streams survive packing, and beat the sentinel" {
  time = each(Int.min_value(), -1, 0, Int.max_value())
  stream: Size = each(0, 3999, 1 << 56)
  key = pack(time, stream)
  expect time_of(key) == time and stream_of(key) == stream
  expect key < exhausted
}

test "time comes first, and the stream only settles a tie" {
  expect pack(-1, 3999) < pack(0, 0)
  expect pack(7, 0) < pack(7, 1)
}
