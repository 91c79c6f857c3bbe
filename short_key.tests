fn KeyFormat.latest(self) -> Int { @earliest + Int(@max_ticks) }

test "the first and last times and slots survive shortening, and beat the sentinel" {
  earliest = each(Int.min_value(), -1, 0, Int.max_value() - 1, Int.max_value())
  slot_bits: SlotBits = each(1, 4, 17, 56)
  format = KeyFormat.new(earliest, slot_bits)
  key = sort_key.pack(each(earliest, format.latest()), each(0, (1 << slot_bits) - 1))
  short = format.shorten(key) else panic("it should fit")
  expect short < exhausted and format.lengthen(short) == key
}

test "a time outside the range isn't shortened" {
  format = KeyFormat.new(-5, 17)
  expect format.latest() == -5 + (1 << 47) - 2
  time = each(Int.min_value(), -6, format.latest() + 1, Int.max_value())
  expect format.shorten(sort_key.pack(time, 0)) is none
}

test "the two sentinels stand for each other" {
  format = KeyFormat.new(0, 17)
  expect format.shorten(sort_key.exhausted) == exhausted
  expect format.lengthen(exhausted) == sort_key.exhausted
}

fn key_of(format: KeyFormat, time: Int, slot: Size) -> ShortKey {
  format.pack(time, slot) else panic("it should fit")
}

test "time comes first, and the slot only settles a tie" {
  format = KeyFormat.new(-1, 17)
  expect key_of(format, -1, (1 << 17) - 1) < key_of(format, 0, 0)
  expect key_of(format, 7, 0) < key_of(format, 7, 1)
}
