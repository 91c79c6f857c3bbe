// Keys that fit in one register, and so take half the work to compare and move. Like a SortKey, a
// short key has a time above a slot. But its slot has only the bits that this merge needs, and its
// time is counted from the merge's earliest. For 4,000 cameras with batches of 32, that leaves room
// for 2^47 ticks, which is four years of microseconds.

import ./sort_key { SortKey }

pub type ShortKey = u64

// As with a SortKey, this loses to every real key.
pub const exhausted: ShortKey = 0xffff_ffff_ffff_ffff

// No list has more than 2^56 items.
pub type SlotBits = Int where 1 <= it <= 56

// Says how one merge packs its keys. They can hold the times up to `max_ticks` after `earliest`.
pub type KeyFormat {
  earliest: Int,
  max_ticks: u64,
  pub readonly slot_bits: SlotBits,
  slot_mask: Size,
}
  where max_ticks < exhausted >> slot_bits,
    slot_mask == (1 << slot_bits) - 1,
    i128(earliest) + max_ticks <= Int.max_value()

pub fn KeyFormat.new(earliest: Int, slot_bits: SlotBits) -> KeyFormat {
  // The highest count isn't used, since with the last slot it would be `exhausted`.
  max_ticks = min(i128(exhausted >> slot_bits) - 1, i128(Int.max_value()) - earliest)
  KeyFormat { earliest, max_ticks: u64(max_ticks), slot_bits, slot_mask: (1 << slot_bits) - 1 }
}

// True of `exhausted`, and of whatever `pack` returns.
pub spec fn KeyFormat.is_key(self, key: ShortKey) -> Bool {
  key == exhausted or key >> @slot_bits <= @max_ticks
}

// Returns none if the time is out of range.
pub inline fn KeyFormat.pack(self, time: Int, slot: Size) -> ShortKey? {
  proved require slot <= @slot_mask
  claim (result is not none) == (@earliest <= time <= @earliest + @max_ticks)
  claim if result is some(key) {
    key < exhausted and @is_key(key) and @lengthen(key) == sort_key.pack(time, slot)
  }

  // A time before the earliest wraps around to more than `max_ticks`, so one test covers both ends.
  ticks = u64.wrap(time -% @earliest)
  if ticks <= @max_ticks { (ticks << @slot_bits) | u64(slot) } else { none }
}

pub fn KeyFormat.slot_of(self, key: ShortKey) -> Size { Int(key & u64(@slot_mask)) }

pub fn KeyFormat.shorten(self, key: SortKey) -> ShortKey? {
  proved require key == sort_key.exhausted or 0 <= sort_key.slot_of(key) <= @slot_mask
  claim if result is some(short) { @is_key(short) and @lengthen(short) == key }

  if key == sort_key.exhausted { return exhausted }
  @pack(sort_key.time_of(key), sort_key.slot_of(key))
}

// The only key past `max_ticks` is `exhausted`. Testing for all such numbers keeps any two in
// order.
pub fn KeyFormat.lengthen(self, key: ShortKey) -> SortKey {
  claim never panics
  claim if @is_key(key) { (result == sort_key.exhausted) == (key == exhausted) }
  claim result == sort_key.exhausted or sort_key.slot_of(result) == @slot_of(key)

  ticks = key >> @slot_bits
  if ticks > @max_ticks { return sort_key.exhausted }
  sort_key.pack(@earliest + Int(ticks), @slot_of(key))
}

pub proof fn lengthening_keeps_order(format: KeyFormat, a: ShortKey, b: ShortKey) {
  claim if a <= b { format.lengthen(a) <= format.lengthen(b) }
  claim if b <= a { format.lengthen(b) <= format.lengthen(a) }
  claim if format.is_key(a) and format.is_key(b) {
    (format.lengthen(a) == format.lengthen(b)) == (a == b)
  }

  ticks_come_first(format, a, b)
  ticks_come_first(format, b, a)
}

proof fn ticks_come_first(format: KeyFormat, a: ShortKey, b: ShortKey) {
  spec ticks_a = a >> format.slot_bits
  spec ticks_b = b >> format.slot_bits
  claim (a < b)
    == (ticks_a < ticks_b or (ticks_a == ticks_b and format.slot_of(a) < format.slot_of(b)))
}

pub proof fn sentinel_ends_a_batch(format: KeyFormat, offset_bits: Int) {
  require 0 <= offset_bits <= format.slot_bits
  claim (format.slot_of(exhausted) + 1) % (1 << offset_bits) == 0
}

pub proof fn slot_fits(format: KeyFormat, key: ShortKey, offset_bits: Int) {
  require 0 <= offset_bits <= format.slot_bits
  claim format.slot_of(key) >> offset_bits < 1 << (format.slot_bits - offset_bits)
}
