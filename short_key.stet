// Keys that fit in one register, and so take half the work to compare and move. Like a SortKey, a
// short key has a time above a slot. But its slot has only the bits that this merge needs, and its
// time is counted from the merge's earliest. For 4,000 cameras with batches of 32, that leaves room
// for 2^47 ticks, which is four years of microseconds.

import ./sort_key { SortKey }

pub type ShortKey = u64

// As with a SortKey, this loses to every real key.
pub const exhausted: ShortKey = 0xffff_ffff_ffff_ffff

pub type SlotBits = Int where 1 <= it < 64

// Says how one merge packs its keys. They can hold the times from `earliest` to `latest`.
pub type KeyFormat { earliest: Int, pub readonly latest: Int, slot_bits: SlotBits, slot_mask: Int }

pub fn KeyFormat.new(earliest: Int, slot_bits: SlotBits) -> KeyFormat {
  // The highest count isn't used, since with the last slot it would be `exhausted`.
  longest_span = Int(exhausted >> slot_bits) - 1
  latest = earliest.checked_add(longest_span) else Int.max_value()
  KeyFormat { earliest, latest, slot_bits, slot_mask: Int((u64(1) << slot_bits) - 1) }
}

pub fn KeyFormat.pack(self, time: Int, slot: Size) -> ShortKey {
  require @earliest <= time <= @latest, slot <= @slot_mask

  (u64(time - @earliest) << @slot_bits) + u64(slot)
}

pub fn KeyFormat.slot_of(self, key: ShortKey) -> Int { Int.wrap(key) & @slot_mask }

// Returns none if the key's time is out of range.
pub fn KeyFormat.shorten(self, key: SortKey) -> ShortKey? {
  if key == sort_key.exhausted { return exhausted }
  time = sort_key.time_of(key)
  if @earliest <= time <= @latest { @pack(time, sort_key.slot_of(key)) } else { none }
}

pub fn KeyFormat.lengthen(self, key: ShortKey) -> SortKey {
  if key == exhausted { return sort_key.exhausted }
  sort_key.pack(@earliest + Int(key >> @slot_bits), @slot_of(key))
}
