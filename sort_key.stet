// The keys that the loser tree compares. A key is one 128-bit number, with a sighting's time in its
// high half and its slot in the buffers in its low half. A slot's number begins with its stream's
// number. So one comparison orders two sightings by time and settles a tie in favor of the earlier
// stream, which is what makes the merge stable.

must not panic

pub type SortKey = i128

// The key of a stream that has run out. Its high half is the largest time, but its low half is
// above every slot, so no time has to be set aside for it.
pub const exhausted: SortKey = 0x7fff_ffff_ffff_ffff_ffff_ffff_ffff_ffff

pub fn pack(time: Int, slot: Size) -> SortKey {
  claim result < exhausted
  claim time_of(result) == time and slot_of(result) == slot

  (i128(time) << 64) + slot
}

pub fn time_of(key: SortKey) -> Int { Int(key >> 64) }

pub fn slot_of(key: SortKey) -> Int { Int.wrap(key) }
