// The keys that the loser tree compares. A key is one 128-bit number, with a sighting's time in its
// high half and the stream's number in its low half. So one comparison orders two sightings by time
// and settles a tie in favor of the earlier stream, which is what makes the merge stable.

must not panic

pub type SortKey = i128

// The key of a stream that has run out. Its high half is the largest time, but its low half is
// above every stream number, so no time has to be set aside for it.
pub const exhausted: SortKey = 0x7fff_ffff_ffff_ffff_ffff_ffff_ffff_ffff

pub fn pack(time: Int, stream: Size) -> SortKey {
  claim result < exhausted
  claim time_of(result) == time and stream_of(result) == stream

  (i128(time) << 64) + stream
}

pub fn time_of(key: SortKey) -> Int { Int(key >> 64) }

pub fn stream_of(key: SortKey) -> Int { Int.wrap(key) }

pub proof fn keys_order_by_time_then_stream(
  time_a: Int,
  stream_a: Size,
  time_b: Int,
  stream_b: Size,
) {
  claim (pack(time_a, stream_a) < pack(time_b, stream_b))
    == (time_a < time_b or (time_a == time_b and stream_a < stream_b))
}
