// Reads each stream through a small buffer, which is refilled with a batch once it's empty.

part proofs/buffers

import ./proofs/history { History }
import ./sighting { Entry, Sighting }
import ./source { BatchSize, Source, default_batch_size }

// All the buffers are in `slots`, end to end. It's allocated once, and never grows.
//
// A buffer has `1 << offset_bits` slots, so a slot's number is its stream's number followed by an
// offset. A batch always ends at its buffer's last slot. So a slot's number also says whether more
// of the batch follows, and a stream needs no cursor.
pub type Buffers<S: Owned> {
  sources: List<S>,
  pub readonly slots: List<Sighting>,
  batch_size: BatchSize,
  pub readonly offset_bits: OffsetBits,
  last_offset: Int,

  // The stream that was read last, if that read failed.
  pub readonly failed_stream: Size? = none,
  histories: ProofOnly<List<History>>,
}
  claim @last_offset == (1 << @offset_bits) - 1 and @batch_size <= 1 << @offset_bits
  claim @slots.size == @sources.size << @offset_bits and @histories.size == @sources.size
  claim every stream in 0..@histories.size { has_place(@histories[stream], stream, @offset_bits) }

  // Whatever a source has delivered is in its own buffer until it's handed out.
  claim every stream in 0..@histories.size { is_buffered(@histories[stream], @slots) }

  // A stream whose read failed has nothing waiting, so nothing is lost if it's cut short.
  claim if @failed_stream is some(stream) {
    history = @history(stream)
    history.taken == history.read.size and not history.has_ended
  }

// A stream that doesn't exist counts as an empty one that has ended.
pub spec fn Buffers.history(self, stream: Int) -> History {
  @histories.get(stream) else History { has_ended: true }
}

// What was read from a stream and what's still to come, if its source can say.
pub spec fn Buffers.whole_stream<S: Source + Owned>(self, stream: Int) -> List<Sighting>? {
  history = @history(stream)
  if history.has_ended { return history.read }
  history.read + try (try @sources.get(stream)).unread_sightings()
}

pub spec fn Buffers.has_same_streams<S: Source + Owned>(self, before: Buffers<S>) -> Bool {
  every stream: Int {
    if before.whole_stream(stream) is some(whole) { @whole_stream(stream) == whole }
  }
}

// The buffers are as they were `before`, except for one stream's history.
pub spec fn Buffers.differs_only_in(self, stream: Int, before: Buffers<S>) -> Bool {
  @stream_count() == before.stream_count()
    and @offset_bits == before.offset_bits
    and every other: Int { other == stream or @history(other) == before.history(other) }
}

// True if `slot` has a sighting that was read and hasn't been handed out.
pub spec fn Buffers.is_waiting(self, slot: Size) -> Bool {
  history = @history(@stream_of(slot))
  history.slot_at(history.taken) <= slot < history.end
}

pub type OffsetBits = Int where 0 <= it < 64

const slots_per_cache_line = 4
const lines_per_default_batch = default_batch_size / slots_per_cache_line

pub fn Buffers.new<S: Source + Owned>(take sources: List<S>, batch_size: BatchSize) -> Buffers<S> {
  claim result.stream_count() == sources.size and result.failed_stream is none
  claim every stream in 0..sources.size {
    result.whole_stream(stream) == sources[stream].unread_sightings()
  }

  claim every stream in 0..sources.size {
    history = result.history(stream)
    history.read.is_empty() and history.taken == 0 and not history.has_ended
  }

  offset_bits = u64(batch_size - 1).bit_width()
  last_offset = Int((u64(1) << offset_bits) - 1)
  blank = Sighting { time: 0, photo: 0, species: 0, animals: 0 }
  slots = List.filled(sources.size << offset_bits, blank)
  spec histories = range_list(0, sources.size)
    .map(stream => History { start: stream << offset_bits, end: (stream + 1) << offset_bits })
  Buffers { sources, slots, batch_size, offset_bits, last_offset, histories: proof_only(histories) }
}

pub fn Buffers.stream_count(self) -> Size { @sources.size }

pub fn Buffers.stream_of(self, slot: Size) -> Size { slot >> @offset_bits }

fn Buffers.ends_batch(self, slot: Size) -> Bool { slot & @last_offset == @last_offset }

// Returns the time of the stream's sighting after the one in `slot`, unless it's in the next batch
// or runs backwards. Thousands of buffers and sources are too many for the processor to follow, so
// this also asks early for the memory that the stream will need next.
pub inline fn Buffers.peek_time_after(self, slot: Size) -> Int? {
  claim if (slot + 1) % (1 << @offset_bits) == 0 { result is none }
  claim if @is_waiting(slot) and result is some(time) {
    history = @history(@stream_of(slot))
    index = slot - history.slot_at(0)
    slot + 1 < history.end and time == history.time_at(index + 1) and time >= history.time_at(index)
  }

  proof slot_is_in_its_stream(self, slot)
  if @ends_batch(slot) {
    @sources.prefetch(@stream_of(slot))

    // The refill will write over the whole batch. That ends at `slot`, whose line is in the cache
    // already, so this asks for the lines before it. A fixed count lets the loop be unrolled.
    for line in 1..lines_per_default_batch { @slots.prefetch(slot - line * slots_per_cache_line) }
    return none
  }

  @slots.prefetch(slot + slots_per_cache_line)
  time = @slots[slot + 1].time
  if time >= @slots[slot].time { time } else { none }
}

// Returns the slot of the stream's sighting after the one in `slot`, or none if the stream has
// ended. It may overwrite the buffer, but it can be called again after a failure.
pub fn Buffers.slot_after<S: Source + Owned>(edit self, slot: Size) -> Size? fails S.Failure {
  spec stream = (old self).stream_of(slot)
  spec before = (old self).history(stream)
  proved require not before.has_ended and slot == before.slot_at(before.taken - 1)
  claim @differs_only_in(stream, old self) and @history(stream).continues(before)
  claim @history(stream).taken == before.taken and @has_same_streams(old self)
  claim if succeeds { is_next_slot(@history(stream), result) } else { @history(stream) == before }
  claim if old @failed_stream is none or old @failed_stream == stream {
    if fails { @failed_stream == stream } else { @failed_stream is none }
  }

  proof slot_is_in_its_stream(self, slot)
  if @ends_batch(slot) { @refill(@stream_of(slot)) } else { slot + 1 }
}

// True if `slot` is where the stream's next sighting is, or is none and there are no more.
pub spec fn is_next_slot(history: History, slot: Size?) -> Bool {
  match slot {
    some(next) => history.taken < history.read.size and next == history.slot_at(history.taken)
    none => history.has_ended
  }
}

// Reads a stream's next batch, and returns its first slot, or none if the stream has ended.
pub fn Buffers.refill<S: Source + Owned>(edit self, stream: Size) -> Size? fails S.Failure {
  spec before = (old self).history(stream)

  // A source is only read when its buffer is empty, and never after its end.
  proved require before.taken == before.read.size and not before.has_ended
  claim @differs_only_in(stream, old self) and @history(stream).continues(before)
  claim @history(stream).taken == before.taken and @has_same_streams(old self)
  claim if succeeds { is_next_slot(@history(stream), result) } else { @history(stream) == before }
  claim if fails { @failed_stream == stream } else { @failed_stream is none }

  // Whatever the source writes, even if it then fails, no other stream's sightings are touched.
  proof buffers_are_apart(self, stream)
  end = (stream + 1) << @offset_bits
  edit batch = @slots[end - @batch_size..end]
  @failed_stream = stream
  count = @sources[stream].read_batch(edit batch)
  @failed_stream = none
  if count > batch.size { refuse_count() }

  spec after = History { ..before, read: before.read + batch[..count], has_ended: count == 0 }
  @histories = proof_only(@histories.with_item_at(stream, after))
  if count == 0 { return none }
  if count < batch.size { batch.copy_items(0, batch.size - count, count) }
  end - count
}

// Ends a stream whose read has just failed, at what it had delivered. It can't be refilled again.
pub fn Buffers.cut_short<S: Source + Owned>(edit self, stream: Size) {
  spec before = (old self).history(stream)
  proved require @failed_stream == stream
  claim @differs_only_in(stream, old self) and @failed_stream is none
  claim @history(stream) == History { ..before, has_ended: true }
  claim every other: Int {
    other == stream or @whole_stream(other) == (old self).whole_stream(other)
  }

  @failed_stream = none
  @histories = proof_only(@histories.with_item_at(stream, History { ..before, has_ended: true }))
}

// To believe such a count would be to hand out another stream's sightings as this one's.
pub fn refuse_count() -> never {
  panic("a source reported more sightings than its batch can hold")
}

// Returns the entry for the sighting in `slot`, which has to be its stream's next.
pub inline fn Buffers.hand_out<S: Source + Owned>(edit self, slot: Size) -> Entry {
  spec stream = (old self).stream_of(slot)
  spec before = (old self).history(stream)
  proved require is_next_slot(before, slot)
  claim result.camera == stream and before.read.get(before.taken) == result.sighting
  claim @differs_only_in(stream, old self) and @has_same_streams(old self)
  claim @history(stream) == History { ..before, taken: before.taken + 1 }
  claim @failed_stream == old @failed_stream

  entry = Entry { camera: @stream_of(slot), sighting: @slots[slot] }
  @histories =
    proof_only(@histories.with_item_at(stream, History { ..before, taken: before.taken + 1 }))
  entry
}
