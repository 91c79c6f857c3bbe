// Reads each stream through a small buffer, which is refilled with a batch once it's empty.

import ./timeline { BatchSize, Sighting, Source }

// All the buffers are in `slots`, end to end. It's allocated once, and never grows.
//
// A buffer has `1 << offset_bits` slots, so a slot's number is its stream's number followed by an
// offset. A batch always ends at its buffer's last slot. So a slot's number also says whether more
// of the batch follows, and a stream needs no cursor.
pub type Buffers<S: Source + Owned> {
  sources: List<S>,
  pub readonly slots: List<Sighting>,
  batch_size: BatchSize,
  pub readonly offset_bits: OffsetBits,
  last_offset: Int,
}

pub type OffsetBits = Int where 0 <= it < 64

const slots_per_cache_line = 4

pub fn Buffers.new(take sources: List<S>, batch_size: BatchSize) -> Buffers<S> {
  offset_bits = u64(batch_size - 1).bit_width()
  last_offset = Int((u64(1) << offset_bits) - 1)
  blank = Sighting { time: 0, photo: 0, species: 0, animals: 0 }
  slots = List.filled(sources.size << offset_bits, blank)
  Buffers { sources, slots, batch_size, offset_bits, last_offset }
}

pub fn Buffers.stream_count(self) -> Size { @sources.size }

pub fn Buffers.stream_of(self, slot: Size) -> Size { slot >> @offset_bits }

fn Buffers.ends_batch(self, slot: Size) -> Bool { slot & @last_offset == @last_offset }

// Returns the time of the stream's sighting after the one in `slot`, unless it's in the next batch
// or runs backwards. Thousands of buffers and sources are too many for the processor to follow, so
// this also asks early for the memory that the stream will need next.
pub inline fn Buffers.peek_time_after(self, slot: Size) -> Int? {
  if @ends_batch(slot) {
    @sources.prefetch(@stream_of(slot))
    for line in 1..8 { @slots.prefetch(slot - line * slots_per_cache_line) }
    return none
  }

  @slots.prefetch(slot + slots_per_cache_line)
  time = @slots[slot + 1].time
  if time >= @slots[slot].time { time } else { none }
}

// Returns the slot of the stream's sighting after the one in `slot`, or none if the stream has
// ended. It may overwrite the buffer, but it can be called again after a failure.
pub fn Buffers.slot_after(edit self, slot: Size) -> Size? fails S.Failure {
  if @ends_batch(slot) { @refill(@stream_of(slot)) } else { slot + 1 }
}

// Reads a stream's next batch, and returns its first slot, or none if the stream has ended.
pub fn Buffers.refill(edit self, stream: Size) -> Size? fails S.Failure {
  end = (stream + 1) << @offset_bits
  edit batch = @slots[end - @batch_size..end]
  count = @sources[stream].read_batch(edit batch)

  // To believe this count would be to hand out another stream's sightings as this one's.
  if count > batch.size {
    panic("a source reported more sightings than its batch can hold")
  }

  if count == 0 { return none }
  if count < batch.size { batch.copy_items(0, batch.size - count, count) }
  end - count
}
