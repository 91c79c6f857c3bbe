// Where each stream's sightings are in the buffers.

part of buffers

spec fn has_place(history: History, stream: Int, offset_bits: OffsetBits) -> Bool {
  history.start == stream << offset_bits and history.end == history.start + (1 << offset_bits)
}

spec fn is_buffered(history: History, slots: [Sighting]) -> Bool {
  0 <= history.taken <= history.read.size
    and 0 <= history.start <= history.slot_at(history.taken)
    and history.end <= slots.size
    and (not history.has_ended or history.taken == history.read.size)
    and every index in history.taken..history.read.size {
      slots[history.slot_at(index)] == history.read[index]
    }
}

proof fn slot_is_in_its_stream<S: Owned>(buffers: Buffers<S>, slot: Size) {
  spec history = buffers.history(buffers.stream_of(slot))
  claim buffers.ends_batch(slot) == ((slot + 1) % (1 << buffers.offset_bits) == 0)
  claim if buffers.stream_of(slot) < buffers.stream_count() {
    history.start <= slot < history.end and buffers.ends_batch(slot) == (slot + 1 == history.end)
  }
}

// The buffers don't overlap, and they're in camera order.
pub proof fn buffers_are_apart<S: Owned>(buffers: Buffers<S>, stream: Int) {
  require 0 <= stream < buffers.stream_count()
  claim every earlier in 0..stream {
    buffers.history(earlier).end <= buffers.history(stream).start
  }

  claim every later in stream + 1..buffers.stream_count() {
    buffers.history(stream).end <= buffers.history(later).start
  }
}

pub proof fn next_slot_has_next_sighting<S: Owned>(buffers: Buffers<S>, stream: Int, slot: Size) {
  spec history = buffers.history(stream)

  require is_next_slot(history, slot)

  claim buffers.stream_of(slot) == stream
    and history.start <= slot < history.end <= buffers.slots.size
  claim buffers.slots[slot] == history.read[history.taken]
}
