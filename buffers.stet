// Reads each stream through a small buffer, which is refilled with a batch once it's empty.

import ./timeline { BatchSize, Sighting, Source }

// A stream's unread sightings are `slots[next..end]`.
type Cursor { next: Size, end: Size }

// All the buffers are in `slots`, end to end. It's allocated once, and never grows.
pub type Buffers<S: Source + Owned> {
  sources: List<S>,
  cursors: List<Cursor>,
  slots: List<Sighting>,
  batch_size: BatchSize,
}

pub fn Buffers.new(take sources: List<S>, batch_size: BatchSize) -> Buffers<S> {
  cursors = List.filled(sources.size, Cursor { next: 0, end: 0 })
  blank = Sighting { time: 0, photo: 0, species: 0, animals: 0 }
  slots = List.filled(sources.size * batch_size, blank)
  Buffers { sources, cursors, slots, batch_size }
}

pub fn Buffers.stream_count(self) -> Size { @sources.size }

// Returns a stream's next sighting, or none if the stream has ended. It consumes
// nothing, so it can be called again after a failure.
pub fn Buffers.peek(edit self, stream: Int) -> Sighting? fails S.Failure {
  if @cursors[stream].next == @cursors[stream].end and @refill(stream) == 0 { return none }
  @slots[@cursors[stream].next]
}

// Consumes the sighting that `peek` found.
pub fn Buffers.pop(edit self, stream: Int) -> Sighting {
  edit cursor = @cursors[stream]
  if cursor.next == cursor.end { panic("a stream was popped with nothing in its buffer") }
  cursor.next += 1

  // Thousands of buffers are too many for the processor to follow, so ask early for the sighting
  // that the stream's next win will need.
  @slots.prefetch(cursor.next + 1)
  @slots[cursor.next - 1]
}

// Returns the size of the batch. If the source fails, the buffer stays empty.
fn Buffers.refill(edit self, stream: Int) -> Size fails S.Failure {
  start = stream * @batch_size
  count = @sources[stream].read_batch(edit @slots[start..start + @batch_size])

  // To believe this count would be to hand out the next stream's sightings as this one's.
  if count > @batch_size {
    panic("a source reported more sightings than its batch can hold")
  }

  @cursors[stream] = Cursor { next: start, end: start + count }
  count
}
