import sim
import tasks
import ./tests/helpers { source_of }

test "streams that are read in turn keep their own sightings across refills" {
  batch_size: BatchSize = each(1..=6)
  var buffers = Buffers.new([source_of([1, 2, 3, 4]), source_of([5, 6, 7, 8])], batch_size)
  var slots = [buffers.refill(0), buffers.refill(1)]
  for step in 0..4 {
    for stream in 0..2 {
      slot = slots[stream] else panic("it ended early")
      expect buffers.slots[slot].time == 1 + 4 * stream + step
      expect buffers.stream_of(slot) == stream
      slots[stream] = buffers.slot_after(slot)
    }
  }

  expect slots[0] is none and slots[1] is none
}

test "a short batch ends where a full one would" {
  var buffers = Buffers.new([source_of([]), source_of([1, 2])], 3)
  expect buffers.refill(0) is none and buffers.refill(1) == 6
  expect buffers.slots[6].time == 1 and not buffers.ends_batch(6)
  expect buffers.slots[7].time == 2 and buffers.ends_batch(7)
}

test "peeking stops at a step back, and at the end of a batch" {
  var buffers = Buffers.new([source_of([1, 1, 0, 2, 3])], 4)
  expect buffers.refill(0) == 0
  expect buffers.peek_time_after(0) == 1 and buffers.peek_time_after(1) is none
  expect buffers.peek_time_after(2) == 2 and buffers.peek_time_after(3) is none
}

type Boastful {}

Boastful is Source {
  fn read_batch(edit self, edit batch: [Sighting]) -> Size fails nothing { batch.size + 1 }
}

test "a source can't claim more sightings than its batch holds" {
  sim.allow_panics(1)
  expect tasks.isolated(() => {
    var buffers = Buffers.new([Boastful {}, Boastful {}], 4)
    buffers.refill(0)
  }) fails tasks.StopReport { .. }
}
