import sim
import tasks
import ./timeline { ListSource }

fn source_of(times: [Int]) -> ListSource {
  ListSource.new(times.map(time => Sighting { time, photo: 0, species: 0, animals: 0 }))
}

test "streams that are read in turn keep their own sightings across refills" {
  batch_size: BatchSize = each(1..=6)
  var buffers = Buffers.new([source_of([1, 2, 3, 4]), source_of([5, 6, 7, 8])], batch_size)
  for step in 0..4 {
    expect buffers.peek(0)?.time == 1 + step and buffers.peek(1)?.time == 5 + step
    expect buffers.pop(0).time == 1 + step and buffers.pop(1).time == 5 + step
  }

  expect buffers.peek(0) is none and buffers.peek(1) is none
}

test "peeking consumes nothing" {
  var buffers = Buffers.new([source_of([]), source_of([1, 2])], 1)
  expect buffers.peek(0) is none
  expect buffers.peek(1)?.time == 1 and buffers.peek(1)?.time == 1
}

type Boastful {}

Boastful is Source {
  fn read_batch(edit self, edit batch: [Sighting]) -> Size fails nothing { batch.size + 1 }
}

test "a source can't claim more sightings than its batch holds" {
  sim.allow_panics(1)
  expect tasks.isolated(() => {
    var buffers = Buffers.new([Boastful {}, Boastful {}], 4)
    buffers.peek(0)
  }) fails tasks.StopReport { .. }
}
