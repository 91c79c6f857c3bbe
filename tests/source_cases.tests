// Worked examples of sources that a caller might write, through the names that a caller has.

import ./helpers { source_of, written }
import timeline {
  BatchSize, Entry, ListSource, Merger, RanBackwards, Salvage, Sighting, Source, SpanMerger,
}

data Offered { room: Int }

// Fails with the size of the batch that it's offered.
data Measurer {}

Measurer is Source {
  fn read_batch(edit self, edit batch: [Sighting]) -> Size fails Offered {
    fail Offered { room: batch.size }
  }
}

test "a source is offered room for 32 if no batch size is given" {
  expect Merger.new([Measurer {}]).list() fails Offered { room: 32 }
  expect SpanMerger.new([Measurer {}]).list() fails Offered { room: 32 }
  expect Salvage.new([Measurer {}]).list() fails Offered { room: 32 }
}

test "a source is offered room for just the batch size, though its buffer is rounded up" {
  expect Salvage.new([Measurer {}], batch_size: 5).list() fails Offered { room: 5 }
}

data InnerStepBack { camera: Int }

// Delivers another merger's timeline, one sighting to a read.
type Relay { inner: Merger<ListSource> }

Relay is Source {
  fn read_batch(edit self, edit batch: [Sighting]) -> Size fails InnerStepBack {
    next = @inner.next() catch step { fail InnerStepBack { camera: step.camera } }
    entry = next else return 0
    batch[0] = entry.sighting
    1
  }
}

fn relay_of(times: List<List<Int>>, batch_size: BatchSize) -> Relay {
  Relay { inner: Merger.new(times.map(source_of), batch_size) }
}

test "an inner merger's step back is a failed read of the source that wraps it" {
  batch_size = each(1, 2, 32)
  relays: List<Relay> = [
    relay_of([[15, 35]], batch_size),
    relay_of([[10], [20], [30, 25]], batch_size),
  ]
  var merger = Merger.new(relays, batch_size), entries = List<Entry>()
  for _ in 0..4 { entries.push(merger.next() else panic("it ended early")) }
  expect written(entries) == "1:10 0:15 1:20 1:30"
  for _ in 0..2 {
    expect merger.next() fails InnerStepBack { camera: 2 }
    expect merger.failed_camera() == 1
  }
}
