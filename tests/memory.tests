// The memory that each kind of merge takes, which mustn't depend on the streams' length.

import sim
import timeline { BatchSize, Correction, Merger, Salvage, Sighting, Source, SpanMerger }

// Makes up its sightings, so that all the memory that a merge of these takes is the merger's.
type Ticker { left: Size, gap: Int, time: Int = 0 }

Ticker is Source {
  fn read_batch(edit self, edit batch: [Sighting]) -> Size fails nothing {
    count = min(batch.size, @left)
    for edit sighting in batch[..count] {
      sighting = Sighting { time: @time, photo: 0, species: 0, animals: 0 }
      @time += @gap
    }

    @left -= count
    count
  }
}

fn bytes_to_merge(cameras: Size, source: Ticker, batch_size: BatchSize) -> Int {
  var count = 0
  bytes = sim.bytes_allocated(() => {
    count = Merger.new(List.filled(cameras, source), batch_size).count()
  })

  expect count == cameras * source.left
  bytes
}

test "a whole merge takes the same memory, however long its streams are" {
  (cameras, batch_size) = each((1, 1), (17, 5), (300, 32))
  gap = each(1, 1 << 54)
  short = bytes_to_merge(cameras, Ticker { left: 1, gap }, batch_size)
  expect bytes_to_merge(cameras, Ticker { left: 400, gap }, batch_size) == short
}

test "four thousand cameras take 2 MB for their buffers, and little else" {
  (sources, buffers) = (4000 * 24, 4000 * 32 * 16)
  expect bytes_to_merge(4000, Ticker { left: 3, gap: 1 }, 32)
    <= sources + buffers + 4000 * 60 + 1024
}

test "a span takes the same memory as a short merge with none, however much is outside it" {
  (cameras, batch_size) = each((1, 1), (17, 5), (300, 32))
  (gap, first) = each((1, 0), (1, 200), (1, 390), (1 << 54, 200 << 54))
  var count = 0
  bytes = sim.bytes_allocated(() => {
    sources = List.filled(cameras, Ticker { left: 400, gap })
    count = SpanMerger.new(sources, first, first + 9 * gap, batch_size).count()
  })

  expect count == cameras * 10
  expect bytes == bytes_to_merge(cameras, Ticker { left: 1, gap }, batch_size)
}

// Every sighting after a camera's first is set aside if `gap` is negative.
fn bytes_to_salvage(cameras: Size, source: Ticker, batch_size: BatchSize) -> Int {
  fixes = List.filled_by(cameras, camera => Correction { camera, position: 1, shift: 0 })
  var set_aside = 0
  bytes = sim.bytes_allocated(() => {
    for finding in Salvage.new(List.filled(cameras, source), fixes, batch_size) {
      set_aside += Int(finding is :set_aside(_))
    }
  })

  expect set_aside == if source.gap < 0 { cameras * (source.left - 1) } else { 0 }
  bytes
}

test "a whole salvage takes the same memory, however much is kept or set aside" {
  (cameras, batch_size) = each((1, 1), (17, 5), (300, 32))
  gap = each(1, -1)
  short = bytes_to_salvage(cameras, Ticker { left: 1, gap }, batch_size)
  expect bytes_to_salvage(cameras, Ticker { left: 400, gap }, batch_size) == short
}
