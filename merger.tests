import random
import sim
import ./source { ListSource }
import ./tests/helpers { FlakySource, SmallBatch, Unreadable }

type Streams = List<List<Sighting>>

// With so few times to choose from, ties and extremes are common.
table Time       | value: Int {
  smallest       | Int.min_value()
  negative       | -1
  zero           | 0
  almost_largest | Int.max_value() - 1
  largest        | Int.max_value()
}

// Every sighting gets a photo of its own, so that a lost, repeated or swapped one shows.
fn streams_at(times: List<List<Int>>) -> Streams {
  var streams = Streams(), photo: u32 = 0
  for camera_times in times {
    var stream = List<Sighting>()
    for time in camera_times {
      photo += 1
      stream.push(Sighting { time, photo, species: u16(photo % 7), animals: u16(photo % 3) })
    }

    streams.push(stream)
  }

  streams
}

// The plain version, in the spec's words: a stable sort of the streams laid end to end.
fn stable_sort(streams: Streams) -> List<Entry> {
  var entries = List<Entry>()
  for camera, stream in streams {
    for sighting in stream { entries.push(Entry { camera, sighting }) }
  }

  entries.sorted_by(entry => entry.sighting.time)
}

fn merger_of(streams: Streams, batch_size: BatchSize) -> Merger<ListSource> {
  Merger.new(streams.map(stream => ListSource.new(stream)), batch_size)
}

test "ties go to the lower camera, and one camera's keep their order" {
  timeline = merger_of(streams_at([[2, 2, 9], [], [1, 2]]), 2).list()
  expect timeline.map(entry => entry.camera) == [2, 0, 0, 2, 0]
  expect timeline.map(entry => entry.sighting.photo) == [4, 1, 2, 5, 3]
}

test "cameras that saw nothing give an empty timeline" {
  cameras = each(0, 1, 2, 5)
  expect merger_of(List.filled(cameras, List<Sighting>()), 4).list().is_empty()
}

test "the largest time isn't mistaken for the end of a stream" {
  last = Int.max_value()
  timeline = merger_of(streams_at([[], [last, last], [0], [last], []]), each(1, 2, 3)).list()
  expect timeline.map(entry => entry.camera) == [2, 1, 1, 3]
}

test "a timeline that has ended stays ended" {
  var merger = merger_of(streams_at([[1]]), 1)
  expect merger.next()?.camera == 0
  for _ in 0..3 { expect merger.next() is none }
}

test "it matches a stable sort, for any times" (times: List<List<Int>>, batch_size: SmallBatch) {
  streams = streams_at(times.map(stream => stream.sorted()))
  expect merger_of(streams, batch_size).list() == stable_sort(streams)
}

test "it matches a stable sort, with many ties" (times: List<List<Time>>, batch_size: SmallBatch) {
  streams = streams_at(times.map(stream => stream.map(time => time.value).sorted()))
  expect merger_of(streams, batch_size).list() == stable_sort(streams)
}

test "it matches a stable sort, for about four thousand cameras" {
  cameras = each(4000, 4096, 4097)
  var rng = random.new(cameras)
  times = List.filled_by(cameras, _ => List.filled_by(rng.below(8), _ => rng.below(500)).sorted())
  streams = streams_at(times)
  expect merger_of(streams, 3).list() == stable_sort(streams)
}

test "it matches a stable sort, when four thousand cameras outgrow short keys" {
  // The first gap is too long for the first keys, and the second only for later ones.
  (first_gap, later_gap) = each((1 << 52, 1), (1, 1 << 52))
  var rng = random.new(first_gap)
  times = List.filled_by(4000, _ => {
    start = rng.below(50) * first_gap
    List.filled_by(rng.below(8), at => start + at * later_gap)
  })

  streams = streams_at(times)
  expect merger_of(streams, 3).list() == stable_sort(streams)
}

test "a camera that runs backwards is reported, within a batch or between two" {
  var merger = merger_of(streams_at([[1, 9], [2, 5, 4, 8]]), each(1, 2, 3, 4))
  for time in [1, 2, 5] { expect merger.next()?.sighting.time == time }

  // The error stays, so that nobody can take what came out for the whole timeline.
  for _ in 0..3 {
    expect merger.next() fails RanBackwards { camera: 1, photo: 5, previous_time: 5, time: 4 }
  }
}

test "when four thousand clocks are all reset, it's the first camera that's reported" {
  merger = merger_of(streams_at(List.filled(4000, [1_000_000, 1, 2].list())), default_batch_size)
  expect merger.count() fails RanBackwards {
    camera: 0,
    photo: 2,
    previous_time: 1_000_000,
    time: 1,
  }
}

test "a step back from the largest time is reported" {
  time = each(Int.min_value(), Int.max_value() - 1)
  expect merger_of(streams_at([[Int.max_value(), time]]), 1).list() fails RanBackwards { .. }
}

expect "{RanBackwards { camera: 1, photo: 7, previous_time: 5, time: 4 }}"
  == "camera 1 ran backwards at photo 7, from time 5 to 4"

// Returns how many of a stream's sightings come before its first step back.
fn ordered_size(stream: [Sighting]) -> Int {
  for at in 1..stream.size {
    if stream[at].time < stream[at - 1].time { return at }
  }

  stream.size
}

test "any streams merge up to the first step back" (
  times: List<List<Time>>,
  batch_size: SmallBatch,
) {
  streams = streams_at(times.map(stream => stream.map(time => time.value)))
  ordered_parts = streams.map(stream => stream[..ordered_size(stream)].list())
  var merger = merger_of(streams, batch_size), taken = List.filled(streams.size, 0)
  for entry in stable_sort(ordered_parts) {
    expect merger.next() == entry
    camera = entry.camera
    taken[camera] += 1
    if taken[camera] == ordered_parts[camera].size
        and streams[camera].get(taken[camera]) is some(bad) {
      expected = RanBackwards {
        camera,
        photo: bad.photo,
        previous_time: entry.sighting.time,
        time: bad.time,
      }

      _ = merger.next() catch problem {
        expect problem == expected
        return
      }

      panic("camera {camera} ran backwards unnoticed")
    }
  }

  expect merger.next() is none
}

data FlakyCamera { times: List<Time>, failures: List<u8>, limits: List<SmallBatch> }

test "short batches and failed reads change nothing" (
  cameras: List<FlakyCamera>,
  batch_size: SmallBatch,
) {
  streams = streams_at(cameras.map(camera => camera.times.map(time => time.value).sorted()))
  sources = List.filled_by(cameras.size, at => {
    FlakySource.new(streams[at], cameras[at].failures.map(Int), cameras[at].limits)
  })

  var merger = Merger.new(sources, batch_size), timeline = List<Entry>()
  loop {
    next = merger.next() catch Unreadable(_) { continue }

    timeline.push(next else break)
  }

  expect timeline == stable_sort(streams)
  expect merger.next() is none
}

test "a source's failure reaches the caller, at the start or partway through" {
  source = FlakySource.new(streams_at([[1, 2]])[0], failures: [1, 1], limits: [1])
  var merger = Merger.new([source])
  for time in [1, 2] {
    expect merger.next() fails Unreadable {}
    expect merger.next()?.sighting.time == time
  }

  expect merger.next() is none
}

test "the camera whose read failed is named until the next call" {
  streams = streams_at([[1], [2, 0]])
  var merger = Merger.new([
    FlakySource.new(streams[0]),
    FlakySource.new(streams[1], failures: [1, 1], limits: [1]),
  ])

  expect merger.failed_camera() is none
  expect merger.next() fails Unreadable {}
  expect merger.failed_camera() == 1
  for time in [1, 2] {
    expect merger.next()?.sighting.time == time and merger.failed_camera() is none
  }

  expect merger.next() fails Unreadable {}
  expect merger.failed_camera() == 1
  expect merger.next() fails RanBackwards { camera: 1, .. }
  expect merger.failed_camera() is none
}

test "nothing is allocated after the first entry" {
  var merger = merger_of(streams_at(List.filled(9, List.filled_by(300, at => at))), 4)
  var count = Int(merger.next() is not none)
  expect sim.bytes_allocated(() => {
    while merger.next() is not none { count += 1 }
  }) == 0

  expect count == 9 * 300
}

test "nothing is allocated when the times outgrow short keys" {
  times = List.filled_by(300, at => if at < 150 { at } else { Int.max_value() })
  var merger = merger_of(streams_at(List.filled(40, times)), 4)
  var count = Int(merger.next() is not none)
  expect merger.merge.phase is :short_keys
  expect sim.bytes_allocated(() => {
    while merger.next() is not none { count += 1 }
  }) == 0

  expect count == 40 * 300 and merger.merge.phase is :long_keys
}

// A source that checks its own camera might fail with the same type as the merger does.
type Picky { reads: Int = 0 }

Picky is Source {
  fn read_batch(edit self, edit batch: [Sighting]) -> Size fails RanBackwards {
    @reads += 1
    if @reads == 2 {
      fail RanBackwards { camera: 9, photo: 9, previous_time: 9, time: 0 }
    }

    batch[0] = Sighting { time: @reads, photo: 0, species: 0, animals: 0 }
    1
  }
}

test "a source's own RanBackwards is retried like any other failure" {
  var merger = Merger.new([Picky {}])
  expect merger.next()?.sighting.time == 1
  expect merger.next() fails RanBackwards { camera: 9, .. }
  expect merger.failed_camera() == 0
  expect merger.next()?.sighting.time == 3
}
