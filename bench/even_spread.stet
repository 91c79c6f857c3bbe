// Times a merge of evenly spread sightings, and checks the timeline as it comes out. They are
// made as they're asked for, so nearly all the memory that this uses is the merger's.
//
// Usage: even_spread [CAMERAS SIGHTINGS_PER_CAMERA BATCH_SIZE]

import random
import timeline { BatchSize, Merger, Sighting, Source }

// The gaps are short enough that ties, both between cameras and within one, are common.
const longest_gap = 4000

// Numbers its photos from 0.
type MadeUpCamera { rng: random.Rng, total: u32, made: u32 = 0, time: Int = 0 }

MadeUpCamera is Source {
  fn read_batch(edit self, edit batch: [Sighting]) -> Size fails nothing {
    count = min(batch.size, Int(@total - @made))
    for edit sighting in batch[..count] {
      @time += @rng.below(longest_gap + 1)
      sighting = Sighting { time: @time, photo: @made, species: u16(@made % 40), animals: 1 }
      @made += 1
    }

    count
  }
}

data WrongTimeline { reason: Text }

// If each camera's photos all come out in turn, and the entries rise by time and then by camera,
// then the timeline is the stable sort.
fn merge_and_check(cameras: Size, per_camera: u32, batch_size: BatchSize) {
  sources = List.filled_by(cameras, camera => MadeUpCamera {
    rng: random.stream(1, camera),
    total: per_camera,
  })

  var seen = List.filled(cameras, u32(0)), previous = i128.min_value()
  for entry in Merger.new(sources, batch_size) {
    // As a single number, this is compared with no branch on a tie, which would slow the timing.
    place = i128(entry.sighting.time) * cameras + entry.camera
    if place < previous {
      fail WrongTimeline { reason: "camera {entry.camera} came too late" }
    }

    if entry.sighting.photo != seen[entry.camera] {
      fail WrongTimeline { reason: "camera {entry.camera} skipped or repeated a photo" }
    }

    seen[entry.camera] += 1
    previous = place
  }

  if seen.any(count => count != per_camera) { fail WrongTimeline { reason: "it ended early" } }
}

fn parse_sizes(args: [Setting]) -> (Size, u32, BatchSize)? {
  if args.is_empty() { return (4000, 5000, timeline.default_batch_size) }
  [cameras, per_camera, batch_size] = args else return none
  (
    try Size.of(try cameras.to_int()),
    try u32.of(try per_camera.to_int()),
    try BatchSize.of(try batch_size.to_int()),
  )
}

fn main() -> u8 {
  (cameras, per_camera, batch_size) = parse_sizes(Env.args()) else {
    Log.line("usage: even_spread [CAMERAS SIGHTINGS_PER_CAMERA BATCH_SIZE]")
    return 2
  }

  start = Clock.monotonic()
  merge_and_check(cameras, per_camera, batch_size)
  elapsed = Clock.monotonic() - start
  total = cameras * per_camera
  Console.print(
    "merged {total.with_commas()} sightings from {cameras.with_commas()} cameras in {elapsed}"
  )
  0
}
