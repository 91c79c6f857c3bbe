// Times a merge of a short span of a long survey, and checks each entry as it comes out. Each of
// 4,000 cameras has a sighting at every time from 0.
//
// Usage: span [SIGHTINGS_PER_CAMERA]

import timeline { Entry, Sighting, Source, SpanMerger }

const camera_count = 4000
const first_time = 2000
const last_time = 2009

// Each photo's number is its time.
type SteadyCamera { total: u32, made: u32 = 0 }

SteadyCamera is Source {
  fn read_batch(edit self, edit batch: [Sighting]) -> Size fails nothing {
    count = min(batch.size, Int(@total - @made))
    for edit sighting in batch[..count] {
      sighting = Sighting { time: @made, photo: @made, species: 0, animals: 1 }
      @made += 1
    }

    count
  }
}

data WrongEntry { entry: Entry }

// Returns the number of entries. They go round the cameras in order, each round one tick later.
fn merge_and_check(per_camera: u32) -> Int {
  sources = List.filled(camera_count, SteadyCamera { total: per_camera })
  var count = 0
  for entry in SpanMerger.new(sources, first_time, last_time) {
    time = first_time + count / camera_count
    if entry.camera != count % camera_count
        or entry.sighting.time != time
        or entry.sighting.photo != time {
      fail WrongEntry { entry }
    }

    count += 1
  }

  count
}

fn parse_size(args: [Setting]) -> u32? {
  if args.is_empty() { return 5000 }
  [per_camera] = args else return none
  u32.of(try per_camera.to_int())
}

fn main() -> u8 {
  per_camera = parse_size(Env.args()) else {
    Log.line("usage: span [SIGHTINGS_PER_CAMERA]")
    return 2
  }

  start = Clock.monotonic()
  count = merge_and_check(per_camera)
  Console.print("{count.with_commas()} entries from time {first_time} to {last_time}")
  Log.line("that took {Clock.monotonic() - start}")
  0
}
