// Times two salvages of made-up sightings, and checks each finding as it comes out. Every camera's
// clock is reset after its first sighting. The first salvage sets nearly everything aside. The
// second corrects the clocks, and keeps it all.
//
// Usage: salvage [SIGHTINGS_PER_CAMERA]

import timeline { Correction, Finding, Salvage, Sighting, Source }

const camera_count = 4000
const first_time = 1_000_000

// Later times would catch up with the first.
type PerCamera = Int where 1 <= it <= first_time

// Each photo's number is its position, and so is its time after the first.
type ResetCamera { total: PerCamera, made: Int = 0 }

ResetCamera is Source {
  fn read_batch(edit self, edit batch: [Sighting]) -> Size fails nothing {
    count = min(batch.size, @total - @made)
    for edit sighting in batch[..count] {
      time = if @made == 0 { first_time } else { @made }
      sighting = Sighting { time, photo: u32(@made), species: 0, animals: 1 }
      @made += 1
    }

    count
  }
}

data WrongFinding { finding: Finding }

// In both runs, the entries go round the cameras in order, with each round one tick later.
fn salvage_and_check(per_camera: PerCamera, corrections: [Correction]) {
  start = Clock.monotonic()
  sources = List.filled(camera_count, ResetCamera { total: per_camera })
  var salvage = Salvage.new(sources, corrections)
  var seen = List.filled(camera_count, 0), kept = 0
  while salvage.next() is some(finding) {
    (camera, photo, is_right) = match finding {
      :entry(entry) => {
        is_next = entry.camera == kept % camera_count
          and entry.sighting.time == first_time + kept / camera_count
        kept += 1
        (entry.camera, entry.sighting.photo, is_next)
      }
      :set_aside(aside) => (aside.camera, aside.sighting.photo, aside.reason is :backwards)
    }

    if not is_right or photo != seen[camera] { fail WrongFinding { finding } }
    seen[camera] += 1
  }

  set_aside = seen.sum() - kept
  summary = salvage.summary()
  verdict = if summary.is_whole { "whole" } else { "{summary.cameras.size} cameras listed" }
  Console.print("kept {kept.with_commas()}, set aside {set_aside.with_commas()}, {verdict}")
  Log.line("that took {Clock.monotonic() - start}")
}

fn parse_size(args: [Setting]) -> PerCamera? {
  if args.is_empty() { return 5000 }
  [per_camera] = args else return none
  PerCamera.of(try per_camera.to_int())
}

fn main() -> u8 {
  per_camera = parse_size(Env.args()) else {
    Log.line("usage: salvage [SIGHTINGS_PER_CAMERA]")
    return 2
  }

  salvage_and_check(per_camera, [])
  salvage_and_check(per_camera, List.filled_by(camera_count, camera => Correction {
    camera,
    position: 1,
    shift: first_time,
  }))

  0
}
