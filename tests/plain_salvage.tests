// Compares a salvage with a plain one that's written from the rules, and has whole streams in hand.

import random
import ./helpers { SmallBatch, entries_in }
import timeline {
  BatchSize, CameraSummary, Correction, Finding, NoFailedRead, Salvage, SalvagedEntry, SetAside,
  Sighting, Source, Summary,
}

fn plain_findings(camera: Int, stream: [Sighting], corrections: [Correction]) -> List<Finding> {
  var findings = List<Finding>(), kept_times = List<Int>(), set_aside_at = List<Int>()
  for position, sighting in stream {
    begun = corrections.filter(each => each.camera == camera and each.position <= position)
    in_force = begun.max_by(each => each.position)
    corrected = Int.of(i128(sighting.time) + (in_force?.shift else 0))
    if corrected is some(time) and kept_times.all(earlier => earlier <= time) {
      kept_times.push(time)
      findings.push(:entry(SalvagedEntry {
        camera,
        position,
        sighting: Sighting { ..sighting, time },
        recorded_time: sighting.time,
        is_doubtful: set_aside_at.any(at => at >= (in_force?.position else 0)),
      }))
    } else {
      set_aside_at.push(position)
      reason: timeline.SetAsideReason = if corrected is none { :out_of_range } else { :backwards }
      findings.push(:set_aside(SetAside { camera, position, sighting, reason }))
    }
  }

  findings
}

fn plain_summary(findings: [List<Finding>], given_up: [Int], has_ended: Bool) -> Summary {
  var cameras = List<CameraSummary>()
  for camera, own in findings {
    entries = entries_in(own)
    if entries.size == own.size and not given_up.has(camera) { continue }
    cameras.push(CameraSummary {
      camera,
      kept: entries.size,
      doubtful: entries.count(entry => entry.is_doubtful),
      set_aside: own.size - entries.size,
      first_set_aside: own.find_where(finding => finding is :set_aside(_)),
      was_given_up: given_up.has(camera),
    })
  }

  Summary { cameras, is_whole: has_ended and cameras.is_empty() }
}

// Gives short batches, fails at random and leaves junk wherever it's allowed to. If it `dies`, it
// fails in place of ending. Either way, it mustn't be read after that.
type Card { camera: Int, left: List<Sighting>, dies: Bool, rng: random.Rng, is_done: Bool = false }

data ReadFailed { camera: Int, is_dead: Bool }

Card is Source {
  fn read_batch(edit self, edit batch: [Sighting]) -> Size fails ReadFailed {
    if @is_done {
      panic("a source was read after its end, or after it was given up on")
    }

    batch.fill(Sighting { time: Int.wrap(@rng.next()), photo: 0, species: 0, animals: 0 })
    if @rng.chance(0.2) { fail ReadFailed { camera: @camera, is_dead: false } }
    @is_done = @left.is_empty()
    if @is_done and @dies { fail ReadFailed { camera: @camera, is_dead: true } }

    count = min(1 + @rng.below(batch.size), @left.size)
    batch[..count].copy_from(@left[..count])
    @left.remove_range(0, count)
    count
  }
}

data Camera { times: List<Int>, shifts: List<(Size, Int)>, dies: Bool }

// The summary is compared after every `summary_gap` calls, and at the end.
fn expect_plain_results(cameras: [Camera], batch_size: BatchSize, seed: Int, summary_gap: Int = 1) {
  var cards = List<Card>(), corrections = List<Correction>(), expected = List<List<Finding>>()
  for camera, Camera { times, shifts, dies } in cameras {
    left = List.filled_by(times.size, at => Sighting {
      time: times[at],
      photo: u32(at),
      species: u16(camera),
      animals: u16(at % 3),
    })

    own = Map.of_pairs(shifts).map((position, shift) => Correction { camera, position, shift })
    corrections.extend(own)
    expected.push(plain_findings(camera, left, own))
    cards.push(Card { camera, left, dies, rng: random.stream(seed, camera) })
  }

  var rng = random.new(seed)
  rng.shuffle(edit corrections)
  var salvage = Salvage.new(cards, corrections, batch_size), calls = 0, given_up = List<Int>()
  var by_camera = List.filled(cameras.size, List<Finding>()), entries = List<SalvagedEntry>()
  loop {
    if calls % summary_gap == 0 {
      expect salvage.summary() == plain_summary(by_camera, given_up, has_ended: false)
    }

    calls += 1
    next = salvage.next() catch failure {
      expect salvage.failed_camera() == failure.camera
      if failure.is_dead {
        salvage.give_up()
        given_up.push(failure.camera)
      }

      continue
    }

    expect salvage.failed_camera() is none
    expect salvage.give_up() fails NoFailedRead {}
    finding = next else break
    match finding {
      :entry(entry) => {
        entries.push(entry)
        by_camera[entry.camera].push(finding)
      }
      :set_aside(aside) => by_camera[aside.camera].push(finding)
    }
  }

  expect by_camera == expected
  expect entries
    == expected.flat_map(own => entries_in(own)).sorted_by(entry => entry.sighting.time)
  expect given_up.size == cameras.count(camera => camera.dies)
  expect salvage.summary() == plain_summary(by_camera, given_up, has_ended: true)
  expect salvage.next() is none
}

test "any streams and corrections" (cameras: List<Camera>, batch_size: SmallBatch, seed: Int) {
  expect_plain_results(cameras, batch_size, seed)
}

// Most numbers are small, so that ties are common. A few are at the ends of the range.
fn number_near(edit rng: random.Rng, middle: Int) -> Int {
  match rng.below(24) {
    0 => Int.min_value() + rng.below(3)
    1 => Int.max_value() - rng.below(3)
    else => middle + rng.between(-3, 3)
  }
}

fn unreliable_camera(edit rng: random.Rng, most_sightings: Int) -> Camera {
  Camera {
    times: List.filled_by(rng.below(most_sightings + 1), at => number_near(edit rng, at)),
    shifts: List.filled_by(rng.below(4), _ => {
      (Size(rng.below(most_sightings + 2)), number_near(edit rng, 0))
    }),
    dies: rng.chance(0.2),
  }
}

type CameraCount = Int where 0 <= it <= 40

test "clocks that wander, with ties and extremes" (
  cameras: CameraCount,
  batch_size: SmallBatch,
  seed: Int,
) {
  var rng = random.new(seed)
  survey = List.filled_by(cameras, _ => unreliable_camera(edit rng, 12))
  expect_plain_results(survey, batch_size, seed, summary_gap: 1 + cameras / 8)
}

test "thousands of cameras, which take the unrolled climb" {
  cameras = each(4000, 4097)
  var rng = random.new(cameras)
  survey = List.filled_by(cameras, _ => unreliable_camera(edit rng, 5))
  expect_plain_results(survey, 2, seed: cameras, summary_gap: 5000)
}
