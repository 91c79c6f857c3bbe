// Worked examples of a salvage, through the names that a caller has.

import ./helpers {
  FlakySource, NeverRead, Unreadable, seen_at, sightings_at, source_of, written_findings,
}
import timeline {
  BadCorrection, BatchSize, CameraSummary, Correction, Finding, ListSource, Merger, NoFailedRead,
  RanBackwards, Salvage, SetAside, Summary,
}

fn salvage_of(
  times: List<List<Int>>,
  batch_size: BatchSize,
  corrections: [Correction] = [],
) -> Salvage<ListSource> {
  Salvage.new(times.map(source_of), corrections, batch_size)
}

fn shift(camera: Int, position: Int, shift: Int) -> Correction {
  Correction { camera, position, shift }
}

fn finish(edit salvage: Salvage<ListSource>) -> List<Finding> {
  var findings = List<Finding>()
  while salvage.next() is some(finding) { findings.push(finding) }
  findings
}

const whole = Summary { cameras: [], is_whole: true }
const not_yet_whole = Summary { cameras: [], is_whole: false }

fn set_aside_in(findings: [Finding]) -> List<SetAside> {
  findings.filter_map(finding => if finding is :set_aside(aside) { aside } else { none })
}

fn backwards(camera: Int, position: Int, time: Int) -> SetAside {
  SetAside { camera, position, sighting: seen_at(time, position), reason: :backwards }
}

const reset_clock: List<List<Int>> = [[10, 30, 5, 29, 30, 40], [20, 30]]

test "a clock that jumps back has its sightings set aside until it catches up" {
  var salvage = salvage_of(reset_clock, each(1, 2, 32))
  findings = finish(edit salvage)
  expect written_findings(findings) == "0:10 1:20 0:30 (0:5) (0:29) 0:30? 1:30 0:40?"
  expect set_aside_in(findings) == [backwards(0, 2, 5), backwards(0, 3, 29)]
  expect salvage.summary() == Summary {
    cameras: [CameraSummary { camera: 0, kept: 4, doubtful: 2, set_aside: 2, first_set_aside: 2 }],
    is_whole: false,
  }
}

test "the ordinary merge still stops at that clock" {
  var merger = Merger.new(reset_clock.map(source_of), each(1, 2, 32))
  for (camera, time) in [(0, 10), (1, 20), (0, 30)] {
    expect merger.next() is some(entry) and entry.camera == camera and entry.sighting.time == time
  }

  expect merger.next() fails RanBackwards { camera: 0, photo: 2, previous_time: 30, time: 5 }
}

test "a time that's far ahead is kept, and what follows is set aside" {
  findings = salvage_of([[10, 9000, 12, 13]], each(1, 2, 32)).list()
  expect written_findings(findings) == "0:10 0:9000 (0:12) (0:13)"
  expect set_aside_in(findings) == [backwards(0, 2, 12), backwards(0, 3, 13)]
}

test "what's set aside comes straight after its camera's previous sighting, even within a tie" {
  findings = salvage_of([[30, 31], [10, 30, 5, 6, 40], [20, 30]], each(1, 2, 32)).list()
  expect written_findings(findings) == "1:10 2:20 0:30 1:30 (1:5) (1:6) 2:30 0:31 1:40?"
}

test "what's set aside before its camera has had any kept comes at the smallest time" {
  least = Int.min_value()
  findings = salvage_of([[least, 0], [-2, 5], [least]], each(1, 2, 32), [shift(1, 0, least)]).list()
  expect written_findings(findings) == "0:{least} (1:-2) 2:{least} 1:{least + 5}? 0:0"
  expect set_aside_in(findings)
    == [SetAside { camera: 1, position: 0, sighting: seen_at(-2, 0), reason: :out_of_range }]
}

test "a wrong time that doesn't step back is believed" {
  var salvage = salvage_of([[10, 11, 9000], [-9000, 12, 13]], each(1, 2, 32))
  expect written_findings(finish(edit salvage)) == "1:-9000 0:10 0:11 1:12 1:13 0:9000"
  expect salvage.summary() == whole
}

test "a salvage of nothing ends at once, and stays ended" {
  var salvage = salvage_of(List.filled(each(0, 1, 17), List<Int>()), 2)
  expect salvage.summary() == not_yet_whole
  for _ in 0..3 { expect salvage.next() is none and salvage.summary() == whole }
}

test "a correction shifts the times from its position on, and keeps the recorded ones" {
  findings = salvage_of(reset_clock, each(1, 2, 32), [shift(0, 2, 30)]).list()
  expect written_findings(findings) == "0:10 1:20 0:30 1:30 0:35 0:59 0:60 0:70"
  expect set_aside_in(findings).is_empty()
  expect findings[4] is :entry(entry)
    and entry.sighting == seen_at(35, 2)
    and entry.recorded_time == 5
    and entry.position == 2
}

test "a timeline is only whole once the salvage has ended" {
  var salvage = salvage_of(reset_clock, each(1, 2, 32), [shift(0, 2, 30)])
  for _ in 0..8 {
    expect salvage.next() is some(:entry(_)) and salvage.summary() == not_yet_whole
  }

  expect salvage.next() is none and salvage.summary() == whole
}

test "the summary leaves out what's been read but not handed out" {
  var salvage = salvage_of([[10, 5, 6, 11]], each(1, 2, 32))
  expect salvage.next() is some(:entry(_)) and salvage.summary() == not_yet_whole
  expect salvage.next() is some(:set_aside(_))
  expect salvage.summary().cameras
    == [CameraSummary { camera: 0, kept: 1, set_aside: 1, first_set_aside: 1 }]
}

test "corrections come in any order, don't accumulate, and do nothing past the end" {
  corrections = [shift(0, 2, 0), shift(0, 1, -8989), shift(0, 99, 5)]
  var salvage = salvage_of([[10, 9000, 12, 13]], each(1, 2, 32), corrections)
  expect written_findings(finish(edit salvage)) == "0:10 0:11 0:12 0:13"
  expect salvage.summary() == whole
}

test "doubt ends at the next correction, unless a sighting is set aside from there on" {
  corrections = [shift(0, 3, 0), shift(1, 1, -20)]
  findings = salvage_of([[10, 5, 11, 12], [50, 60, 75]], each(1, 2, 32), corrections).list()
  expect written_findings(findings) == "0:10 (0:5) 0:11? 0:12 1:50 (1:60) 1:55?"
  expect set_aside_in(findings) == [backwards(0, 1, 5), backwards(1, 1, 60)]
}

test "a corrected time that's out of range is set aside" {
  (smallest, largest) = (Int.min_value(), Int.max_value())
  times: List<List<Int>> = [[largest - 1, largest], [smallest, 0], [largest], []]
  findings = salvage_of(times, each(1, 2, 32), [shift(0, 0, 1), shift(1, 0, -1)]).list()
  expect written_findings(findings) == "(1:{smallest}) 1:-1? 0:{largest} (0:{largest}) 2:{largest}"
  expect set_aside_in(findings) == [
    SetAside { camera: 1, position: 0, sighting: seen_at(smallest, 0), reason: :out_of_range },
    SetAside { camera: 0, position: 1, sighting: seen_at(largest, 1), reason: :out_of_range },
  ]
}

test "a wrong correction is refused before anything is read" {
  (wrong, expected_reason) = each<(Correction, timeline.BadCorrectionReason)>(
    (shift(2, 0, 1), :unknown_camera),
    (shift(-1, 0, 1), :unknown_camera),
    (shift(0, -1, 1), :negative_position),
    (shift(1, 4, 7), :repeated),
    (shift(1, 4, 8), :repeated),
  )

  corrections = [shift(1, 4, 7), shift(0, 4, 7), wrong, shift(9, -9, 9)]
  _ = Salvage.new([NeverRead {}, NeverRead {}], corrections) catch problem {
    expect problem == BadCorrection { index: 2, correction: wrong, reason: expected_reason }
    return
  }

  panic("it was accepted")
}

expect "{BadCorrection { index: 3, correction: shift(2, 0, 1), reason: :unknown_camera }}"
  == "correction 3, for camera 2 at position 0, is wrong: there's no such camera"

fn refusal_of(corrections: [Correction]) -> Text {
  _ = Salvage.new([NeverRead {}], corrections) catch problem { return "{problem}" }
  panic("they were accepted")
}

test "a refusal says what's wrong, and names the camera first if the position is wrong too" {
  expect refusal_of([shift(0, -1, 1)])
    == "correction 0, for camera 0 at position -1, is wrong: a position can't be negative"
  expect refusal_of([shift(1, -1, 1)])
    == "correction 0, for camera 1 at position -1, is wrong: there's no such camera"
  expect refusal_of([shift(0, 4, 1), shift(0, 4, 2)])
    == "correction 1, for camera 0 at position 4, is wrong: "
      + "an earlier correction has the same camera and position"
}

fn failing_cards(failures: Int, batch_size: BatchSize) -> List<FlakySource> {
  [
    FlakySource.new(sightings_at([10, 20, 30])),
    FlakySource.failing_at_end([15, 25], failures, batch_size),
    FlakySource.failing_at_end([], failures, batch_size),
  ]
}

test "the other cameras carry on when a dead card is given up on" {
  batch_size = each(1, 2, 32)
  var salvage = Salvage.new(failing_cards(Int.max_value(), batch_size), [], batch_size)
  var findings = List<Finding>(), failed = List<Int?>()
  loop {
    next = salvage.next() catch Unreadable(_) {
      failed.push(salvage.failed_camera())
      salvage.give_up()
      expect salvage.failed_camera() is none
      expect salvage.give_up() fails NoFailedRead {}
      continue
    }

    findings.push(next else break)
  }

  expect failed == [2, 1]
  expect written_findings(findings) == "0:10 1:15 0:20 1:25 0:30"
  expect salvage.summary() == Summary {
    cameras: [
      CameraSummary { camera: 1, kept: 2, was_given_up: true },
      CameraSummary { camera: 2, kept: 0, was_given_up: true },
    ],
    is_whole: false,
  }
}

test "a failed read that's retried leaves the timeline whole" {
  batch_size = each(1, 2, 32)
  var salvage = Salvage.new(failing_cards(1, batch_size), [], batch_size)
  var findings = List<Finding>()
  loop {
    next = salvage.next() catch Unreadable(_) { continue }
    expect salvage.give_up() fails NoFailedRead {}
    findings.push(next else break)
  }

  expect written_findings(findings) == "0:10 1:15 0:20 1:25 0:30"
  expect salvage.summary() == whole
}

test "the ordinary merge names a dead card too" {
  var merger = Merger.new(failing_cards(Int.max_value(), timeline.default_batch_size))
  expect merger.next() fails Unreadable {}
  expect merger.failed_camera() == 2
}

test "giving up is refused before the first call and after an entry, and changes nothing" {
  var salvage = salvage_of([[1, 3], [2]], each(1, 2, 32))
  expect salvage.give_up() fails NoFailedRead {}
  expect salvage.next() is some(:entry(_))
  expect salvage.give_up() fails NoFailedRead {}
  expect written_findings(finish(edit salvage)) == "1:2 0:3"
  expect salvage.summary() == whole
}

test "giving up on a new salvage says why it's refused" {
  var salvage = Salvage.new([NeverRead {}])
  salvage.give_up() catch problem {
    expect "{problem}" == "a camera can only be given up on straight after its read has failed"
    return
  }

  panic("it was accepted")
}

test "an empty source in a dead card's place keeps a correction on its own camera" {
  var salvage = salvage_of([[], [10, 20], [75, 85]], each(1, 2, 32), [shift(1, 0, 60)])
  expect written_findings(finish(edit salvage)) == "1:70 2:75 1:80 2:85"
  expect salvage.summary() == whole
}
