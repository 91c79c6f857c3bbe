// Worked examples of a salvage, through the names that a caller has.

import timeline {
  BatchSize, Finding, ListSource, Merger, RanBackwards, Salvage, SetAside, Sighting,
}

fn seen_at(time: Int, photo: Int) -> Sighting {
  Sighting { time, photo: u32(photo), species: 7, animals: 2 }
}

// Each photo's number is its position.
fn source_of(times: [Int]) -> ListSource {
  ListSource.new(List.filled_by(times.size, position => seen_at(times[position], position)))
}

fn salvage_of(times: List<List<Int>>, batch_size: BatchSize) -> Salvage<ListSource> {
  Salvage.new(times.map(source_of), batch_size)
}

// Each entry is written as "camera:time".
fn entries_in(findings: [Finding]) -> Text {
  findings
    .filter_map(finding => {
      :entry(entry) = finding else return none
      "{entry.camera}:{entry.sighting.time}"
    })
    .join(" ")
}

fn set_aside_in(findings: [Finding]) -> List<SetAside> {
  findings.filter_map(finding => if finding is :set_aside(aside) { aside } else { none })
}

fn backwards(camera: Int, position: Int, time: Int) -> SetAside {
  SetAside { camera, position, sighting: seen_at(time, position), reason: :backwards }
}

const reset_clock: List<List<Int>> = [[10, 30, 5, 29, 30, 40], [20, 30]]

test "a clock that jumps back has its sightings set aside until it catches up" {
  findings = salvage_of(reset_clock, each(1, 2, 32)).list()
  expect entries_in(findings) == "0:10 1:20 0:30 0:30 1:30 0:40"
  expect set_aside_in(findings) == [backwards(0, 2, 5), backwards(0, 3, 29)]
}

test "the ordinary merge still stops at that clock" {
  var merger = Merger.new(reset_clock.map(source_of), each(1, 2, 32))
  for (camera, time) in [(0, 10), (1, 20), (0, 30)] {
    expect merger.next() is some(entry) and entry.camera == camera and entry.sighting.time == time
  }

  expect merger.next() fails RanBackwards { camera: 0, photo: 2, previous_time: 30, time: 5 }
}

test "a time that's far ahead is kept, and what follows is set aside" {
  findings = salvage_of([[10, 9000, 12, 13]], each(1, 2, 32)).list()
  expect entries_in(findings) == "0:10 0:9000"
  expect set_aside_in(findings) == [backwards(0, 2, 12), backwards(0, 3, 13)]
}

test "a salvage of nothing ends at once, and stays ended" {
  var salvage = salvage_of(List.filled(each(0, 1, 17), List<Int>()), 2)
  for _ in 0..3 { expect salvage.next() is none }
}
