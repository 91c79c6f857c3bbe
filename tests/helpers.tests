// The sources, inputs and notation that the package's tests share.

import timeline { Entry, Finding, ListSource, SalvagedEntry, Sighting, Source }

// Generated streams are short, so only small batches make them cross from one batch to the next.
pub type SmallBatch = Int where 1 <= it <= 9

pub fn seen_at(time: Int, photo: Int) -> Sighting {
  Sighting { time, photo: u32(photo), species: 7, animals: 2 }
}

// Each photo's number is its position.
pub fn sightings_at(times: [Int]) -> List<Sighting> {
  List.filled_by(times.size, position => seen_at(times[position], position))
}

pub fn source_of(times: [Int]) -> ListSource { ListSource.new(sightings_at(times)) }

// A source for tests in which nothing should be read.
pub data NeverRead {}

pub NeverRead is Source {
  fn read_batch(edit self, edit _batch: [Sighting]) -> Size fails nothing {
    panic("a source was read")
  }
}

pub fn entries_in(findings: [Finding]) -> List<SalvagedEntry> {
  findings.filter_map(finding => if finding is :entry(entry) { entry } else { none })
}

// "0:10" is an entry from camera 0 at time 10.
pub fn written(entries: [Entry]) -> Text {
  entries.map(entry => camera_and_time(entry.camera, entry.sighting)).join(" ")
}

// "0:10?" is a doubtful entry, and "(1:5)" is a sighting that's set aside, with its recorded time.
pub fn written_findings(findings: [Finding]) -> Text { findings.map(written_finding).join(" ") }

fn written_finding(finding: Finding) -> Text {
  match finding {
    :entry(entry) if entry.is_doubtful => "{camera_and_time(entry.camera, entry.sighting)}?"
    :entry(entry) => camera_and_time(entry.camera, entry.sighting)
    :set_aside(aside) => "({camera_and_time(aside.camera, aside.sighting)})"
  }
}

fn camera_and_time(camera: Int, sighting: Sighting) -> Text { "{camera}:{sighting.time}" }
