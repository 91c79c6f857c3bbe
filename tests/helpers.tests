// The sources, inputs and notation that the package's tests share.

import timeline { BatchSize, Entry, Finding, ListSource, SalvagedEntry, Sighting, Source }

// Generated streams are short, so only small batches make them cross from one batch to the next.
pub type SmallBatch = Int where 1 <= it <= 9

pub fn seen_at(time: Int, photo: Int) -> Sighting {
  Sighting { time, photo: u32(photo), species: 7, animals: 2 }
}

// Each photo's number is its position.
pub fn sightings_at(times: [Int]) -> List<Sighting> {
  List.filled_by(times.size, position => seen_at(times[position], position))
}

pub fn source_of(times: [Int]) -> ListSource { ListSource.new(sightings_at(times)) }

// A source for tests in which nothing should be read.
pub data NeverRead {}

pub NeverRead is Source {
  fn read_batch(edit self, edit _batch: [Sighting]) -> Size fails nothing {
    panic("a source was read")
  }
}

pub data Unreadable {}

// Its calls let a test count the failures of sources that a merge owns.
pub port Failures {
  note()
}

// A source that fails on cue. It leaves junk wherever it's allowed to.
pub type FlakySource {
  source: ListSource,
  failures: List<Int>,
  limits: List<SmallBatch>,
  has_ended: Bool = false,
}

// Each of the first reads fails as often as `failures` says, and then delivers no more sightings
// than `limits` says. Later ones succeed at once, and fill their batches.
pub fn FlakySource.new(
  take sightings: List<Sighting>,
  take failures: List<Int> = [],
  take limits: List<SmallBatch> = [],
) -> FlakySource {
  FlakySource { source: ListSource.new(sightings), failures, limits }
}

// Delivers all its sightings, and then the read that would end it fails some number of times.
pub fn FlakySource.failing_at_end(
  times: [Int],
  failures: Int,
  batch_size: BatchSize,
) -> FlakySource {
  good_reads = List.filled(times.size.ceil_div(batch_size), 0)
  FlakySource.new(sightings_at(times), good_reads + [failures])
}

pub FlakySource is Source {
  fn read_batch(edit self, edit batch: [Sighting]) -> Size fails Unreadable {
    if @has_ended { panic("a source was read after its end") }
    batch.fill(Sighting { time: Int.min_value(), photo: 0, species: 0, animals: 0 })
    if @failures.first() is some(left) {
      if left > 0 {
        @failures[0] -= 1
        Failures.note()
        fail Unreadable {}
      }

      _ = @failures.remove(0)
    }

    limit: Int = if @limits.is_empty() { batch.size } else { @limits.remove(0) }
    count = @source.read_batch(edit batch.first_items(limit))
    @has_ended = count == 0
    count
  }
}

pub fn entries_in(findings: [Finding]) -> List<SalvagedEntry> {
  findings.filter_map(finding => if finding is :entry(entry) { entry } else { none })
}

// "0:10" is an entry from camera 0 at time 10.
pub fn written(entries: [Entry]) -> Text {
  entries.map(entry => camera_and_time(entry.camera, entry.sighting)).join(" ")
}

// "0:10?" is a doubtful entry, and "(1:5)" is a sighting that's set aside, with its recorded time.
pub fn written_findings(findings: [Finding]) -> Text { findings.map(written_finding).join(" ") }

fn written_finding(finding: Finding) -> Text {
  match finding {
    :entry(entry) if entry.is_doubtful => "{camera_and_time(entry.camera, entry.sighting)}?"
    :entry(entry) => camera_and_time(entry.camera, entry.sighting)
    :set_aside(aside) => "({camera_and_time(aside.camera, aside.sighting)})"
  }
}

fn camera_and_time(camera: Int, sighting: Sighting) -> Text { "{camera}:{sighting.time}" }
