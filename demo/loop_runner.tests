// Cards that fail when they're told to, and a way to put them through README.md's loop.

import system { FakeStdout }
import ./dead_cards { read_survey }
import timeline {
  BatchSize, CameraSummary, Finding, ListSource, Salvage, Sighting, Source, Summary,
}

pub data Unreadable {}

// Its calls let a test count the failures of cards that a salvage owns.
pub port Failures {
  note()
}

pub type FlakyCard { sightings: ListSource, failures: List<Int> }

// Each of the card's first reads fails as often as `failures` says, before it succeeds.
pub fn FlakyCard.new(take sightings: List<Sighting>, take failures: List<Int> = []) -> FlakyCard {
  FlakyCard { sightings: ListSource.new(sightings), failures }
}

pub FlakyCard is Source {
  fn read_batch(edit self, edit batch: [Sighting]) -> Size fails Unreadable {
    if @failures.first() is some(left) {
      if left > 0 {
        @failures[0] -= 1
        Failures.note()
        fail Unreadable {}
      }

      _ = @failures.remove(0)
    }

    @sightings.read_batch(edit batch)
  }
}

pub data Outcome {
  findings: List<Finding>,
  reported: List<Int>,
  printed: List<Text>,
  summary: Summary,
}

pub fn run_loop<S: Source + Owned>(take cards: List<S>, batch_size: BatchSize) -> Outcome {
  var salvage = Salvage.new(cards, [], batch_size), stdout = FakeStdout.new()
  var findings = List<Finding>(), reported = List<Int>()
  with Console = edit stdout {
    read_survey(
      edit salvage,
      finding => findings.push(finding),
      (camera, _) => reported.push(camera),
    )
  }

  printed = stdout.out.utf8_lossy().lines().map(line => copy line)
  Outcome { findings, reported, printed, summary: salvage.summary() }
}

pub fn given_up(camera: Int, kept: Int) -> CameraSummary {
  CameraSummary { camera, kept, was_given_up: true }
}
