// Puts cards through README.md's loop for dead cards, and gathers all that comes of it.

import system { FakeStdout }
import timeline { BatchSize, CameraSummary, Finding, Salvage, Source, Summary }
import ./dead_cards { read_survey }

pub data Outcome {
  findings: List<Finding>,
  reported: List<Int>,
  printed: List<Text>,
  summary: Summary,
}

pub fn run_loop<S: Source + Owned>(take cards: List<S>, batch_size: BatchSize) -> Outcome {
  var salvage = Salvage.new(cards, [], batch_size), stdout = FakeStdout.new()
  var findings = List<Finding>(), reported = List<Int>()
  with Console = edit stdout {
    read_survey(
      edit salvage,
      finding => findings.push(finding),
      (camera, _) => reported.push(camera),
    )
  }

  printed = stdout.out.utf8_lossy().lines().map(line => copy line)
  Outcome { findings, reported, printed, summary: salvage.summary() }
}

pub fn given_up(camera: Int, kept: Int) -> CameraSummary {
  CameraSummary { camera, kept, was_given_up: true }
}
