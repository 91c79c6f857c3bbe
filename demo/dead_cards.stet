// Salvages a survey whose cards can fail. README.md shows this program.

import tasks
import timeline { Finding, ListSource, Salvage, Sighting, Source }

const max_tries = 3

// Passes each finding to `record`, and each camera that it gives up on to `report`, with the cause.
pub fn read_survey<S: Source + Owned>(
  edit salvage: Salvage<S>,
  record: fn(Finding),
  report: fn(Int, S.Failure),
) {
  var failures = 0
  loop {
    retried = salvage.failed_camera()
    next = salvage.next() catch problem {
      // Good cards' reads fail too once the caller is canceled or past its deadline.
      if tasks.is_canceled() { fail problem }

      // The same call can get past one camera's read, and then fail in another's.
      camera = salvage.failed_camera() else panic("a salvage only fails in a read")
      failures = if camera == retried { failures + 1 } else { 1 }
      if failures == max_tries {
        salvage.give_up()
        report(camera, problem)
      }

      continue
    }

    record(next else break)
  }

  summary = salvage.summary()
  for listed in summary.cameras.filter(each => each.was_given_up) {
    Console.print("gave up on camera {listed.camera}, with {listed.kept} kept")
  }

  Console.print("whole: {summary.is_whole}")
}

type CardProblem = unreadable

// A stand-in for a real card, whose first reads fail.
type DampCard { sightings: ListSource, failures: Int }

DampCard is Source {
  fn read_batch(edit self, edit batch: [Sighting]) -> Size fails CardProblem {
    if @failures == 0 { return @sightings.read_batch(edit batch) }
    @failures -= 1
    fail :unreadable
  }
}

fn card(times: [Int], failures: Int) -> DampCard {
  sightings = times.map(time => Sighting { time, photo: 0, species: 7, animals: 1 })
  DampCard { sightings: ListSource.new(sightings), failures }
}

fn print_finding(finding: Finding) {
  match finding {
    :entry(entry) => Console.print("time {entry.sighting.time}: camera {entry.camera}")
    :set_aside(aside) => Console.print("set aside: camera {aside.camera} at {aside.position}")
  }
}

fn main() {
  var salvage = Salvage.new([card([10, 30], failures: 2), card([20], failures: 99)])
  read_survey(edit salvage, print_finding, (camera, problem) => {
    Console.print("camera {camera}: {problem}")
  })
}
