import sim
import tasks
import ./loop_runner { run_loop }
import ../tests/helpers {
  Failures, FlakySource, SmallBatch, Unreadable, entries_in, sightings_at, written_findings,
}

test "a card whose first read fails once loses nothing" {
  outcome = run_loop([FlakySource.new(sightings_at([1, 2, 3]), failures: [1])], each(1, 8, 30, 32))
  expect written_findings(outcome.findings) == "0:1 0:2 0:3" and outcome.summary.is_whole
}

test "the timeline is whole if every read fails twice and then succeeds" {
  flaky = FlakySource.new(sightings_at([1, 2, 3]), failures: [2, 2, 2, 2])
  outcome = run_loop(List.filled(3, flaky), each(1, 8, 30, 32))
  expect written_findings(outcome.findings) == "0:1 1:1 2:1 0:2 1:2 2:2 0:3 1:3 2:3"
  expect outcome.printed == ["whole: true"]
}

test "a card that dies is tried three times, and named at the end" {
  batch_size = each(1, 8, 30, 32)
  dying = FlakySource.failing_at_end([15, 25], failures: Int.max_value(), batch_size: batch_size)
  outcome = run_loop([FlakySource.new(sightings_at([10, 20, 30])), dying], batch_size)
  expect written_findings(outcome.findings) == "0:10 1:15 0:20 1:25 0:30"
  expect Failures.note.calls.size == 3
  expect outcome.printed == ["gave up on camera 1, with 2 kept", "whole: false"]
}

test "a camera whose clock stepped back isn't named as given up on" {
  outcome = run_loop([FlakySource.new(sightings_at([2, 1]))], 32)
  expect written_findings(outcome.findings) == "0:2 (0:1)" and outcome.printed == ["whole: false"]
}

data CutShort {}

// Each read takes 1 ms, unless its wait is cut short.
type SlowCard { inner: FlakySource }

SlowCard is Source {
  fn read_batch(edit self, edit batch: [Sighting]) -> Size fails CutShort | Unreadable {
    if tasks.sleep(1ms) is not :woke { fail CutShort {} }
    @inner.read_batch(edit batch)
  }
}

test "the caller's deadline stops the loop with a failure, and no camera is given up on" {
  var salvage =
    Salvage.new(List.filled(4000, SlowCard { inner: FlakySource.new(sightings_at([1, 2, 3])) }))
  expect tasks.limit_waits(
    20ms,
    () => read_survey(edit salvage, _ => {}, (_, _) => {}),
  ) fails CutShort {}
  expect salvage.summary().cameras.is_empty() and not salvage.summary().is_whole
}

type UpToFour = Int where 0 <= it <= 4

// A card has the times from 0 up to its size. Its first reads fail as often as `failures` says.
data Plan { size: UpToFour, failures: List<UpToFour> }

test "a camera is given up on just when one read of it fails three times" (
  plans: List<Plan>,
  batch_size: SmallBatch,
) {
  var kept = List<(Int, Int)>(), dead = List<Int>(), lines = List<Text>(), failures = 0
  for camera, plan in plans {
    reads = plan.failures.first_items(plan.size.ceil_div(batch_size) + 1)  // One finds the end.
    var count: Int = plan.size
    if reads.find_where(each => each >= 3) is some(fatal) {
      count = min(plan.size, fatal * batch_size)
      failures += reads[..fatal].sum() + 3
      dead.push(camera)
      lines.push("gave up on camera {camera}, with {count} kept")
    } else {
      failures += reads.sum()
    }

    for time in 0..count { kept.push((time, camera)) }
  }

  cards = plans.map(
    plan => FlakySource.new(
      sightings_at(List.filled_by(plan.size, at => at)),
      plan.failures.map(Int),
    )
  )
  outcome = run_loop(cards, batch_size)
  expect entries_in(outcome.findings).map(entry => (entry.sighting.time, entry.camera))
    == kept.sorted()
  expect outcome.reported.sorted() == dead
  expect outcome.printed == lines + ["whole: {dead.is_empty()}"]
  expect Failures.note.calls.size == failures
}

type Stop = deadline | cancel

fn stop_after<E>(time: Duration, stop: Stop, work: fn() fails E) fails E {
  match stop {
    :deadline => tasks.limit_waits(time, work)
    :cancel => tasks.cancel_when(work, () => { _ = tasks.sleep(time) })
  }
}

// The cards take 18 tries in all, so the stop falls in every try of every read, even a third.
test "whenever the caller is stopped, the loop fails, and a later run of it gets all the rest" {
  sim.set_max_delay(0ms)
  slow = SlowCard { inner: FlakySource.new(sightings_at([1, 2]), failures: [2, 2, 2]) }
  var salvage = Salvage.new([slow, slow], batch_size: 1), entries = List<(Int, Int)>()
  time = 500us + 1ms * each(0..18)
  expect stop_after(
    time,
    each(Stop.all),
    () => read_into(edit entries, edit salvage),
  ) fails CutShort {}
  expect salvage.summary().cameras.is_empty() and Console.print never called

  read_into(edit entries, edit salvage)
  expect entries == [(1, 0), (1, 1), (2, 0), (2, 1)] and salvage.summary().is_whole
}

fn read_into(edit entries: List<(Int, Int)>, edit salvage: Salvage<SlowCard>) {
  read_survey(
    edit salvage,
    finding => if finding is :entry(entry) { entries.push((entry.sighting.time, entry.camera)) },
    (_, _) => {},
  )
}
