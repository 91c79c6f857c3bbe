import tasks
import ./helpers { Failures, FlakyCard, given_up, run_loop, seen_at }

test "a card whose first read fails once loses nothing" {
  outcome = run_loop([FlakyCard.new(seen_at([1, 2, 3]), failures: [1])], each(1, 8, 30, 32))
  expect outcome.timeline() == "0:1 0:2 0:3" and outcome.summary.is_whole
}

test "the timeline is whole if every read fails twice and then succeeds" {
  flaky = FlakyCard.new(seen_at([1, 2, 3]), failures: [2, 2, 2, 2])
  outcome = run_loop(List.filled(3, flaky), each(1, 8, 30, 32))
  expect outcome.timeline() == "0:1 1:1 2:1 0:2 1:2 2:2 0:3 1:3 2:3"
  expect outcome.printed == ["whole: true"]
}

test "a card that dies is tried three times, and named at the end" {
  batch_size = each(1, 8, 30, 32)
  good_reads = List.filled(2.ceil_div(batch_size), 0)
  dying = FlakyCard.new(seen_at([15, 25]), failures: good_reads + [Int.max_value()])
  outcome = run_loop([FlakyCard.new(seen_at([10, 20, 30])), dying], batch_size)
  expect outcome.timeline() == "0:10 1:15 0:20 1:25 0:30"
  expect Failures.note.calls.size == 3
  expect outcome.printed == ["gave up on camera 1, with 2 kept", "whole: false"]
}

data CutShort {}

// Each read takes 1 ms, unless its wait is cut short.
type SlowCard { inner: FlakyCard }

SlowCard is Source {
  fn read_batch(edit self, edit batch: [Sighting]) -> Size fails CutShort | helpers.Unreadable {
    if tasks.sleep(1ms) is not :woke { fail CutShort {} }
    @inner.read_batch(edit batch)
  }
}

test "the caller's deadline stops the loop with a failure, and no camera is given up on" {
  var salvage =
    Salvage.new(List.filled(4000, SlowCard { inner: FlakyCard.new(seen_at([1, 2, 3])) }))
  expect tasks.limit_waits(20ms, () => read_survey(edit salvage, _ => {}, (_, _) => {})) fails _
  expect salvage.summary().cameras.is_empty() and not salvage.summary().is_whole
}
