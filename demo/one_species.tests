import ./loop_runner { given_up, run_loop }
import ../tests/helpers {
  Failures, FlakySource, SmallBatch, Unreadable, entries_in, written_findings,
}

// The times count up from 0.
fn sightings_of(is_lynx: [Bool]) -> List<Sighting> {
  List.filled_by(is_lynx.size, time => {
    Sighting {
      time,
      photo: u32(time),
      species: if is_lynx[time] { lynx } else { badger },
      animals: 2,
    }
  })
}

fn lynx_among_100(times: [Int], take failures: List<Int> = []) -> OneSpecies<FlakySource> {
  sightings = sightings_of(List.filled_by(100, time => times.has(time)))
  OneSpecies { card: FlakySource.new(sightings, failures), species: lynx }
}

test "the first and last of 100 sightings are found, even if the card's third read fails once" {
  outcome = run_loop([lynx_among_100([0, 99], failures: [0, 0, each(0, 1)])], each(1, 8, 30, 32))
  expect written_findings(outcome.findings) == "0:0 0:99" and outcome.summary.is_whole
  expect entries_in(outcome.findings).map(entry => entry.position) == [0, 1]
}

test "a card with no lynx gives no entries, and is whole" {
  outcome = run_loop([lynx_among_100([])], each(1, 8, 30, 32))
  expect outcome.findings.is_empty() and outcome.summary.is_whole
}

test "failures of different reads between two lynx don't add up to a dead card" {
  outcome = run_loop([lynx_among_100([0, 99], failures: List.filled(101, 2))], each(1, 8, 30, 32))
  expect written_findings(outcome.findings) == "0:0 0:99" and outcome.summary.is_whole
}

test "a card that dies between two lynx is given up on" {
  dying = lynx_among_100([0, 99], failures: [0, 0, Int.max_value()])
  outcome = run_loop([dying], each(1, 8, 30, 32))
  expect written_findings(outcome.findings) == "0:0"
    and outcome.summary.cameras == [given_up(0, kept: 1)]
  expect Failures.note.calls.size == 5
}

test "a caller that's past its deadline gets the card's failure at once" {
  var salvage = Salvage.new([lynx_among_100([99], failures: [0, 1])])
  expect tasks.limit_waits(0s, () => salvage.next()) fails Unreadable {}
  expect salvage.next() is some(:entry(entry)) and entry.sighting.time == 99
}

type UpToSix = Int where 0 <= it <= 6

test "a caller who retries gets each lynx once and nothing else, however often reads fail" (
  is_lynx: List<Bool>,
  failures: List<UpToSix>,
  batch_size: SmallBatch,
) {
  all = sightings_of(is_lynx)
  source = OneSpecies { card: FlakySource.new(all, failures.map(Int)), species: lynx }
  var salvage = Salvage.new([source], [], batch_size), found = List<Sighting>()
  loop {
    next = salvage.next() catch Unreadable(_) { continue }
    :entry(entry) = (next else break) else panic("the times only go up")
    found.push(entry.sighting)
  }

  expect found == all.filter(each => each.species == lynx)
}

type UpToTwo = Int where 0 <= it <= 2

test "README.md's loop gets each lynx from a card whose reads succeed by the third try" (
  is_lynx: List<Bool>,
  failures: List<UpToTwo>,
  batch_size: SmallBatch,
) {
  all = sightings_of(is_lynx)
  source = OneSpecies { card: FlakySource.new(all, failures.map(Int)), species: lynx }
  outcome = run_loop([source], batch_size)
  expect entries_in(outcome.findings).map(entry => entry.sighting)
    == all.filter(each => each.species == lynx)
  expect outcome.summary.is_whole
}
