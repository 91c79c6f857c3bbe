# timeline

This package merges the sightings of thousands of camera traps into one timeline. Each camera reports in time order, and the result is what a stable sort of all their streams would give, laid end to end in camera order. The streams are read a small batch at a time, so merging twenty million sightings takes under a second and a few megabytes.

An ordinary merge stops at a bad clock, and can give just a [span of dates](#merging-a-span-of-dates). A [salvage](#salvaging-a-survey) carries on past bad clocks and dead cards, and says what it left out.

## Running a merge
Add the package to your program with `stet add PATH/TO/THIS/FOLDER forest/timeline`. Then save this as main.stet, and run it with `stet run main.stet`.

```stet
import forest/timeline { ListSource, Merger, Sighting }

fn seen_at(time: Int, photo: u32) -> Sighting { Sighting { time, photo, species: 7, animals: 1 } }

fn main() {
  ford = ListSource.new([seen_at(10, 1), seen_at(30, 2)])
  ridge = ListSource.new([seen_at(10, 1), seen_at(20, 2)])
  for entry in Merger.new([ford, ridge]) {
    Console.print("time {entry.sighting.time}: camera {entry.camera}")
  }
}
```
```text
time 10: camera 0
time 10: camera 1
time 20: camera 1
time 30: camera 0
```

A `Sighting`'s time is any Int, in a unit that all the cameras share. Each camera has a source, and its number is that source's place in the list. A `ListSource` holds sightings that are already in memory, and for anything else you [write your own](#writing-a-source). timeline.stet lists every name that you can use.

`Merger.new(sources, batch_size = 32)` makes an iterator over the entries. Use `for` or `list()`, or call `next()` if you want to carry on after a failure. A merge can fail in two ways:
- **A source fails.** Its failure is passed on unchanged, nothing is lost, and the next call tries that read again. `failed_camera()` says whose read it was, and is none if the latest call didn't fail in a read.
- **A camera's time goes down.** The merge fails with `RanBackwards` just after that camera's last good sighting, and so does every later call. The entries before then are in order, but they aren't the whole timeline. Equal times are fine.

## Merging a span of dates
`SpanMerger.new(sources, first = none, last = none, batch_size = 32)` gives only the entries from a first time to a last, with both included. Leave out an end for no limit on that side. If `first` is later than `last`, it fails with `BadSpan` before anything is read. Its other failures are the same as a `Merger`'s.

```stet
import forest/timeline { ListSource, Sighting, SpanMerger }

fn card(times: [Int]) -> ListSource {
  ListSource.new(times.map(time => Sighting { time, photo: 0, species: 7, animals: 1 }))
}

fn main() {
  cards = [card([10, 20, 30, 40]), card([20, 30, 35]), card([5, 50])]
  for entry in SpanMerger.new(cards, first: 20, last: 30) {
    Console.print("time {entry.sighting.time}: camera {entry.camera}")
  }
}
```
```text
time 20: camera 0
time 20: camera 1
time 30: camera 0
time 30: camera 1
```

**Label its arguments.** A `SpanMerger`'s second argument is a time, where a `Merger`'s is a batch size. So `SpanMerger.new(cards, 64)` compiles, and leaves out everything before time 64.

**Every source is still read to its end,** because a camera with the times 10, 20, 50, 25 has a sighting between 20 and 30 that only shows after 50. A step back or a failed read is reported wherever it is, even before the span's first entry or after its last. So a span takes about as long as the whole merge, and doesn't end if a source never does.

**A span's entries are only known to be its earliest, and complete, once `next()` has returned none.** If a camera has 10, 28, 22, the span from 20 to 30 gives 28, and only the call after that fails. So if you leave early, as `first()` or a `break` does, you get 28 with no error.

## Salvaging a survey
`Salvage.new(sources, corrections = [], batch_size = 32)` hands out every sighting that its sources deliver, either as an entry or as set aside. Run it, see what was left out, correct the clocks, and run it again on fresh sources. `for` and `list()` use a salvage up, so call `next()` if you want its summary or to carry on after a source fails.

```stet
import forest/timeline { Correction, ListSource, Salvage, Sighting }

fn card(times: [Int]) -> ListSource {
  ListSource.new(times.map(time => Sighting { time, photo: 0, species: 7, animals: 1 }))
}

fn run(corrections: [Correction]) {
  var salvage = Salvage.new([card([10, 30, 5, 40]), card([20])], corrections)
  while salvage.next() is some(finding) {
    match finding {
      :entry(entry) => {
        doubt = if entry.is_doubtful { ", doubtful" } else { "" }
        Console.print("time {entry.sighting.time}: camera {entry.camera}{doubt}")
      }
      :set_aside(aside) =>
        Console.print("set aside: camera {aside.camera} at {aside.position}, {aside.reason}")
    }
  }

  summary = salvage.summary()
  for listed in summary.cameras {
    Console.print("camera {listed.camera}: {listed.kept} kept, {listed.set_aside} set aside")
  }

  Console.print("whole: {summary.is_whole}")
}

fn main() {
  run([])
  Console.print("\nWith camera 0's clock corrected:")
  run([Correction { camera: 0, position: 2, shift: 30 }])
}
```
```text
time 10: camera 0
time 20: camera 1
time 30: camera 0
set aside: camera 0 at 2, backwards
time 40: camera 0, doubtful
camera 0: 3 kept, 1 set aside
whole: false

With camera 0's clock corrected:
time 10: camera 0
time 20: camera 1
time 30: camera 0
time 35: camera 0
time 70: camera 0
whole: true
```

A sighting's position is its place in its camera's stream, counted from 0. A `Correction` adds its shift to each recorded time, from its position until that camera's next correction. Shifts don't accumulate, the list can be in any order, and a correction past the stream's end does nothing. `Salvage.new` fails with `BadCorrection`, before anything is read, for an unknown camera, a negative position, or a second correction at one camera and position.

A sighting is set aside, unchanged, as `:out_of_range` if its corrected time wouldn't fit in an Int, or as `:backwards` if that time is earlier than its camera's last kept one. The rest are entries, which come in order of their corrected times and also keep their `recorded_time`. Each camera's findings come in its stream's order.

`summary()` covers what has been handed out so far. It lists each camera that had something set aside or was given up on, in camera order and with its counts. `is_whole` is only true once `next()` has returned none, with no camera listed. **It visits every camera, so it's slow to ask for after each finding.**

**A clock that jumped back is probably still wrong when it catches up.** So an entry is doubtful if its camera has had a sighting set aside at or after the position of the correction in force, or since the stream's start if there's none. A correction with a shift of 0 says that the clock is right again from there.

**A time that's wrongly far ahead can't be told from a true one, so it's kept, and what follows is set aside.** Of 10, 9000, 12, 13, a salvage keeps 10 and 9000, with no doubt on either. So look at the last entry before a camera's `first_set_aside` too. Here, shifts of -8989 from position 1 and 0 from position 2 make the timeline whole.

### Dead cards
After a source fails, you can call `next()` to try that read again, or call `give_up()` first. The camera that `failed_camera()` names is then never read again, and the others carry on. All that it delivered has come out by then. At any other time `give_up()` fails with `NoFailedRead`, and changes nothing.

One failure doesn't mean that a card is dead, so this loop only gives up on a camera once the same read has failed three times running. If a read fails when the caller is canceled or past its deadline, the loop passes that failure on and keeps the camera, so you can run it again on the same salvage. The program is demo/dead_cards.stet.

```stet
import forest/timeline { Finding, ListSource, Salvage, Sighting, Source }
import tasks

const max_tries = 3

// Passes each finding to `record`, and each camera that it gives up on to `report`, with the cause.
pub fn read_survey<S: Source + Owned>(
  edit salvage: Salvage<S>,
  record: fn(Finding),
  report: fn(Int, S.Failure),
) {
  var failures = 0
  loop {
    retried = salvage.failed_camera()
    next = salvage.next() catch problem {
      // Good cards' reads fail too once the caller is canceled or past its deadline.
      if tasks.is_canceled() { fail problem }

      // The same call can get past one camera's read, and then fail in another's.
      camera = salvage.failed_camera() else panic("a salvage only fails in a read")
      failures = if camera == retried { failures + 1 } else { 1 }
      if failures == max_tries {
        salvage.give_up()
        report(camera, problem)
      }

      continue
    }

    record(next else break)
  }

  summary = salvage.summary()
  for listed in summary.cameras.filter(each => each.was_given_up) {
    Console.print("gave up on camera {listed.camera}, with {listed.kept} kept")
  }

  Console.print("whole: {summary.is_whole}")
}

type CardProblem = unreadable

// A stand-in for a real card, whose first reads fail.
type DampCard { sightings: ListSource, failures: Int }

DampCard is Source {
  fn read_batch(edit self, edit batch: [Sighting]) -> Size fails CardProblem {
    if @failures == 0 { return @sightings.read_batch(edit batch) }
    @failures -= 1
    fail :unreadable
  }
}

fn card(times: [Int], failures: Int) -> DampCard {
  sightings = times.map(time => Sighting { time, photo: 0, species: 7, animals: 1 })
  DampCard { sightings: ListSource.new(sightings), failures }
}

fn print_finding(finding: Finding) {
  match finding {
    :entry(entry) => Console.print("time {entry.sighting.time}: camera {entry.camera}")
    :set_aside(aside) => Console.print("set aside: camera {aside.camera} at {aside.position}")
  }
}

fn main() {
  var salvage = Salvage.new([card([10, 30], failures: 2), card([20], failures: 99)])
  read_survey(edit salvage, print_finding, (camera, problem) => {
    Console.print("camera {camera}: {problem}")
  })
}
```
```text
camera 1: unreadable
time 10: camera 0
time 30: camera 0
gave up on camera 1, with 0 kept
whole: false
```

**Keep every camera's place in a second run.** Dropping a dead card from the list renumbers the cameras after it. Their corrections then move other cameras' times, and the result can still be called whole. So put an empty source in its place, such as `ListSource.new([])` or one of your own type with nothing on it. "Whole" then says nothing of that card.

## Writing a source
A `Source` needs one method, `read_batch`, which writes the next sightings to the start of a batch and returns how many it wrote. A short batch is fine. demo/main.stet has one that parses a memory card, and `stet run demo/main.stet` runs it.

Your source has to get these things right, and the package can't detect most of the mistakes:
- **Return 0 only when the stream has ended.** A source that filters its batches has to read on until it has a match. Otherwise the rest of the card is lost with no warning, and a salvage can still be called whole.
- **After a failed read, offer the same sightings again.** Whatever that read wrote is ignored, so they too would be lost with no warning, from a salvage that's called whole.
- **Deliver the good sightings before you fail at a bad one.** The demo's card returns the lines before a bad one as a short batch, and then fails at each later read.
- **Count only what you wrote.** Otherwise the timeline can have blank or repeated sightings, with no error. A count that's larger than the batch is a panic.
- **If you read from another merger, turn its `RanBackwards` into a failure of your own.** Otherwise it looks like the outer merger's, though it has the inner camera's number, and is retried like any failed read. Only `failed_camera()` tells them apart, since it's none after the outer merger's own.
- **Keep reads quick.** Sources are read one at a time, so their waits add up. A wait of 1 ms in each of 4,000 sources puts the first entry at least 4 s away.

If a source knows its whole stream, give it an `unread_sightings`, as `ListSource` does. `stet prove` then holds your `read_batch` to it, which rules out lost and made-up sightings. Stet also proves some of this package's claims again for your own type of source. The first time, that takes about 20 s on four cores for a merge, and as long for a salvage.

### Picking out one species
`OneSpecies` filters any other source, and misses nothing when a read fails and is retried. When it reads on past a batch with no match, it tries that read up to three times itself. Otherwise the loop above would take failures of different reads for a dead card. The program is demo/one_species.stet.

```stet
import forest/timeline { ListSource, Salvage, Sighting, Source }
import tasks

pub data OneSpecies<S: Source + Owned> { card: S, species: u16 }

pub OneSpecies<S: Source + Owned> is Source {
  fn read_batch(edit self, edit batch: [Sighting]) -> Size fails S.Failure {
    var retries_left = 0
    loop {
      // No match is in hand at a read, so a failure loses nothing.
      count = @card.read_batch(edit batch) catch problem {
        if retries_left == 0 or tasks.is_canceled() { fail problem }
        retries_left -= 1
        continue
      }

      var kept = 0
      for at in 0..count {
        if batch[at].species != @species { continue }
        batch[kept] = batch[at]
        kept += 1
      }

      // Returning 0 would end the stream, so read on unless the card has ended.
      if kept > 0 or count == 0 { return kept }

      // The caller can't tell that this is a new read, and would add its failures to the last
      // one's. So it gets its three tries here.
      retries_left = 2
    }
  }
}

const badger: u16 = 0
const lynx: u16 = 1

fn main() {
  sightings = List.filled_by(100, time => {
    Sighting { time, photo: 0, species: if time is 0 | 99 { lynx } else { badger }, animals: 1 }
  })

  for finding in Salvage.new([OneSpecies { card: ListSource.new(sightings), species: lynx }]) {
    match finding {
      :entry(entry) => Console.print("time {entry.sighting.time}: position {entry.position}")
      :set_aside(aside) => Console.print("set aside: position {aside.position}")
    }
  }
}
```
```text
time 0: position 0
time 99: position 1
```

**Positions count only what such a source delivers.** The second lynx is at position 1, though it's at 99 on the card. So a correction's position has to be counted in the same way, and can't be carried over from a run of the whole card.

## Speed and memory
The merge uses a loser tree, in which a sighting costs one comparison for each level. Its keys are 64 bits for as long as the times fit. For 4,000 cameras at the default batch size, that's thousands of years in milliseconds, four years in microseconds or 39 hours in nanoseconds. After that it carries on with 128-bit keys, which give the same timeline in about twice the time. A salvage always uses those.

The buffers take 16 bytes × cameras × batch size, with the batch size rounded up to a power of two. That's 2 MB for 4,000 cameras at the default. The rest of a merger takes about 1 KB and under 60 bytes a camera, not counting your sources. Larger batches mean fewer reads but more cache misses, so batches of 256 take about a quarter longer. The program panics if a batch size is below 1, and stops if the buffers can't fit in memory.

Each benchmark makes up 20 million sightings from 4,000 cameras, and needs under 4 MB. To run one, use `stet build bench/season.stet -o tmp/season && tmp/season`. These times are for one core of a 2 GHz Xeon.

| Benchmark | What it does | Time |
|-|-|-|
| even_spread | It merges evenly spread sightings. | About 0.4 s |
| season | It merges six months of bursts, ten times over. | About 4.3 s |
| span | It picks out 40,000 entries. | Under 1 s |
| salvage | It salvages reset clocks, without corrections and then with them. | 1 to 1.5 s each |

A salvage whose times interleave at random takes about 2.5 s, or 4 s with a million corrections.

## What's proved, and what's only tested
**These are proved,** for any streams and batches, and for a caller who calls `next()` again after a failed read:
- A merge gives exactly the stable sort, so each sighting comes out once, with its own camera. A span gives just the part that lies in it. Either one stops with `RanBackwards` if a stream runs backwards, and only then.
- A salvage hands out each delivered sighting once, and corrects it, doubts it or sets it aside as this page says. Its entries are the stable sort of what it kept, and its summary has the right cameras and counts.
- After its first entry, a `Merger` plays at most two matches for each level of the tree in a call.
- Once the buffers are made, the package only panics if a source overstates its batch, or a salvage's count overflows an Int.

The claims have the detail. Start with proved.stet, and then read those on `Merger`, `SpanMerger` and `Salvage`. The proofs don't cover running out of memory, or the mistakes that are listed under [Writing a source](#writing-a-source).

**These are only tested,** mostly against plain models on generated streams:
- `for` and `list()` give what `next()` does.
- A source is read at the right moments, its failure reaches the caller, and the next call retries it. `failed_camera()` names the right camera, so a salvage gives up on the right one.
- A span ends when its sources do, and what a salvage sets aside comes at the right place among other cameras' findings.
- Memory doesn't grow with the streams' length, twenty million sightings take seconds, and over a whole run each plays one match for each level. Nothing checks that a match compiles to one comparison.
- The demo's card, the loop for dead cards and the species source do as this page says, and each program here prints what's shown.
