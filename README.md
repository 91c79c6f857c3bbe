# timeline

A package that merges camera traps' time-ordered streams of sightings into one timeline. The result is what a stable sort of all the streams would give, laid end to end in camera order, but the streams are only read a small batch at a time. An ordinary merge stops at a bad clock, and can give just a [span of dates](#merging-a-span-of-dates). A [salvage](#salvaging-a-survey) carries on past bad clocks and dead cards, and says what it left out.

Add it to your program with `stet add PATH/TO/THIS/FOLDER forest/timeline`.

```stet
import forest/timeline { ListSource, Merger, Sighting }

fn seen_at(time: Int, photo: u32) -> Sighting { Sighting { time, photo, species: 7, animals: 1 } }

fn main() {
  ford = ListSource.new([seen_at(10, 1), seen_at(30, 2)])
  ridge = ListSource.new([seen_at(10, 1), seen_at(20, 2)])
  for entry in Merger.new([ford, ridge]) {
    Console.print("time {entry.sighting.time}: camera {entry.camera}")
  }
}
```
```text
time 10: camera 0
time 10: camera 1
time 20: camera 1
time 30: camera 0
```

| Name | What it is |
|-|-|
| `Sighting` | A `time`, which is any Int in a unit that all the cameras share, with a `photo` number, a `species` and a count of `animals`. |
| `Source` | The trait for one camera's stream. Its `read_batch` writes to the start of a slice and returns how many sightings it wrote. A short batch is fine, and 0 ends the stream. Its `unread_sightings` is optional, and only for proofs. |
| `ListSource` | A source for sightings that are already in memory. |
| `Merger.new(sources, batch_size = 32)` | An iterator over the timeline. Use `for`, `list()`, or `next()` if you want to carry on after a source fails. |
| `Entry` | A `sighting` and its `camera`, which is its source's position in `sources`. |
| `RanBackwards` | The failure for a stream whose time goes down. It has the camera, the photo and both times. Equal times are fine. |

If a source fails, `next()` passes its failure on and loses nothing, and calling it again retries that source. The failure is passed on unchanged, and `failed_camera()` says whose read it was. That's none if the latest call didn't fail in a read. If a camera runs backwards, the timeline stops just after that camera's last good sighting, and every later call fails too. Entries that came out before then are in order, but they aren't the whole timeline.

If a source reads from another merger, catch that merger's `RanBackwards` and fail with a type of your own. Otherwise it looks like the outer merger's, but has the inner one's camera number. `failed_camera()` tells them apart, since it's none after the outer merger's own.

demo/main.stet shows how to write a source, and what a camera with a reset clock looks like. A failed read delivers nothing, so its memory card first delivers every line before a bad one, and then fails with that line at each read.

    stet build demo/main.stet -o tmp/demo && tmp/demo

## Merging a span of dates
A `SpanMerger` is an ordinary merge that gives only the entries from a first time to a last, with both included.

```stet
import forest/timeline { ListSource, Sighting, SpanMerger }

fn card(times: [Int]) -> ListSource {
  ListSource.new(times.map(time => Sighting { time, photo: 0, species: 7, animals: 1 }))
}

fn main() {
  cards = [card([10, 20, 30, 40]), card([20, 30, 35]), card([5, 50])]
  for entry in SpanMerger.new(cards, first: 20, last: 30) {
    Console.print("time {entry.sighting.time}: camera {entry.camera}")
  }
}
```
```text
time 20: camera 0
time 20: camera 1
time 30: camera 0
time 30: camera 1
```

| Name | What it is |
|-|-|
| `SpanMerger.new(sources, first = none, last = none, batch_size = 32)` | An iterator over the entries in the span. Leave out an end for no limit on that side. Failures, retries and `failed_camera()` are as for a `Merger`. |
| `BadSpan` | How `SpanMerger.new` fails if `first` is later than `last`, before anything is read. It has both times. Equal times are fine, and mean that one instant. |

**Every source is still read to its end.** A camera with the times 10, 20, 50, 25 has a sighting between 20 and 30 that only shows after 50, so the span isn't known to be complete until then. A step back or a failed read is reported wherever it is, even after the span's last entry. So a span takes about as long as the whole merge, and doesn't end if a source never does.

**A span's entries are only known to be its earliest, and complete, once it has ended,** which is when `next()` returns none. If a camera has 10, 28, 22, the span from 20 to 30 gives 28, and only the call after that fails. So if you leave early, as `first()` or a `break` does, you get 28 with no error.

## Salvaging a survey
A `Salvage` takes the same sources, and hands out every sighting that they deliver, either as an entry or as set aside. Run it, see what was left out, correct the clocks, and run it again on fresh sources.

```stet
import forest/timeline { Correction, ListSource, Salvage, Sighting }

fn card(times: [Int]) -> ListSource {
  ListSource.new(times.map(time => Sighting { time, photo: 0, species: 7, animals: 1 }))
}

fn run(corrections: [Correction]) {
  var salvage = Salvage.new([card([10, 30, 5, 40]), card([20])], corrections)
  while salvage.next() is some(finding) {
    match finding {
      :entry(entry) => {
        doubt = if entry.is_doubtful { ", doubtful" } else { "" }
        Console.print("time {entry.sighting.time}: camera {entry.camera}{doubt}")
      }
      :set_aside(aside) =>
        Console.print("set aside: camera {aside.camera} at {aside.position}, {aside.reason}")
    }
  }

  summary = salvage.summary()
  for listed in summary.cameras {
    Console.print("camera {listed.camera}: {listed.kept} kept, {listed.set_aside} set aside")
  }

  Console.print("whole: {summary.is_whole}")
}

fn main() {
  run([])
  Console.print("\nWith camera 0's clock corrected:")
  run([Correction { camera: 0, position: 2, shift: 30 }])
}
```
```text
time 10: camera 0
time 20: camera 1
time 30: camera 0
set aside: camera 0 at 2, backwards
time 40: camera 0, doubtful
camera 0: 3 kept, 1 set aside
whole: false

With camera 0's clock corrected:
time 10: camera 0
time 20: camera 1
time 30: camera 0
time 35: camera 0
time 70: camera 0
whole: true
```

A sighting's position is its place in its camera's stream, counted from 0.

| Name | What it is |
|-|-|
| `Salvage.new(sources, corrections = [], batch_size = 32)` | An iterator over findings. `for` and `list()` use it up, so call `next()` if you want its summary or to carry on after a source fails. |
| `Correction` | A `camera`, a `position` and a `shift`. From that position until the camera's next correction, the shift is added to each recorded time. Shifts don't accumulate, the list can be in any order, and one past the stream's end does nothing. |
| `BadCorrection` | How `Salvage.new` fails, before anything is read. It has the `correction`, its `index` in your list and a `reason`: `:unknown_camera`, `:negative_position`, or `:repeated` for a second one at a camera and position. |
| `Finding` | Either `:entry(SalvagedEntry)` or `:set_aside(SetAside)`. Each camera's come in its stream's order. |
| `SalvagedEntry` | A `camera`, a `position`, the `sighting` with its corrected time, its `recorded_time` and `is_doubtful`. The entries are the stable sort of the kept sightings by corrected time. |
| `SetAside` | A `camera`, a `position`, the unchanged `sighting` and a `reason`. That's `:out_of_range` if the corrected time wouldn't fit in an Int, or `:backwards` if it's earlier than that of the camera's last kept sighting. |
| `summary()` | A `Summary` of what has been handed out so far. Its `cameras` lists each one that had something set aside or was given up on, in camera order. `is_whole` is only true once `next()` has returned none, with no camera listed. |
| `CameraSummary` | A `camera`, how many were `kept`, how many of those are `doubtful`, how many were `set_aside`, the position of the `first_set_aside`, and `was_given_up`. |

**Doubt.** A clock that jumped back is probably still wrong when it catches up. So an entry is doubtful if its camera has had a sighting set aside at or after the position of the correction in force, or since the stream's start if there's none. A correction with a shift of 0 says that the clock is right again from there.

**A time that's wrongly far ahead can't be told from a true one, so it's kept, and what follows is set aside.** Of 10, 9000, 12, 13, it keeps 10 and 9000, with no doubt on either. So look at the last entry before a camera's `first_set_aside` too. Here, shifts of -8989 from position 1 and 0 from position 2 make the timeline whole.

**Dead cards.** A source's failure is passed on unchanged, and the next call tries that read again. Or call `give_up()` first: the camera that `failed_camera()` names is then never read again, and the others carry on. All that it delivered has come out by then. At any other time `give_up()` fails with `NoFailedRead`, and changes nothing.

One failure doesn't mean that a card is dead, so the loop below only gives up on a camera once the same read has failed three times running. If a read fails when the caller is canceled or past its deadline, the loop passes that failure on and keeps the camera, so you can run it again on the same salvage. At a normal end, it says which cameras it gave up on, and whether the timeline is whole. This program is demo/dead_cards.stet:

```stet
import forest/timeline { Finding, ListSource, Salvage, Sighting, Source }
import tasks

const max_tries = 3

// Passes each finding to `record`, and each camera that it gives up on to `report`, with the cause.
pub fn read_survey<S: Source + Owned>(
  edit salvage: Salvage<S>,
  record: fn(Finding),
  report: fn(Int, S.Failure),
) {
  var failures = 0
  loop {
    retried = salvage.failed_camera()
    next = salvage.next() catch problem {
      // Good cards' reads fail too once the caller is canceled or past its deadline.
      if tasks.is_canceled() { fail problem }

      // The same call can get past one camera's read, and then fail in another's.
      camera = salvage.failed_camera() else panic("a salvage only fails in a read")
      failures = if camera == retried { failures + 1 } else { 1 }
      if failures == max_tries {
        salvage.give_up()
        report(camera, problem)
      }

      continue
    }

    record(next else break)
  }

  summary = salvage.summary()
  for listed in summary.cameras.filter(each => each.was_given_up) {
    Console.print("gave up on camera {listed.camera}, with {listed.kept} kept")
  }

  Console.print("whole: {summary.is_whole}")
}

type CardProblem = unreadable

// A stand-in for a real card, whose first reads fail.
type DampCard { sightings: ListSource, failures: Int }

DampCard is Source {
  fn read_batch(edit self, edit batch: [Sighting]) -> Size fails CardProblem {
    if @failures == 0 { return @sightings.read_batch(edit batch) }
    @failures -= 1
    fail :unreadable
  }
}

fn card(times: [Int], failures: Int) -> DampCard {
  sightings = times.map(time => Sighting { time, photo: 0, species: 7, animals: 1 })
  DampCard { sightings: ListSource.new(sightings), failures }
}

fn print_finding(finding: Finding) {
  match finding {
    :entry(entry) => Console.print("time {entry.sighting.time}: camera {entry.camera}")
    :set_aside(aside) => Console.print("set aside: camera {aside.camera} at {aside.position}")
  }
}

fn main() {
  var salvage = Salvage.new([card([10, 30], failures: 2), card([20], failures: 99)])
  read_survey(edit salvage, print_finding, (camera, problem) => {
    Console.print("camera {camera}: {problem}")
  })
}
```
```text
camera 1: unreadable
time 10: camera 0
time 30: camera 0
gave up on camera 1, with 0 kept
whole: false
```

**Keep every camera's place in a second run.** A camera is its place in the list, so dropping a dead card renumbers those after it. Their corrections then move other cameras' times, and the result can still be called whole. For a card that's left out, put an empty source in its place, such as `ListSource.new([])` or one of your own type with nothing on it. "Whole" then says nothing of that card.

## Picking out one species
**A source that filters its batches mustn't return an empty one.** The package can't tell that from the stream's end, so the rest of the card would be lost with no warning, and a salvage could still be called whole. Read on until there's a match, or the card has ended.

`OneSpecies` does that for any other source, and misses nothing when a read fails and is retried. One read of it can take many of the card, so when it reads on, it tries that read up to three times itself. Otherwise the loop above would take failures of different reads for a dead card. This program is demo/one_species.stet:

```stet
import forest/timeline { ListSource, Salvage, Sighting, Source }
import tasks

pub data OneSpecies<S: Source + Owned> { card: S, species: u16 }

pub OneSpecies<S: Source + Owned> is Source {
  fn read_batch(edit self, edit batch: [Sighting]) -> Size fails S.Failure {
    var retries_left = 0
    loop {
      // No match is in hand at a read, so a failure loses nothing.
      count = @card.read_batch(edit batch) catch problem {
        if retries_left == 0 or tasks.is_canceled() { fail problem }
        retries_left -= 1
        continue
      }

      var kept = 0
      for at in 0..count {
        if batch[at].species != @species { continue }
        batch[kept] = batch[at]
        kept += 1
      }

      // Returning 0 would end the stream, so read on unless the card has ended.
      if kept > 0 or count == 0 { return kept }

      // The caller can't tell that this is a new read, and would add its failures to the last
      // one's. So it gets its three tries here.
      retries_left = 2
    }
  }
}

const badger: u16 = 0
const lynx: u16 = 1

fn main() {
  sightings = List.filled_by(100, time => {
    Sighting { time, photo: 0, species: if time is 0 | 99 { lynx } else { badger }, animals: 1 }
  })

  for finding in Salvage.new([OneSpecies { card: ListSource.new(sightings), species: lynx }]) {
    match finding {
      :entry(entry) => Console.print("time {entry.sighting.time}: position {entry.position}")
      :set_aside(aside) => Console.print("set aside: position {aside.position}")
    }
  }
}
```
```text
time 0: position 0
time 99: position 1
```

**Positions count only what such a source delivers.** The second lynx is at position 1, though it's at 99 on the card. So a correction's position has to be counted in the same way, and can't be carried over from a run of the whole card.

## Speed and memory
Each node of a loser tree keeps the loser's time and stream number as one key, so a level costs one comparison, ties included, and no branch that depends on it. A stream that has ended becomes a key above every real one. The cameras are divided into 16 groups, each of which plays one key ahead, so that the processor can work on several sightings at once.

Keys are 64 bits for as long as the times fit. For 4,000 cameras at the default batch size, that's 2^47 ticks from the earliest sighting: thousands of years in milliseconds, four years in microseconds or 39 hours in nanoseconds. After that the merger carries on with 128-bit keys, which give the same timeline in about twice the time.

    stet build bench/season.stet -o tmp/season && tmp/season

That makes up a season of 20 million sightings from 4,000 cameras, and merges it, ten times over. It takes about 4.3 s on one core of a 2 GHz Xeon, of which over a quarter goes on making up the sightings, and peaks at 2.6 MB.

    stet build bench/even_spread.stet -o tmp/even_spread && tmp/even_spread

That merges 20 million evenly spread sightings and checks each entry, in about 0.4 s. `tmp/even_spread 4000 50000 32` does ten times as many in the same memory.

The buffers take 16 bytes × cameras × batch size, with the batch size rounded up to a power of two. That's 2 MB for 4,000 cameras at the default. The rest of the merger takes about 1 KB and under 60 bytes a camera, not counting your sources. Larger batches mean fewer reads but more cache misses: the second benchmark takes about a quarter longer with batches of 256.

A span takes the same memory as a merge without one.

    stet build bench/span.stet -o tmp/span && tmp/span

That picks 40,000 entries out of 20 million sightings in under a second, and peaks at 2.2 MB. `tmp/span 100000` has twenty times as many sightings, in the same memory.

A salvage uses the same buffers and tree, always with 128-bit keys and without playing ahead.

    stet build bench/salvage.stet -o tmp/salvage && tmp/salvage

That salvages 20 million sightings from 4,000 cameras twice, first setting nearly all of them aside and then with a correction for each camera. Each run takes 1 to 1.5 s, and the program peaks at 3.5 MB. `tmp/salvage 500` and `tmp/salvage 100000` take the same memory. Times that interleave at random take about 2.5 s, or 4 s with a million corrections.

## What's proved, and what isn't
**Proved of the ordinary merge with no span,** for any number of cameras, any batch size and any times:
- Merging `ListSource`s gives exactly the stable sort of the streams laid end to end. So each sighting comes out once, unchanged and with its own camera.
- That merge fails if a stream runs backwards, and only then. It always comes to an end.
- Short batches, failed reads and junk left in a batch change neither the timeline nor whether it fails, for a caller who tries again.
- It doesn't panic, even with short batches and failed reads, as long as cameras × batch size is at most 2^55.

**Proved of that merge whatever a source does,** about the sightings that it has delivered:
- The entries so far are in order, and are the start of each camera's stream and nothing else. That holds after a failure too.
- The timeline only ends once every source has ended, and then it's the stable sort and no stream ran backwards.
- The merger's own `RanBackwards` has the camera, photo and times of that camera's first step back, and every later call fails with it too.
- A buffer is only refilled when it's empty, and never after its source's end. A refill reads once, and fails just when that read does.
- If the source's reads return, so does `next()`. It only panics if a source reports more sightings than its batch holds.
- The tree is built once. After that, a call of `next()` plays at most two matches for each level of the tree. A match picks the earlier of two sightings.

The first list is in proved.stet, and most of the second is on `Merger` in merger.stet. proofs/stable_sort.stet says what a stable sort is.

**Proved of a merge with a span,** for any streams, span and batches, and for a caller who tries failed reads again:
- It's refused just when the first time is later than the last, and the failure has both.
- The entries so far are just those of the full timeline so far that lie in the span, in the same order. At the end they're the stable sort of the sightings in the span, so none of those is missing and there are no others.
- It only ends once every source has ended. It fails with `RanBackwards` if a stream runs backwards, inside the span or not, and only then.
- Once its buffers are made, it only panics if a source reports more sightings than its batch holds.

These are on `SpanMerger` in span.stet, and in proved.stet.

**Proved of a salvage,** for any streams, corrections and batches, whichever reads fail and whichever cameras are given up on:
- It's refused just when a correction is wrong, and the failure names such a correction and its fault.
- Each camera's findings are the start of its stream, in order, with each sighting once and as it was recorded. When the salvage ends, they're all that the camera delivered, which is its whole stream unless it was given up on.
- Each sighting is corrected, kept or set aside, and marked doubtful, just as described above.
- The entries so far are in order, and at the end they're the stable sort of the kept sightings.
- The summary lists just the cameras that it should, in order and with the right counts. It says whole just when the salvage has ended with none listed, and then every sighting is an entry.
- `failed_camera()` names a camera just when the latest `next()` failed and nothing has been given up on since. Giving up is refused just when it names none, and then changes nothing. Otherwise it ends that camera's stream and no other, and that buffer is never refilled.
- If the source's reads return, so does `next()`. It only panics if a source reports more sightings than its batch holds, or a count of one camera's sightings overflows an Int.

These are on `Salvage` in salvage.stet, and in proved.stet. proofs/salvage_rules.stet says what should become of each sighting.

**Where the proofs stop:**
- They cover a loop that calls `next()`. Stet's own `for` and `list()` are only tested.
- They say nothing of running out of memory.
- They don't cover mistakes in a source of your own. What it "has delivered" is the part of the batch that it counted, in the reads that succeeded.
  - **Whatever a failed read wrote is ignored, so the source has to offer those sightings again.** If it doesn't, they're lost with no warning, and a salvage can still be called whole.
  - If it counts sightings that it didn't write, the timeline can have blank or repeated ones, with no error.
  - To rule out both, give the source an `unread_sightings`, as `ListSource` does, and run `stet prove`, which holds your `read_batch` to it.
- What they say of `RanBackwards` is about the merger's own. If a source fails with that type, it's passed on and retried like any other failed read, whichever camera it names.
- Stet proves generic code for each type that it's used with. So a program that imports this proves some of the merger's claims again for its own sources, which takes 15 to 30 s the first time. The same goes for a salvage's.

**Only tested:**
- That each sighting plays exactly one match for each level over a whole run. The test counts them in the tree alone, for up to 4,097 streams. That a match compiles to one comparison isn't checked at all.
- That memory doesn't depend on the streams' length, on how much lies outside a span or on how much a salvage sets aside, and that a merger allocates nothing after the first entry.
- That twenty million sightings merge, or are salvaged, in seconds.
- That a source is only read to refill its buffer, that its failure reaches the caller, and that the next call tries that read again. The merger's reads, entries and failures are compared call by call with a plain one's, on generated streams of up to 70 cameras, and on a few merges of 2,049 to 4,097.
- That `failed_camera()` names the very camera whose read failed, and so that a salvage gives up on the right one. Outside a salvage, it's also only tested that it names none at other times.
- That a merge with a span comes to an end when its sources do, and that a refused span reads nothing. It's also compared call by call with the plain merger, for its reads, its failures and `failed_camera()`.
- That a salvage only reads a source to refill its buffer, passes its failure on unchanged, and tries that read again unless the camera is given up on. It's compared with a plain one on generated surveys of up to 40 cameras, and on two of about 4,000.
- All that's said of the demo's card, the loop for dead cards and the species source. They're tried on generated cards, batch sizes and failures, and the loop with a deadline or a cancel in each try of a read. test/readme.sh runs every program on this page, and checks that it prints what's shown.

Other tests compare the timeline with std's own stable sort, which checks the proofs' definition of one.

**Checked at run time:** each sighting's time against the one before it. The program panics if a batch size is below 1, or if a source reports more sightings than its batch holds. It stops if the buffers can't fit in memory.
