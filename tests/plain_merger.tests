// Compares the merger, call by call, with a plain one that has no tree and no packed keys. That
// covers when each source is read and when each failure comes, as well as the timeline.

import random
import timeline { BatchSize, Entry, Merger, RanBackwards, Sighting, Source, SpanMerger }
import ./helpers { SmallBatch }

// Fails before every read, so that each read shows among the merger's answers.
type Announcer { camera: Int, left: Deque<Sighting>, rng: random.Rng, has_announced: Bool = false }
data AboutToRead { camera: Int, batch_size: Int }

Announcer is Source {
  fn read_batch(edit self, edit batch: [Sighting]) -> Size fails AboutToRead {
    batch.fill(Sighting { time: Int.wrap(@rng.next()), photo: 0, species: 0, animals: 0 })
    @has_announced = not @has_announced
    if @has_announced { fail AboutToRead { camera: @camera, batch_size: batch.size } }

    wanted = if @rng.chance(0.7) { batch.size } else { 1 + @rng.below(batch.size) }
    count = min(wanted, @left.size)
    for edit sighting in batch[..count] { sighting = @left.pop_front() else panic("counted") }
    count
  }
}

type PlainCamera {
  source: Announcer,
  unread: Deque<Sighting> = Deque(),
  has_ended: Bool = false,
  previous_time: Int = Int.min_value(),
}

fn plain_next(edit cameras: [PlainCamera], batch_size: BatchSize) -> Entry? {
  var earliest: Entry? = none
  for number in 0..cameras.size {
    edit camera = cameras[number]
    if camera.unread.is_empty() and not camera.has_ended {
      var batch = List.filled(batch_size, Sighting { time: 0, photo: 0, species: 0, animals: 0 })
      count = camera.source.read_batch(edit batch)
      for sighting in batch[..count] { camera.unread.push_back(sighting) }
      camera.has_ended = count == 0
    }

    sighting = camera.unread.first() else continue
    Sighting { time, photo, .. } = sighting
    if time < camera.previous_time {
      fail RanBackwards { camera: number, photo, previous_time: camera.previous_time, time }
    }

    if earliest is some(entry) and entry.sighting.time <= time { continue }
    earliest = Entry { camera: number, sighting }
  }

  entry = try earliest
  _ = cameras[entry.camera].unread.pop_front()
  cameras[entry.camera].previous_time = entry.sighting.time
  entry
}

type Answer = entry(Entry) | reading(AboutToRead) | backwards(RanBackwards) | ended

fn answer_of(next: fn() -> Entry? fails AboutToRead | RanBackwards) -> Answer {
  found = next() catch problem {
    return match problem {
      AboutToRead(read) => :reading(read)
      RanBackwards(step) => :backwards(step)
    }
  }

  if found is some(entry) { :entry(entry) } else { :ended }
}

fn announcer(camera: Int, times: [Int]) -> Announcer {
  var left = Deque<Sighting>()
  for at, time in times {
    left.push_back(Sighting { time, photo: u32(at), species: u16(camera), animals: u16(at % 3) })
  }

  Announcer { camera, left, rng: random.stream(times.size, camera) }
}

fn announcers(times: List<List<Int>>) -> List<Announcer> {
  List.filled_by(times.size, camera => announcer(camera, times[camera]))
}

// All the plain merger's answers, with the last one three times, since it has to stay the same.
fn plain_answers(times: List<List<Int>>, batch_size: BatchSize) -> List<Answer> {
  var cameras = announcers(times).map(source => PlainCamera { source })
  var answers = List<Answer>(), final_answers = 0
  while final_answers < 3 {
    answer = answer_of(() => plain_next(edit cameras, batch_size))
    if answer is :ended | :backwards(_) { final_answers += 1 }
    answers.push(answer)
  }

  answers
}

// `call` asks a merger for its next answer, and then for its failed camera.
fn expect_answers(answers: [Answer], call: fn() -> (Answer, Int?)) {
  for expected in answers {
    (answer, failed_camera) = call()
    expect answer == expected
    expect failed_camera == if expected is :reading(read) { read.camera } else { none }
  }
}

fn expect_same_answers(times: List<List<Int>>, batch_size: BatchSize) {
  var merger = Merger.new(announcers(times), batch_size)
  answers = plain_answers(times, batch_size)
  expect_answers(answers, () => (answer_of(() => merger.next()), merger.failed_camera()))
}

test "any streams, sorted or not" (times: List<List<Int>>, batch_size: SmallBatch, sorts: Bool) {
  expect_same_answers(if sorts { times.map(stream => stream.sorted()) } else { times }, batch_size)
}

// Most gaps are tiny. Now and then there's a leap of any size, or a step back if that's allowed.
fn wandering_times(edit rng: random.Rng, start: Int, may_step_back: Bool) -> List<Int> {
  var times = List<Int>(), time = start
  for _ in 0..rng.below(16) {
    gap = match rng.below(100) {
      0 | 1 => 1 << rng.below(63)
      2 if may_step_back => -(1 << rng.below(63))
      else => rng.below(4)
    }

    time = time.saturating_add(gap)
    times.push(time)
  }

  times
}

type CameraCount = Int where 0 <= it <= 70

test "streams with ties, leaps and steps back" (
  seed: Int,
  start: Int,
  cameras: CameraCount,
  batch_size: SmallBatch,
  may_step_back: Bool,
) {
  var rng = random.new(seed)
  times = List.filled_by(cameras, _ => wandering_times(edit rng, start, may_step_back))
  expect_same_answers(times, batch_size)
}

test "no cameras, with a batch size that no buffer could have" {
  expect_same_answers([], Int.max_value())
}

// Short keys run out near a power of two, which depends on the cameras and the batch size.
test "a leap to the edge of what short keys hold" {
  (start, batch_size) = each((Int.min_value(), 1), (-7, 2), (0, 3))
  edge = start + (1 << each(57..=60)) - each(1, 2, 3)
  leaper = each(List.filled(1, start), [start, start], [])
  times = leaper + [edge, edge + 1, edge + 1]
  others = List.filled(each(0, 15, 31), [start + 1, start + 1, edge].list())
  expect_same_answers(others + [times], batch_size)
}

// When the times get too far apart for short keys.
type Leap = nowhere | at_the_start | partway

// Thousands of cameras take the unrolled climb, which 4,096 fill and 4,097 go beyond. A leap or a
// step back anywhere among so many would come almost at once, so just one camera has them.
test "thousands of cameras, with failed reads, a leap and a step back" {
  (cameras, leap, steps_back) = each(
    (2049, Leap.nowhere, true),
    (2049, Leap.at_the_start, true),
    (2049, Leap.partway, false),
    (4096, Leap.partway, true),
    (4097, Leap.nowhere, false),
  )

  var rng = random.new(cameras + Int(leap))
  var times =
    List.filled_by(cameras, _ => List.filled_by(rng.below(6), _ => rng.below(99)).sorted())
  if leap is :at_the_start { times[0] = [Int.min_value()] }
  if leap is :partway { times[cameras - 1] = [1, 50, Int.max_value()] }
  if steps_back { times[cameras - 2] = [2, 90, 89, 95] }
  expect_same_answers(times, 2)
}

fn is_outside(answer: Answer, first: Int?, last: Int?) -> Bool {
  :entry(entry) = answer else return false
  (first is some(start) and entry.sighting.time < start)
    or (last is some(end) and entry.sighting.time > end)
}

// A span's answers are the full timeline's, reads and failures included, less the entries outside.
fn expect_same_answers_in_span(
  times: List<List<Int>>,
  first: Int?,
  last: Int?,
  batch_size: BatchSize,
) {
  sources = announcers(times)
  if first is some(start) and last is some(end) and start > end {
    expect SpanMerger.new(sources, first, last, batch_size) fails timeline.BadSpan { .. }
    return
  }

  var merger = SpanMerger.new(sources, first, last, batch_size)
  answers = plain_answers(times, batch_size).filter(answer => not is_outside(answer, first, last))
  expect_answers(answers, () => (answer_of(() => merger.next()), merger.failed_camera()))
}

test "any span of any streams, sorted or not" (
  times: List<List<Int>>,
  first: Int?,
  last: Int?,
  batch_size: SmallBatch,
  sorts: Bool,
) {
  streams = if sorts { times.map(stream => stream.sorted()) } else { times }
  expect_same_answers_in_span(streams, first, last, batch_size)
}

test "a span whose ends are sightings' own times, among ties, leaps and steps back" (
  seed: Int,
  start: Int,
  cameras: CameraCount,
  batch_size: SmallBatch,
  may_step_back: Bool,
) {
  var rng = random.new(seed)
  times = List.filled_by(cameras, _ => wandering_times(edit rng, start, may_step_back))
  all_times = times.flat_map(stream => stream)
  (one, other) = (rng.choice(all_times) else start, rng.choice(all_times) else start)
  expect_same_answers_in_span(times, min(one, other), max(one, other), batch_size)
}
