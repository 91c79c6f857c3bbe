// Worked examples of a merge with a span, through the names that a caller has.

import timeline { BadSpan, BatchSize, Entry, ListSource, Merger, RanBackwards, SpanMerger }
import ./helpers { FlakySource, NeverRead, Unreadable, sightings_at, source_of, written }

fn span_of(
  times: List<List<Int>>,
  batch_size: BatchSize,
  first: Int? = none,
  last: Int? = none,
) -> SpanMerger<ListSource> {
  SpanMerger.new(times.map(source_of), first, last, batch_size)
}

const survey: List<List<Int>> = [[10, 20, 30, 40], [20, 30, 35], [5, 50]]

test "a span includes both its ends, and then stays ended" {
  var merger = span_of(survey, each(1, 2, 32), first: 20, last: 30), entries = List<Entry>()
  while merger.next() is some(entry) { entries.push(entry) }
  expect written(entries) == "0:20 1:20 0:30 1:30"
  for _ in 0..3 { expect merger.next() is none }
}

test "either end can be left out, or both can be the same instant" {
  batch_size = each(1, 2, 32)
  expect written(span_of(survey, batch_size, first: 35).list()) == "1:35 0:40 2:50"
  expect written(span_of(survey, batch_size, last: 10).list()) == "2:5 0:10"
  expect written(span_of(survey, batch_size, first: 30, last: 30).list()) == "0:30 1:30"
}

test "a span with no sightings in it is empty" {
  batch_size = each(1, 2, 32)
  (first, last) = each((21, 29), (60, 70), (-5, 4))
  expect span_of(survey, batch_size, first, last).list().is_empty()
  expect span_of([], batch_size, first: 20, last: 30).list().is_empty()
}

test "a span can be at the smallest or largest time" {
  (least, most, batch_size) = (Int.min_value(), Int.max_value(), each(1, 2, 32))
  times: List<List<Int>> = [[least, 0, most, most], [], [least, most]]
  expect written(span_of(times, batch_size, most, most).list()) == "0:{most} 0:{most} 2:{most}"
  expect written(span_of(times, batch_size, least, least).list()) == "0:{least} 2:{least}"

  everything = Merger.new(times.map(source_of), batch_size).list()
  expect everything.size == 6
  expect span_of(times, batch_size, least, most).list() == everything
  expect span_of(times, batch_size).list() == everything
}

test "a span that ends before it begins is refused, and nothing is read" {
  sources = List.filled(each(0, 3), NeverRead {})
  expect SpanMerger.new(sources, first: 31, last: 30) fails BadSpan { first: 31, last: 30 }
  expect SpanMerger.new(sources, Int.max_value(), Int.min_value()) fails BadSpan { .. }
}

expect "{BadSpan { first: 31, last: 30 }}" == "a span's first time, 31, is later than its last, 30"

test "one end alone is never refused, and nothing is read until an entry is asked for" {
  time = each(Int.min_value(), Int.max_value())
  expect SpanMerger.new([NeverRead {}], first: time).failed_camera() is none
  expect SpanMerger.new([NeverRead {}], last: time).failed_camera() is none
}

test "a failed read is passed on and can be retried, before, in or after the span" {
  (good_reads, entries_before) = each((1, 0), (2, 1), (4, 4))
  var sources = survey.map(times => FlakySource.new(sightings_at(times)))
  sources[0] = FlakySource.new(sightings_at(survey[0]), failures: List.filled(good_reads, 0) + [1])
  var merger = SpanMerger.new(sources, first: 20, last: 30, batch_size: 1), entries = List<Entry>()
  for _ in 0..entries_before { entries.push(merger.next() else panic("it ended early")) }
  expect merger.next() fails Unreadable {}
  expect merger.failed_camera() == 0
  while merger.next() is some(entry) { entries.push(entry) }
  expect written(entries) == "0:20 1:20 0:30 1:30"
  expect merger.failed_camera() is none
}

// A step back to 25 hides a sighting in the span, and one to 45 doesn't.
test "a step back after the span is reported in place of the end" {
  time = each(25, 45)
  var merger = span_of([[10, 20, 40, 50, time], [30]], each(1, 2, 32), first: 20, last: 30)
  for expected in [20, 30] { expect merger.next()?.sighting.time == expected }
  for _ in 0..3 {
    expect merger.next() fails RanBackwards { camera: 0, photo: 4, previous_time: 50, .. }
  }
}

test "a step back before the span stops the merge there" {
  var merger = span_of([[20], [10, 5, 25]], each(1, 2, 32), first: 20, last: 30)
  for _ in 0..3 {
    expect merger.next() fails RanBackwards { camera: 1, photo: 1, previous_time: 10, time: 5 }
    expect merger.failed_camera() is none
  }
}

test "a span's first entry comes out before a step back shows that it wasn't the earliest" {
  var merger = span_of([[10, 28, 22]], each(1, 2, 32), first: 20, last: 30)
  expect merger.next() is some(entry) and written([entry]) == "0:28"
  expect merger.next() fails RanBackwards { camera: 0, photo: 2, previous_time: 28, time: 22 }
}
