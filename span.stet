// An ordinary merge that gives only the entries in a span of time.
//
// It's a type of its own because testing each entry's time in Merger made merges that have no span
// about 5% slower.

import ./merger { Merger }
import ./proofs/stable_sort { end_to_end, in_span, is_stable_sort, runs_forwards }
import ./sighting { Entry, RanBackwards, Sighting }
import ./source { BatchSize, Source, default_batch_size }

// An iterator over the part of the timeline from `first` to `last`, with both included.
pub unique type SpanMerger<S: Source + Owned> { merger: Merger<S>, first: Int?, last: Int? }

// For claims: the entries of the full timeline so far that lie in the span. `next` claims that
// these are just the ones that it has returned.
pub spec fn SpanMerger.entries(self) -> List<Entry> { in_span(@merger.entries(), @first, @last) }

// For claims: all that each camera's source has delivered so far, in the span or not.
pub spec fn SpanMerger.streams(self) -> List<List<Sighting>> { @merger.streams() }

// For claims: a camera's stream from start to end, if its source can say what's unread.
pub spec fn SpanMerger.whole_stream(self, camera: Int) -> List<Sighting>? {
  @merger.whole_stream(camera)
}

// What was read `before` stays as it was, and what's read is the start of the whole stream.
spec fn SpanMerger.has_same_streams(self, before: SpanMerger<S>) -> Bool {
  @streams().size == before.streams().size and every camera, stream in @streams() {
    before.streams()[camera].is_prefix_of(stream)
      and if before.whole_stream(camera) is some(whole) {
        @whole_stream(camera) == whole and stream.is_prefix_of(whole)
      }
  }
}

// A span's first time was later than its last.
pub data BadSpan { first: Int, last: Int }

BadSpan is Shown {
  fn text(self) -> Text {
    "a span's first time, {@first}, is later than its last, {@last}"
  }
}

// Takes one source for each camera, in camera order. An end that's left out is no limit. Nothing is
// read until an entry is asked for.
pub fn SpanMerger.new(
  take sources: List<S>,
  first: Int? = none,
  last: Int? = none,
  batch_size: BatchSize = default_batch_size,
) -> SpanMerger<S> fails BadSpan {
  claim fails == (first is some(start) and last is some(end) and start > end)
  claim if fails BadSpan(bad) { first == bad.first and last == bad.last }
  claim if succeeds {
    result.entries().is_empty()
      and result.first == first
      and result.last == last
      and result.streams().size == sources.size
      and every camera in 0..sources.size {
        result.streams()[camera].is_empty()
          and result.whole_stream(camera) == sources[camera].unread_sightings()
      }
  }

  if first is some(start) and last is some(end) and start > end {
    fail BadSpan { first: start, last: end }
  }

  SpanMerger { merger: Merger.new(sources, batch_size), first, last }
}

// The camera whose read made the latest call of `next` fail, if any did.
pub fn SpanMerger.failed_camera(self) -> Int? { @merger.failed_camera() }

pub SpanMerger<S: Source + Owned> is Iterator {
  // Returns the span's next entry, or none at the end. It fails as a Merger does, even for a read
  // or a step back that's outside the span.
  fn next(edit self) -> Entry? fails RanBackwards | S.Failure {
    claim @entries()
      == (old self).entries() + if succeeds and result is some(entry) { [entry] } else { [] }
    claim @first == old @first and @last == old @last and @has_same_streams(old self)

    // The span only ends when it's complete, and no camera has run backwards anywhere.
    claim if succeeds and result is none {
      @merger.has_read_everything()
        and is_stable_sort(@entries(), in_span(end_to_end(@streams()), @first, @last))
        and every camera, stream in @streams() {
          runs_forwards(stream) and @whole_stream(camera) == stream
        }
    }

    // It only fails for a step back that's really there, and then it always does.
    claim if fails RanBackwards(problem) {
      @merger.problem() == problem
        and @streams().get(problem.camera) is some(stream)
        and not runs_forwards(stream)
    }

    claim if (old @merger).problem() is some(problem) { fails RanBackwards(problem) }

    // This carries on past `last`, to the end of every stream. One that steps back later on may
    // have more sightings in the span, which mustn't seem complete without them.
    loop {
      invariant @entries() == (old self).entries() and @has_same_streams(old self)

      next = @merger.next()
      proof if next is none {
        stable_sort.span_of_a_stable_sort(@merger.entries(), end_to_end(@streams()), @first, @last)
      }

      entry = try next
      time = entry.sighting.time
      if (@first else time) <= time <= (@last else time) { return entry }
    }
  }
}
