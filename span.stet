// An ordinary merge that gives only the entries in a span of time.
//
// It's a type of its own because testing each entry's time in Merger made merges that have no span
// about 5% slower.

import ./timeline { BatchSize, Entry, Merger, RanBackwards, Source, default_batch_size }

// An iterator over the part of the timeline from `first` to `last`, with both included.
pub unique type SpanMerger<S: Source + Owned> { merger: Merger<S>, first: Int, last: Int }

// A span's first time was later than its last.
pub data BadSpan { first: Int, last: Int }

BadSpan is Shown {
  fn text(self) -> Text {
    "a span's first time, {@first}, is later than its last, {@last}"
  }
}

// Takes one source for each camera, in camera order. An end that's left out is no limit. Nothing is
// read until an entry is asked for.
pub fn SpanMerger.new(
  take sources: List<S>,
  first: Int? = none,
  last: Int? = none,
  batch_size: BatchSize = default_batch_size,
) -> SpanMerger<S> fails BadSpan {
  (earliest, latest) = (first else Int.min_value(), last else Int.max_value())
  if earliest > latest { fail BadSpan { first: earliest, last: latest } }
  SpanMerger { merger: Merger.new(sources, batch_size), first: earliest, last: latest }
}

// The camera whose read made the latest call of `next` fail, if any did.
pub fn SpanMerger.failed_camera(self) -> Int? { @merger.failed_camera() }

pub SpanMerger<S: Source + Owned> is Iterator {
  // Returns the span's next entry, or none at the end. It fails as a Merger does, even for a read
  // or a step back that's outside the span.
  fn next(edit self) -> Entry? fails RanBackwards | S.Failure {
    // This carries on past `last`, to the end of every stream. One that steps back later on may
    // have more sightings in the span, which mustn't seem complete without them.
    loop {
      entry = try @merger.next()
      if @first <= entry.sighting.time <= @last { return entry }
    }
  }
}
