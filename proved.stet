// Claims about a whole merge, on functions that use a Merger as a caller would. A generic
// function's claims are only proved for the types that it's used with, so these also choose the
// sources.

import ./buffers { Buffers }
import ./loser_tree { LoserTree }
import ./merge { Merge }
import ./proofs/salvage_rules {
  as_recorded, camera_of, fault_in, findings_of, follow_the_rules, kept_streams, timeline_of,
}
import ./proofs/stable_sort { end_to_end, in_span, is_stable_sort, runs_forwards }
import ./timeline {
  BadCorrection, BadSpan, BatchSize, Correction, Entry, Finding, ListSource, Merger, RanBackwards,
  Salvage, Sighting, Source, SpanMerger, Summary,
}

// The three rules of SPEC.md, from the caller's lists to the last entry.
pub fn merge_lists(streams: List<List<Sighting>>, batch_size: BatchSize) -> List<Entry>
    fails RanBackwards {
  claim fails == any stream in streams { not runs_forwards(stream) }
  claim if succeeds { is_stable_sort(result, end_to_end(streams)) }
  claim terminates
  claim never panics except [Buffers.new]

  var merger = Merger.new(streams.map(stream => ListSource.new(stream)), batch_size)
  var entries = List<Entry>()
  loop {
    invariant entries == merger.entries() and merger.streams().size == streams.size
    invariant every camera, stream in streams { merger.whole_stream(camera) == stream }
    invariant entries.size <= end_to_end(streams).size
    decreases end_to_end(streams).size - entries.size

    entries.push(merger.next() else break)
    proof stable_sort.has_no_extra_entries(entries, streams, streams.size)
  }

  prove merger.streams() == streams
  entries
}

// Proofs know nothing of a port's answers, so this may write anything and give any count, or none.
pub port Radio {
  receive(edit batch: [Sighting]) -> Size?
}

pub data NoSignal {}

// Delivers any stream in batches of any size. It may fail at any read, and leave any junk behind.
type PatchySource { source: ListSource }

PatchySource is Source {
  fn read_batch(edit self, edit batch: [Sighting]) -> Size fails NoSignal {
    limit = Radio.receive(edit batch) else fail NoSignal {}
    size = min(max(limit, 1), batch.size)
    @source.read_batch(edit batch[..size])
  }

  spec fn unread_sightings(self) -> List<Sighting>? { @source.unread_sightings() }
}

// Short batches and failed reads make no difference to a caller who tries again. Any source whose
// counts fit its batches behaves as some PatchySource does, so none of those causes a panic.
pub fn merge_patchy(streams: List<List<Sighting>>, batch_size: BatchSize) -> List<Entry>
    fails RanBackwards {
  claim fails == any stream in streams { not runs_forwards(stream) }
  claim if succeeds { is_stable_sort(result, end_to_end(streams)) }
  claim never panics except [Buffers.new]

  sources = streams.map(stream => PatchySource { source: ListSource.new(stream) })
  var merger = Merger.new(sources, batch_size), entries = List<Entry>()
  loop {
    invariant entries == merger.entries() and merger.streams().size == streams.size
    invariant every camera, stream in streams { merger.whole_stream(camera) == stream }

    next = merger.next() catch NoSignal(_) { continue }
    entries.push(next else break)
  }

  prove merger.streams() == streams
  entries
}

// A span's rules, from the caller's lists to the last entry, whatever the batches and failed reads.
pub fn merge_span_patchy(
  streams: List<List<Sighting>>,
  first: Int?,
  last: Int?,
  batch_size: BatchSize,
) -> List<Entry> fails BadSpan | RanBackwards {
  spec is_refused = first is some(start) and last is some(end) and start > end
  claim (fails BadSpan(_)) == is_refused
  claim fails == (is_refused or any stream in streams { not runs_forwards(stream) })
  claim if succeeds {
    is_stable_sort(result, in_span(end_to_end(streams), first, last))
  }

  // Nobody is told that a camera saw nothing when it did, or shown a sighting from other dates.
  claim if succeeds {
    every camera, stream in streams {
      every sighting in stream {
        is_too_early = first is some(start) and sighting.time < start
        is_too_late = last is some(end) and sighting.time > end
        result.has(Entry { camera, sighting }) == not (is_too_early or is_too_late)
      }
    }
  }

  claim never panics except [Buffers.new]

  sources = streams.map(stream => PatchySource { source: ListSource.new(stream) })
  var merger = SpanMerger.new(sources, first, last, batch_size), entries = List<Entry>()
  loop {
    invariant entries == merger.entries() and merger.streams().size == streams.size
    invariant every camera, stream in streams { merger.whole_stream(camera) == stream }

    next = merger.next() catch NoSignal(_) { continue }
    entries.push(next else break)
  }

  prove merger.streams() == streams
  proof stable_sort.has_the_same_entries(entries, in_span(end_to_end(streams), first, last))
  proof stable_sort.has_every_sighting(streams)
  entries
}

// This one needn't even have a stream in mind, or report a count that fits its batch.
pub data AnySource {}

pub AnySource is Source {
  fn read_batch(edit self, edit batch: [Sighting]) -> Size fails NoSignal {
    Radio.receive(edit batch) else fail NoSignal {}
  }
}

// The merges above may panic while they make their buffers. This says that they don't, unless the
// buffers would be far larger than any machine's memory.
pub fn merger_of_anything(
  take sources: List<AnySource>,
  batch_size: BatchSize,
) -> Merger<AnySource> {
  require i128(sources.size) * batch_size <= 1 << 55
  claim never panics

  Merger.new(sources, batch_size)
}

// Using `next` here also has its own claims proved for whatever a source does.
pub fn next_of_anything(edit merger: Merger<AnySource>) -> Entry? fails RanBackwards | NoSignal {
  claim never panics except [buffers.refuse_count]
  claim terminates

  merger.next()
}

// What a call of `next` costs. The tree is built once. After that, one key goes up from a group in
// each call, and at most two climb within it: the one that the group was stalled for, and the one
// that plays ahead.
//
// These can't go on `Merge.next`. A program in this package that makes no Merger would have to
// prove them for an unknown source, whose calls a proof can't follow.
pub fn cost_of_next(edit merge: Merge<AnySource>) -> Entry? fails RanBackwards | NoSignal {
  proved require merge.is_valid()
  claim if (old merge).phase is not :starting(_) { LoserTree.new never called }
  claim LoserTree.advance.calls.size <= 1

  // This says that there's no third call. As a limit of 2 on the whole count, it's too slow to
  // prove.
  claim before LoserTree.play_ahead(_, _, _, _) { LoserTree.play_ahead.calls.size <= 1 }

  merge.next()
}

// As `next_of_anything`, for a span. This call needn't end, since a source may go on forever
// outside the span.
pub fn span_next_of_anything(edit merger: SpanMerger<AnySource>) -> Entry?
    fails RanBackwards | NoSignal {
  claim never panics except [buffers.refuse_count]

  merger.next()
}

// The merger's claims know of a source only by the history that `refill` keeps. This says that a
// refill reads just once, and that the history has what the source really answered.
pub fn refill_from_anything(edit buffers: Buffers<AnySource>, stream: Size) -> Size?
    fails NoSignal {
  spec before = (old buffers).history(stream)
  proved require before.taken == before.read.size and not before.has_ended
  claim Radio.receive.calls.size == 1
  claim fails == (Radio.receive returned none)
  claim if succeeds {
    every Radio.receive(batch) returned answer {
      after = buffers.history(stream)
      answer is some(count)
        and count <= batch.size
        and after.read == before.read + batch[..count]
        and after.has_ended == (count == 0)
    }
  }

  buffers.refill(stream)
}

// Proofs know nothing of this answer either, so it stands for any caller's choices.
pub port Ecologist {
  gives_up() -> Bool
}

// A salvage's rules, from the caller's lists to the last finding, whichever reads fail and
// whichever cameras are given up on.
pub fn salvage_patchy(
  streams: List<List<Sighting>>,
  corrections: List<Correction>,
  batch_size: BatchSize,
) -> (List<Finding>, Summary) fails BadCorrection {
  claim fails
    == any index in 0..corrections.size { fault_in(corrections, index, streams.size) is not none }
  claim if succeeds {
    (findings, summary) = result
    is_stable_sort(timeline_of(findings), end_to_end(kept_streams(findings, streams.size)))
      and (every finding in findings { 0 <= camera_of(finding) < streams.size })
      and every camera, stream in streams {
        own = findings_of(findings, camera)
        recorded = own.map(each => as_recorded(each))
        follow_the_rules(own, corrections)
          and recorded.is_prefix_of(stream)
          and (recorded == stream
            or summary.cameras.any(each => each.camera == camera and each.was_given_up))
      }
  }

  // A timeline that's called whole lacks nothing.
  claim if succeeds and result.1.is_whole {
    every camera, stream in streams {
      own = findings_of(result.0, camera)
      own.size == stream.size and every finding in own { finding is :entry(_) }
    }
  }

  // `sift` is let off here and below for its counts, which would overflow after 2^63 sightings.
  // `stet prove` says that `Buffers.new` isn't needed, but it is, for a batch size above 2^62.
  claim never panics except [Buffers.new, sieve.Sieve.sift]

  sources = streams.map(stream => PatchySource { source: ListSource.new(stream) })
  var salvage = Salvage.new(sources, corrections, batch_size), findings = List<Finding>()
  loop {
    invariant findings == salvage.findings and salvage.corrections == corrections
    invariant salvage.camera_count() == streams.size
    invariant every camera, stream in streams {
      salvage.whole_stream(camera) is some(whole)
        and whole.is_prefix_of(stream)
        and (whole == stream or salvage.was_given_up(camera))
    }

    next = salvage.next() catch NoSignal(_) {
      if Ecologist.gives_up() {
        salvage.give_up() catch _ { panic("a read has just failed") }
      }

      continue
    }

    findings.push(next else break)
  }

  (findings, salvage.summary())
}

// This has the salvage's own claims proved for whatever a source does.
pub fn salvage_next_of_anything(edit salvage: Salvage<AnySource>) -> Finding? fails NoSignal {
  claim never panics except [buffers.refuse_count, sieve.Sieve.sift]
  claim terminates

  salvage.next()
}
