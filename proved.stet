// A generic function's claims are only proved for the types that it's used with, so this uses them.

import ./buffers
import ./stable_sort { end_to_end, is_stable_sort, runs_forwards }
import ./timeline { BatchSize, Entry, ListSource, Merger, RanBackwards, Sighting, Source }

// The three rules of SPEC.md, from the caller's lists to the last entry.
pub fn merge_lists(streams: List<List<Sighting>>, batch_size: BatchSize) -> List<Entry>
    fails RanBackwards {
  claim fails == any stream in streams { not runs_forwards(stream) }
  claim if succeeds { is_stable_sort(result, end_to_end(streams)) }
  claim terminates

  var merger = Merger.new(streams.map(stream => ListSource.new(stream)), batch_size)
  var entries = List<Entry>()
  loop {
    invariant entries == merger.entries() and merger.streams().size == streams.size
    invariant every camera, stream in streams { merger.whole_stream(camera) == stream }
    invariant entries.size <= end_to_end(streams).size
    decreases end_to_end(streams).size - entries.size

    entries.push(merger.next() else break)
    proof stable_sort.has_no_extra_entries(entries, streams, streams.size)
  }

  prove merger.streams() == streams
  entries
}

// Proofs know nothing of a port's answers. So this source may write anything to its batch, report
// any count, or fail at any point, and what's proved for it doesn't depend on how a source behaves.
pub port Cameras {
  read_batch(camera: Int, edit batch: [Sighting]) -> Size?
}

pub data AnySource { camera: Int }
pub data ReadFailed {}

pub AnySource is Source {
  fn read_batch(edit self, edit batch: [Sighting]) -> Size fails ReadFailed {
    Cameras.read_batch(@camera, edit batch) else fail ReadFailed {}
  }
}

// However reads fail or cut the streams into batches, retrying gives the stable sort.
pub fn merge_anything(edit merger: Merger<AnySource>) -> List<Entry> fails RanBackwards {
  proved require merger.entries().is_empty()
  claim if succeeds {
    merger.has_read_everything() and is_stable_sort(result, end_to_end(merger.streams()))
  }

  claim fails == any stream in merger.streams() { not runs_forwards(stream) }

  var entries = List<Entry>()
  loop {
    invariant entries == merger.entries()

    next = merger.next() catch ReadFailed(_) { continue }
    entries.push(next else break)
  }

  entries
}

pub fn next_of_anything(edit merger: Merger<AnySource>) -> Entry? fails RanBackwards | ReadFailed {
  claim never panics except [buffers.refuse_count]
  claim terminates

  merger.next()
}
