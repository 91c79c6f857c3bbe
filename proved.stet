// A generic function's claims are only proved for the types that it's used with, so this uses them.

import ./stable_sort { end_to_end, is_stable_sort, runs_forwards }
import ./timeline { Entry, Merger, RanBackwards, Sighting, Source }

// Proofs know nothing of a port's answers. So this source may write anything to its batch, report
// any count, or fail at any point, and what's proved for it doesn't depend on how a source behaves.
pub port Cameras {
  read_batch(camera: Int, edit batch: [Sighting]) -> Size?
}

pub data AnySource { camera: Int }
pub data ReadFailed {}

pub AnySource is Source {
  fn read_batch(edit self, edit batch: [Sighting]) -> Size fails ReadFailed {
    Cameras.read_batch(@camera, edit batch) else fail ReadFailed {}
  }
}

// However reads fail or cut the streams into batches, retrying gives the stable sort.
pub fn merge_anything(edit merger: Merger<AnySource>) -> List<Entry> fails RanBackwards {
  proved require merger.entries().is_empty()
  claim if succeeds {
    merger.has_read_everything() and is_stable_sort(result, end_to_end(merger.streams()))
  }

  claim fails == any stream in merger.streams() { not runs_forwards(stream) }

  var entries = List<Entry>()
  loop {
    invariant entries == merger.entries()

    next = merger.next() catch ReadFailed(_) { continue }
    entries.push(next else break)
  }

  entries
}
