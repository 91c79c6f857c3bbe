// The ordinary merge as a caller sees it, with its claims. merge.stet has the workings.

pub module  // timeline.stet says why.

import ./merge { Merge }
import ./proofs/stable_sort {
  end_to_end, entries_for, from_camera, is_in_order, is_stable_sort, runs_forwards,
}
import ./sighting { Entry, RanBackwards, Sighting }
import ./source { BatchSize, Source, default_batch_size }

// An iterator over the timeline. It's unique, since a copy would give the same sightings again.
pub unique type Merger<S: Source + Owned> { merge: Merge<S>, given: ProofOnly<List<Entry>> }
  claim @merge.is_valid()

  // The entries so far are in order, and have the start of each camera's stream and nothing else.
  claim is_in_order(@given)
  claim every camera: Int {
    from_camera(@given, camera) == entries_for(camera, @merge.history(camera).handed_out())
  }
  claim every camera: Int { runs_forwards(@merge.history(camera).handed_out()) }
  claim every entry in @given { 0 <= entry.camera < @merge.camera_count() }

  // No other camera has a sighting left that belongs before the latest entry.
  claim if @given.last() is some(last) {
    every other: Int {
      other == last.camera or @merge.is_later(other, last.sighting.time, last.camera)
    }
  }

// For claims: every entry that `next` has returned so far.
pub spec fn Merger.entries(self) -> List<Entry> { @given }

// For claims: all that each camera's source has delivered so far.
pub spec fn Merger.streams(self) -> List<List<Sighting>> {
  range_list(0, @merge.camera_count()).map(camera => @merge.history(camera).read)
}

// For claims: a camera's stream from start to end, if its source can say what's unread.
pub spec fn Merger.whole_stream(self, camera: Int) -> List<Sighting>? {
  @merge.whole_stream(camera)
}

// For claims: whether every source has reported the end of its stream.
pub spec fn Merger.has_read_everything(self) -> Bool {
  every camera: Int { @merge.history(camera).has_ended }
}

// For claims: the step back that has stopped the merge, if one has.
pub spec fn Merger.problem(self) -> RanBackwards? {
  if @merge.phase is :stopped(problem) { problem } else { none }
}

// Takes one source for each camera, in camera order. Nothing is read until an entry is asked for.
pub fn Merger.new(take sources: List<S>, batch_size: BatchSize = default_batch_size) -> Merger<S> {
  claim result.entries().is_empty() and result.problem() is none
  claim result.streams().size == sources.size
    and every stream in result.streams() { stream.is_empty() }
  claim every camera in 0..sources.size {
    result.whole_stream(camera) == sources[camera].unread_sightings()
  }

  Merger { merge: Merge.new(sources, batch_size), given: proof_only([]) }
}

// The camera whose read made the latest call of `next` fail, if any did. A step back isn't a
// failed read, so this is none after the merger's own RanBackwards.
pub fn Merger.failed_camera(self) -> Int? { @merge.failed_camera() }

pub Merger<S: Source + Owned> is Iterator {
  // Returns the earliest sighting that's left, or none at the end. Of sightings at the same time,
  // the lower camera's come first, and one camera's keep their order.
  //
  // If a source fails, so does this call, but nothing is lost, and the next call tries it again.
  // If a camera runs backwards, the call after its last good sighting fails, and so do all later
  // calls.
  inline fn next(edit self) -> Entry? fails RanBackwards | S.Failure {
    claim @entries()
      == (old self).entries() + if succeeds and result is some(entry) { [entry] } else { [] }

    // What was read before stays as it was, and what's read is the start of the whole stream.
    claim @streams().size == (old self).streams().size
    claim every camera, stream in (old self).streams() { stream.is_prefix_of(@streams()[camera]) }
    claim every camera, stream in @streams() {
      if (old self).whole_stream(camera) is some(whole) {
        @whole_stream(camera) == whole
          and stream.is_prefix_of(whole)
          and (stream == whole or not @has_read_everything())
      }
    }

    // The timeline only ends when it's complete, and no camera has run backwards.
    claim if succeeds and result is none {
      @has_read_everything()
        and is_stable_sort(@entries(), end_to_end(@streams()))
        and every stream in @streams() { runs_forwards(stream) }
    }

    // The merger only fails for a step back that's really there, and then it always does.
    claim if fails RanBackwards(problem) { @problem() == problem }
    claim if @problem() is some(problem) {
      fails RanBackwards(problem)
        and @merge.ran_backwards(problem)
        and @streams().get(problem.camera) is some(stream)
        and not runs_forwards(stream)
    }

    claim if (old self).problem() is some(problem) { @problem() == problem }

    next = @merge.next()
    @given = proof_only(@given + if next is some(entry) { [entry] } else { [] })
    proof if next is none { stable_sort.order_makes_a_stable_sort(@given, @streams()) }
    next
  }
}
