// Merges camera traps' time-ordered streams of sightings into one timeline.

pub module

import ./corrections
import ./merge { Merge }
import ./salvage
import ./sieve
import ./span
import ./proofs/stable_sort {
  end_to_end, entries_for, from_camera, is_in_order, is_stable_sort, runs_forwards,
}

// Any Int is a valid time. All the cameras have to use one unit, such as milliseconds since 1970.
// The merge never looks at the other fields.
pub data Sighting { time: Int, photo: u32, species: u16, animals: u16 }

// A sighting in the timeline. Its camera is its source's position in the list that was merged.
pub data Entry { camera: Int, sighting: Sighting }

// The most sightings that a source is asked for at once.
pub type BatchSize = Int where it >= 1

pub const default_batch_size: BatchSize = 32

// A camera reported a sighting at `time` straight after one at `previous_time`, which is later.
pub data RanBackwards { camera: Int, photo: u32, previous_time: Int, time: Int }

RanBackwards is Shown {
  fn text(self) -> Text {
    "camera {@camera} ran backwards at photo {@photo}, from time {@previous_time} to {@time}"
  }
}

// One camera's sightings, in time order.
pub trait Source {
  type Failure

  // Writes the next sightings to the start of `batch`, and returns how many it wrote. That may be
  // fewer than would fit, but 0 means that the stream has ended, and it won't be read again. If it
  // fails, whatever it wrote is ignored, so it should offer those sightings again the next time.
  read_batch(edit self, edit batch: [Sighting]) -> Size fails Self.Failure
    claim if (old self).unread_sightings() is some(before) {
      @unread_sightings() is some(after)
        and if succeeds {
          result <= batch.size
            and before == batch[..result] + after
            and (result > 0 or before.is_empty() or batch.is_empty())
        } else {
          after == before
        }
    }

  // This is optional, and only for claims. A source that knows its whole stream can give what's
  // left of it here. The merger's claims then reach back to that, and not just to what was read.
  spec unread_sightings(self) -> List<Sighting>? { none }
}

// A source for sightings that are already in memory.
pub type ListSource { sightings: List<Sighting>, position: Size } where position <= sightings.size

pub fn ListSource.new(take sightings: List<Sighting>) -> ListSource {
  claim result.unread_sightings() is some(unread) and unread == sightings

  ListSource { sightings, position: 0 }
}

pub ListSource is Source {
  fn read_batch(edit self, edit batch: [Sighting]) -> Size fails nothing {
    count = min(batch.size, @sightings.size - @position)
    batch[..count].copy_from(@sightings[@position..@position + count])
    @position += count
    count
  }

  spec fn unread_sightings(self) -> List<Sighting>? { @sightings[@position..] }
}

// An iterator over the timeline. It's unique, since a copy would give the same sightings again.
pub unique type Merger<S: Source + Owned> { merge: Merge<S>, given: ProofOnly<List<Entry>> }
  claim @merge.is_valid()

  // The entries so far are in order, and have the start of each camera's stream and nothing else.
  claim is_in_order(@given)
  claim every camera: Int {
    from_camera(@given, camera) == entries_for(camera, @merge.history(camera).handed_out())
  }
  claim every camera: Int { runs_forwards(@merge.history(camera).handed_out()) }
  claim every entry in @given { 0 <= entry.camera < @merge.camera_count() }

  // No other camera has a sighting left that belongs before the latest entry.
  claim if @given.last() is some(last) {
    every other: Int {
      other == last.camera or @merge.is_later(other, last.sighting.time, last.camera)
    }
  }

// For claims: every entry that `next` has returned so far.
pub spec fn Merger.entries(self) -> List<Entry> { @given }

// For claims: all that each camera's source has delivered so far.
pub spec fn Merger.streams(self) -> List<List<Sighting>> {
  range_list(0, @merge.camera_count()).map(camera => @merge.history(camera).read)
}

// For claims: a camera's stream from start to end, if its source can say what's unread.
pub spec fn Merger.whole_stream(self, camera: Int) -> List<Sighting>? {
  @merge.whole_stream(camera)
}

// For claims: whether every source has reported the end of its stream.
pub spec fn Merger.has_read_everything(self) -> Bool {
  every camera: Int { @merge.history(camera).has_ended }
}

// For claims: the step back that has stopped the merge, if one has.
pub spec fn Merger.problem(self) -> RanBackwards? {
  if @merge.phase is :stopped(problem) { problem } else { none }
}

// Takes one source for each camera, in camera order. Nothing is read until an entry is asked for.
pub fn Merger.new(take sources: List<S>, batch_size: BatchSize = default_batch_size) -> Merger<S> {
  claim result.entries().is_empty() and result.problem() is none
  claim result.streams().size == sources.size
    and every stream in result.streams() { stream.is_empty() }
  claim every camera in 0..sources.size {
    result.whole_stream(camera) == sources[camera].unread_sightings()
  }

  Merger { merge: Merge.new(sources, batch_size), given: proof_only([]) }
}

// The camera whose read made the latest call of `next` fail, if any did. A step back isn't a
// failed read, so this is none after the merger's own RanBackwards.
pub fn Merger.failed_camera(self) -> Int? { @merge.failed_camera() }

pub Merger<S: Source + Owned> is Iterator {
  // Returns the earliest sighting that's left, or none at the end. Of sightings at the same time,
  // the lower camera's come first, and one camera's keep their order.
  //
  // If a source fails, so does this call, but nothing is lost, and the next call tries it again.
  // If a camera runs backwards, the call after its last good sighting fails, and so do all later
  // calls.
  inline fn next(edit self) -> Entry? fails RanBackwards | S.Failure {
    claim @entries()
      == (old self).entries() + if succeeds and result is some(entry) { [entry] } else { [] }

    // What was read before stays as it was, and what's read is the start of the whole stream.
    claim @streams().size == (old self).streams().size
    claim every camera, stream in (old self).streams() { stream.is_prefix_of(@streams()[camera]) }
    claim every camera, stream in @streams() {
      if (old self).whole_stream(camera) is some(whole) {
        @whole_stream(camera) == whole
          and stream.is_prefix_of(whole)
          and (stream == whole or not @has_read_everything())
      }
    }

    // The timeline only ends when it's complete, and no camera has run backwards.
    claim if succeeds and result is none {
      @has_read_everything()
        and is_stable_sort(@entries(), end_to_end(@streams()))
        and every stream in @streams() { runs_forwards(stream) }
    }

    // The merger only fails for a step back that's really there, and then it always does.
    claim if fails RanBackwards(problem) { @problem() == problem }
    claim if @problem() is some(problem) {
      fails RanBackwards(problem)
        and @merge.ran_backwards(problem)
        and @streams().get(problem.camera) is some(stream)
        and not runs_forwards(stream)
    }

    claim if (old self).problem() is some(problem) { @problem() == problem }

    next = @merge.next()
    @given = proof_only(@given + if next is some(entry) { [entry] } else { [] })
    proof if next is none { stable_sort.order_makes_a_stable_sort(@given, @streams()) }
    next
  }
}

// An ordinary merge of just a span of time, and how it refuses one.
pub type SpanMerger<S: Source + Owned> = span.SpanMerger<S>
pub type BadSpan = span.BadSpan

// The second kind of merge, which carries on past bad clocks, and what it takes and hands out.
pub type Salvage<S: Source + Owned> = salvage.Salvage<S>
pub type Correction = corrections.Correction
pub type BadCorrection = corrections.BadCorrection
pub type BadCorrectionReason = corrections.BadCorrectionReason
pub type Finding = sieve.Finding
pub type SalvagedEntry = sieve.SalvagedEntry
pub type SetAside = sieve.SetAside
pub type SetAsideReason = sieve.SetAsideReason
pub type Summary = salvage.Summary
pub type CameraSummary = sieve.CameraSummary
pub type NoFailedRead = salvage.NoFailedRead
