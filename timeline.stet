// Merges camera traps' time-ordered streams of sightings into one timeline.

pub module

import ./buffers { Buffers }
import ./loser_tree { LoserTree }
import ./sort_key { SortKey, exhausted }

// Any Int is a valid time. All the cameras have to use one unit, such as milliseconds since 1970.
// The merge never looks at the other fields.
pub data Sighting { time: Int, photo: u32, species: u16, animals: u16 }

// A sighting in the timeline. Its camera is its source's position in the list that was merged.
pub data Entry { camera: Int, sighting: Sighting }

// The most sightings that a source is asked for at once.
pub type BatchSize = Int where it >= 1

pub const default_batch_size: BatchSize = 32

// A camera reported a sighting at `time` straight after one at `previous_time`, which is later.
pub data RanBackwards { camera: Int, photo: u32, previous_time: Int, time: Int }

RanBackwards is Shown {
  fn text(self) -> Text {
    "camera {@camera} ran backwards at photo {@photo}, from time {@previous_time} to {@time}"
  }
}

// One camera's sightings, in time order.
pub trait Source {
  type Failure

  // Writes the next sightings to the start of `batch`, and returns how many it wrote. That may be
  // fewer than would fit, but 0 means that the stream has ended, and it won't be read again. If it
  // fails, whatever it wrote is ignored, so it should offer those sightings again the next time.
  read_batch(edit self, edit batch: [Sighting]) -> Size fails Self.Failure
}

// A source for sightings that are already in memory.
pub type ListSource { sightings: List<Sighting>, position: Size } where position <= sightings.size

pub fn ListSource.new(take sightings: List<Sighting>) -> ListSource {
  ListSource { sightings, position: 0 }
}

pub ListSource is Source {
  fn read_batch(edit self, edit batch: [Sighting]) -> Size fails nothing {
    count = min(batch.size, @sightings.size - @position)
    batch[..count].copy_from(@sightings[@position..@position + count])
    @position += count
    count
  }
}

// An iterator over the timeline. It's unique, since a copy would give the same sightings again.
pub unique type Merger<S: Source + Owned> { buffers: Buffers<S>, phase: Phase }

// The tree can't be built until every camera's first key is known.
type Phase = starting(List<SortKey>) | merging(LoserTree) | stopped(RanBackwards)

// Takes one source for each camera, in camera order. Nothing is read until an entry is asked for.
pub fn Merger.new(take sources: List<S>, batch_size: BatchSize = default_batch_size) -> Merger<S> {
  Merger { buffers: Buffers.new(sources, batch_size), phase: :starting([]) }
}

pub Merger<S: Source + Owned> is Iterator {
  // Returns the earliest sighting that's left, or none at the end. Of sightings at the same time,
  // the lower camera's come first, and one camera's keep their order.
  //
  // If a source fails, so does this call, but nothing is lost, and the next call tries it again.
  // If a camera runs backwards, the call after its last good sighting fails, and so do all later
  // calls.
  fn next(edit self) -> Entry? fails RanBackwards | S.Failure {
    winner = @find_winner()
    if winner == exhausted { return none }
    slot = sort_key.slot_of(winner)
    Entry { camera: @buffers.stream_of(slot), sighting: @buffers.slots[slot] }
  }
}

// Between calls, the tree's winner is the sighting that was returned last. Replacing it now, and
// not before it was returned, means that no sighting is in hand when a source fails.
fn Merger.find_winner(edit self) -> SortKey {
  match edit @phase {
    :merging(tree) => {
      if tree.winner == exhausted { return exhausted }
      camera = @buffers.stream_of(sort_key.slot_of(tree.winner))
      if tree.is_stalled(camera) {
        key = read_key_after(edit @buffers, tree.winner) catch RanBackwards(problem) {
          @phase = :stopped(problem)
          fail problem
        }

        tree.resume(camera, key)
      }

      tree.advance(camera, key => peek_key_after(@buffers, key))
      tree.winner
    }
    :starting(keys) => {
      while keys.size < @buffers.stream_count() {
        slot = @buffers.refill(keys.size)
        keys.push(slot.map(at => sort_key.pack(@buffers.slots[at].time, at)) else exhausted)
      }

      tree = LoserTree.new(keys)
      winner = tree.winner
      @phase = :merging(tree)
      winner
    }
    :stopped(problem) => fail problem
  }
}

// Returns the camera and the key of its next sighting, if that's in the buffer and in order.
// Anything else has to wait until the sighting before it has been returned.
fn peek_key_after<S: Source + Owned>(buffers: Buffers<S>, key: SortKey) -> (Size, SortKey)? {
  if key == exhausted { return none }
  slot = sort_key.slot_of(key)
  time = try buffers.peek_time_after(slot)
  (buffers.stream_of(slot), sort_key.pack(time, slot + 1))
}

// Returns the key of the same camera's next sighting, which may take a new batch.
fn read_key_after<S: Source + Owned>(edit buffers: Buffers<S>, key: SortKey) -> SortKey {
  slot = buffers.slot_after(sort_key.slot_of(key)) else return exhausted
  Sighting { time, photo, .. } = buffers.slots[slot]
  previous_time = sort_key.time_of(key)
  if time < previous_time {
    fail RanBackwards { camera: buffers.stream_of(slot), photo, previous_time, time }
  }

  sort_key.pack(time, slot)
}
