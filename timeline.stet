// Merges camera traps' time-ordered streams of sightings into one timeline.

pub module

import ./merge { Merge }

// Any Int is a valid time. All the cameras have to use one unit, such as milliseconds since 1970.
// The merge never looks at the other fields.
pub data Sighting { time: Int, photo: u32, species: u16, animals: u16 }

// A sighting in the timeline. Its camera is its source's position in the list that was merged.
pub data Entry { camera: Int, sighting: Sighting }

// The most sightings that a source is asked for at once.
pub type BatchSize = Int where it >= 1

pub const default_batch_size: BatchSize = 32

// A camera reported a sighting at `time` straight after one at `previous_time`, which is later.
pub data RanBackwards { camera: Int, photo: u32, previous_time: Int, time: Int }

RanBackwards is Shown {
  fn text(self) -> Text {
    "camera {@camera} ran backwards at photo {@photo}, from time {@previous_time} to {@time}"
  }
}

// One camera's sightings, in time order.
pub trait Source {
  type Failure

  // Writes the next sightings to the start of `batch`, and returns how many it wrote. That may be
  // fewer than would fit, but 0 means that the stream has ended, and it won't be read again. If it
  // fails, whatever it wrote is ignored, so it should offer those sightings again the next time.
  read_batch(edit self, edit batch: [Sighting]) -> Size fails Self.Failure
}

// A source for sightings that are already in memory.
pub type ListSource { sightings: List<Sighting>, position: Size } where position <= sightings.size

pub fn ListSource.new(take sightings: List<Sighting>) -> ListSource {
  ListSource { sightings, position: 0 }
}

pub ListSource is Source {
  fn read_batch(edit self, edit batch: [Sighting]) -> Size fails nothing {
    count = min(batch.size, @sightings.size - @position)
    batch[..count].copy_from(@sightings[@position..@position + count])
    @position += count
    count
  }
}

// An iterator over the timeline. It's unique, since a copy would give the same sightings again.
pub unique type Merger<S: Source + Owned> { merge: Merge<S> }
  claim @merge.is_valid()

// Takes one source for each camera, in camera order. Nothing is read until an entry is asked for.
pub fn Merger.new(take sources: List<S>, batch_size: BatchSize = default_batch_size) -> Merger<S> {
  Merger { merge: Merge.new(sources, batch_size) }
}

pub Merger<S: Source + Owned> is Iterator {
  // Returns the earliest sighting that's left, or none at the end. Of sightings at the same time,
  // the lower camera's come first, and one camera's keep their order.
  //
  // If a source fails, so does this call, but nothing is lost, and the next call tries it again.
  // If a camera runs backwards, the call after its last good sighting fails, and so do all later
  // calls.
  inline fn next(edit self) -> Entry? fails RanBackwards | S.Failure { @merge.next() }
}
