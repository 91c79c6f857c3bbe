// Merges camera traps' time-ordered streams of sightings into one timeline.

pub module

// Any Int is a valid time. All the cameras have to use one unit, such as milliseconds since 1970.
// The merge never looks at the other fields.
pub data Sighting { time: Int, photo: u32, species: u16, animals: u16 }

// The most sightings that a source is asked for at once.
pub type BatchSize = Int where it >= 1

// One camera's sightings, in time order.
pub trait Source {
  type Failure

  // Writes the next sightings to the start of `batch`, and returns how many it wrote. That may be
  // fewer than would fit, but 0 means that the stream has ended, and it won't be read again.
  read_batch(edit self, edit batch: [Sighting]) -> Size fails Self.Failure
}

// A source for sightings that are already in memory.
pub type ListSource { sightings: List<Sighting>, position: Size } where position <= sightings.size

pub fn ListSource.new(take sightings: List<Sighting>) -> ListSource {
  ListSource { sightings, position: 0 }
}

pub ListSource is Source {
  fn read_batch(edit self, edit batch: [Sighting]) -> Size fails nothing {
    count = min(batch.size, @sightings.size - @position)
    batch[..count].copy_from(@sightings[@position..@position + count])
    @position += count
    count
  }
}
