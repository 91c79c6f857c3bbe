// How a camera's stream is supplied, a batch at a time.

pub module  // timeline.stet says why.

import ./sighting { Sighting }

// The most sightings that a source is asked for at once.
pub type BatchSize = Int where it >= 1

pub const default_batch_size: BatchSize = 32

// One camera's sightings, in time order.
pub trait Source {
  type Failure

  // Writes the next sightings to the start of `batch`, and returns how many it wrote. That may be
  // fewer than would fit, but 0 means that the stream has ended, and it won't be read again. If it
  // fails, whatever it wrote is ignored, so it should offer those sightings again the next time.
  read_batch(edit self, edit batch: [Sighting]) -> Size fails Self.Failure
    claim if (old self).unread_sightings() is some(before) {
      @unread_sightings() is some(after)
        and if succeeds {
          result <= batch.size
            and before == batch[..result] + after
            and (result > 0 or before.is_empty() or batch.is_empty())
        } else {
          after == before
        }
    }

  // This is optional, and only for claims. A source that knows its whole stream can give what's
  // left of it here. The merger's claims then reach back to that, and not just to what was read.
  spec unread_sightings(self) -> List<Sighting>? { none }
}

// A source for sightings that are already in memory.
pub type ListSource { sightings: List<Sighting>, position: Size } where position <= sightings.size

pub fn ListSource.new(take sightings: List<Sighting>) -> ListSource {
  claim result.unread_sightings() is some(unread) and unread == sightings

  ListSource { sightings, position: 0 }
}

pub ListSource is Source {
  fn read_batch(edit self, edit batch: [Sighting]) -> Size fails nothing {
    count = min(batch.size, @sightings.size - @position)
    batch[..count].copy_from(@sightings[@position..@position + count])
    @position += count
    count
  }

  spec fn unread_sightings(self) -> List<Sighting>? { @sightings[@position..] }
}
