// Decides what becomes of each of one camera's sightings in a salvage.

import ./timeline { Sighting }

// What a salvage hands out for each sighting.
pub type Finding = entry(SalvagedEntry) | set_aside(SetAside)

// A sighting that was kept. Its position is its place in its camera's stream, counted from 0.
pub data SalvagedEntry { camera: Int, position: Int, sighting: Sighting }

// A sighting that isn't in the timeline, just as its source delivered it.
pub data SetAside { camera: Int, position: Int, sighting: Sighting, reason: SetAsideReason }

// It's `backwards` if its time is earlier than that of its camera's last kept sighting.
pub type SetAsideReason = backwards

// `position` is that of the camera's next sighting.
pub type Sieve { camera: Int, position: Int = 0, last_kept_time: Int = Int.min_value() }

pub fn Sieve.new(camera: Int) -> Sieve { Sieve { camera } }

// The time at which the camera's next sighting takes its turn among the other cameras'. One that
// will be set aside takes the last kept one's time, so a camera's turns never run backwards.
pub fn Sieve.turn_of(self, sighting: Sighting) -> Int { max(sighting.time, @last_kept_time) }

// Keeps the camera's next sighting or sets it aside, and moves on to the one after it.
pub fn Sieve.sift(edit self, sighting: Sighting) -> Finding {
  (camera, position) = (@camera, @position)
  @position += 1
  if sighting.time < @last_kept_time {
    return :set_aside(SetAside { camera, position, sighting, reason: :backwards })
  }

  @last_kept_time = sighting.time
  :entry(SalvagedEntry { camera, position, sighting })
}
