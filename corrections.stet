// Checks a salvage's clock corrections, and files them by camera.

import ./proofs/salvage_rules { fault_in, shift_from }

// From `position` in the camera's stream until its next correction, `shift` is added to each
// recorded time. Shifts don't accumulate. A correction past the stream's end does nothing.
pub data Correction { camera: Int, position: Int, shift: Int }

// The first correction that's wrong, and its index in the list that was given.
pub data BadCorrection { index: Int, correction: Correction, reason: BadCorrectionReason }

// It's `repeated` if an earlier one in the list has the same camera and position.
pub type BadCorrectionReason = unknown_camera | negative_position | repeated

BadCorrection is Shown {
  fn text(self) -> Text {
    Correction { camera, position, .. } = @correction
    why = match @reason {
      :unknown_camera => "there's no such camera"
      :negative_position => "a position can't be negative"
      :repeated => "an earlier correction has the same camera and position"
    }

    "correction {@index}, for camera {camera} at position {position}, is wrong: {why}"
  }
}

// One camera's shifts, by the position at which each comes into force.
pub type Shifts = Map<Int, Int>

pub fn shifts_by_camera(corrections: [Correction], camera_count: Size) -> List<Shifts>
    fails BadCorrection {
  claim if succeeds {
    every index in 0..corrections.size { fault_in(corrections, index, camera_count) is none }
  }

  claim if fails BadCorrection(bad) {
    corrections.get(bad.index) == bad.correction
      and fault_in(corrections, bad.index, camera_count) == bad.reason
      and every index in 0..bad.index { fault_in(corrections, index, camera_count) is none }
  }

  claim if succeeds {
    result.size == camera_count and are_filed(result, corrections)
  }

  var shifts = List.filled(camera_count, Shifts())
  for index, correction in corrections {
    invariant shifts.size == camera_count and are_filed(shifts, corrections[..index])
    invariant every done in 0..index { fault_in(corrections, done, camera_count) is none }

    Correction { camera, position, shift } = correction
    if not (0 <= camera < camera_count) {
      fail BadCorrection { index, correction, reason: :unknown_camera }
    }

    if position < 0 {
      fail BadCorrection { index, correction, reason: :negative_position }
    }

    if shifts[camera].has(position) { fail BadCorrection { index, correction, reason: :repeated } }
    shifts[camera][position] = shift
  }

  shifts
}

spec fn are_filed(shifts: [Shifts], corrections: [Correction]) -> Bool {
  every camera in 0..shifts.size { has_shifts_for(shifts[camera], camera, corrections) }
}

pub spec fn has_shifts_for(shifts: Shifts, camera: Int, corrections: [Correction]) -> Bool {
  every position in 0..=Int.max_value() {
    shifts.get(position) == shift_from(corrections, camera, position)
  }
}
