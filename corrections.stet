// Checks a salvage's clock corrections, and files them by camera.

// From `position` in the camera's stream until its next correction, `shift` is added to each
// recorded time. Shifts don't accumulate. A correction past the stream's end does nothing.
pub data Correction { camera: Int, position: Int, shift: Int }

// The first correction that's wrong, and its index in the list that was given.
pub data BadCorrection { index: Int, correction: Correction, reason: BadCorrectionReason }

// It's `repeated` if an earlier one in the list has the same camera and position.
pub type BadCorrectionReason = unknown_camera | negative_position | repeated

BadCorrection is Shown {
  fn text(self) -> Text {
    Correction { camera, position, .. } = @correction
    why = match @reason {
      :unknown_camera => "there's no such camera"
      :negative_position => "a position can't be negative"
      :repeated => "an earlier correction has the same camera and position"
    }

    "correction {@index}, for camera {camera} at position {position}, is wrong: {why}"
  }
}

// One camera's shifts, by the position at which each comes into force.
pub type Shifts = Map<Int, Int>

pub fn shifts_by_camera(corrections: [Correction], camera_count: Size) -> List<Shifts>
    fails BadCorrection {
  var shifts = List.filled(camera_count, Shifts())
  for index, correction in corrections {
    Correction { camera, position, shift } = correction
    if not (0 <= camera < camera_count) {
      fail BadCorrection { index, correction, reason: :unknown_camera }
    }

    if position < 0 {
      fail BadCorrection { index, correction, reason: :negative_position }
    }

    if shifts[camera].has(position) { fail BadCorrection { index, correction, reason: :repeated } }
    shifts[camera][position] = shift
  }

  shifts
}
