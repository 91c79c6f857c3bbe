// What a salvage should do with each sighting, as its claims state it. None of this is compiled.

import ./corrections { BadCorrectionReason, Correction }

// Why the correction at `index` should be refused, if it should.
pub spec fn fault_in(all: [Correction], index: Int, camera_count: Int) -> BadCorrectionReason? {
  Correction { camera, position, .. } = try all.get(index)
  if not (0 <= camera < camera_count) { return :unknown_camera }
  if position < 0 { return :negative_position }
  if shift_from(all[..index], camera, position) is not none { return :repeated }
  none
}

// The shift of the camera's correction at just this position, if it has one.
pub spec fn shift_from(all: [Correction], camera: Int, position: Int) -> Int? {
  last = try all.last()
  if last.camera == camera and last.position == position { return last.shift }
  shift_from(all[..all.size - 1], camera, position)
}
