// What a salvage should do with each sighting, as its claims state it. None of this is compiled.

import ../corrections { BadCorrectionReason, Correction }
import ../sieve { CameraSummary, Finding }
import ../sighting { Entry, Sighting }

// Why the correction at `index` should be refused, if it should.
pub spec fn fault_in(
  corrections: [Correction],
  index: Int,
  camera_count: Int,
) -> BadCorrectionReason? {
  Correction { camera, position, .. } = try corrections.get(index)
  if not (0 <= camera < camera_count) { return :unknown_camera }
  if position < 0 { return :negative_position }
  if shift_from(corrections[..index], camera, position) is not none { return :repeated }
  none
}

// The shift of the camera's correction at just this position, if it has one.
pub spec fn shift_from(corrections: [Correction], camera: Int, position: Int) -> Int? {
  last = try corrections.last()
  if last.camera == camera and last.position == position { return last.shift }
  shift_from(corrections[..corrections.size - 1], camera, position)
}

pub spec data InForce { since: Int, shift: Int }

// The camera's last correction up to `position`. With none, it's no shift since the stream's start.
pub spec fn in_force(corrections: [Correction], camera: Int, position: Int) -> InForce {
  claim 0 <= result.since <= max(position, 0)

  if position < 0 { return InForce { since: 0, shift: 0 } }
  if shift_from(corrections, camera, position) is some(shift) {
    return InForce { since: position, shift }
  }

  in_force(corrections, camera, position - 1)
}

pub spec fn camera_of(finding: Finding) -> Int {
  match finding {
    :entry(entry) => entry.camera
    :set_aside(aside) => aside.camera
  }
}

// The sighting that a finding says its source delivered.
pub spec fn as_recorded(finding: Finding) -> Sighting {
  match finding {
    :entry(entry) => Sighting { ..entry.sighting, time: entry.recorded_time }
    :set_aside(aside) => aside.sighting
  }
}

pub spec fn findings_of(findings: [Finding], camera: Int) -> List<Finding> {
  findings.filter(finding => camera_of(finding) == camera)
}

// The entries among the findings, with their corrected times.
pub spec fn timeline_of(findings: [Finding]) -> List<Entry> {
  last = findings.last() else return []
  earlier = timeline_of(findings[..findings.size - 1])
  if last is :entry(kept) {
    earlier + [Entry { camera: kept.camera, sighting: kept.sighting }]
  } else {
    earlier
  }
}

// Each camera's kept sightings, with their corrected times.
pub spec fn kept_streams(findings: [Finding], camera_count: Int) -> List<List<Sighting>> {
  range_list(0, camera_count)
    .map(camera => timeline_of(findings_of(findings, camera)).map(entry => entry.sighting))
}

// Here and below, `findings` are all of one camera's so far, in order.
pub spec fn last_kept_time(findings: [Finding]) -> Int {
  last = findings.last() else return Int.min_value()
  if last is :entry(entry) { return entry.sighting.time }
  last_kept_time(findings[..findings.size - 1])
}

pub spec fn has_set_aside_since(findings: [Finding], since: Int) -> Bool {
  any position in 0..findings.size { position >= since and findings[position] is :set_aside(_) }
}

// Whether `finding` is what should become of the sighting that comes after `findings`.
pub spec fn is_right_after(
  finding: Finding,
  findings: [Finding],
  corrections: [Correction],
) -> Bool {
  correction = in_force(corrections, camera_of(finding), findings.size)
  time = as_recorded(finding).time + correction.shift
  is_in_range = Int.min_value() <= time <= Int.max_value()
  is_backwards = is_in_range and time < last_kept_time(findings)
  match finding {
    :entry(entry) => entry.position == findings.size
      and entry.sighting.time == time
      and not is_backwards
      and entry.is_doubtful == has_set_aside_since(findings, correction.since)
    :set_aside(aside) => aside.position == findings.size
      and if aside.reason is :out_of_range { not is_in_range } else { is_backwards }
  }
}

pub spec fn follow_the_rules(findings: [Finding], corrections: [Correction]) -> Bool {
  last = findings.last() else return true
  earlier = findings[..findings.size - 1]
  follow_the_rules(earlier, corrections) and is_right_after(last, earlier, corrections)
}

pub spec fn has_counts_of(summary: CameraSummary, findings: [Finding]) -> Bool {
  summary.kept == findings.count(finding => finding is :entry(_))
    and summary.doubtful == findings.count(finding => finding is :entry(kept) and kept.is_doubtful)
    and summary.set_aside == findings.count(finding => finding is :set_aside(_))
    and summary.first_set_aside == findings.find_where(finding => finding is :set_aside(_))
}
