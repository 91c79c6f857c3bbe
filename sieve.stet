// Decides what becomes of each of one camera's sightings in a salvage.

import ./corrections { Correction, Shifts, has_shifts_for }
import ./proofs/salvage_rules {
  as_recorded, camera_of, follow_the_rules, has_counts_of, has_set_aside_since, in_force,
}
import ./sighting { Sighting }

// What a salvage hands out for each sighting.
pub type Finding = entry(SalvagedEntry) | set_aside(SetAside)

// A sighting that was kept, whose `sighting.time` is the corrected time. Its position is its place
// in its camera's stream, counted from 0.
//
// A clock that jumped back is probably still wrong when it catches up. So an entry is doubtful if
// its camera has had a sighting set aside since the correction in force began, or since the
// stream's start if there's none.
pub data SalvagedEntry {
  camera: Int,
  position: Int,
  sighting: Sighting,
  recorded_time: Int,
  is_doubtful: Bool,
}

// A sighting that isn't in the timeline, just as its source delivered it.
pub data SetAside { camera: Int, position: Int, sighting: Sighting, reason: SetAsideReason }

// It's `out_of_range` if its corrected time wouldn't fit in an Int, and `backwards` if that time is
// earlier than that of its camera's last kept sighting.
pub type SetAsideReason = out_of_range | backwards

// What a salvage has handed out from one camera. `doubtful` counts some of those that were `kept`,
// and `first_set_aside` is a position.
pub data CameraSummary {
  camera: Int,
  kept: Int = 0,
  doubtful: Int = 0,
  set_aside: Int = 0,
  first_set_aside: Int? = none,
  was_given_up: Bool = false,
}

// `position` is that of the camera's next sighting, and `shift` and `is_in_doubt` apply there.
pub type Sieve {
  pub readonly summary: CameraSummary,
  shifts: Shifts,
  position: Int = 0,
  shift: Int,
  is_in_doubt: Bool = false,
  pub readonly last_kept_time: Int = Int.min_value(),

  // Only proofs see these: the caller's corrections, and all that `sift` has returned.
  pub readonly corrections: ProofOnly<List<Correction>>,
  pub readonly findings: ProofOnly<List<Finding>> = proof_only([]),
}
  claim follow_the_rules(@findings, @corrections) and has_counts_of(@summary, @findings)
  claim has_shifts_for(@shifts, @summary.camera, @corrections) and @position == @findings.size
  claim @shift == in_force(@corrections, @summary.camera, @position).shift
  claim @is_in_doubt
    == has_set_aside_since(@findings, in_force(@corrections, @summary.camera, @position).since)
  claim @last_kept_time == salvage_rules.last_kept_time(@findings)

pub fn Sieve.new(
  camera: Int,
  take shifts: Shifts,
  corrections: ProofOnly<List<Correction>>,
) -> Sieve {
  proved require has_shifts_for(shifts, camera, corrections)
  claim result.summary == CameraSummary { camera }
  claim result.findings.is_empty() and result.corrections == corrections

  shift = shifts.get(0) else 0
  Sieve { summary: CameraSummary { camera }, shifts, shift, corrections }
}

// The time at which the camera's next sighting takes its turn among the other cameras'. One that
// will be set aside takes the last kept one's time, so a camera's turns never run backwards.
pub fn Sieve.turn_of(self, sighting: Sighting) -> Int {
  claim result >= @last_kept_time

  if @judge(sighting) is :entry(entry) { entry.sighting.time } else { @last_kept_time }
}

// Keeps the camera's next sighting or sets it aside, and moves on to the one after it.
pub fn Sieve.sift(edit self, sighting: Sighting) -> Finding {
  claim @findings == old @findings + [result] and @corrections == old @corrections
  claim as_recorded(result) == sighting and camera_of(result) == @summary.camera
  claim @summary.camera == old @summary.camera
    and @summary.was_given_up == old @summary.was_given_up
  claim @last_kept_time == (old self).turn_of(sighting)
  claim if result is :entry(entry) { entry.sighting.time == @last_kept_time }

  finding = @judge(sighting)
  @findings = proof_only(@findings + [finding])
  match finding {
    :entry(entry) => {
      @last_kept_time = entry.sighting.time
      @summary.kept += 1
      @summary.doubtful += Int(entry.is_doubtful)
    }
    :set_aside(_) => {
      @is_in_doubt = true
      @summary.set_aside += 1
      if @summary.first_set_aside is none { @summary.first_set_aside = @position }
    }
  }

  @position += 1
  if @shifts.get(@position) is some(shift) {
    @shift = shift
    @is_in_doubt = false
  }

  finding
}

pub fn Sieve.give_up(edit self) {
  claim @summary == CameraSummary { ..old @summary, was_given_up: true }
  claim @findings == old @findings and @corrections == old @corrections
  claim @last_kept_time == old @last_kept_time

  @summary.was_given_up = true
}

fn Sieve.judge(self, sighting: Sighting) -> Finding {
  time = sighting.time.checked_add(@shift) else return @set_aside(sighting, :out_of_range)
  if time < @last_kept_time { return @set_aside(sighting, :backwards) }
  :entry(SalvagedEntry {
    camera: @summary.camera,
    position: @position,
    sighting: Sighting { ..sighting, time },
    recorded_time: sighting.time,
    is_doubtful: @is_in_doubt,
  })
}

fn Sieve.set_aside(self, sighting: Sighting, reason: SetAsideReason) -> Finding {
  :set_aside(SetAside { camera: @summary.camera, position: @position, sighting, reason })
}
