// What has happened to one camera's stream so far. The claims of the buffers and the merger are
// written in these terms. None of this is compiled.

import ../sighting { Sighting }

// `read` is all that the camera's source has delivered, and the first `taken` of those have been
// handed out. The camera's buffer is the slots in `start..end`.
pub spec data History {
  read: List<Sighting> = [],
  taken: Int = 0,
  has_ended: Bool = false,
  start: Int = 0,
  end: Int = 0,
}

pub spec fn History.time_at(self, index: Int) -> Int {
  if 0 <= index < @read.size { @read[index].time } else { 0 }
}

// Where a sighting of the latest batch is. A batch ends at its buffer's last slot.
pub spec fn History.slot_at(self, index: Int) -> Int { @end - @read.size + index }

// Nothing that has been read is ever changed, and a stream that has ended stays so.
pub spec fn History.continues(self, earlier: History) -> Bool {
  earlier.read.is_prefix_of(@read)
    and @start == earlier.start
    and @end == earlier.end
    and (not earlier.has_ended or (@has_ended and @read.size == earlier.read.size))
}

// The stream has ended, and all of it has been handed out.
pub spec fn History.is_finished(self) -> Bool { @has_ended and @taken == @read.size }

// The sighting at `index` has been read, and doesn't run backwards from the one before it.
pub spec fn History.is_good(self, index: Int) -> Bool {
  0 <= index < @read.size and (index == 0 or @read[index - 1].time <= @read[index].time)
}

pub spec fn History.handed_out(self) -> List<Sighting> {
  if 0 <= @taken <= @read.size { @read[..@taken] } else { [] }
}
