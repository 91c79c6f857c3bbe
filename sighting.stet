// What a camera reports, and what an ordinary merge gives for it.

pub module  // timeline.stet says why.

// Any Int is a valid time. All the cameras have to use one unit, such as milliseconds since 1970.
// The merge never looks at the other fields.
pub data Sighting { time: Int, photo: u32, species: u16, animals: u16 }

// A sighting in the timeline. Its camera is its source's position in the list that was merged.
pub data Entry { camera: Int, sighting: Sighting }

// A camera reported a sighting at `time` straight after one at `previous_time`, which is later.
pub data RanBackwards { camera: Int, photo: u32, previous_time: Int, time: Int }

RanBackwards is Shown {
  fn text(self) -> Text {
    "camera {@camera} ran backwards at photo {@photo}, from time {@previous_time} to {@time}"
  }
}
