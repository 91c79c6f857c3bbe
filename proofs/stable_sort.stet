// The timeline that SPEC.md asks for, as the merger's claims state it. None of this is compiled.

import ../sighting { Entry, Sighting }

// The entries are in time order, and those at any one time are just the original's, in their order.
pub spec fn is_stable_sort(entries: [Entry], original: [Entry]) -> Bool {
  (every j in 1..entries.size { entries[j - 1].sighting.time <= entries[j].sighting.time })
    and every time: Int { at_time(entries, time) == at_time(original, time) }
}

// All the streams' sightings, in camera order.
pub spec fn end_to_end(streams: [List<Sighting>]) -> List<Entry> {
  require streams.size <= Int.max_value()

  last = streams.last() else return []
  camera = streams.size - 1
  end_to_end(streams[..camera]) + entries_for(camera, last)
}

pub spec fn runs_forwards(stream: [Sighting]) -> Bool {
  every j in 1..stream.size { stream[j - 1].time <= stream[j].time }
}

pub spec fn entries_for(camera: Int, stream: [Sighting]) -> List<Entry> {
  require Int.min_value() <= camera <= Int.max_value()

  stream.map(sighting => Entry { camera, sighting })
}

spec fn at_time(entries: [Entry], time: Int) -> List<Entry> {
  entries.filter(entry => entry.sighting.time == time)
}

pub spec fn from_camera(entries: [Entry], camera: Int) -> List<Entry> {
  entries.filter(entry => entry.camera == camera)
}

// The entries from time `first` to time `last`, with both included. A missing end is no limit.
pub spec fn in_span(entries: [Entry], first: Int?, last: Int?) -> List<Entry> {
  entries.filter(entry => {
    (if first is some(start) { start <= entry.sighting.time } else { true })
      and (if last is some(end) { entry.sighting.time <= end } else { true })
  })
}

// In order of time, and at one time in order of camera.
pub spec fn is_in_order(entries: [Entry]) -> Bool {
  every j in 0..entries.size {
    every i in 0..j { may_follow(entries[j], entries[i]) }
  }
}

pub spec fn may_follow(later: Entry, earlier: Entry) -> Bool {
  earlier.sighting.time < later.sighting.time
    or (earlier.sighting.time == later.sighting.time and earlier.camera <= later.camera)
}

// Entries that are in order, and have each camera's stream and nothing else, are the stable sort.
pub proof fn order_makes_a_stable_sort(entries: [Entry], streams: [List<Sighting>]) {
  require streams.size <= Int.max_value(), is_in_order(entries)
  require every entry in entries { 0 <= entry.camera < streams.size }
  require every camera in 0..streams.size {
    from_camera(entries, camera) == entries_for(camera, streams[camera])
  }

  claim is_stable_sort(entries, end_to_end(streams))

  prove every time: Int { at_time(entries, time) == at_time(end_to_end(streams), time) } by {
    first_cameras_agree(entries, streams, streams.size, time)
    prove before_camera(entries, streams.size) == entries
  }
}

spec fn before_camera(entries: [Entry], camera: Int) -> List<Entry> {
  entries.filter(entry => entry.camera < camera)
}

proof fn first_cameras_agree(entries: [Entry], streams: [List<Sighting>], count: Int, time: Int) {
  require 0 <= count <= streams.size <= Int.max_value(), is_in_order(entries)
  require every entry in entries { 0 <= entry.camera }
  require every camera in 0..count {
    from_camera(entries, camera) == entries_for(camera, streams[camera])
  }

  decreases count
  claim at_time(before_camera(entries, count), time) == at_time(end_to_end(streams[..count]), time)

  if count > 0 {
    first_cameras_agree(entries, streams, count - 1, time)
    last_camera_comes_last(entries, count - 1, time)
  }
}

proof fn last_camera_comes_last(entries: [Entry], camera: Int, time: Int) {
  require is_in_order(entries)
  decreases entries.size
  claim at_time(before_camera(entries, camera + 1), time)
    == at_time(before_camera(entries, camera), time) + at_time(from_camera(entries, camera), time)

  if entries.last() is some(last) {
    rest = entries[..entries.size - 1]
    last_camera_comes_last(rest, camera, time)
    prove entries == rest + [last]
    if last.camera < camera and last.sighting.time == time {
      prove every entry in from_camera(rest, camera) { entry.sighting.time != time }
      prove at_time(from_camera(rest, camera), time).size == 0
    }
  }
}

// A span of the stable sort is the stable sort of the sightings in that span.
pub proof fn span_of_a_stable_sort(entries: [Entry], original: [Entry], first: Int?, last: Int?) {
  require is_in_order(entries), is_stable_sort(entries, original)
  claim is_stable_sort(in_span(entries, first, last), in_span(original, first, last))

  span_is_in_order(entries, first, last)
  prove every time: Int {
    at_time(in_span(entries, first, last), time) == at_time(in_span(original, first, last), time)
  } by {
    // On both sides, it makes no difference whether the span or the time is picked out first.
    span_at_time(entries, first, last, time)
    span_at_time(original, first, last, time)
  }
}

proof fn span_is_in_order(entries: [Entry], first: Int?, last: Int?) {
  require is_in_order(entries)
  decreases entries.size
  claim is_in_order(in_span(entries, first, last))

  if entries.last() is some(latest) {
    rest = entries[..entries.size - 1]
    span_is_in_order(rest, first, last)
  }
}

proof fn span_at_time(entries: [Entry], first: Int?, last: Int?, time: Int) {
  claim at_time(in_span(entries, first, last), time) == in_span(at_time(entries, time), first, last)
}

pub proof fn has_every_sighting(streams: [List<Sighting>]) {
  require streams.size <= Int.max_value()
  decreases streams.size
  claim every camera, stream in streams {
    every sighting in stream { end_to_end(streams).has(Entry { camera, sighting }) }
  }

  if streams.size > 0 { has_every_sighting(streams[..streams.size - 1]) }
}

pub proof fn has_the_same_entries(entries: [Entry], original: [Entry]) {
  require is_stable_sort(entries, original)
  claim every entry: Entry { entries.has(entry) == original.has(entry) } by {
    // An entry can only be among those at its own time.
    prove at_time(entries, entry.sighting.time).has(entry) == entries.has(entry)

    // That's so in the original too, and at any one time the two have the same entries.
    prove at_time(original, entry.sighting.time).has(entry) == original.has(entry)
  }
}

// If no camera has more entries than sightings, nor do the first `count` cameras together.
pub proof fn has_no_extra_entries(entries: [Entry], streams: [List<Sighting>], count: Int) {
  require 0 <= count <= streams.size <= Int.max_value()
  require every entry in entries { 0 <= entry.camera }
  require every camera in 0..count { from_camera(entries, camera).size <= streams[camera].size }
  decreases count
  claim entries.count(entry => entry.camera < count) <= end_to_end(streams[..count]).size

  if count > 0 { has_no_extra_entries(entries, streams, count - 1) }
}
