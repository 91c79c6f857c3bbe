// The workings of a Merger, which feed the buffers' sightings through a loser tree.

import ./buffers { Buffers }
import ./loser_tree { LoserTree }
import ./short_key { KeyFormat, ShortKey }
import ./sort_key { SortKey, exhausted }
import ./timeline { BatchSize, Entry, RanBackwards, Sighting, Source }

// It uses `short_tree` for as long as the times fit in its keys. `long_tree` has room to take
// over, so that nothing has to be allocated partway through.
pub type Merge<S: Source + Owned> {
  buffers: Buffers<S>,
  pub readonly phase: Phase,
  format: KeyFormat,
  short_tree: LoserTree<ShortKey>,
  long_tree: LoserTree<SortKey>,
}

// Keys can't be packed until the earliest time is known. So while the first batches are being read,
// each camera's key is only its first slot, or `exhausted`.
pub type Phase = starting(List<ShortKey>) | short_keys | long_keys | stopped(RanBackwards)

pub fn Merge.new(take sources: List<S>, batch_size: BatchSize) -> Merge<S> {
  Merge {
    buffers: Buffers.new(sources, batch_size),
    phase: :starting([]),
    format: KeyFormat.new(0, 1),
    short_tree: LoserTree<ShortKey>.empty(),
    long_tree: LoserTree<SortKey>.empty(),
  }
}

pub inline fn Merge.next(edit self) -> Entry? fails RanBackwards | S.Failure {
  // Between calls, the tree's winner is the sighting that was returned last. Replacing it now,
  // and not before it was returned, means that no sighting is in hand when a source fails.
  slot = try if @phase is :short_keys {
    camera = @buffers.stream_of(@format.slot_of(@short_tree.winner))
    if @short_tree.is_stalled(camera) {
      @resume_and_advance_short(camera)
    } else {
      @advance_short(camera)
    }
  } else if @phase is :long_keys {
    camera = @buffers.stream_of(try long_slot(@long_tree.winner))
    if @long_tree.is_stalled(camera) { @resume_long(camera) }
    @advance_long(camera)
  } else {
    @start()
  }

  @buffers.hand_out(slot)
}

// Reads each camera's first batch, builds a tree, and returns the first winner's slot. A merge
// that has stopped fails here, which keeps that test out of the caller's loop.
fn Merge.start(edit self) -> Size? {
  if @phase is :stopped(problem) { fail problem }
  :starting(keys) = edit @phase else panic("the merge has started already")
  keys.reserve(@buffers.stream_count() - keys.size)
  while keys.size < @buffers.stream_count() {
    keys.push(@buffers.refill(keys.size).map(slot => u64(slot)) else short_key.exhausted)
  }

  first_slots = replace(edit keys, [])
  @build_tree(first_slots)
}

fn Merge.build_tree(edit self, take first_slots: List<ShortKey>) -> Size? {
  var earliest = Int.max_value(), latest = Int.min_value()
  for slot in first_slots {
    if slot == short_key.exhausted { continue }
    time = @buffers.slots[Int(slot)].time
    (earliest, latest) = (min(earliest, time), max(latest, time))
  }

  @phase = :long_keys
  if earliest > latest { return none }  // No camera saw anything.

  @format = KeyFormat.new(earliest, loser_tree.levels_for(first_slots.size) + @buffers.offset_bits)
  if @format.pack(latest, 0) is none {
    @long_tree = LoserTree.new(first_slots.map(slot => @first_key(slot)))
    return long_slot(@long_tree.winner)
  }

  var keys = take first_slots
  for edit key in keys {
    key = @format.shorten(@first_key(key)) else panic("the latest one fits")
  }

  @short_tree = LoserTree.new(keys)
  @long_tree.reserve_for(@short_tree)
  @phase = :short_keys
  @format.slot_of(@short_tree.winner)
}

fn Merge.first_key(self, slot: ShortKey) -> SortKey {
  if slot == short_key.exhausted { return exhausted }
  sort_key.pack(@buffers.slots[Int(slot)].time, Int(slot))
}

// Replaces the winner, which is from `camera`, and returns the new winner's slot.
inline fn Merge.advance_short(edit self, camera: Size) -> Size? {
  // The sentinel's slot is all ones, so it looks like the end of a batch.
  slot = @format.slot_of(@short_tree.advance(camera))
  if @buffers.peek_time_after(slot) is some(time) and @format.pack(time, slot + 1) is some(key) {
    @short_tree.play_ahead(camera, @buffers.stream_of(slot), key)
  }

  if @short_tree.winner == short_key.exhausted { none } else { @format.slot_of(@short_tree.winner) }
}

// Moves to long keys if the camera's next time doesn't fit in a short one.
fn Merge.resume_and_advance_short(edit self, camera: Size) -> Size? {
  if @short_tree.winner == short_key.exhausted { return none }
  key = @read_key_after(@format.lengthen(@short_tree.winner))
  if @format.shorten(key) is some(short) {
    @short_tree.resume(camera, short)
    return @advance_short(camera)
  }

  loser_tree.convert(edit @long_tree, @short_tree, @format)
  @phase = :long_keys
  @long_tree.resume(camera, key)
  @advance_long(camera)
}

inline fn Merge.advance_long(edit self, camera: Size) -> Size? {
  if long_slot(@long_tree.advance(camera)) is some(slot)
      and @buffers.peek_time_after(slot) is some(time) {
    @long_tree.play_ahead(camera, @buffers.stream_of(slot), sort_key.pack(time, slot + 1))
  }

  long_slot(@long_tree.winner)
}

fn Merge.resume_long(edit self, camera: Size) {
  key = @read_key_after(@long_tree.winner)
  @long_tree.resume(camera, key)
}

fn long_slot(key: SortKey) -> Size? {
  if key == exhausted { none } else { sort_key.slot_of(key) }
}

// Returns the key of the same camera's next sighting, which may take a new batch.
fn Merge.read_key_after(edit self, key: SortKey) -> SortKey {
  slot = @buffers.slot_after(sort_key.slot_of(key)) else return exhausted
  Sighting { time, photo, .. } = @buffers.slots[slot]
  previous_time = sort_key.time_of(key)
  if time < previous_time {
    problem = RanBackwards { camera: @buffers.stream_of(slot), photo, previous_time, time }
    @phase = :stopped(problem)
    fail problem
  }

  sort_key.pack(time, slot)
}
