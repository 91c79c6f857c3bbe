// The workings of a Merger, which feed the buffers' sightings through a loser tree.

part proofs/merge

import ./buffers { Buffers, is_next_slot }
import ./loser_tree { LoserTree }
import ./proofs/history { History }
import ./short_key { KeyFormat, ShortKey }
import ./sighting { Entry, RanBackwards, Sighting }
import ./sort_key { SortKey, exhausted }
import ./source { BatchSize, Source }

// It uses `short_tree` for as long as the times fit in its keys. `long_tree` has room to take
// over, so that nothing has to be allocated partway through.
pub type Merge<S: Owned> {
  buffers: Buffers<S>,
  pub readonly phase: Phase,
  format: KeyFormat,
  short_tree: LoserTree<ShortKey>,
  long_tree: LoserTree<SortKey>,
}

// Short keys can't be packed until the earliest time is known. So while the first batches are being
// read, the cameras' first keys are gathered as long ones.
pub type Phase = starting(List<SortKey>) | short_keys | long_keys | stopped(RanBackwards)

pub spec fn Merge.history(self, camera: Int) -> History { @buffers.history(camera) }

pub spec fn Merge.whole_stream<S: Source + Owned>(self, camera: Int) -> List<Sighting>? {
  @buffers.whole_stream(camera)
}

pub spec fn Merge.camera_count(self) -> Int { @buffers.stream_count() }

// Whatever comes next from `other` belongs after a sighting at `time` from `camera`.
pub spec fn Merge.is_later(self, other: Int, time: Int, camera: Int) -> Bool {
  history = @history(other)
  next_time = history.time_at(history.taken)
  history.is_finished()
    or (history.taken < history.read.size
      and (time < next_time or (time == next_time and camera < other)))
}

// The camera's next sighting is earlier than its last, as `problem` says.
pub spec fn Merge.ran_backwards(self, problem: RanBackwards) -> Bool {
  history = @history(problem.camera)
  0 < history.taken < history.read.size
    and problem.previous_time == history.read[history.taken - 1].time
    and problem.time == history.read[history.taken].time
    and problem.photo == history.read[history.taken].photo
    and problem.time < problem.previous_time
}

pub fn Merge.new<S: Source + Owned>(take sources: List<S>, batch_size: BatchSize) -> Merge<S> {
  claim result.is_valid() and result.phase is :starting(_) and result.camera_count() == sources.size
  claim every camera: Int {
    result.history(camera).read.is_empty() and result.history(camera).taken == 0
  }

  claim every camera in 0..sources.size {
    result.whole_stream(camera) == sources[camera].unread_sightings()
  }

  Merge {
    buffers: Buffers.new(sources, batch_size),
    phase: :starting([]),
    format: KeyFormat.new(0, 1),
    short_tree: LoserTree<ShortKey>.empty(),
    long_tree: LoserTree<SortKey>.empty(),
  }
}

// The call after a failed read begins by trying that read again, so this is never out of date.
pub fn Merge.failed_camera(self) -> Size? { @buffers.failed_stream }

pub inline fn Merge.next<S: Source + Owned>(edit self) -> Entry? fails RanBackwards | S.Failure {
  proved require @is_valid()
  claim @is_valid() and @camera_count() == (old self).camera_count()
  claim @buffers.has_same_streams(old @buffers)
  claim every camera: Int { @history(camera).continues((old self).history(camera)) }
  claim every camera: Int {
    is_returned = succeeds and result is some(entry) and entry.camera == camera
    @history(camera).taken == (old self).history(camera).taken + Int(is_returned)
  }

  claim if succeeds and result is some(entry) {
    history = @history(entry.camera)
    history.is_good(history.taken - 1) and entry.sighting == history.read[history.taken - 1]
  }

  claim if succeeds and result is some(entry) {
    every other: Int {
      other == entry.camera or @is_later(other, entry.sighting.time, entry.camera)
    }
  }

  claim if succeeds and result is none {
    every camera: Int { @history(camera).is_finished() }
  }

  claim if fails RanBackwards(problem) { @phase == :stopped(problem) }
  claim if @phase is :stopped(problem) { fails RanBackwards(problem) }
  claim if old @phase is :stopped(_) { @phase == old @phase }

  // It starts only once. `cost_of_next`, in proved.stet, counts its work after that.
  claim if succeeds { @phase is not :starting(_) }
  claim if @phase is :starting(_) { old @phase is :starting(_) }

  // Between calls, the tree's winner is the sighting that was returned last. Replacing it now,
  // and not before it was returned, means that no sighting is in hand when a source fails.
  //
  // This is inlined into the caller's loop, where a `match` costs a few percent more than testing
  // the commonest phase first.
  winning = if @phase is :short_keys {
    @step_short()
  } else if @phase is :long_keys {
    @step_long()
  } else if @phase is :stopped(problem) {
    fail problem
  } else {
    @start()
  }

  proof any_sighting_beats_the_sentinel(self)
  slot = try winning
  proof winner_is_earliest(self)
  spec before = self
  entry = @buffers.hand_out(slot)
  proof handing_out_keeps_it_valid(before, self)
  entry
}

// Reads each camera's first batch, builds a tree, and returns the first winner's slot.
fn Merge.start<S: Source + Owned>(edit self) -> Size? fails S.Failure {
  proved require @is_valid(), @phase is :starting(_)
  claim @has_only_read_since(old self)
  claim if succeeds { @offers(result) } else { @is_valid() and @phase is :starting(_) }

  keys = @read_first_keys()
  if @format_for(keys) is some(format) { @start_short(keys, format) } else { @start_long(keys) }
}

// Returns every camera's first key. If a read fails, the phase keeps those that came before it.
fn Merge.read_first_keys<S: Source + Owned>(edit self) -> List<SortKey> fails S.Failure {
  proved require @is_valid(), @phase is :starting(_)
  claim @has_only_read_since(old self) and @phase is :starting(_)
  claim if succeeds { @can_start(result) } else { @is_valid() }

  :starting(keys) = edit @phase else panic("the merge has started already")
  keys.reserve(@buffers.stream_count() - keys.size)
  while keys.size < @buffers.stream_count() {
    invariant are_first_keys(@buffers, keys) and have_only_read(@buffers, old @buffers)

    first = @buffers.refill(keys.size)
    keys.push(first.map(slot => sort_key.pack(@buffers.slots[slot].time, slot)) else exhausted)
  }

  replace(edit keys, [])
}

// The format for short keys, unless the first times are too far apart for one or there are none.
fn Merge.format_for(self, keys: [SortKey]) -> KeyFormat? {
  proved require @can_start(keys)
  claim if result is some(format) { @suits(format, keys) }

  earliest = keys.min() else exhausted
  if earliest == exhausted { return none }
  slot_bits = loser_tree.levels_for(keys.size) + @buffers.offset_bits
  format = KeyFormat.new(sort_key.time_of(earliest), slot_bits)
  proof slots_fit(@buffers, loser_tree.levels_for(keys.size))
  proof first_keys_have_slots(@buffers, keys)
  if keys.all(key => format.shorten(key) is not none) { format } else { none }
}

fn Merge.start_short(edit self, take keys: List<SortKey>, format: KeyFormat) -> Size? {
  proved require @can_start(keys), @suits(format, keys)
  claim @offers(result) and identical(@buffers, old @buffers)

  short_keys = keys.map(key => format.shorten(key) else panic("they all fit"))

  // This frees the long keys, so that they and the trees never take memory together.
  _ = take keys
  @format = format
  @short_tree = LoserTree.new(short_keys)
  @long_tree.reserve_for(@short_tree)
  @phase = :short_keys
  prove every camera in 0..@camera_count() { @head(camera) == key_at(@history(camera), 0) }
  proof starts_poised(self, old keys)
  proof loser_tree.winner_is_least(@short_tree)
  proof any_sighting_beats_the_sentinel(self)
  short_slot(@format, @short_tree.winner)
}

fn Merge.start_long(edit self, keys: [SortKey]) -> Size? {
  proved require @can_start(keys)
  claim @offers(result) and identical(@buffers, old @buffers)

  @long_tree = LoserTree.new(keys)
  @phase = :long_keys
  proof winner_has_a_slot(self)
  long_slot(@long_tree.winner)
}

// A step replaces the winner, and returns the new winner's slot. If the tree is stalled, it's
// resumed with the camera's next key, and then it advances. Each width has its own step, since one
// that tested the width as it went was about 5% slower.
inline fn Merge.step_short<S: Source + Owned>(edit self) -> Size? {
  proved require @phase is :short_keys, @is_running()
  claim @has_only_read_since(old self)
  claim if succeeds { @offers(result) } else { @is_valid() }
  claim if fails RanBackwards(problem) { @phase == :stopped(problem) }
  claim if @phase is :stopped(problem) { fails RanBackwards(problem) }
  claim @phase is not :starting(_)

  proof leader_was_taken(self)
  proof only_the_leader_is_stalled(self)
  camera = @buffers.stream_of(@format.slot_of(@short_tree.winner))
  proof short_key.slot_fits(@format, @short_tree.winner, @buffers.offset_bits)
  proof short_key.lengthening_keeps_order(@format, @short_tree.tail(camera), @short_tree.winner)
  if @short_tree.is_stalled(camera) {
    // A tree that has ended is always stalled, so the usual case is spared this test.
    if @short_tree.winner == short_key.exhausted { return none }
    @resume_short(camera)
    if @phase is :long_keys { return @advance_long(camera) }
  }

  @advance_short(camera)
}

inline fn Merge.step_long<S: Source + Owned>(edit self) -> Size? {
  proved require @phase is :long_keys, @is_running()
  claim @has_only_read_since(old self)
  claim if succeeds { @offers(result) } else { @is_valid() }
  claim if fails RanBackwards(problem) { @phase == :stopped(problem) }
  claim if @phase is :stopped(problem) { fails RanBackwards(problem) }
  claim @phase is not :starting(_)

  proof leader_was_taken(self)
  proof only_the_leader_is_stalled(self)
  camera = @buffers.stream_of(try long_slot(@long_tree.winner))
  if @long_tree.is_stalled(camera) { @resume_long(camera) }
  @advance_long(camera)
}

// If the camera's next time doesn't fit in a short key, it's the long tree that gets it.
fn Merge.resume_short<S: Source + Owned>(edit self, camera: Size) {
  proved require @phase is :short_keys, @can_resume(camera)
  claim @has_only_read_since(old self)
  claim if succeeds { @can_advance(camera) } else { @is_valid() }
  claim if fails RanBackwards(problem) { @phase == :stopped(problem) }
  claim if @phase is :stopped(problem) { fails RanBackwards(problem) }
  claim @phase is not :starting(_)

  proof leader_was_taken(self)
  spec before = self
  key = @read_key_after(@format.lengthen(@short_tree.winner))
  proof key_is_its_cameras(@buffers, camera, @history(camera).taken)
  if @format.shorten(key) is some(short) {
    proof short_key.lengthening_keeps_order(@format, @short_tree.tail(camera), @short_tree.winner)
    @short_tree.resume(camera, short)
  } else {
    @move_to_long_keys()
    proof loser_tree.winner_is_least(@long_tree)
    proof only_the_leader_has_the_winner(before, @long_tree.leader())
    @long_tree.resume(camera, key)
  }

  proof resuming_lets_it_advance(before, self, camera)
}

fn Merge.resume_long<S: Source + Owned>(edit self, camera: Size) {
  proved require @phase is :long_keys, @can_resume(camera)
  claim @has_only_read_since(old self)
  claim if succeeds { @phase is :long_keys and @can_advance(camera) } else { @is_valid() }
  claim if fails RanBackwards(problem) { @phase == :stopped(problem) }
  claim if @phase is :stopped(problem) { fails RanBackwards(problem) }
  claim @phase is not :starting(_)

  key = @read_key_after(@long_tree.winner)
  @long_tree.resume(camera, key)
}

// This is the only change of width, and a merge never moves back.
fn Merge.move_to_long_keys(edit self) {
  proved require @phase is :short_keys, @has_valid_tree()

  loser_tree.convert(edit @long_tree, @short_tree, @format)
  @phase = :long_keys
}

// Replaces the winner, which is from `camera`, and returns the new winner's slot.
inline fn Merge.advance_short(edit self, camera: Size) -> Size? {
  proved require @phase is :short_keys, @can_advance(camera)
  claim @offers(result) and identical(@buffers, old @buffers)
  claim LoserTree.advance.calls.size == 1 and LoserTree.play_ahead.calls.size <= 1

  spec before = self
  rising = @short_tree.advance(camera)
  proof advancing_poises_it(before, self, camera)
  spec advanced = self
  spec riser = @short_tree.riser(camera)
  proof head_is_waiting(self, riser)
  proof short_key.sentinel_ends_a_batch(@format, @buffers.offset_bits)

  // The sentinel's slot is all ones, so it looks like the end of a batch.
  slot = @format.slot_of(rising)
  if @buffers.peek_time_after(slot) is some(time) and @format.pack(time, slot + 1) is some(key) {
    proof short_key.lengthening_keeps_order(@format, rising, key)
    @short_tree.play_ahead(camera, @buffers.stream_of(slot), key)
    proof playing_ahead_keeps_it_poised(advanced, self, riser)
  }

  proof loser_tree.winner_is_least(@short_tree)
  short_slot(@format, @short_tree.winner)
}

inline fn Merge.advance_long(edit self, camera: Size) -> Size? {
  proved require @phase is :long_keys, @can_advance(camera)
  claim @offers(result) and identical(@buffers, old @buffers)
  claim LoserTree.advance.calls.size == 1 and LoserTree.play_ahead.calls.size <= 1

  rising = @long_tree.advance(camera)
  spec riser = @long_tree.riser(camera)
  proof head_is_waiting(self, riser)
  if long_slot(rising) is some(slot) and @buffers.peek_time_after(slot) is some(time) {
    @long_tree.play_ahead(camera, @buffers.stream_of(slot), sort_key.pack(time, slot + 1))
  }

  proof winner_has_a_slot(self)
  long_slot(@long_tree.winner)
}

fn short_slot(format: KeyFormat, key: ShortKey) -> Size? {
  if key == short_key.exhausted { none } else { format.slot_of(key) }
}

fn long_slot(key: SortKey) -> Size? {
  proved require key == exhausted or 0 <= sort_key.slot_of(key) <= 1 << 56

  if key == exhausted { none } else { sort_key.slot_of(key) }
}

// Returns the key of the same camera's next sighting, which may take a new batch.
fn Merge.read_key_after<S: Source + Owned>(edit self, key: SortKey) -> SortKey {
  spec camera = (old self).leader()
  proved require @is_running(), key == @winner(), key != exhausted
  claim @has_only_read_since(old self) and @buffers.differs_only_in(camera, old @buffers)
  claim identical(self, Merge { ..old self, buffers: @buffers, phase: @phase })
  claim if succeeds {
    history = @history(camera)
    @phase == old @phase
      and is_known(history, history.taken)
      and result == key_at(history, history.taken)
  } else {
    @is_valid()
  }

  claim if fails RanBackwards(problem) { @phase == :stopped(problem) }
  claim if @phase is :stopped(problem) { fails RanBackwards(problem) }
  claim @phase is not :starting(_)

  proof leader_was_taken(self)
  slot = @buffers.slot_after(sort_key.slot_of(key)) else return exhausted
  proof buffers.next_slot_has_next_sighting(@buffers, camera, slot)
  Sighting { time, photo, .. } = @buffers.slots[slot]
  previous_time = sort_key.time_of(key)
  if time < previous_time {
    problem = RanBackwards { camera: @buffers.stream_of(slot), photo, previous_time, time }
    @phase = :stopped(problem)
    fail problem
  }

  sort_key.pack(time, slot)
}
