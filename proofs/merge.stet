// How a merge's tree is tied to its cameras' histories, and the lemmas that its claims need.
//
// A merge is "poised" when the tree has every camera's next sighting. Handing out the winner leaves
// it "running", which is how it waits between calls. Once the tree also has the key that follows
// the winner's, it "can advance", and advancing poises it again.

part of merge

pub spec fn Merge.is_valid(self) -> Bool {
  match @phase {
    :starting(keys) => are_first_keys(@buffers, keys) and is_empty(@long_tree)
    :short_keys | :long_keys => @is_running()
    :stopped(problem) => @ran_backwards(problem)
  }
}

// These describe whichever tree is in use by long keys, so that one proof serves both widths.
spec fn Merge.head(self, camera: Int) -> SortKey {
  if @phase is :short_keys {
    @format.lengthen(@short_tree.head(camera))
  } else {
    @long_tree.head(camera)
  }
}

spec fn Merge.tail(self, camera: Int) -> SortKey {
  if @phase is :short_keys {
    @format.lengthen(@short_tree.tail(camera))
  } else {
    @long_tree.tail(camera)
  }
}

spec fn Merge.winner(self) -> SortKey {
  if @phase is :short_keys { @format.lengthen(@short_tree.winner) } else { @long_tree.winner }
}

spec fn Merge.leader(self) -> Int {
  if @phase is :short_keys { @short_tree.leader() } else { @long_tree.leader() }
}

spec fn Merge.has_valid_tree(self) -> Bool {
  if @phase is :short_keys {
    @short_tree.is_valid() and @fits_short_keys()
  } else {
    @phase is :long_keys and @long_tree.is_valid()
  }
}

spec fn Merge.fits_short_keys(self) -> Bool {
  @buffers.slots.size <= 1 << @format.slot_bits
    and @buffers.offset_bits <= @format.slot_bits
    and @short_tree.leaf_count() == 1 << (@format.slot_bits - @buffers.offset_bits)
    and @long_tree.leaf_count() <= @short_tree.leaf_count()
    and (every camera: Int { @format.is_key(@short_tree.head(camera)) })
    and (every camera: Int { @format.is_key(@short_tree.tail(camera)) })
}

// The long key of a stream's sighting, or the sentinel for the place after its last.
spec fn key_at(history: History, index: Int) -> Int {
  if index >= history.read.size { return exhausted }
  (history.time_at(index) << 64) + history.slot_at(index)
}

// The stream ends at `index`, or has a good sighting there that's in the latest batch.
spec fn is_known(history: History, index: Int) -> Bool {
  if history.has_ended {
    index == history.read.size
  } else {
    history.is_good(index) and history.start <= history.slot_at(index)
  }
}

// The camera's head is its sighting at `index`. Its tail is the same, or else the next sighting.
spec fn Merge.tracks(self, camera: Int, index: Int) -> Bool {
  history = @history(camera)
  is_known(history, index)
    and @head(camera) == key_at(history, index)
    and (@tail(camera) == @head(camera)
      or (history.is_good(index + 1) and @tail(camera) == key_at(history, index + 1)))
}

spec fn Merge.tracks_all_but(self, camera: Int) -> Bool {
  every other: Int { other == camera or @tracks(other, @history(other).taken) }
}

spec fn Merge.is_poised(self) -> Bool {
  @has_valid_tree() and every camera: Int { @tracks(camera, @history(camera).taken) }
}

spec fn Merge.offers(self, slot: Size?) -> Bool {
  @is_poised() and match slot {
    some(winning) => @winner() != exhausted and winning == sort_key.slot_of(@winner())
    none => @winner() == exhausted
  }
}

spec fn Merge.is_running(self) -> Bool {
  leader = @leader()
  @has_valid_tree()
    and @tracks_all_but(leader)
    and @tracks(leader, @history(leader).taken - Int(@winner() != exhausted))
}

// The winner is from `camera`, and the tree lacks that camera's next key.
spec fn Merge.can_resume(self, camera: Int) -> Bool {
  @is_running() and @winner() != exhausted and camera == @leader() and @tail(camera) == @winner()
}

spec fn Merge.can_advance(self, camera: Int) -> Bool {
  history = @history(camera)
  (if @phase is :short_keys {
    @short_tree.can_advance() and @fits_short_keys()
  } else {
    @phase is :long_keys and @long_tree.can_advance()
  })
    and @winner() != exhausted
    and camera == @leader()
    and @tracks_all_but(camera)
    and is_known(history, history.taken)
    and @tail(camera) == key_at(history, history.taken)
}

spec fn is_empty(tree: LoserTree<SortKey>) -> Bool {
  tree.is_valid()
    and tree.leaf_count() == loser_tree.group_count
    and tree.winner == exhausted
    and every camera: Int {
      tree.head(camera) == exhausted and tree.tail(camera) == exhausted
    }
}

// The first cameras have each been read once, and the rest not at all.
spec fn are_first_keys<S: Owned>(buffers: Buffers<S>, keys: [SortKey]) -> Bool {
  keys.size <= buffers.stream_count() and every camera in 0..buffers.stream_count() {
    is_first_key(buffers.history(camera), keys.get(camera))
  }
}

spec fn is_first_key(history: History, key: SortKey?) -> Bool {
  history.taken == 0 and match key {
    none => history.read.is_empty() and not history.has_ended
    some(first) => is_known(history, 0) and first == key_at(history, 0)
  }
}

// Every camera has been read once, and there's no tree yet.
spec fn Merge.can_start(self, keys: [SortKey]) -> Bool {
  are_first_keys(@buffers, keys) and keys.size == @camera_count() and is_empty(@long_tree)
}

// The format has a slot for each of the buffers', and room for all these keys' times.
spec fn Merge.suits(self, format: KeyFormat, keys: [SortKey]) -> Bool {
  format.slot_bits == loser_tree.levels_for(@buffers.stream_count()) + @buffers.offset_bits
    and @buffers.slots.size <= 1 << format.slot_bits
    and every key in keys {
      (key == exhausted or 0 <= sort_key.slot_of(key) < @buffers.slots.size)
        and format.shorten(key) is not none
    }
}

// More may have been read since `before`, but nothing has been handed out.
spec fn have_only_read<S: Source + Owned>(now: Buffers<S>, before: Buffers<S>) -> Bool {
  now.stream_count() == before.stream_count()
    and now.has_same_streams(before)
    and every camera: Int {
      now.history(camera).continues(before.history(camera))
        and now.history(camera).taken == before.history(camera).taken
    }
}

spec fn Merge.has_only_read_since<S: Source + Owned>(self, before: Merge<S>) -> Bool {
  have_only_read(@buffers, before.buffers)
}

proof fn slots_fit<S: Owned>(buffers: Buffers<S>, levels: Int) {
  require 0 <= levels, buffers.stream_count() <= 1 << levels
  claim buffers.slots.size <= 1 << (levels + buffers.offset_bits)
}

proof fn key_is_its_cameras<S: Owned>(buffers: Buffers<S>, camera: Int, index: Int) {
  spec history = buffers.history(camera)
  spec key = key_at(history, index)
  spec slot = history.slot_at(index)

  require is_known(history, index)

  claim (key == exhausted) == history.has_ended
  claim if not history.has_ended {
    0 <= slot < history.end <= buffers.slots.size
      and buffers.stream_of(Size(slot)) == camera
      and sort_key.slot_of(i128(key)) == slot
      and sort_key.time_of(i128(key)) == history.time_at(index)
  }
}

proof fn first_keys_have_slots<S: Owned>(buffers: Buffers<S>, keys: [SortKey]) {
  require are_first_keys(buffers, keys)
  claim every camera, key in keys {
    key == exhausted or 0 <= sort_key.slot_of(key) < buffers.slots.size
  } by {
    key_is_its_cameras(buffers, camera, 0)
  }
}

proof fn starts_poised<S: Owned>(merge: Merge<S>, keys: [SortKey]) {
  require are_first_keys(merge.buffers, keys), keys.size == merge.camera_count()
  require merge.has_valid_tree()
  require every camera: Int { merge.head(camera) == key_at(merge.history(camera), 0) }
  require every camera: Int { merge.tail(camera) == merge.head(camera) }
  claim merge.is_poised()
}

proof fn winner_is_least<S: Owned>(merge: Merge<S>) {
  require merge.has_valid_tree()
  claim 0 <= merge.leader() <= Int.max_value() and merge.head(merge.leader()) == merge.winner()
  claim every camera: Int { merge.winner() <= merge.head(camera) }

  if merge.phase is :short_keys {
    tree = merge.short_tree
    loser_tree.winner_is_least(tree)
    prove every camera: Int { merge.winner() <= merge.head(camera) } by {
      short_key.lengthening_keeps_order(merge.format, tree.winner, tree.head(camera))
    }
  } else {
    loser_tree.winner_is_least(merge.long_tree)
  }
}

proof fn any_sighting_beats_the_sentinel<S: Owned>(merge: Merge<S>) {
  require merge.is_poised()
  claim if merge.winner() == exhausted {
    every camera: Int { merge.history(camera).is_finished() }
  }

  winner_is_least(merge)
}

proof fn head_is_waiting<S: Owned>(merge: Merge<S>, camera: Int) {
  spec history = merge.history(camera)
  spec key = merge.head(camera)

  require merge.is_poised(), Int.min_value() <= camera <= Int.max_value()

  claim key == key_at(history, history.taken)
  claim if key != exhausted {
    slot = sort_key.slot_of(key)
    0 <= slot < history.end <= merge.buffers.slots.size
      and slot == history.slot_at(history.taken)
      and sort_key.time_of(key) == history.time_at(history.taken)
      and history.is_good(history.taken)
      and merge.buffers.stream_of(Size(slot)) == camera
      and merge.buffers.is_waiting(Size(slot))
  }
}

// This is where ties are settled: the slots are in camera order.
proof fn winner_is_earliest<S: Owned>(merge: Merge<S>) {
  require merge.is_poised(), merge.winner() != exhausted

  spec leader = merge.leader()
  spec history = merge.history(leader)
  spec slot = sort_key.slot_of(merge.winner())
  claim 0 <= slot < merge.buffers.slots.size and merge.buffers.stream_of(Size(slot)) == leader
  claim is_next_slot(history, Size(slot)) and history.is_good(history.taken)
  claim every other: Int {
    other == leader or merge.is_later(other, history.time_at(history.taken), leader)
  }

  winner_is_least(merge)
  head_is_waiting(merge, leader)
  buffers.buffers_are_apart(merge.buffers, leader)
  prove every other: Int {
    other == leader or merge.is_later(other, history.time_at(history.taken), leader)
  } by {
    prove merge.tracks(other, merge.history(other).taken)
  }
}

proof fn handing_out_keeps_it_valid<S: Owned>(before: Merge<S>, after: Merge<S>) {
  spec leader = before.leader()
  spec history = before.history(leader)

  require before.is_poised(), before.winner() != exhausted
  require identical(after, Merge { ..before, buffers: after.buffers })
  require after.buffers.differs_only_in(leader, before.buffers)
  require after.history(leader) == History { ..history, taken: history.taken + 1 }

  claim after.is_running()

  winner_is_least(before)
  prove before.tracks(leader, history.taken)
  prove every other: Int {
    other == leader or after.tracks(other, after.history(other).taken)
  } by {
    prove before.tracks(other, before.history(other).taken)
  }
}

proof fn leader_was_taken<S: Owned>(merge: Merge<S>) {
  spec leader = merge.leader()
  spec history = merge.history(leader)
  spec slot = sort_key.slot_of(merge.winner())

  require merge.is_running()

  claim 0 <= leader <= Int.max_value() and merge.head(leader) == merge.winner()
  claim if merge.phase is :short_keys { merge.format.is_key(merge.short_tree.winner) }
  claim if merge.winner() == exhausted {
    merge.is_poised() and every camera: Int { merge.history(camera).is_finished() }
  } else {
    0 <= slot < merge.buffers.slots.size
      and merge.buffers.stream_of(Size(slot)) == leader
      and slot == history.slot_at(history.taken - 1)
      and sort_key.time_of(merge.winner()) == history.time_at(history.taken - 1)
      and history.taken > 0
      and not history.has_ended
  }

  winner_is_least(merge)
  if merge.phase is :short_keys { loser_tree.winner_is_least(merge.short_tree) }
  if merge.winner() == exhausted {
    any_sighting_beats_the_sentinel(merge)
  } else {
    key_is_its_cameras(merge.buffers, leader, history.taken - 1)
  }
}

proof fn only_the_leader_has_the_winner<S: Owned>(merge: Merge<S>, camera: Int) {
  require merge.is_running(), Int.min_value() <= camera <= Int.max_value()
  claim if merge.winner() != exhausted and camera != merge.leader() {
    merge.head(camera) != merge.winner() and merge.tail(camera) != merge.winner()
  }

  leader_was_taken(merge)
  if camera != merge.leader() {
    history = merge.history(camera)
    prove merge.tracks(camera, history.taken)
    key_is_its_cameras(merge.buffers, camera, history.taken)
    if history.is_good(history.taken + 1) {
      key_is_its_cameras(merge.buffers, camera, history.taken + 1)
    }
  }
}

proof fn only_the_leader_is_stalled<S: Owned>(merge: Merge<S>) {
  require merge.is_running()
  claim every camera: Int {
    merge.tail(camera) != merge.winner() or merge.winner() == exhausted or camera == merge.leader()
  } by {
    only_the_leader_has_the_winner(merge, camera)
  }
}

proof fn resuming_lets_it_advance<S: Owned>(before: Merge<S>, after: Merge<S>, camera: Int) {
  require before.tracks_all_but(camera), after.buffers.differs_only_in(camera, before.buffers)
  require every other: Int {
    other == camera
      or (after.head(other) == before.head(other) and after.tail(other) == before.tail(other))
  }

  claim after.tracks_all_but(camera)
}

proof fn advancing_poises_it<S: Owned>(before: Merge<S>, after: Merge<S>, camera: Int) {
  require before.can_advance(camera),
    after.has_valid_tree(),
    identical(after.buffers, before.buffers)
  require after.head(camera) == before.tail(camera) and after.tail(camera) == before.tail(camera)
  require every other: Int {
    other == camera
      or (after.head(other) == before.head(other) and after.tail(other) == before.tail(other))
  }

  claim after.is_poised()
}

proof fn playing_ahead_keeps_it_poised<S: Owned>(before: Merge<S>, after: Merge<S>, camera: Int) {
  spec history = before.history(camera)

  require before.is_poised(), after.has_valid_tree(), identical(after.buffers, before.buffers)
  require after.head(camera) == before.head(camera)
  require history.is_good(history.taken + 1)
    and after.tail(camera) == key_at(history, history.taken + 1)
  require every other: Int {
    other == camera
      or (after.head(other) == before.head(other) and after.tail(other) == before.tail(other))
  }

  require Int.min_value() <= camera <= Int.max_value()

  claim after.is_poised()
}

proof fn winner_has_a_slot<S: Owned>(merge: Merge<S>) {
  require merge.is_poised()
  claim merge.winner() == exhausted
    or 0 <= sort_key.slot_of(merge.winner()) < merge.buffers.slots.size

  winner_is_least(merge)
  head_is_waiting(merge, merge.leader())
}
