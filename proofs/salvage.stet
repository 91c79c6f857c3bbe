// How a salvage's tree and sieves are tied to its cameras' histories, and the lemmas for its
// claims.
//
// A salvage is "poised" when the tree has every camera's next sighting. It waits between calls with
// the winner handed out.

part of salvage

// Each sieve has sifted just the sightings that have left its camera's buffer.
spec fn are_in_step<S: Owned>(buffers: Buffers<S>, sieves: [Sieve]) -> Bool {
  buffers.stream_count() == sieves.size and every camera, each in sieves {
    each.summary.camera == camera and is_in_step(each, buffers.history(camera))
  }
}

spec fn is_in_step(sieve: Sieve, history: History) -> Bool {
  sieve.findings.map(finding => as_recorded(finding)) == history.handed_out()
    and (history.has_ended or not sieve.summary.was_given_up)
}

spec fn is_next_key(key: Int, history: History, sieve: Sieve) -> Bool {
  if history.read.get(history.taken) is some(next) {
    key == (sieve.turn_of(next) << 64) + history.slot_at(history.taken)
  } else {
    key == exhausted and history.has_ended
  }
}

// The first cameras have their keys, and the rest have delivered nothing.
spec fn are_first_keys<S: Owned>(keys: [SortKey], buffers: Buffers<S>, sieves: [Sieve]) -> Bool {
  keys.size <= sieves.size
    and (buffers.failed_stream is none or buffers.failed_stream == keys.size)
    and every camera, each in sieves {
      history = buffers.history(camera)
      if camera < keys.size {
        is_next_key(keys[camera], history, each)
      } else {
        history.read.is_empty() and history.has_ended == each.summary.was_given_up
      }
    }
}

spec fn is_plain(tree: LoserTree<SortKey>, camera_count: Int) -> Bool {
  tree.is_valid()
    and (every camera: Int { tree.tail(camera) == tree.head(camera) })
    and (every camera: Int { 0 <= camera < camera_count or tree.head(camera) == exhausted })
}

spec fn is_poised<S: Owned>(
  tree: LoserTree<SortKey>,
  buffers: Buffers<S>,
  sieves: [Sieve],
) -> Bool {
  is_plain(tree, sieves.size) and buffers.failed_stream is none and every camera, each in sieves {
    is_next_key(tree.head(camera), buffers.history(camera), each)
  }
}

spec fn has_handed_out_winner<S: Owned>(
  tree: LoserTree<SortKey>,
  buffers: Buffers<S>,
  sieves: [Sieve],
) -> Bool {
  leader = tree.leader()
  history = buffers.history(leader)
  slot = sort_key.slot_of(tree.winner)
  is_plain(tree, sieves.size)
    and tree.winner != exhausted
    and 0 <= leader < sieves.size
    and 0 <= slot < buffers.slots.size
    and buffers.stream_of(Size(slot)) == leader
    and slot == history.slot_at(history.taken - 1)
    and winning_time(tree) == sieves[leader].last_kept_time
    and history.has_ended == sieves[leader].summary.was_given_up
    and (buffers.failed_stream is none or buffers.failed_stream == leader)
    and every camera, each in sieves {
      camera == leader or is_next_key(tree.head(camera), buffers.history(camera), each)
    }
}

spec fn winning_time(tree: LoserTree<SortKey>) -> Int { sort_key.time_of(tree.winner) }

// The winner doesn't belong before a sighting at `time` from `camera`.
spec fn may_win_after(tree: LoserTree<SortKey>, time: Int, camera: Int) -> Bool {
  tree.winner == exhausted
    or time < winning_time(tree)
    or (time == winning_time(tree) and camera <= tree.leader())
}

// Whatever has been read or handed out since `before`, the streams are still the same ones.
spec fn streams_continue<S: Source + Owned>(now: Buffers<S>, before: Buffers<S>) -> Bool {
  now.has_same_streams(before)
    and every camera: Int { now.history(camera).continues(before.history(camera)) }
}

proof fn winner_is_waiting<S: Owned>(
  tree: LoserTree<SortKey>,
  buffers: Buffers<S>,
  sieves: [Sieve],
) {
  spec leader = tree.leader()
  spec history = buffers.history(leader)
  spec slot = sort_key.slot_of(tree.winner)

  require is_poised(tree, buffers, sieves), buffers.stream_count() == sieves.size

  claim tree.head(leader) == tree.winner
  claim if tree.winner == exhausted {
    every camera: Int { buffers.history(camera).is_finished() }
  } else {
    0 <= leader < sieves.size
      and 0 <= slot < buffers.slots.size
      and history.start <= slot < history.end
      and buffers.stream_of(Size(slot)) == leader
      and is_next_slot(history, Size(slot))
      and winning_time(tree) == sieves[leader].turn_of(history.read[history.taken])
  }

  loser_tree.winner_is_least(tree)
}

proof fn order_is_kept(findings: [Finding], next: Finding) {
  require is_in_order(timeline_of(findings))
  require if next is :entry(kept) and timeline_of(findings).last() is some(last) {
    stable_sort.may_follow(Entry { camera: kept.camera, sighting: kept.sighting }, last)
  }

  claim is_in_order(timeline_of(findings + [next]))
}

proof fn entries_are_the_stable_sort(findings: [Finding], camera_count: Size) {
  spec entries = timeline_of(findings)
  spec streams = kept_streams(findings, camera_count)

  require is_in_order(entries)
  require every finding in findings { 0 <= camera_of(finding) < camera_count }

  claim is_stable_sort(entries, end_to_end(streams))

  entries_have_known_cameras(findings, camera_count)
  prove every camera in 0..camera_count {
    from_camera(entries, camera) == entries_for(camera, streams[camera])
  } by {
    one_cameras_entries(findings, camera)
  }

  stable_sort.order_makes_a_stable_sort(entries, streams)
}

proof fn entries_have_known_cameras(findings: [Finding], camera_count: Int) {
  require every finding in findings { 0 <= camera_of(finding) < camera_count }
  claim every entry in timeline_of(findings) { 0 <= entry.camera < camera_count }

  if not findings.is_empty() {
    entries_have_known_cameras(findings[..findings.size - 1], camera_count)
  }
}

proof fn one_cameras_entries(findings: [Finding], camera: Int) {
  spec own = timeline_of(findings_of(findings, camera))
  claim from_camera(timeline_of(findings), camera) == own
  claim every entry in own { entry.camera == camera }

  if findings.last() is some(last) {
    earlier = findings[..findings.size - 1]
    one_cameras_entries(earlier, camera)
  }
}
