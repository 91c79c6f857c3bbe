import ./sort_key { exhausted }

fn key_for(time: Int?, stream: Size) -> SortKey {
  if time is some(known) { sort_key.pack(known, stream) } else { exhausted }
}

// A time of none ends its stream. The times needn't rise, since the tree doesn't rely on that.
test "the winner is what a search of every stream finds" (first: List<Int?>, later: List<Int?>) {
  var keys = List.filled_by(first.size, stream => key_for(first[stream], stream))
  var tree = LoserTree.new(keys)
  for time in later {
    if tree.winner == exhausted { break }
    stream = sort_key.slot_of(tree.winner)
    keys[stream] = key_for(time, stream)
    expect tree.is_stalled(stream)
    tree.resume(stream, keys[stream])
    _ = tree.advance(stream)
    expect tree.winner == keys.min()
  }

  expect tree.winner == (keys.min() else exhausted)
}

data Step { gap: u8, can_be_peeked: Bool }

// Each step is a stream's next key. With more than 16 streams, some of them share a group.
test "playing ahead gives every key in order" (starts: [u8; 40], steps: List<(u8, Step)>) {
  var streams = List.filled_by(starts.size, stream => {
    var keys = List<(SortKey, Bool)>(), time = Int(starts[stream])
    keys.push((key_for(time, stream), true))
    for (owner, step) in steps {
      if owner % 40 != stream { continue }
      time += 1 + step.gap
      keys.push((key_for(time, stream), step.can_be_peeked))
    }

    keys
  })

  var tree = LoserTree.new(streams.map(keys => keys[0].0))
  for expected in streams.flat_map(keys => keys.map(pair => pair.0)).sorted() {
    expect tree.winner == expected
    stream = sort_key.slot_of(expected)
    if tree.is_stalled(stream) {
      tree.resume(stream, after(streams, expected)?.0 else exhausted)
    }

    rising = tree.advance(stream)
    if after(streams, rising) is some((next, can_be_peeked)) and can_be_peeked {
      tree.play_ahead(stream, sort_key.slot_of(rising), next)
    }
  }

  expect tree.winner == exhausted
}

fn after(streams: List<List<(SortKey, Bool)>>, key: SortKey) -> (SortKey, Bool)? {
  keys = try streams.get(sort_key.slot_of(key))
  keys.first_where(pair => pair.0 > key)
}

test "a tree of any size gives up tied streams in order" {
  streams = each(0..=33)
  var tree = LoserTree.new(List.filled_by(streams, stream => key_for(Int.max_value(), stream)))
  for stream in 0..streams {
    expect tree.winner == key_for(Int.max_value(), stream)
    tree.resume(stream, exhausted)
    _ = tree.advance(stream)
  }

  expect tree.winner == exhausted
}

test "four thousand streams need twelve levels" {
  tree = LoserTree.new(List.filled_by(4000, stream => key_for(0, stream)))
  expect tree.losers.size == 1 << 12 and levels_for(4000) == 12
}

test "a tree carries on with another type of key" {
  short = LoserTree.new(List.filled_by(40, stream => u64(39 - stream)))
  var long = LoserTree<SortKey>.empty()
  convert(edit long, short, KeyFormat.new(0, 6))
  for stream in reverse 0..40 {
    expect long.winner == 39 - stream
    long.resume(stream, exhausted)
    _ = long.advance(stream)
  }

  expect long.winner == exhausted
}

// A key that tells the referee of each match that it plays.
port Referee {
  watch_match()
}

data WatchedKey { value: SortKey }
WatchedKey is Ordered

WatchedKey is TreeKey {
  exhausted = WatchedKey { value: sort_key.exhausted }

  fn play(self, other: WatchedKey) -> (WatchedKey, WatchedKey) {
    Referee.watch_match()
    (min(self, other), max(self, other))
  }
}

// Each stream has two keys. The second can be played ahead, or else has to wait for `resume`.
test "each key costs one match for each level" {
  (streams, levels) = each((1, 4), (16, 4), (17, 5), (2048, 11), (2049, 12), (4000, 12), (4097, 13))
  plays_ahead = each(false, true)
  var tree =
    LoserTree.new(List.filled_by(streams, stream => WatchedKey { value: key_for(0, stream) }))
  matches_to_build = Referee.watch_match.calls.size
  for time in 0..2 {
    for stream in 0..streams {
      expect tree.winner.value == key_for(time, stream)
      if tree.is_stalled(stream) { tree.resume(stream, watched_key_after(tree.winner)) }
      rising = tree.advance(stream)
      if plays_ahead and rising != WatchedKey.exhausted {
        tree.play_ahead(stream, sort_key.slot_of(rising.value), watched_key_after(rising))
      }
    }
  }

  expect tree.winner == WatchedKey.exhausted
  expect Referee.watch_match.calls.size - matches_to_build == 2 * streams * levels
}

fn watched_key_after(key: WatchedKey) -> WatchedKey {
  if sort_key.time_of(key.value) > 0 { return WatchedKey.exhausted }
  WatchedKey { value: key_for(1, sort_key.slot_of(key.value)) }
}
