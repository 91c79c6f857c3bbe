fn key_for(time: Int?, stream: Size) -> SortKey {
  if time is some(known) { sort_key.pack(known, stream) } else { exhausted }
}

// A time of none ends its stream. The times needn't rise, since the tree doesn't rely on that.
test "the winner is what a search of every stream finds" (first: List<Int?>, later: List<Int?>) {
  var keys = List.filled_by(first.size, stream => key_for(first[stream], stream))
  var tree = LoserTree.new(keys)
  for time in later {
    if tree.winner == exhausted { break }
    stream = sort_key.slot_of(tree.winner)
    keys[stream] = key_for(time, stream)
    tree.replace_winner(stream, keys[stream])
    expect tree.winner == keys.min()
  }

  expect tree.winner == (keys.min() else exhausted)
}

test "a tree of any size gives up tied streams in order" {
  streams = each(0..=33)
  var tree = LoserTree.new(List.filled_by(streams, stream => key_for(Int.max_value(), stream)))
  for stream in 0..streams {
    expect tree.winner == key_for(Int.max_value(), stream)
    tree.replace_winner(stream, exhausted)
  }

  expect tree.winner == exhausted
}

test "four thousand streams need twelve levels" {
  tree = LoserTree.new(List.filled_by(4000, stream => key_for(0, stream)))
  expect tree.losers.size == 1 << 12
}
