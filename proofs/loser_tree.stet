// What makes a loser tree valid, and the lemmas that its claims need.

part of loser_tree

// Every match has the right result, and no key went up from a group before a smaller one.
pub spec fn LoserTree.is_valid(self) -> Bool {
  @is_played() and every group in 0..group_count { @upper[group_count + group] <= @queued[group] }
}

// The same, but the winner's group needn't be in order, since the winner is about to be replaced.
// A stream's next key can be below the winner if it has the same time and comes from a new batch.
pub spec fn LoserTree.can_advance(self) -> Bool {
  @is_played() and every group in 0..group_count {
    group == @leading_group() or @upper[group_count + group] <= @queued[group]
  }
}

spec fn LoserTree.is_played(self) -> Bool {
  @has_shape()
    and are_played(@losers, @lower, group_count, @losers.size)
    and are_played(@losers, @upper, 1, group_count)
    and @winner == @upper[1]
    and every group in 0..group_count { @queued[group] == @lower[group_count + group] }
}

spec fn LoserTree.has_shape(self) -> Bool {
  @losers.size == group_count << @group_levels
    and @lower.size == 2 * @losers.size
    and @upper.size == 2 * group_count
    and @risers.size == group_count
    and every group in 0..group_count {
      0 <= @risers[group] < @losers.size and @risers[group] >> @group_levels == group
    }
}

spec fn LoserTree.leading_group(self) -> Int {
  if @upper.size > 1 { winning_leaf(@upper, 1) - group_count } else { 0 }
}

// The stream whose leaf has won a group.
spec fn winning_stream<K: TreeKey>(lower: [K], group: Int) -> Int {
  node = group_count + group
  if 0 < node < lower.size { winning_leaf(lower, node) - lower.size / 2 } else { 0 }
}

spec fn first_winner<K: TreeKey>(keys: [K], size: Int, node: Int) -> K {
  decreases max(2 * size - node, 0)

  if node < 1 { return K.exhausted }
  if node >= size { return keys.get(node - size) else K.exhausted }
  min(first_winner(keys, size, 2 * node), first_winner(keys, size, 2 * node + 1))
}

// The winner at every node of a new tree with `size` leaves.
spec fn first_winners<K: TreeKey>(keys: [K], size: Int) -> List<K> {
  opaque

  require size >= 1
  claim result.size == 2 * size
  claim every node in 1..size { result[node] == min(result[2 * node], result[2 * node + 1]) }
  claim every leaf in size..2 * size { result[leaf] == (keys.get(leaf - size) else K.exhausted) }

  range_list(0, 2 * size).map(node => first_winner(keys, size, node))
}

proof fn root_is_a_shift(node: Int, levels: Int) {
  require 0 <= levels < 64, group_count << levels <= node < 2 * (group_count << levels)
  decreases levels
  claim root_of(node, group_count) == node >> levels

  if levels > 0 { root_is_a_shift(node / 2, levels - 1) }
}

proof fn group_of_leaf(size: Int, levels: Int, stream: Int) {
  require 0 <= levels < 64, size == group_count << levels, 0 <= stream < size
  claim root_of(size + stream, group_count) == group_count + (stream >> levels)

  root_is_a_shift(size + stream, levels)
}

// A group's queued key is the tail of one of its streams.
proof fn queued_is_a_tail<K: TreeKey>(losers: [K], lower: [K], levels: Int, group: Int) {
  require 0 <= levels < 64, losers.size == group_count << levels, lower.size == 2 * losers.size
  require are_played(losers, lower, group_count, losers.size), 0 <= group < group_count

  spec stream = winning_stream(lower, group)
  claim 0 <= stream < losers.size and stream >> levels == group
  claim lower[losers.size + stream] == lower[group_count + group]

  bracket.winner_is_a_leaf(losers, lower, group_count, losers.size, group_count + group)
  group_of_leaf(losers.size, levels, stream)
}

proof fn queued_is_least<K: TreeKey>(tree: LoserTree<K>, stream: Int) {
  require tree.is_played(), 0 <= stream < tree.losers.size
  claim 0 <= stream >> tree.group_levels < group_count
  claim tree.queued[stream >> tree.group_levels] <= tree.tail(stream)

  size = tree.losers.size
  group_of_leaf(size, tree.group_levels, stream)
  bracket.root_is_least(tree.losers, tree.lower, group_count, size, size + stream)
}

proof fn leader_has_the_winner<K: TreeKey>(tree: LoserTree<K>) {
  require tree.is_played()
  claim 0 <= tree.leading_group() < group_count and 0 <= tree.leader() < tree.losers.size
  claim tree.leader() >> tree.group_levels == tree.leading_group()
  claim tree.upper[group_count + tree.leading_group()] == tree.winner
  claim tree.head(tree.leader()) == tree.winner
}

// The winner is the smallest of the streams' heads.
pub proof fn winner_is_least<K: TreeKey>(tree: LoserTree<K>) {
  require tree.is_valid()
  claim 0 <= tree.leader() < tree.leaf_count() and tree.head(tree.leader()) == tree.winner
  claim every stream: Int { tree.winner <= tree.head(stream) }

  leader_has_the_winner(tree)
  prove every stream in 0..tree.losers.size { tree.winner <= tree.head(stream) } by {
    queued_is_least(tree, stream)
    node = group_count + (stream >> tree.group_levels)
    bracket.root_is_least(tree.losers, tree.upper, 1, group_count, node)
  }
}

proof fn starts_valid<K: TreeKey>(tree: LoserTree<K>) {
  spec size = tree.losers.size

  require size == group_count << tree.group_levels, tree.lower.size == 2 * size
  require every node in 1..size { is_played(tree.losers, tree.lower, node) }
  require tree.upper == tree.lower[..2 * group_count], tree.winner == tree.lower[1]
  require every group in 0..group_count { tree.queued[group] == tree.lower[group_count + group] }
  require tree.risers == range_list(0, group_count).map(group => winning_stream(tree.lower, group))

  claim tree.is_valid()
  claim every stream: Int { tree.head(stream) == tree.tail(stream) }

  prove every group in 0..group_count {
    0 <= tree.risers[group] < size
      and tree.risers[group] >> tree.group_levels == group
      and tree.tail(tree.risers[group]) == tree.queued[group]
  } by {
    queued_is_a_tail(tree.losers, tree.lower, tree.group_levels, group)
  }
}

proof fn advance_keeps_it_valid<K: TreeKey>(before: LoserTree<K>, after: LoserTree<K>) {
  require before.can_advance(), 0 <= before.leading_group() < group_count

  spec group = before.leading_group()
  spec rising = before.queued[group]
  spec climbed = climb(before.losers, 1, (group_count + group) / 2, rising)
  spec riser = winning_stream(before.lower, group)

  require after.losers == climbed.0, after.winner == climbed.1
  require after.upper == replayed(before.upper, 1, group_count + group, rising)
  require after.risers == before.risers.with_item_at(group, riser)
  require after.lower == before.lower,
    after.queued == before.queued,
    after.group_levels == before.group_levels

  claim after.is_valid()
  claim after.head(before.leader()) == before.tail(before.leader())
  claim every other: Int {
    other == before.leader() or after.head(other) == before.head(other)
  }

  claim after.head(riser) == rising and after.tail(riser) == rising

  leader_has_the_winner(before)
  queued_is_a_tail(before.losers, before.lower, before.group_levels, group)
  bracket.climb_replays(before.losers, before.upper, 1, group_count, group_count + group, rising)
}

proof fn playing_ahead_keeps_it_valid<K: TreeKey>(
  before: LoserTree<K>,
  after: LoserTree<K>,
  group: Int,
  key: K,
) {
  require before.is_valid(), 0 <= group < group_count

  spec stream = before.risers[group]
  spec size = before.losers.size
  spec climbed = climb(before.losers, group_count, (size + stream) / 2, key)

  require before.tail(stream) == before.head(stream)
  require after.losers == climbed.0, after.queued == before.queued.with_item_at(group, climbed.1)
  require after.lower == replayed(before.lower, group_count, size + stream, key)
  require after.upper == before.upper, after.risers == before.risers, after.winner == before.winner
  require after.group_levels == before.group_levels

  claim after.has_new_tail(before, stream, key)
  claim if key >= after.head(stream) { after.is_valid() }
  claim if stream == after.leader() { after.can_advance() }

  leader_has_the_winner(before)
  group_of_leaf(size, before.group_levels, stream)
  bracket.climb_replays(before.losers, before.lower, group_count, size, size + stream, key)

  prove after.is_played()
  queued_is_a_tail(after.losers, after.lower, after.group_levels, group)
  queued_is_least(before, winning_stream(after.lower, group))
}

spec fn is_lengthened(long: [SortKey], short: [ShortKey], format: KeyFormat) -> Bool {
  long.size == short.size and every at in 0..short.size { long[at] == format.lengthen(short[at]) }
}

proof fn converting_keeps_it_valid(
  long: LoserTree<SortKey>,
  short: LoserTree<ShortKey>,
  format: KeyFormat,
) {
  require short.is_valid(), long.group_levels == short.group_levels, long.risers == short.risers
  require is_lengthened(long.losers, short.losers, format),
    is_lengthened(long.queued, short.queued, format)
  require is_lengthened(long.lower, short.lower, format),
    is_lengthened(long.upper, short.upper, format)
  require long.winner == format.lengthen(short.winner)
  claim long.is_valid()
  claim every stream: Int { long.head(stream) == format.lengthen(short.head(stream)) }
  claim every stream: Int { long.tail(stream) == format.lengthen(short.tail(stream)) }

  prove every node in group_count..long.losers.size {
    is_played(long.losers, long.lower, node)
  } by {
    short_key.lengthening_keeps_order(format, short.lower[2 * node], short.lower[2 * node + 1])
  }

  prove every node in 1..group_count { is_played(long.losers, long.upper, node) } by {
    short_key.lengthening_keeps_order(format, short.upper[2 * node], short.upper[2 * node + 1])
  }

  prove every group in 0..group_count { long.upper[group_count + group] <= long.queued[group] } by {
    short_key.lengthening_keeps_order(format, short.upper[group_count + group], short.queued[group])
  }
}

// A key that's about to play at `node` has this many matches left in its group.
spec fn is_at_height(node: Int, matches: Int) -> Bool {
  0 <= matches < 64 and group_count << matches <= 2 * node < 2 * (group_count << matches)
}
