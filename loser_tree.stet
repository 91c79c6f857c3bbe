// A tournament among the streams' current keys, in which the smallest key wins.
//
// In a plain loser tree, each climb from a leaf to the root has to wait for the one before it. So
// here the streams are divided into groups, each of which plays one key ahead. The winner is
// replaced by the key that its group has queued, which climbs only the levels above the groups.
// That key's own replacement then climbs only its group. There's still one comparison for each
// level, but the processor can overlap the climbs of different groups.

part proofs/loser_tree

import ./proofs/bracket { are_played, climb, is_played, replayed, root_of, winning_leaf }
import ./short_key { KeyFormat, ShortKey }
import ./sort_key { SortKey }

pub trait TreeKey: Plain + Ordered {
  // The key of a stream that has run out, which loses to every other.
  const exhausted: Self

  // Returns a match's winner and its loser, with one comparison and no branch.
  play(self, other: Self) -> (Self, Self)
    claim result == (min(self, other), max(self, other))
}

pub i128 is TreeKey {
  exhausted = sort_key.exhausted

  // `(min(a, b), max(a, b))` compares twice, and makes the tree take nearly twice as long.
  fn play(self, other: i128) -> (i128, i128) {
    if self < other { (self, other) } else { (other, self) }
  }
}

pub u64 is TreeKey {
  exhausted = short_key.exhausted

  // At this width an `if` compiles to two comparisons, so the loser is found by canceling the
  // winner.
  fn play(self, other: u64) -> (u64, u64) {
    winner = min(self, other)
    (winner, self ^ other ^ winner)
  }
}

const top_levels = 4
pub const group_count = 1 << top_levels
const unrolled_levels = 8

// Node 1 is the root, and node n's children are 2n and 2n + 1, so node 0 isn't used. Each node
// keeps the key that lost the match there, which includes its stream's number. The leaves aren't
// stored: stream s would be at `losers.size + s`. Group g's root is node `group_count + g`.
//
// `queued[g]` is the key that has won group g, and will go up next. If the group couldn't play
// ahead, it's still the key that went up last, and the group is stalled.
pub type LoserTree<K: TreeKey> {
  losers: List<K>,
  queued: [K; group_count],
  group_levels: Levels,
  pub readonly winner: K,

  // Only proofs see these: the winners at each node of the groups' brackets and of the one above
  // them, and the stream whose key went up from each group last.
  lower: ProofOnly<List<K>>,
  upper: ProofOnly<List<K>>,
  risers: ProofOnly<List<Int>>,
} where losers.size >= group_count

// The claims describe the tree by stream. A stream's `head` is its oldest key in the tree, and its
// `tail` is its newest. They're the same key unless the stream has played ahead.
pub spec fn LoserTree.head(self, stream: Int) -> K {
  if 0 <= stream < @losers.size and @riser(stream) == stream {
    @upper.get(group_count + (stream >> @group_levels)) else K.exhausted
  } else {
    @tail(stream)
  }
}

pub spec fn LoserTree.tail(self, stream: Int) -> K {
  if stream < 0 { K.exhausted } else { @lower.get(@losers.size + stream) else K.exhausted }
}

pub spec fn LoserTree.leaf_count(self) -> Int { @losers.size }

// The stream whose head is the winner.
pub spec fn LoserTree.leader(self) -> Int { @risers.get(@leading_group()) else 0 }

// The stream whose key went up last from the group that `stream` is in.
pub spec fn LoserTree.riser(self, stream: Int) -> Int {
  @risers.get(stream >> @group_levels) else 0
}

// The tree is as it was `before`, except that one stream's tail is now `key`.
pub spec fn LoserTree.has_new_tail(self, before: LoserTree<K>, stream: Int, key: K) -> Bool {
  @tail(stream) == key
    and (every other: Int { other == stream or @tail(other) == before.tail(other) })
    and (every other: Int { @head(other) == before.head(other) })
    and @winner == before.winner
    and @leader() == before.leader()
    and @leaf_count() == before.leaf_count()
}

type Levels = Int where 0 <= it < 64

// Sentinels fill a tree up to a power of two, so every path to the root is as long as the rest.
pub fn levels_for(streams: Size) -> Int {
  claim top_levels <= result <= 56 and streams <= 1 << result
  claim result == top_levels or 1 << result < 2 * streams

  u64(max(streams, group_count) - 1).bit_width()
}

// A tree of no streams, to be replaced or converted into.
pub fn LoserTree.empty() -> LoserTree<K> {
  claim result.is_valid() and result.winner == K.exhausted and result.leaf_count() == group_count
  claim every stream: Int {
    result.head(stream) == K.exhausted and result.tail(stream) == K.exhausted
  }

  queued = [K.exhausted; group_count]
  spec winners = range_list(0, 2 * group_count).map(_ => K.exhausted)
  LoserTree {
    losers: queued.list(),
    queued,
    group_levels: 0,
    winner: K.exhausted,
    lower: proof_only(winners),
    upper: proof_only(winners),
    risers: proof_only(range_list(0, group_count)),
  }
}

// Plays the whole tournament. `keys[s]` is stream s's first key, or `exhausted` if it has none.
// Every group starts out stalled.
pub fn LoserTree.new(keys: [K]) -> LoserTree<K> {
  claim result.winner == (keys.min() else K.exhausted)
  claim result.is_valid() and result.leaf_count() == 1 << levels_for(keys.size)
  claim every stream: Int { result.head(stream) == (keys.get(stream) else K.exhausted) }
  claim every stream: Int { result.tail(stream) == (keys.get(stream) else K.exhausted) }

  group_levels = levels_for(keys.size) - top_levels

  // The nodes hold their winners at first, which saves a second list.
  var nodes = List.filled(group_count << group_levels, K.exhausted)
  var queued = [K.exhausted; group_count]
  spec size = nodes.size
  spec winners = first_winners(keys, size)
  for node in reverse 1..nodes.size {
    invariant nodes.size == size and every done in node..size { nodes[done] == winners[done] }

    nodes[node] = play_children(nodes, keys, node).0
  }

  for group in 0..group_count {
    invariant every done in 0..group { queued[done] == winners[group_count + done] }

    queued[group] = winner_at(nodes, keys, group_count + group)
  }

  winner = nodes[1]
  for node in 1..nodes.size {
    invariant nodes.size == size and every left in node..size { nodes[left] == winners[left] }
    invariant every done in 1..node { is_played(nodes, winners, done) }

    nodes[node] = play_children(nodes, keys, node).1
  }

  tree = LoserTree {
    losers: nodes,
    queued,
    group_levels,
    winner,
    lower: proof_only(winners),
    upper: proof_only(winners[..2 * group_count]),
    risers: proof_only(range_list(0, group_count).map(group => winning_stream(winners, group))),
  }

  proof starts_valid(tree)
  proof winner_is_least(tree)
  tree
}

fn winner_at<K: TreeKey>(winners: [K], keys: [K], node: Size) -> K {
  if node < winners.size { winners[node] } else { keys.get(node - winners.size) else K.exhausted }
}

fn play_children<K: TreeKey>(winners: [K], keys: [K], node: Size) -> (K, K) {
  winner_at(winners, keys, 2 * node).play(winner_at(winners, keys, 2 * node + 1))
}

// Makes room to convert `other`. That memory isn't touched unless the conversion happens.
pub fn LoserTree.reserve_for<K: TreeKey, Other: TreeKey>(edit self, other: LoserTree<Other>) {
  @losers.reserve(other.losers.size - @losers.size)
}

// Makes `long` a copy of `short` that has long keys. This allocates nothing after `reserve_for`.
pub fn convert(edit long: LoserTree<SortKey>, short: LoserTree<ShortKey>, format: KeyFormat) {
  proved require short.is_valid(), long.leaf_count() <= short.leaf_count()
  claim long.is_valid() and long.winner == format.lengthen(short.winner)
  claim every stream: Int { long.head(stream) == format.lengthen(short.head(stream)) }
  claim every stream: Int { long.tail(stream) == format.lengthen(short.tail(stream)) }

  long.losers.grow_to(short.losers.size, long.winner)
  for node, key in short.losers { long.losers[node] = format.lengthen(key) }
  for group, key in short.queued { long.queued[group] = format.lengthen(key) }
  long.group_levels = short.group_levels
  long.winner = format.lengthen(short.winner)
  long.lower = proof_only(short.lower.map(key => format.lengthen(key)))
  long.upper = proof_only(short.upper.map(key => format.lengthen(key)))
  long.risers = short.risers
  proof converting_keeps_it_valid(long, short, format)
}

// Here and below, `stream` is the winner's stream. If its group is stalled, the tree needs that
// stream's next key before it can go on.
pub fn LoserTree.is_stalled(self, stream: Size) -> Bool {
  proved require @is_valid(), stream < @leaf_count(), stream == @leader() or @winner == K.exhausted
  proved require every key: K { key <= K.exhausted }  // The trait has no claim that says so.
  claim if result {
    any stalled: Int { @tail(stalled) == @winner }
  }

  claim if not result { @tail(stream) != @winner and @winner != K.exhausted }

  proof {
    leader_has_the_winner(self)
    queued_is_least(self, stream)
    group = stream >> @group_levels
    queued_is_a_tail(@losers, @lower, @group_levels, group)
  }

  @queued[stream >> @group_levels] == @winner
}

// Gives a stalled group its stream's next key, or `exhausted`.
pub fn LoserTree.resume(edit self, stream: Size, key: K) {
  proved require @is_valid(), @winner != K.exhausted
  proved require stream == @leader() and @tail(stream) == @winner
  claim @can_advance() and @has_new_tail(old self, stream, key)
  claim LoserTree.play_ahead.calls.size == 1

  proof leader_has_the_winner(self)
  @play_ahead(stream, stream, key)
}

// Replaces the winner with the next smallest key. That stalls the old winner's group, and this
// returns the key that went up from it. Until `play_ahead` replaces that, the group waits.
pub inline fn LoserTree.advance(edit self, stream: Size) -> K {
  proved require @can_advance(), @winner != K.exhausted, stream == @leader()
  claim @is_valid() and @leaf_count() == (old self).leaf_count()
  claim @head(stream) == (old self).tail(stream)
  claim every other: Int { other == stream or @head(other) == (old self).head(other) }
  claim every other: Int { @tail(other) == (old self).tail(other) }
  claim @head(@riser(stream)) == result and @tail(@riser(stream)) == result
  claim LoserTree.play_at.calls.size == top_levels

  spec before = self
  proof leader_has_the_winner(self)
  group = stream >> @group_levels
  rising = @queued[group]
  var winner = rising
  spec climbed = climb(@losers, 1, (group_count + group) / 2, rising)
  for level in 1..top_levels + 1 {
    invariant @losers.size == before.losers.size and LoserTree.play_at.calls.size == level - 1
    invariant climb(@losers, 1, (group_count + group) >> level, winner) == climbed

    node = (group_count + group) >> level
    winner = @play_at(node, winner)
  }

  @winner = winner
  @upper = proof_only(replayed(@upper, 1, group_count + group, rising))
  @risers = proof_only(@risers.with_item_at(group, winning_stream(@lower, group)))
  proof advance_keeps_it_valid(before, self)
  rising
}

// Follows `advance(stream)` with the next key of `rising_stream`, whose key has just gone up. The
// two streams share a group, but the processor knows `stream` sooner.
pub inline fn LoserTree.play_ahead(edit self, stream: Size, rising_stream: Size, key: K) {
  proved require @is_valid(), rising_stream == @riser(stream)
  proved require @tail(rising_stream) == @head(rising_stream)
  claim @has_new_tail(old self, rising_stream, key)
  claim if key >= @head(rising_stream) { @is_valid() }
  claim if rising_stream == @leader() { @can_advance() }
  claim LoserTree.play_at.calls.size == @group_levels

  spec before = self
  group = stream >> @group_levels
  @queued[group] = @climb_group(rising_stream, key)
  @lower = proof_only(replayed(@lower, group_count, @losers.size + rising_stream, key))
  proof playing_ahead_keeps_it_valid(before, self, group, key)
}

// Plays a stream's new key up to the root of its group, and returns the group's winner.
inline fn LoserTree.climb_group(edit self, stream: Size, key: K) -> K {
  require stream < @losers.size
  proved require @losers.size == group_count << @group_levels
  spec climbed = climb(old @losers, group_count, (old @losers.size + stream) / 2, key)
  claim @losers == climbed.0 and result == climbed.1
  claim LoserTree.play_at.calls.size == @group_levels

  var winner = key, node = (@losers.size + stream) >> 1

  // Unrolling the levels that thousands of streams need saves a branch on each.
  if @group_levels >= unrolled_levels {
    for level in 0..unrolled_levels {
      invariant @losers.size == old @losers.size and LoserTree.play_at.calls.size == level
      invariant is_at_height(node, @group_levels - level)
      invariant climb(@losers, group_count, node, winner) == climbed

      winner = @play_at(node, winner)
      node >>= 1
    }
  }

  while node >= group_count {
    invariant is_at_height(node, @group_levels - LoserTree.play_at.calls.size)
    invariant node < @losers.size and climb(@losers, group_count, node, winner) == climbed

    winner = @play_at(node, winner)
    node >>= 1
  }

  winner
}

// Plays `key` against a node's loser, and returns the winner. The claims count these calls.
inline fn LoserTree.play_at(edit self, node: Int, key: K) -> K {
  (winner, loser) = @losers[node].play(key)
  @losers[node] = loser
  winner
}
