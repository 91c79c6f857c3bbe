// A tournament among the streams' current keys, in which the smallest key wins.

import ./sort_key { SortKey, exhausted }

// Node 1 is the root, and node n's children are 2n and 2n + 1, so node 0 isn't used. Each node
// keeps the key that lost the match there, which includes its stream's number. The leaves aren't
// stored: stream s would be at `losers.size + s`.
pub type LoserTree { losers: List<SortKey>, pub readonly winner: SortKey }

// Plays the whole tournament. `keys[s]` is stream s's first key, or `exhausted` if it has none.
pub fn LoserTree.new(keys: [SortKey]) -> LoserTree {
  tested claim result.winner == (keys.min() else exhausted)

  // Sentinels fill the tree up to a power of two. That makes every path to the root as long as the
  // others, so the processor can predict where the loop in `replace_winner` ends.
  var leaves = 1
  while leaves < keys.size { leaves *= 2 }

  var losers = List.filled(leaves, exhausted), winners = List.filled(2 * leaves, exhausted)
  winners[leaves..leaves + keys.size].copy_from(keys)
  for node in reverse 1..leaves {
    (winners[node], losers[node]) = play(winners[2 * node], winners[2 * node + 1])
  }

  LoserTree { losers, winner: winners[1] }
}

// Replaces the winner, which is from `stream`, with that stream's next key or with `exhausted`.
// Only the keys that lost to it can win now, and they are all on its path to the root.
pub fn LoserTree.replace_winner(edit self, stream: Size, key: SortKey) {
  require @winner != exhausted

  var winner = key, node = (@losers.size + stream) >> 1
  while node > 0 {
    (winner, @losers[node]) = play(@losers[node], winner)
    node >>= 1
  }

  @winner = winner
}

// Returns a match's winner and its loser. This compiles to one comparison and conditional moves.
// `(min(a, b), max(a, b))` compares twice, and makes the tree take nearly twice as long.
fn play(a: SortKey, b: SortKey) -> (SortKey, SortKey) {
  claim result == (min(a, b), max(a, b))

  if a < b { (a, b) } else { (b, a) }
}
