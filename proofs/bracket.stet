// A knockout tournament, as the loser tree's proofs see it. None of this is compiled.
//
// Node n's children are 2n and 2n + 1. `winners` has a key for every node, and its second half is
// the leaves. `losers` has one for every node that isn't a leaf. The matches start at node `first`,
// so there are that many brackets side by side, whose roots are the nodes in `first..2 * first`.

pub spec fn is_played<K: Plain + Ordered>(losers: [K], winners: [K], node: Int) -> Bool {
  0 < node < losers.size
    and 2 * node + 1 < winners.size
    and winners[node] == min(winners[2 * node], winners[2 * node + 1])
    and losers[node] == max(winners[2 * node], winners[2 * node + 1])
}

// Every match at a node before `end` has the result that's recorded for it.
pub spec fn are_played<K: Plain + Ordered>(
  losers: [K],
  winners: [K],
  first: Int,
  end: Int,
) -> Bool {
  0 < first <= end <= losers.size
    and 2 * end <= winners.size
    and every node in first..end { is_played(losers, winners, node) }
}

pub spec fn root_of(node: Int, first: Int) -> Int {
  require 0 < first
  claim if first <= node { first <= result < 2 * first and result <= node }

  if node < 2 * first { node } else { root_of(node / 2, first) }
}

// The leaf that a node's winner came from.
pub spec fn winning_leaf<K: Plain + Ordered>(winners: [K], node: Int) -> Int {
  require 0 < node < winners.size
  decreases winners.size - node
  claim 0 < result < winners.size and 2 * result + 1 >= winners.size

  if 2 * node + 1 >= winners.size { return node }
  winning_leaf(winners, if winners[2 * node] == winners[node] { 2 * node } else { 2 * node + 1 })
}

pub proof fn root_is_least<K: Plain + Ordered>(
  losers: [K],
  winners: [K],
  first: Int,
  end: Int,
  node: Int,
) {
  require are_played(losers, winners, first, end), first <= node < 2 * end
  decreases node
  claim winners[root_of(node, first)] <= winners[node]

  if node >= 2 * first { root_is_least(losers, winners, first, end, node / 2) }
}

pub proof fn winner_is_a_leaf<K: Plain + Ordered>(
  losers: [K],
  winners: [K],
  first: Int,
  end: Int,
  node: Int,
) {
  require are_played(losers, winners, first, end), winners.size == 2 * end, first <= node < 2 * end
  decreases winners.size - node
  claim winners[winning_leaf(winners, node)] == winners[node]
  claim root_of(winning_leaf(winners, node), first) == root_of(node, first)

  if node < end {
    winner_is_a_leaf(losers, winners, first, end, 2 * node)
    winner_is_a_leaf(losers, winners, first, end, 2 * node + 1)
  }
}

// The losers and the winner after `key` has played at `node`, and the winner at each node above.
pub spec fn climb<K: Plain + Ordered>(losers: [K], first: Int, node: Int, key: K) -> (List<K>, K) {
  require 0 < first, node < losers.size
  decreases node
  claim result.0.size == losers.size
  claim every other in 0..losers.size { first <= other <= node or result.0[other] == losers[other] }

  if node < first { return (losers, key) }
  climb(losers.with_item_at(node, max(losers[node], key)), first, node / 2, min(losers[node], key))
}

// The winners after `key` has replaced the one at `node`, and the matches above have been replayed.
pub spec fn replayed<K: Plain + Ordered>(winners: [K], first: Int, node: Int, key: K) -> List<K> {
  require 0 < first <= node < winners.size, winners.size % 2 == 0
  decreases node
  claim result.size == winners.size and result[node] == key
  claim every other in node / 2 + 1..winners.size {
    other == node or result[other] == winners[other]
  }

  claim every other in first..min(2 * first, winners.size) {
    other == root_of(node, first) or result[other] == winners[other]
  }

  if node < 2 * first { return winners.with_item_at(node, key) }
  rival = winners[if node % 2 == 0 { node + 1 } else { node - 1 }]
  replayed(winners, first, node / 2, min(rival, key)).with_item_at(node, key)
}

// This is why a loser tree works. On the path of a bracket's winner, each loser is the winner of
// the other side. So whatever replaces that key can replay those matches from the losers alone.
pub proof fn climb_replays<K: Plain + Ordered>(
  losers: [K],
  winners: [K],
  first: Int,
  end: Int,
  node: Int,
  key: K,
) {
  require are_played(losers, winners, first, end), winners.size % 2 == 0
  require first <= node < 2 * end and end <= node
  require winners[node] == winners[root_of(node, first)]
  decreases node

  spec climbed = climb(losers, first, node / 2, key)
  spec after = replayed(winners, first, node, key)
  claim climbed.1 == after[root_of(node, first)]
  claim are_played(climbed.0, after, first, end)

  if node >= 2 * first {
    parent = node / 2
    root_is_least(losers, winners, first, end, parent)
    above = losers.with_item_at(parent, max(losers[parent], key))
    risen = min(losers[parent], key)
    climb_replays(above, winners, first, parent, parent, risen)
  }
}
