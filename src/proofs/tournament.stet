part of tournament

spec fn is_player(player: Player, heads: [Head]) -> Bool {
  0 <= player.run < heads.size and player.prefix == heads[player.run].prefix
}

// Each leaf has its own run, and each node has the winner at one of its children.
spec fn is_bracket(winners: [Int], runs: Int) -> Bool {
  runs >= 1
    and winners.size == 2 * runs
    and (every node in 1..2 * runs { 0 <= winners[node] < runs })
    and (every leaf in runs..2 * runs { winners[leaf] == leaf - runs })
    and every node in 1..runs {
      winners[node] == winners[2 * node] or winners[node] == winners[2 * node + 1]
    }
}

// The match at this node was between the winners at its children, and this player lost it fairly.
spec fn is_match(loser: Player, winners: [Int], heads: [Head], node: Int) -> Bool {
  if not (1 <= node < heads.size and winners.size == 2 * heads.size) { return false }
  (winner, left, right) = (winners[node], winners[2 * node], winners[2 * node + 1])
  is_player(loser, heads)
    and 0 <= winner < heads.size
    and ((winner == left and loser.run == right) or (winner == right and loser.run == left))
    and heads[winner].is_at_most(heads[loser.run])
}

// Starting

spec fn player_at(nodes: [Player], heads: [Head], node: Int) -> Player {
  require 1 <= node < 2 * heads.size, heads.size <= nodes.size <= Size.largest()

  if node < heads.size { return nodes[node] }
  Player { prefix: heads[node - heads.size].prefix, run: node - heads.size }
}

// The node holds the better of its children.
spec fn is_won(nodes: [Player], heads: [Head], node: Int) -> Bool {
  if not 1 <= node < heads.size <= nodes.size <= Size.largest() { return false }
  (left, right) = (player_at(nodes, heads, 2 * node), player_at(nodes, heads, 2 * node + 1))
  is_player(left, heads)
    and is_player(right, heads)
    and (nodes[node] == left or nodes[node] == right)
    and heads[nodes[node].run].is_at_most(heads[left.run])
    and heads[nodes[node].run].is_at_most(heads[right.run])
}

spec fn winners_of(won: [Player], runs: Int) -> [Int] {
  require 1 <= runs <= won.size

  won[..runs].map(player => player.run) + range_list(0, runs)
}

// The winner

proof fn winner_is_least(tournament: Tournament, heads: [Head]) {
  require tournament.is_played(heads)
  claim tournament.nodes.size > 0 and 0 <= tournament.leader() < heads.size
  claim every head in heads { heads[tournament.leader()].is_at_most(head) }

  prove every run, head in heads { heads[tournament.leader()].is_at_most(head) } by {
    winner_beats_node(tournament, heads, heads.size + run)
  }
}

proof fn winner_beats_node(tournament: Tournament, heads: [Head], node: Int) {
  spec winners = tournament.winners

  require is_bracket(winners, heads.size), heads.size <= tournament.nodes.size
  require every each in 1..heads.size { is_match(tournament.nodes[each], winners, heads, each) }
  require 1 <= node < 2 * heads.size
  decreases node

  claim heads[winners[1]].is_at_most(heads[winners[node]])

  if node > 1 { winner_beats_node(tournament, heads, node / 2) }
}

// Replaying. The matches that the last winner won are those on the path from its leaf to the top.

spec fn is_above(node: Int, below: Int) -> Bool {
  decreases below

  below == node or (below > max(node, 0) and is_above(node, below / 2))
}

proof fn winner_is_below(winners: [Int], runs: Int, node: Int) {
  require is_bracket(winners, runs), 1 <= node < 2 * runs
  decreases 2 * runs - node
  claim is_above(node, runs + winners[node])

  if node < runs {
    child = if winners[node] == winners[2 * node] { 2 * node } else { 2 * node + 1 }
    winner_is_below(winners, runs, child)
    parent_is_above(child, runs + winners[node])
  }
}

proof fn parent_is_above(node: Int, leaf: Int) {
  require node > 1, is_above(node, leaf)
  decreases leaf
  claim is_above(node / 2, leaf)

  if leaf > node { parent_is_above(node, leaf / 2) }
}

proof fn path_is_straight(high: Int, low: Int, leaf: Int) {
  require 1 <= high < low, is_above(high, leaf), is_above(low, leaf)
  decreases leaf
  claim is_above(high, low / 2) and high <= low / 2

  if leaf > low { path_is_straight(high, low, leaf / 2) }
}

proof fn winner_won_its_path(winners: [Int], runs: Int, node: Int) {
  require is_bracket(winners, runs), 1 <= node < 2 * runs, is_above(node, runs + winners[1])
  decreases node
  claim winners[node] == winners[1]

  if node > 1 {
    leaf = runs + winners[1]
    other = sibling(node)
    parent_is_above(node, leaf)
    winner_won_its_path(winners, runs, node / 2)
    winner_is_below(winners, runs, other)
    if winners[other] == winners[1] { path_is_straight(min(node, other), max(node, other), leaf) }
  }
}

spec fn sibling(node: Int) -> Int {
  if node % 2 == 0 { node + 1 } else { node - 1 }
}

// The last winner's matches have been played again as far as this child, and nothing else changed.
spec fn is_replayed(
  was: Tournament,
  nodes: [Player],
  winners: [Int],
  heads: [Head],
  child: Int,
) -> Bool {
  runs = heads.size
  1 <= child < 2 * runs
    and runs <= nodes.size
    and nodes.size == was.nodes.size
    and winners.size == 2 * runs
    and was.winners.size == 2 * runs
    and was.winners[child] == was.winners[1]
    and (every leaf in runs..2 * runs { winners[leaf] == was.winners[leaf] })
    and every node in 1..runs {
      if node >= child and was.winners[node] == was.winners[1] {
        is_match(nodes[node], winners, heads, node)
      } else {
        nodes[node] == was.nodes[node] and winners[node] == was.winners[node]
      }
    }
}

proof fn next_opponent(was: Tournament, before: [Head], child: Int) {
  spec winners = was.winners

  require was.is_played(before), winners.size == 2 * before.size, before.size <= was.nodes.size
  require 1 < child < winners.size, winners[child] == winners[1]

  claim winners[child / 2] == winners[1]
  claim every node in child / 2 + 1..child { winners[node] != winners[1] }
  claim winners[sibling(child)] != winners[1]
  claim was.nodes[child / 2].run == winners[sibling(child)], is_player(was.nodes[child / 2], before)

  leaf = before.size + winners[1]
  winner_is_below(winners, before.size, child)
  parent_is_above(child, leaf)
  winner_won_its_path(winners, before.size, child / 2)
  prove every node in child / 2 + 1..2 * child {
    node == child or node >= winners.size or winners[node] != winners[1]
  } by {
    if node != child and node < winners.size and winners[node] == winners[1] {
      winner_is_below(winners, before.size, node)
      path_is_straight(min(node, child), max(node, child), leaf)
    }
  }
}

proof fn replay_is_over(
  was: Tournament,
  before: [Head],
  nodes: [Player],
  winners: [Int],
  heads: [Head],
) {
  require was.is_played(before), heads.size == before.size
  require every run, head in heads { run == was.leader() or head == before[run] }
  require is_replayed(was, nodes, winners, heads, 1)
  claim every node in 1..heads.size { is_match(nodes[node], winners, heads, node) }
  claim is_bracket(winners, heads.size)

  prove every node in 1..heads.size { is_match(nodes[node], winners, heads, node) } by {
    if was.winners[node] != was.winners[1] {
      if was.winners[2 * node] == was.winners[1] { next_opponent(was, before, 2 * node) }
      if was.winners[2 * node + 1] == was.winners[1] { next_opponent(was, before, 2 * node + 1) }
    }
  }
}
