// Finds the run whose next record comes first, in one comparison for each level of a tree.

// A run, with the prefix of its next key.
pub data Player { prefix: u64, run: Int }

// Node 0 has the winner. Every other node has the loser of the match between its children, 2n and
// 2n + 1. The runs are the leaves, from `runs` on, and aren't stored.
pub type Tournament { nodes: List<Player>, runs: Int = 0 }

pub fn Tournament.new(max_runs: Size) -> Tournament {
  Tournament { nodes: List.filled(max_runs, Player { prefix: 0, run: 0 }) }
}

pub inline fn Tournament.winner(self) -> Int { @nodes[0].run }

// `wins_tie` orders two runs whose prefixes are equal.
pub fn Tournament.start(
  edit self,
  runs: Int,
  prefix_of: fn(Int) -> u64,
  wins_tie: fn(Int, Int) -> Bool,
) {
  require 1 <= runs <= @nodes.size

  @runs = runs
  winner = @play(1, prefix_of, wins_tie)
  @nodes[0] = winner
}

// Plays all the matches at and below this node, and returns their winner.
fn Tournament.play(
  edit self,
  node: Int,
  prefix_of: fn(Int) -> u64,
  wins_tie: fn(Int, Int) -> Bool,
) -> Player {
  if node >= @runs {
    return Player { prefix: prefix_of(node - @runs), run: node - @runs }
  }

  left = @play(2 * node, prefix_of, wins_tie)
  right = @play(2 * node + 1, prefix_of, wins_tie)
  (winner, loser) = if beats(left, right, wins_tie) { (left, right) } else { (right, left) }
  @nodes[node] = loser
  winner
}

// Finds the next winner, after the last one has moved on to a key with this prefix.
pub inline fn Tournament.replay(edit self, prefix: u64, wins_tie: fn(Int, Int) -> Bool) {
  var winner = Player { prefix, run: @winner() }
  var node = (@runs + winner.run) >> 1
  while node > 0 {
    // Nothing can predict who wins, so the two are swapped by a mask and not by a branch.
    other = @nodes[node]
    mask = -Int(beats(other, winner, wins_tie))
    prefixes = (other.prefix ^ winner.prefix) & u64.wrap(mask)
    runs = (other.run ^ winner.run) & mask
    @nodes[node] = Player { prefix: other.prefix ^ prefixes, run: other.run ^ runs }
    winner = Player { prefix: winner.prefix ^ prefixes, run: winner.run ^ runs }
    node >>= 1
  }

  @nodes[0] = winner
}

inline fn beats(a: Player, b: Player, wins_tie: fn(Int, Int) -> Bool) -> Bool {
  if a.prefix == b.prefix { wins_tie(a.run, b.run) } else { a.prefix < b.prefix }
}

test "the winner is always the first of the smallest" (
  first: u8,
  others: List<u8>,
  next: List<u8>,
) {
  var heads = [first].list() + others
  var tournament = Tournament.new(heads.size)
  tournament.start(heads.size, run => heads[run], (a, b) => a < b)
  for head in next {
    expect tournament.winner() == heads.find_min_by(each => each)
    heads[tournament.winner()] = head
    tournament.replay(head, (a, b) => a < b)
  }
}
