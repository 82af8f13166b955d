// Finds the run whose next record comes first, in one comparison for each level of a tree.
part proofs/tournament

// For proofs, a run's next key and its prefix. The key is empty if the run has ended.
pub spec data Head { prefix: u64, key: List<u8> }

pub spec fn Head.is_at_most(self, other: Head) -> Bool {
  if @prefix != other.prefix { return @prefix < other.prefix }
  other.key.size == 0 or (@key.size > 0 and @key <= other.key)
}

// The runs that take part.
pub trait Entrants {
  spec heads(self) -> [Head]

  prefix(self, run: Int) -> u64
    proved require 0 <= run < @heads().size
    claim result == @heads()[run].prefix

  // Orders two runs whose prefixes are equal.
  wins_tie(self, a: Int, b: Int) -> Bool
    proved require 0 <= a < @heads().size, 0 <= b < @heads().size
    proved require @heads()[a].prefix == @heads()[b].prefix
    claim if result {
      @heads()[a].is_at_most(@heads()[b])
    } else {
      @heads()[b].is_at_most(@heads()[a])
    }
}

// A run, with the prefix of its next key.
data Player { prefix: u64, run: Int }

// Node 0 has the winner. Every other node has the loser of the match between its children, 2n and
// 2n + 1. The runs are the leaves, from `runs` on, and aren't stored.
//
// For proofs, `winners` has the run that won at each node or leaf.
pub type Tournament {
  nodes: List<Player>,
  runs: Size = 0,
  winners: ProofOnly<List<Int>> = proof_only([]),
}

pub fn Tournament.new(max_runs: Size) -> Tournament {
  claim result.capacity() == max_runs

  Tournament { nodes: List.filled(max_runs, Player { prefix: 0, run: 0 }) }
}

pub spec fn Tournament.capacity(self) -> Int { @nodes.size }

// True if every match has been played between these heads.
pub spec fn Tournament.is_played(self, heads: [Head]) -> Bool {
  opaque

  @runs == heads.size
    and 1 <= @runs <= @nodes.size
    and is_bracket(@winners, @runs)
    and @nodes[0].run == @winners[1]
    and every node in 1..@runs { is_match(@nodes[node], @winners, heads, node) }
}

pub spec fn Tournament.leader(self) -> Int { @nodes.get(0)?.run else 0 }

pub inline fn Tournament.winner(self, heads: ProofOnly<List<Head>>) -> Int {
  proved require @is_played(heads)
  claim result == @leader() and 0 <= result < heads.size
  claim every head in heads { heads[result].is_at_most(head) }

  proof winner_is_least(self, heads)
  @nodes[0].run
}

pub fn Tournament.start<E: Entrants>(edit self, runs: Int, entrants: E) {
  require 1 <= runs <= @nodes.size
  proved require runs == entrants.heads().size
  claim @is_played(entrants.heads()), @capacity() == (old self).capacity()

  spec heads = entrants.heads()
  @runs = runs

  // Each node is first given its match's winner, from the leaves up.
  for node in reverse 1..runs {
    invariant every done in node..runs { is_won(@nodes, heads, done) }

    (left, right) = (@player(2 * node, entrants), @player(2 * node + 1, entrants))
    @nodes[node] = if beats(left, right, entrants) { left } else { right }
  }

  spec won = @nodes
  @winners = proof_only(winners_of(won, runs))
  @nodes[0] = @player(1, entrants)

  // Then it's given the loser instead, from the top down.
  for node in 1..runs {
    invariant every done in 1..node { is_match(@nodes[done], @winners, heads, done) }

    prove is_won(won, heads, node)
    (left, right) = (@player(2 * node, entrants), @player(2 * node + 1, entrants))
    @nodes[node] = if left.run == @nodes[node].run { right } else { left }
  }
}

// What a node holds, or the run at a leaf.
fn Tournament.player<E: Entrants>(self, node: Int, entrants: E) -> Player {
  proved require 1 <= node < 2 * @runs, @runs <= @nodes.size, @runs == entrants.heads().size
  claim result == player_at(@nodes, entrants.heads(), node)

  if node < @runs { return @nodes[node] }
  Player { prefix: entrants.prefix(node - @runs), run: node - @runs }
}

// Finds the next winner, after the last one has moved on. The others' heads are still as `before`.
pub inline fn Tournament.replay<E: Entrants>(
  edit self,
  entrants: E,
  before: ProofOnly<List<Head>>,
) {
  spec heads = entrants.heads()
  proved require @is_played(before), heads.size == before.size
  proved require every run, head in heads { run == @leader() or head == before[run] }
  claim @is_played(heads), @capacity() == (old self).capacity()

  spec was = self
  run = @winner(before)
  var winner = Player { prefix: entrants.prefix(run), run }
  var child = @runs + run
  while child > 1 {
    invariant is_replayed(was, @nodes, @winners, heads, child)
    invariant is_player(winner, heads) and @winners[child] == winner.run

    node = child >> 1
    proof next_opponent(was, before, child)
    other = @nodes[node]
    (@nodes[node], winner) = swap_if(beats(other, winner, entrants), other, winner)
    @winners = proof_only(@winners.with_item_at(node, winner.run))
    child = node
  }

  proof replay_is_over(was, before, @nodes, @winners, heads)
  @nodes[0] = winner
}

// Nothing can predict who wins, so the two are swapped by a mask and not by a branch.
inline fn swap_if(is_swapped: Bool, a: Player, b: Player) -> (Player, Player) {
  claim result == if is_swapped { (b, a) } else { (a, b) }

  mask = -Int(is_swapped)
  prefixes = (a.prefix ^ b.prefix) & u64.wrap(mask)
  runs = (a.run ^ b.run) & mask
  (
    Player { prefix: a.prefix ^ prefixes, run: a.run ^ runs },
    Player { prefix: b.prefix ^ prefixes, run: b.run ^ runs },
  )
}

inline fn beats<E: Entrants>(a: Player, b: Player, entrants: E) -> Bool {
  spec heads = entrants.heads()
  proved require is_player(a, heads), is_player(b, heads)
  claim if result {
    heads[a.run].is_at_most(heads[b.run])
  } else {
    heads[b.run].is_at_most(heads[a.run])
  }

  if a.prefix == b.prefix { entrants.wins_tie(a.run, b.run) } else { a.prefix < b.prefix }
}
