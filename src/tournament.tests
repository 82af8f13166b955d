// Runs whose keys are single bytes, which are their own prefixes.
data Contest { keys: List<u8> }

Contest is Entrants {
  spec fn heads(self) -> [Head] { @keys.map(key => Head { prefix: key, key: [key] }) }
  fn prefix(self, run: Int) -> u64 { @keys[run] }
  fn wins_tie(self, a: Int, b: Int) -> Bool { a < b }
}

test "the winner is always the first of the smallest" (
  first: u8,
  others: List<u8>,
  next: List<u8>,
) {
  var contest = Contest { keys: [first].list() + others }
  var tournament = Tournament.new(contest.keys.size)
  tournament.start(contest.keys.size, contest)
  for key in next {
    heads: ProofOnly<List<Head>> = proof_only(contest.heads())
    winner = tournament.winner(heads)
    expect winner == contest.keys.find_min_by(each => each)
    contest.keys[winner] = key
    tournament.replay(contest, heads)
  }
}
