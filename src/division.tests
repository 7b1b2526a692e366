fn vote_of(whip: Whip, pressure: Int, loyalty: Size) -> Vote {
  cast(Influences { whip, pressure, loyalty }).vote
}

test "a member obeys until pressure outweighs loyalty, so a tie is obedience" {
  expect vote_of(:aye, -7, 7) == :aye and vote_of(:aye, -8, 7) == :no
  expect vote_of(:no, 7, 7) == :no and vote_of(:no, 8, 7) == :aye
  expect vote_of(:abstain, each(-7, 0, 7), 7) == :abstain
  expect vote_of(:abstain, 8, 7) == :aye and vote_of(:abstain, -8, 7) == :no
}

test "on a free vote a member follows their district, and isn't a rebel" {
  expect vote_of(:free, 1, 9) == :aye and vote_of(:free, -1, 9) == :no
  expect vote_of(:free, 0, 9) == :abstain
  expect not cast(Influences { whip: :free, pressure: -20, loyalty: 0 }).is_rebellion()
}

test "agreeing with the whip is no rebellion, however strongly home feels" {
  expect not cast(Influences { whip: :aye, pressure: 50, loyalty: 0 }).is_rebellion()
  expect cast(Influences { whip: :aye, pressure: -1, loyalty: 0 }).is_rebellion()
}

test "a division counts each seat under the vote that it cast" {
  whips: List<Whip> = [:aye, :no, :aye, :abstain, :free, :aye]
  division = divide(whips.map(whip => Influences { whip, pressure: 0, loyalty: 5 }))
  expect (division.ayes, division.noes, division.abstentions) == (3, 1, 2)
  expect divide([]).ballots.is_empty()
}
