// How one member votes, and how the chamber's votes are counted.
import json { Json }
import server/store

pub type Vote = aye | no | abstain
pub Vote is Json

// What a leader tells their members. On a free vote they follow their districts.
pub type Whip = aye | no | abstain | free
pub Whip is Json

pub table Vote.as_whip(self) -> Whip {
  :aye     => :aye
  :no      => :no
  :abstain => :abstain
}

// What a member weighs. Pressure from home is for the motion above 0, and against it below.
pub data Influences { whip: Whip, pressure: Int, loyalty: Size }

// The record of one member's vote, and of why they cast it.
pub type Ballot { pub readonly influences: Influences, pub readonly vote: Vote }
  // A member rebels only toward what home wants, and only if that pressure outweighs their loyalty.
  claim if @influences.whip is not :free and @vote.as_whip() != @influences.whip {
    (@vote is :aye and @influences.pressure > @influences.loyalty)
      or (@vote is :no and @influences.pressure < -@influences.loyalty)
  }
  // Pressure that outweighs loyalty always wins.
  claim if @influences.pressure > @influences.loyalty { @vote is :aye }
  claim if @influences.pressure < -@influences.loyalty { @vote is :no }

pub Ballot is store.Row

pub fn Ballot.is_rebellion(self) -> Bool {
  claim if result {
    @influences.pressure > @influences.loyalty or @influences.pressure < -@influences.loyalty
  }

  claim result == (@influences.whip is not :free and @vote.name != @influences.whip.name)

  @influences.whip is not :free and @vote.as_whip() != @influences.whip
}

// On a free vote any pressure is enough, and with none a member abstains.
pub spec fn Ballot.follows_home_if_free(self) -> Bool {
  if @influences.whip is :free {
    (@vote is :aye) == (@influences.pressure > 0) and (@vote is :no) == (@influences.pressure < 0)
  }
}

pub fn cast(influences: Influences) -> Ballot {
  claim result.influences == influences and result.follows_home_if_free()

  // A member whose district doesn't care never defies their leader.
  claim if influences.pressure == 0 { not result.is_rebellion() }

  Influences { whip, pressure, loyalty } = influences
  resistance = if whip is :free { 0 } else { loyalty }
  vote: Vote = if pressure > resistance {
    :aye
  } else if pressure < -resistance {
    :no
  } else {
    match whip {
      :aye => :aye
      :no => :no
      :abstain | :free => :abstain
    }
  }

  Ballot { influences, vote }
}

// A vote of the whole chamber. The ballots are in the order of the members' seats.
pub type Division {
  pub readonly ballots: List<Ballot>,
  pub readonly ayes: Size,
  pub readonly noes: Size,
  pub readonly abstentions: Size,
}
  claim @ayes == @ballots.count(ballot => ballot.vote is :aye)
  claim @noes == @ballots.count(ballot => ballot.vote is :no)
  claim @abstentions == @ballots.count(ballot => ballot.vote is :abstain)
  claim @ayes + @noes + @abstentions == @ballots.size

pub Division is store.Row

// `seats` has what each member weighs.
pub fn divide(seats: [Influences]) -> Division {
  claim result.ballots.size == seats.size
  claim every seat in 0..seats.size { result.ballots[seat].influences == seats[seat] }
  claim every ballot in result.ballots { ballot.follows_home_if_free() }

  ballots = seats.map(influences => cast(influences))
  ayes = ballots.count(ballot => ballot.vote is :aye)
  noes = ballots.count(ballot => ballot.vote is :no)
  abstentions = ballots.count(ballot => ballot.vote is :abstain)
  Division { ballots, ayes, noes, abstentions }
}
