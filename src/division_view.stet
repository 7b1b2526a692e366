// How a vote is shown, whether it was held or is only forecast.
import json { Json }
import ./chamber { Chamber }
import ./division { Division, Vote, Whip }
import ./house { Member }

pub data Tally is Json { ayes: Int, noes: Int, abstentions: Int, rebels: Int }

pub data BallotView is Json {
  member: Text,
  district: Text,
  party: Text,
  whip: Whip,
  pressure: Int,
  loyalty: Int,
  vote: Vote,
  rebelled: Bool,
}

pub data DivisionView is Json { tally: Tally, ballots: List<BallotView> }

pub spec fn Tally.totals(self, count: Division) -> Bool {
  (@ayes, @noes, @abstentions) == (count.ayes, count.noes, count.abstentions)
    and @rebels == count.ballots.count(ballot => ballot.is_rebellion())
}

pub fn tally(count: Division) -> Tally {
  claim result.totals(count)

  rebels = count.ballots.count(ballot => ballot.is_rebellion())
  Tally { ayes: count.ayes, noes: count.noes, abstentions: count.abstentions, rebels }
}

// `members` are those who were counted, in the order of their seats.
pub fn in_full(count: Division, members: [Member], chamber: Chamber) -> DivisionView {
  require members.size == count.ballots.size

  claim shows(result, count, members, chamber)

  ballots = List.filled_by(members.size, seat => {
    (member, ballot) = (members[seat], count.ballots[seat])
    BallotView {
      member: member.name,
      district: member.district,
      party: chamber.party_name(member.party),
      whip: ballot.influences.whip,
      pressure: ballot.influences.pressure,
      loyalty: ballot.influences.loyalty,
      vote: ballot.vote,
      rebelled: ballot.is_rebellion(),
    }
  })

  DivisionView { tally: tally(count), ballots }
}

// Each member is shown once, beside the ballot of their own seat.
pub spec fn shows(
  view: DivisionView,
  count: Division,
  members: [Member],
  chamber: Chamber,
) -> Bool {
  view.tally.totals(count)
    and view.ballots.size == members.size
    and count.ballots.size == members.size
    and every seat, member in members {
      (shown, ballot) = (view.ballots[seat], count.ballots[seat])
      shown.member == member.name
        and shown.district == member.district
        and chamber.leaders.get(member.party) is some(leader)
        and shown.party == leader.party
        and shown.whip == ballot.influences.whip
        and shown.pressure == ballot.influences.pressure
        and shown.loyalty == ballot.influences.loyalty
        and shown.vote == ballot.vote
        and shown.rebelled == ballot.is_rebellion()
    }
}
