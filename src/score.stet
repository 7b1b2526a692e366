// Who is winning.
import json { Json }
import ./house { Day, House, PartyId }
import ./policy

const points_per_mood = 10
const cost_of_broken_promise = 30

table points_for_surviving(night: Day) -> Int {
  :friday => 60
  else    => 15
}

table points_for_partner(night: Day) -> Int {
  :friday => 40
  else    => 10
}

pub data Score is Json { districts: Int, office: Int, promises: Int, total: Int }

// It takes the average mood of a party's districts, so a small party can do as well as a large one.
pub fn of(house: House, party: PartyId) -> Score {
  bench = house.members.filter(member => member.party == party)
  moods = bench.sum(member => policy.mood(member.petitions, house.laws))
  districts = (points_per_mood * moods).floor_div(bench.size)
  office = house.parties[party].nights_in_office.sum(night => points_for_surviving(night))
    + house.parties[party].nights_as_partner.sum(night => points_for_partner(night))
  promises = -cost_of_broken_promise * house.parties[party].broken_promises
  Score { districts, office, promises, total: districts + office + promises }
}

// Parties that are level share a place.
pub fn place(score: Score, all: [Score]) -> Int {
  1 + all.count(other => other.total > score.total)
}
