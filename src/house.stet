// The invented country: its members, their districts' petitions, its laws and its government.
import json { Json }
import random { Rng }
import ./audit
import ./division { Influences, Whip }
import ./invented_names
import ./policy { Clause, Petition, Topic }

// The days of the chamber's own week, each of which ends with a sitting.
pub type Day = monday | tuesday | wednesday | thursday | friday
pub Day is Json

pub fn Day.next(self) -> Day? { Day.all.get(Int(self) + 1) }

pub const min_parties = 2
pub const max_parties = 40

const loyalty_per_broken_promise = 3

// Parties are known by their position in `House.parties`.
pub type PartyId = Int where 0 <= it < max_parties

pub data Member {
  name: Text,
  district: Text,
  party: PartyId,
  starting_loyalty: Size,
  petitions: List<Petition> = [],
}

pub data Party {
  platform: List<Clause>,  // what most of its districts want, with a clause for each topic
  broken_promises: Size = 0,
  nights_in_office: List<Day> = [],   // when it was the government, and survived
  nights_as_partner: List<Day> = [],  // when it was a partner in one that survived
}

pub data House {
  seed: Int,
  parties: List<Party>,
  members: List<Member>,
  government: PartyId,
  laws: List<Clause> = [],
  partners: List<PartyId> = [],  // in office with the governing party, in the order of joining
}

// Elects a house, which is the same for the same arguments. With three parties or more, none has a
// majority.
pub fn elect(seed: Int, party_count: Int) -> House {
  require min_parties <= party_count <= max_parties

  claim result.parties.size == party_count and result.laws.is_empty()

  var rng = random.new(seed)
  (districts, people) = (invented_names.districts(edit rng), invented_names.people(edit rng))
  var house = House { seed, parties: [], members: [], government: 0 }
  for party in 0..party_count {
    house.parties.push(Party { platform: draw_platform(edit rng) })
    for _ in 0..rng.between(7, 11) {
      seat = house.members.size
      starting_loyalty = rng.between(3, 15)
      house.members.push(Member {
        name: people[seat],
        district: districts[seat],
        party,
        starting_loyalty,
      })
    }
  }

  house.government = house.by_size()[0]
  house.receive_petitions(:monday)
  house
}

fn draw_platform(edit rng: Rng) -> List<Clause> {
  Topic.all.map(topic => draw(edit rng, demands_on(topic)))
}

// The two clauses that a district may petition for.
fn demands_on(topic: Topic) -> List<Clause> {
  Clause.all.filter(clause => clause.topic == topic and clause.side is not :compromise)
}

fn draw(edit rng: Rng, clauses: [Clause]) -> Clause {
  rng.choice(clauses) else panic("there's always a clause to choose")
}

// Every district sends two petitions on Monday, and about half send one more on each later day.
pub fn House.receive_petitions(edit self, day: Day) {
  claim audit.keeps_seats(old @members, @members)

  var rng = random.stream(@seed, 1 + Int(day))
  for edit member in @members {
    count = if day is :monday { 2 } else { rng.below(2) }
    for _ in 0..count {
      petition = draw_petition(edit rng, @parties[member.party].platform, member.petitions)
      member.petitions.push(petition)
    }
  }
}

// A district petitions once on a topic. One time in four, it wants the opposite of its party.
fn draw_petition(edit rng: Rng, platform: [Clause], sent: [Petition]) -> Petition {
  unraised =
    platform.filter(plank => not sent.any(petition => petition.clause.topic == plank.topic))
  plank = draw(edit rng, unraised)
  dissents = rng.below(4) == 0
  clause = if dissents {
    draw(edit rng, demands_on(plank.topic).filter(demand => demand != plank))
  } else {
    plank
  }

  Petition { clause, strength: rng.between(1, 5) }
}

pub fn House.seats(self, party: PartyId) -> Size { @members.count(member => member.party == party) }

// The largest party comes first. Of two that are equal, it's the one that joined first.
fn House.by_size(self) -> List<PartyId> {
  List<PartyId>.filled_by(@parties.size, party => party).sorted_by(party => -@seats(party))
}

// Who takes office if the government falls and no coalition is formed: the next largest party, or
// after the last the largest.
pub fn House.next_in_line(self) -> PartyId {
  require @parties.size >= min_parties

  claim result != @government and result < @parties.size

  line = @by_size()
  place = line.find(@government) else panic("the government is one of the parties")
  line[(place + 1) % line.size]
}

// Each promise that their leader has broken makes a member less loyal, until there's none left.
pub fn House.loyalty(self, member: Member) -> Size {
  claim result <= member.starting_loyalty

  lost = loyalty_per_broken_promise * @parties[member.party].broken_promises
  max(member.starting_loyalty - lost, 0)
}

// What a vote would do, as the districts see it.
pub type Stakes =
  | change(from: List<Clause>, to: List<Clause>)  // the laws if it's defeated, and if it's carried
  | confidence(laws: List<Clause>)

pub fn Member.pressure(self, stakes: Stakes) -> Int {
  match stakes {
    :change(from, to) => policy.mood(@petitions, to) - policy.mood(@petitions, from)
    :confidence(laws) => policy.mood(@petitions, laws) - policy.expected_mood(@petitions)
  }
}

// What each member weighs in one vote. `whips` has one for each party.
pub fn House.influences(self, stakes: Stakes, whips: [Whip]) -> List<Influences> {
  claim result.size == @members.size
  claim every seat, member in @members { result[seat].whip == whips[member.party] }

  @members.map(member => Influences {
    whip: whips[member.party],
    pressure: member.pressure(stakes),
    loyalty: @loyalty(member),
  })
}
