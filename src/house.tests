type PartyCount = Int where min_parties <= it <= max_parties

test "each party has 7 to 11 seats, and the largest governs" (seed: Int, count: PartyCount) {
  house = elect(seed, count)
  expect house == elect(seed, count) and house.parties.size == count
  for party in 0..count {
    expect 7 <= house.seats(party) <= house.seats(house.government) <= 11
  }
}

test "a district never petitions twice on a topic" (seed: Int, count: PartyCount) {
  var house = elect(seed, count)
  expect house.members.all(member => member.petitions.size == 2)
  for day in Day.all[1..] { house.receive_petitions(day) }
  for member in house.members {
    expect policy.has_distinct_topics(member.petitions.map(petition => petition.clause))
  }
}

test "office passes through every party before any has it again" (seed: Int, count: PartyCount) {
  var house = elect(seed, count), governed = Set<Int>()
  first = house.government
  for _ in 0..count {
    governed.add(house.government)
    house.government = house.next_in_line()
  }

  expect governed.size == count and house.government == first
}

test "broken promises wear down the loyalty of that party alone" {
  var house = elect(1, 2)
  member = Member { name: "Ada", district: "Ashley", party: 0, starting_loyalty: 7 }
  for promises, loyalty in [7, 4, 1, 0, 0] {
    house.parties[0].broken_promises = promises
    expect house.loyalty(member) == loyalty and house.loyalty(Member { ..member, party: 1 }) == 7
  }
}

test "pressure is what a district would gain, or on confidence how far it's from what it expects" {
  petitions: List<Petition> = [Petition { clause: :free_buses, strength: 2 }]
  member = Member { name: "Ada", district: "Ashley", party: 0, starting_loyalty: 7, petitions }
  expect member.pressure(:change([], [:free_buses])) == 8
  expect member.pressure(:change([:free_buses], [:new_motorway])) == -12
  expect member.pressure(:change([], [:wind_farms])) == 0
  expect member.pressure(:confidence([])) == -4
  expect member.pressure(:confidence([:park_and_ride])) == 0
  expect member.pressure(:confidence([:free_buses])) == 4
}

expect Day.monday.next() == :tuesday and Day.friday.next() is none
