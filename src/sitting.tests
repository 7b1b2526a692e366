import ./division { Whip }
import ./house { Member, Party }
import ./invitation { Invitation }
import ./paper { Change }
import ./policy { Petition }

// Party 0 governs with 4 seats, party 1 has 3 and party 2 has 2. Each member's loyalty is 5, and
// no district has petitioned, so everyone obeys their whip or else abstains.
fn quiet_house() -> House {
  seats: List<PartyId> = [0, 0, 0, 0, 1, 1, 1, 2, 2]
  House {
    seed: 0,
    parties: List.filled(3, Party { platform: [] }),
    members: seats.map(party => Member { name: "", district: "", party, starting_loyalty: 5 }),
    government: 0,
  }
}

// Question 1 is confidence, 2 is party 0's bill, and the rest are party 1's amendments to it.
fn paper_with(changes: [Change]) -> Paper {
  var tonight = Paper.first()
  _ = tonight.table_bill(0, "Fresh Air", [:free_buses, :wind_farms])
  for change in changes { _ = tonight.table_amendment(1, 2, change) }
  tonight
}

fn whipping(whips: [(PartyId, Number, Whip)]) -> Orders {
  Orders { whips: Map.of(whips, ((party, question, whip)) => ((party, question), whip)) }
}

test "an amendment falls once an earlier one has struck or replaced its clause" {
  first = each(Change.strike(:free_buses), Change.replace(:free_buses, :park_and_ride))
  var quiet = quiet_house()
  tonight = paper_with([first, :replace(:free_buses, :new_motorway), :add(:green_belt)])
  taken = hold(edit quiet, tonight, Orders {}).bills[0].amendments
  expect taken[0].outcome.is_carried() and taken[2].outcome.is_carried()
  expect taken[1].outcome == :fell(3)
  expect not quiet.laws.has(:free_buses) and not quiet.laws.has(:new_motorway)
  expect quiet.laws.has(:wind_farms) and quiet.laws.has(:green_belt)
}

test "an amendment gets its vote if the earlier one was defeated" {
  var quiet = quiet_house()
  tonight = paper_with([:strike(:free_buses), :replace(:free_buses, :new_motorway)])
  taken = hold(edit quiet, tonight, whipping([(0, 3, :no)])).bills[0].amendments
  expect taken[0].outcome is :voted(count) and (count.ayes, count.noes) == (3, 4)
  expect quiet.laws == [:wind_farms, :new_motorway]
}

test "a second clause on a topic falls once the first has been added" {
  var quiet = quiet_house()
  night = hold(edit quiet, paper_with([:add(:green_belt), :add(:new_towns)]), Orders {})
  expect night.bills[0].amendments[1].outcome == :fell(3)
  expect quiet.laws == [:free_buses, :wind_farms, :green_belt]
}

test "striking a clause from one bill doesn't touch another's amendments" {
  var quiet = quiet_house(), tonight = paper_with([:strike(:free_buses)])
  second = tonight.table_bill(2, "Buses", [:free_buses])
  _ = tonight.table_amendment(1, second, :replace(:free_buses, :park_and_ride))
  expect hold(edit quiet, tonight, Orders {}).laws == [:wind_farms, :park_and_ride]
}

test "a bill with no clauses left isn't voted on" {
  var quiet = quiet_house()
  night = hold(edit quiet, paper_with([:strike(:free_buses), :strike(:wind_farms)]), Orders {})
  expect night.bills[0].outcome == :emptied and night.laws.is_empty()
}

test "a tie defeats a bill, and saves a government" {
  var quiet = quiet_house()
  _ = quiet.members.pop()  // It's now 4 against 4.
  against = whipping([(1, 1, :no), (2, 1, :no), (1, 2, :no), (2, 2, :no)])
  night = hold(edit quiet, paper_with([]), against)
  expect night.bills[0].outcome is :voted(count) and (count.ayes, count.noes) == (4, 4)
  expect quiet.laws.is_empty() and night.successor is none
  expect quiet.parties[0].nights_in_office == [:monday]
}

test "a government that loses confidence gives way to the next largest party" {
  var quiet = quiet_house()
  night = hold(edit quiet, Paper.first(), whipping([(1, 1, :no), (2, 1, :no)]))
  expect night.government == 0 and night.successor == 1 and quiet.government == 1
  expect quiet.parties.all(party => party.nights_in_office.is_empty())
}

test "of two coalitions that are alike, the earlier challenger's wins, even if its members rebel" {
  seats: List<PartyId> = [0, 1, 1, 2, 2, 3, 3, 4, 4]
  var level = House {
    ..quiet_house(),
    parties: List.filled(5, Party { platform: [] }),
    members: seats.map(party => Member { name: "", district: "", party, starting_loyalty: 5 }),
    laws: [:free_buses],
  }

  level.members[each(3, 7)].petitions = [Petition { clause: :free_buses, strength: 5 }]
  invitations: List<Invitation> = [
    Invitation { from: 3, to: 1, is_accepted: true },
    Invitation { from: 2, to: 4, is_accepted: true },
  ]
  night = hold(edit level, Paper.first(), Orders { invitations })
  expect (night.confidence.ayes, night.confidence.noes) == (2, 7)
  expect night.successor == 2 and night.partners == [4]
}

test "a rebel can bring down a bill, and an amendment can win them back" {
  var split = quiet_house()
  split.members[0].petitions = [Petition { clause: :new_motorway, strength: 3 }]
  var placated = copy split

  night = hold(edit split, paper_with([]), whipping([(1, 2, :no)]))
  expect night.bills[0].outcome is :voted(count)
    and (count.ayes, count.noes) == (3, 4)
    and count.ballots[0].is_rebellion()
    and count.ballots[0].influences.pressure == -6

  _ = hold(
    edit placated,
    paper_with([:replace(:free_buses, :park_and_ride)]),
    whipping([(1, 2, :no)]),
  )
  expect placated.laws == [:wind_farms, :park_and_ride]
}

test "confidence is judged on the laws that were passed tonight" {
  var idle = quiet_house()
  for edit member in idle.members {
    member.petitions = [Petition { clause: :free_buses, strength: 1 }]
  }

  var busy = copy idle
  expect hold(edit idle, Paper.first(), Orders {}).successor == 1
  expect hold(edit busy, paper_with([]), Orders {}).confidence.ayes == 9
}

test "a rehearsal foretells the night's first vote" (seed: Int, whip: Whip) {
  var elected = house.elect(seed, 3)
  question = each(1, 2, 3)
  tonight = match question {
    1 => Paper.first()
    2 => paper_with([])
    else => paper_with([:strike(:free_buses)])
  }

  given = whipping([(2, question, whip)])
  foretold = rehearse(elected, tonight, given, question) else panic("it's on the paper")
  expect rehearse(elected, tonight, given, 4) is none

  night = hold(edit elected, tonight, given)
  expect Outcome.voted(foretold) == match question {
    1 => Outcome.voted(night.confidence)
    2 => night.bills[0].outcome
    else => night.bills[0].amendments[0].outcome
  }
}

fn verdicts(night: Sitting) -> List<Verdict> { night.promises.map(judged => judged.verdict) }

test "a promise is the whip, unless the leader gives another" {
  var quiet = quiet_house()
  promises: List<Promise> = [
    Promise { by: 1, to: 0, question: 2, vote: :no },
    Promise { by: 0, to: 1, question: 2, vote: :abstain },
    Promise { by: 2, to: 0, question: 1, vote: :aye },
  ]

  night = hold(edit quiet, paper_with([]), Orders { ..whipping([(2, 1, :free)]), promises })
  expect verdicts(night) == [:kept, :kept, :broken]
  expect night.bills[0].outcome is :voted(count) and (count.ayes, count.noes) == (0, 3)
  expect quiet.parties.map(party => party.broken_promises) == [0, 0, 1]
}

test "of two promises that conflict, the second is broken" {
  var quiet = quiet_house()
  promises: List<Promise> = [
    Promise { by: 2, to: 0, question: 1, vote: :aye },
    Promise { by: 2, to: 1, question: 1, vote: :no },
  ]

  expect verdicts(hold(edit quiet, Paper.first(), Orders { promises })) == [:kept, :broken]
}

test "nobody is blamed for an amendment that fell, or for their rebels" {
  var split = quiet_house()
  split.members[7].petitions = [Petition { clause: :reopen_mines, strength: 5 }]
  promises: List<Promise> = [
    Promise { by: 2, to: 1, question: 4, vote: :aye },
    Promise { by: 2, to: 0, question: 2, vote: :aye },
  ]

  tonight = paper_with([:strike(:free_buses), :replace(:free_buses, :park_and_ride)])
  night = hold(edit split, tonight, Orders { ..whipping([(2, 4, :no)]), promises })
  expect night.bills[0].outcome is :voted(count) and count.ballots[7].is_rebellion()
  expect verdicts(night) == [:lapsed, :kept] and split.parties[2].broken_promises == 0
}

test "a member who obeyed on Monday rebels once their leader has broken a promise" {
  var uneasy = quiet_house()
  uneasy.members[0].petitions = [Petition { clause: :free_buses, strength: 2 }]
  promises: List<Promise> = [Promise { by: 0, to: 1, question: 1, vote: :abstain }]
  monday = hold(edit uneasy, Paper.first(), Orders { ..whipping([(0, 1, :aye)]), promises })
  expect monday.confidence.ballots[0].vote == :aye

  tuesday = hold(edit uneasy, Paper.first().next() else panic("it's Monday"), Orders {})
  expect tuesday.confidence.ballots[0].vote == :no
  expect tuesday.confidence.ballots[0].influences.loyalty == 2
}
