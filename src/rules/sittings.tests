import ../house { Day }

test "a published sitting stands until its chamber is deleted" {
  expect is_allowed("tess", state => sit(edit state))
  expect not is_allowed("tess", state => publish(edit state, 0, seed: 2))
  expect not is_allowed("tess", state => state.sittings.remove(("c", 0)))
  expect is_allowed("tess", state => state.remove_chamber("c"))
}

test "a house is elected once, and changes only with a sitting" {
  rule = "a house is elected once, and changes only with a sitting"
  by_decree = Private("c", House { ..house.elect(1, 3), laws: [:night_curfew] })
  expect broken_rule(in_session(), "tess", state => state.houses.put("c", by_decree)) == rule
  expect broken_rule(in_session(), "tess", state => state.houses.remove("c")) == rule

  (parties, has_law, opens) = (each(2, 3), each(false, true), each(false, true))
  election = broken_rule(gathering(), "tess", state => {
    var elected = house.elect(1, parties)
    if has_law { elected.laws.push(:night_curfew) }
    state.houses.put("c", Private("c", elected))
    if opens { begin_session(edit state, Paper.first()) }
  })

  expect (election is none) == (parties == 3 and opens and not has_law)
}

const disagrees = "a sitting's record agrees with the paper and the house"

type Fraud =
  | law
  | coup
  | false_successor
  | seats
  | defector
  | lost_member
  | loyalty
  | lost_petition
  | blame
  | office
  | false_partner
  | partner_night
  | lost_bill
  | wrong_day

test "a sitting's record agrees with the paper and the house" {
  fraud = each(Fraud.all)
  expect disagrees
    == broken_rule(
      in_session(),
      "tess",
      state => sit_and(edit state, (record, elected) => match fraud {
        :law => elected.laws.push(:night_curfew)
        :coup => elected.government = (elected.government + 1) % 3
        :false_successor => record.successor = (elected.government + 1) % 3
        :seats => elected.members.swap(0, 1)
        :defector => elected.members[0].party = 1
        :lost_member => elected.members.truncate(20)
        :loyalty => elected.members[0].starting_loyalty = 0
        :lost_petition => elected.members[0].petitions.truncate(1)
        :blame => elected.parties[0].broken_promises += 1
        :office => elected.parties[0].nights_in_office.push(:friday)
        :false_partner => elected.partners.push((elected.government + 1) % 3)
        :partner_night => elected.parties[0].nights_as_partner.push(:friday)
        :lost_bill => record.bills.clear()
        :wrong_day => record.day = :friday
      }),
    )
}

test "a sitting ends its day, and the next one follows" {
  expect broken_rule(in_session(), "tess", state => publish(edit state, 1, seed: 1)) == disagrees
  next_day = each(Day.all)
  refused = broken_rule(in_session(), "tess", state => {
    sit(edit state)
    change_paper(edit state, business => business.day = next_day)
  })

  expect (refused is none) == (next_day is :wednesday)
}
