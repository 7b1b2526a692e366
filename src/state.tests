// These tests break each rule in `State.rules` on purpose, which the routes never do.

import ./deal { Promise }
import ./chamber { Leader }
import ./house { Day }
import ./orders { Orders }

// Returns the rule that refuses `user` this edit, or none if they may make it.
fn broken_rule(
  before: State,
  user: Str,
  make_edit: fn(edit State),
  now: Moment = Moment.epoch(),
) -> Text? {
  var after = copy before, tx = saved_state.fake_tx(user, now)
  make_edit(edit after)
  saved_state.run_rules(before, after, edit tx)
  tx.broken_rule.map(broken => "{broken.text()}")
}

fn is_allowed(user: Str, make_edit: fn(edit State)) -> Bool {
  broken_rule(in_session(), user, make_edit) is none
}

// Each chamber's id is its code.
pub fn with_chambers(classes: [Chamber]) -> State {
  var state = State {}
  for class in classes {
    state.chambers.insert(class.code, Private(class.code, class))
  }

  state
}

// Tess is the speaker of chamber "c", where Ann, Bo and Cy lead parties 0, 1 and 2.
fn gathering() -> State {
  var class = Chamber { name: "9B", speaker: "tess", code: "c" }
  for (account, party) in [("ann", "Amber"), ("bo", "Blue"), ("cy", "Coral")] {
    class.add_party(account, party)
  }

  with_chambers([class])
}

const tonight = Moment.epoch() + 21h

// Question 2 is Ann's bill, on which she has given a whip, and 3 is Bo's amendment. She has made
// him the offer "open", and he has accepted her offer "struck". She has sent Cy the invitation
// "open". Monday is published.
pub fn in_session() -> State {
  var state = gathering()
  change_chamber(edit state, class => class.stage = :in_session(tonight))
  state.houses.put("c", Private("c", house.elect(1, 3)))
  publish(edit state, 0, seed: 1)
  var business = Paper { ..Paper.first(), day: :tuesday }
  _ = business.table_bill(0, "Fresh Air", [:free_buses, :wind_farms])
  _ = business.table_amendment(1, 2, :strike(:free_buses))
  state.save_paper("c", business)
  state.whips.put(("c", 0, 2), Private("c", Whip.aye))
  put_deal(edit state, "open", ann_to_bo)
  put_deal(edit state, "struck", Deal { ..ann_to_bo, is_accepted: true })
  put_invitation(edit state, "open", ann_to_cy)
  state
}

// Dee has no place in the chamber, and "" is a job or a public route.
const everyone: List<Text> = ["ann", "bo", "cy", "tess", "dee", ""]

fn add_chamber(edit state: State, id: Str, speaker: Str) {
  state.chambers.insert(id, Private(id, Chamber { name: "9B", speaker, code: id }))
}

fn change_chamber(edit state: State, change: fn(edit Chamber)) {
  var class = look_inside(state.chambers.get("c")) else panic("there's a chamber")
  change(edit class)
  state.save_chamber("c", class)
}

fn begin_session(edit state: State, first: Paper) {
  change_chamber(edit state, class => class.stage = :in_session(tonight))
  state.save_paper("c", first)
}

fn change_paper<E>(edit state: State, change: fn(edit Paper) fails E) {
  var business = look_inside(state.papers.get("c")) else panic("it's in session")
  change(edit business)
  state.save_paper("c", business)
}

const ann_to_bo = Deal {
  offered: Promise { by: 0, to: 1, question: 3, vote: :aye },
  asked: Promise { by: 1, to: 0, question: 2, vote: :aye },
}

fn put_deal(edit state: State, id: Str, row: Deal) { state.deals.put(("c", id), Private("c", row)) }

const ann_to_cy = Invitation { from: 0, to: 2 }

fn put_invitation(edit state: State, id: Str, row: Invitation) {
  state.invitations.put(("c", id), Private("c", row))
}

fn publish(edit state: State, day: Int, seed: Int) {
  var elected = house.elect(seed, 2)
  state.sittings.put(("c", day), Private("c", sitting.hold(edit elected, Paper.first(), Orders {})))
}

// Holds tonight's sitting, and lets `tamper` change its record and the house before they're saved.
fn sit_and(edit state: State, tamper: fn(edit Sitting, edit House)) {
  today = look_inside(state.papers.get("c")) else panic("it's in session")
  var elected = look_inside(state.houses.get("c")) else panic("it's in session")
  var record = sitting.hold(edit elected, today, Orders {})
  tamper(edit record, edit elected)
  state.sittings.put(("c", Int(today.day)), Private("c", record))
  state.houses.put("c", Private("c", elected))
  state.clear_day("c")
  if today.next() is some(tomorrow) { state.save_paper("c", tomorrow) }
}

fn sit(edit state: State) {
  sit_and(edit state, (_, _) => {})
}

test "a teacher has at most 20 chambers" {
  expect is_allowed("tess", state => for i in 1..20 { add_chamber(edit state, "{i}", "tess") })
  expect not is_allowed("tess", state => for i in 1..21 { add_chamber(edit state, "{i}", "tess") })
}

test "a row belongs to the chamber that it's filed under" {
  misfiled = Private("c", Chamber { name: "9C", speaker: "tess", code: "d" })
  expect not is_allowed("tess", state => state.chambers.put("d", misfiled))
}

test "a published sitting stands until its chamber is deleted" {
  expect is_allowed("tess", state => sit(edit state))
  expect not is_allowed("tess", state => publish(edit state, 0, seed: 2))
  expect not is_allowed("tess", state => state.sittings.remove(("c", 0)))
  expect is_allowed("tess", state => state.remove_chamber("c"))
}

test "a house is elected once, and changes only with a sitting" {
  rule = "a house is elected once, and changes only with a sitting"
  by_decree = Private("c", House { ..house.elect(1, 3), laws: [:night_curfew] })
  expect broken_rule(in_session(), "tess", state => state.houses.put("c", by_decree)) == rule
  expect broken_rule(in_session(), "tess", state => state.houses.remove("c")) == rule

  (parties, has_law, opens) = (each(2, 3), each(false, true), each(false, true))
  election = broken_rule(gathering(), "tess", state => {
    var elected = house.elect(1, parties)
    if has_law { elected.laws.push(:night_curfew) }
    state.houses.put("c", Private("c", elected))
    if opens { begin_session(edit state, Paper.first()) }
  })

  expect (election is none) == (parties == 3 and opens and not has_law)
}

const disagrees = "a sitting's record agrees with the paper and the house"

type Fraud =
  | law
  | coup
  | false_successor
  | seats
  | defector
  | lost_member
  | loyalty
  | lost_petition
  | blame
  | office
  | false_partner
  | partner_night
  | lost_bill
  | wrong_day

test "a sitting's record agrees with the paper and the house" {
  fraud = each(Fraud.all)
  expect disagrees
    == broken_rule(
      in_session(),
      "tess",
      state => sit_and(edit state, (record, elected) => match fraud {
        :law => elected.laws.push(:night_curfew)
        :coup => elected.government = (elected.government + 1) % 3
        :false_successor => record.successor = (elected.government + 1) % 3
        :seats => elected.members.swap(0, 1)
        :defector => elected.members[0].party = 1
        :lost_member => elected.members.truncate(20)
        :loyalty => elected.members[0].starting_loyalty = 0
        :lost_petition => elected.members[0].petitions.truncate(1)
        :blame => elected.parties[0].broken_promises += 1
        :office => elected.parties[0].nights_in_office.push(:friday)
        :false_partner => elected.partners.push((elected.government + 1) % 3)
        :partner_night => elected.parties[0].nights_as_partner.push(:friday)
        :lost_bill => record.bills.clear()
        :wrong_day => record.day = :friday
      }),
    )
}

test "a sitting ends its day, and the next one follows" {
  expect broken_rule(in_session(), "tess", state => publish(edit state, 1, seed: 1)) == disagrees
  next_day = each(Day.all)
  refused = broken_rule(in_session(), "tess", state => {
    sit(edit state)
    change_paper(edit state, business => business.day = next_day)
  })

  expect (refused is none) == (next_day is :wednesday)
}

test "a chamber ends with Friday's sitting, and with no other" {
  (today, ends) = (each(Day.all[1..]), each(false, true))
  var before = in_session()
  change_paper(edit before, business => business.day = today)
  refused = broken_rule(before, "tess", state => {
    sit(edit state)
    if ends {
      change_chamber(edit state, class => class.stage = :dissolved)
    }
  })

  expect (refused is none) == (ends == (today is :friday))
}

test "not even the speaker ends a chamber midweek, or revives one" {
  expect not is_allowed(
    "tess",
    state => change_chamber(edit state, class => class.stage = :dissolved),
  )

  var ended = in_session()
  ended.clear_day("c")
  change_chamber(edit ended, class => class.stage = :dissolved)
  sets_time = each(false, true)
  refused = broken_rule(ended, "tess", state => {
    state.save_paper("c", Paper.first())
    if sets_time {
      change_chamber(edit state, class => class.stage = :in_session(tonight))
    }
  })

  expect refused is not none
}

const outlasts = "no order outlasts its day, and no row outlasts its chamber"

type Order = whip | deal | invitation

test "no whip, deal or invitation outlasts the sitting" {
  (before, kept) = (in_session(), each(Order.all))
  expect outlasts == broken_rule(before, "tess", state => {
    sit(edit state)
    match kept {
      :whip => state.whips = copy before.whips
      :deal => state.deals = copy before.deals
      :invitation => state.invitations = copy before.invitations
    }
  })
}

type Leftover = house | paper | whips | deals | invitations | sittings

test "a deleted chamber leaves nothing behind" {
  (before, leftover) = (in_session(), each(Leftover.all))
  expect not is_allowed("tess", state => {
    state.remove_chamber("c")
    match leftover {
      :house => state.houses = copy before.houses
      :paper => state.papers = copy before.papers
      :whips => state.whips = copy before.whips
      :deals => state.deals = copy before.deals
      :invitations => state.invitations = copy before.invitations
      :sittings => state.sittings = copy before.sittings
    }
  })
}

test "only the speaker moves a sitting, or holds it early" {
  user = each(everyone)
  moves_it = is_allowed(
    user,
    state => change_chamber(edit state, class => class.stage = :in_session(tonight - 1h)),
  )
  expect moves_it == (user == "tess")

  early = broken_rule(in_session(), user, state => sit(edit state), now: tonight - 1ms)
  expect (early is none) == (user == "tess")
  expect broken_rule(in_session(), "", state => sit(edit state), now: tonight) is none
}

test "a sitting never brings the next one forward" {
  next = tonight + each(-1ms, 0ms, 24h)
  refused = broken_rule(in_session(), "tess", state => {
    sit(edit state)
    change_chamber(edit state, class => class.stage = :in_session(next))
  })

  expect (refused is none) == (next >= tonight)
}

const takes_a_place = "nobody takes another's place in a chamber"

test "nobody hands a party or the chair to someone else" {
  (user, before) = (each(everyone), each(gathering(), in_session()))
  expect broken_rule(
    before,
    user,
    state => change_chamber(edit state, class => class.speaker = "dee"),
  ) == takes_a_place
  expect broken_rule(
    before,
    user,
    state => change_chamber(edit state, class => class.leaders[0].account = "dee"),
  ) == takes_a_place

  steps_down = broken_rule(
    before,
    user,
    state => change_chamber(edit state, class => class.leaders[0].account = none),
  )
  expect (steps_down is none) == (user == "ann")
  expect (broken_rule(before, user, state => state.remove_chamber("c")) is none) == (user == "tess")
  expect (broken_rule(before, user, state => add_chamber(edit state, "d", "dee")) is none)
    == (user == "dee")
}

test "a visitor founds their own party, and only the speaker removes one" {
  user = each(everyone)
  founded = broken_rule(
    gathering(),
    user,
    state => change_chamber(edit state, class => class.add_party("dee", "Dusk")),
  )
  removed = broken_rule(
    gathering(),
    user,
    state => change_chamber(edit state, class => class.leaders.truncate(2)),
  )
  expect (founded is none) == (user == "dee") and (removed is none) == (user == "tess")
}

test "a chamber keeps its name, and its code unless the speaker removes a party" {
  (user, is_open) = (each(everyone), each(false, true))
  (renames, removes) = (each(false, true), each(false, true))
  before = if is_open { in_session() } else { gathering() }
  refused = broken_rule(before, user, state => change_chamber(edit state, class => {
    if renames { class.name = "Amber" } else { class.code = "d" }
    if removes { class.leaders.truncate(2) }
  }))

  expect (refused is none) == (user == "tess" and removes and not renames and not is_open)
}

type Reshuffle = swap | add | remove | rename | reopen

test "an open chamber's parties stay as they are" {
  reshuffle = each(Reshuffle.all)
  expect takes_a_place
    == broken_rule(
      in_session(),
      each(everyone),
      state => change_chamber(edit state, class => match reshuffle {
        :swap => class.leaders.swap(0, 1)
        :add => class.leaders.push(Leader { party: "Dusk", account: "dee" })
        :remove => class.leaders.truncate(2)
        :rename => class.leaders[0].party = "Dusk"
        :reopen => class.stage = :gathering
      }),
    )
}

test "leaders table their own business, and only they or the speaker remove it" {
  user = each(everyone)
  tables_bill = is_allowed(user, state => change_paper(edit state, business => {
    _ = business.table_bill(2, "Ours", [:green_belt])
  }))

  tables_amendment = is_allowed(user, state => change_paper(edit state, business => {
    _ = business.table_amendment(2, 2, :add(:green_belt))
  }))

  // Ann's bill would take Bo's amendment with it.
  question = each(2, 3)
  removes =
    is_allowed(user, state => change_paper(edit state, business => business.remove(question)))
  expect tables_bill == (user == "cy") and tables_amendment == (user == "cy")
  expect removes == (user == "tess" or (user == "bo" and question == 3))
  expect not is_allowed(user, state => state.papers.remove("c"))
}

test "a bill with no rival's amendment can be removed by its mover, and by no other leader" {
  var before = in_session()
  change_paper(edit before, business => {
    business.remove(3)
    if each(false, true) { _ = business.table_amendment(0, 2, :add(:green_belt)) }
  })

  user = each(everyone)
  refused =
    broken_rule(before, user, state => change_paper(edit state, business => business.remove(2)))
  expect (refused is none) == (user == "ann" or user == "tess")
}

test "a ruling or a withdrawal doesn't change the order of what's left" {
  var before = in_session()
  change_paper(edit before, business => {
    _ = business.table_bill(2, "Ours", [:green_belt])
    _ = business.table_amendment(2, 2, :add(:green_belt))
  })

  moves_bills = each(true, false)
  refused = broken_rule(before, each(everyone), state => change_paper(edit state, business => {
    if moves_bills { business.bills.reverse() } else { business.bills[0].amendments.reverse() }
  }))

  expect refused == "leaders table their own business, and only they or the speaker remove it"
}

test "a chamber's first paper is empty" {
  var forged = Paper.first()
  _ = forged.table_bill(0, "Not Ann's", [:night_curfew])
  expect broken_rule(gathering(), "tess", state => begin_session(edit state, Paper.first())) is none
  expect broken_rule(gathering(), "tess", state => begin_session(edit state, forged)) is not none
}

type Tampering = bill_text | amendment_text | mover | queue | old_number | day | confidence

test "what's been tabled keeps its words, its mover, its number and its turn" {
  tampering = each(Tampering.all)
  expect not is_allowed(
    each(everyone),
    state => change_paper(edit state, business => match tampering {
      :bill_text => business.bills[0].clauses = [:night_curfew]
      :amendment_text => business.bills[0].amendments[0].change = :strike(:wind_farms)
      :mover => business.bills[0].mover = 2
      :queue => {
        _ = business.table_amendment(2, 2, :add(:green_belt))
        business.bills[0].amendments.reverse()
      }
      :old_number => business.last_number -= 1
      :day => business.day = :friday
      :confidence => business.confidence = 2
    }),
  )
}
