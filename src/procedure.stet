// What README.md's rules ask of a sitting's record, in the terms that `sitting.hold` claims. The
// numbers and the definitions are repeated here on purpose, so that one slip can't change both.
import ./deal { Deal, JudgedPromise, Promise }
import ./division { Division, Whip }
import ./house { House, Member, Party, PartyId }
import ./invitation { Invitation }
import ./orders { Motion, Orders }
import ./paper { Change, Number }
import ./policy { Clause, Petition }
import ./sitting { Sitting, TakenAmendment, TakenBill }

pub spec fn worth(petition: Petition, laws: [Clause]) -> Int {
  at = laws.find_where(law => law.topic == petition.clause.topic) else return -1
  if laws[at] == petition.clause { 3 } else if laws[at].side is :compromise { 1 } else { -3 }
}

pub spec fn mood(petitions: [Petition], laws: [Clause]) -> Int {
  opaque
  petitions.sum(petition => petition.strength * worth(petition, laws))
}

pub spec fn enacted(laws: [Clause], bill: [Clause]) -> [Clause] {
  opaque
  laws.filter(law => not bill.any(clause => clause.topic == law.topic)) + bill
}

pub spec fn amended(clauses: [Clause], change: Change) -> [Clause] {
  opaque
  match change {
    :add(added) => clauses + [added]
    :strike(struck) => clauses.filter(clause => clause != struck)
    :replace(struck, added) => clauses.filter(clause => clause != struck) + [added]
  }
}

// A bill's clauses, once these amendments have been taken.
pub spec fn text_after(tabled: [Clause], taken: [TakenAmendment]) -> [Clause] {
  last = taken.last() else return tabled
  text = text_after(tabled, taken[..taken.size - 1])
  if last.outcome.is_carried() { amended(text, last.amendment.change) } else { text }
}

// The bill was put to the vote as its amendments left it, unless they left nothing.
pub spec fn is_amended_as_voted(taken: TakenBill) -> Bool {
  taken.as_amended == text_after(taken.bill.clauses, taken.amendments)
    and if taken.as_amended.is_empty() {
      taken.outcome is :emptied
    } else {
      taken.outcome is :voted(_)
    }
}

// The laws, once these bills have been taken.
pub spec fn laws_after(morning: [Clause], taken: [TakenBill]) -> [Clause] {
  last = taken.last() else return morning
  laws = laws_after(morning, taken[..taken.size - 1])
  if last.outcome.is_carried() { enacted(laws, last.as_amended) } else { laws }
}

pub spec fn whip_for(orders: Orders, party: PartyId, question: Number, motion: Motion) -> Whip {
  opaque
  if orders.whips.get((party, question)) is some(told) { return told }
  first = orders.promises.find_where(
    promise => promise.by == party and promise.question == question
  ) else return usual_whip(orders, party, motion)
  match orders.promises[first].vote {
    :aye => :aye
    :no => :no
    :abstain => :abstain
  }
}

// For a party that has given no whip, and made no deal about the question.
pub spec fn usual_whip(orders: Orders, party: PartyId, motion: Motion) -> Whip {
  match motion {
    :business(mover) => if party == mover { :aye } else { :free }
    :confidence(government, partners) => {
      if party == government { return :aye }
      if orders.invitations.find_where(sent => sent.to == party) is some(first) {
        return if orders.invitations[first].from == government { :aye } else { :no }
      }

      if any sent in orders.invitations { sent.from == party } { return :no }
      if partners.has(party) { :aye } else { :free }
    }
  }
}

// Who votes tonight, and what they've been told. None of it changes between the votes.
pub spec data Benches { members: List<Member>, parties: List<Party>, orders: Orders }

pub spec fn benches(house: House, orders: Orders) -> Benches {
  Benches { members: house.members, parties: house.parties, orders }
}

// Each seat has one ballot, with its own member's whip, loyalty and pressure from home.
pub spec fn is_roll_call(
  count: Division,
  benches: Benches,
  question: Number,
  motion: Motion,
  pressures: [Int],
) -> Bool {
  opaque
  count.ballots.size == benches.members.size
    and pressures.size == benches.members.size
    and every seat, member in benches.members {
      weighed = count.ballots[seat].influences
      benches.parties.get(member.party) is some(party)
        and weighed.loyalty == max(member.starting_loyalty - 3 * party.broken_promises, 0)
        and weighed.whip == whip_for(benches.orders, member.party, question, motion)
        and weighed.pressure == pressures[seat]
        and count.ballots[seat].follows_home_if_free()
    }
}

// What each district would gain if the laws changed.
pub spec fn gains(members: [Member], from: [Clause], to: [Clause]) -> [Int] {
  members.map(member => mood(member.petitions, to) - mood(member.petitions, from))
}

// How much better each district finds the laws than a compromise on its every petition.
pub spec fn contentment(members: [Member], laws: [Clause]) -> [Int] {
  members.map(
    member => mood(member.petitions, laws) - member.petitions.sum(petition => petition.strength)
  )
}

// `text` is the bill as it stood when this amendment was taken.
pub spec fn is_amendment_counted(
  taken: TakenAmendment,
  benches: Benches,
  laws: [Clause],
  text: [Clause],
) -> Bool {
  opaque
  :voted(count) = taken.outcome else return true
  pressures = gains(
    benches.members,
    enacted(laws, text),
    enacted(laws, amended(text, taken.amendment.change)),
  )
  is_roll_call(count, benches, taken.amendment.number, :business(taken.amendment.mover), pressures)
}

pub spec fn are_amendments_counted(
  taken: [TakenAmendment],
  benches: Benches,
  laws: [Clause],
  tabled: [Clause],
) -> Bool {
  every at in 0..taken.size {
    is_amendment_counted(taken[at], benches, laws, text_after(tabled, taken[..at]))
  }
}

// `laws` are those that stood when this bill was taken.
pub spec fn is_bill_counted(taken: TakenBill, benches: Benches, laws: [Clause]) -> Bool {
  opaque
  are_amendments_counted(taken.amendments, benches, laws, taken.bill.clauses)
    and if taken.outcome is :voted(count) {
      pressures = gains(benches.members, laws, enacted(laws, taken.as_amended))
      is_roll_call(count, benches, taken.bill.number, :business(taken.bill.mover), pressures)
    }
}

pub spec fn are_bills_counted(taken: [TakenBill], benches: Benches, morning: [Clause]) -> Bool {
  every at in 0..taken.size {
    is_bill_counted(taken[at], benches, laws_after(morning, taken[..at]))
  }
}

// Every vote of the night is a roll call of the house as it was that morning.
pub spec fn is_night_counted(record: Sitting, morning: House, orders: Orders) -> Bool {
  voters = benches(morning, orders)
  motion = Motion.confidence(morning.government, morning.partners)
  pressures = contentment(morning.members, record.laws)
  are_bills_counted(record.bills, voters, morning.laws)
    and is_roll_call(record.confidence, voters, record.confidence_number, motion, pressures)
}

// Each accepted deal's two promises, once each and in the deals' order.
pub spec fn promised(deals: [(Text, Deal)]) -> [Promise] {
  claim every promise in result {
    any (_, found) in deals { found.binds_to(promise) }
  }

  claim every (_, found) in deals {
    if found.is_accepted { result.has(found.offered) and result.has(found.asked) }
  }

  (_, last) = deals.last() else return []
  earlier = promised(deals[..deals.size - 1])
  if last.is_accepted { earlier + [last.offered, last.asked] } else { earlier }
}

// The accepted invitations, once each and in their order.
pub spec fn agreed(invitations: [(Text, Invitation)]) -> [Invitation] {
  invitations.map(((_, sent)) => sent).filter(sent => sent.is_accepted)
}

// The deals' promises, and then one for each accepted invitation.
pub spec fn all_promised(orders: Orders, government: PartyId, confidence: Number) -> [Promise] {
  orders.promises + orders.invitations.map(sent => Promise {
    by: sent.to,
    to: sent.from,
    question: confidence,
    vote: if sent.from == government { :aye } else { :no },
  })
}

// A promise is broken if its maker withdrew its question. Any other lapses just if its question got
// no vote, and otherwise is kept just if that's how the party was whipped.
pub spec fn is_judged_fairly(judged: JudgedPromise, record: Sitting, members: [Member]) -> Bool {
  promise = judged.promise
  if promise.is_broken_by_withdrawal { return judged.verdict is :broken }
  if judged.verdict is :lapsed {
    return every count: Division { not record.has_vote(promise.question, count) }
  }

  any count: Division {
    record.has_vote(promise.question, count) and any seat, member in members {
      member.party == promise.by
        and count.ballots.get(seat) is some(ballot)
        and (judged.verdict is :kept) == (ballot.influences.whip.name == promise.vote.name)
    }
  }
}

// What decides who is in office after the vote of confidence. `whips` has each party's on that
// vote.
pub spec data Contest {
  members: List<Member>,
  government: PartyId,
  partners: List<PartyId>,
  accepted: List<Invitation>,
  whips: List<Whip>,
}

pub spec fn contest(morning: House, accepted: [Invitation], whips: [Whip]) -> Contest {
  Contest {
    members: morning.members,
    government: morning.government,
    partners: morning.partners,
    accepted,
    whips,
  }
}

spec fn Contest.have_agreed(self, leader: PartyId, party: PartyId) -> Bool {
  any sent in @accepted { sent.from == leader and sent.to == party }
}

spec fn Contest.has_whipped(self, party: PartyId, told: Whip) -> Bool {
  party != @government and @whips.get(party) == told
}

// A government that survives has just the old and new partners who were whipped for it.
pub spec fn Contest.leaves_in_office(self, partners: [PartyId]) -> Bool {
  partners.strictly_sorted((first, second) => first < second) and every party: PartyId {
    is_allied = @partners.has(party) or @have_agreed(@government, party)
    partners.has(party) == (is_allied and @has_whipped(party, :aye))
  }
}

// Both leaders agreed to this, and both whipped against the government.
pub spec fn Contest.follows(self, leader: PartyId, party: PartyId) -> Bool {
  @have_agreed(leader, party) and @has_whipped(leader, :no) and @has_whipped(party, :no)
}

pub spec fn Contest.seats_behind(self, leader: PartyId) -> Int {
  @members.count(member => member.party == leader or @follows(leader, member.party))
}

pub spec fn Contest.own_seats(self, party: PartyId) -> Int {
  @members.count(member => member.party == party)
}

pub spec fn Contest.prevails(self, leader: PartyId, rival: PartyId) -> Bool {
  if @seats_behind(leader) != @seats_behind(rival) {
    @seats_behind(leader) > @seats_behind(rival)
  } else if @own_seats(leader) != @own_seats(rival) {
    @own_seats(leader) > @own_seats(rival)
  } else {
    leader <= rival
  }
}

// The partners are just the leader's followers. If any challenger has a follower, this is the
// largest such coalition.
pub spec fn Contest.is_won_by(self, leader: PartyId, partners: [PartyId]) -> Bool {
  partners.strictly_sorted((first, second) => first < second)
    and (every party: PartyId { partners.has(party) == @follows(leader, party) })
    and every rival: PartyId, party: PartyId {
      if @follows(rival, party) { not partners.is_empty() and @prevails(leader, rival) }
    }
}

// `whips` has one for each party, as in the roll call on confidence.
pub spec fn are_confidence_whips(
  whips: [Whip],
  morning: House,
  orders: Orders,
  question: Number,
) -> Bool {
  motion = Motion.confidence(morning.government, morning.partners)
  whips.size == morning.parties.size and every party: PartyId {
    if party < whips.size { whips[party] == whip_for(orders, party, question, motion) }
  }
}

pub spec fn Contest.ends_with(self, successor: PartyId?, partners: [PartyId]) -> Bool {
  opaque
  if successor is some(leader) { @is_won_by(leader, partners) } else { @leaves_in_office(partners) }
}

// The record puts in office those whom the day's invitations and whips entitle to it.
pub spec fn is_office_settled(record: Sitting, morning: House, orders: Orders) -> Bool {
  any whips: List<Whip> {
    are_confidence_whips(whips, morning, orders, record.confidence_number)
      and contest(morning, orders.invitations, whips).ends_with(record.successor, record.partners)
  }
}
