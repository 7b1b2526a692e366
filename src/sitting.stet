// One night's sitting: each bill's amendments in order, then that bill, and lastly confidence.
import ./audit
import ./coalition
import ./deal { JudgedPromise, Promise, Verdict }
import ./division { Division, Vote, Whip }
import ./house { Day, House, Party, PartyId, Stakes, min_parties }
import ./orders { Motion, Orders }
import ./paper { Amendment, Bill, Number, Paper }
import ./policy { Clause }
import ./procedure { benches, laws_after, text_after }

pub type Outcome =
  | voted(Division)
  | fell(after: Number)  // That earlier amendment removed this one's clause, or added its topic.
  | emptied              // Amendments struck every clause of this bill.

pub fn Outcome.is_carried(self) -> Bool {
  claim result == (self is :voted(count) and votes_for(count, :aye) > votes_for(count, :no))

  self is :voted(count) and count.ayes > count.noes
}

spec fn votes_for(count: Division, vote: Vote) -> Int {
  count.ballots.count(ballot => ballot.vote == vote)
}

pub data TakenAmendment { amendment: Amendment, outcome: Outcome }

pub data TakenBill {
  bill: Bill,
  amendments: List<TakenAmendment>,
  as_amended: List<Clause>,
  outcome: Outcome,
}

// The published record of a night. `successor` took office, if the government fell, and `partners`
// were in office with the governing party afterward.
pub data Sitting {
  day: Day,
  bills: List<TakenBill>,
  confidence_number: Number,
  confidence: Division,
  government: PartyId,
  successor: PartyId?,
  laws: List<Clause>,
  promises: List<JudgedPromise> = [],
  partners: List<PartyId> = [],
}

// Returns none if that question wasn't put to a vote.
pub fn Sitting.division_on(self, question: Number) -> read Division? {
  claim if result is some(count) {
    @has_vote(question, count)
  } else {
    every count: Division { not @has_vote(question, count) }
  }

  if question == @confidence_number { return @confidence }
  for taken in @bills {
    if taken.bill.number == question and taken.outcome is :voted(count) { return count }
    for earlier in taken.amendments {
      if earlier.amendment.number == question and earlier.outcome is :voted(count) { return count }
    }
  }

  none
}

pub spec fn Sitting.has_vote(self, question: Number, count: Division) -> Bool {
  (question == @confidence_number and count == @confidence) or any taken in @bills {
    (taken.bill.number == question and taken.outcome == :voted(count))
      or any done in taken.amendments {
        done.amendment.number == question and done.outcome == :voted(count)
      }
  }
}

// No amendment was voted on after an earlier one removed the clause that it changes.
spec fn falls_once_removed(taken: [TakenAmendment]) -> Bool {
  every later in 0..taken.size {
    every earlier in 0..later {
      if taken[earlier].outcome.is_carried()
          and taken[earlier].amendment.change is :strike(removed) | :replace(removed, _)
          and taken[later].amendment.change is :strike(changed) | :replace(changed, _)
          and removed == changed {
        taken[later].outcome is :fell(_)
      }
    }
  }
}

// An amendment is only denied its vote if an earlier one on the same topic was carried, and the
// record names that one.
spec fn only_falls_for_cause(taken: [TakenAmendment]) -> Bool {
  every later in 0..taken.size {
    taken[later].outcome is :voted(_) or any earlier in 0..later {
      taken[earlier].outcome.is_carried()
        and subject(taken[earlier]).topic == subject(taken[later]).topic
        and taken[later].outcome == :fell(taken[earlier].amendment.number)
    }
  }
}

spec fn subject(taken: TakenAmendment) -> Clause {
  match taken.amendment.change {
    :add(clause) | :strike(clause) | :replace(clause, _) => clause
  }
}

// Each clause is there because the bill's mover wrote it, or a majority put it there.
spec fn has_nothing_slipped_in(bill: Bill, amendments: [TakenAmendment], text: [Clause]) -> Bool {
  every clause in text {
    bill.clauses.has(clause) or any taken in amendments {
      taken.outcome.is_carried()
        and taken.amendment.change is :add(added) | :replace(_, added)
        and added == clause
    }
  }
}

spec fn is_overridden(law: Clause, later: [TakenBill]) -> Bool {
  any taken in later {
    taken.outcome.is_carried() and any clause in taken.as_amended { clause.topic == law.topic }
  }
}

// The claims of `hold` that `State.rules` asks of every record that's saved.
pub spec fn is_faithful(record: Sitting, morning: House, orders: Orders) -> Bool {
  opaque
  procedure.is_night_counted(record, morning, orders)
    and record.laws == laws_after(morning.laws, record.bills)
    and (record.successor is none) == (record.confidence.ayes >= record.confidence.noes)
    and record.successor != some(record.government)
    and procedure.is_office_settled(record, morning, orders)
    and record.promises.map(judged => judged.promise)
      == procedure.all_promised(orders, morning.government, record.confidence_number)
    and (every judged in record.promises {
      procedure.is_judged_fairly(judged, record, morning.members)
    })
    and every taken in record.bills {
      taken.amendments.map(done => done.amendment) == taken.bill.amendments
        and falls_once_removed(taken.amendments)
        and only_falls_for_cause(taken.amendments)
        and procedure.is_amended_as_voted(taken)
    }
}

// Its claims come in three groups: the rules, what the store needs, and the harms to rule out.
pub fn hold(edit house: House, paper: Paper, orders: Orders) -> Sitting {
  require house.parties.size >= min_parties

  // 1. The rules.

  // Each member is counted once in every vote, by their own whip, loyalty and district. Ballot's
  // claims then say when they rebel.
  claim procedure.is_night_counted(result, old house, orders)

  // All of the paper is taken, in the order that it was tabled.
  claim result.bills.map(taken => taken.bill) == paper.bills
  claim every taken in result.bills {
    taken.amendments.map(done => done.amendment) == taken.bill.amendments
  }

  // An amendment falls if an earlier one removed its clause, and never without a cause.
  claim every taken in result.bills { falls_once_removed(taken.amendments) }
  claim every taken in result.bills { only_falls_for_cause(taken.amendments) }

  // Each majority has its effect, and nothing else does.
  claim every taken in result.bills { procedure.is_amended_as_voted(taken) }
  claim house.laws == laws_after((old house).laws, result.bills)

  // A government falls just when a majority is against it. Another party then takes office, at the
  // head of the largest coalition that kept its word.
  claim (result.successor is none) == (result.confidence.ayes >= result.confidence.noes)
  claim result.successor != some(result.government) and house.government < house.parties.size
  claim procedure.is_office_settled(result, old house, orders)

  // Each promise is published once, with the right verdict.
  claim result.promises.map(judged => judged.promise)
    == procedure.all_promised(orders, (old house).government, paper.confidence)
  claim every judged in result.promises {
    procedure.is_judged_fairly(judged, result, (old house).members)
  }

  // 2. What the store needs. The record is this paper's, and the house's laws, government and
  // tallies are as the record says.
  claim result.day == paper.day and result.confidence_number == paper.confidence
  claim audit.agrees_with_house(result, old house, house)

  // 3. The harms. These follow from the claims above, but use nothing from procedure.stet, and so
  // would catch a slip that it shared with the code.

  // Nothing that's off the paper is put to a vote, such as a question that was withdrawn.
  claim every question: Number, count: Division {
    if result.has_vote(question, count) { paper.has(question) }
  }

  // No clause gets into a bill, or into law, without a majority.
  claim every taken in result.bills {
    has_nothing_slipped_in(taken.bill, taken.amendments, taken.as_amended)
  }

  claim every law in house.laws {
    (old house).laws.has(law)
      or any taken in result.bills { taken.outcome.is_carried() and taken.as_amended.has(law) }
  }

  // No law is lost, old or new, unless a later majority legislates on its topic.
  claim every law in (old house).laws { house.laws.has(law) or is_overridden(law, result.bills) }
  claim every at, taken in result.bills {
    if taken.outcome.is_carried() {
      every clause in taken.as_amended {
        house.laws.has(clause) or is_overridden(clause, result.bills[at + 1..])
      }
    }
  }

  // No party is made a partner unless both leaders agreed to it, and a fallen one doesn't stay on.
  claim not house.partners.has(house.government) and not house.partners.has(result.government)
  claim every partner in house.partners {
    (result.successor is none and (old house).partners.has(partner))
      or any sent in orders.invitations { sent.from == house.government and sent.to == partner }
  }

  bills = take_bills(edit house, paper, orders)
  government = house.government
  confidence = put_confidence(house, orders, paper.confidence)
  successor = settle_office(edit house, paper, orders, confidence)
  var record = Sitting {
    day: paper.day,
    bills,
    confidence_number: paper.confidence,
    confidence,
    government,
    successor,
    laws: house.laws,
    partners: house.partners,
  }

  // Members hear of these once the votes are published, so they count from the next sitting.
  record.promises = judge_promises(record, house, orders)
  count_broken_promises(edit house.parties, record.promises)
  record
}

// Returns the party that takes office, if the government has fallen. Otherwise those who stay in
// office are credited with the night.
fn settle_office(
  edit house: House,
  paper: Paper,
  orders: Orders,
  confidence: Division,
) -> PartyId? {
  whips = party_whips(house, orders, paper.confidence, Motion.of_confidence(house))
  if confidence.noes > confidence.ayes {
    incoming = coalition.successor(house, orders.invitations, whips)
    house.government = incoming.leader
    house.partners = incoming.partners
    return incoming.leader
  }

  house.partners = coalition.loyal_partners(house, orders.invitations, whips)
  house.parties[house.government].nights_in_office.push(paper.day)
  count_night_as_partner(edit house.parties, house.partners, paper.day)
  none
}

fn count_night_as_partner(edit parties: List<Party>, partners: [PartyId], night: Day) {
  claim parties.size == (old parties).size and every party, was in old parties {
    parties[party].platform == was.platform
      and parties[party].broken_promises == was.broken_promises
      and parties[party].nights_in_office == was.nights_in_office
      and parties[party].nights_as_partner
        == if partners.any(partner => partner == party) {
          was.nights_as_partner + [night]
        } else {
          was.nights_as_partner
        }
  }

  for party in 0..parties.size {
    if partners.has(PartyId(party)) { parties[party].nights_as_partner.push(night) }
  }
}

fn count_broken_promises(edit parties: List<Party>, promises: [JudgedPromise]) {
  claim are_blamed(old parties, parties, promises)

  for judged in promises {
    if judged.verdict is :broken { parties[judged.promise.by].broken_promises += 1 }
  }
}

spec fn are_blamed(was: [Party], now: [Party], promises: [JudgedPromise]) -> Bool {
  now.size == was.size and every party in 0..was.size {
    broken = promises.count(judged => judged.verdict is :broken and judged.promise.by == party)
    now[party].broken_promises == was[party].broken_promises + broken
      and now[party].platform == was[party].platform
      and now[party].nights_in_office == was[party].nights_in_office
      and now[party].nights_as_partner == was[party].nights_as_partner
  }
}

fn judge_promises(record: Sitting, house: House, orders: Orders) -> List<JudgedPromise> {
  orders.all_promises(record.government, record.confidence_number)
    .map(promise => JudgedPromise { promise, verdict: judge(promise, record, house) })
}

// It goes by the whip that was published for the party's members.
fn judge(promise: Promise, record: Sitting, house: House) -> Verdict {
  claim procedure.is_judged_fairly(
    JudgedPromise { promise, verdict: result },
    record,
    house.members,
  )

  if promise.is_broken_by_withdrawal { return :broken }
  count = record.division_on(promise.question) else return :lapsed
  seat = house.members.find_where(member => member.party == promise.by)
    else panic("every party has members")
  if promise.is_kept_by(count.ballots[seat].influences.whip) { :kept } else { :broken }
}

// Each bill that's carried is enacted before the next is taken.
fn take_bills(edit house: House, paper: Paper, orders: Orders) -> List<TakenBill> {
  var bills = List<TakenBill>()
  for bill in paper.bills {
    invariant house.members == (old house).members and house.parties == (old house).parties
    invariant house.partners == (old house).partners
    invariant house.laws == laws_after((old house).laws, bills)
    invariant procedure.are_bills_counted(bills, benches(old house, orders), (old house).laws)

    bills.push(take_bill(edit house, bill, orders))
  }

  bills
}

fn take_bill(edit house: House, bill: Bill, orders: Orders) -> TakenBill {
  claim result.bill == bill and result.amendments.map(done => done.amendment) == bill.amendments
  claim house.members == (old house).members and house.government == (old house).government
  claim house.parties == (old house).parties and house.partners == (old house).partners
  claim procedure.is_bill_counted(result, benches(old house, orders), (old house).laws)
  claim falls_once_removed(result.amendments) and only_falls_for_cause(result.amendments)
  claim procedure.is_amended_as_voted(result)
  claim has_nothing_slipped_in(bill, result.amendments, result.as_amended)
  claim house.laws
    == if result.outcome.is_carried() {
      policy.enact((old house).laws, result.as_amended)
    } else {
      (old house).laws
    }

  (amendments, as_amended) = take_amendments(house, bill, orders)
  outcome: Outcome = if as_amended.is_empty() {
    :emptied
  } else {
    stakes = bill_stakes(house, as_amended)
    :voted(put_question(house, orders, bill.number, :business(bill.mover), stakes))
  }

  if outcome.is_carried() { house.laws = policy.enact(house.laws, as_amended) }
  TakenBill { bill, amendments, as_amended, outcome }
}

// Returns what became of each amendment, and the clauses that the bill is left with.
fn take_amendments(
  house: House,
  bill: Bill,
  orders: Orders,
) -> (List<TakenAmendment>, List<Clause>) {
  claim result.0.map(taken => taken.amendment) == bill.amendments
  claim procedure.are_amendments_counted(result.0, benches(house, orders), house.laws, bill.clauses)
  claim falls_once_removed(result.0) and only_falls_for_cause(result.0)
  claim result.1 == text_after(bill.clauses, result.0)
  claim has_nothing_slipped_in(bill, result.0, result.1)

  var done = List<TakenAmendment>(), clauses: List<Clause> = copy bill.clauses
  for amendment in bill.amendments {
    invariant clauses == text_after(bill.clauses, done)

    settled_by: read TakenAmendment? = done.first_where(earlier => settles(earlier, amendment))
    outcome: Outcome = if settled_by is some(earlier) {
      :fell(earlier.amendment.number)
    } else {
      stakes = amendment_stakes(house, clauses, amendment)
      :voted(put_question(house, orders, amendment.number, :business(amendment.mover), stakes))
    }

    if outcome.is_carried() { clauses = amendment.change.applied_to(clauses) }
    done.push(TakenAmendment { amendment, outcome })
  }

  (done, clauses)
}

// A bill has one clause on a topic, so once an amendment has removed or added that, a later one on
// the topic no longer fits the bill.
fn settles(earlier: TakenAmendment, later: Amendment) -> Bool {
  earlier.outcome.is_carried() and earlier.amendment.change.topic() == later.change.topic()
}

// How a question would go if it were put first, with no bill amended or passed. Returns none if it
// isn't on the paper.
pub fn rehearse(house: House, paper: Paper, orders: Orders, question: Number) -> Division? {
  if question == paper.confidence { return put_confidence(house, orders, question) }

  for bill in paper.bills {
    if bill.number == question {
      stakes = bill_stakes(house, bill.clauses)
      return put_question(house, orders, question, :business(bill.mover), stakes)
    }

    if bill.amendments.first_where(amendment => amendment.number == question) is some(amendment) {
      stakes = amendment_stakes(house, bill.clauses, amendment)
      return put_question(house, orders, question, :business(amendment.mover), stakes)
    }
  }

  none
}

fn bill_stakes(house: House, clauses: [Clause]) -> Stakes {
  :change(house.laws, policy.enact(house.laws, clauses))
}

// Districts judge an amendment as if the bill were sure to pass.
fn amendment_stakes(house: House, clauses: [Clause], amendment: Amendment) -> Stakes {
  amended = amendment.change.applied_to(clauses)
  :change(policy.enact(house.laws, clauses), policy.enact(house.laws, amended))
}

fn put_confidence(house: House, orders: Orders, question: Number) -> Division {
  put_question(house, orders, question, Motion.of_confidence(house), :confidence(house.laws))
}

fn put_question(
  house: House,
  orders: Orders,
  question: Number,
  motion: Motion,
  stakes: Stakes,
) -> Division {
  claim procedure.is_roll_call(result, benches(house, orders), question, motion, match stakes {
    :change(from, to) => procedure.gains(house.members, from, to)
    :confidence(laws) => procedure.contentment(house.members, laws)
  })

  division.divide(house.influences(stakes, party_whips(house, orders, question, motion)))
}

fn party_whips(house: House, orders: Orders, question: Number, motion: Motion) -> List<Whip> {
  List.filled_by(house.parties.size, party => orders.whip(party, question, motion))
}
