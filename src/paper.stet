// The order paper: the bills and amendments that tonight's sitting will decide.
import error
import json { Json }
import ./house { Day, PartyId }
import ./names { Name }
import ./policy { Clause, Topic }
import ./procedure
import ./rights

const amendments_per_day = 3

// Each bill, amendment and vote of confidence is a question. A chamber never uses a number twice,
// so a request that arrives a day late can't land on some other question.
pub type Number = Int

pub type Draft = List<Clause>
  where 1 <= it.size <= 4 and policy.has_distinct_topics(it),
    "must be 1 to 4 clauses, on different topics"

pub type Change = add(Clause) | strike(Clause) | replace(Clause, Clause)
pub Change is Json

// The clause of the bill that this changes.
pub table Change.removes(self) -> Clause? {
  :add(_)                                => none
  :strike(clause) or :replace(clause, _) => clause
}

pub table Change.inserts(self) -> Clause? {
  :add(clause) or :replace(_, clause) => clause
  :strike(_)                          => none
}

pub table Change.topic(self) -> Topic {
  :add(clause) or :strike(clause) or :replace(clause, _) => clause.topic
}

pub fn Change.applied_to(self, clauses: [Clause]) -> List<Clause> {
  claim result == procedure.amended(clauses, self)
  claim every clause in result { clauses.has(clause) or @inserts() == clause }

  var amended = clauses.filter(clause => @removes() != clause)
  if @inserts() is some(clause) { amended.push(clause) }
  amended
}

// Amendments are written against the bill as it was tabled, and never against each other.
fn Change.check_against(self, draft: [Clause]) {
  if @removes() is some(clause) and not draft.has(clause) {
    fail error.conflict("The bill doesn't have that clause.", code: "no_such_clause")
  }

  if self is :add(added) and draft.any(clause => clause.topic == added.topic) {
    fail error.conflict("The bill already has a clause on that topic.", code: "topic_covered")
  }

  if self is :replace(from, to) and (from == to or from.topic != to.topic) {
    fail error.bad_request("Replace a clause with another on the same topic.", code: "off_topic")
  }
}

pub data Amendment { number: Number, mover: PartyId, change: Change }

pub data Bill {
  number: Number,
  mover: PartyId,
  title: Name,
  clauses: Draft,
  amendments: List<Amendment> = [],
}

pub data Paper {
  day: Day,
  confidence: Number,  // the vote that ends the night
  last_number: Number,
  bills: List<Bill> = [],
}

pub fn Paper.first() -> Paper { Paper { day: :monday, confidence: 1, last_number: 1 } }

// Returns none after Friday.
pub fn Paper.next(self) -> Paper? {
  Paper { day: try @day.next(), confidence: @last_number + 1, last_number: @last_number + 1 }
}

pub fn Paper.table_bill(edit self, mover: PartyId, title: Name, clauses: Draft) -> Number {
  claim rights.only_tables(mover, old self, self) and @last_number >= old @last_number
  claim every question: Number {
    if (old self).has(question) { @has(question) }
  }

  if @bills.any(bill => bill.mover == mover) {
    fail error.conflict("A party may table one bill a day.", code: "too_many_bills")
  }

  @last_number += 1
  @bills.push(Bill { number: @last_number, mover, title, clauses })
  @last_number
}

pub fn Paper.table_amendment(edit self, mover: PartyId, bill: Number, change: Change) -> Number {
  claim rights.only_tables(mover, old self, self) and @last_number >= old @last_number
  claim every question: Number {
    if (old self).has(question) { @has(question) }
  }

  at = error.found(@bills.find_where(tabled => tabled.number == bill))
  change.check_against(@bills[at].clauses)
  if @bills[at].amendments.any(amendment => amendment.change == change) {
    fail error.conflict("That amendment has already been tabled.", code: "already_tabled")
  }

  tabled_today =
    @bills.sum(tabled => tabled.amendments.count(amendment => amendment.mover == mover))
  if tabled_today >= amendments_per_day {
    fail error.conflict(
      "A party may table {amendments_per_day} amendments a day.",
      code: "too_many_amendments",
    )
  }

  @last_number += 1
  @bills[at].amendments.push(Amendment { number: @last_number, mover, change })
  @last_number
}

pub fn Paper.has(self, question: Number) -> Bool {
  question == @confidence or @bills.any(bill => {
    bill.number == question or bill.amendments.any(amendment => amendment.number == question)
  })
}

pub fn Paper.has_all(self, questions: [Number]) -> Bool {
  questions.all(question => @has(question))
}

// Takes a question off the paper, for a ruling or a withdrawal. A bill's amendments go with it.
pub fn Paper.remove(edit self, question: Number) {
  claim rights.only_removes(old self, self)
  claim succeeds == ((old self).has(question) and question != @confidence)
  claim if succeeds { is_without(old self, self, question) } else { self == old self }
  claim if succeeds { not @has(question) }

  if not @has(question) { fail error.not_found() }
  if question == @confidence {
    fail error.conflict("The vote of confidence is always held.", code: "always_held")
  }

  @bills.retain(bill => bill.number != question)
  spec kept = @bills
  prove if rights.are_bills_in_order(old @bills) { rights.are_bills_in_order(kept) }
  for edit bill in @bills { bill.remove_amendment(question) }
}

// A mover may take their own question back, unless a rival's amendment would go with it.
pub fn Paper.withdraw(edit self, party: PartyId, question: Number) {
  claim succeeds == may_withdraw(old self, party, question)
  claim if succeeds { is_without(old self, self, question) } else { self == old self }
  claim rights.only_withdraws(party, old self, self)

  if @bills.any(bill => bill.has_rival_question(party, question)) {
    fail error.forbidden("Only the speaker or the mover may do that.", code: "speaker_only")
  }

  if @bills.any(bill => bill.number == question and bill.has_rival_amendment(party)) {
    fail error.conflict("Another party has an amendment to that bill.", code: "amendment_pending")
  }

  @remove(question)
}

// Whether that question is this bill or one of its amendments, and another party moved it.
fn Bill.has_rival_question(self, party: PartyId, question: Number) -> Bool {
  (@number == question and @mover != party)
    or @amendments.any(amendment => amendment.number == question and amendment.mover != party)
}

fn Bill.has_rival_amendment(self, party: PartyId) -> Bool {
  @amendments.any(amendment => amendment.mover != party)
}

fn Bill.remove_amendment(edit self, question: Number) {
  claim rights.is_remainder_of(old self, self)
  claim is_bill_without(old self, self, question)

  @amendments.retain(amendment => amendment.number != question)
}

// It's this party's own bill or amendment, and no rival has an amendment to it.
pub spec fn may_withdraw(paper: Paper, party: PartyId, question: Number) -> Bool {
  paper.has(question) and question != paper.confidence and every bill in paper.bills {
    (if bill.number == question { bill.mover == party }) and every amendment in bill.amendments {
      if bill.number == question or amendment.number == question { amendment.mover == party }
    }
  }
}

// Just that question has gone, with any amendments to it. The rest keeps its words and its order.
pub spec fn is_without(was: Paper, now: Paper, question: Number) -> Bool {
  kept = was.bills.filter(bill => bill.number != question)
  (now.day, now.confidence, now.last_number) == (was.day, was.confidence, was.last_number)
    and now.bills.size == kept.size
    and every at, bill in kept { is_bill_without(bill, now.bills[at], question) }
}

spec fn is_bill_without(was: Bill, now: Bill, question: Number) -> Bool {
  now == Bill { ..was, amendments: now.amendments }
    and now.amendments == was.amendments.filter(amendment => amendment.number != question)
}
