// What each sitting published: its votes, the resulting laws and the government's fate.
import json { Json }
import server/http { Request, SignedIn }
import server/verbs { Verbs }
import ./access { Viewer }
import ./chamber { Chamber }
import ./deal { JudgedPromise, Verdict }
import ./division { Division, Vote }
import ./division_view { DivisionView, Tally }
import ./house { Day }
import ./paper { Change, Number }
import ./policy { Clause }
import ./sitting { Outcome, Sitting, TakenAmendment, TakenBill }
import ./state { State, contents, database }

pub fn add_routes(edit router: http.Router<Text>) {
  router.read("GET /chambers/:id/sittings/:day", show_sitting)
  router.read("GET /chambers/:id/votes/:number", show_vote)
}

type Result = carried | defeated | fell | emptied

data AmendmentView is Json {
  number: Number,
  mover: Text,
  change: Change,
  result: Result,
  tally: Tally?,
  fell_after: Number?,
}

data BillView is Json {
  number: Number,
  mover: Text,
  title: Text,
  as_tabled: List<Clause>,
  amendments: List<AmendmentView>,
  as_amended: List<Clause>,
  result: Result,
  tally: Tally?,
}

data ConfidenceView is Json {
  number: Number,
  government: Text,
  tally: Tally,
  survived: Bool,
  successor: Text?,
  partners: List<Text>,
}

data PromiseView is Json { by: Text, to: Text, question: Number, vote: Vote, verdict: Verdict }

pub data SittingView is Json {
  day: Day,
  bills: List<BillView>,
  confidence: ConfidenceView,
  laws: List<Clause>,
  promises: List<PromiseView>,
}

table result_of(outcome: Outcome) -> Result {
  :voted(_) => if outcome.is_carried() { :carried } else { :defeated }
  :fell(_)  => :fell
  :emptied  => :emptied
}

fn tally_of(outcome: Outcome) -> Tally? {
  if outcome is :voted(count) { division_view.tally(count) } else { none }
}

fn amendment_view(taken: TakenAmendment, chamber: Chamber) -> AmendmentView {
  AmendmentView {
    number: taken.amendment.number,
    mover: chamber.party_name(taken.amendment.mover),
    change: taken.amendment.change,
    result: result_of(taken.outcome),
    tally: tally_of(taken.outcome),
    fell_after: if taken.outcome is :fell(earlier) { earlier } else { none },
  }
}

fn bill_view(taken: TakenBill, chamber: Chamber) -> BillView {
  BillView {
    number: taken.bill.number,
    mover: chamber.party_name(taken.bill.mover),
    title: taken.bill.title,
    as_tabled: taken.bill.clauses,
    amendments: taken.amendments.map(amendment => amendment_view(amendment, chamber)),
    as_amended: taken.as_amended,
    result: result_of(taken.outcome),
    tally: tally_of(taken.outcome),
  }
}

fn sitting_view(record: Sitting, chamber: Chamber) -> SittingView {
  SittingView {
    day: record.day,
    bills: record.bills.map(taken => bill_view(taken, chamber)),
    confidence: ConfidenceView {
      number: record.confidence_number,
      government: chamber.party_name(record.government),
      tally: division_view.tally(record.confidence),
      survived: record.successor is none,
      successor: record.successor.map(party => chamber.party_name(party)),
      partners: record.partners.map(party => chamber.party_name(party)),
    },
    laws: record.laws,
    promises: record.promises.map(judged => PromiseView {
      by: chamber.party_name(judged.promise.by),
      to: chamber.party_name(judged.promise.to),
      question: judged.promise.question,
      vote: judged.promise.vote,
      verdict: judged.verdict,
    }),
  }
}

fn show_sitting(caller: SignedIn<Text>, request: Request, id: Str, day: Day) -> SittingView {
  database.read(request, state => day_view(state, access.viewer_for(state, caller, id), day))
}

pub fn day_view(state: State, viewer: Viewer, day: Day) -> SittingView {
  claim if succeeds {
    contents(state.sittings.row((viewer.chamber_id(), Int(day)))) is some(record)
      and reports_night(result, record, viewer.chamber)
  }

  sitting_view(viewer.sitting(state, day), viewer.chamber)
}

// A reader is told who moved what, and what the sitting decided, with nothing left out. These take
// each view apart, so that a new field won't compile until it's listed.
spec fn reports_night(view: SittingView, record: Sitting, chamber: Chamber) -> Bool {
  SittingView { day, bills, confidence, laws, promises } = view
  day == record.day
    and laws == record.laws
    and reports_confidence(confidence, record, chamber)
    and bills.size == record.bills.size
    and (every at, taken in record.bills { reports_bill(bills[at], taken, chamber) })
    and promises.size == record.promises.size
    and every at, judged in record.promises { reports_promise(promises[at], judged, chamber) }
}

spec fn reports_confidence(view: ConfidenceView, record: Sitting, chamber: Chamber) -> Bool {
  ConfidenceView { number, government, tally, survived, successor, partners } = view
  number == record.confidence_number
    and chamber.names(record.government, government)
    and tally.totals(record.confidence)
    and partners.size == record.partners.size
    and (every at, party in record.partners { chamber.names(party, partners[at]) })
    and match record.successor {
      none => survived and successor is none
      some(party) => not survived and successor is some(name) and chamber.names(party, name)
    }
}

spec fn reports_bill(view: BillView, taken: TakenBill, chamber: Chamber) -> Bool {
  BillView { number, mover, title, as_tabled, amendments, as_amended, result: said, tally } = view
  number == taken.bill.number
    and chamber.names(taken.bill.mover, mover)
    and title == taken.bill.title
    and as_tabled == taken.bill.clauses
    and as_amended == taken.as_amended
    and reports_outcome(said, tally, taken.outcome)
    and amendments.size == taken.amendments.size
    and every at, done in taken.amendments { reports_amendment(amendments[at], done, chamber) }
}

spec fn reports_amendment(view: AmendmentView, taken: TakenAmendment, chamber: Chamber) -> Bool {
  AmendmentView { number, mover, change, result: said, tally, fell_after } = view
  number == taken.amendment.number
    and chamber.names(taken.amendment.mover, mover)
    and change == taken.amendment.change
    and reports_outcome(said, tally, taken.outcome)
    and if taken.outcome is :fell(earlier) { fell_after == earlier } else { fell_after is none }
}

spec fn reports_promise(view: PromiseView, judged: JudgedPromise, chamber: Chamber) -> Bool {
  PromiseView { by, to, question, vote, verdict } = view
  chamber.names(judged.promise.by, by)
    and chamber.names(judged.promise.to, to)
    and question == judged.promise.question
    and vote == judged.promise.vote
    and verdict == judged.verdict
}

spec fn reports_outcome(said: Result, tally: Tally?, outcome: Outcome) -> Bool {
  match outcome {
    :voted(count) => tally is some(shown)
      and shown.totals(count)
      and if shown.ayes > shown.noes { said is :carried } else { said is :defeated }
    :fell(_) => said is :fell and tally is none
    :emptied => said is :emptied and tally is none
  }
}

fn show_vote(caller: SignedIn<Text>, request: Request, id: Str, number: Number) -> DivisionView {
  database.read(request, state => vote_view(state, access.viewer_for(state, caller, id), number))
}

// The names come from today's house, which is safe because `State.rules` keeps members in their
// seats.
pub fn vote_view(state: State, viewer: Viewer, number: Number) -> DivisionView {
  claim if succeeds {
    contents(state.houses.row(viewer.chamber_id())) is some(elected) and any count: Division {
      state.has_published(viewer.chamber_id(), number, count)
        and division_view.shows(result, count, elected.members, viewer.chamber)
    }
  }

  count = viewer.division(state, number)
  division_view.in_full(count, viewer.house(state).members, viewer.chamber)
}
