// The day's business: tabling bills and amendments, withdrawing them, and the speaker's rulings.
import format
import json { Json }
import server/http { Created, Reply, Request, Response, SignedIn }
import server/verbs { Verbs }
import ./access { Viewer }
import ./chamber { Chamber }
import ./division { Whip }
import ./house { Day }
import ./names { NewName }
import ./orders { Motion, Orders }
import ./paper { Bill, Change, Draft, Number }
import ./policy { Clause }
import ./state { State, contents, database }

pub fn add_routes(edit router: http.Router<Text>) {
  router.read("GET /chambers/:id/paper", show)
  router.write("POST /chambers/:id/bills", table_bill)
  router.write("POST /chambers/:id/amendments", table_amendment)
  router.write("DELETE /chambers/:id/questions/:number", delete_question)
}

data QuestionView is Json { number: Number, mover: Text, your_whip: Whip?, breaks_promise: Bool? }
data AmendmentView is Json { question: format.Flat<QuestionView>, change: Change }

data BillView is Json {
  question: format.Flat<QuestionView>,
  title: Text,
  clauses: List<Clause>,
  amendments: List<AmendmentView>,
}

pub data PaperView is Json { day: Day, bills: List<BillView>, confidence: QuestionView }

fn question_view(viewer: Viewer, own: Orders, number: Number, motion: Motion) -> QuestionView {
  your_whip = viewer.own_party().map(party => own.whip(party, number, motion))
  breaks_promise = viewer.own_party().map(party => own.breaks_promise(party, number, motion))
  QuestionView {
    number,
    mover: viewer.chamber.party_name(motion.mover()),
    your_whip,
    breaks_promise,
  }
}

fn show(caller: SignedIn<Text>, request: Request, id: Str) -> PaperView {
  database.read(request, state => paper_view(state, access.viewer_for(state, caller, id)))
}

pub fn paper_view(state: State, viewer: Viewer) -> PaperView {
  claim if succeeds { lists_business(result, state, viewer) }

  (tonight, own) = (viewer.paper(state), viewer.own_orders(state))
  bills = tonight.bills.map(bill => BillView {
    question: format.Flat(question_view(viewer, own, bill.number, :business(bill.mover))),
    title: bill.title,
    clauses: bill.clauses,
    amendments: bill.amendments.map(amendment => AmendmentView {
      question: format.Flat(
        question_view(viewer, own, amendment.number, :business(amendment.mover))
      ),
      change: amendment.change,
    }),
  })

  confidence =
    question_view(viewer, own, tonight.confidence, Motion.of_confidence(viewer.house(state)))
  PaperView { day: tonight.day, bills, confidence }
}

// Each of tonight's questions is shown with its own mover and words.
spec fn lists_business(view: PaperView, state: State, viewer: Viewer) -> Bool {
  tonight = contents(state.papers.row(viewer.chamber_id())) else return false
  elected = contents(state.houses.row(viewer.chamber_id())) else return false
  view.day == tonight.day
    and view.confidence.number == tonight.confidence
    and viewer.chamber.names(elected.government, view.confidence.mover)
    and view.bills.size == tonight.bills.size
    and every at, bill in tonight.bills { lists_bill(view.bills[at], bill, viewer.chamber) }
}

spec fn lists_bill(view: BillView, bill: Bill, chamber: Chamber) -> Bool {
  view.question.value.number == bill.number
    and chamber.names(bill.mover, view.question.value.mover)
    and view.title == bill.title
    and view.clauses == bill.clauses
    and view.amendments.size == bill.amendments.size
    and every at, amendment in bill.amendments {
      shown = view.amendments[at]
      shown.question.value.number == amendment.number
        and chamber.names(amendment.mover, shown.question.value.mover)
        and shown.change == amendment.change
    }
}

pub data NewBill is Json { title: NewName, clauses: Draft }
data Tabled is Json { number: Number }

fn table_bill(caller: SignedIn<Text>, request: Request, id: Str, new: NewBill) -> Response {
  database.write(request, caller, (state, tx) => {
    add_bill(edit state, access.writer_for(state, tx, id), new)
  })
}

pub fn add_bill(edit state: State, viewer: Viewer, new: NewBill) -> Response {
  claim if succeeds {
    contents(state.papers.row(viewer.chamber_id())) is some(saved)
      and saved.bills.last() is some(bill)
      and viewer.own_party() == bill.mover
      and bill.title == new.title
      and bill.clauses == new.clauses
  }

  mover = viewer.party()
  var tonight = viewer.paper(state)
  number = tonight.table_bill(mover, new.title, new.clauses)
  state.save_paper(viewer.chamber_id(), tonight)
  Created(Tabled { number }).respond()
}

pub data NewAmendment is Json { bill: Number, change: Change }

fn table_amendment(
  caller: SignedIn<Text>,
  request: Request,
  id: Str,
  new: NewAmendment,
) -> Response {
  database.write(request, caller, (state, tx) => {
    add_amendment(edit state, access.writer_for(state, tx, id), new)
  })
}

pub fn add_amendment(edit state: State, viewer: Viewer, new: NewAmendment) -> Response {
  claim if succeeds {
    contents(state.papers.row(viewer.chamber_id())) is some(saved) and any bill in saved.bills {
      bill.number == new.bill
        and bill.amendments.last() is some(amendment)
        and viewer.own_party() == amendment.mover
        and amendment.change == new.change
    }
  }

  mover = viewer.party()
  var tonight = viewer.paper(state)
  number = tonight.table_amendment(mover, new.bill, new.change)
  state.save_paper(viewer.chamber_id(), tonight)
  Created(Tabled { number }).respond()
}

fn delete_question(caller: SignedIn<Text>, request: Request, id: Str, number: Number) -> Response {
  database.write(request, caller, (state, tx) => {
    remove_question(edit state, access.writer_for(state, tx, id), number)
  })
}

// This is a withdrawal if a leader asks for it, and a ruling if the speaker does.
pub fn remove_question(edit state: State, viewer: Viewer, number: Number) -> Response {
  claim if fails { identical(state, old state) }
  claim if contents((old state).papers.row(viewer.chamber_id())) is some(tabled) {
    (if viewer.own_party() is some(party) { succeeds == paper.may_withdraw(tabled, party, number) })
      and if succeeds {
        contents(state.papers.row(viewer.chamber_id())) is some(saved)
          and paper.is_without(tabled, saved, number)
          and not saved.has(number)
      }
  }

  claim if viewer.own_party() is some(party)
      and contents((old state).papers.row(viewer.chamber_id())) is some(tabled)
      and contents(state.papers.row(viewer.chamber_id())) is some(saved) {
    state.has_broken_by_withdrawal(viewer.chamber_id(), party, tabled, saved)
  }

  was = viewer.paper(state)
  var tonight = copy was
  match viewer.own_party() {
    some(party) => tonight.withdraw(party, number)
    none => tonight.remove(number)
  }

  state.lift_void_whips(viewer.chamber_id(), tonight)
  viewer.update_deals(edit state, was, tonight)
  state.save_paper(viewer.chamber_id(), tonight)
  http.empty(204)
}
