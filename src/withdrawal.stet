// What becomes of a deal when a mover withdraws a question, or the speaker rules one out.
// Throughout, `was` and `now` are the paper before and after that.
import ./chamber { Role }
import ./deal { Deal, Promise }
import ./house { PartyId }
import ./paper { Paper }

// Whether either of the deal's questions left the paper. Any other deal stays as it is.
pub fn affects(deal: Deal, was: Paper, now: Paper) -> Bool {
  loses_question(deal.offered, was, now) or loses_question(deal.asked, was, now)
}

// This is for a deal that's affected, and returns none if it ends. Only a ruling ends one that was
// accepted, or a mover could undo a rival's deal by withdrawing.
pub fn deal_after(deal: Deal, remover: Role, was: Paper, now: Paper) -> Deal? {
  claim if deal.is_accepted and remover is :leader(mover) {
    result is some(left)
      and left.is_accepted
      and left.offered == promise_after(deal.offered, mover, was, now)
      and left.asked == promise_after(deal.asked, mover, was, now)
  } else {
    result is none
  }

  :leader(mover) = remover else return none
  if not deal.is_accepted { return none }
  Deal {
    ..deal,
    offered: promise_after(deal.offered, mover, was, now),
    asked: promise_after(deal.asked, mover, was, now),
  }
}

// A withdrawal breaks the mover's own promises about what goes, and nobody else's.
fn promise_after(promise: Promise, mover: PartyId, was: Paper, now: Paper) -> Promise {
  if promise.by == mover and loses_question(promise, was, now) {
    Promise { ..promise, is_broken_by_withdrawal: true }
  } else {
    promise
  }
}

fn loses_question(promise: Promise, was: Paper, now: Paper) -> Bool {
  was.has(promise.question) and not now.has(promise.question)
}
