// What each leader has told their members to do tonight, and promised other leaders.
import ./deal { Promise }
import ./division { Whip }
import ./house { PartyId }
import ./paper { Number }
import ./procedure

pub data Orders { whips: Map<(PartyId, Number), Whip> = Map(), promises: List<Promise> = [] }

// A leader who has given no whip keeps their first promise on the question. With no promise either,
// they're for their own motion, and otherwise allow a free vote. The government is the mover of the
// vote of confidence.
pub fn Orders.whip(self, party: PartyId, question: Number, mover: PartyId) -> Whip {
  claim if @whips.get((party, question)) is some(told) { result == told }
  claim result == procedure.whip_for(self, party, question, mover)

  if @whips.get((party, question)) is some(told) { return told }
  promised = @promises.first_where(promise => promise.by == party and promise.question == question)
  if promised is some(promise) { return promise.vote.as_whip() }
  if party == mover { :aye } else { :free }
}

pub fn Orders.breaks_promise(self, party: PartyId, question: Number, mover: PartyId) -> Bool {
  given = @whip(party, question, mover)
  @promises.any(
    promise => promise.by == party
      and promise.question == question
      and not promise.is_kept_by(given)
  )
}
