// What each leader has told their members to do tonight, and promised other leaders.
import ./deal { Promise }
import ./division { Whip }
import ./house { House, PartyId }
import ./invitation { Invitation }
import ./paper { Number }
import ./procedure

pub data Orders {
  whips: Map<(PartyId, Number), Whip> = Map(),
  promises: List<Promise> = [],        // those of accepted deals
  invitations: List<Invitation> = [],  // those that were accepted, oldest first
}

// Who puts a question to the house. Business is a bill or an amendment.
pub type Motion =
  | business(mover: PartyId)
  | confidence(government: PartyId, partners: List<PartyId>)

pub fn Motion.of_confidence(house: House) -> Motion {
  :confidence(house.government, house.partners)
}

pub table Motion.mover(self) -> PartyId { :business(party) or :confidence(party, _) => party }

// A leader who has given no whip keeps their first promise on the question. With no promise either,
// they're for their own motion, and otherwise allow a free vote, unless they've taken a side on
// confidence.
pub fn Orders.whip(self, party: PartyId, question: Number, motion: Motion) -> Whip {
  claim if @whips.get((party, question)) is some(told) { result == told }
  claim result == procedure.whip_for(self, party, question, motion)

  if @whips.get((party, question)) is some(told) { return told }
  promised = @promises.first_where(promise => promise.by == party and promise.question == question)
  if promised is some(promise) { return promise.vote.as_whip() }
  if party == motion.mover() { return :aye }

  :confidence(government, partners) = motion else return :free
  if @invitations.first_where(sent => sent.to == party) is some(accepted) {
    return accepted.promise(government, question).vote.as_whip()
  }

  is_challenger = @invitations.any(sent => sent.from == party)
  if is_challenger { :no } else if partners.has(party) { :aye } else { :free }
}

// Every promise about tonight, in the order that they're published.
pub fn Orders.all_promises(self, government: PartyId, confidence: Number) -> List<Promise> {
  @promises + @invitations.map(accepted => accepted.promise(government, confidence))
}

pub fn Orders.breaks_promise(self, party: PartyId, question: Number, motion: Motion) -> Bool {
  given = @whip(party, question, motion)
  made = if motion is :confidence(government, _) {
    @all_promises(government, question)
  } else {
    @promises
  }

  made.any(
    promise => promise.by == party
      and promise.question == question
      and not promise.is_kept_by(given)
  )
}
