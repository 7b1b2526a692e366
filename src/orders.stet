// What each leader has told their members to do tonight.
import ./division { Whip }
import ./house { PartyId }
import ./paper { Number }

pub data Orders { whips: Map<(PartyId, Number), Whip> = Map() }

// A leader who has said nothing is for their own motion, and otherwise allows a free vote. The
// government is the mover of the vote of confidence.
pub fn Orders.whip(self, party: PartyId, question: Number, mover: PartyId) -> Whip {
  claim if @whips.get((party, question)) is some(told) { result == told }

  if @whips.get((party, question)) is some(told) { return told }
  if party == mover { :aye } else { :free }
}
