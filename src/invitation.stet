// One leader's request that another party govern under theirs.
import ./deal { Promise }
import ./house { PartyId }
import ./paper { Number }

// It binds nobody until it's accepted.
pub data Invitation { from: PartyId, to: PartyId, is_accepted: Bool = false } where from != to

pub fn Invitation.involves(self, party: PartyId) -> Bool { party == @from or party == @to }

pub fn Invitation.is_accepted_by(self, party: PartyId) -> Bool { @is_accepted and @to == party }

// What the invited leader promises by accepting. The inviter promises nothing.
pub fn Invitation.promise(self, government: PartyId, confidence: Number) -> Promise {
  Promise {
    by: @to,
    to: @from,
    question: confidence,
    vote: if @from == government { :aye } else { :no },
  }
}
