// One leader's request that another party govern under theirs.
import ./house { PartyId }

// It binds nobody until it's accepted.
pub data Invitation { from: PartyId, to: PartyId, is_accepted: Bool = false } where from != to

pub fn Invitation.involves(self, party: PartyId) -> Bool { party == @from or party == @to }

pub fn Invitation.is_accepted_by(self, party: PartyId) -> Bool { @is_accepted and @to == party }
