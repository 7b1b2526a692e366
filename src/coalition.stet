// Who is in office after the vote of confidence. Throughout, `accepted` is the day's accepted
// invitations, and `whips` has each party's whip on that vote.
import ./division { Whip }
import ./house { House, PartyId }
import ./invitation { Invitation }

pub data Coalition { leader: PartyId, partners: List<PartyId> }

// The partners of a government that has survived, in the order that they joined the chamber.
pub fn loyal_partners(house: House, accepted: [Invitation], whips: [Whip]) -> List<PartyId> {
  other_parties(house).filter(party => {
    is_allied = house.partners.has(party) or has_agreed(accepted, house.government, party)
    is_allied and whips[party] is :aye
  })
}

// Who takes office from a government that has fallen.
pub fn successor(house: House, accepted: [Invitation], whips: [Whip]) -> Coalition {
  formed = other_parties(house)
    .map(leader => Coalition { leader, partners: followers(house, accepted, whips, leader) })
    .filter(bid => whips[bid.leader] is :no and not bid.partners.is_empty())
  formed.max_by(bid => bid.rank(house))
    else Coalition { leader: house.next_in_line(), partners: [] }
}

// Those who accepted this challenger's invitation, and kept their promise.
fn followers(
  house: House,
  accepted: [Invitation],
  whips: [Whip],
  leader: PartyId,
) -> List<PartyId> {
  other_parties(house).filter(party => has_agreed(accepted, leader, party) and whips[party] is :no)
}

// The most seats win, then the larger challenger, and then the one that joined first.
fn Coalition.rank(self, house: House) -> (Int, Int, Int) {
  seats = house.members.count(member => member.party == @leader or @partners.has(member.party))
  (seats, house.seats(@leader), -@leader)
}

// Every party but the governing one.
fn other_parties(house: House) -> List<PartyId> {
  List<PartyId>
    .filled_by(house.parties.size, party => party)
    .filter(party => party != house.government)
}

fn has_agreed(accepted: [Invitation], leader: PartyId, party: PartyId) -> Bool {
  accepted.any(sent => sent.from == leader and sent.to == party)
}
