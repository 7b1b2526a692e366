// Who is in office after the vote of confidence. Throughout, `accepted` is the day's accepted
// invitations, and `whips` has each party's whip on that vote.
import ./division { Whip }
import ./house { House, PartyId }
import ./invitation { Invitation }

// The partners of a government that has survived, in the order that they joined the chamber.
pub fn loyal_partners(house: House, accepted: [Invitation], whips: [Whip]) -> List<PartyId> {
  other_parties(house).filter(party => {
    is_allied = house.partners.has(party) or has_agreed(accepted, house.government, party)
    is_allied and whips[party] is :aye
  })
}

// Every party but the governing one.
fn other_parties(house: House) -> List<PartyId> {
  List<PartyId>
    .filled_by(house.parties.size, party => party)
    .filter(party => party != house.government)
}

fn has_agreed(accepted: [Invitation], leader: PartyId, party: PartyId) -> Bool {
  accepted.any(sent => sent.from == leader and sent.to == party)
}
