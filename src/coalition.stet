// Who is in office after the vote of confidence. Throughout, `accepted` is the day's accepted
// invitations, and `whips` has each party's whip on that vote.
import ./division { Whip }
import ./house { House, PartyId }
import ./invitation { Invitation }
import ./procedure { contest }

pub data Coalition { leader: PartyId, partners: List<PartyId> }

// The partners of a government that has survived, in the order that they joined the chamber.
pub fn loyal_partners(house: House, accepted: [Invitation], whips: [Whip]) -> List<PartyId> {
  require whips.size == house.parties.size

  claim contest(house, accepted, whips).leaves_in_office(result)

  other_parties(house).filter(party => {
    is_allied = house.partners.has(party) or has_agreed(accepted, house.government, party)
    is_allied and whips[party] is :aye
  })
}

// Who takes office from a government that has fallen.
pub fn successor(house: House, accepted: [Invitation], whips: [Whip]) -> Coalition {
  require whips.size == house.parties.size

  claim contest(house, accepted, whips).is_won_by(result.leader, result.partners)
  claim result.leader != house.government and result.leader < house.parties.size

  formed =
    other_parties(house).filter(party => not followers(house, accepted, whips, party).is_empty())
  leader = formed.max_by(party => rank(house, accepted, whips, party))
    else return Coalition { leader: house.next_in_line(), partners: [] }
  Coalition { leader, partners: followers(house, accepted, whips, leader) }
}

// Those who accepted this challenger's invitation and kept their promise. It has none unless its
// own whip was `no` too.
fn followers(
  house: House,
  accepted: [Invitation],
  whips: [Whip],
  leader: PartyId,
) -> List<PartyId> {
  require whips.size == house.parties.size and leader != house.government

  claim result.strictly_sorted((first, second) => first < second)
  claim every party: PartyId {
    result.has(party) == contest(house, accepted, whips).follows(leader, party)
  }

  if whips[leader] is not :no { return [] }
  other_parties(house).filter(party => has_agreed(accepted, leader, party) and whips[party] is :no)
}

// The most seats win, then the larger challenger, and then the one that joined first.
fn rank(house: House, accepted: [Invitation], whips: [Whip], leader: PartyId) -> (Int, Int, Int) {
  claim result.0 == contest(house, accepted, whips).seats_behind(leader)
  claim result.1 == contest(house, accepted, whips).own_seats(leader) and result.2 == -leader

  partners = followers(house, accepted, whips, leader)
  seats = house.members.count(member => member.party == leader or partners.has(member.party))
  (seats, house.seats(leader), -leader)
}

// Every party but the governing one.
fn other_parties(house: House) -> List<PartyId> {
  claim result.strictly_sorted((first, second) => first < second)
  claim every party: PartyId {
    result.has(party) == (party < house.parties.size and party != house.government)
  }

  List<PartyId>
    .filled_by(house.parties.size, party => party)
    .filter(party => party != house.government)
}

fn has_agreed(accepted: [Invitation], leader: PartyId, party: PartyId) -> Bool {
  accepted.any(sent => sent.from == leader and sent.to == party)
}
