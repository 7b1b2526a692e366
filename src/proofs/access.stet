// Lemmas for secrecy.stet. Two lists in key order are the same if they have the same rows.
part of access

pub proof fn same_secrets(viewer: Viewer, a: State, b: State) {
  require viewer.has_same_secrets(a, b)

  claim if viewer.own_orders(a) returns x and viewer.own_orders(b) returns y { identical(x, y) }
  claim if viewer.own_deals(a) returns x and viewer.own_deals(b) returns y { identical(x, y) }
  claim if viewer.own_invitations(a) returns x and viewer.own_invitations(b) returns y {
    identical(x, y)
  }

  if viewer.own_party() is some(party) {
    same_deals(viewer, a, b, party)
    same_invitations(viewer, a, b, party)
    same_whips(viewer, a, b, party)
  }
}

proof fn same_deals(viewer: Viewer, a: State, b: State, party: PartyId) {
  require viewer.has_same_secrets(a, b) and viewer.own_party() == party

  claim if viewer.deals_of(a, party) returns x and viewer.deals_of(b, party) returns y {
    identical(x, y)
  }

  if viewer.deals_of(a, party) returns x and viewer.deals_of(b, party) returns y {
    same_members_sorted(x, y, (p, q) => p.0 < q.0)
  }
}

proof fn same_invitations(viewer: Viewer, a: State, b: State, party: PartyId) {
  require viewer.has_same_secrets(a, b) and viewer.own_party() == party

  claim if viewer.invitations_of(a, party) returns x and viewer.invitations_of(b, party) returns y {
    identical(x, y)
  }

  if viewer.invitations_of(a, party) returns x and viewer.invitations_of(b, party) returns y {
    same_members_sorted(x, y, (p, q) => p.0 < q.0)
  }
}

proof fn same_whips(viewer: Viewer, a: State, b: State, party: PartyId) {
  require viewer.has_same_secrets(a, b) and viewer.own_party() == party

  claim if viewer.whips_of(a, party) returns x and viewer.whips_of(b, party) returns y {
    identical(x, y)
  }

  if viewer.whips_of(a, party) returns x and viewer.whips_of(b, party) returns y {
    same_members_sorted(x, y, (p, q) => p.0 < q.0)
  }
}
