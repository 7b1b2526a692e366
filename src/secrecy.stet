// Proves that a chamber's replies give away no secrets. None of this code runs.
import error
import server/http { Response, SignedIn }
import server/saved_state { Tx }
import server/store
import ./access { Viewer }
import ./chamber_routes
import ./deal_routes { Offer }
import ./division { Whip }
import ./house { Day }
import ./house_routes
import ./invitation_routes { NewInvitation }
import ./paper { Number }
import ./paper_routes { NewAmendment, NewBill }
import ./record_routes
import ./state { State, WhipKey, contents }
import ./whip_routes

// `stet prove` refuses a route that isn't in this table. If it reads a whip, a deal or an
// invitation, give it a case of Read or Write, and keep its handler to one call.
pub table coverage(route: Str) -> Coverage {
  "GET /chambers/:id"                         => :by_read
  "GET /chambers/:id/members"                 => :by_read
  "GET /chambers/:id/standings"               => :by_read
  "GET /chambers/:id/paper"                   => :by_read
  "GET /chambers/:id/deals"                   => :by_read
  "GET /chambers/:id/invitations"             => :by_read
  "GET /chambers/:id/questions/:number/forecast" => :by_read
  "GET /chambers/:id/sittings/:day"           => :by_read
  "GET /chambers/:id/votes/:number"           => :by_read
  "PUT /chambers/:id/questions/:number/whip"  => :by_write
  "POST /chambers/:id/deals"                  => :by_write
  "POST /chambers/:id/deals/:deal/acceptance" => :by_write
  "DELETE /chambers/:id/deals/:deal"          => :by_write
  "POST /chambers/:id/invitations"            => :by_write
  "POST /chambers/:id/invitations/:invitation/acceptance" => :by_write
  "DELETE /chambers/:id/invitations/:invitation" => :by_write
  "POST /chambers/:id/bills"                  => :by_write
  "POST /chambers/:id/amendments"             => :by_write
  "DELETE /chambers/:id/questions/:number"    => :by_write
  "POST /join"                                => :only_tested
  "POST /login"                               => :only_tested
  "POST /logout"                              => :only_tested
  "DELETE /me"                                => :only_tested
  "GET /healthz"                              => :only_tested
  "GET /clauses"                              => :only_tested
  "GET /chambers"                             => :only_tested
  "POST /chambers"                            => :only_tested
  "DELETE /chambers/:id"                      => :only_tested
  "POST /parties"                             => :only_tested
  "POST /chambers/:id/removals"               => :only_tested
  "POST /chambers/:id/opening"                => :only_tested
  "POST /chambers/:id/sittings"               => :only_tested
  "PUT /chambers/:id/next-sitting"            => :only_tested
  else                                        => :forgotten
}

pub type Coverage = by_read | by_write | only_tested | forgotten

// Every GET under /chambers/:id.
pub type Read =
  | chamber
  | members
  | standings
  | paper
  | deals
  | invitations
  | forecast(Number)
  | sitting(Day)
  | vote(Number)

fn read_reply(state: State, viewer: Viewer, asked: Read) -> Response {
  match asked {
    :chamber => http.json_of(200, chamber_routes.view(viewer))
    :members => http.json_of(200, house_routes.members_view(state, viewer))
    :standings => http.json_of(200, house_routes.standings_view(state, viewer))
    :paper => http.json_of(200, paper_routes.paper_view(state, viewer))
    :deals => http.json_of(200, deal_routes.deals_view(state, viewer))
    :invitations => http.json_of(200, invitation_routes.invitations_view(state, viewer))
    :forecast(number) => http.json_of(200, whip_routes.forecast(state, viewer, number))
    :sitting(day) => http.json_of(200, record_routes.day_view(state, viewer, day))
    :vote(number) => http.json_of(200, record_routes.vote_view(state, viewer, number))
  }
}

// Every write by a leader in session, and the speaker's rulings. The id with an offer or an
// invitation is the new row's.
pub type Write =
  | whip(Number, Whip)
  | offer(id: Text, Offer)
  | offer_acceptance(id: Text)
  | offer_called_off(id: Text)
  | invitation(id: Text, NewInvitation)
  | invitation_acceptance(id: Text)
  | invitation_called_off(id: Text)
  | bill(NewBill)
  | amendment(NewAmendment)
  | withdrawal_or_ruling(Number)

fn write_reply(edit state: State, viewer: Viewer, sent: Write) -> Response {
  match sent {
    :whip(number, whip) => whip_routes.give_whip(edit state, viewer, number, whip)
    :offer(id, new) => deal_routes.make_offer(edit state, viewer, id, new)
    :offer_acceptance(id) => deal_routes.accept_offer(edit state, viewer, id)
    :offer_called_off(id) => deal_routes.end_offer(edit state, viewer, id)
    :invitation(id, new) => invitation_routes.send_invitation(edit state, viewer, id, new)
    :invitation_acceptance(id) => invitation_routes.accept_invitation(edit state, viewer, id)
    :invitation_called_off(id) => invitation_routes.end_invitation(edit state, viewer, id)
    :bill(new) => paper_routes.add_bill(edit state, viewer, new)
    :amendment(new) => paper_routes.add_amendment(edit state, viewer, new)
    :withdrawal_or_ruling(number) => paper_routes.remove_question(edit state, viewer, number)
  }
}

type Outcome<T> = replied(T) | refused(error.Error)

fn outcome<T>(attempt: fn() -> T fails error.Error) -> Outcome<T> {
  :replied(attempt() catch refusal { return :refused(refusal) })
}

// This doesn't call `role_of`, or a mistake there would change the rule along with the code.
spec fn leads(state: State, id: Text, party: Int, account: Text) -> Bool {
  contents(state.chambers.row(id)) is some(class)
    and class.leaders.get(party) is some(leader)
    and leader.account == some(account)
}

spec fn is_party_to(state: State, key: (Text, Text), account: Text) -> Bool {
  contents(state.deals.row(key)) is some(found)
    and (leads(state, key.0, found.offered.by, account)
      or leads(state, key.0, found.asked.by, account))
}

spec fn is_host_or_guest(state: State, key: (Text, Text), account: Text) -> Bool {
  contents(state.invitations.row(key)) is some(found)
    and (leads(state, key.0, found.from, account) or leads(state, key.0, found.to, account))
}

// The two states differ only in whips, deals and invitations that aren't this person's.
pub spec fn look_alike(a: State, b: State, account: Text) -> Bool {
  identical(a.chambers, b.chambers)
    and identical(a.houses, b.houses)
    and identical(a.papers, b.papers)
    and identical(a.sittings, b.sittings)
    and (every key: WhipKey {
      if leads(a, key.0, key.1, account) { identical(a.whips.row(key), b.whips.row(key)) }
    })
    and (every key: (Text, Text) {
      if is_party_to(a, key, account) or is_party_to(b, key, account) {
        identical(a.deals.row(key), b.deals.row(key))
      }
    })
    and every key: (Text, Text) {
      if is_host_or_guest(a, key, account) or is_host_or_guest(b, key, account) {
        identical(a.invitations.row(key), b.invitations.row(key))
      }
    }
}

// Whatever the rivals' secrets are, a read gets the same reply. `fails nothing` makes sure
// that refusals are caught and compared too.
pub fn secrets_change_no_read(
  a: State,
  b: State,
  caller: SignedIn<Text>,
  id: Str,
  asked: Read,
) -> ProofOnly<Bool> fails nothing {
  proved require look_alike(a, b, caller.id)

  claim result

  (found_a, found_b) = (
    outcome(() => access.viewer_for(a, caller, id)),
    outcome(() => access.viewer_for(b, caller, id)),
  )
  :replied(viewer) = found_a else return proof_only(identical(found_a, found_b))
  proof access.same_secrets(viewer, a, b)
  (first, second) =
    (outcome(() => read_reply(a, viewer, asked)), outcome(() => read_reply(b, viewer, asked)))
  proof_only(identical(found_a, found_b) and identical(first, second))
}

// So does a write. The two states still look alike afterward, so no later read tells them apart.
pub fn secrets_change_no_write(
  edit a: State,
  edit b: State,
  tx: Tx,
  id: Str,
  sent: Write,
) -> ProofOnly<Bool> fails nothing {
  proved require look_alike(a, b, tx.user_id)

  claim result

  found_a = outcome(() => access.writer_for(a, tx, id))
  found_b = outcome(() => access.writer_for(b, tx, id))
  :replied(viewer) = found_a else return proof_only(identical(found_a, found_b))

  // The caller's own whips, deals and invitations are the same in both states. So a move that reads
  // no other secrets acts alike in both, and needs no step below.
  proof access.same_secrets(viewer, a, b)
  first = outcome(() => write_reply(edit a, viewer, sent))
  second = outcome(() => write_reply(edit b, viewer, sent))

  // A withdrawal or a ruling also goes through other parties' deals, which differ between the
  // states. Any new move that edits rows which its caller can't see needs steps like these.
  prove if sent is :withdrawal_or_ruling(_) { look_alike(a, b, tx.user_id) } by {
    // Only the paper decides whether it's refused and which questions go, and that's public.
    prove identical(first, second) and identical(a.papers, b.papers)

    // It makes the caller a party to no more deals, so only those that they were in matter.
    prove every key: (Text, Text) {
      (if is_party_to(a, key, tx.user_id) { is_party_to(old a, key, tx.user_id) })
        and if is_party_to(b, key, tx.user_id) { is_party_to(old b, key, tx.user_id) }
    }

    // A deal's fate doesn't depend on the others, so one that both states had is left with the same
    // contents and owner in both.
    prove every key: (Text, Text) {
      if identical((old a).deals.row(key), (old b).deals.row(key)) {
        contents(a.deals.row(key)) == contents(b.deals.row(key))
          and a.deals.row(key)?.owner == b.deals.row(key)?.owner
      }
    }

    // Those two are all that a Private row has, and `look_alike` compares whole rows.
    prove every key: (Text, Text) {
      if identical((old a).deals.row(key), (old b).deals.row(key)) {
        identical(a.deals.row(key), b.deals.row(key))
      }
    }
  }

  // The other moves are read from their own code.
  prove look_alike(a, b, tx.user_id) by { cases sent }

  // A reply may read the caller's secrets after the move, as a whip's forecast does.
  proof access.same_secrets(viewer, a, b)
  prove identical(first, second) by { cases sent }
  proof_only(
    identical(found_a, found_b) and identical(first, second) and look_alike(a, b, tx.user_id)
  )
}

// A whip, a deal or an invitation changes nothing that a bystander can see, so no secret is copied
// to a public row.
pub fn secret_write_leaves_no_trace(
  edit state: State,
  tx: Tx,
  id: Str,
  sent: Write,
  other: Text,
) -> ProofOnly<Bool> fails nothing {
  proved require other != tx.user_id and is_hidden_from(state, id, sent, other)

  claim result

  viewer = access.writer_for(state, tx, id) catch _ { return proof_only(true) }
  _ = write_reply(edit state, viewer, sent) catch _ {}

  // Every move is made in the chamber that was asked for, and leaves each party with its leader.
  prove viewer.chamber_id() == id and identical(state.chambers, (old state).chambers)

  // Who sees a deal or an invitation depends on what's in its row, so a move that saves one needs a
  // step. A whip needs none, since its key says whose it is, and nor does removing a row.
  prove if sent is :offer(row, _) | :offer_acceptance(row) {
    key = (id, row)
    is_seen = is_party_to(old state, key, other) or is_party_to(state, key, other)
    is_unseen_change((old state).deals, state.deals, key, is_seen)
  } by {
    cases sent
  }

  prove if sent is :invitation(row, _) | :invitation_acceptance(row) {
    key = (id, row)
    is_seen = is_host_or_guest(old state, key, other) or is_host_or_guest(state, key, other)
    is_unseen_change((old state).invitations, state.invitations, key, is_seen)
  } by {
    cases sent
  }

  // The rest is read from each move's own code.
  prove look_alike(old state, state, other) by { cases sent }
  proof_only(look_alike(old state, state, other))
}

// Either the move was refused, or it changed just one row, which the bystander never sees.
spec fn is_unseen_change<T: store.Row + Copy + Owned>(
  was: store.Table<(Text, Text), T>,
  now: store.Table<(Text, Text), T>,
  key: (Text, Text),
  is_seen: Bool,
) -> Bool {
  identical(now, was) or (now.differs_only_at(was, key) and not is_seen)
}

// Whether the move has to be kept from `other`. A new secret move says here who may know of it.
spec fn is_hidden_from(state: State, id: Text, sent: Write, other: Text) -> Bool {
  match sent {
    :whip(_, _) => true
    :offer(_, new) => names_someone_else(state, id, new.party, other)
    :offer_acceptance(deal) | :offer_called_off(deal) => not is_party_to(state, (id, deal), other)
    :invitation(_, new) => names_someone_else(state, id, new.party, other)
    :invitation_acceptance(asked) | :invitation_called_off(asked) =>
      not is_host_or_guest(state, (id, asked), other)
    :bill(_) | :amendment(_) | :withdrawal_or_ruling(_) => false
  }
}

spec fn names_someone_else(state: State, id: Text, name: Text, other: Text) -> Bool {
  contents(state.chambers.row(id)) is some(class)
    and class.party_named(name) is some(partner)
    and not leads(state, id, partner, other)
}

// Someone with no place in a chamber is told just what they would be if it didn't exist.
pub fn outsiders_are_not_admitted(
  state: State,
  caller: SignedIn<Text>,
  tx: Tx,
  id: Str,
) -> ProofOnly<Bool> fails nothing {
  proved require is_outsider(state, id, caller.id) and is_outsider(state, id, tx.user_id)

  claim result

  not_found = error.not_found()
  :refused(to_read) =
    outcome(() => access.viewer_for(state, caller, id)) else return proof_only(false)
  :refused(to_write) = outcome(() => access.writer_for(state, tx, id)) else return proof_only(false)
  proof_only(identical(to_read, not_found) and identical(to_write, not_found))
}

pub spec fn is_outsider(state: State, id: Text, account: Text) -> Bool {
  class = contents(state.chambers.row(id)) else return true
  class.speaker != account and every leader in class.leaders { leader.account != some(account) }
}
