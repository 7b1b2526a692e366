// Who may do what. Handlers look inside rows only through these functions.
part proofs/access

import error
import server/http { SignedIn }
import server/private_rows { Private, Reader }
import server/saved_state { Tx }
import ./chamber { Chamber, Role }
import ./deal { Deal, Promise }
import ./division { Division, Whip }
import ./house { Day, House, PartyId }
import ./invitation { Invitation }
import ./orders { Orders }
import ./paper { Number, Paper }
import ./procedure
import ./sitting { Sitting }
import ./state { State, WhipKey, contents }
import ./withdrawal

// Someone who has a place in a chamber.
pub check Viewer { reader: Reader, role: Role, pub readonly chamber: Chamber }

// Someone else's chamber gets 404, as if it didn't exist.
pub fn viewer_for(state: State, caller: SignedIn<Text>, id: Str) -> Viewer {
  claim if succeeds { result.chamber.role_of(caller.id) == result.role }

  admit(state, caller.id, id)
}

// Use this inside a change, so that it's about the same person as the rules are.
pub fn writer_for(state: State, tx: Tx, id: Str) -> Viewer {
  claim if succeeds { result.chamber.role_of(tx.user_id) == result.role }

  admit(state, tx.user_id, id)
}

fn admit(state: State, account: Str, id: Str) -> Viewer {
  reader = private_rows.read_as(id)
  found = read_row(reader, error.found(state.chambers.get(id)))
  Viewer { reader, role: error.found(found.role_of(account)), chamber: found }
}

// A viewer has the chamber that's saved under the id that they asked for. As a claim of
// `writer_for` itself, this gets in the way of proving `State.rules`.
pub proof fn admits_to_saved_chamber(state: State, caller: SignedIn<Text>, tx: Tx, id: Str) {
  claim if viewer_for(state, caller, id) returns viewer { viewer.is_in(state, id) }
  claim if writer_for(state, tx, id) returns viewer { viewer.is_in(state, id) }
}

spec fn Viewer.is_in(self, state: State, id: Text) -> Bool {
  @chamber_id() == id and contents(state.chambers.row(id)) == @chamber
}

fn read_row<T: Copy + Owned>(reader: Reader, stored: Private<T>) -> T {
  stored.read(reader) else panic("a row belongs to its chamber")
}

fn read_listed<T: Copy + Owned>(reader: Reader, stored: Private<T>?) -> T {
  read_row(reader, stored else panic("a listed key has a row"))
}

// Returns the chamber that has this code, with its id.
pub fn invited_to(state: State, code: Str) -> (Text, Chamber) {
  (id, stored) = error.found(state.chambers.find(it => it.code, code.trim().upper_ascii()))
  (id, read_row(private_rows.read_as(id), stored))
}

pub fn Viewer.chamber_id(self) -> Str { @reader.owner }

pub fn Viewer.require_speaker(self) {
  if @role is not :speaker {
    fail error.forbidden("Only the speaker may do that.", code: "speaker_only")
  }
}

// The party that they lead, which is none for the speaker.
pub fn Viewer.own_party(self) -> PartyId? {
  if @role is :leader(party) { party } else { none }
}

pub fn Viewer.party(self) -> PartyId {
  @own_party() else fail error.forbidden("The speaker doesn't take sides.", code: "leaders_only")
}

// The party that they name in an offer or an invitation.
pub fn Viewer.other_party(self, name: Str) -> PartyId {
  if @chamber.party_named(name) is some(party) and @own_party() != party { return party }
  fail error.bad_request("No other party has that name.", code: "no_such_party")
}

pub fn Viewer.house(self, state: State) -> House {
  stored = state.houses.get(@chamber_id())
    else fail error.conflict("The speaker hasn't opened the chamber yet.", code: "not_open")
  read_row(@reader, stored)
}

pub fn Viewer.paper(self, state: State) -> Paper {
  stored = state.papers.get(@chamber_id()) else fail chamber.not_in_session()
  read_row(@reader, stored)
}

pub fn Viewer.sitting(self, state: State, day: Day) -> Sitting {
  read_row(@reader, error.found(state.sittings.get((@chamber_id(), Int(day)))))
}

pub fn Viewer.division(self, state: State, question: Number) -> Division {
  claim if succeeds { state.has_published(@chamber_id(), question, result) }

  for key in state.sittings.keys_in(:under(@chamber_id())) {
    record = read_listed(@reader, state.sittings.get(key))
    prove contents(state.sittings.row((@chamber_id(), key.1))) == record
    if record.division_on(question) is some(count) { return count }
  }

  fail error.not_found()
}

// A leader sees no other party's orders, and the speaker sees none.
pub fn Viewer.own_orders(self, state: State) -> Orders {
  party = @own_party() else return Orders {}
  Orders {
    whips: whips_by_question(@whips_of(state, party)),
    promises: promises_in(@deals_of(state, party)).filter(promise => promise.by == party),
    invitations: accepted_in(@invitations_of(state, party)),
  }
}

fn Viewer.whips_of(self, state: State, party: PartyId) -> List<(WhipKey, Whip)> {
  claim result.strictly_sorted((first, second) => first.0 < second.0)
  claim every (key, whip) in result {
    key.0 == @chamber_id() and key.1 == party and contents(state.whips.row(key)) == whip
  }

  claim every key: WhipKey {
    if key.0 == @chamber_id() and key.1 == party and contents(state.whips.row(key)) is some(whip) {
      result.has((key, whip))
    }
  }

  @whips_at(state, state.whips.keys_in(:under((@chamber_id(), party))))
}

fn Viewer.whips_at(self, state: State, keys: [WhipKey]) -> List<(WhipKey, Whip)> {
  claim result.size == keys.size
  claim every at, key in keys {
    result[at].0 == key and contents(state.whips.row(key)) == result[at].1
  }

  keys.map(key => (key, read_listed(@reader, state.whips.get(key))))
}

fn whips_by_question(given: [(WhipKey, Whip)]) -> Map<(PartyId, Number), Whip> {
  claim every (key, _) in given {
    PartyId.of(key.1) is some(party) and result.has((party, key.2))
  }

  claim every (party, question), whip in result {
    any (key, told) in given { key.1 == party and key.2 == question and told == whip }
  }

  var whips = Map<(PartyId, Number), Whip>()
  for (key, whip) in given { whips[(key.1, key.2)] = whip }
  whips
}

fn promises_in(deals: [(Text, Deal)]) -> List<Promise> {
  claim result == procedure.promised(deals)

  var promises = List<Promise>()
  for (_, found) in deals {
    if found.is_accepted { promises.extend([found.offered, found.asked]) }
  }

  promises
}

fn accepted_in(invitations: [(Text, Invitation)]) -> List<Invitation> {
  claim result == procedure.agreed(invitations)

  invitations.map(((_, sent)) => sent).filter(sent => sent.is_accepted)
}

// Only its two parties see a deal. Each comes with its id.
pub fn Viewer.own_deals(self, state: State) -> List<(Text, Deal)> { @deals_of(state, @party()) }

fn Viewer.deals_of(self, state: State, party: PartyId) -> List<(Text, Deal)> {
  claim result.strictly_sorted((first, second) => first.0 < second.0)
  claim every (id, found) in result { deal_seen_by(state, (@chamber_id(), id), party) == found }
  claim every id: Text {
    if deal_seen_by(state, (@chamber_id(), id), party) is some(found) { result.has((id, found)) }
  }

  @all_deals(state).filter(((_, found)) => found.involves(party))
}

pub fn Viewer.deal(self, state: State, id: Str) -> Deal {
  party = @party()
  found = read_row(@reader, error.found(state.deals.get((@chamber_id(), id))))
  if not found.involves(party) { fail error.not_found() }
  found
}

pub fn Viewer.deal_to_accept(self, state: State, id: Str) -> Deal {
  found = @deal(state, id)
  if found.asked.by != @party() {
    fail error.forbidden("That's your own offer.", code: "own_offer")
  }

  found
}

// Saves what withdrawal.stet decides about each deal, once they've taken a question off the paper.
// It's here because it goes through every party's deals, which it doesn't show them.
pub fn Viewer.update_deals(self, edit state: State, was: Paper, now: Paper) {
  claim every key: (Text, Text) { @has_updated_deal(old state, state, key, was, now) }

  deals = @all_deals(state)
  for done, (id, found) in deals {
    invariant every key: (Text, Text) {
      identical(state.deals.row(key), (old state).deals.row(key))
        or @has_updated_deal(old state, state, key, was, now)
    }

    invariant every at in 0..done {
      @has_updated_deal(old state, state, (@chamber_id(), deals[at].0), was, now)
    }

    if not withdrawal.affects(found, was, now) { continue }
    match withdrawal.deal_after(found, @role, was, now) {
      some(left) => state.deals.put((@chamber_id(), id), Private(@chamber_id(), left))
      none => state.deals.remove((@chamber_id(), id))
    }
  }
}

spec fn Viewer.has_updated_deal(
  self,
  before: State,
  after: State,
  key: (Text, Text),
  was: Paper,
  now: Paper,
) -> Bool {
  if key.0 == @chamber_id()
      and contents(before.deals.row(key)) is some(found)
      and withdrawal.affects(found, was, now) {
    left = withdrawal.deal_after(found, @role, was, now) else return after.deals.row(key) is none
    after.deals.row(key)?.owner == key.0 and contents(after.deals.row(key)) == left
  } else {
    identical(after.deals.row(key), before.deals.row(key))
  }
}

// Each comes with its id, in the order that they were offered.
fn Viewer.all_deals(self, state: State) -> List<(Text, Deal)> {
  claim state.has_deals(@chamber_id(), result)

  state.deals.keys_in(:under(@chamber_id()))
    .map(key => (key.1, read_listed(@reader, state.deals.get(key))))
}

// Only its two parties see an invitation. Each comes with its id.
pub fn Viewer.own_invitations(self, state: State) -> List<(Text, Invitation)> {
  @invitations_of(state, @party())
}

fn Viewer.invitations_of(self, state: State, party: PartyId) -> List<(Text, Invitation)> {
  claim result.strictly_sorted((first, second) => first.0 < second.0)
  claim every (id, found) in result {
    invitation_seen_by(state, (@chamber_id(), id), party) == found
  }

  claim every id: Text {
    if invitation_seen_by(state, (@chamber_id(), id), party) is some(found) {
      result.has((id, found))
    }
  }

  @all_invitations(state).filter(((_, found)) => found.involves(party))
}

pub fn Viewer.invitation(self, state: State, id: Str) -> Invitation {
  party = @party()
  found = read_row(@reader, error.found(state.invitations.get((@chamber_id(), id))))
  if not found.involves(party) { fail error.not_found() }
  found
}

// Each comes with its id, in the order that they were sent.
fn Viewer.all_invitations(self, state: State) -> List<(Text, Invitation)> {
  claim state.has_invitations(@chamber_id(), result)

  state.invitations.keys_in(:under(@chamber_id()))
    .map(key => (key.1, read_listed(@reader, state.invitations.get(key))))
}

// Their own whips, deals and invitations are the same in both states.
pub spec fn Viewer.has_same_secrets(self, a: State, b: State) -> Bool {
  party = @own_party() else return true
  id = @chamber_id()
  (every question: Number {
    identical(a.whips.row((id, party, question)), b.whips.row((id, party, question)))
  })
    and (every deal: Text {
      deal_seen_by(a, (id, deal), party) == deal_seen_by(b, (id, deal), party)
    })
    and every sent: Text {
      invitation_seen_by(a, (id, sent), party) == invitation_seen_by(b, (id, sent), party)
    }
}

spec fn deal_seen_by(state: State, key: (Text, Text), party: PartyId) -> Deal? {
  found = try contents(state.deals.row(key))
  if found.offered.by == party or found.asked.by == party { found } else { none }
}

spec fn invitation_seen_by(state: State, key: (Text, Text), party: PartyId) -> Invitation? {
  found = try contents(state.invitations.row(key))
  if found.from == party or found.to == party { found } else { none }
}

// The service itself, as it holds a sitting. It sees what the speaker does, and every party's
// orders.
pub check Clerk { pub readonly viewer: Viewer }

pub fn clerk_for(state: State, id: Str) -> Clerk {
  reader = private_rows.read_as(id)
  found = read_row(reader, error.found(state.chambers.get(id)))
  Clerk { viewer: Viewer { reader, role: :speaker, chamber: found } }
}

pub fn Clerk.all_orders(self, state: State) -> Orders {
  claim state.has_orders(@viewer.chamber_id(), result)

  keys = state.whips.keys_in(:under(@viewer.chamber_id()))
  Orders {
    whips: whips_by_question(@viewer.whips_at(state, keys)),
    promises: promises_in(@viewer.all_deals(state)),
    invitations: accepted_in(@viewer.all_invitations(state)),
  }
}
