// A chamber is one class's game, with a teacher as its speaker.
import error
import ./house { PartyId }
import ./names { Name }

// `account` is none once the leader has deleted theirs. Their party then carries on without orders.
pub data Leader { party: Name, account: Text? }

pub type Stage = gathering | in_session(next_sitting: Moment) | dissolved

// `speaker` is the id of the teacher's account, and a leader's position is their party's id.
pub data Chamber {
  name: Name,
  speaker: Text,
  code: Text,
  leaders: List<Leader> = [],
  stage: Stage = :gathering,
}

pub type Role = speaker | leader(PartyId)

pub fn Chamber.role_of(self, account: Str) -> Role? {
  claim if result is some(:speaker) { @speaker == account }
  claim if result is some(:leader(party)) { @leaders[party].account is some(id) and id == account }

  if @speaker == account { return :speaker }
  :leader(try @leaders.find_where(leader => leader.account is some(id) and id == account))
}

// The spelling is tried first, since a saved chamber may have two parties that look the same.
pub fn Chamber.party_named(self, name: Str) -> PartyId? {
  (spelled, seen) = (names.spelling(name), names.appearance(name))
  by_spelling = @leaders.find_where(leader => names.spelling(leader.party) == spelled)
  by_spelling else try @leaders.find_where(leader => names.appearance(leader.party) == seen)
}

pub fn Chamber.party_name(self, party: PartyId) -> Text { @leaders[party].party }

pub spec fn Chamber.names(self, party: PartyId, name: Text) -> Bool {
  @leaders.get(party) is some(leader) and leader.party == name
}

pub fn Chamber.next_sitting(self) -> Moment? {
  if @stage is :in_session(at) { at } else { none }
}

// Once the house is elected its rows refer to parties by position, so the list can't change.
pub fn Chamber.require_gathering(self) {
  if @stage is not :gathering {
    fail error.conflict("The chamber has already opened.", code: "already_open")
  }
}

pub fn not_in_session() -> error.Error {
  error.conflict("The chamber isn't in session.", code: "not_in_session")
}

pub fn Chamber.add_party(edit self, account: Str, name: Name) {
  @require_gathering()
  if @role_of(account) is not none {
    fail error.conflict("You already have a place in this chamber.", code: "already_in")
  }

  if @party_named(name) is not none {
    fail error.conflict("Another party has that name.", code: "name_taken")
  }

  if @leaders.size >= house.max_parties {
    fail error.conflict("A chamber holds {house.max_parties} parties.", code: "chamber_full")
  }

  @leaders.push(Leader { party: name, account })
}

// The code that lets a visitor in. It's copied from a whiteboard, so it has no I, L, O, 0 or 1.
pub fn new_code() -> Text {
  alphabet = "ABCDEFGHJKMNPQRSTUVWXYZ23456789"
  var code = ""
  for _ in 0..10 { code.push(alphabet[Random.below(alphabet.size)]) }
  code
}
