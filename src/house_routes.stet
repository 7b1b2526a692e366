// What there is to know about the country: its clauses, members, petitions, laws and parties.
import json { Json }
import server/http { Anyone, Request, SignedIn }
import server/verbs { Verbs }
import ./access { Viewer }
import ./policy { Answer, Clause, Topic }
import ./score { Score }
import ./state { State, database }

pub fn add_routes(edit router: http.Router<Text>) {
  router.read("GET /clauses", (_: Anyone) => Clause.all.map(clause => clause_view(clause)))
  router.read("GET /chambers/:id/members", list_members)
  router.read("GET /chambers/:id/standings", show_standings)
}

data ClauseView is Json { clause: Clause, topic: Topic, is_compromise: Bool, text: Text }

fn clause_view(clause: Clause) -> ClauseView {
  ClauseView {
    clause,
    topic: clause.topic,
    is_compromise: clause.side is :compromise,
    text: clause.text,
  }
}

data PetitionView is Json { clause: Clause, strength: Int, answer: Answer }

pub data MemberView is Json {
  name: Text,
  district: Text,
  party: Text,
  loyalty: Int,
  mood: Int,
  petitions: List<PetitionView>,
}

fn list_members(caller: SignedIn<Text>, request: Request, id: Str) -> List<MemberView> {
  database.read(request, state => members_view(state, access.viewer_for(state, caller, id)))
}

pub fn members_view(state: State, viewer: Viewer) -> List<MemberView> {
  elected = viewer.house(state)
  elected.members.map(member => MemberView {
    name: member.name,
    district: member.district,
    party: viewer.chamber.party_name(member.party),
    loyalty: elected.loyalty(member),
    mood: policy.mood(member.petitions, elected.laws),
    petitions: member.petitions.map(petition => PetitionView {
      clause: petition.clause,
      strength: petition.strength,
      answer: petition.answer(elected.laws),
    }),
  })
}

data PartyView is Json { place: Int, party: Text, seats: Int, platform: List<Clause>, score: Score }

pub data StandingsView is Json {
  government: Text,
  partners: List<Text>,
  next_in_line: Text,
  laws: List<ClauseView>,
  parties: List<PartyView>,
}

fn show_standings(caller: SignedIn<Text>, request: Request, id: Str) -> StandingsView {
  database.read(request, state => standings_view(state, access.viewer_for(state, caller, id)))
}

pub fn standings_view(state: State, viewer: Viewer) -> StandingsView {
  elected = viewer.house(state)
  scores = List.filled_by(elected.parties.size, party => score.of(elected, party))
  parties = List.filled_by(elected.parties.size, party => PartyView {
    place: score.place(scores[party], scores),
    party: viewer.chamber.party_name(party),
    seats: elected.seats(party),
    platform: elected.parties[party].platform,
    score: scores[party],
  })

  StandingsView {
    government: viewer.chamber.party_name(elected.government),
    partners: elected.partners.map(party => viewer.chamber.party_name(party)),
    next_in_line: viewer.chamber.party_name(elected.next_in_line()),
    laws: elected.laws.map(law => clause_view(law)),
    parties: parties.sorted_by(party => party.place),
  }
}
