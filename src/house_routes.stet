// What there is to know about the country: the clauses, the members and their petitions.
import json { Json }
import server/http { Anyone, Request, SignedIn }
import server/verbs { Verbs }
import ./access
import ./policy { Answer, Clause, Topic }
import ./state { database }

pub fn add_routes(edit router: http.Router<Text>) {
  router.read("GET /clauses", (_: Anyone) => Clause.all.map(clause => clause_view(clause)))
  router.read("GET /chambers/:id/members", list_members)
}

data ClauseView is Json { clause: Clause, topic: Topic, is_compromise: Bool, text: Text }

fn clause_view(clause: Clause) -> ClauseView {
  ClauseView {
    clause,
    topic: clause.topic,
    is_compromise: clause.side is :compromise,
    text: clause.text,
  }
}

data PetitionView is Json { clause: Clause, strength: Int, answer: Answer }

data MemberView is Json {
  name: Text,
  district: Text,
  party: Text,
  loyalty: Int,
  mood: Int,
  petitions: List<PetitionView>,
}

fn list_members(caller: SignedIn<Text>, request: Request, id: Str) -> List<MemberView> {
  database.read(request, state => {
    viewer = access.viewer_for(state, caller, id)
    elected = viewer.house(state)
    elected.members.map(member => MemberView {
      name: member.name,
      district: member.district,
      party: viewer.chamber.party_name(member.party),
      loyalty: elected.loyalty(member),
      mood: policy.mood(member.petitions, elected.laws),
      petitions: member.petitions.map(petition => PetitionView {
        clause: petition.clause,
        strength: petition.strength,
        answer: petition.answer(elected.laws),
      }),
    })
  })
}
