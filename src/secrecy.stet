// Proves that a chamber's replies give away no secrets. Nothing calls this code.
import error
import server/http { Response, SignedIn }
import ./access { Viewer }
import ./chamber_routes
import ./deal_routes
import ./house { Day }
import ./house_routes
import ./paper { Number }
import ./paper_routes
import ./record_routes
import ./state { State, WhipKey, contents }
import ./whip_routes

// Every GET under /chambers/:id. Add a case for each new one, and keep its handler to one call.
pub type Read =
  | chamber
  | members
  | standings
  | paper
  | deals
  | forecast(Number)
  | sitting(Day)
  | vote(Number)

fn read_reply(state: State, viewer: Viewer, asked: Read) -> Response {
  match asked {
    :chamber => http.json_of(200, chamber_routes.view(viewer))
    :members => http.json_of(200, house_routes.members_view(state, viewer))
    :standings => http.json_of(200, house_routes.standings_view(state, viewer))
    :paper => http.json_of(200, paper_routes.paper_view(state, viewer))
    :deals => http.json_of(200, deal_routes.deals_view(state, viewer))
    :forecast(number) => http.json_of(200, whip_routes.forecast(state, viewer, number))
    :sitting(day) => http.json_of(200, record_routes.day_view(state, viewer, day))
    :vote(number) => http.json_of(200, record_routes.vote_view(state, viewer, number))
  }
}

type Outcome<T> = replied(T) | refused(error.Error)

fn outcome<T>(attempt: fn() -> T fails error.Error) -> Outcome<T> {
  :replied(attempt() catch refusal { return :refused(refusal) })
}

// This doesn't call `role_of`, or a mistake there would change the rule along with the code.
spec fn leads(state: State, id: Text, party: Int, account: Text) -> Bool {
  contents(state.chambers.row(id)) is some(class)
    and class.leaders.get(party) is some(leader)
    and leader.account == some(account)
}

spec fn is_party_to(state: State, key: (Text, Text), account: Text) -> Bool {
  contents(state.deals.row(key)) is some(found)
    and (leads(state, key.0, found.offered.by, account)
      or leads(state, key.0, found.asked.by, account))
}

// The two states differ only in whips and deals that aren't this person's.
pub spec fn look_alike(a: State, b: State, account: Text) -> Bool {
  identical(a.chambers, b.chambers)
    and identical(a.houses, b.houses)
    and identical(a.papers, b.papers)
    and identical(a.sittings, b.sittings)
    and (every key: WhipKey {
      if leads(a, key.0, key.1, account) { identical(a.whips.row(key), b.whips.row(key)) }
    })
    and every key: (Text, Text) {
      if is_party_to(a, key, account) or is_party_to(b, key, account) {
        identical(a.deals.row(key), b.deals.row(key))
      }
    }
}

// `fails nothing` makes sure that refusals are caught and compared too.
pub fn secrets_change_no_read(
  a: State,
  b: State,
  caller: SignedIn<Text>,
  id: Str,
  asked: Read,
) -> ProofOnly<Bool> fails nothing {
  proved require look_alike(a, b, caller.id)

  claim result

  (found_a, found_b) = (
    outcome(() => access.viewer_for(a, caller, id)),
    outcome(() => access.viewer_for(b, caller, id)),
  )
  :replied(viewer) = found_a else return proof_only(identical(found_a, found_b))
  proof access.same_secrets(viewer, a, b)
  (first, second) =
    (outcome(() => read_reply(a, viewer, asked)), outcome(() => read_reply(b, viewer, asked)))
  proof_only(identical(found_a, found_b) and identical(first, second))
}

// Someone with no place in a chamber is told just what they would be if it didn't exist.
pub fn outsiders_are_not_admitted(state: State, caller: SignedIn<Text>, id: Str) -> ProofOnly<Bool>
    fails nothing {
  proved require is_outsider(state, id, caller.id)

  claim result

  (told, not_found) = (outcome(() => access.viewer_for(state, caller, id)), error.not_found())
  proof_only(told is :refused(refusal) and identical(refusal, not_found))
}

pub spec fn is_outsider(state: State, id: Text, account: Text) -> Bool {
  class = contents(state.chambers.row(id)) else return true
  class.speaker != account and every leader in class.leaders { leader.account != some(account) }
}
