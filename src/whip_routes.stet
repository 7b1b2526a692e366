// Telling a party's members how to vote, and finding out whether they would.
import error
import json { Json }
import server/http { Request, Response, SignedIn }
import server/private_rows { Private }
import server/verbs { Verbs }
import ./access { Viewer }
import ./division { Whip }
import ./division_view { DivisionView }
import ./house { House }
import ./paper { Number }
import ./retries
import ./sitting
import ./state { State, database }

pub fn add_routes(edit router: http.Router<Text>) {
  router.write("PUT /chambers/:id/questions/:number/whip", set_whip)
  router.read("GET /chambers/:id/questions/:number/forecast", show_forecast)
}

// It counts the leader's own members alone, since the other parties' whips are secret.
pub fn forecast(state: State, viewer: Viewer, number: Number) -> DivisionView {
  party = viewer.party()
  tonight = viewer.paper(state)
  var bench: House = viewer.house(state)
  bench.members.retain(member => member.party == party)
  count = error.found(sitting.rehearse(bench, tonight, viewer.own_orders(state), number))
  division_view.in_full(count, bench.members, viewer.chamber)
}

fn show_forecast(
  caller: SignedIn<Text>,
  request: Request,
  id: Str,
  number: Number,
) -> DivisionView {
  database.read(request, state => forecast(state, access.viewer_for(state, caller, id), number))
}

data NewWhip is Json { whip: Whip }

fn set_whip(
  caller: SignedIn<Text>,
  request: Request,
  id: Str,
  number: Number,
  new: NewWhip,
) -> Response {
  database.write(request, retries.without_key(caller), (state, tx) => {
    give_whip(edit state, access.writer_for(state, tx, id), number, new.whip)
  })
}

pub fn give_whip(edit state: State, viewer: Viewer, number: Number, whip: Whip) -> Response {
  id = viewer.chamber_id()
  party = viewer.party()
  if not viewer.paper(state).has(number) { fail error.not_found() }
  state.whips.put((id, party, number), Private(id, whip))
  http.json_of(200, forecast(state, viewer, number))
}
