// Setting up a chamber, gathering its parties, and opening it.
import error
import json { Json }
import settings
import server/http { Created, Reply, Request, Response, SignedIn }
import server/private_rows { Private }
import server/verbs { Verbs }
import ./access { Viewer }
import ./chamber { Chamber }
import ./house
import ./names { NewName }
import ./paper { Paper }
import ./state { database }
import ./teachers { Gate }
import ./timetable

pub fn add_routes(edit router: http.Router<Text>) {
  router.write("POST /chambers", create)
  router.read("GET /chambers", list)
  router.read("GET /chambers/:id", show)
  router.write("DELETE /chambers/:id", delete)
  router.write("POST /parties", found_party)
  router.write("POST /chambers/:id/removals", remove_party)
  router.write("POST /chambers/:id/opening", open)
}

pub data ChamberView is Json {
  id: Text,
  name: Text,
  parties: List<Text>,
  stage: Literal,
  next_sitting: Moment?,
  code: Text?,        // for the speaker
  your_party: Text?,  // for a leader
}

pub fn view(viewer: Viewer) -> ChamberView {
  shown = viewer.chamber
  ChamberView {
    id: viewer.chamber_id(),
    name: shown.name,
    parties: shown.leaders.map(leader => leader.party),
    stage: match shown.stage {
      :gathering => "gathering"
      :in_session(_) => "in_session"
      :dissolved => "dissolved"
    },
    next_sitting: shown.next_sitting(),
    code: if viewer.own_party() is none { shown.code } else { none },
    your_party: viewer.own_party().map(party => shown.party_name(party)),
  }
}

// As a claim of `view` itself, this gets in the way of proving `State.rules` for `found_party`.
pub proof fn view_names_its_chamber(viewer: Viewer) {
  claim if view(viewer) returns shown {
    shown.name == viewer.chamber.name
      and shown.parties == viewer.chamber.leaders.map(leader => leader.party)
      and if viewer.own_party() is some(party) {
        shown.code is none and shown.your_party is some(name) and viewer.chamber.names(party, name)
      } else {
        shown.code == viewer.chamber.code and shown.your_party is none
      }
  }
}

// `key` may be any JSON, since a server that has no key ignores it.
data NewChamber is Json { name: NewName, key: json.RawJson? }

fn create(
  caller: SignedIn<Text>,
  request: Request,
  sent: http.Later<json.Doc>,
  body: http.Later<NewChamber>,
) -> Response {
  // This is outside the write, which a repeated request skips.
  teacher = settings.Given<Gate>.get().admit(sent.read().at("key").as_text())
  new = body.read()
  database.write(request, caller, (state, tx) => {
    id = tx.new_id()
    made = Chamber { name: new.name, speaker: tx.user_id, code: chamber.new_code() }
    state.add_chamber(teacher, id, made)
    Created(view(access.writer_for(state, tx, id))).respond()
  })
}

fn list(caller: SignedIn<Text>, request: Request) -> List<ChamberView> {
  database.read(request, state => {
    ids = state.chambers.all_with_key(it => it.speaker, caller.id).keys()
      + state.chambers.all_with_key(it => it.leader, caller.id).keys()
    ids.map(id => view(access.viewer_for(state, caller, id)))
  })
}

fn show(caller: SignedIn<Text>, request: Request, id: Str) -> ChamberView {
  database.read(request, state => view(access.viewer_for(state, caller, id)))
}

fn delete(caller: SignedIn<Text>, request: Request, id: Str) -> Response {
  database.write(request, caller, (state, tx) => {
    access.writer_for(state, tx, id).require_speaker()
    state.remove_chamber(id)
    http.empty(204)
  })
}

data NewParty is Json { code: Text, name: NewName }

fn found_party(caller: SignedIn<Text>, request: Request, new: NewParty) -> Response {
  database.write(request, caller, (state, tx) => {
    (id, found) = access.invited_to(state, new.code)
    var joined = found
    joined.add_party(tx.user_id, new.name)
    state.save_chamber(id, joined)
    Created(view(access.writer_for(state, tx, id))).respond()
  })
}

// The name isn't in the path, which couldn't hold one such as "..".
data Removal is Json { party: Text }

// This changes the code too, or whoever was removed could just join again.
fn remove_party(caller: SignedIn<Text>, request: Request, id: Str, removal: Removal) -> Response {
  database.write(request, caller, (state, tx) => {
    viewer = access.writer_for(state, tx, id)
    viewer.require_speaker()
    viewer.chamber.require_gathering()
    var changed = Chamber { ..viewer.chamber, code: chamber.new_code() }
    _ = changed.leaders.remove(error.found(changed.party_named(removal.party)))
    state.save_chamber(id, changed)
    http.json_of(200, view(access.writer_for(state, tx, id)))
  })
}

// Two classes with the same seed, and as many parties, get the same country.
data Opening is Json { first_sitting: Moment?, seed: Int? }

fn open(caller: SignedIn<Text>, request: Request, id: Str, opening: Opening) -> Response {
  database.write(request, caller, (state, tx) => {
    viewer = access.writer_for(state, tx, id)
    viewer.require_speaker()
    viewer.chamber.require_gathering()
    party_count = viewer.chamber.leaders.size
    if party_count < house.min_parties {
      fail error.conflict("It takes {house.min_parties} parties to open.", code: "too_few_parties")
    }

    first_sitting = opening.first_sitting else timetable.next_midnight(tx.now)
    timetable.require_in_reach(first_sitting, tx.now)
    seed = opening.seed else Random.below(Int.max_value())
    state.houses.insert(id, Private(id, house.elect(seed, party_count)))
    state.papers.insert(id, Private(id, Paper.first()))
    state.save_chamber(id, Chamber { ..viewer.chamber, stage: :in_session(first_sitting) })
    http.json_of(200, view(access.writer_for(state, tx, id)))
  })
}
