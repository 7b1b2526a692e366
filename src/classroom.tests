// What the tests of the real server share: a class of players, their moves, and ways to read the
// replies. The server runs on a simulated network, disk and clock.
import json
import server/scenarios { Reply, TestClient, anonymous, as_user }
import ./main

pub fn with_server(scenario: fn()) { scenarios.run(main.main, scenario) }

pub fn sign_up(name: Str) -> TestClient {
  as_user(name).with_login(anonymous().post("/join", "name={name}&password={name}+password", :form))
}

pub fn log_in(name: Str) -> TestClient {
  as_user(name)
    .with_login(anonymous().post("/login", "name={name}&password={name}+password", :form))
}

pub fn under_key(client: TestClient, key: Str) -> TestClient {
  client.with_header("idempotency-key", key)
}

// Tess is the speaker, and the others lead parties.
pub data Class {
  path: Text,
  code: Text,
  tess: TestClient,
  ann: TestClient,
  bo: TestClient,
  cy: TestClient,
}

// `prefix` begins every name, so that two classes can share a server.
pub fn gather(prefix: Str = "") -> Class {
  (tess, ann) = (sign_up("{prefix}tess"), sign_up("{prefix}ann"))
  (bo, cy) = (sign_up("{prefix}bo"), sign_up("{prefix}cy"))
  created = tess.post("/chambers", json.object().put("name", "{prefix}9B").finish())
  code = created.text_at("code")
  for (visitor, party) in [(ann, "Amber"), (bo, "Blue"), (cy, "Coral")] {
    expect found_party(visitor, code, "{prefix}{party}").status() == 201
  }

  Class { path: "/chambers/{created.text_at("id")}", code, tess, ann, bo, cy }
}

// Scenes begin at 09:00 on this day.
pub const opening = `{"seed":1,"first_sitting":"2027-03-01T21:00:00Z"}`

pub fn open_class(prefix: Str = "") -> Class {
  class = gather(prefix)
  expect class.tess.post("{class.path}/opening", opening).status() == 200
  class
}

pub const fresh_air = `{"title":"Fresh Air","clauses":["free_buses","wind_farms"]}`
pub const strike_buses = `{"bill":2,"change":{"strike":"free_buses"}}`
pub const swap_buses = `{"bill":2,"change":{"replace":["free_buses","park_and_ride"]}}`

// Question 1 is confidence, 2 is Ann's bill, 3 is Bo's amendment and 4 is Cy's.
pub fn busy_class(prefix: Str = "") -> Class {
  class = open_class(prefix)
  expect class.ann.post("{class.path}/bills", fresh_air).int_at("number") == 2
  expect class.bo.post("{class.path}/amendments", strike_buses).int_at("number") == 3
  expect class.cy.post("{class.path}/amendments", swap_buses).int_at("number") == 4
  class
}

// Like `busy_class`, but without Coral or its amendment.
pub fn two_party_class() -> Class {
  class = gather()
  expect remove_party(class.tess, class.path, "Coral").status() == 200
  expect class.tess.post("{class.path}/opening", opening).status() == 200
  expect class.ann.post("{class.path}/bills", fresh_air).int_at("number") == 2
  expect class.bo.post("{class.path}/amendments", strike_buses).int_at("number") == 3
  class
}

pub fn found_party(visitor: TestClient, code: Str, name: Str) -> Reply {
  visitor.post("/parties", json.object().put("code", code).put("name", name).finish())
}

pub fn remove_party(speaker: TestClient, path: Str, name: Str) -> Reply {
  speaker.post("{path}/removals", json.object().put("party", name).finish())
}

pub fn whip(leader: TestClient, path: Str, question: Int, told: Str) -> Reply {
  leader.put("{path}/questions/{question}/whip", json.object().put("whip", told).finish())
}

// Offers an aye on one question for an aye on another.
pub fn offer(leader: TestClient, path: Str, party: Str, ours: Int, theirs: Int) -> Reply {
  body = json.object()
    .put("party", party)
    .object("we", json.object().put("question", ours).put("vote", "aye"))
    .object("they", json.object().put("question", theirs).put("vote", "aye"))
  leader.post("{path}/deals", body.finish())
}

pub fn accept(leader: TestClient, path: Str, offered: Reply) -> Reply {
  leader.post("{path}/deals/{offered.text_at("id")}/acceptance", "")
}

pub fn invite(leader: TestClient, path: Str, party: Str) -> Reply {
  leader.post("{path}/invitations", json.object().put("party", party).finish())
}

pub fn take_up(leader: TestClient, path: Str, sent: Reply) -> Reply {
  leader.post("{path}/invitations/{sent.text_at("id")}/acceptance", "")
}

pub fn turn_down(leader: TestClient, path: Str, sent: Reply) -> Reply {
  leader.delete("{path}/invitations/{sent.text_at("id")}")
}

pub fn call_sitting(speaker: TestClient, path: Str, today: Str) -> Reply {
  speaker.post("{path}/sittings", json.object().put("day", today).finish())
}

pub fn refusal(reply: Reply) -> Text { "{reply.status()} {reply.text_at("error")}" }
