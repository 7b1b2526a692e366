// What the tests of the real server share: a class of players, their moves, and ways to read the
// replies. The server runs on a simulated network, disk and clock.
import json
import server/scenarios { Reply, TestClient, anonymous, as_user }
import ./main
import ./paper { Change }
import ./paper_routes { NewAmendment }

pub fn with_server(scenario: fn()) { scenarios.run(main.main, scenario) }

pub fn sign_up(name: Str) -> TestClient {
  as_user(name).with_login(anonymous().post("/join", "name={name}&password={name}+password", :form))
}

pub fn log_in(name: Str) -> TestClient {
  as_user(name)
    .with_login(anonymous().post("/login", "name={name}&password={name}+password", :form))
}

pub fn under_key(client: TestClient, key: Str) -> TestClient {
  client.with_header("idempotency-key", key)
}

// Tess is the speaker. Ann, Bo, Cy, Dee and Eve lead Amber, Blue, Coral, Dusk and Elm, or as many
// of those as the chamber has. The rest haven't signed up, since a longer set-up leaves a
// simulation fewer runs.
pub data Class {
  path: Text,
  code: Text,
  tess: TestClient,
  ann: TestClient,
  bo: TestClient,
  cy: TestClient,
  dee: TestClient,
  eve: TestClient,
}

const party_names: List<Text> = ["Amber", "Blue", "Coral", "Dusk", "Elm"]

// `prefix` begins every name, so that two classes can share a server.
pub fn gather(prefix: Str = "", parties: Int = 3) -> Class {
  tess = sign_up("{prefix}tess")
  var pupils = ["ann", "bo", "cy", "dee", "eve"].map(name => as_user("{prefix}{name}"))
  for party in 0..parties { pupils[party] = sign_up(pupils[party].name) }
  created = tess.post("/chambers", json.object().put("name", "{prefix}9B").finish())
  code = created.text_at("code")
  for party in 0..parties {
    expect found_party(pupils[party], code, "{prefix}{party_names[party]}").status() == 201
  }

  [ann, bo, cy, dee, eve] = pupils else panic("there are five")
  Class { path: "/chambers/{created.text_at("id")}", code, tess, ann, bo, cy, dee, eve }
}

// Scenes begin at 09:00 on this day.
pub const opening = `{"seed":1,"first_sitting":"2027-03-01T21:00:00Z"}`

pub fn open_class(prefix: Str = "") -> Class {
  class = gather(prefix)
  expect class.tess.post("{class.path}/opening", opening).status() == 200
  class
}

pub const fresh_air = `{"title":"Fresh Air","clauses":["free_buses","wind_farms"]}`
pub const strike_buses = `{"bill":2,"change":{"strike":"free_buses"}}`
pub const swap_buses = `{"bill":2,"change":{"replace":["free_buses","park_and_ride"]}}`

// Blue governs, and question 2 is Amber's bill.
pub fn class_with_bill() -> Class {
  class = open_class()
  expect class.tess.get("{class.path}/standings").text_at("government") == "Blue"
  expect class.ann.post("{class.path}/bills", fresh_air).int_at("number") == 2
  class
}

// Question 1 is confidence, 2 is Ann's bill, 3 is Bo's amendment and 4 is Cy's.
pub fn busy_class(prefix: Str = "") -> Class {
  class = open_class(prefix)
  expect class.ann.post("{class.path}/bills", fresh_air).int_at("number") == 2
  expect class.bo.post("{class.path}/amendments", strike_buses).int_at("number") == 3
  expect class.cy.post("{class.path}/amendments", swap_buses).int_at("number") == 4
  class
}

// Like `busy_class`, but without Coral or its amendment.
pub fn two_party_class() -> Class {
  class = gather()
  expect remove_party(class.tess, class.path, "Coral").status() == 200
  expect class.tess.post("{class.path}/opening", opening).status() == 200
  expect class.ann.post("{class.path}/bills", fresh_air).int_at("number") == 2
  expect class.bo.post("{class.path}/amendments", strike_buses).int_at("number") == 3
  class
}

pub const middle_way = `{"title":"Middle Way","clauses":`
  + `["park_and_ride","homework_clubs","home_insulation","flats_over_shops"]}`

const common_ground = `{"title":"Common Ground","clauses":`
  + `["mobile_doctors","hedgerow_grants","street_lights","close_loopholes"]}`

// Monday's two bills enact every compromise, so nobody feels pressure on confidence all week. With
// seed 1 the five parties have 9, 11, 10, 11 and 11 seats, Blue governs and Dusk is next in line.
pub fn calm_class(seed: Int = 1, parties: Int = 5) -> Class {
  class = gather(parties: parties)
  body = json.object().put("seed", seed).finish()
  expect class.tess.post("{class.path}/opening", body).status() == 200
  for (leader, bill) in [(class.ann, middle_way), (class.bo, common_ground)] {
    expect leader.post("{class.path}/bills", bill).status() == 201
  }

  class
}

pub fn found_party(visitor: TestClient, code: Str, name: Str) -> Reply {
  visitor.post("/parties", json.object().put("code", code).put("name", name).finish())
}

pub fn remove_party(speaker: TestClient, path: Str, name: Str) -> Reply {
  speaker.post("{path}/removals", json.object().put("party", name).finish())
}

// Moves an amendment to bill 2.
pub fn amend(leader: TestClient, path: Str, change: Change) -> Reply {
  leader.post("{path}/amendments", json.encode(NewAmendment { bill: 2, change }))
}

pub fn whip(leader: TestClient, path: Str, question: Int, told: Str) -> Reply {
  leader.put("{path}/questions/{question}/whip", json.object().put("whip", told).finish())
}

// Offers the vote `we` on the question `ours`, for the vote `they` on `theirs`.
pub fn offer(
  leader: TestClient,
  path: Str,
  party: Str,
  ours: Int,
  theirs: Int,
  we: Str = "aye",
  they: Str = "aye",
) -> Reply {
  body = json.object()
    .put("party", party)
    .object("we", json.object().put("question", ours).put("vote", we))
    .object("they", json.object().put("question", theirs).put("vote", they))
  leader.post("{path}/deals", body.finish())
}

pub fn accept(leader: TestClient, path: Str, offered: Reply) -> Reply {
  leader.post("{path}/deals/{offered.text_at("id")}/acceptance", "")
}

pub fn invite(leader: TestClient, path: Str, party: Str) -> Reply {
  leader.post("{path}/invitations", json.object().put("party", party).finish())
}

pub fn take_up(leader: TestClient, path: Str, sent: Reply) -> Reply {
  leader.post("{path}/invitations/{sent.text_at("id")}/acceptance", "")
}

pub fn turn_down(leader: TestClient, path: Str, sent: Reply) -> Reply {
  leader.delete("{path}/invitations/{sent.text_at("id")}")
}

pub fn agree(host: TestClient, guest: TestClient, path: Str) {
  party = guest.get(path).text_at("your_party")
  expect take_up(guest, path, invite(host, path, party)).status() == 200
}

pub fn call_sitting(speaker: TestClient, path: Str, today: Str) -> Reply {
  speaker.post("{path}/sittings", json.object().put("day", today).finish())
}

// Holds today's sitting, and says how the vote of confidence went and who is then in office, on
// which the summary and the standings have to agree.
pub fn night(speaker: TestClient, path: Str) -> Text {
  summary = call_sitting(speaker, path, speaker.get("{path}/paper").text_at("day"))
  survived = summary.json_at("confidence.survived") == "true"
  leader = summary.text_at(if survived { "confidence.government" } else { "confidence.successor" })
  partners = summary.json_at("confidence.partners")
  standings = speaker.get("{path}/standings")
  expect standings.text_at("government") == leader and standings.json_at("partners") == partners

  (ayes, noes) = (summary.int_at("confidence.tally.ayes"), summary.int_at("confidence.tally.noes"))
  "{if survived { "survives" } else { "falls" }} {ayes}-{noes}: {leader} {partners.replace(`"`, "")}"
}

// Such as "409 name_taken".
pub fn refusal(reply: Reply) -> Text { "{reply.status()} {reply.text_at("error")}" }

// Each is such as "Amber Coral open", for Amber's invitation to Coral.
pub fn invitations_of(leader: TestClient, path: Str) -> List<Text> {
  listed = leader.get("{path}/invitations")
  List.filled_by(listed.int_at("size"), at => {
    ["from", "to", "status"].map(field => listed.text_at("{at}.{field}")).join(" ")
  })
}

// Their whip on tonight's vote of confidence, on which the paper and the forecast have to agree.
pub fn confidence_whip(leader: TestClient, path: Str) -> Text {
  paper = leader.get("{path}/paper")
  forecast = leader.get("{path}/questions/{paper.int_at("confidence.number")}/forecast")
  expect forecast.text_at("ballots.0.whip") == paper.text_at("confidence.your_whip")
  paper.text_at("confidence.your_whip")
}

// Each is such as "Amber Blue 3 aye broken", for Amber's promise to Blue of an aye on question 3.
pub fn promises_in(summary: Reply) -> List<Text> {
  List.filled_by(summary.int_at("promises.size"), at => {
    fields = ["by", "to", "question", "vote", "verdict"]
    fields.map(field => summary.json_at("promises.{at}.{field}").replace(`"`, "")).join(" ")
  })
}

// What became of each bill, or each question in another list, such as "carried 11 to 6".
pub fn results(summary: Reply, list: Str = "bills") -> List<Text> {
  List.filled_by(summary.int_at("{list}.size"), at => {
    row = "{list}.{at}"
    (ayes, noes) = (summary.int_at("{row}.tally.ayes"), summary.int_at("{row}.tally.noes"))
    "{summary.text_at("{row}.result")} {ayes} to {noes}"
  })
}

// One part of each party's score, in the order of joining. The standings have to list the highest
// total first.
pub fn points(viewer: TestClient, path: Str, part: Str) -> List<Int> {
  standings = viewer.get("{path}/standings")
  rows = List.filled_by(standings.int_at("parties.size"), at => "parties.{at}")
  expect rows.map(row => -standings.int_at("{row}.score.total")).is_sorted()
  party_names[..rows.size].map(party => {
    row = rows.first_where(row => standings.text_at("{row}.party") == party)
      else panic("every party is listed")
    standings.int_at("{row}.score.{part}")
  })
}
