// What the scripts share: starting the built server, and playing a class's moves on it.
import exec
import json { Json }
import settings
import tasks
import uuid
import web

pub const parties = 40
pub const days: List<Text> = ["monday", "tuesday", "wednesday", "thursday", "friday"]
const clauses: List<Text> = ["free_buses", "wind_farms", "green_belt", "no_homework"]
const teacher_key = "chalk-and-slate-2027"

pub fn start(megabytes: Int? = none) -> exec.Child {
  program = settings.program("PROGRAM") else panic("PROGRAM isn't set")
  var options = exec.Start { output: :pipe, error: :discard, overrides: exec.any_environment() }
  options.settings.push(exec.any_env("TEACHER_KEY", teacher_key))
  if megabytes is some(limit) {
    options.settings.push(exec.any_env("STET_MEMORY", "{limit}M"))
  }

  :started(server) = exec.start(program, options) else panic("the server didn't start")
  if Exec.stream(server, :output)?.next() is none { panic("the server didn't start") }
  server
}

pub fn send(client: web.Client, method: Literal, path: Url, take body: json.Writer) -> json.Doc {
  json.parse(client.request(path, web.Request { method, body: :json(body.finish()) }).body)
}

// Returns none if the client has no keys left.
pub fn send_under_new_key(
  client: web.Client,
  method: Literal,
  path: Url,
  take body: json.Writer,
) -> web.Response? {
  key = "{uuid.v4(Random.bytes(16))}"
  call = web.Request { method, headers: [("idempotency-key", key)], body: :json(body.finish()) }
  :response(reply) = client.send(path, call) else panic("a request got no reply")
  if reply.status == 429 { return none }
  if reply.status >= 300 { panic("a request got {reply.status}") }
  reply
}

pub fn fetch(client: web.Client, path: Url) -> json.Doc { json.parse(client.get(path).body) }

pub fn sign_up(name: Str) -> web.Client { sign_in("/join", name) }

pub fn log_in(name: Str) -> web.Client { sign_in("/login", name) }

fn sign_in(path: Url, name: Str) -> web.Client {
  url = settings.url("URL") else panic("URL isn't set")
  var client = web.Client { site: web.site(url) }
  login = json.object().put("name", name).put("password", "a long password")
  token = send(client, "POST", path, login).at("token").text()
  client.auth = web.bearer_from_secret(token, url)
  client
}

// A name or a title may have 80 characters, and a rose takes four bytes.
pub fn party_name(party: Int) -> Text { "🌹".repeat(78) + party.zero_pad(2) }

pub data Class { id: Text, speaker: web.Client, leaders: List<web.Client> }

// `name` begins the name of each of its accounts too.
pub fn open_class(name: Str, size: Int = parties) -> Class {
  speaker = sign_up("{name}speaker")
  chamber =
    send(speaker, "POST", "/chambers", json.object().put("name", name).put("key", teacher_key))
  (id, code) = (chamber.at("id").text(), chamber.at("code").text())
  var leaders = List<web.Client>()
  for party in 0..size {
    leader = sign_up("{name}leader{party}")
    founding = json.object().put("code", code).put("name", party_name(party))
    _ = send_under_new_key(leader, "POST", "/parties", founding)
      else panic("a new account has keys")
    leaders.push(leader)
  }

  _ = send(speaker, "POST", "/chambers/{id}/opening", json.object().put("seed", 1))
  Class { id, speaker, leaders }
}

// Returns the numbers of the day's questions. No two amendments collide, so each gets a vote.
pub fn fill_paper(leaders: [web.Client], id: Str) -> List<Int> {
  var questions: List<Int> = [
    fetch(leaders[0], "/chambers/{id}/paper").at("confidence").at("number").int(),
  ]
  for leader in leaders {
    draft = json.object().put("title", "🌹".repeat(80)).put("clauses", clauses)
    bill = send(leader, "POST", "/chambers/{id}/bills", draft).at("number").int()
    questions.push(bill)
    for clause in ["mansion_tax", "youth_clubs", "return_wolves"] {
      amendment = json.object().put("bill", bill).object("change", json.object().put("add", clause))
      questions.push(
        send(leader, "POST", "/chambers/{id}/amendments", amendment).at("number").int()
      )
    }
  }

  questions
}

// Every leader acts at once, and makes every deal and gives every whip that they may.
pub fn give_every_order(leaders: [web.Client], id: Str, questions: [Int]) {
  _ = tasks.map_index(parties, party => {
    other = (party + 1) % parties
    for question in questions.last_items(10) {
      term = json.object().put("question", question).put("vote", "aye")
      offer = json.object().put("party", party_name(other)).object("we", term).object("they", term)
      deal = send(leaders[party], "POST", "/chambers/{id}/deals", offer).at("id").text()
      _ = send(leaders[other], "POST", "/chambers/{id}/deals/{deal}/acceptance", json.object())
    }

    for question in questions {
      whip = json.object().put("whip", if party % 3 == 0 { "no" } else { "aye" })
      _ = send(leaders[party], "PUT", "/chambers/{id}/questions/{question}/whip", whip)
    }
  })
}

pub fn invite(leader: web.Client, id: Str, party: Int) -> Text {
  invitation = json.object().put("party", party_name(party))
  send(leader, "POST", "/chambers/{id}/invitations", invitation).at("id").text()
}

// The governing party comes first.
pub fn in_office(viewer: web.Client, id: Str) -> List<Int> {
  standings = fetch(viewer, "/chambers/{id}/standings")
  var names: List<Text> = [standings.at("government").text()]
  for partner in standings.at("partners").items() { names.push(partner.text()) }
  names.map(name => name.last_bytes(2).to_int() else panic("a party is named by its number"))
}

// Every leader acts at once, and invites every party that they may.
pub fn send_every_invitation(leaders: [web.Client], id: Str) {
  office = in_office(leaders[0], id)
  _ = tasks.map_index(parties, party => {
    for other in 0..parties {
      is_in_office = other == office[0] or (party == office[0] and office.has(other))
      if other != party and not is_in_office { _ = invite(leaders[party], id, other) }
    }
  })
}
