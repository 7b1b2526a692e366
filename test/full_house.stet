// Plays the largest game that the limits allow on the built server, and kills it midweek.
import exec
import json { Json }
import settings
import tasks
import web

const parties = 40
const days: List<Text> = ["monday", "tuesday", "wednesday", "thursday", "friday"]
const clauses: List<Text> = ["free_buses", "wind_farms", "green_belt", "no_homework"]

fn start() -> exec.Child {
  program = settings.program("PROGRAM") else panic("PROGRAM isn't set")
  options = exec.Start { output: :pipe, error: :discard, overrides: exec.any_environment() }
  :started(server) = exec.start(program, options) else panic("the server didn't start")
  if Exec.stream(server, :output)?.next() is none { panic("the server didn't start") }
  server
}

fn send(client: web.Client, method: Literal, path: Url, take body: json.Writer) -> json.Doc {
  json.parse(client.request(path, web.Request { method, body: :json(body.finish()) }).body)
}

fn fetch(client: web.Client, path: Url) -> json.Doc { json.parse(client.get(path).body) }

fn sign_up(name: Str) -> web.Client {
  url = settings.url("URL") else panic("URL isn't set")
  var client = web.Client { site: web.site(url) }
  login = json.object().put("name", name).put("password", "a long password")
  token = send(client, "POST", "/join", login).at("token").text()
  client.auth = web.bearer_from_secret(token, url)
  client
}

fn party_name(party: Int) -> Text { "{party}".pad_start(80, 'P') }

// Returns the numbers of the day's questions. No two amendments collide, so each gets a vote.
fn fill_paper(leaders: [web.Client], id: Str) -> List<Int> {
  var questions: List<Int> = [
    fetch(leaders[0], "/chambers/{id}/paper").at("confidence").at("number").int(),
  ]
  for leader in leaders {
    draft = json.object().put("title", "T".repeat(80)).put("clauses", clauses)
    bill = send(leader, "POST", "/chambers/{id}/bills", draft).at("number").int()
    questions.push(bill)
    for clause in ["mansion_tax", "youth_clubs", "return_wolves"] {
      amendment = json.object().put("bill", bill).object("change", json.object().put("add", clause))
      questions.push(
        send(leader, "POST", "/chambers/{id}/amendments", amendment).at("number").int()
      )
    }
  }

  questions
}

// Every leader acts at once, and makes every deal and gives every whip that they may.
fn give_every_order(leaders: [web.Client], id: Str, questions: [Int]) {
  _ = tasks.map_index(parties, party => {
    other = (party + 1) % parties
    for question in questions.last_items(10) {
      term = json.object().put("question", question).put("vote", "aye")
      offer = json.object().put("party", party_name(other)).object("we", term).object("they", term)
      deal = send(leaders[party], "POST", "/chambers/{id}/deals", offer).at("id").text()
      _ = send(leaders[other], "POST", "/chambers/{id}/deals/{deal}/acceptance", json.object())
    }

    for question in questions {
      whip = json.object().put("whip", if party % 3 == 0 { "no" } else { "aye" })
      _ = send(leaders[party], "PUT", "/chambers/{id}/questions/{question}/whip", whip)
    }
  })
}

// Every leader acts at once, and withdraws an amendment and then their bill, with the other two.
fn withdraw_everything(leaders: [web.Client], id: Str, questions: [Int]) {
  began = Clock.monotonic()
  _ = tasks.map_index(parties, party => {
    bill = questions[1 + 4 * party]
    for question in [bill + 1, bill] {
      withdrawal = web.Request { method: "DELETE" }
      _ = leaders[party].request("/chambers/{id}/questions/{question}", withdrawal)
    }
  })

  Console.print("{2 * parties} withdrawals in {Clock.monotonic() - began}")
}

fn invite(leader: web.Client, id: Str, party: Int) -> Text {
  invitation = json.object().put("party", party_name(party))
  send(leader, "POST", "/chambers/{id}/invitations", invitation).at("id").text()
}

// The governing party comes first.
fn in_office(viewer: web.Client, id: Str) -> List<Int> {
  standings = fetch(viewer, "/chambers/{id}/standings")
  var names: List<Text> = [standings.at("government").text()]
  for partner in standings.at("partners").items() { names.push(partner.text()) }
  names.map(name => name.trim_chars("P").to_int() else panic("a party is named by its number"))
}

// One challenger wins over every party but the governing one.
fn unite_opposition(leaders: [web.Client], id: Str) {
  government = in_office(leaders[0], id)[0]
  challenger = (government + 1) % parties
  _ = tasks.map_index(parties, party => {
    if party == government or party == challenger { return }
    sent = invite(leaders[challenger], id, party)
    _ = send(leaders[party], "POST", "/chambers/{id}/invitations/{sent}/acceptance", json.object())
  })
}

// Every leader acts at once, and invites every party that they may.
fn send_every_invitation(leaders: [web.Client], id: Str) {
  office = in_office(leaders[0], id)
  _ = tasks.map_index(parties, party => {
    for other in 0..parties {
      is_in_office = other == office[0] or (party == office[0] and office.has(other))
      if other != party and not is_in_office { _ = invite(leaders[party], id, other) }
    }
  })
}

fn main() {
  var server = start()
  speaker = sign_up("speaker")
  chamber = send(speaker, "POST", "/chambers", json.object().put("name", "Full house"))
  (id, code) = (chamber.at("id").text(), chamber.at("code").text())
  var leaders = List<web.Client>()
  for party in 0..parties {
    leader = sign_up("leader{party}")
    _ = send(
      leader,
      "POST",
      "/parties",
      json.object().put("code", code).put("name", party_name(party)),
    )
    leaders.push(leader)
  }

  _ = send(speaker, "POST", "/chambers/{id}/opening", json.object().put("seed", 1))
  seats = fetch(speaker, "/chambers/{id}/members").root().items().count()
  for day in days {
    if day == "thursday" {
      withdrawn = fill_paper(leaders, id)
      give_every_order(leaders, id, withdrawn)
      withdraw_everything(leaders, id, withdrawn)
    }

    questions = fill_paper(leaders, id)
    if day == "wednesday" { unite_opposition(leaders, id) }
    if day == "friday" {
      send_every_invitation(leaders, id)
      give_every_order(leaders, id, questions)
    }

    if day == "wednesday" {
      _ = exec.stop(server, :kill, 0s)
      server = start()
    }

    began = Clock.monotonic()
    record = send(speaker, "POST", "/chambers/{id}/sittings", json.object().put("day", day))
    Console.print("{day}: {questions.size} votes of {seats} members in {Clock.monotonic() - began}")
    if day is "thursday" | "friday" and record.at("promises").items().count() != 20 * parties {
      panic("a promise is lost")
    }

    if day == "wednesday" and in_office(speaker, id).size != parties - 1 {
      panic("a partner is lost")
    }

    for question in questions {
      ballots = fetch(speaker, "/chambers/{id}/votes/{question}")
      voters = ballots.at("ballots").items().map(ballot => ballot.at("member").text())
      if voters.size != seats or Set.of(voters).size != seats {
        panic("a member wasn't counted once")
      }
    }
  }

  if fetch(speaker, "/chambers/{id}").at("stage").text() != "dissolved" {
    panic("the game didn't end")
  }

  if fetch(speaker, "/chambers/{id}/standings").at("parties").items().count() != parties {
    panic("a party is lost")
  }

  _ = speaker.request("/chambers/{id}", web.Request { method: "DELETE" })
  if exec.stop(server, :term, 10s) is not :exited(0) { panic("the server didn't stop cleanly") }
}
