// Plays the largest game that the limits allow on the built server, and kills it midweek.
import exec
import json { Json }
import tasks
import web
import ./players {
  Class, days, fetch, fill_paper, give_every_order, in_office, invite, open_class, parties, send,
  send_every_invitation, start,
}

// Every leader acts at once, and withdraws an amendment and then their bill, with the other two.
fn withdraw_everything(leaders: [web.Client], id: Str, questions: [Int]) {
  began = Clock.monotonic()
  _ = tasks.map_index(parties, party => {
    bill = questions[1 + 4 * party]
    for question in [bill + 1, bill] {
      withdrawal = web.Request { method: "DELETE" }
      _ = leaders[party].request("/chambers/{id}/questions/{question}", withdrawal)
    }
  })

  Console.print("{2 * parties} withdrawals in {Clock.monotonic() - began}")
}

// One challenger wins over every party but the governing one.
fn unite_opposition(leaders: [web.Client], id: Str) {
  government = in_office(leaders[0], id)[0]
  challenger = (government + 1) % parties
  _ = tasks.map_index(parties, party => {
    if party == government or party == challenger { return }
    sent = invite(leaders[challenger], id, party)
    _ = send(leaders[party], "POST", "/chambers/{id}/invitations/{sent}/acceptance", json.object())
  })
}

fn main() {
  var server = start()
  Class { id, speaker, leaders } = open_class("full")
  seats = fetch(speaker, "/chambers/{id}/members").root().items().count()
  for day in days {
    if day == "thursday" {
      withdrawn = fill_paper(leaders, id)
      give_every_order(leaders, id, withdrawn)
      withdraw_everything(leaders, id, withdrawn)
    }

    questions = fill_paper(leaders, id)
    if day == "wednesday" { unite_opposition(leaders, id) }
    if day == "friday" {
      send_every_invitation(leaders, id)
      give_every_order(leaders, id, questions)
    }

    if day == "wednesday" {
      _ = exec.stop(server, :kill, 0s)
      server = start()
    }

    began = Clock.monotonic()
    record = send(speaker, "POST", "/chambers/{id}/sittings", json.object().put("day", day))
    Console.print("{day}: {questions.size} votes of {seats} members in {Clock.monotonic() - began}")
    if day is "thursday" | "friday" and record.at("promises").items().count() != 20 * parties {
      panic("a promise is lost")
    }

    if day == "wednesday" and in_office(speaker, id).size != parties - 1 {
      panic("a partner is lost")
    }

    for question in questions {
      ballots = fetch(speaker, "/chambers/{id}/votes/{question}")
      voters = ballots.at("ballots").items().map(ballot => ballot.at("member").text())
      if voters.size != seats or Set.of(voters).size != seats {
        panic("a member wasn't counted once")
      }
    }
  }

  if fetch(speaker, "/chambers/{id}").at("stage").text() != "dissolved" {
    panic("the game didn't end")
  }

  if fetch(speaker, "/chambers/{id}/standings").at("parties").items().count() != parties {
    panic("a party is lost")
  }

  _ = speaker.request("/chambers/{id}", web.Request { method: "DELETE" })
  if exec.stop(server, :term, 10s) is not :exited(0) { panic("the server didn't stop cleanly") }
}
