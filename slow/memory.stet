// Plays full chambers on the built server, with just the memory that README.md advises.
import exec
import io
import json
import tasks
import web
import ../test/players {
  Class, days, fill_paper, give_every_order, in_office, log_in, open_class, parties, party_name,
  send_every_invitation, send_under_new_key, sign_up, start,
}

const readme: [u8] = embed "../README.md"

fn advised_megabytes(chambers: Int) -> Int {
  if not readme.contains("64 MB, plus 40 MB for each chamber") {
    panic("README.md has another rule")
  }

  64 + 40 * chambers
}

// Of the moves that a leader can repeat, an invitation has the longest reply that's kept.
fn use_every_key(class: Class) {
  Class { id, speaker, leaders } = class
  government = in_office(speaker, id)[0]
  _ = tasks.map_index(parties, party => {
    guest = (if (party + 1) % parties == government { party + 2 } else { party + 1 }) % parties
    loop {
      invitation = json.object().put("party", party_name(guest))
      reply = send_under_new_key(leaders[party], "POST", "/chambers/{id}/invitations", invitation)
        else break
      sent = json.parse(reply.body).at("id").text()
      _ = leaders[party].request("/chambers/{id}/invitations/{sent}", web.Request {
        method: "DELETE",
      })
    }
  })
}

// Every paper is full. In a busy week, the leaders also store all else that they can.
fn play_weeks(chambers: Int, is_busy: Bool) {
  server = start(advised_megabytes(chambers))
  var classes = List<Class>()
  for number in 0..chambers {
    class = open_class("class{number}")
    if is_busy { use_every_key(class) }
    classes.push(class)
  }

  for day in days {
    for Class { id, leaders, .. } in classes {
      questions = fill_paper(leaders, id)
      if is_busy {
        send_every_invitation(leaders, id)
        give_every_order(leaders, id, questions)
      }
    }

    _ = tasks.map_index(parties, party => log_in("class0leader{party}"))
    for Class { id, speaker, .. } in classes {
      summons = json.object().put("day", day)
      _ = send_under_new_key(speaker, "POST", "/chambers/{id}/sittings", summons)
        else panic("the speaker has keys")
    }
  }

  _ = log_in("class0speaker")
  _ = sign_up("visitor")
  if exec.stop(server, :term, 10s) is not :exited(0) { panic("the server didn't stop cleanly") }
  io.remove_tree("data")
}

fn main() {
  for chambers in [1, 2, 3, 10] {
    for is_busy in [false, true] { play_weeks(chambers, is_busy) }
    Console.print(
      "{advised_megabytes(chambers)} MB held {chambers.with_noun("chamber", "chambers")}"
    )
  }
}
