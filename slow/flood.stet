// One class's leaders repeat their moves under new idempotency keys, and another class plays on.
import exec
import json
import tasks
import ../test/players {
  Class, log_in, open_class, parties, send, send_under_new_key, sign_up, start,
}

const megabytes = 96

fn bill() -> json.Writer {
  json.object().put("title", "Buses").put("clauses", ["free_buses"])
}

fn flood(class: Class) {
  Class { id, leaders, .. } = class
  _ = tasks.map_index(parties, party => {
    for _ in 0..if party == 0 { 40_000 } else { 1_000 } {
      whip = json.object().put("whip", "aye")
      _ = send_under_new_key(leaders[party], "PUT", "/chambers/{id}/questions/1/whip", whip)
    }
  })

  for _ in 0..20_000 {
    tabled = send_under_new_key(leaders[1], "POST", "/chambers/{id}/bills", bill()) else continue
    number = json.parse(tabled.body).at("number").int()
    _ = send_under_new_key(leaders[1], "DELETE", "/chambers/{id}/questions/{number}", json.object())
  }
}

fn play_on(class: Class, day: Str) {
  _ = log_in("quietspeaker")
  _ = sign_up("{day}visitor")
  _ = send(class.leaders[0], "POST", "/chambers/{class.id}/bills", bill())
  _ = send(class.speaker, "POST", "/chambers/{class.id}/sittings", json.object().put("day", day))
}

fn main() {
  var server = start(megabytes)
  (noisy, quiet) = (open_class("noisy"), open_class("quiet", size: 2))
  flood(noisy)
  play_on(quiet, "monday")

  _ = exec.stop(server, :kill, 0s)
  server = start(megabytes)
  play_on(quiet, "tuesday")
  if exec.stop(server, :term, 10s) is not :exited(0) { panic("the server didn't stop cleanly") }
}
