// Plays full chambers on the built server, with just the memory that README.md advises.
import exec
import io
import json
import ../test/players { Class, days, fill_paper, log_in, open_class, send, sign_up, start }

fn advised_megabytes(chambers: Int) -> Int { max(2 * 6 * chambers, 16) }

fn play_weeks(chambers: Int) {
  server = start(advised_megabytes(chambers))
  var classes = List<Class>()
  for class in 0..chambers { classes.push(open_class("class{class}")) }

  for day in days {
    for Class { id, speaker, leaders } in classes {
      _ = fill_paper(leaders, id)
      _ = send(speaker, "POST", "/chambers/{id}/sittings", json.object().put("day", day))
    }
  }

  _ = log_in("class0speaker")
  _ = sign_up("visitor")
  if exec.stop(server, :term, 10s) is not :exited(0) { panic("the server didn't stop cleanly") }
  io.remove_tree("data")
}

fn main() {
  for chambers in [1, 2, 3, 10] { play_weeks(chambers) }
}
