// Tests that find every route by themselves, and try it on the real server.
import server/access_test { Customer }
import server/request_search
import server/scenarios
import ./classroom {
  Class, accept, call_sitting, found_party, fresh_air, gather, invite, log_in, offer, remove_party,
  sign_up, strike_buses, swap_buses, take_up, turn_down, whip, with_server,
}

fn set_up_class(name: Str) -> Customer {
  Class { path, code, tess, ann, bo, cy, .. } = gather(name)
  dee = sign_up("{name}dee")
  expect found_party(dee, code, "{name}Dusk").status() == 201
  expect remove_party(tess, path, "{name}Dusk").status() == 200
  expect tess.post("{path}/opening", `{}`).status() == 200
  expect tess.put("{path}/next-sitting", `{"at":"2027-03-02T21:00:00Z"}`).status() == 204
  expect call_sitting(tess, path, "monday").status() == 201
  expect tess.get("{path}/votes/1").status() == 200

  // On Tuesday, question 2 is confidence.
  expect ann.post("{path}/bills", fresh_air).int_at("number") == 3
  for change in [strike_buses, swap_buses] {
    expect bo.post("{path}/amendments", change.replace(":2", ":3")).status() == 201
  }

  expect tess.delete("{path}/questions/5").status() == 204
  expect whip(bo, path, 3, "no").status() == 200
  expect accept(bo, path, offer(ann, path, "{name}Blue", 4, 3)).status() == 200
  expect offer(bo, path, "{name}Amber", 2, 4).status() == 201

  // Nobody may invite the governing party.
  is_blue_in_office = tess.get("{path}/standings").text_at("government") == "{name}Blue"
  (host, guest, party) = if is_blue_in_office { (bo, ann, "Amber") } else { (ann, bo, "Blue") }
  expect take_up(guest, path, invite(host, path, "{name}{party}")).status() == 200
  expect turn_down(guest, path, invite(cy, path, "{name}{party}")).status() == 204
  expect invite(cy, path, "{name}{party}").status() == 201
  spare = log_in("{name}tess")
  Customer {
    people: [tess, ann, bo, cy],
    leavers: [(spare, spare.new_request("POST", "/logout", ""))],
  }
}

test "each route keeps classes apart" with scenarios {
  set_time_limit(5m)
  access_test.run(with_server, set_up_class, [:shared_input("POST /parties", "code")])
}

test "no sequence of requests breaks a rule" (seed: request_search.Seed) with scenarios {
  set_time_limit(5m)
  request_search.run(with_server, seed, set_up_class)
}
